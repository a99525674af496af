import unittest
from dataclasses import replace

from amendment_sheet import Entry, Place, SheetError, read_sheet, write_sheet

SHEET = '''\
A1 p3 l12 w4 strike "thirty days" insert "sixty days"
A2 to A1 p3 l12 w1 after "sixty" insert """working"""
A3 p3 l30 w8 thru p4 l2 w3 strike "The Minister ... may direct."
'''

ENTRIES = [
    Entry("A1", None, Place(3, 12, 4), None, "strike", "thirty days", "sixty days"),
    Entry("A2", "A1", Place(3, 12, 1), None, "after", "sixty", '"working"'),
    Entry("A3", None, Place(3, 30, 8), Place(4, 2, 3), "strike", "The Minister ... may direct.", ""),
]


class SheetTest(unittest.TestCase):
    def test_reads_a_flat_list(self):
        self.assertEqual(read_sheet(SHEET), ENTRIES)

    def test_writes_a_line_for_each_entry(self):
        self.assertEqual(write_sheet(ENTRIES), SHEET)

    def test_ignores_comments_and_spacing(self):
        text = '\ufeff# Bill\r\n\r\n A1\tp3  l12 w4 strike " thirty  days " insert "sixty days"\r\n'
        self.assertEqual(read_sheet(text), ENTRIES[:1])

    def test_names_the_first_bad_line(self):
        for line in [
            'A1 p0 l1 w1 strike "a"',
            'A1 p1 l1 strike "a"',
            'A1 p1 l1 w1 strike "a',
            'A1 p1 l1 w1 strike " "',
            'A1 p1 l1 w1 strike "a" insert ""',
            'A1 p1 l1 w1 strike "a\x1b"',
            'A1 p1 l1 w1 after "a"',
            'A1 p1 l1 w1 thru p1 l2 w1 after "a" insert "b"',
        ]:
            with self.subTest(line), self.assertRaises(SheetError) as caught:
                read_sheet(f"# Bill\n{line}\nnonsense\n")
            self.assertEqual(caught.exception.line_number, 2)

    def test_a_comment_hides_no_entry(self):
        for line_break in "\r\v\f\x85\u2028\u2029":
            with self.subTest(line_break), self.assertRaises(SheetError):
                read_sheet(f"# Bill{line_break}{SHEET}")

    def test_refuses_to_write_what_would_not_read_back(self):
        for change in [{"id": "# A1"}, {"affected": "a\nb"}, {"inserted": "a  b"}]:
            with self.subTest(change), self.assertRaises(ValueError):
                write_sheet([replace(ENTRIES[0], **change)])

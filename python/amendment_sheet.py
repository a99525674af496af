"""Writes and reads a chamber's amendment sheet as a flat list of entries.

A sheet has one entry on each line. Blank lines, and lines that begin with #, are skipped.

    ID [to PARENT] PLACE [thru PLACE] strike "WORDS" [insert "WORDS"]
    ID [to PARENT] PLACE after "WORDS" insert "WORDS"

A PLACE is a page, a line and a word, as in `p3 l12 w4`. Inside quotes, "" stands for one quote.
This module knows nothing of how entries bear on each other: a parent is just a field.
"""

import re
from dataclasses import dataclass
from typing import NamedTuple


class Place(NamedTuple):
    page: int
    line: int
    word: int


@dataclass(frozen=True)
class Entry:
    id: str
    parent: str | None
    start: Place
    thru: Place | None
    action: str  # "strike" or "after"
    affected: str
    inserted: str  # empty if the entry only strikes


class SheetError(ValueError):
    def __init__(self, line_number):
        super().__init__(f"line {line_number} isn't an entry")
        self.line_number = line_number


_ID = r"[A-Za-z0-9][A-Za-z0-9._/-]*"
_NUMBER = r"[1-9][0-9]{0,8}"
_PLACE = rf"p{_NUMBER} l{_NUMBER} w{_NUMBER}"
_QUOTED = r'"(?:[^"]|"")*+"'
_ENTRY = re.compile(
    rf"(?P<id>{_ID})(?: to (?P<parent>{_ID}))? (?P<start>{_PLACE})(?: thru (?P<thru>{_PLACE}))?"
    rf" (?P<action>strike|after) (?P<affected>{_QUOTED})(?: insert (?P<inserted>{_QUOTED}))?"
)

# Control characters, line separators and changes of direction could disguise a question.
_UNPRINTABLE = re.compile("[\x00-\x1f\x7f-\x9f\u2028-\u202e\u2066-\u2069]")

# An editor may start a new line at any of these breaks, so a comment mustn't run on past one.
_COMMENT = re.compile("#[^\r\v\f\x85\u2028\u2029]*.?")


def read_sheet(text):
    """Returns the entries in the sheet's order, or raises SheetError for the first bad line."""
    entries = []
    for number, written in enumerate(re.split(r"\r?\n", text.removeprefix("\ufeff")), start=1):
        line = re.sub(r"[ \t]+", " ", written).strip(" ")
        if not line or _COMMENT.fullmatch(line):
            continue
        entry = _read_entry(line)
        if entry is None:
            raise SheetError(number)
        entries.append(entry)
    return entries


def write_sheet(entries):
    """Returns the sheet's text, or raises ValueError for an entry that wouldn't read back."""
    lines = []
    for entry in entries:
        line = _write_entry(entry)
        if read_sheet(line) != [entry]:
            raise ValueError(f"{entry.id!r} can't be written in the shorthand")
        lines.append(line + "\n")
    return "".join(lines)


def _read_entry(line):
    match = _ENTRY.fullmatch(line)
    if not match or _UNPRINTABLE.search(line):
        return None
    entry = Entry(
        id=match["id"],
        parent=match["parent"],
        start=_read_place(match["start"]),
        thru=_read_place(match["thru"]) if match["thru"] else None,
        action=match["action"],
        affected=_unquote(match["affected"]),
        inserted=_unquote(match["inserted"]) if match["inserted"] else "",
    )
    if not entry.affected or (match["inserted"] and not entry.inserted):
        return None
    if entry.action == "after" and (entry.thru or not entry.inserted):
        return None
    return entry


def _write_entry(entry):
    parts = [entry.id]
    if entry.parent is not None:
        parts += ["to", entry.parent]
    parts.append(_write_place(entry.start))
    if entry.thru is not None:
        parts += ["thru", _write_place(entry.thru)]
    parts += [entry.action, _quote(entry.affected)]
    if entry.inserted:
        parts += ["insert", _quote(entry.inserted)]
    return " ".join(parts)


def _read_place(text):
    return Place(*(int(part[1:]) for part in text.split(" ")))


def _write_place(place):
    return f"p{place.page} l{place.line} w{place.word}"


def _unquote(quoted):
    return quoted[1:-1].replace('""', '"').strip(" ")


def _quote(words):
    return '"' + words.replace('"', '""') + '"'

"""Answers legacy.stet's port with the old module. It only converts between their types."""

import amendment_sheet
from stet import Action, Entry, Place, Reading


def read_sheet(text):
    try:
        entries = amendment_sheet.read_sheet(text)
    except amendment_sheet.SheetError as error:
        return Reading.bad_line(error.line_number)
    return Reading.entries([convert(entry, Entry, Place, Action) for entry in entries])


def write_sheet(entries):
    converted = [convert(entry, amendment_sheet.Entry, amendment_sheet.Place, str) for entry in entries]
    try:
        return amendment_sheet.write_sheet(converted)
    except ValueError:
        return None


def convert(entry, entry_type, place_type, action_type):
    return entry_type(
        id=entry.id,
        parent=entry.parent,
        start=place_type(*entry.start),
        thru=place_type(*entry.thru) if entry.thru else None,
        action=action_type(entry.action),
        affected=entry.affected,
        inserted=entry.inserted,
    )

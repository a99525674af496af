# files: python/amendment_sheet.py

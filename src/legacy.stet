// The old module, python/amendment_sheet.py. legacy.py answers the port.
import ./entry { Entry }

pub type Reading = entries(List<Entry>) | bad_line(Int)

pub port Legacy {
  read_sheet(text: Str) readonly -> Reading
  write_sheet(entries: [Entry]) readonly -> Text?  // none if it refuses an entry
}

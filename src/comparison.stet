// Checks that the new reader can stand in for the old one on a given sheet.
import ./entry { Entry }
import ./legacy { Legacy }
import ./shorthand

pub type Verdict = agree(entries: Size) | differ(List<Text>)

// Fails with the new reader's message if both readers refuse the same line.
pub fn compare(text: Str) -> Verdict {
  reading = Legacy.read_sheet(text)
  new_entries = shorthand.read_sheet(text) catch e {
    if reading == :bad_line(e.line_number) { fail e }
    return :differ(["only the new reader stops at line {e.line_number}: {e.message}"])
  }

  found = match reading {
    :bad_line(number) => return :differ(["only the old reader stops at line {number}"])
    :entries(old_entries) => differences(old_entries, new_entries)
  }

  if not found.is_empty() { return :differ(found) }
  if not survives_writing(new_entries) {
    return :differ(["the new reader doesn't get these entries back from the old writer"])
  }

  :agree(new_entries.size)
}

// The writer stays in Python, so the new reader has to understand what it writes.
fn survives_writing(entries: [Entry]) -> Bool {
  written = Legacy.write_sheet(entries) else return false
  read_back = shorthand.read_sheet(written) catch _ { return false }
  read_back == entries
}

fn differences(olds: [Entry], news: [Entry]) -> List<Text> {
  // No difference in any field goes unreported.
  claim result.is_empty() == (olds == news)

  if olds.size != news.size {
    return ["the old reader finds {olds.size} entries, and the new one {news.size}"]
  }

  var found = List<Text>()
  for at, was in olds {
    if was == news[at] { continue }
    found.push("entry {at + 1}: {changed_fields(was, news[at]).join("; ")}")
  }

  found
}

fn changed_fields(was: Entry, now: Entry) -> List<Text> {
  new_fields = fields(now)
  var changes = List<Text>()
  for at, (name, old_value) in fields(was) {
    new_value = new_fields[at].1
    if old_value != new_value {
      changes.push("{name} was [{old_value}] and is [{new_value}]")
    }
  }

  changes
}

fn fields(entry: Entry) -> List<(Text, Text)> {
  Entry { id, parent, start, thru, action, affected, inserted } = entry
  [
    ("id", id),
    ("parent", parent else ""),
    ("start", "{start}"),
    ("thru", thru.map(place => "{place}") else ""),
    ("action", action.name),
    ("affected", affected),
    ("inserted", inserted),
  ]
}

// What's before the chamber: the sheet, the rules and any bill, read from their files and checked.
import cli
import io
import ./agenda { Agenda }
import ./bill { Bill }
import ./entry { Entry, is_well_formed }
import ./fit
import ./lines { BadLine, Problem }
import ./minutes { Minutes }
import ./quotes
import ./rules { Rules, read_rules }
import ./shorthand

// Puts the file's name on any mistake that `parse` finds in it.
pub fn in_file<T: Owned>(file: cli.File, parse: fn() -> T fails BadLine | Problem) -> T {
  parse() catch e {
    fail match e {
      BadLine(bad) => Problem { message: "{file}: line {bad.line_number}: {bad.message}" }
      Problem(problem) => Problem { message: "{file}: {problem.message}" }
    }
  }
}

// The sheet, the rules or the bill, with the text that its file had when it was last read.
pub data Paper { file: cli.File, text: Text }

pub fn Paper.read(file: cli.File) -> Paper { Paper { file, text: io.read_text(file.path()) } }

// A pipe can only be read once, and so can't change.
fn Paper.reread(self) -> Paper {
  is_pipe = io.stat(@file.path()) is some(found) and found.kind != :file
  if is_pipe { self } else { Paper.read(@file) }
}

pub fn Paper.as_bill(self) -> Bill { in_file(@file, () => Bill.read(@text)) }

// A sheet's entries that misquote the bill, each with the line that `check` prints for it.
pub data WrongEntries { sheet: cli.File, complaints: List<Text> }

pub fn check_against_bill(sheet: cli.File, entries: [Entry], bill: Bill) {
  claim succeeds == every entry in entries { not fit.is_wrong(entry, bill) }

  complaints = fit.complaints(entries, bill)
  if not complaints.is_empty() { fail WrongEntries { sheet, complaints } }
}

// What's before the chamber, and the papers that say so.
pub type Business {
  sheet: Paper,
  rules_paper: Paper,
  pub readonly bill: Paper?,
  pub readonly agenda: Agenda,
  pub readonly rules: Rules,
}
  // With a bill, nothing that misquotes it is before the chamber.
  claim if @bill is some(paper) {
    Bill.read(paper.text) returns read
      and every each in @agenda.amendments { not fit.is_wrong(each.entry, read) }
  }

fn Business.new(take sheet: Paper, take rules_paper: Paper, take bill: Paper?) -> Business {
  claim if succeeds { (result.bill is none) == (old bill is none) }

  // With a bill or without, `order` doesn't refuse the sheet, and gets the same agenda from it.
  claim if succeeds {
    listed = shorthand.read_sheet(result.sheet.text)
    read_rules(result.rules_paper.text) == result.rules
      and (if Agenda.new(listed, result.rules) fails _ { false })
      and if Agenda.new(listed, result.rules) returns made { made == result.agenda }
  }

  rules = in_file(rules_paper.file, () => read_rules(rules_paper.text))
  entries = in_file(sheet.file, () => shorthand.read_sheet(sheet.text))
  agenda = if bill is some(paper) {
    agenda_that_fits(sheet.file, entries, rules, paper)
  } else {
    in_file(sheet.file, () => Agenda.new(entries, rules))
  }

  Business { sheet, rules_paper, bill, agenda, rules }
}

// The sheet's other mistakes come first, but the bill says which of two different quotes is wrong.
fn agenda_that_fits(sheet: cli.File, entries: [Entry], rules: Rules, bill: Paper) -> Agenda {
  proved require every entry in entries { is_well_formed(entry) }
  claim if succeeds { Agenda.new(entries, rules) == result }

  agenda = in_file(sheet, () => Agenda.for_bill(entries, rules))
  check_against_bill(sheet, entries, bill.as_bill())

  // This can refuse even a sheet that fits the bill, if a quote has the bill's own dots.
  in_file(sheet, () => quotes.check_against_each_other(entries))
  agenda
}

pub fn Business.read(sheet: cli.File, rules: cli.File, bill: cli.File? = none) -> Business {
  Business(Paper.read(sheet), Paper.read(rules), bill.map(file => Paper.read(file)))
}

pub fn Business.catch_up(edit self) {
  claim (@bill is none) == (old @bill is none)

  (sheet, rules, bill) = (@sheet.reread(), @rules_paper.reread(), @bill.map(each => each.reread()))
  if sheet.text != @sheet.text or rules.text != @rules_paper.text or bill?.text != @bill?.text {
    self = Business(sheet, rules, bill)
  }
}

pub fn Business.read_minutes(self, file: cli.File, text: Str) -> Minutes {
  claim if succeeds {
    result.text == text and result.sitting.agenda == @agenda and result.sitting.rules == @rules
  }

  in_file(file, () => Minutes.read(@agenda, @rules, text))
}

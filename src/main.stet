// The command line, and what each command reads and prints.
import cli
import io
import ./business { Business, Paper, WrongEntries, check_against_bill, in_file }
import ./comparison
import ./desk { Desk, Refused }
import ./engrossing
import ./lines { Problem }
import ./output { complain, print_lines, printout }
import ./report

// Works out the voting order of a sheet of amendments, and which of them fall away.
data Options { command: Command }

type Command =
  | order(sheet: cli.File, rules: cli.File)  // list the voting order, and what overlaps
  | check(sheet: cli.File, rules: cli.File, bill: cli.File)  // list what misquotes the bill
  // enter results, as in "A1 adopted" or "A1 A3 adopted"
  | vote(sheet: cli.File, rules: cli.File, minutes: cli.File, bill: cli.File?)
  | status(sheet: cli.File, rules: cli.File, minutes: cli.File)  // list where each amendment stands
  // print the bill as amended so far
  | engross(sheet: cli.File, rules: cli.File, minutes: cli.File, bill: cli.File, Style)
  | compare(sheet: cli.File)  // compare the old reader's fields with the new one's

data Style {
  marked: Bool,  // keep struck words in brackets, and put inserted ones in braces
}

Options is cli.Cli { command as "COMMAND" }
Style is cli.Cli

// Only a result changes a file, and the limits in package.stet say which one.
claim never uses files except [files.read, Desk.announce_result]

fn compare(sheet: cli.File) -> u8 {
  text = io.read_text(sheet.path())
  match in_file(sheet, () => comparison.compare(text)) {
    :agree(count) => {
      print_lines(["Both readers agree on {count.with_noun("entry", "entries")}."])
      0
    }
    :differ(differences) => {
      print_lines(differences)
      1
    }
  }
}

fn order(sheet: cli.File, rules: cli.File) -> u8 {
  print_lines(report.voting_order(Business.read(sheet, rules).agenda))
  0
}

fn check(sheet: cli.File, rules: cli.File, bill: cli.File) -> u8 {
  claim never uses files except [files.read]
  claim if succeeds and result == 0 {
    any Business.read(_, _, _) returned passed { passed.bill is not none }
  }

  _ = Business.read(sheet, rules, bill) catch WrongEntries(wrong) {
    print_lines(wrong.complaints)
    return 1
  }

  print_lines(["The sheet fits the bill."])
  0
}

fn status(sheet: cli.File, rules: cli.File, file: cli.File) -> u8 {
  claim if succeeds {
    any Business.read_minutes(_, _, _) returned found {
      io.printed() == printout(report.status(found.sitting) + [report.next_question(found.sitting)])
    }
  }

  sitting = Business.read(sheet, rules).read_minutes(file, io.read_text(file.path())).sitting
  print_lines(report.status(sitting) + [report.next_question(sitting)])
  0
}

fn engross(
  sheet: cli.File,
  rules: cli.File,
  file: cli.File,
  bill_file: cli.File,
  style: Style,
) -> u8 {
  claim never uses files except [files.read]
  claim if succeeds {
    any Business.read_minutes(_, _, _) returned found {
      any Paper.as_bill(_) returned bill {
        io.printed() == printout(engrossing.engross(found.sitting, bill, style.marked))
      }
    }
  }

  // Nothing at all is printed from a bill whose heading says that it's already amended.
  claim before io.write_stdout(_) {
    last Paper.as_bill(read) returned _
      and every line in read.text.lines() { not engrossing.counts_decisions(line) }
  }

  sitting = Business.read(sheet, rules).read_minutes(file, io.read_text(file.path())).sitting
  paper = Paper.read(bill_file)
  in_file(bill_file, () => engrossing.check_not_engrossed(paper.text))
  bill = paper.as_bill()
  check_against_bill(sheet, engrossing.adopted_entries(sitting), bill)
  print_lines(engrossing.engross(sitting, bill, style.marked))
  0
}

// Takes results from standard input until it ends. Returns 1 if any was refused.
fn vote(sheet: cli.File, rules: cli.File, file: cli.File, bill: cli.File?) -> u8 {
  var desk = Desk.open(Business.read(sheet, rules, bill), file), exit_code: u8 = 0
  recorded = desk.minutes.sitting.decisions.size.with_noun("decision", "decisions")
  print_lines(["The minutes have {recorded}.", report.next_question(desk.minutes.sitting)])

  io.each_stdin_line(line => {
    typed = lines.tidy(line.utf8_lossy())
    if lines.is_skipped(typed) { return }
    desk.announce_result(typed) catch Refused(refused) {
      for reason in refused.reasons { complain("not recorded: {reason}") }
      exit_code = 1
      print_lines(refused.notes + [report.next_question(desk.minutes.sitting)])
    }
  })

  exit_code
}

fn run(command: Command) -> u8 {
  match command {
    :order(sheet, rules) => order(sheet, rules)
    :check(sheet, rules, bill) => check(sheet, rules, bill)
    :vote(sheet, rules, minutes, bill) => vote(sheet, rules, minutes, bill)
    :status(sheet, rules, minutes) => status(sheet, rules, minutes)
    :engross(sheet, rules, minutes, bill, style) => engross(sheet, rules, minutes, bill, style)
    :compare(sheet) => compare(sheet)
  }
}

pub fn main() -> u8 {
  options = cli.read<Options>("amendments") catch e { return cli.report(e) }
  run(options.command) catch e {
    match e {
      Problem(problem) => complain(problem.message)
      WrongEntries(wrong) => for line in wrong.complaints { complain("{wrong.sheet}: {line}") }
      io.Error(error) => complain("{error.unquoted()}")
    }

    2
  }
}

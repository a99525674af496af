// The command line, and what each command reads and prints.
import cli
import io
import ./business { Business, Paper, WrongEntries, check_against_bill, in_file }
import ./comparison
import ./corrections { Corrections, Refused }
import ./engrossing
import ./lines { Problem }
import ./minutes { Minutes, Question, keeps_decisions, vanished, was_entered }
import ./output { complain, print_lines, printout }
import ./report

// Works out the voting order of a sheet of amendments, and which of them fall away.
data Options { command: Command }

type Command =
  | order(sheet: cli.File, rules: cli.File)  // list the voting order, and what overlaps
  | check(sheet: cli.File, rules: cli.File, bill: cli.File)  // list what misquotes the bill
  // enter results, as in "A1 adopted" or "A1 A3 adopted"
  | vote(sheet: cli.File, rules: cli.File, minutes: cli.File, bill: cli.File?)
  | status(sheet: cli.File, rules: cli.File, minutes: cli.File)  // list where each amendment stands
  // print the bill as amended so far
  | engross(sheet: cli.File, rules: cli.File, minutes: cli.File, bill: cli.File, Style)
  | compare(sheet: cli.File)  // compare the old reader's fields with the new one's

data Style {
  marked: Bool,  // keep struck words in brackets, and put inserted ones in braces
}

Options is cli.Cli { command as "COMMAND" }
Style is cli.Cli

// Only a result changes a file, and the limits in package.stet say which one.
claim never uses files except [files.read, Desk.announce_result]

fn compare(sheet: cli.File) -> u8 {
  text = io.read_text(sheet.path())
  match in_file(sheet, () => comparison.compare(text)) {
    :agree(count) => {
      print_lines(["Both readers agree on {count.with_noun("entry", "entries")}."])
      0
    }
    :differ(differences) => {
      print_lines(differences)
      1
    }
  }
}

fn order(sheet: cli.File, rules: cli.File) -> u8 {
  print_lines(report.voting_order(Business.read(sheet, rules).agenda))
  0
}

fn check(sheet: cli.File, rules: cli.File, bill: cli.File) -> u8 {
  claim never uses files except [files.read]
  claim if succeeds and result == 0 {
    any Business.read(_, _, _) returned passed { passed.bill is not none }
  }

  _ = Business.read(sheet, rules, bill) catch WrongEntries(wrong) {
    print_lines(wrong.complaints)
    return 1
  }

  print_lines(["The sheet fits the bill."])
  0
}

fn status(sheet: cli.File, rules: cli.File, file: cli.File) -> u8 {
  claim if succeeds {
    any Business.read_minutes(_, _, _) returned found {
      io.printed() == printout(report.status(found.sitting) + [report.next_question(found.sitting)])
    }
  }

  sitting = Business.read(sheet, rules).read_minutes(file, io.read_text(file.path())).sitting
  print_lines(report.status(sitting) + [report.next_question(sitting)])
  0
}

fn engross(
  sheet: cli.File,
  rules: cli.File,
  file: cli.File,
  bill_file: cli.File,
  style: Style,
) -> u8 {
  claim never uses files except [files.read]
  claim if succeeds {
    any Business.read_minutes(_, _, _) returned found {
      any Paper.as_bill(_) returned bill {
        io.printed() == printout(engrossing.engross(found.sitting, bill, style.marked))
      }
    }
  }

  // Nothing at all is printed from a bill whose heading says that it's already amended.
  claim before io.write_stdout(_) {
    last Paper.as_bill(read) returned _
      and every line in read.text.lines() { not engrossing.counts_decisions(line) }
  }

  sitting = Business.read(sheet, rules).read_minutes(file, io.read_text(file.path())).sitting
  paper = Paper.read(bill_file)
  in_file(bill_file, () => engrossing.check_not_engrossed(paper.text))
  bill = paper.as_bill()
  check_against_bill(sheet, engrossing.adopted_entries(sitting), bill)
  print_lines(engrossing.engross(sitting, bill, style.marked))
  0
}

// What `vote` keeps from one result to the next.
type Desk {
  file: cli.File,
  business: Business,
  minutes: Minutes,
  corrections: Corrections,
  is_begun: Bool = false,  // the minutes have had text, even if they've since been emptied
}
  // Whatever sheet the desk works from, it has looked for corrections in it.
  claim @corrections.has_read(@minutes.sitting.agenda)

// Takes results from standard input until it ends. Returns 1 if any was refused.
fn vote(sheet: cli.File, rules: cli.File, file: cli.File, bill: cli.File?) -> u8 {
  business = Business.read(sheet, rules, bill)
  saved = io.read_text(file.path()) catch io.Error { reason: :missing, .. } { "" }
  minutes = business.read_minutes(file, saved)
  recorded = minutes.sitting.decisions.size.with_noun("decision", "decisions")
  print_lines(["The minutes have {recorded}.", report.next_question(minutes.sitting)])

  corrections = Corrections(business.agenda)
  var desk = Desk { file, business, minutes, corrections }, exit_code: u8 = 0
  io.each_stdin_line(line => {
    typed = lines.tidy(line.utf8_lossy())
    if lines.is_skipped(typed) { return }
    desk.announce_result(typed) catch Refused(refused) {
      for reason in refused.reasons { complain("not recorded: {reason}") }
      exit_code = 1
      print_lines(refused.notes + [report.next_question(desk.minutes.sitting)])
    }
  })

  exit_code
}

fn Desk.announce_result(edit self, typed: Str) {
  // Nothing is announced until it's safely on disk.
  claim before io.write_stdout(_) { io.update returned _ }

  // Minutes that the desk has seen are only ever added to, and never begun again.
  claim @is_begun == (old @is_begun or not (old @minutes).text.is_empty())
  claim if succeeds and @is_begun {
    last Desk.add_result(_, saved, _, _, _) returned _
      and saved is some(kept)
      and @minutes.text.starts_with(kept)
  }

  // No result is taken unless the minutes still have every decision that the desk had seen.
  claim if succeeds {
    last Desk.add_result(_, saved, _, _, _) returned _
      and keeps_decisions((old @minutes).text, saved else [])
  }

  // It prints the line of each amendment that the result settled, and then the next question.
  claim if succeeds {
    last Desk.add_result(_, saved, said, _, _) returned changed
      and said == typed
      and was_entered(saved else [], typed, changed, @minutes.sitting)
      and io.printed() == printout(report.news(@minutes.sitting, changed))
  }

  if not @minutes.text.is_empty() { @is_begun = true }

  // These are taken first, since the update starts again if the file changes meanwhile, and by then
  // `@minutes` has a result that was never saved.
  (put, seen) = (@minutes.next_question(), copy @minutes.text)
  var changed = List<Size>()
  io.update(@file.path(), saved => {
    claim if succeeds {
      result == @minutes.text.bytes and result.starts_with(saved else [])
    }

    if @is_begun and saved is none { fail io.error(@file.path(), :missing) }

    // This comes after the minutes are read, so it has any amendment that another desk put in them.
    @business.catch_up()
    changed = @add_result(saved, typed, put, seen)
    copy @minutes.text.bytes
  })

  print_lines(report.news(@minutes.sitting, changed))
  if @minutes.sitting.decisions.last()?.outcome != :withdrawn {
    @corrections.move_on(@minutes.sitting)
  }
}

// Desks that share the file take turns, and each first catches up with what the others have saved.
fn Desk.add_result(edit self, saved: [u8]?, typed: Str, put: Question?, seen: Str) -> List<Size> {
  // Whoever saved it, nothing in the file is lost or changed.
  claim if succeeds { @minutes.text.starts_with(saved else []) }

  // Nor has it lost a decision since the desk last saw it.
  claim if succeeds { keeps_decisions(seen, saved else []) }

  // The result is judged by the latest sheet and rules, whatever the minutes were last read with.
  claim if succeeds { @minutes.sitting.agenda == (old @business).agenda }
  claim if succeeds { @minutes.sitting.rules == (old @business).rules }
  claim if succeeds { was_entered(saved else [], typed, result, @minutes.sitting) }

  // If that's a vote on the question that the desk put, it's in the very words that were put.
  claim if succeeds and put is some(question) {
    every at in result {
      if @minutes.sitting.standings[at] is :decided(_) and @minutes.sitting.id(at) == question.id {
        report.question(@minutes.sitting, at) == question.words
      }
    }
  }

  // No vote is on an amendment whose warning is owed, or whose entry differs from the one last
  // read.
  claim if succeeds {
    every at in result {
      entry = @minutes.sitting.agenda.amendments[at].entry
      if @minutes.sitting.standings[at] is :decided(_) {
        not (old @corrections).owed.has(entry.id)
          and ((old @corrections).entries.get(entry.id) else entry) == entry
      }
    }
  }

  // Neither a result that's taken nor a refusal for another reason uses up a warning here.
  claim if succeeds or Corrections.warn never called { @corrections.follows(old @corrections) }

  text = (saved else []).utf8() else fail io.error(@file.path(), :not_utf8)
  is_current = text == @minutes.text
    and @minutes.sitting.agenda == @business.agenda
    and @minutes.sitting.rules == @business.rules
  if not is_current {
    @minutes = @business.read_minutes(@file, text)
    @corrections.read(@business.agenda)
  }

  lost = vanished(seen, text)
  if not lost.is_empty() {
    fail Refused { reasons: ["the minutes no longer have {lost.join(", ")}"] }
  }

  {
    changed = @minutes.changed_in(typed, put, @corrections.owed)
    if not changed.is_empty() { fail @corrections.warn(@minutes.sitting, changed, put?.id) }
    @minutes.enter(typed)
  } catch Problem(problem) {
    fail Refused { reasons: [problem.message] }
  }
}

fn run(command: Command) -> u8 {
  match command {
    :order(sheet, rules) => order(sheet, rules)
    :check(sheet, rules, bill) => check(sheet, rules, bill)
    :vote(sheet, rules, minutes, bill) => vote(sheet, rules, minutes, bill)
    :status(sheet, rules, minutes) => status(sheet, rules, minutes)
    :engross(sheet, rules, minutes, bill, style) => engross(sheet, rules, minutes, bill, style)
    :compare(sheet) => compare(sheet)
  }
}

pub fn main() -> u8 {
  options = cli.read<Options>("amendments") catch e { return cli.report(e) }
  run(options.command) catch e {
    match e {
      Problem(problem) => complain(problem.message)
      WrongEntries(wrong) => for line in wrong.complaints { complain("{wrong.sheet}: {line}") }
      io.Error(error) => complain("{error.unquoted()}")
    }

    2
  }
}

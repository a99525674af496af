// The command line. Only this module uses files and the standard streams.
import cli
import io
import system
import ./agenda { Agenda }
import ./comparison
import ./lines { BadLine, Problem }
import ./minutes { Minutes, was_entered }
import ./report
import ./rules { Rules, read_rules }
import ./shorthand

// Works out the voting order of a sheet of amendments, and which of them fall away.
data Options { command: Command }

type Command =
  | order(sheet: cli.File, rules: cli.File)  // list the voting order, and what overlaps
  | vote(sheet: cli.File, rules: cli.File, minutes: cli.File)  // enter results, as in "A1 adopted"
  | status(sheet: cli.File, rules: cli.File, minutes: cli.File)  // list where each amendment stands
  | compare(sheet: cli.File)  // compare the old reader's fields with the new one's

Options is cli.Cli { command as "COMMAND" }

// Only a result changes a file, and the limits in package.stet say which one.
claim never uses files except [files.read, announce_result]

// Puts the file's name on any mistake that `parse` finds in it.
fn in_file<T: Owned>(file: cli.File, parse: fn() -> T fails BadLine | Problem) -> T {
  parse() catch e {
    fail match e {
      BadLine(bad) => Problem { message: "{file}: line {bad.line_number}: {bad.message}" }
      Problem(problem) => Problem { message: "{file}: {problem.message}" }
    }
  }
}

fn load<T: Owned>(file: cli.File, parse: fn(Str) -> T fails BadLine | Problem) -> T {
  text = io.read_text(file.path())
  in_file(file, () => parse(text))
}

fn load_agenda(sheet: cli.File, rules: Rules) -> Agenda {
  load(sheet, text => Agenda.new(shorthand.read_sheet(text), rules))
}

spec fn printout(texts: [Text]) -> [u8] { texts.flat_map(text => text.bytes + "\n") }

fn print_lines(texts: [Text]) {
  claim if succeeds { io.printed() == printout(texts) }

  io.write_stdout(texts.map(text => "{text}\n").join(""))
}

fn compare(sheet: cli.File) -> u8 {
  match load(sheet, text => comparison.compare(text)) {
    :agree(count) => {
      print_lines(["Both readers agree on {count.with_noun("entry", "entries")}."])
      0
    }
    :differ(differences) => {
      print_lines(differences)
      1
    }
  }
}

fn order(sheet: cli.File, rules: cli.File) -> u8 {
  print_lines(report.voting_order(load_agenda(sheet, load(rules, read_rules))))
  0
}

fn status(sheet: cli.File, rules_file: cli.File, file: cli.File) -> u8 {
  claim if succeeds {
    any Minutes.read(_, _, _) returned found {
      io.printed() == printout(report.status(found.sitting) + [report.next_question(found.sitting)])
    }
  }

  rules = load(rules_file, read_rules)
  agenda = load_agenda(sheet, rules)
  sitting = load(file, text => Minutes.read(agenda, rules, text)).sitting
  print_lines(report.status(sitting) + [report.next_question(sitting)])
  0
}

// A result that can't be recorded. Unlike a Problem, it doesn't end the sitting.
data Refused { message: Text }

// Takes results from standard input until it ends. Returns 1 if any was refused.
fn vote(sheet: cli.File, rules_file: cli.File, file: cli.File) -> u8 {
  rules = load(rules_file, read_rules)
  agenda = load_agenda(sheet, rules)
  saved = io.read_text(file.path()) catch io.Error { reason: :missing, .. } { "" }
  var minutes = in_file(file, () => Minutes.read(agenda, rules, saved)), exit_code: u8 = 0
  recorded = minutes.sitting.decisions.size.with_noun("decision", "decisions")
  print_lines(["The minutes have {recorded}.", report.next_question(minutes.sitting)])

  io.each_stdin_line(line => {
    typed = lines.tidy(line.utf8_lossy())
    if lines.is_skipped(typed) { return }
    announce_result(edit minutes, file, typed) catch Refused(refused) {
      complain("not recorded: {refused.message}")
      exit_code = 1
      print_lines([report.next_question(minutes.sitting)])
    }
  })

  exit_code
}

fn announce_result(edit minutes: Minutes, file: cli.File, typed: Str) {
  // Nothing is announced until it's safely on disk.
  claim before io.write_stdout(_) { io.update returned _ }

  // It prints the line of each amendment that the result settled, and then the next question.
  claim if succeeds {
    last add_result(_, _, saved, said) returned changed
      and said == typed
      and was_entered(saved, typed, changed, minutes.sitting)
      and io.printed() == printout(report.news(minutes.sitting, changed))
  }

  var changed = List<Size>()
  io.update(file.path(), saved => {
    claim if succeeds {
      result == minutes.text.bytes and result.starts_with(saved else [])
    }

    changed = add_result(edit minutes, file, saved else [], typed)
    copy minutes.text.bytes
  })

  print_lines(report.news(minutes.sitting, changed))
}

// Desks that share the file take turns, and each first catches up with what the others have saved.
fn add_result(edit minutes: Minutes, file: cli.File, saved: [u8], typed: Str) -> List<Size> {
  // Whoever saved it, nothing in the file is lost or changed.
  claim if succeeds { minutes.text.starts_with(saved) }
  claim minutes.sitting.agenda == old minutes.sitting.agenda
  claim minutes.sitting.rules == old minutes.sitting.rules
  claim if succeeds { was_entered(saved, typed, result, minutes.sitting) }

  text = saved.utf8() else fail io.error(file.path(), :not_utf8)
  if text != minutes.text {
    sitting = minutes.sitting
    minutes = in_file(file, () => Minutes.read(sitting.agenda, sitting.rules, text))
  }

  minutes.enter(typed) catch problem { fail Refused { message: problem.message } }
}

fn run(command: Command) -> u8 {
  match command {
    :order(sheet, rules) => order(sheet, rules)
    :vote(sheet, rules, minutes) => vote(sheet, rules, minutes)
    :status(sheet, rules, minutes) => status(sheet, rules, minutes)
    :compare(sheet) => compare(sheet)
  }
}

fn complain(message: Str) {
  io.print_error("amendments: {system.unquoted_line(message)}")
}

fn main() -> u8 {
  options = cli.read<Options>("amendments") catch e { return cli.report(e) }
  run(options.command) catch e {
    complain(match e {
      Problem(problem) => problem.message
      io.Error(error) => "{error.unquoted()}"
    })

    2
  }
}

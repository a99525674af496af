// The command line. Only this module uses files and the standard streams.
import cli
import io
import system
import ./agenda { Agenda }
import ./comparison
import ./lines { BadLine, Problem }
import ./minutes { Minutes }
import ./report
import ./rules { Rules, read_rules }
import ./shorthand

// Works out the voting order of a sheet of amendments, and which of them fall away.
data Options { command: Command }

type Command =
  | order(sheet: cli.File, rules: cli.File)  // list the voting order, and what overlaps
  | vote(sheet: cli.File, rules: cli.File, minutes: cli.File)  // enter results, as in "A1 adopted"
  | status(sheet: cli.File, rules: cli.File, minutes: cli.File)  // list where each amendment stands
  | compare(sheet: cli.File)  // compare the old reader's fields with the new one's

Options is cli.Cli { command as "COMMAND" }

// Puts the file's name on any mistake that `parse` finds in it.
fn in_file<T: Owned>(file: cli.File, parse: fn() -> T fails BadLine | Problem) -> T {
  parse() catch e {
    fail match e {
      BadLine(bad) => Problem { message: "{file}: line {bad.line_number}: {bad.message}" }
      Problem(problem) => Problem { message: "{file}: {problem.message}" }
    }
  }
}

fn load<T: Owned>(file: cli.File, parse: fn(Str) -> T fails BadLine | Problem) -> T {
  text = io.read_text(file.path())
  in_file(file, () => parse(text))
}

fn load_agenda(sheet: cli.File, rules: Rules) -> Agenda {
  load(sheet, text => Agenda.new(shorthand.read_sheet(text), rules))
}

fn print_lines(texts: [Text]) { io.write_stdout(texts.map(text => "{text}\n").join("")) }

fn compare(sheet: cli.File) -> u8 {
  match load(sheet, text => comparison.compare(text)) {
    :agree(count) => {
      print_lines(["Both readers agree on {count.with_noun("entry", "entries")}."])
      0
    }
    :differ(differences) => {
      print_lines(differences)
      1
    }
  }
}

fn order(sheet: cli.File, rules: cli.File) -> u8 {
  print_lines(report.voting_order(load_agenda(sheet, load(rules, read_rules))))
  0
}

fn status(sheet: cli.File, rules_file: cli.File, file: cli.File) -> u8 {
  rules = load(rules_file, read_rules)
  agenda = load_agenda(sheet, rules)
  sitting = load(file, text => Minutes.read(agenda, rules, text)).sitting
  print_lines(report.status(sitting) + [report.next_question(sitting)])
  0
}

// A result that can't be recorded. Unlike a Problem, it doesn't end the sitting.
data Refused { message: Text }

// Takes results from standard input until it ends. Returns 1 if any was refused.
fn vote(sheet: cli.File, rules_file: cli.File, file: cli.File) -> u8 {
  rules = load(rules_file, read_rules)
  agenda = load_agenda(sheet, rules)
  saved = io.read_text(file.path()) catch io.Error { reason: :missing, .. } { "" }
  var minutes = in_file(file, () => Minutes.read(agenda, rules, saved)), exit_code: u8 = 0
  recorded = minutes.sitting.decisions.size.with_noun("decision", "decisions")
  print_lines(["The minutes have {recorded}.", report.next_question(minutes.sitting)])

  io.each_stdin_line(line => {
    typed = lines.tidy(line.utf8_lossy())
    if lines.is_skipped(typed) { return }
    news = save_result(edit minutes, file, typed) catch Refused(refused) {
      complain("not recorded: {refused.message}")
      exit_code = 1
      []
    }

    print_lines(news + [report.next_question(minutes.sitting)])
  })

  exit_code
}

// Returns what to announce, once the result is safely on disk. Desks that share the file take
// turns, and each first catches up with what the others have recorded.
fn save_result(edit minutes: Minutes, file: cli.File, typed: Str) -> List<Text> {
  var changed = List<Size>()
  io.update(file.path(), saved => {
    text = (saved else []).utf8() else fail io.error(file.path(), :not_utf8)
    if text != minutes.text {
      sitting = minutes.sitting
      minutes = in_file(file, () => Minutes.read(sitting.agenda, sitting.rules, text))
    }

    changed = minutes.enter(typed) catch problem { fail Refused { message: problem.message } }
    copy minutes.text.bytes
  })

  changed.map(at => report.status_line(minutes.sitting, at))
}

fn run(command: Command) -> u8 {
  match command {
    :order(sheet, rules) => order(sheet, rules)
    :vote(sheet, rules, minutes) => vote(sheet, rules, minutes)
    :status(sheet, rules, minutes) => status(sheet, rules, minutes)
    :compare(sheet) => compare(sheet)
  }
}

fn complain(message: Str) {
  io.print_error("amendments: {system.unquoted_line(message)}")
}

fn main() -> u8 {
  options = cli.read<Options>("amendments") catch e { return cli.report(e) }
  run(options.command) catch e {
    complain(match e {
      Problem(problem) => problem.message
      io.Error(error) => "{error.unquoted()}"
    })

    2
  }
}

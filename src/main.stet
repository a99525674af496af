// The command line. Only this module uses files and the standard streams.
import cli
import io
import system
import ./agenda { Agenda }
import ./comparison
import ./lines { BadLine, Problem }
import ./report
import ./rules { Rules, read_rules }
import ./shorthand

// Works out the voting order of a sheet of amendments, and which of them fall away.
data Options { command: Command }

type Command =
  | compare(sheet: cli.File)                 // compare the old reader's fields with the new one's
  | order(sheet: cli.File, rules: cli.File)  // list the voting order, and what overlaps

Options is cli.Cli { command as "COMMAND" }

// Reads a file, and puts its name on any mistake that `parse` finds.
fn load<T: Owned>(file: cli.File, parse: fn(Str) -> T fails BadLine | Problem) -> T {
  text = io.read_text(file.path())
  parse(text) catch e {
    fail match e {
      BadLine(bad) => Problem { message: "{file}: line {bad.line_number}: {bad.message}" }
      Problem(problem) => Problem { message: "{file}: {problem.message}" }
    }
  }
}

fn load_agenda(sheet: cli.File, rules: Rules) -> Agenda {
  load(sheet, text => Agenda.new(shorthand.read_sheet(text), rules))
}

fn print_lines(texts: [Text]) { io.write_stdout(texts.map(text => "{text}\n").join("")) }

fn compare(sheet: cli.File) -> u8 {
  match load(sheet, text => comparison.compare(text)) {
    :agree(count) => {
      print_lines(["Both readers agree on {count.with_noun("entry", "entries")}."])
      0
    }
    :differ(differences) => {
      print_lines(differences)
      1
    }
  }
}

fn order(sheet: cli.File, rules: cli.File) -> u8 {
  print_lines(report.voting_order(load_agenda(sheet, load(rules, read_rules))))
  0
}

fn run(command: Command) -> u8 {
  match command {
    :compare(sheet) => compare(sheet)
    :order(sheet, rules) => order(sheet, rules)
  }
}

fn complain(message: Str) {
  io.print_error("amendments: {system.unquoted_line(message)}")
}

fn main() -> u8 {
  options = cli.read<Options>("amendments") catch e { return cli.report(e) }
  run(options.command) catch e {
    complain(match e {
      Problem(problem) => problem.message
      io.Error(error) => "{error.unquoted()}"
    })

    2
  }
}

// Changes the files at random under an open desk, and compares its answers with a new desk's and
// with a model of the warnings that it owes.
import random { Rng }
import server/scenarios { CommandResult, holds, read_file, remove_file, run_command, write_file }
import ./scenes {
  answer, not_recorded, open_desk, replace_in, sheet, take_back_last_result, vote_command,
  with_sheet,
}
import ./sitting { Outcome }

// The id and the words of the last question in a desk's output.
fn last_question(printed: Str) -> (Text, Text)? {
  line = try printed.lines().last()
  (subject, words) = (try line.strip_prefix("Next question: ")).cut_text(": ")
  ("{subject.cut(' ').0}", "{try words}")
}

fn decision_lines() -> List<Text> {
  (read_file("minutes") else "").lines()
    .filter(line => not line.is_empty() and not line.starts_with("rules"))
    .map(line => "{line}")
}

// The id and the question of each pending amendment, in voting order.
fn pending_questions() -> List<(Text, Text)> {
  write_file("copy", read_file("minutes") else "")
  run_command("status sheet rules copy").stdout.lines().filter_map(line => {
    (id, words) = line.cut_text(" pending: ")
    ("{id}", "{try words}")
  })
}

// Enters a result at a new desk, and then puts the minutes back. Returns its answer, and its
// minutes.
fn try_at_new_desk(typed: Str) -> (CommandResult, Text?) {
  before = read_file("minutes")
  run = run_command(vote_command, input: typed)
  after = read_file("minutes")
  if before is some(text) { write_file("minutes", text) } else { remove_file("minutes") }

  // A refusal shows in the exit code only once the input ends.
  exit_code = if run.exit_code == 1 { 0 } else { run.exit_code }
  stdout =
    run.stdout.trim_prefix(run.stdout.lines().first_items(2).map(line => "{line}\n").join(""))
  (CommandResult { exit_code, stdout, stderr: run.stderr }, after)
}

// What can happen to the files while a desk waits for a result.
type Meanwhile =
  | nothing
  | late_amendment
  | late_proposal
  | reworded
  | parent_reworded
  | moved
  | removed
  | restored
  | reordered
  | rule_changed
  | entered_elsewhere(Outcome)
  | taken_back
  | first_taken_back
  | emptied

fn happen(event: Meanwhile, number: Int) {
  match event {
    :nothing => {}
    :late_amendment => replace_in(
      "sheet",
      "A4 p4",
      "L{number} to A1 p3 l12 w2 after \"days\" insert \"{number}\"\nA4 p4",
    )
    :late_proposal =>
      replace_in("sheet", "A1 p3 l12 w4", "L{number} p1 l1 w1 strike \"a\"\nA1 p3 l12 w4")
    :reworded => replace_in("sheet", "\"ninety", "\"ninety-{number}")
    :parent_reworded => replace_in("sheet", "\"sixty days", "\"sixty days or {number}")
    :moved => replace_in("sheet", "p4 l1", "p4 l1{number % 10}")
    :removed => replace_in("sheet", "A2 to", "# A2 to")
    :restored => write_file("sheet", sheet)
    :reordered => replace_in("rules", "narrower_first", "as_listed")
    :rule_changed => replace_in("rules", "= falls", "= stands")
    :entered_elsewhere(outcome) => if last_question(run_command(vote_command).stdout)
        is some((id, _)) {
      expect run_command(vote_command, input: "{id} {outcome.name}").exit_code == 0
    }
    :taken_back => take_back_last_result()
    :first_taken_back => if decision_lines().first() is some(line) {
      replace_in("minutes", line, "")
    }
    :emptied => if read_file("minutes") is not none { write_file("minutes", "") }
  }
}

// What the clerk types. The first three name the question on the screen.
type Typing = alone(Outcome) | misspelled | en_bloc([Bool; 4], Outcome) | other_withdrawn | again

// A model of the warnings that an open desk owes. It knows only the files' text and the output.
data Witness { entries: Map<Text, Text> = Map(), corrected: Set<Text> = Set(), typed: Text = "" }

fn Witness.read_sheet(edit self) {
  for line in (read_file("sheet") else "").lines() {
    id = line.cut(' ').0
    if @entries.put(id, line) is some(was) and was != line { @corrected.add(id) }
  }
}

fn Witness.choose_line(edit self, typing: Typing, on_screen: Str, pending: [Text]) {
  @typed = match typing {
    :alone(outcome) => "{on_screen} {outcome.name}"
    :misspelled => "{on_screen} adoptd"
    :en_bloc(picks, outcome) => {
      var ids: List<Text> = [on_screen]
      for at, id in pending.first_items(4) {
        if picks[at] { ids.push_unique(id) }
      }

      "{ids.join(" ")} {outcome.name}"
    }
    :other_withdrawn => "{pending.last() else "A4"} withdrawn"
    :again => if @typed.is_empty() { "{on_screen} adopted" } else { @typed }
  }
}

// Whether the line would adopt an amendment to this one.
fn Witness.amends(self, parent: Str) -> Bool {
  @typed.ends_with(" adopted")
    and @typed.words().list().any(id => @entries.get(id)?.contains(" to {parent} ") == true)
}

type Turn = ([Meanwhile; 2], Typing)

fn run_turns(turns: [Turn]) {
  var witness = Witness {}
  witness.read_sheet()
  desk = open_desk()
  for turn, (events, typing) in turns {
    (put, put_words) = last_question(desk.stdout()) else break
    seen = decision_lines()
    for at, event in events { happen(event, 2 * turn + at) }

    witness.read_sheet()
    vanished = seen.filter(line => not decision_lines().has(line)).map(line => line.cut(':').0)
    pending = pending_questions()
    witness.choose_line(typing, put, pending.map(((id, _)) => id))
    (typed, before) = (copy witness.typed, read_file("minutes"))
    (expected, after) = try_at_new_desk(typed)
    said = answer(desk, typed)

    // Only the refusals that go by a bloc's turns come after the warnings.
    is_a_vote = not typed.ends_with("withdrawn")
      and (after != before or ["would fall", "first"].any(part => expected.stderr.contains(part)))
    changed = pending.filter(((id, words)) => {
      is_reworded = id == put and (words != put_words or witness.amends(id))
      is_a_vote and typed.words().has(id) and (is_reworded or witness.corrected.has(id))
    })

    if not vanished.is_empty() and expected.exit_code == 0 {
      expect read_file("minutes") == before and last_question(said.stdout) == pending.first()
      expect said.stderr == not_recorded(["the minutes no longer have {vanished.join(", ")}"])
    } else if changed.is_empty() {
      expect said == expected and read_file("minutes") == after
      if is_a_vote and after != before {
        // The chamber doesn't answer a question that it never heard.
        if typed.words().has(put) {
          expect holds(after, "{put} {typed.cut_last(' ').1 else ""}: {put_words}\n")
        }

        if last_question(said.stdout) is some((next, _)) { witness.corrected.swap_remove(next) }
      }
    } else {
      expect read_file("minutes") == before and last_question(said.stdout) == pending.first()
      expect said.stderr == not_recorded(changed.map(((id, words)) => {
        if id == put { "{id} has changed since it was put" } else { "{id} has changed: {words}" }
      }))

      for (id, words) in changed {
        if witness.corrected.swap_remove(id) { expect (said.stdout + said.stderr).contains(words) }
      }
    }

    if said.exit_code != 0 { break }
  }
}

fn random_turn(edit rng: Rng) -> Turn {
  outcome = Outcome.all[rng.below(3)]
  events: List<Meanwhile> = [
    :late_amendment,
    :late_proposal,
    :reworded,
    :parent_reworded,
    :moved,
    :removed,
    :restored,
    :reordered,
    :entered_elsewhere(outcome),
    :taken_back,
    :first_taken_back,
    :emptied,
  ]

  first = events[rng.below(events.size)]
  second = if rng.below(3) == 0 { events[rng.below(events.size)] } else { Meanwhile.nothing }
  picks = [rng.below(4) > 0, rng.below(2) == 0, rng.below(2) == 0, rng.below(2) == 0]
  typings: List<Typing> = [
    :alone(outcome),
    :misspelled,
    :en_bloc(picks, outcome),
    :other_withdrawn,
    :again,
  ]

  ([first, second], typings[rng.below(typings.size)])
}

test "whatever happens to the files, a desk answers as a new one would, unless it owes a warning" (
  turns: [Turn; 4],
) with scenarios {
  with_sheet(() => run_turns(turns))
}

test "in a hundred longer, fixed sittings, a desk answers as a new one would or gives its warning"
    with scenarios {
  set_time_limit(120s)
  var rng = random.new(u64(each(0..100)))
  turns = List.filled_by(8, _ => random_turn(edit rng))
  with_sheet(() => run_turns(turns))
}

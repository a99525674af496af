// A desk that takes results one after another, while the clerk or other desks change its files.
part warnings

import cli
import io
import ./agenda { Agenda }
import ./business { Business }
import ./entry { Entry }
import ./lines { Problem, kept_lines }
import ./minutes { Minutes, amends, heading_and_decisions, result_part, was_entered }
import ./output { print_lines, printout }
import ./report
import ./sitting { Sitting }
import ./typed_line { bloc_in, outcome_in, read_bloc }

// A result that can't be recorded. Unlike a Problem, it doesn't end the sitting.
pub data Refused {
  reasons: List<Text>,
  notes: List<Text> = [],  // printed before the next question
}

// What `vote` keeps from one result to the next.
pub type Desk {
  file: cli.File,
  business: Business,
  pub readonly minutes: Minutes,
  corrections: Corrections,
  is_begun: Bool = false,  // the minutes have had text, even if they've since been emptied
}
  // Whatever sheet the desk works from, it has looked for corrections in it.
  claim @corrections.has_read(@minutes.sitting.agenda)

// Minutes that don't exist yet are created with the first result.
pub fn Desk.open(take business: Business, file: cli.File) -> Desk {
  saved = io.read_text(file.path()) catch io.Error { reason: :missing, .. } { "" }
  minutes = business.read_minutes(file, saved)
  corrections = Corrections(business.agenda)
  Desk { file, business, minutes, corrections }
}

// Saves a typed result and prints the news of it, or fails with Refused.
pub fn Desk.announce_result(edit self, typed: Str) {
  // Nothing is announced until it's safely on disk.
  claim before io.write_stdout(_) { io.update returned _ }

  // Minutes that the desk has seen are only ever added to, and never begun again.
  claim @is_begun == (old @is_begun or not (old @minutes).text.is_empty())
  claim if succeeds and @is_begun {
    last Desk.add_result(_, saved, _, _, _) returned _
      and saved is some(kept)
      and @minutes.text.starts_with(kept)
  }

  // No result is taken unless the minutes still have every decision that the desk had seen.
  claim if succeeds {
    last Desk.add_result(_, saved, _, _, _) returned _
      and keeps_decisions((old @minutes).text, saved else [])
  }

  // It prints the line of each amendment that the result settled, and then the next question.
  claim if succeeds {
    last Desk.add_result(_, saved, said, _, _) returned changed
      and said == typed
      and was_entered(saved else [], typed, changed, @minutes.sitting)
      and io.printed() == printout(report.news(@minutes.sitting, changed))
  }

  if not @minutes.text.is_empty() { @is_begun = true }

  // These are taken first, since the update starts again if the file changes meanwhile, and by then
  // `@minutes` has a result that was never saved.
  (put, seen) = (question_put(@minutes.sitting), copy @minutes.text)
  var changed = List<Size>()
  io.update(@file.path(), saved => {
    claim if succeeds {
      result == @minutes.text.bytes and result.starts_with(saved else [])
    }

    if @is_begun and saved is none { fail io.error(@file.path(), :missing) }

    // This comes after the minutes are read, so it has any amendment that another desk put in them.
    @business.catch_up()
    changed = @add_result(saved, typed, put, seen)
    copy @minutes.text.bytes
  })

  print_lines(report.news(@minutes.sitting, changed))
  @corrections.move_on(@minutes.sitting)
}

// Desks that share the file take turns, and each first catches up with what the others have saved.
fn Desk.add_result(edit self, saved: [u8]?, typed: Str, put: Question?, seen: Str) -> List<Size> {
  // Whoever saved it, nothing in the file is lost or changed.
  claim if succeeds { @minutes.text.starts_with(saved else []) }

  // Nor has it lost a decision since the desk last saw it.
  claim if succeeds { keeps_decisions(seen, saved else []) }

  // The result is judged by the latest sheet and rules, whatever the minutes were last read with.
  claim if succeeds { @minutes.sitting.agenda == (old @business).agenda }
  claim if succeeds { @minutes.sitting.rules == (old @business).rules }
  claim if succeeds { was_entered(saved else [], typed, result, @minutes.sitting) }

  // If that's a vote on the question that the desk put, it's in the very words that were put.
  claim if succeeds and put is some(question) {
    every at in result {
      if @minutes.sitting.standings[at] is :decided(_) and @minutes.sitting.id(at) == question.id {
        report.question(@minutes.sitting, at) == question.words
      }
    }
  }

  // No vote is on an amendment whose warning is owed, or whose entry differs from the one last
  // read.
  claim if succeeds {
    every at in result {
      entry = @minutes.sitting.agenda.amendments[at].entry
      if @minutes.sitting.standings[at] is :decided(_) {
        not (old @corrections).owed.has(entry.id)
          and ((old @corrections).entries.get(entry.id) else entry) == entry
      }
    }
  }

  // Neither a result that's taken nor a refusal for another reason uses up a warning here.
  claim if succeeds or Corrections.warn never called { @corrections.follows(old @corrections) }

  @catch_up_with(saved else [])
  check_nothing_vanished(seen, @minutes.text)

  // A mistake in the typed line refuses just that result, where one in a file stops the desk.
  {
    @corrections.check_vote(@minutes.sitting, typed, put)
    spec before = @minutes.sitting
    changed = @minutes.enter(typed)

    // A vote leaves its amendment's wording alone, unless the line also adopts an amendment to it.
    prove every at in changed {
      if @minutes.sitting.standings[at] is :decided(_) {
        is_voted_on(before.agenda, typed, at)
          and (@minutes.sitting.wordings[at] == before.wordings[at]
            or adopts_amendment_to(before.agenda, typed, at))
      }
    }

    changed
  } catch Problem(problem) {
    fail Refused { reasons: [problem.message] }
  }
}

// Works the sitting out again, if the saved minutes, the sheet or the rules have changed.
fn Desk.catch_up_with(edit self, saved: [u8]) {
  claim if succeeds { @minutes.text == saved }
  claim if succeeds {
    @minutes.sitting.agenda == @business.agenda and @minutes.sitting.rules == @business.rules
  }

  claim @corrections.follows(old @corrections)

  text = saved.utf8() else fail io.error(@file.path(), :not_utf8)
  is_current = text == @minutes.text
    and @minutes.sitting.agenda == @business.agenda
    and @minutes.sitting.rules == @business.rules
  if is_current { return }
  @minutes = @business.read_minutes(@file, text)
  @corrections.read(@business.agenda)
}

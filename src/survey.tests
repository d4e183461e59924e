import ./catalog { Piece }
import ./samples { Sketches, fewest_bytes, full, hourly, log, partial }

fn survey_of(pieces: [Piece]) -> Survey {
  flaws: List<Damage?> = List.filled(pieces.size, none)
  Survey(hourly("orders", pieces), 10, flaws)
}

fn Survey.describe(self, steps: [Step]) -> Text {
  steps.map(step => "{@database.pieces[step.piece].file}@{step.from else step.to}").join(" ")
}

// Runs the trials that are left, and returns them. Those of `bad_files` go wrong.
fn Survey.run(edit self, bad_files: Str = "") -> List<Step> {
  var trials = List<Step>()
  while @next_trial() is some(trial) {
    trials.push(trial)
    if bad_files.words().has(@database.pieces[trial.piece].file) {
      @condemn(trial.piece, :outgrows_peak)
    } else {
      @accept(trial)
    }
  }

  trials
}

fn order_of(pieces: [Piece], bad_files: Str = "") -> Text {
  var survey = survey_of(pieces)
  trials = survey.run(bad_files)
  survey.describe(trials)
}

test "logs in a row are tried in one sweep, and their mirrors in another" {
  expect order_of([full(0), log(0, 1), log(0, 1), log(1, 2), log(1, 2)])
    == "full-0@0 log-0-1@0 log-1-2@1 log-0-1@0 log-1-2@1"
}

test "a log starts as early as sound pieces allow, but never at its own end" {
  pieces = [full(3), full(1), log(0, 5), log(2, 3)]
  expect order_of(pieces) == "full-3@3 full-1@1 log-0-5@1 log-2-3@2"
  expect order_of(pieces, "full-1") == "full-3@3 full-1@1 log-0-5@3"
}

test "a piece that doesn't fit isn't tried, and leads nowhere" {
  expect order_of([full(0, 11), partial(0, 1)]) == ""
}

test "a path starts from what's at hand, and reads a log once" {
  var survey = survey_of([full(0), log(0, 3), partial(3, 4), log(4, 5), full(5)])
  _ = survey.run()
  expect survey.describe(survey.path_to(4, _ => false)) == "full-0@0 log-0-3@0 partial-3-4@3"
  expect survey.describe(survey.path_to(4, at => at <= 1)) == "log-0-3@1 partial-3-4@3"
  expect survey.describe(survey.path_to(5, _ => false)) == "full-5@5"
  expect survey.path_to(4, _ => true).is_empty()
}

test "nothing rests on a sound piece that goes bad" {
  var survey = survey_of([full(0), log(0, 2), partial(0, 3), log(1, 2), log(2, 5)])
  _ = survey.run()
  survey.condemn(1, :wrong_checksum)
  trials = survey.run()
  expect survey.describe(trials) == "full-0@0 partial-0-3@0 log-2-5@3"
  expect survey.statuses[3] is :untried
  expect survey.into_audit().rebuilt == Set.of([0, 3, 4, 5])
}

test "each piece is tried once, from the earliest checkpoint that the other sound ones reach" (
  good: Sketches,
  bad: Sketches,
) {
  var survey = survey_of((good + bad).map(sketch => sketch.piece()))
  bad_files = bad.map(sketch => sketch.piece().file)
  trials = survey.run(bad_files.join(" "))
  pieces = survey.database.pieces
  for index, piece in pieces {
    others = (pieces[..index] + pieces[index + 1..]).filter(
      other => other.room() <= 10 and not bad_files.has(other.file)
    )
    start = survey.database.changes.first_where(change => {
      (piece.after == change
          or piece.kind is :log and (piece.after else 0) < change < piece.through)
        and fewest_bytes(others, change) is not none
    })

    starts = trials.filter(trial => trial.piece == index).map(trial => trial.from)
    if piece.room() <= 10 and (piece.kind is :full or start is not none) {
      expect starts == [start]
    } else {
      expect starts.is_empty()
    }
  }
}

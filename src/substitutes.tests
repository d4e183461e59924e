import ./catalog { Checkpoint }
import ./fake_restore
import ./report { had_substitutes }
import ./samples {
  Sketches, any_checksum, fewest_bytes, full, hour, hourly, last_change, log, partial,
}

// Each attempt finds the pieces that it names damaged. Says which of them had a substitute.
fn verdicts(pieces: [Piece], attempts: [Str]) -> List<Bool> {
  var searched = Member(hourly("orders", pieces), 99)
  searched.aim_at(hour(5))
  for bad_files in attempts {
    plan = searched.start(99) else panic("there's a plan")
    searched.finish(fake_restore.blame_all(plan, searched.database, bad_files), 1s)
  }

  had_substitutes(searched)
}

test "pieces that are found together are judged one by one" {
  pieces = [full(0), partial(0, 2), partial(2, 5)]
  both = "partial-0-2 partial-2-5"
  expect verdicts(pieces, [both]) == [false, false]
  expect verdicts(pieces + [log(0, 2, 2)], [both]) == [true, false]
  expect verdicts(pieces + [log(2, 5, 2)], [both]) == [false, true]
}

test "a stand-in that's damaged too is no substitute" {
  pieces = [full(0), partial(0, 5), log(0, 5, 2)]
  expect verdicts(pieces, ["partial-0-5"]) == [true]
  expect verdicts(pieces, ["partial-0-5", "log-0-5"]) == [false, false]
}

test "damage elsewhere in the chain doesn't count against a piece that was replaced" {
  expect verdicts([full(0), full(2), log(0, 2), log(2, 5)], ["full-2", "log-2-5"]) == [true, false]
  expect verdicts([full(0), partial(0, 5), log(0, 5, 2)], ["partial-0-5", "full-0"])
    == [true, false]
}

test "one detour can replace several pieces, and may begin or end inside a log" {
  run = [full(0), partial(0, 1), partial(1, 2), partial(2, 3), partial(3, 5), partial(0, 3, 9)]
  whole_run = "partial-0-1 partial-1-2 partial-2-3 partial-3-5"
  expect verdicts(run, [whole_run]) == [false, true, true, false]  // Nothing else leads to 1.
  expect verdicts(run + [full(1, 99)], [whole_run]) == [true, false, true, false]
  expect verdicts(run + [full(1, 99), full(2, 99)], [whole_run]) == [true, true, true, false]
  expect verdicts([full(0), log(0, 3), log(3, 5), partial(2, 5, 9)], ["log-0-3 log-3-5"])
    == [false, true]
  expect verdicts([full(2), log(0, 5), full(3, 11)], ["full-2 log-0-5"]) == [false, false]
  expect verdicts([full(0), partial(0, 2), log(2, 5), full(3, 12)], ["full-0 partial-0-2 log-2-5"])
    == [false, true, false]
  expect verdicts([full(2), log(0, 5), full(1, 11)], ["full-2 log-0-5"]) == [false, false]
}

fn irreplaceable_files(database: Database, goal: Change) -> List<Text> {
  is_usable = List.filled(database.pieces.size, true)
  steps = chains.cheapest_chain(database, is_usable, goal) else return []
  irreplaceable_steps(database, is_usable, steps).map(step => database.pieces[step.piece].file)
}

test "a log can be irreplaceable even though other pieces hold each of its changes" {
  database = hourly("orders", [full(0), log(0, 3), partial(0, 2), partial(1, 3)])
  expect irreplaceable_files(database, 3) == ["full-0", "log-0-3"]
}

test "a piece is irreplaceable just if no chain is left without it" (sketches: Sketches) {
  database = hourly("orders", sketches.map(sketch => sketch.piece()))
  for goal in 0..=last_change {
    if fewest_bytes(database.pieces, goal) is none { continue }
    var expected = List<Text>()
    for index, piece in database.pieces {
      others = database.pieces[..index] + database.pieces[index + 1..]
      if fewest_bytes(others, goal) is none { expected.push(piece.file) }
    }

    expect irreplaceable_files(database, goal) == expected
  }
}

// It has 150 short logs, and two long ones that can stand in for all but three of them.
fn with_long_chain() -> Database {
  checkpoints =
    List.filled_by(151, change => Checkpoint { at: hour(change), change, sha256: any_checksum })
  logs = List.filled_by(150, change => log(change, change + 1))
  Database("orders", checkpoints, logs + [full(0), log(0, 63, 999), log(65, 149, 999)])
}

test "a chain can be longer than one pass" {
  expect irreplaceable_files(with_long_chain(), 150)
    == ["full-0", "log-63-64", "log-64-65", "log-149-150"]
}

test "a chain can have more damage than one pass holds" {
  var searched = Member(with_long_chain(), 99)
  searched.aim_at(hour(150))
  plan = searched.start(99) else panic("there's a plan")
  every_log = plan.steps[1..].map(step => searched.database.pieces[step.piece].file).join(" ")
  searched.finish(fake_restore.blame_all(plan, searched.database, every_log), 1s)
  expect had_substitutes(searched) == List.filled_by(150, after => after is not 63 | 64 | 149)
}

test "of many lost logs that no restore read, only one that would lead further is marked" {
  var searched = Member(with_long_chain(), 99)
  var bad_files = List<Finding>()
  for index, piece in searched.database.pieces {
    if piece.bytes == 1 and piece.file != "log-63-64" {
      bad_files.push(Finding { piece: index, damage: :wrong_size(0) })
    }
  }

  // That's every short log but one, and only log-64-65 would take the database any further.
  searched.add_unread(bad_files.reversed())
  expect had_substitutes(searched)
    == bad_files.reversed().map(bad => searched.database.pieces[bad.piece].file != "log-64-65")
}

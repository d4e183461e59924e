import ./catalog { Checkpoint, Database, Piece }
import ./fake_restore
import ./samples { Sketches, SmallSize, any_checksum, fewest_bytes, full, hour, hourly, log }

// Runs the restores one at a time. The pieces named in `bad` turn out damaged.
fn drill(
  databases: [Database],
  bad: [Str] = [],
  space: Size = 99,
  target_time: Timestamp? = none,
) -> Recovery {
  var recovery = Recovery(Group { name: "shop", databases: copy databases }, space, target_time)
  while recovery.start(space) is some((index, plan)) {
    expect recovery.recovered() is none
    database = databases[index]
    bad_files = bad.filter_map(name => name.strip_prefix("{database.name}/")).join(" ")
    recovery.finish(index, fake_restore.blame_first(plan, database, bad_files), 1s)
  }

  expect not recovery.is_busy()
  recovery
}

fn setback(at: Int, database: Str, obstacle: Obstacle) -> Setback {
  Setback { moment: hour(at), database, obstacle }
}

fn with_logs(name: Str) -> Database { hourly(name, [full(0), log(0, 2), log(2, 4), log(4, 5)]) }

test "damage with no way around moves the whole group earlier" {
  recovery = drill([with_logs("a"), with_logs("b")], ["b/log-4-5"])
  expect recovery.target == hour(5) and recovery.recovered() == hour(4)
  expect recovery.setbacks == [setback(5, "b", :no_chain)]
}

test "the group passes over a moment that only some of its databases can reach" {
  sparse = hourly("b", [full(1), full(5)])
  recovery = drill([with_logs("a"), sparse], ["a/log-4-5"])
  expect recovery.recovered() == hour(1)
  expect recovery.setbacks == [setback(5, "a", :no_chain), setback(4, "b", :no_chain)]
}

test "a group fails if its databases can only be restored to different moments" {
  expect drill([hourly("a", [full(1)]), hourly("b", [full(2)])]).recovered() is none
  expect drill([with_logs("a"), with_logs("b")], ["a/full-0"]).recovered() is none
}

test "a group is never recovered to a moment after --target" {
  expect drill([with_logs("a")], target_time: hour(3)).recovered() == hour(3)
  expect drill([with_logs("a")], target_time: hour(1_000_000)).recovered() == hour(5)
  expect drill([with_logs("a")], target_time: hour(-1)).recovered() is none
}

test "a database whose backups have stopped holds the group back, and is named" {
  only_checkpoint = Checkpoint { at: hour(1), change: 7, sha256: any_checksum }
  recovery = drill([Database("stale", [only_checkpoint], [full(7)]), with_logs("a")])
  expect recovery.target == hour(5) and recovery.recovered() == hour(1)
  expect recovery.setbacks == [setback(5, "stale", :no_checkpoint)]
  expect drill([with_logs("a"), Database("new", [], [])]).recovered() is none
}

test "a lack of scratch space is told apart from a gap" {
  recovery = drill([hourly("a", [full(1, 10), full(5, 11)])], space: 10)
  expect recovery.recovered() == hour(1)
  expect recovery.setbacks == [setback(5, "a", :no_room), setback(4, "a", :no_chain)]
}

// A database that's at any of its changes each hour, so that it may stand still or leap ahead.
data Uneven { changes: Changes, first_hour: samples.SmallChange, sketches: Sketches }
type Changes = List<samples.SmallChange> where 1 <= it.size <= 6

fn Uneven.database(self, name: Str) -> Database {
  changes = @changes.sorted().map(change => Int(change))
  checkpoints = List.filled_by(changes.size, index => Checkpoint {
    at: hour(@first_hour % 2 + index),
    change: changes[index],
    sha256: any_checksum,
  })

  pieces = ([full(changes[0], 1)] + @sketches.map(sketch => sketch.piece())).filter(piece => {
    changes.has(piece.through) and (piece.kind is not :partial or changes.has(piece.after else -1))
  })

  Database(name, checkpoints, pieces) catch e { panic("{e.message}") }
}

test "the moment is the latest, with uneven checkpoints and little space" (
  first: Uneven,
  second: Uneven,
  bad_sketches: Sketches,
  space: SmallSize,
) {
  databases = [first.database("a"), second.database("b")]
  bad = bad_sketches.map(sketch => "a/{sketch.piece().file}")
  reachable = List.filled_by(7, at => hour(at)).filter(moment => databases.all(database => {
    sound = database.pieces.filter(piece => {
      piece.room() <= space and not bad.has("{database.name}/{piece.file}")
    })

    database.checkpoints.any(
      each => each.at == moment and fewest_bytes(sound, each.change) is not none
    )
  }))

  expect drill(databases, bad.map(name => name[..]), space).recovered() == reachable.last()
}

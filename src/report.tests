import random
import ./audit { Status }
import ./catalog { Database, Group }
import ./damage { Damage }
import ./fake_restore
import ./printing { as_text }
import ./samples { Sketch, fewest_bytes, full, hour, hourly, last_change, log, partial, would_gain }
import ./schedule { Schedule }

pub fn report_on(databases: [Database], bad_files: Str = "", lost_files: Str = "") -> Report {
  report_on_groups([Group { name: "shop", databases: copy databases }], bad_files, lost_files)
}

// Drills the groups, a restore each second. Every piece that `bad_files` names is damaged, which
// only a restore can tell. Those that `lost_files` names are found even if no restore reads them.
pub fn report_on_groups(
  groups: [Group],
  bad_files: Str = "",
  lost_files: Str = "",
  audits: List<List<Audit>>? = none,
) -> Report {
  damaged = "{bad_files} {lost_files}"
  var schedule = Schedule(groups, 99, none), now = 0s
  while schedule.next(now) is some(:run(job)) {
    database = groups[job.place.group].databases[job.place.member]
    now += 1s
    schedule.finish(job, fake_restore.blame_all(job.plan, database, damaged), now)
  }

  var checked = schedule.results()
  for edit group in checked {
    found = group.recovery.members.map(searched => unread_among(lost_files, searched))
    group.recovery.add_unread(found)
  }

  Report(checked, none, now, audits)
}

fn unread_among(lost_files: Str, searched: Member) -> List<Finding> {
  var found = List<Finding>()
  for index, piece in searched.database.pieces {
    if lost_files.words().has(piece.file) and not searched.read_pieces.has(index) {
      found.push(Finding { piece: index, damage: :unreadable(:missing) })
    }
  }

  found
}

// Says for each of a member's findings whether the report gives it a substitute.
pub fn had_substitutes(searched: Member) -> List<Bool> {
  describe_database(searched).damaged.map(piece => piece.has_substitute)
}

pub fn shop() -> List<Database> {
  [
    hourly("orders", [full(0), partial(0, 3), log(0, 3, 2), log(3, 5)]),
    hourly("billing", [full(3), full(5)]),
  ]
}

test "only a pass at the target with no damage is clean" {
  expect report_on(shop()).verdict is :clean
  expect report_on(shop(), "partial-0-3").verdict is :degraded
  expect report_on([hourly("orders", [full(4)])]).verdict is :degraded
  expect report_on(shop(), "full-0").verdict is :failed
}

// A group that wants hour 5, and has only a full copy from the given hour.
pub fn group_with_copy_at(at: Int?) -> Group {
  Group { name: "shop", databases: [hourly("orders", if at is some(n) { [full(n)] } else { [] })] }
}

test "the worst group decides the drill's verdict, wherever it's listed" {
  (clean, early, lost) = (group_with_copy_at(5), group_with_copy_at(4), group_with_copy_at(none))
  expect report_on_groups([clean, clean]).verdict is :clean
  expect report_on_groups(each([clean, early], [early, clean])).verdict is :degraded
  expect report_on_groups(each([lost, early, clean], [clean, early, lost])).verdict is :failed
}

fn mirror_of(piece: Piece) -> Piece { Piece { ..piece, file: "{piece.file}-mirror" } }

// The first database's damaged pieces that the report gives no substitute.
fn without_substitute(databases: [Database], bad_files: Str, lost_files: Str = "") -> List<Text> {
  damaged = report_on(databases, bad_files, lost_files).groups[0].databases[0].damaged
  damaged.filter(piece => not piece.has_substitute).map(piece => piece.file)
}

test "a partial copy is no substitute if its own full copy is damaged" {
  orders = hourly("orders", [full(2), partial(2, 5), full(0), partial(0, 5, 2)])
  expect without_substitute([orders], "partial-2-5 full-0") == ["partial-2-5", "full-0"]
}

test "a sound mirror is a substitute, even if the log that overlaps it is damaged" {
  orders = hourly("orders", [full(2), mirror_of(full(2)), log(0, 5)])
  expect without_substitute([orders], "full-2 log-0-5") == ["log-0-5"]
}

test "a piece that was replaced at the target can still cost the group an earlier moment" {
  orders = hourly("orders", [full(0), log(0, 5), partial(0, 5, 2)])
  billing = hourly("billing", [full(0), log(0, 4), log(4, 5)])
  expect without_substitute([orders, billing], "log-0-5") == ["log-0-5"]
  expect without_substitute([orders, billing], "log-0-5 log-4-5") == ["log-0-5"]
}

test "a piece that doesn't fit in the scratch space is no substitute" {
  (bytes, fits) = each((Size(99), true), (Size(100), false))
  orders = hourly("orders", [full(0), log(0, 5), full(5, bytes)])
  restored = report_on([orders]).groups[0].databases[0].verified else panic("it passes")
  expect restored.chain.map(piece => piece.has_substitute) == [fits, fits]

  // Only the log leads to the hours in between, but a partial copy leaps over them.
  expect without_substitute([orders], "log-0-5") == ["log-0-5"]
  leaping = hourly("orders", [full(0), partial(0, 5), full(5, bytes)])
  expect without_substitute([leaping], "partial-0-5").is_empty() == fits
}

test "a lost piece that was never tried is no substitute for one that broke a chain" {
  orders = hourly("orders", [full(0), log(0, 5), mirror_of(log(0, 5))])
  expect without_substitute([orders], "full-0 log-0-5") == ["full-0"]
  expect without_substitute([orders], "full-0 log-0-5", "log-0-5-mirror") == ["full-0", "log-0-5"]
}

test "a lost piece is only marked if it fits, and its database needs it for some checkpoint" {
  billing = hourly("billing", [full(4)])
  (bytes, fits) = each((Size(99), true), (Size(100), false))
  pieces = [full(3), full(4), full(5, bytes)]
  expect without_substitute([hourly("orders", pieces), billing], "", "full-3 full-5").join(" ")
    == if fits { "full-3 full-5" } else { "full-3" }

  with_log = hourly("orders", pieces + [log(4, 5)])
  expect without_substitute([with_log, billing], "", "full-3 full-5") == ["full-3"]
}

// Six pieces of any kind, of which some have a mirror. About a third are added to `bad_files`.
fn draw_database(name: Str, edit rng: random.Rng, edit bad_files: Text) -> Database {
  var pieces = List<Piece>()
  for _ in 0..6 {
    sketch = Sketch.draw(edit rng)
    for _ in 0..(if rng.below(4) == 0 { 2 } else { 1 }) {
      file = "{name}{pieces.size}/{sketch.piece().file}"
      if rng.below(3) == 0 { bad_files.add("{file} ") }
      pieces.push(Piece { ..sketch.piece(), file })
    }
  }

  hourly(name, pieces)
}

// The latest moment that all can reach without the lost files, by trying every chain.
fn latest_without(lost: [Text], databases: [Database]) -> Timestamp? {
  left = databases.map(database => database.pieces.filter(piece => not lost.has(piece.file)))
  for change in reverse 0..=last_change {
    if left.all(pieces => fewest_bytes(pieces, change) is not none) { return hour(change) }
  }

  none
}

fn has_sound_mirror(file: Str, database: Database, lost: [Text]) -> Bool {
  piece = database.pieces.first_where(piece => piece.file == file) else panic("it's listed")
  database.pieces.any(other => not lost.has(other.file) and Piece { ..other, file } == piece)
}

fn is_missed(file: Str, database: Database, lost: [Text]) -> Bool {
  piece = database.pieces.first_where(piece => piece.file == file) else panic("it's listed")
  would_gain(database.pieces.filter(other => not lost.has(other.file)), piece, database)
}

test "damage that cost the group time has no substitute, and damage that was made good has one" (
  seed: u64,
) {
  var rng = random.new(seed)
  for _ in 0..20 {
    var bad_files = ""
    first = draw_database("a", edit rng, edit bad_files)
    databases = [first, draw_database("b", edit rng, edit bad_files)]
    group = report_on(databases, bad_files).groups[0]
    lost = group.databases.flat_map(database => database.damaged.map(piece => piece.file))
    for index, database in databases {
      for piece in group.databases[index].damaged {
        if latest_without(lost.filter(file => file != piece.file), databases) != group.recovered {
          expect not piece.has_substitute
        }

        if group.recovered == group.target or has_sound_mirror(piece.file, database, lost) {
          expect piece.has_substitute == not is_missed(piece.file, database, lost)
        }
      }
    }
  }
}

test "an unread piece is marked just if mending it alone would win a checkpoint" (seed: u64) {
  var rng = random.new(seed)
  for _ in 0..10 {
    var lost_files = ""
    first = draw_database("a", edit rng, edit lost_files)
    databases = [first, draw_database("b", edit rng, edit lost_files)]
    group = report_on(databases, lost_files: lost_files).groups[0]
    lost = lost_files.words().map(file => Text(file))
    for index, database in databases {
      for found in group.databases[index].damaged {
        if found.reason == Damage.wrong_checksum.reason() { continue }  // A restore read it.
        expect found.has_substitute == not is_missed(found.file, database, lost)
      }
    }
  }
}

test "no moment is restorable through a piece that goes bad after its audit" {
  database = hourly("orders", [full(1), full(5), log(0, 1), log(1, 2), log(2, 5)])
  statuses: List<Status> = [:sound, :damaged(:malformed), :untried, :sound, :sound]
  audits: List<List<Audit>> = [[Audit { database, statuses, rebuilt: Set.of([1, 2, 3, 4, 5]) }]]
  groups = audit.without_damage([Group { name: "shop", databases: [database] }], audits)
  var report = report_on_groups(groups, "log-2-5", "log-0-1", audits)
  report.drop_times()
  expect as_text(report) == """
    shop: PASSED at 1970-01-01T02:00:00Z, 3h0m0s before its target
      gave up 1970-01-01T05:00:00Z: orders has no unbroken chain to it
      LOST: 1970-01-01T00:00:00Z to 1970-01-01T00:00:00Z, 1 moment, for orders
      restorable: 1970-01-01T01:00:00Z to 1970-01-01T02:00:00Z, 2 moments
      LOST: 1970-01-01T03:00:00Z to 1970-01-01T05:00:00Z, 3 moments, for orders
      orders: verified at change 2
        used full-1 (no substitute)
        used log-1-2 (no substitute)
        DAMAGED full-5 (no substitute): its contents are malformed
        DAMAGED log-0-1: it can't be read: no such file or folder
        DAMAGED log-2-5 (no substitute): its checksum isn't the catalog's

    degraded: 1 of 1 group passed

    """
}

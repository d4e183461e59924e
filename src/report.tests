import ./catalog { Database, Group, Piece }
import ./restore { BadStep, Outcome }
import ./samples { full, hourly, log, partial }
import ./schedule { Schedule }

fn report_on(databases: [Database], bad_files: Str = "") -> Report {
  report_on_groups([Group { name: "shop", databases: copy databases }], bad_files)
}

// Drills the groups, a restore each second. Every piece that `bad_files` names is damaged.
fn report_on_groups(groups: [Group], bad_files: Str = "") -> Report {
  var schedule = Schedule(groups, 99, none), now = 0s
  while schedule.next(now) is some(:run(job)) {
    pieces = groups[job.group].databases[job.member].pieces
    bad_steps = job.plan.steps.filter(step => bad_files.words().has(pieces[step.piece].file))
    var outcome = Outcome.verified
    if not bad_steps.is_empty() {
      outcome = :damaged(bad_steps.map(step => BadStep { step, damage: :wrong_checksum }))
    }

    now += 1s
    schedule.finish(job, outcome, now)
  }

  Report(schedule.results(), now)
}

fn shop() -> List<Database> {
  [
    hourly("orders", [full(0), partial(0, 3), log(0, 3, 2), log(3, 5)]),
    hourly("billing", [full(3), full(5)]),
  ]
}

test "the text gives the moment, the time taken and the pieces with no substitute" {
  expect report_on(shop(), "log-3-5").as_text() == """
    shop: PASSED at 1970-01-01T03:00:00Z, 2h0m0s before its target, in 4s
      gave up 1970-01-01T05:00:00Z: orders has no unbroken chain to it
      gave up 1970-01-01T04:00:00Z: billing has no unbroken chain to it
      orders: verified at change 3, in 1s
        used full-0 (no substitute)
        used partial-0-3
        DAMAGED log-3-5 (no substitute): its checksum isn't the catalog's
      billing: verified at change 3, in 1s
        used full-3 (no substitute)

    degraded: 1 of 1 group passed, in 4s

    """
}

test "a clean pass doesn't speak of lost time" {
  text = report_on(shop()).as_text()
  expect text.starts_with("shop: PASSED at 1970-01-01T05:00:00Z, in 2s\n")
  expect text.ends_with("\nclean: 1 of 1 group passed, in 2s\n")
}

test "only a pass at the target with no damage is clean" {
  expect report_on(shop()).verdict is :clean
  expect report_on(shop(), "partial-0-3").verdict is :degraded
  expect report_on([hourly("orders", [full(4)])]).verdict is :degraded
  expect report_on(shop(), "full-0").verdict is :failed
}

// A group that wants hour 5, and has only a full copy from the given hour.
fn group_with_copy_at(at: Int?) -> Group {
  Group { name: "shop", databases: [hourly("orders", if at is some(n) { [full(n)] } else { [] })] }
}

test "the worst group decides the drill's verdict, wherever it's listed" {
  (clean, early, lost) = (group_with_copy_at(5), group_with_copy_at(4), group_with_copy_at(none))
  expect report_on_groups([clean, clean]).verdict is :clean
  expect report_on_groups(each([clean, early], [early, clean])).verdict is :degraded
  expect report_on_groups(each([lost, early, clean], [clean, early, lost])).verdict is :failed
}

test "a failed group claims no moment, even for a database that was verified alone" {
  text = report_on(shop(), "full-0").as_text()
  expect text.starts_with("shop: FAILED, with no common moment left, in 2s\n")
  expect text.contains("  billing: not recovered\n")
  expect report_on([Database("new", [], [])]).as_text().contains("with no checkpoint to aim for")
}

test "the JSON has the same facts" {
  written = json.parse(report_on(shop(), "log-3-5").as_json())
  group = written.at("groups").item(0)
  expect written.at("verdict").text() == "degraded" and written.at("took_ms").int() == 4000
  expect group.at("recovered").text() == "1970-01-01T03:00:00Z"
  expect group.at("setbacks").item(0).at("obstacle").text() == "no_chain"
  expect not group.at("databases").item(0).at("damaged").item(0).at("has_substitute").bool()
}

test "a name can't forge a line" {
  expect not report_on([hourly("a\nshop: PASSED", [])]).as_text().contains("\nshop: PASSED")
}

fn mirror_of(piece: Piece) -> Piece { Piece { ..piece, file: "{piece.file}-mirror" } }

// The first database's damaged pieces that the report gives no substitute.
fn without_substitute(databases: [Database], bad_files: Str) -> List<Text> {
  damaged = report_on(databases, bad_files).groups[0].databases[0].damaged
  damaged.filter(piece => not piece.has_substitute).map(piece => piece.file)
}

test "a partial copy is no substitute if its own full copy is damaged" {
  orders = hourly("orders", [full(2), partial(2, 5), full(0), partial(0, 5, 2)])
  expect without_substitute([orders], "partial-2-5 full-0") == ["partial-2-5", "full-0"]
}

test "a sound mirror is a substitute, even if the log that overlaps it is damaged" {
  orders = hourly("orders", [full(2), mirror_of(full(2)), log(0, 5)])
  expect without_substitute([orders], "full-2 log-0-5") == ["log-0-5"]
}

test "a piece that was replaced at the target can still cost the group an earlier moment" {
  orders = hourly("orders", [full(0), log(0, 5), partial(0, 5, 2)])
  billing = hourly("billing", [full(0), log(0, 4), log(4, 5)])
  expect without_substitute([orders, billing], "log-0-5").is_empty()
  expect without_substitute([orders, billing], "log-0-5 log-4-5") == ["log-0-5"]
}

// These tests run the real main on a simulated machine.
import json
import random
import server/scenarios {
  CommandResult, main_host, read_file, read_file_bytes, remove_file, run_command, write_file,
}
import ./backups {
  BackedUpGroup, Backups, Harm, back_up, back_up_states, catalog_of, checksum, draw_backups,
}
import ./catalog { Database, Piece }
import ./report { DatabaseReport }
import ./samples { Sketch, fewest_bytes, full, hour, last_change, would_gain }

pub const example = embed "../example/"

pub fn with_example(scene: fn()) {
  scenarios.run(main, autostart: false, () => {
    for (name, contents) in example { write_file("backups/{name}", contents) }
    scene()
  })
}

pub fn with_groups(groups: [BackedUpGroup], scene: fn()) {
  scenarios.run(main, autostart: false, () => {
    write_file("backups/catalog.json", catalog_of(groups))
    for group in groups {
      for (path, contents) in group.members.flat_map(each => each.files) {
        write_file(path, contents)
      }
    }

    scene()
  })
}

pub fn with_shop(take members: List<Backups>, scene: fn()) {
  with_groups([BackedUpGroup { name: "shop", members }], scene)
}

pub fn run_drill(options: Str = "") -> CommandResult {
  run_command("backups --scratch scratch --space 1K {options}".trim())
}

pub fn run_audit(options: Str = "") -> CommandResult { run_drill("--no-times --audit {options}") }

pub fn printed(exit_code: u8, report: Str) -> CommandResult {
  CommandResult { exit_code, stdout: "{report}\n" }
}

pub fn refusal(message: Str) -> CommandResult {
  CommandResult { exit_code: 2, stderr: "drill: {message}\n" }
}

// Its file is missing, or has the wrong size.
pub fn is_lost(piece: Piece) -> Bool {
  read_file_bytes("backups/{piece.file}")?.size != piece.bytes
}

// Cuts off the time taken, which is at the end of a line.
fn untimed(text: Str) -> Text {
  text.lines().map(line => line.cut_text(", in ").0).join("\n")
}

const example_report = """
  shop: PASSED at 2027-01-06T02:00:00Z, 1h0m0s before its target
    gave up 2027-01-06T03:00:00Z: billing has no unbroken chain to it
    orders: verified at change 102
      used orders/full-100 (no substitute)
      used orders/log-100-102 (no substitute)
      DAMAGED orders/partial-100-102: its checksum isn't the catalog's
    billing: verified at change 42
      used billing/full-42
      DAMAGED billing/log-42-44 (no substitute): it can't be read: no such file or folder

  degraded: 1 of 1 group passed
  """

fn expect_example_unchanged() {
  for (name, contents) in example { expect read_file_bytes("backups/{name}") == contents }
}

test "the example gets around one damaged piece, and moves earlier for the other" with scenarios {
  with_example(() => {
    result = run_drill(each("-j 1", "-j 4"))
    expect result.exit_code == 3 and result.stderr == ""
    expect untimed(result.stdout) == example_report
    expect_example_unchanged()
  })
}

test "--no-times leaves out each time taken, and nothing else" with scenarios {
  with_example(() => {
    expect run_drill("--no-times") == CommandResult { exit_code: 3, stdout: example_report + "\n" }

    timed = run_drill("--json").stdout
    expect timed.count("took_ms") == 4
    expect run_drill("--json --no-times").stdout.lines()
      == timed.lines().filter(line => not line.contains("took_ms"))
  })
}

test "a target before the damage gives a clean pass, once every file has its size" with scenarios {
  with_example(() => {
    expect run_drill("--target 2027-01-06T01:59:59Z").exit_code == 3

    write_file("backups/billing/log-42-44", "?".repeat(57))
    result = run_drill("--target 2027-01-06T01:59:59Z --json")
    expect result.exit_code == 0
    expect json.parse(result.stdout).at("groups").item(0).at("recovered").text()
      == "2027-01-06T01:00:00Z"
  })
}

test "a group with no full copy left fails" with scenarios {
  with_example(() => {
    remove_file("backups/orders/full-100")
    result = run_drill()
    expect result.exit_code == 1 and result.stdout.starts_with("shop: FAILED")
  })
}

test "every group in the catalog is drilled, so a lost one fails the drill" with scenarios {
  with_example(() => {
    whole = (read_file("backups/catalog.json") else panic("it's in the example"))
    (opening, _) = whole.cut_last(']')
    lost = `{"name": "mail", "databases": [{"name": "inbox", "checkpoints": [], "pieces": []}]}`
    write_file("backups/catalog.json", "{opening}, {lost}]}")
    result = run_drill("--target 2027-01-06T01:00:00Z")
    expect result.exit_code == 1 and result.stdout.starts_with("shop: PASSED")
    expect untimed(result.stdout).ends_with("inbox: not recovered\n\nfailed: 1 of 2 groups passed")
  })
}

test "a mirror whose file is gone is damaged, and no substitute" with scenarios {
  with_shop([back_up_states("orders", 1, "orders/full-1 mirror/full-1")], () => {
    remove_file("backups/mirror/full-1")
    expect run_drill("--no-times") == printed(3, """
      shop: PASSED at 2020-01-01T01:00:00Z
        orders: verified at change 1
          used orders/full-1 (no substitute)
          DAMAGED mirror/full-1: it can't be read: no such file or folder

      degraded: 1 of 1 group passed
      """)
  })
}

test "unread pieces follow the other damage by name, even those after the target" with scenarios {
  files = "orders/full-1 orders/full-3 mirror/full-3 orders/log-1-3 archive/log-3-4"
  with_shop([back_up_states("orders", 4, files)], () => {
    write_file("backups/orders/full-1", "sta")
    write_file("backups/orders/full-3", "state X\n")
    remove_file("backups/archive/log-3-4")
    expect run_drill("--no-times --target 2020-01-01T03:00:00Z") == printed(3, """
      shop: PASSED at 2020-01-01T03:00:00Z
        orders: verified at change 3
          used mirror/full-3 (no substitute)
          DAMAGED orders/full-3: its checksum isn't the catalog's
          DAMAGED archive/log-3-4 (no substitute): it can't be read: no such file or folder
          DAMAGED orders/full-1 (no substitute): its size is 3, which isn't the catalog's

      degraded: 1 of 1 group passed
      """)
  })
}

test "a lost only copy has no substitute, though the target doesn't need it" with scenarios {
  with_shop([back_up_states("orders", 2, "orders/full-1 orders/full-2")], () => {
    remove_file("backups/orders/full-1")
    expect run_drill("--no-times") == printed(3, """
      shop: PASSED at 2020-01-01T02:00:00Z
        orders: verified at change 2
          used orders/full-2 (no substitute)
          DAMAGED orders/full-1 (no substitute): it can't be read: no such file or folder

      degraded: 1 of 1 group passed
      """)
  })
}

test "a damaged piece has no substitute if the detour leaps over its moment" with scenarios {
  files = "orders/full-1 orders/partial-1-2 orders/partial-2-3 orders/partial-1-3"
  var orders = back_up_states("orders", 3, files)
  orders.rewrite("orders/partial-1-3", "write 6 1\n3\n".repeat(3))
  with_shop([orders], () => {
    write_file("backups/orders/partial-1-2", "write 6 1\n9\n")
    expect run_drill("--no-times") == printed(3, """
      shop: PASSED at 2020-01-01T03:00:00Z
        orders: verified at change 3
          used orders/full-1 (no substitute)
          used orders/partial-1-3 (no substitute)
          DAMAGED orders/partial-1-2 (no substitute): its checksum isn't the catalog's

      degraded: 1 of 1 group passed
      """)
  })
}

test "lost partial copies are listed in the order that their chains were tried" with scenarios {
  orders = back_up_states("orders", 4, """
    orders/full-1 logs/log-2 logs/log-3 logs/log-4 old/partial-1-2 old/partial-1-3 old/partial-1-4
    """)
  with_shop([orders], () => {
    for change in 2..=4 { remove_file("backups/old/partial-1-{change}") }
    expect run_drill("--no-times") == printed(3, """
      shop: PASSED at 2020-01-01T04:00:00Z
        orders: verified at change 4
          used orders/full-1 (no substitute)
          used logs/log-2 (no substitute)
          used logs/log-3 (no substitute)
          used logs/log-4 (no substitute)
          DAMAGED old/partial-1-4: it can't be read: no such file or folder
          DAMAGED old/partial-1-3: it can't be read: no such file or folder
          DAMAGED old/partial-1-2: it can't be read: no such file or folder

      degraded: 1 of 1 group passed
      """)
  })
}

// This goes by what's on the disk, and not by what the drill happened to look at.
fn expect_lost_files_count(report: DatabaseReport, database: Database, space: Int) {
  for piece in database.pieces.filter(is_lost) {
    expect report.damaged.count(each => each.file == piece.file) == 1
  }

  left = database.pieces.filter(piece => {
    piece.room() <= space
      and not is_lost(piece)
      and not report.damaged.any(each => each.file == piece.file)
  })

  for piece in database.pieces.filter(piece => piece.room() <= space) {
    if would_gain(left, piece, database) {
      expect not report.damaged.any(each => each.file == piece.file and each.has_substitute)
    }
  }

  restored = report.verified else return
  for used in restored.chain {
    others = left.filter(piece => piece.file != used.file)
    expect used.has_substitute == (fewest_bytes(others, restored.change) is not none)
  }
}

test "a file that's missing or has the wrong size is reported, and is never a substitute" (
  seed: u64,
) with scenarios {
  var rng = random.new(seed)
  members = ["a", "b", "c"].map(name => draw_backups(name, edit rng))
  groups = [
    BackedUpGroup { name: "first", members: copy members[..1] },
    BackedUpGroup { name: "second", members: copy members[1..] },
  ]

  space = 1 + rng.below(9)
  target = hour(rng.below(last_change + 4) - 1)
  with_groups(groups, () => {
    result = run_command("backups --scratch scratch --json --space {space} --target {target}")
    expect result.exit_code != 0 or not members.any(each => each.database.pieces.any(is_lost))

    reports = json.decode<Report>(result.stdout).groups.flat_map(group => group.databases)
    for index, each in members {
      expect_lost_files_count(reports[index], each.database, space)
    }
  })
}

test "a group that had to move earlier can be stale at that moment" with scenarios {
  orders = back_up_states("orders", 2, "orders/full-1 orders/log-1-2")
  with_shop([orders, back_up_states("billing", 1, "billing/full-1")], () => {
    remove_file("backups/orders/log-1-2")
    expect run_drill("--no-times --target 2020-01-01T02:00:00Z --max-age 59m") == printed(3, """
      shop: PASSED at 2020-01-01T01:00:00Z, 1h0m0s before its target
        STALE: more than 59m0s old
        gave up 2020-01-01T02:00:00Z: billing has no checkpoint then
        orders: verified at change 1
          used orders/full-1 (no substitute)
          DAMAGED orders/log-1-2 (no substitute): it can't be read: no such file or folder
        billing: verified at change 1
          used billing/full-1 (no substitute)

      degraded: 1 of 1 group passed
      """)
  })
}

test "sound backups are stale by the clock, unless a target is given" with scenarios {
  with_shop([back_up_states("orders", 2, "orders/full-1 mirror/full-1 orders/log-1-2")], () => {
    expect run_drill("--no-times --max-age 24h") == printed(3, """
      shop: PASSED at 2020-01-01T02:00:00Z
        STALE: more than 24h0m0s old
        orders: verified at change 2
          used orders/full-1
          used orders/log-1-2 (no substitute)

      degraded: 1 of 1 group passed
      """)
    expect run_drill("--no-times --max-age 24h --target 2020-01-02T02:00:00Z") == printed(0, """
      shop: PASSED at 2020-01-01T02:00:00Z
        orders: verified at change 2
          used orders/full-1
          used orders/log-1-2 (no substitute)

      clean: 1 of 1 group passed
      """)

    minutes_old = (Clock.now() - Timestamp.parse("2020-01-01T02:00:00Z").moment()) / 1m
    expect run_drill("--max-age {minutes_old - 1}m").exit_code == 3
    expect run_drill("--max-age {minutes_old + 2}m").exit_code == 0
    expect run_drill().exit_code == 0
  })
}

fn stale_in_json(options: Str) -> List<Bool> {
  written = json.parse(run_drill("--json {options}").stdout)
  written.root().deny_unknown_names(["verdict", "took_ms", "groups"])
  written.at("groups").items().map(group => group.at("stale").bool())
}

test "each group has its own age, and one that failed is checked but isn't stale" with scenarios {
  groups = [
    BackedUpGroup { name: "shop", members: [back_up_states("orders", 1, "orders/full-1")] },
    BackedUpGroup { name: "site", members: [back_up_states("pages", 2, "pages/full-2")] },
    BackedUpGroup { name: "mail", members: [back_up_states("inbox", 2, "inbox/log-1-2")] },
  ]

  with_groups(groups, () => {
    write_file("backups/inbox/log-1-2", "")
    expect run_drill("--no-times --max-age 1h --target 2020-01-01T02:00:01Z") == printed(1, """
      shop: PASSED at 2020-01-01T01:00:00Z
        STALE: more than 1h0m0s old
        orders: verified at change 1
          used orders/full-1 (no substitute)

      site: PASSED at 2020-01-01T02:00:00Z
        pages: verified at change 2
          used pages/full-2 (no substitute)

      mail: FAILED, with no common moment left
        gave up 2020-01-01T02:00:00Z: inbox has no unbroken chain to it
        inbox: not recovered
          DAMAGED inbox/log-1-2: its size is 0, which isn't the catalog's

      failed: 2 of 3 groups passed
      """)
    expect stale_in_json("--max-age 0s --target 2020-01-01T02:00:00Z") == [true, false, false]
    expect stale_in_json("") == [false, false, false]
  })
}

test "a --max-age that's negative or unreadable is refused by name" with scenarios {
  with_example(() => {
    result = run_drill("--max-age {each("soon", "-1h", "-1ns", "24", "''", "99999999999h")}")
    expect result.exit_code == 2 and result.stdout == "" and result.stderr.contains("--max-age")
  })
}

test parse_space {
  "1000" => 1000
  "1K"   => 1024
  "20G"  => 21_474_836_480
  "-1"   => none
}

test "a drill that can't run says why, and gives no verdict" with scenarios {
  with_example(() => {
    expect run_command("backups --scratch s --space lots")
      == refusal("--space must be a size, such as 20G")
    expect run_command("backups --scratch backups/s --space 1K")
      == refusal("--scratch must be outside the backup folder")
    expect run_command("nowhere --scratch s --space 1K")
      == refusal("nowhere: no such file or folder")
    expect run_drill("-j 0").exit_code == 2
    expect run_drill("--target yesterday").exit_code == 2

    main_host().edit_disk(disk => disk.free_bytes = 5)
    expect run_drill() == refusal("the scratch folder failed: the disk is full")

    main_host().edit_disk(disk => disk.free_bytes = 1 << 20)
    write_file("backups/catalog.json", `{"groups": []}`)
    expect run_drill() == refusal("catalog.json: must have a group")
  })
}

// Two errors in a row on one piece look just like a bad sector, so the report may say that of it.
const bad_sector = "it can't be read: the system reported an error"

// Drills the example while the machine fails. There may be no report, but never a false one.
fn expect_no_false_report(options: Str, true_report: Str) {
  result = simulate(() => run_drill("-j 2 {options}"))
  expect result.exit_code != 0
  if result.stdout.contains(bad_sector) {
    for line in result.stdout.lines().filter(line => line.contains("DAMAGED")) {
      expect line.ends_with(bad_sector)
        or line.contains("orders/partial-100-102")
        or line.contains("billing/log-42-44")
    }
  } else {
    shown = if options.contains("--no-times") { result.stdout } else { untimed(result.stdout) }
    expect result.stdout == "" or shown == true_report
  }

  expect_example_unchanged()
}

test "whatever fails, a drill gives no false report, and the backups are unchanged" with scenarios {
  with_example(() => expect_no_false_report("", example_report))
}

test "whatever fails, an audit blames no sound piece, and the backups are unchanged"
    with scenarios {
  with_example(() => expect_no_false_report("--no-times --audit", run_audit().stdout))
}

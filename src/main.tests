// Runs the real main on a simulated machine. The tests here are of the command as a whole, and
// those in scenes/ use the same helpers for each of its options.
import json
import server/scenarios {
  CommandResult, main_host, read_file, read_file_bytes, remove_file, run_command, write_file,
}
import ./backups { BackedUpGroup, Backups, back_up_states, catalog_of }
import ./catalog { Piece }

const example = embed "../example/"

pub fn with_example(scene: fn()) {
  scenarios.run(main, autostart: false, () => {
    for (name, contents) in example { write_file("backups/{name}", contents) }
    scene()
  })
}

pub fn with_groups(groups: [BackedUpGroup], scene: fn()) {
  scenarios.run(main, autostart: false, () => {
    write_file("backups/catalog.json", catalog_of(groups))
    for group in groups {
      for (path, contents) in group.members.flat_map(each => each.files) {
        write_file(path, contents)
      }
    }

    scene()
  })
}

pub fn with_shop(take members: List<Backups>, scene: fn()) {
  with_groups([BackedUpGroup { name: "shop", members }], scene)
}

pub fn run_drill(options: Str = "") -> CommandResult {
  run_command("backups --scratch scratch --space 1K {options}".trim())
}

pub fn run_audit(options: Str = "") -> CommandResult { run_drill("--no-times --audit {options}") }

pub fn printed(exit_code: u8, report: Str) -> CommandResult {
  CommandResult { exit_code, stdout: "{report}\n" }
}

pub fn refusal(message: Str) -> CommandResult {
  CommandResult { exit_code: 2, stderr: "drill: {message}\n" }
}

// Its file is missing, or has the wrong size.
pub fn is_lost(piece: Piece) -> Bool {
  read_file_bytes("backups/{piece.file}")?.size != piece.bytes
}

// Cuts off the time taken, which is at the end of a line.
fn untimed(text: Str) -> Text {
  text.lines().map(line => line.cut_text(", in ").0).join("\n")
}

const example_report = """
  shop: PASSED at 2027-01-06T02:00:00Z, 1h0m0s before its target
    gave up 2027-01-06T03:00:00Z: billing has no unbroken chain to it
    orders: verified at change 102
      used orders/full-100 (no substitute)
      used orders/log-100-102 (no substitute)
      DAMAGED orders/partial-100-102: its checksum isn't the catalog's
    billing: verified at change 42
      used billing/full-42
      DAMAGED billing/log-42-44 (no substitute): it can't be read: no such file or folder

  degraded: 1 of 1 group passed
  """

fn expect_example_unchanged() {
  for (name, contents) in example { expect read_file_bytes("backups/{name}") == contents }
}

test "the example gets around one damaged piece, and moves earlier for the other" with scenarios {
  with_example(() => {
    result = run_drill(each("-j 1", "-j 4"))
    expect result.exit_code == 3 and result.stderr == ""
    expect untimed(result.stdout) == example_report
    expect_example_unchanged()
  })
}

test "--no-times leaves out each time taken, and nothing else" with scenarios {
  with_example(() => {
    expect run_drill("--no-times") == CommandResult { exit_code: 3, stdout: example_report + "\n" }

    timed = run_drill("--json").stdout
    expect timed.count("took_ms") == 4
    expect run_drill("--json --no-times").stdout.lines()
      == timed.lines().filter(line => not line.contains("took_ms"))
  })
}

test "a target before the damage gives a clean pass, once every file has its size" with scenarios {
  with_example(() => {
    expect run_drill("--target 2027-01-06T01:59:59Z").exit_code == 3

    write_file("backups/billing/log-42-44", "?".repeat(57))
    result = run_drill("--target 2027-01-06T01:59:59Z --json")
    expect result.exit_code == 0
    expect json.parse(result.stdout).at("groups").item(0).at("recovered").text()
      == "2027-01-06T01:00:00Z"
  })
}

test "a group with no full copy left fails" with scenarios {
  with_example(() => {
    remove_file("backups/orders/full-100")
    result = run_drill()
    expect result.exit_code == 1 and result.stdout.starts_with("shop: FAILED")
  })
}

test "every group in the catalog is drilled, so a lost one fails the drill" with scenarios {
  with_example(() => {
    whole = (read_file("backups/catalog.json") else panic("it's in the example"))
    (opening, _) = whole.cut_last(']')
    lost = `{"name": "mail", "databases": [{"name": "inbox", "checkpoints": [], "pieces": []}]}`
    write_file("backups/catalog.json", "{opening}, {lost}]}")
    result = run_drill("--target 2027-01-06T01:00:00Z")
    expect result.exit_code == 1 and result.stdout.starts_with("shop: PASSED")
    expect untimed(result.stdout).ends_with("inbox: not recovered\n\nfailed: 1 of 2 groups passed")
  })
}

test parse_space {
  "1000" => 1000
  "1K"   => 1024
  "20G"  => 21_474_836_480
  "-1"   => none
}

test "a drill that can't run says why, and gives no verdict" with scenarios {
  with_example(() => {
    expect run_command("backups --scratch s --space lots")
      == refusal("--space must be a size, such as 20G")
    expect run_command("backups --scratch backups/s --space 1K")
      == refusal("--scratch must be outside the backup folder")
    expect run_command("nowhere --scratch s --space 1K")
      == refusal("nowhere: no such file or folder")
    expect run_drill("-j 0").exit_code == 2
    expect run_drill("--target yesterday").exit_code == 2

    main_host().edit_disk(disk => disk.free_bytes = 5)
    expect run_drill() == refusal("the scratch folder failed: the disk is full")

    main_host().edit_disk(disk => disk.free_bytes = 1 << 20)
    write_file("backups/catalog.json", `{"groups": []}`)
    expect run_drill() == refusal("catalog.json: must have a group")
  })
}

test "a catalog is refused if a piece ends where there's no checkpoint" with scenarios {
  with_shop([back_up_states("orders", 2, "orders/full-1 orders/log-1-2")], () => {
    written = read_file("backups/catalog.json") else panic("it was just written")
    longer = written.replace(`"through":2`, `"through":3`).replace("log-1-2", "log-1-3")
    write_file("backups/catalog.json", longer)
    expect run_drill()
      == refusal("catalog.json: orders: orders/log-1-3 ends at change 3, which has no checkpoint")
  })
}

// Two errors in a row on one piece look just like a bad sector, so the report may say that of it.
const bad_sector = "it can't be read: the system reported an error"

// Drills the example while the machine fails. There may be no report, but never a false one.
fn expect_no_false_report(options: Str, true_report: Str) {
  result = simulate(() => run_drill("-j 2 {options}"))
  expect result.exit_code != 0
  if result.stdout.contains(bad_sector) {
    for line in result.stdout.lines().filter(line => line.contains("DAMAGED")) {
      expect line.ends_with(bad_sector)
        or line.contains("orders/partial-100-102")
        or line.contains("billing/log-42-44")
    }
  } else {
    shown = if options.contains("--no-times") { result.stdout } else { untimed(result.stdout) }
    expect result.stdout == "" or shown == true_report
  }

  expect_example_unchanged()
}

test "whatever fails, a drill gives no false report, and the backups are unchanged" with scenarios {
  with_example(() => expect_no_false_report("", example_report))
}

test "whatever fails, an audit blames no sound piece, and the backups are unchanged"
    with scenarios {
  with_example(() => expect_no_false_report("--no-times --audit", run_audit().stdout))
}

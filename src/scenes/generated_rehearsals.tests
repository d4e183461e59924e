// Compares rehearsals of generated backups with drills of a catalog that was edited by hand.
import json
import random
import server/scenarios { run_command, write_file }
import ../audit_model
import ../backups { BackedUpGroup, catalog_of, draw_backups }
import ../catalog { Database }
import ../main { is_lost, with_groups }
import ../report { DatabaseReport, GroupReport, Report, Verdict }
import ../samples { hour, would_gain }

// The slow model of what a path covers, which compares whole names.
fn lies_in(file: Str, path: Str) -> Bool {
  names = path.split('/').list()
  file.split('/').list().first_items(names.size) == names
}

// The model of a rehearsal takes its restores from a drill of a catalog that was edited by hand,
// and its damage from that drill and the disk, or else from an audit of the whole catalog.
fn expect_rehearsed(
  report: DatabaseReport,
  edited: DatabaseReport,
  whole: DatabaseReport,
  database: Database,
  paths: [Text],
  space: Int,
) {
  aside = database.pieces.filter(piece => paths.any(path => lies_in(piece.file, path)))
  expect report.verified == edited.verified and report.untried == whole.untried
  if whole.untried is none {
    expect report.damaged.filter(bad => not aside.any(piece => piece.file == bad.file))
      == edited.damaged
    for piece in aside {
      expect report.damaged.count(bad => bad.file == piece.file)
        == if is_lost(piece) { 1 } else { 0 }
    }
  } else {
    expect report.damaged.map(bad => "{bad.file}: {bad.reason}")
      == whole.damaged.map(bad => "{bad.file}: {bad.reason}")
  }

  left = database.pieces.filter(piece => {
    piece.room() <= space
      and not aside.has(piece)
      and not report.damaged.any(bad => bad.file == piece.file)
  })

  for piece in database.pieces.filter(piece => aside.has(piece) or whole.untried is not none) {
    bad = report.damaged.first_where(each => each.file == piece.file) else continue
    expect bad.has_substitute == (piece.room() > space or not would_gain(left, piece, database))
  }
}

fn databases_in(found: Report) -> List<DatabaseReport> {
  found.groups.flat_map(group => group.databases)
}

test "a rehearsal restores as if the catalog was edited by hand, but hides no damage" (seed: u64)
    with scenarios {
  var rng = random.new(seed)
  members = [
    draw_backups("a", edit rng),
    draw_backups("a/b", edit rng),
    audit_model.draw("a-2", edit rng).backups,
  ]

  groups = [
    BackedUpGroup { name: "first", members: copy members[..2] },
    BackedUpGroup { name: "second", members: copy members[2..] },
  ]

  files = members.flat_map(each => each.database.pieces.map(piece => piece.file))
  var paths = List<Text>(), heading = ""
  for _ in 0..=rng.below(5) {
    file = files[rng.below(files.size)]
    path = if rng.below(8) == 0 { file.cut_last('/').0 } else { file[..] }
    count = files.count(each => lies_in(each, path))
    heading.add("without {path}: {count.with_noun("piece")}\n")
    paths.push(path)
  }

  (space, is_audit) = (4 + rng.below(9), rng.below(2) == 1)
  options = "--space {space} --target {hour(rng.below(8))} --max-age {rng.below(5)}h"
  command = "backups --scratch scratch --no-times {options}"
    + if is_audit { " --audit" } else { "" }
  rehearse = command + paths.map(path => " --without {path}").join("")
  with_groups(groups, () => {
    result = run_command(rehearse)
    rehearsed = json.decode<Report>(run_command("{rehearse} --json").stdout)
    expect result.stdout.starts_with("{heading}\n")
    expect result.exit_code == rehearsed.verdict.exit_code

    // An audit may only find a piece damaged by way of those that are set aside.
    whole = databases_in(json.decode<Report>(run_command("{command} --json").stdout))
    if is_audit {
      paths.append(whole.flat_map(each => each.damaged.map(bad => bad.file)))
    }

    var edited = copy groups
    for edit group in edited {
      for edit each in group.members { each.unlist(file => paths.any(path => lies_in(file, path))) }
    }

    write_file("backups/catalog.json", catalog_of(edited))
    plain = json.decode<Report>(run_command("{command} --json").stdout)
    for i, found in databases_in(rehearsed) {
      expect_rehearsed(found, databases_in(plain)[i], whole[i], members[i].database, paths, space)
    }

    for i, group in rehearsed.groups {
      is_worse = plain.groups[i].verdict is :clean and group.databases.any(each => {
        not each.damaged.is_empty() or each.untried is some([_, ..])
      })

      verdict: Verdict = if is_worse { :degraded } else { plain.groups[i].verdict }
      expect group == GroupReport { ..plain.groups[i], verdict, databases: group.databases }
    }
  })
}

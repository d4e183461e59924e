// Compares whole drills of generated backups with what's on the disk.
import json
import random
import server/scenarios { run_command }
import ../backups { BackedUpGroup, draw_backups }
import ../catalog { Database }
import ../main { is_lost, with_groups }
import ../report { DatabaseReport, Report }
import ../samples { fewest_bytes, hour, last_change, would_gain }

// This goes by what's on the disk, and not by what the drill happened to look at.
fn expect_lost_files_count(report: DatabaseReport, database: Database, space: Int) {
  for piece in database.pieces.filter(is_lost) {
    expect report.damaged.count(each => each.file == piece.file) == 1
  }

  left = database.pieces.filter(piece => {
    piece.room() <= space
      and not is_lost(piece)
      and not report.damaged.any(each => each.file == piece.file)
  })

  for piece in database.pieces.filter(piece => piece.room() <= space) {
    if would_gain(left, piece, database) {
      expect not report.damaged.any(each => each.file == piece.file and each.has_substitute)
    }
  }

  restored = report.verified else return
  for used in restored.chain {
    others = left.filter(piece => piece.file != used.file)
    expect used.has_substitute == (fewest_bytes(others, restored.change) is not none)
  }
}

test "a file that's missing or has the wrong size is reported, and is never a substitute" (
  seed: u64,
) with scenarios {
  var rng = random.new(seed)
  members = ["a", "b", "c"].map(name => draw_backups(name, edit rng))
  groups = [
    BackedUpGroup { name: "first", members: copy members[..1] },
    BackedUpGroup { name: "second", members: copy members[1..] },
  ]

  space = 1 + rng.below(9)
  target = hour(rng.below(last_change + 4) - 1)
  with_groups(groups, () => {
    result = run_command("backups --scratch scratch --json --space {space} --target {target}")
    expect result.exit_code != 0 or not members.any(each => each.database.pieces.any(is_lost))

    reports = json.decode<Report>(result.stdout).groups.flat_map(group => group.databases)
    for index, each in members {
      expect_lost_files_count(reports[index], each.database, space)
    }
  })
}

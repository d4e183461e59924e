// Checks the files of the pieces that no restore read. The searches are over by then, so what this
// finds changes no moment, chain or group's time.
import io
import ./damage { Finding }
import ./member { Member }
import ./reading
import ./recovery { Recovery }
import ./schedule { GroupResult }

// Adds what it finds to each member's findings.
pub fn check_groups(backups: io.Folder, take results: List<GroupResult>) -> List<GroupResult> {
  claim if succeeds {
    result.size == old results.size and every index, group in result {
      is_checked((old results)[index].recovery, group.recovery, backups)
    }
  }

  var checked = List<GroupResult>()
  for group in take results { checked.push(check_group(backups, group)) }
  checked
}

// It's the same search, and each member has gained just the damage of its unread pieces.
spec fn is_checked(earlier: Recovery, later: Recovery, backups: io.Folder) -> Bool {
  recovery.carries_on(earlier, later)
    and later.aim == earlier.aim
    and later.setbacks == earlier.setbacks
    and every index, searched in earlier.members {
      found = later.members[index].findings[searched.findings.size..]
      member.gains(searched, later.members[index], found)
        and misses_none(found, searched, backups)
        and invents_none(found, searched)
    }
}

fn check_group(backups: io.Folder, take group: GroupResult) -> GroupResult {
  claim if succeeds { is_checked((old group).recovery, result.recovery, backups) }

  found = group.recovery.members.map(searched => check_member(backups, searched))

  // allow(slow-guard): it goes through the members anyway.
  group.recovery.add_unread(found)
  group
}

// Each piece was read by a restore, is among the findings, or was seen to have its size.
spec fn misses_none(findings: [Finding], searched: Member, backups: io.Folder) -> Bool {
  every index, piece in searched.database.pieces {
    searched.read_pieces.has(index)
      or (any bad in findings { bad.piece == index })
      or reading.had_its_size(backups, piece)
  }
}

// Only an unread piece is blamed, and for just what its check found.
spec fn invents_none(findings: [Finding], searched: Member) -> Bool {
  every bad in findings {
    not searched.read_pieces.has(bad.piece) and any reading.check_file(_, piece) returned found {
      searched.database.pieces.get(bad.piece) == piece and found == bad.damage
    }
  }
}

// The findings come in byte order of their files.
fn check_member(backups: io.Folder, searched: Member) -> List<Finding> {
  claim if succeeds {
    misses_none(result, searched, backups) and invents_none(result, searched)
  }

  pieces = searched.database.pieces
  var found = List<Finding>()
  for index, piece in pieces {
    if not searched.read_pieces.has(index) and reading.check_file(backups, piece) is some(damage) {
      found.push(Finding { piece: index, damage })
    }
  }

  found.sorted_by(bad => pieces[bad.piece].file[..])
}

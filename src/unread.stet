// Checks the files of the pieces that no restore read. The searches are over by then, so what this
// finds changes no moment, chain or group's time.
import io
import ./damage { Damage }
import ./member { Member }
import ./reading
import ./recovery { Recovery }
import ./schedule { GroupResult }

// A piece that no restore read, and whose file can't be opened or has the wrong size.
pub data BadFile { piece: Size, damage: Damage }

// A group's finished search, with the bad files of each of its members.
pub data CheckedGroup { recovery: Recovery, took: Duration, bad_files: List<List<BadFile>> }
  where bad_files.size == recovery.members.size

pub fn check_groups(backups: io.Folder, take results: List<GroupResult>) -> List<CheckedGroup> {
  claim if succeeds {
    result.size == old results.size and every index, group in result {
      group.recovery == (old results)[index].recovery and is_checked(group, backups)
    }
  }

  var checked = List<CheckedGroup>()
  for group in take results { checked.push(check_group(backups, group)) }
  checked
}

spec fn is_checked(group: CheckedGroup, backups: io.Folder) -> Bool {
  every index, searched in group.recovery.members {
    misses_none(group.bad_files[index], searched, backups)
      and invents_none(group.bad_files[index], searched)
  }
}

fn check_group(backups: io.Folder, take group: GroupResult) -> CheckedGroup {
  claim if succeeds {
    result.recovery == (old group).recovery and is_checked(result, backups)
  }

  bad_files = group.recovery.members.map(searched => find_bad_files(backups, searched))
  CheckedGroup { recovery: group.recovery, took: group.took, bad_files }
}

// Each piece was read by a restore, is among the bad files, or was seen to have its size.
spec fn misses_none(bad_files: [BadFile], searched: Member, backups: io.Folder) -> Bool {
  every index, piece in searched.database.pieces {
    searched.read_pieces.has(index)
      or (any bad in bad_files { bad.piece == index })
      or reading.had_its_size(backups, piece)
  }
}

// Only an unread piece is blamed, and for just what its check found.
spec fn invents_none(bad_files: [BadFile], searched: Member) -> Bool {
  every bad in bad_files {
    not searched.read_pieces.has(bad.piece) and any reading.check_file(_, piece) returned found {
      searched.database.pieces.get(bad.piece) == piece and found == bad.damage
    }
  }
}

// They come in byte order of their names.
fn find_bad_files(backups: io.Folder, searched: Member) -> List<BadFile> {
  claim if succeeds {
    misses_none(result, searched, backups) and invents_none(result, searched)
  }

  pieces = searched.database.pieces
  var found = List<BadFile>()
  for index, piece in pieces {
    if not searched.read_pieces.has(index) and reading.check_file(backups, piece) is some(damage) {
      found.push(BadFile { piece: index, damage })
    }
  }

  found.sorted_by(bad => pieces[bad.piece].file[..])
}

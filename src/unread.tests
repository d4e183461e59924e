import system { FakeDisk }
import ./backups { Harm, back_up }
import ./catalog { Group, Piece }
import ./damage { Damage }
import ./fake_disk { open_folders, write_backups }
import ./fake_restore
import ./samples { full, hour, hourly }
import ./scratch { Halted }

with Fs, Disk, FileInfo, FileControl = FakeDisk.new()

fn blame(searched: Member) -> List<(Text, Damage)> {
  check_member(open_folders().backups, searched)
    .map(bad => (Text(searched.database.pieces[bad.piece].file), bad.damage))
}

// A database with one piece, of three bytes, that no restore has read.
fn with_one_copy(harm: Harm = :unharmed) -> Member {
  written = back_up("db", [(full(1), harm)])
  write_backups([written])
  Member(written.database, 0)
}

test "a file is judged by its size, and none of it is read" {
  expect blame(with_one_copy(:missing)) == [("db/full-1", :unreadable(:missing))]
  expect blame(with_one_copy(:cut_short)) == [("db/full-1", :wrong_size(2))]
  expect blame(with_one_copy(:padded)) == [("db/full-1", :wrong_size(4))]
  expect blame(with_one_copy(:flipped)).is_empty()
  expect Disk.read_at never called and Disk.read_at_yielding never called
}

test "a file that may not be opened is damaged" {
  searched = with_one_copy()
  Fs.denied = ["backups/db/full-1"]
  expect blame(searched) == [("db/full-1", :unreadable(:denied))]
}

test "one disk error doesn't condemn an unread piece, but a second does" {
  searched = with_one_copy()
  Disk.size.answer_next(:failed(:other))
  expect blame(searched).is_empty()

  Disk.size.answer_next(:failed(:other))
  Disk.size.answer_next(:failed(:other))
  expect blame(searched) == [("db/full-1", :unreadable(:other))]
}

test "an error that says nothing about the piece halts the check" {
  searched = with_one_copy()
  Disk.size.answer_next(:failed(each(:too_many, :busy)))
  expect blame(searched) fails Halted { .. }
}

test "damaged unread pieces come in byte order of their names" {
  names = ["é", "a/b", "z", "a9", "a-b", "B", "a10"]
  database = hourly("db", names.map(file => Piece { ..full(1), file }))
  expect blame(Member(database, 99)).map(found => found.0).join(" ") == "B a-b a/b a10 a9 z é"
}

test "a piece that was read before its group moved earlier isn't checked again" {
  databases = [hourly("a", [full(3), full(4), full(5)]), hourly("b", [full(4), full(5)])]
  var search = Recovery(Group { name: "shop", databases }, 99, none)
  while search.start(99) is some((index, plan)) {
    bad_file = if index == 1 { "full-5" } else { "" }
    search.finish(index, fake_restore.blame_all(plan, databases[index], bad_file), 1s)
  }

  // No file is on the disk, so each one that's checked is blamed.
  expect search.recovered() == hour(4)
  expect search.members.flat_map(each => blame(each)) == [("full-3", :unreadable(:missing))]
}

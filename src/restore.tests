import system { FakeDisk }
import ./backups { Harm, back_up, checksum }
import ./catalog { Piece }
import ./chains
import ./damage { Damage }
import ./fake_disk { open_folders, write_backups }
import ./meddling { MeddledDisk, Meddling }
import ./samples { full, hour, log, partial }
import ./slips { Slip, SlippingDisk }

with Fs, Disk, FileInfo, FileControl = FakeDisk.new()

// Writes a chain of four pieces, of which one has come to harm.
fn write_chain(harmed: Int = 0, harm: Harm = :unharmed) -> Database {
  outlines = [full(1), partial(1, 2), log(2, 3), log(3, 5)]
  written =
    back_up("db", List.filled_by(4, i => (outlines[i], if i == harmed { harm } else { :unharmed })))
  write_backups([written])
  written.database
}

// Returns the positions of the pieces that were blamed, and why.
fn blame(database: Database, change: Int = 4) -> List<(Size, Damage)> {
  steps = chains.cheapest_chain(database, [true; 4], change) else panic("there's a chain")
  goal = database.checkpoint_at(hour(change)) else panic("there's a checkpoint")
  room = database.pieces.map(piece => piece.room()).max() else 0
  outcome = screening.restore_unscreened(open_folders(), database, Plan { goal, steps, room })
  expect io.list_names("scratch").is_empty()
  if outcome is :damaged(found) { found.map(bad => (bad.piece, bad.damage)) } else { [] }
}

test "a sound chain is verified at each of its changes" {
  expect blame(write_chain(), each(1..=5)).is_empty()
}

test "the blame goes to the piece that was harmed" {
  at = each(0..4)
  match each(Harm.missing, :flipped, :cut_short, :miswritten) {
    :missing => expect blame(write_chain(at, :missing)) == [(at, :unreadable(:missing))]
    :flipped => expect blame(write_chain(at, :flipped)) == [(at, :wrong_checksum)]
    :cut_short => {
      database = write_chain(at, :cut_short)
      expect blame(database) == [(at, :wrong_size(database.pieces[at].bytes - 1))]
    }
    else => expect blame(write_chain(at, :miswritten)) == [(at, :wrong_result(at + 1))]
  }
}

// Replaces the last log, and gives the catalog its new size and checksum.
fn chain_ending_in(contents: Str) -> Database {
  database = write_chain()
  var pieces = copy database.pieces
  pieces[3] = Piece { ..pieces[3], bytes: contents.size, sha256: checksum(contents) }
  Fs.files["backups/db/log-3-5"] = copy contents.bytes
  Database("db", database.checkpoints, pieces)
}

test "a log that matches its checksum can still be bad" {
  expect blame(chain_ending_in("change 5\n")) == [(3, :gap(3))]
  expect blame(chain_ending_in("change 4\nwrite 5 1\nD\n")) == [(3, :gap(4))]
  expect blame(chain_ending_in("change 4\nresize 8\nchange 5\n")) == [(3, :outgrows_peak)]
  expect blame(chain_ending_in("change 4\nwrite 7 1\nD\nchange 5\n")) == [(3, :outgrows_peak)]
}

test "a gap isn't forgotten while the rest of a long log is read" {
  filler = "write 5 1\nD\n".repeat(7000)
  expect blame(chain_ending_in("change 4\n{filler}change 5\n")).is_empty()
  expect blame(chain_ending_in("change 5\nchange 4\n{filler}change 5\n")) == [(3, :gap(3))]
  expect blame(chain_ending_in("change 4\n{filler}change 6\n")) == [(3, :gap(4))]
}

test "each scratch file is emptied and closed by the restore, and not just dropped" {
  // Tracing a miswritten piece takes two more files, and confirming it takes another.
  (harm, file_count) = each((Harm.unharmed, 1), (Harm.flipped, 1), (Harm.miswritten, 4))
  _ = blame(write_chain(2, harm))
  expect Disk.resize.calls.size == file_count
  expect Disk.close.calls.size == file_count + 1  // Creating the scratch folder closes one too.
}

test "a full scratch disk halts the restore, and no piece is blamed" {
  database = write_chain()
  Fs.free_bytes = each(0..6)
  expect blame(database) fails Halted { .. }
}

test "one disk error doesn't condemn a piece, but a second does" {
  database = write_chain()
  Disk.size.answer_next(:failed(:other))
  expect blame(database).is_empty()

  Disk.size.answer_next(:failed(:other))
  Disk.size.answer_next(:failed(:other))
  expect blame(database) == [(0, :unreadable(:other))]
}

test "an error of the scratch disk halts the restore, and no piece is blamed" {
  database = write_chain()
  Disk.write_at.answer_next(:failed(:other))
  expect blame(database) fails Halted { .. }
}

test "a scratch disk that silently loses a write halts the restore, and no piece is blamed" {
  database = write_chain()
  Disk.write_at.answer_next(:done)
  expect blame(database, each(1, 4)) fails Halted { .. }
}

test "whichever write the scratch disk gets wrong, no sound piece is blamed" {
  (harmed, harm) = (each(0..4), each(Harm.unharmed, :flipped, :miswritten))
  database = write_chain(harmed, harm)
  with Disk = SlippingDisk { slip: each(Slip.all), writes_before: each(0..14) } {
    blamed = blame(database).map(found => found.0) catch Halted(_) { return }
    expect blamed == if harm is :unharmed { List<Size>() } else { [harmed] }
  }
}

test "an error while the scratch file is resized blames no piece" {
  database = chain_ending_in("change 4\nresize 6\nwrite 5 1\nD\nchange 5\n")
  Disk.resize.answer_next(:failed(:other))
  expect blame(database) fails Halted { .. }
}

test "running out of open files blames no piece" {
  database = write_chain()
  Disk.size.answer_next(:failed(:too_many))
  expect blame(database) fails Halted { .. }
}

test "one restore finds all the damage further along its chain" {
  database = write_chain(1, :flipped)
  io.remove("backups/db/log-3-5")
  expect blame(database) == [(1, :wrong_checksum), (3, :unreadable(:missing))]
}

test "a database can grow and shrink on the way" {
  database = chain_ending_in("change 4\nresize 7\nwrite 5 2\nD!\nresize 6\nchange 5\n")
  expect blame(database).is_empty()
}

test "a full copy that changes during its restore is damaged" {
  small = write_chain()
  var pieces = copy small.pieces, checkpoints = copy small.checkpoints
  contents = "x".repeat(100_000)
  pieces[0] = Piece { ..pieces[0], bytes: contents.size, sha256: checksum(contents) }
  checkpoints[1].sha256 = checksum(contents)
  database = Database("db", checkpoints, pieces)
  Fs.files["backups/db/full-1"] = copy contents.bytes

  change = each(Meddling.all)
  with Disk = MeddledDisk(change, "backups/db/full-1") {
    expect blame(database, 1) == [(0, change.damage(contents.size))]
  }
}

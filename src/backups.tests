// Real backup files for tests.
import codec
import json { Json }
import sha256
import time { Timestamp }
import ./catalog { Checkpoint, Database, Piece }
import ./samples { full, hour, last_change, log, partial }

pub fn checksum(bytes: [u8]) -> Text { codec.hex(sha256.sha256(bytes)) }

// What a piece's file has suffered. A `miswritten` one matches its checksum, but has wrong data.
pub type Harm = unharmed | missing | flipped | cut_short | padded | miswritten

pub data Backups { database: Database, files: List<(Text, List<u8>)> }

// Change N adds the Nth letter to a database that starts as its name.
fn state_at(name: Str, change: Int) -> Text { name + "ABCDE"[..change] }

fn contents_of(name: Str, piece: Piece, is_miswritten: Bool) -> Text {
  after = piece.after else {
    state = state_at(name, piece.through)
    return if is_miswritten { "?" + state[1..] } else { state }
  }

  var contents = ""
  for change in after + 1..=piece.through {
    if piece.kind is :log { contents.add("change {change}\n") }
    letter = if is_miswritten { "?" } else { "ABCDE"[change - 1..change] }
    contents.add("write {name.size + change - 1} 1\n{letter}\n")
  }

  contents
}

// Gives the pieces their files. The database is at change N at hour N.
pub fn back_up(name: Str, outlines: [(Piece, Harm)]) -> Backups {
  var pieces = List<Piece>(), files = List<(Text, List<u8>)>()
  for (outline, harm) in outlines {
    var contents = contents_of(name, outline, harm is :miswritten).into_bytes()
    var file = "{name}/{outline.file}"
    while pieces.any(piece => piece.file == file) { file += "-mirror" }
    pieces.push(Piece {
      ..outline,
      file,
      bytes: contents.size,
      sha256: checksum(contents),
      peak_bytes: if outline.kind is :full { none } else { name.size + outline.through },
    })

    if harm is :flipped { contents[0] ^= 1 }
    if harm is :cut_short { contents.truncate(contents.size - 1) }
    if harm is :padded { contents.push(0) }
    if harm is not :missing { files.push(("backups/{file}", contents)) }
  }

  checkpoints = List.filled_by(last_change + 1, change => Checkpoint {
    at: hour(change),
    change,
    sha256: checksum(state_at(name, change)),
  })

  Backups { database: Database(name, checkpoints, pieces) catch e { panic("{e.message}") }, files }
}

// Sound backups of a database that reads "state N" at change N, which is at hour N of 2020. Each
// word of `names` is a piece's file, and says what it holds, as in a/full-1, a/partial-1-2 or
// a/log-1-3. A log of one change can also be a/log-2.
pub fn back_up_states(name: Str, newest: Int, names: Str) -> Backups {
  var pieces = List<Piece>(), files = List<(Text, List<u8>)>()
  for file in names.words() {
    (outline, contents) = match file.split('-').filter_map(part => part.to_int()) {
      [through] if file.contains("log") => {
        (log(through - 1, through), "change {through}\nwrite 6 1\n{through}\n")
      }
      [through] => (full(through), "state {through}\n")
      [after, through] if file.contains("partial") => {
        (partial(after, through), "write 6 1\n{through}\n")
      }
      [after, through] => {
        var changes = ""
        for n in after + 1..=through { changes.add("change {n}\nwrite 6 1\n{n}\n") }
        (log(after, through), changes)
      }
      else => panic("its name has one change or two")
    }

    peak_bytes: Size? = if outline.kind is :full { none } else { 8 }
    pieces.push(Piece {
      ..outline,
      file,
      bytes: contents.size,
      sha256: checksum(contents),
      peak_bytes,
    })

    files.push(("backups/{file}", contents.into_bytes()))
  }

  checkpoints = List.filled_by(newest, index => Checkpoint {
    at: Timestamp.parse("2020-01-01T0{index + 1}:00:00Z"),
    change: index + 1,
    sha256: checksum("state {index + 1}\n"),
  })

  Backups { database: Database(name, checkpoints, pieces), files }
}

// Sound backups of a database that holds its change number in three digits, at each hour.
pub fn back_up_counter(name: Str, outlines: [Piece]) -> Backups {
  var pieces = List<Piece>(), files = List<(Text, List<u8>)>()
  for index, outline in outlines {
    var contents = ""
    match outline.kind {
      :full => contents = outline.through.zero_pad(3)
      :partial => contents = "write 0 3\n{outline.through.zero_pad(3)}\n"
      :log => for n in (outline.after else 0) + 1..=outline.through {
        contents.add("change {n}\nwrite 0 3\n{n.zero_pad(3)}\n")
      }
    }

    pieces.push(Piece {
      ..outline,
      file: "{name}/{index}",
      bytes: contents.size,
      sha256: checksum(contents),
      peak_bytes: outline.after.map(_ => Size(3)),
    })

    files.push(("backups/{name}/{index}", contents.into_bytes()))
  }

  newest = outlines.map(outline => outline.through).max() else 0
  checkpoints = List.filled_by(newest + 1, change => Checkpoint {
    at: hour(change),
    change,
    sha256: checksum(change.zero_pad(3)),
  })

  Backups { database: Database(name, checkpoints, pieces), files }
}

// Gives a piece other contents, as if they had been backed up that way.
pub fn Backups.rewrite(edit self, file: Str, contents: Str, peak_bytes: Size = 8) {
  pieces = @database.pieces.map(piece => {
    if piece.file != file { return piece }
    Piece {
      ..piece,
      bytes: contents.size,
      sha256: checksum(contents),
      peak_bytes: piece.peak_bytes.map(_ => peak_bytes),
    }
  })

  @database = Database(@database.name, @database.checkpoints, pieces)
  @files.retain(((path, _)) => path != "backups/{file}")
  @files.push(("backups/{file}", copy contents.bytes))
}

pub data BackedUpGroup { name: Text, members: List<Backups> }

data CatalogEntry is Json { groups: List<GroupEntry> }
data GroupEntry { name: Text, databases: List<DatabaseEntry> }
data DatabaseEntry { name: Text, checkpoints: List<Checkpoint>, pieces: List<Piece> }

pub fn catalog_of(groups: [BackedUpGroup]) -> Text {
  entries = groups.map(group => GroupEntry {
    name: group.name,
    databases: group.members.map(each => DatabaseEntry {
      name: each.database.name,
      checkpoints: each.database.checkpoints,
      pieces: each.database.pieces,
    }),
  })

  json.encode(CatalogEntry { groups: entries })
}

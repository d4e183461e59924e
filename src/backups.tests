// Real backup files for tests. Change N adds the Nth letter to a database that starts as its name.
import codec
import sha256
import ./catalog { Checkpoint, Database, Piece }
import ./samples { hour, last_change }

pub fn checksum(bytes: [u8]) -> Text { codec.hex(sha256.sha256(bytes)) }

// What a piece's file has suffered. A `miswritten` one matches its checksum, but has wrong data.
pub type Harm = unharmed | missing | flipped | cut_short | miswritten

pub data Backups { database: Database, files: List<(Text, List<u8>)> }

fn state_at(name: Str, change: Int) -> Text { name + "ABCDE"[..change] }

fn contents_of(name: Str, piece: Piece, is_miswritten: Bool) -> Text {
  after = piece.after else {
    state = state_at(name, piece.through)
    return if is_miswritten { "?" + state[1..] } else { state }
  }

  var contents = ""
  for change in after + 1..=piece.through {
    if piece.kind is :log { contents.add("change {change}\n") }
    letter = if is_miswritten { "?" } else { "ABCDE"[change - 1..change] }
    contents.add("write {name.size + change - 1} 1\n{letter}\n")
  }

  contents
}

// Gives the pieces their files. The database is at change N at hour N.
pub fn back_up(name: Str, outlines: [(Piece, Harm)]) -> Backups {
  var pieces = List<Piece>(), files = List<(Text, List<u8>)>()
  for (outline, harm) in outlines {
    var contents = contents_of(name, outline, harm is :miswritten).into_bytes()
    var file = "{name}/{outline.file}"
    while pieces.any(piece => piece.file == file) { file += "-mirror" }
    pieces.push(Piece {
      ..outline,
      file,
      bytes: contents.size,
      sha256: checksum(contents),
      peak_bytes: if outline.kind is :full { none } else { name.size + outline.through },
    })

    if harm is :flipped { contents[0] ^= 1 }
    if harm is :cut_short { contents.truncate(contents.size - 1) }
    if harm is not :missing { files.push(("backups/{file}", contents)) }
  }

  checkpoints = List.filled_by(last_change + 1, change => Checkpoint {
    at: hour(change),
    change,
    sha256: checksum(state_at(name, change)),
  })

  Backups { database: Database(name, checkpoints, pieces) catch e { panic("{e.message}") }, files }
}

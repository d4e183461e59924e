// Real backup files for tests.
import codec
import json { Json }
import random
import sha256
import time { Timestamp }
import ./catalog { Checkpoint, Database, Piece }
import ./samples { Sketch, full, hour, last_change, log, partial }

pub fn checksum(bytes: [u8]) -> Text { codec.hex(sha256.sha256(bytes)) }

// What a piece's file has suffered. A `miswritten` one matches its checksum, but has wrong data.
pub type Harm = unharmed | missing | flipped | cut_short | padded | miswritten

pub data Backups { database: Database, files: List<(Text, List<u8>)> }

// A piece, and what was backed up in its file. Its size and checksum are still to be filled in.
pub data Draft {
  outline: Piece,
  file: Text,
  contents: Text,
  peak_bytes: Size,
  harm: Harm = :unharmed,
}

fn Draft.piece(self) -> Piece {
  Piece {
    ..@outline,
    file: @file,
    bytes: @contents.size,
    sha256: checksum(@contents),
    peak_bytes: if @outline.kind is :full { none } else { @peak_bytes },
  }
}

// The file's path and bytes once it has come to its harm, or none if it's missing.
fn Draft.on_disk(self) -> (Text, List<u8>)? {
  var bytes = copy @contents.bytes
  match @harm {
    :missing => return none
    :flipped => bytes[0] ^= 1
    :cut_short => bytes.truncate(bytes.size - 1)
    :padded => bytes.push(0)
    :unharmed | :miswritten => {}
  }

  ("backups/{@file}", bytes)
}

pub fn Backups.new(name: Str, checkpoints: List<Checkpoint>, drafts: [Draft]) -> Backups {
  pieces = drafts.map(draft => draft.piece())
  Backups {
    database: Database(name, checkpoints, pieces) catch e { panic("{e.message}") },
    files: drafts.filter_map(draft => draft.on_disk()),
  }
}

// Gives a piece other contents, as if they had been backed up that way.
pub fn Backups.rewrite(edit self, file: Str, contents: Str, peak_bytes: Size = 8) {
  outline = @database.pieces.first_where(piece => piece.file == file) else panic("it's listed")
  draft = Draft { outline, file, contents, peak_bytes }
  pieces = @database.pieces.map(piece => if piece.file == file { draft.piece() } else { piece })
  @database = Database(@database.name, @database.checkpoints, pieces)
  @files.retain(((path, _)) => path != "backups/{file}")
  @files.push(draft.on_disk() else panic("it's unharmed"))
}

// Takes pieces out of the catalog, and leaves their files.
pub fn Backups.unlist(edit self, is_unlisted: fn(Str) -> Bool) {
  pieces = @database.pieces.filter(piece => not is_unlisted(piece.file))
  @database = Database(@database.name, @database.checkpoints, pieces)
}

// Change N is at hour N, from 0 to `newest`.
fn hourly_checkpoints(newest: Int, state: fn(Int) -> Text) -> List<Checkpoint> {
  List.filled_by(newest + 1, change => Checkpoint {
    at: hour(change),
    change,
    sha256: checksum(state(change)),
  })
}

// Change N adds the Nth letter to a database that starts as its name.
fn state_at(name: Str, change: Int) -> Text { name + "ABCDE"[..change] }

fn contents_of(name: Str, piece: Piece, is_miswritten: Bool) -> Text {
  after = piece.after else {
    state = state_at(name, piece.through)
    return if is_miswritten { "?" + state[1..] } else { state }
  }

  var contents = ""
  for change in after + 1..=piece.through {
    if piece.kind is :log { contents.add("change {change}\n") }
    letter = if is_miswritten { "?" } else { "ABCDE"[change - 1..change] }
    contents.add("write {name.size + change - 1} 1\n{letter}\n")
  }

  contents
}

// Backups of a database that gains a letter each hour. A piece that's repeated is a mirror.
pub fn back_up(name: Str, outlines: [(Piece, Harm)]) -> Backups {
  var drafts = List<Draft>()
  for (outline, harm) in outlines {
    var file = "{name}/{outline.file}"
    while drafts.any(draft => draft.file == file) { file += "-mirror" }
    contents = contents_of(name, outline, harm is :miswritten)
    drafts.push(Draft { outline, file, contents, peak_bytes: name.size + outline.through, harm })
  }

  Backups(name, hourly_checkpoints(last_change, change => state_at(name, change)), drafts)
}

// A piece's contents, for a database that `edits_to` takes to a change from any earlier one.
pub fn overwriting(piece: Piece, state: fn(Int) -> Text, edits_to: fn(Int) -> Text) -> Text {
  after = piece.after else return state(piece.through)
  if piece.kind is :partial { return edits_to(piece.through) }

  var contents = ""
  for change in after + 1..=piece.through { contents.add("change {change}\n{edits_to(change)}") }
  contents
}

fn outline_named(file: Str) -> Piece {
  match file.split('-').filter_map(part => part.to_int()) {
    [through] if file.contains("log") => log(through - 1, through)
    [through] => full(through)
    [after, through] if file.contains("partial") => partial(after, through)
    [after, through] => log(after, through)
    else => panic("its name has one change or two")
  }
}

fn numbered_state(change: Int) -> Text { "state {change}\n" }

// Sound backups of a database that reads "state N" at change N, which is at hour N of 2020. Each
// word of `names` is a piece's file, and says what it holds, as in a/full-1, a/partial-1-2 or
// a/log-1-3. A log of one change can also be a/log-2.
pub fn back_up_states(name: Str, newest: Int, names: Str) -> Backups {
  drafts = names.words().map(file => {
    outline = outline_named(file)
    contents = overwriting(outline, numbered_state, change => "write 6 1\n{change}\n")
    Draft { outline, file, contents, peak_bytes: 8 }
  })

  checkpoints = List.filled_by(newest, index => Checkpoint {
    at: Timestamp.parse("2020-01-01T0{index + 1}:00:00Z"),
    change: index + 1,
    sha256: checksum(numbered_state(index + 1)),
  })

  Backups(name, checkpoints, drafts)
}

fn counter_at(change: Int) -> Text { change.zero_pad(3) }

// Sound backups of a database that holds its change number in three digits, at each hour.
pub fn back_up_counter(name: Str, outlines: [Piece]) -> Backups {
  var drafts = List<Draft>()
  for index, outline in outlines {
    contents = overwriting(outline, counter_at, change => "write 0 3\n{counter_at(change)}\n")
    drafts.push(Draft { outline, file: "{name}/{index}", contents, peak_bytes: 3 })
  }

  newest = outlines.map(outline => outline.through).max() else 0
  Backups(name, hourly_checkpoints(newest, counter_at), drafts)
}

pub data BackedUpGroup { name: Text, members: List<Backups> }

data CatalogEntry is Json { groups: List<GroupEntry> }
data GroupEntry { name: Text, databases: List<DatabaseEntry> }
data DatabaseEntry { name: Text, checkpoints: List<Checkpoint>, pieces: List<Piece> }

pub fn catalog_of(groups: [BackedUpGroup]) -> Text {
  entries = groups.map(group => GroupEntry {
    name: group.name,
    databases: group.members.map(each => DatabaseEntry {
      name: each.database.name,
      checkpoints: each.database.checkpoints,
      pieces: each.database.pieces,
    }),
  })

  json.encode(CatalogEntry { groups: entries })
}

// An early full copy and five other pieces, some with a mirror. About a fifth have come to harm.
pub fn draw_backups(name: Str, edit rng: random.Rng) -> Backups {
  var outlines = List<(Piece, Harm)>()
  for count in 0..6 {
    piece = if count == 0 { full(0) } else { Sketch.draw(edit rng).piece() }
    for _ in 0..=rng.below(2) {
      harm: Harm = if rng.below(4) == 0 { Harm.all[rng.below(Harm.all.size)] } else { :unharmed }
      outlines.push((piece, harm))
    }
  }

  back_up(name, outlines)
}

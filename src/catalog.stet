// The catalog says which backups exist, and what each database looked like at its checkpoints.
import json { Json }
import time { Timestamp }

// A database numbers its changes, and each number is one more than the last.
pub type Change = Int where it >= 0, "can't be negative"

// Stands for there being no database yet, so that it comes before every change in a comparison.
pub const before_any_change = -1

pub type Checksum = Text
  where it.size == 64 and it.bytes.all(byte => byte is '0'..='9' | 'a'..='f'),
    "must be 64 hex digits in lower case"

type Name = Text where not it.is_blank(), "can't be blank"

// A file has just one spelling, so that a damaged one can't come back under another name.
type FileName = Text
  where it.split('/').all(name => name != "" and name != "." and name != "..") and not it.has(0),
    "must be a plain path inside the backup folder"

// At the moment `at`, the database was at `change`, and its bytes had this checksum.
pub data Checkpoint { at: Timestamp, change: Change, sha256: Checksum }

pub type Kind = full | partial | log

// One backup file. It holds the changes that come after `after`, up to and including `through`.
pub data Piece {
  kind: Kind,
  file: FileName,
  after: Change? = none,
  through: Change,
  bytes: Size,
  sha256: Checksum,
  peak_bytes: Size? = none,  // the largest that the database gets while this piece is applied
  // A rehearsal checks and audits a piece that it has set aside, but doesn't restore from it.
  is_set_aside: Bool = false,
}
  where (kind is :full) == (after is none),
    "must have `after` unless it's a full copy, which can't",
    (kind is :full) == (peak_bytes is none),
    "must have `peak_bytes` unless it's a full copy, which can't",
    after is not some(start) or start < through, "must have `after` below `through`"

pub Piece is Json { skip is_set_aside }

// The earliest change that this piece can be applied to. A full copy needs no database.
pub fn Piece.start(self) -> Int {
  claim if @kind is :full { result < 0 } else { result == @after }

  @after else before_any_change
}

// The scratch space that a database needs while this piece is applied.
pub fn Piece.room(self) -> Size {
  claim if @kind is :full { result == @bytes } else { result == @peak_bytes }

  @peak_bytes else @bytes
}

pub type Database {
  pub readonly name: Text,
  pub readonly checkpoints: List<Checkpoint>,  // oldest first
  pub readonly changes: List<Change>,          // the checkpoints' changes, rising, with no repeats
  pub readonly pieces: List<Piece>,            // the full copies, and then the rest by `after`
}
  claim every i in 0..@changes.size, j in 0..i { @changes[j] < @changes[i] }
  claim every i in 0..@checkpoints.size, j in 0..i { @checkpoints[j].at < @checkpoints[i].at }
  claim every checkpoint in @checkpoints { @changes.has(checkpoint.change) }
  claim every i in 0..@pieces.size, j in 0..i { @pieces[j].start() <= @pieces[i].start() }
  claim every piece in @pieces { meets_checkpoints(piece, @changes) }

// A piece ends at a checkpoint, and a partial copy is built on one.
pub spec fn meets_checkpoints(piece: Piece, changes: [Change]) -> Bool {
  changes.has(piece.through)
    and (piece.kind is not :partial or piece.after is some(base) and changes.has(base))
}

pub data Group { name: Text, databases: List<Database> } where databases.size > 0

// A database's place in the catalog: its group's position, and its own in that group.
pub data Place { group: Size, member: Size }

pub data Invalid { message: Text }

pub fn Database.new(
  name: Str,
  take checkpoints: List<Checkpoint>,
  take pieces: List<Piece>,
) -> Database {
  // Nothing in the catalog is lost or made up.
  claim if succeeds {
    result.name == name
      and is_permutation(result.checkpoints, old checkpoints)
      and is_permutation(result.pieces, old pieces)
  }

  checkpoints.sort_by(checkpoint => checkpoint.at)
  pieces.sort_by_int(piece => piece.start())
  if contradiction(checkpoints, pieces) is some(problem) {
    fail Invalid { message: "{name}: {problem}" }
  }

  var changes = List<Change>()
  for index, checkpoint in checkpoints {
    invariant changes.last() == if index == 0 { none } else { checkpoints[index - 1].change }

    if checkpoint.change > (changes.last() else before_any_change) {
      changes.push(checkpoint.change)
    }
  }

  Database { name, checkpoints, changes, pieces }
}

fn contradiction(checkpoints: [Checkpoint], pieces: [Piece]) -> Text? {
  claim if result is none {
    every i in 1..checkpoints.size {
      checkpoints[i - 1].at != checkpoints[i].at
        and checkpoints[i - 1].change <= checkpoints[i].change
    }
  }

  claim if result is none {
    every piece in pieces {
      checkpoints.any(each => each.change == piece.through)
        and (piece.kind is not :partial or checkpoints.any(each => each.change == piece.after))
    }
  }

  for i in 1..checkpoints.size {
    earlier = checkpoints[i - 1]
    later = checkpoints[i]
    if later.at == earlier.at { return "there are two checkpoints at {later.at}" }
    if later.change < earlier.change { return "the change number goes back at {later.at}" }
    if later.change == earlier.change and later.sha256 != earlier.sha256 {
      return "change {later.change} has two checksums"
    }
  }

  // With a checksum to compare after every piece, a wrong restore can be traced to one of them.
  for piece in pieces {
    if checksum_in(checkpoints, piece.through) is none {
      return "{piece.file} ends at change {piece.through}, which has no checkpoint"
    }

    if piece.kind is :partial
        and piece.after is some(base)
        and checksum_in(checkpoints, base) is none {
      return "{piece.file} is built on change {base}, which has no checkpoint"
    }
  }

  none
}

pub fn Database.with_set_aside(self, is_covered: fn(Str) -> Bool) -> Database {
  pieces = @pieces.map(piece => Piece { ..piece, is_set_aside: is_covered(piece.file) })
  Database { ..self, pieces }
}

pub fn Database.checkpoint_at(self, moment: Timestamp) -> Checkpoint? {
  claim if result is some(found) { found.at == moment and @checkpoints.has(found) }
  claim every each in @checkpoints { each.at != moment or result == each }

  found = try @checkpoints.get(@checkpoints.partition_point(each => each.at < moment))
  if found.at == moment { found } else { none }
}

pub fn Database.checksum_at(self, change: Change) -> Checksum? { checksum_in(@checkpoints, change) }

fn checksum_in(checkpoints: [Checkpoint], change: Change) -> Checksum? {
  found = try checkpoints.get(checkpoints.partition_point(each => each.change < change))
  if found.change == change { found.sha256 } else { none }
}

// The positions in `changes` from where the piece starts up to where it ends, with `end` excluded.
pub data Span { start: Size, end: Size }

pub fn Database.span_of(self, piece: Piece) -> Span {
  claim result.end <= @changes.size
  claim every position, change in @changes {
    (result.start <= position < result.end)
      == ((piece.after else piece.through) <= change <= piece.through)
  }

  Span {
    start: @changes.partition_point(change => change < (piece.after else piece.through)),
    end: @changes.partition_point(change => change <= piece.through),
  }
}

// The catalog as it's written in its file.
data CatalogEntry is Json { groups: List<GroupEntry> } where groups.size > 0, "must have a group"

data GroupEntry { name: Name, databases: List<DatabaseEntry> }
  where databases.size > 0, "must have a database"

data DatabaseEntry { name: Name, checkpoints: List<Checkpoint>, pieces: List<Piece> }

pub fn parse(source: [u8]) -> List<Group> {
  written = json.decode_strict<CatalogEntry>(source) catch e { fail Invalid { message: "{e}" } }

  var group_names = Set<Text>(), database_names = Set<Text>(), files = Set<Text>()
  for group in written.groups {
    add_once(edit group_names, "group", group.name)
    for database in group.databases {
      add_once(edit database_names, "database", database.name)
      for piece in database.pieces { add_once(edit files, "file", piece.file) }
    }
  }

  written.groups.map(group => Group {
    name: group.name,
    databases: group.databases.map(entry => Database(entry.name, entry.checkpoints, entry.pieces)),
  })
}

fn add_once(edit seen: Set<Text>, noun: Str, name: Str) {
  if not seen.add(name) {
    fail Invalid { message: "the {noun} {name} is listed twice" }
  }
}

// Small catalogs for tests. Checkpoints are at whole hours, and a file is named for its piece's
// kind and changes, as in log-0-3.
import random
import time { Timestamp }
import ./catalog { Change, Checkpoint, Database, Kind, Piece }

pub const any_checksum = "0".repeat(64)

pub fn hour(number: Int) -> Timestamp { Timestamp.of(Moment.epoch() + 1h * number) }

pub fn full(through: Change, bytes: Size = 10) -> Piece {
  Piece { kind: :full, file: "full-{through}", through, bytes, sha256: any_checksum }
}

pub fn partial(after: Change, through: Change, bytes: Size = 1) -> Piece {
  Piece { ..log(after, through, bytes), kind: :partial, file: "partial-{after}-{through}" }
}

pub fn log(after: Change, through: Change, bytes: Size = 1) -> Piece {
  Piece {
    kind: :log,
    file: "log-{after}-{through}",
    after,
    through,
    bytes,
    sha256: any_checksum,
    peak_bytes: 10,
  }
}

pub const last_change = 5

// A database that's at change N at hour N.
pub fn hourly(name: Str, pieces: [Piece]) -> Database {
  checkpoints = List.filled_by(last_change + 1, change => Checkpoint {
    at: hour(change),
    change,
    sha256: any_checksum,
  })

  Database(name, checkpoints, copy pieces) catch e { panic("{e.message}") }
}

// A generated piece. There are few changes, so that pieces often meet and overlap.
pub data Sketch { kind: Kind, one_end: SmallChange, other_end: SmallChange, bytes: SmallSize }
pub type SmallChange = Int where 0 <= it <= last_change
pub type SmallSize = Int where 0 <= it <= 12
pub type Sketches = List<Sketch> where it.size <= 8

pub fn Sketch.draw(edit rng: random.Rng) -> Sketch {
  Sketch {
    kind: Kind.all[rng.below(3)],
    one_end: rng.below(last_change + 1),
    other_end: rng.below(last_change + 1),
    bytes: rng.below(13),
  }
}

pub fn Sketch.piece(self) -> Piece {
  low = min(@one_end, @other_end)
  high = max(@one_end, @other_end)
  if @kind is :full or low == high { return full(low, @bytes) }
  if @kind is :partial { partial(low, high, @bytes) } else { log(low, high, @bytes) }
}

// The slow model: tries every chain from `at` to `goal`, and returns the fewest bytes that one
// reads. At -1 there is no database yet, so only a full copy fits.
pub fn fewest_bytes(pieces: [Piece], goal: Int, at: Int = -1) -> Int? {
  if at == goal { return 0 }
  var costs = List<Int>()
  for piece in pieces {
    for to in at + 1..=min(goal, piece.through) {
      fits = match piece.kind {
        :full => at == -1 and to == piece.through
        :partial => piece.after == at and to == piece.through
        :log => piece.after is some(after) and after <= at
      }

      if fits and fewest_bytes(pieces, goal, to) is some(rest) { costs.push(piece.bytes + rest) }
    }
  }

  costs.min()
}

// Says whether one more piece brings any of the database's checkpoints within reach.
pub fn would_gain(pieces: [Piece], mended: Piece, database: Database) -> Bool {
  database.changes.any(change => {
    fewest_bytes(pieces, change) is none and fewest_bytes(pieces + [mended], change) is not none
  })
}

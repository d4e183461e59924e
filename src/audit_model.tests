// Generated backups with known faults, and a slow model of what an audit should say about them.
import random
import time { Timestamp }
import ./backups { Backups, Draft, Harm, checksum, overwriting }
import ./catalog { Checkpoint, Database, Piece }
import ./damage { Damage }
import ./report { DamagedPiece, UntriedPiece }
import ./samples { fewest_bytes, full, hour, log, partial }

// A `passing` mistake is covered by the next change, and a `lasting` one never is.
type Fault = missing | passing(change: Int) | lasting(change: Int) | swells(change: Int)

pub data Drawn { backups: Backups, faults: Map<Text, Fault> }

// The database grows and shrinks, and has from 2 to 5 bytes.
fn state_at(change: Int) -> Text { "=" + "{change % 10}".repeat(1 + change % 4) }

fn edits_for(change: Int, fault: Fault?) -> Text {
  state = state_at(change)
  var edits = "write 1 {state.size - 1}\n{state[1..]}\n"
  if fault == :passing(change) { edits.add("write 1 1\n?\n") }
  if fault == :lasting(change) { edits.add("write 0 1\n?\n") }
  if fault == :swells(change) { edits.add("resize 9\n") }
  edits + "resize {state.size}\n"
}

fn contents_of(piece: Piece, fault: Fault?) -> Text {
  overwriting(
    piece,
    change => if fault is none { state_at(change) } else { "??" },
    change => edits_for(change, fault),
  )
}

// Some hours have no checkpoint, and between two, the database may stand still or leap ahead.
fn draw_checkpoints(edit rng: random.Rng) -> List<Checkpoint> {
  var checkpoints = List<Checkpoint>(), change = 0
  for at in 0..6 {
    change += [0, 1, 1, 1, 2][rng.below(5)]
    if at == 2 or rng.below(6) > 0 {
      checkpoints.push(Checkpoint { at: hour(at), change, sha256: checksum(state_at(change)) })
    }
  }

  checkpoints
}

fn draw_outline(checkpoints: [Checkpoint], edit rng: random.Rng) -> Piece {
  through = checkpoints[rng.below(checkpoints.size)].change
  if through == 0 or rng.below(8) == 0 { return full(through) }
  after = max(through - 1 - rng.below(4), 0)
  is_partial = rng.below(3) == 0 and checkpoints.any(each => each.change == after)
  if is_partial { partial(after, through) } else { log(after, through) }
}

fn draw_fault(piece: Piece, edit rng: random.Rng) -> Fault? {
  var change: Int = piece.through
  if piece.kind is :log and piece.after is some(after) { change -= rng.below(change - after) }
  match rng.below(14) {
    0 => :missing
    1 => :passing(change)
    2 => :lasting(change)
    3 => :swells(change)
    else => none
  }
}

pub fn draw(name: Str, edit rng: random.Rng) -> Drawn {
  checkpoints = draw_checkpoints(edit rng)
  var drafts = List<Draft>(), faults = Map<Text, Fault>()
  for count in 0..2 + rng.below(7) {
    outline = if count == 0 {
      full(checkpoints[0].change)
    } else {
      draw_outline(checkpoints, edit rng)
    }

    fault = draw_fault(outline, edit rng)
    (file, contents) = ("{name}/{outline.file}-{count}", contents_of(outline, fault))
    peak_bytes = 5 + rng.below(6) / 5
    harm: Harm = if fault == :missing { :missing } else { :unharmed }
    drafts.push(Draft { outline, file, contents, peak_bytes, harm })
    if fault is some(found) { faults[file] = found }
  }

  Drawn { backups: Backups(name, checkpoints, drafts), faults }
}

fn damage_from(start: Int, piece: Piece, drawn: Drawn) -> Damage? {
  changes = drawn.backups.database.changes
  match try drawn.faults.get(piece.file) {
    :missing => :unreadable(:missing)
    _ if piece.kind is :full => :wrong_result(piece.through)
    :passing(at) if at > start and changes.has(at) => :wrong_result(at)
    :lasting(at) if at > start => :wrong_result(try changes.first_where(change => change >= at))
    :swells(at) if at > start => :outgrows_peak
    else => none
  }
}

fn can_start(piece: Piece, start: Int) -> Bool {
  after = piece.after else -1
  start == after or piece.kind is :log and after < start < piece.through
}

fn reaches(pieces: [Piece], change: Int) -> Bool { fewest_bytes(pieces, change) is not none }

pub data Expected {
  damaged: List<DamagedPiece>,
  untried: List<UntriedPiece>,
  lost: List<Timestamp>,
}

pub fn expected_of(drawn: Drawn, space: Int) -> Expected {
  database = drawn.backups.database
  pieces = database.pieces.sorted_by(piece => piece.file[..])
  var sound = List<Piece>(), bad = Map<Text, Damage>()
  for file, fault in drawn.faults {
    if fault is :missing { bad[file] = :unreadable(:missing) }
  }

  // A full copy starts from -1, which is always reached.
  for start in [-1] + database.changes.map(change => Int(change)) {
    if not reaches(sound, start) { continue }
    for piece in pieces.filter(piece => piece.room() <= space and can_start(piece, start)) {
      if sound.has(piece) or bad.has(piece.file) { continue }
      if damage_from(start, piece, drawn) is some(found) {
        bad[piece.file] = found
      } else {
        sound.push(piece)
      }
    }
  }

  left = pieces.filter(piece => piece.room() <= space and not bad.has(piece.file))
  lost = database.checkpoints.filter(each => not reaches(sound, each.change))
  damaged = pieces.filter(piece => bad.has(piece.file)).map(piece => DamagedPiece {
    file: piece.file,
    reason: bad[piece.file].reason(),
    has_substitute: piece.room() > space
      or not lost.any(each => reaches(left + [piece], each.change)),
  })

  untried = pieces.filter(piece => not bad.has(piece.file) and not sound.has(piece)).map(piece => {
    reason = if left.has(piece) {
      "no sound chain leads to it"
    } else {
      "it needs more scratch space"
    }

    UntriedPiece { file: piece.file, reason }
  })

  Expected { damaged, untried, lost: lost.map(each => each.at) }
}

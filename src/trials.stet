// Audits one database: reads each of its pieces whole, and then tries the intact ones.
import io
import ./audit { Audit }
import ./bench { Bench }
import ./catalog { Change, Database }
import ./chains { Step }
import ./damage { Finding }
import ./reading
import ./scratch { Halted, Image }
import ./setup { Folders }
import ./survey { Survey }
import ./edits

// The most that an audit keeps in memory to undo edits. Beyond it, the database comes from a spare
// copy, or is built again.
const default_history_bytes = 16 << 20

// There's one for each of a survey's return points.
pub const spare_count = 2

// A piece that needs more than `room` is read, but isn't tried. `reserve_spares` is only called
// while there's no scratch file, and returns true once each spare copy has that much room too.
pub fn examine(
  folders: Folders,
  database: Database,
  room: Size,
  reserve_spares: fn() -> Bool fails Halted,
  max_history_bytes: Size = default_history_bytes,
) -> Audit {
  claim if succeeds {
    result.database == database
      and (every change in result.rebuilt { was_right_at(change, database) })
      and every index, status in result.statuses { status is not :sound or has_passed(index) }
  }

  claim before try_piece(folder, progress, _, trial) {
    identical(folder, folders.backups) and progress.database == database and progress.may_try(trial)
  }

  // It writes to one file at a time, and to spares once they have room. Each is in the scratch
  // folder, stays within the room and is gone at the end.
  claim never uses files except [
    files.read,
    Image.new,
    io.File.write_at,
    io.File.resize,
    io.File.close,
  ]
  claim before io.File.write_at(_, at, bytes) { at + bytes.size <= room }
  claim before io.File.resize(_, size) { size <= room }
  claim before Image.new(folder) {
    identical(folder, folders.scratch)
      and Image.new.calls.size - Image.discard.calls.size
        <= if ask_for_spares returned true { 2 } else { 0 }
  }

  claim before ask_for_spares(_) { scratch.is_cleared() }
  claim if succeeds { scratch.is_cleared() }

  // A fault of that disk gives no result, so it blames no piece.
  claim if succeeds { scratch.has_held() }

  flaws = List.filled_by(database.pieces.size, index => {
    reading.inspect(folders.backups, database, index).finding?.damage
  })

  var progress = Survey(database, room, flaws)
  var work = Bench(folders.scratch, room, max_history_bytes)
  while progress.next_trial() is some(trial) {
    invariant progress.database == database and progress.room == room and work.room == room
    invariant every change, _ in progress.ways_in { was_right_at(change, database) }
    invariant every index, status in progress.statuses { status is not :sound or has_passed(index) }
    invariant Image.new.calls.size - Image.discard.calls.size == 1 + work.spare_count()
    invariant scratch.has_held()  // The prover finds this alone, but only by its longer search.

    if work.spare_count() == 0 and needs_replay(progress, work, trial) {
      work.discard()
      spares = if ask_for_spares(reserve_spares) { spare_count } else { 0 }
      work = Bench(folders.scratch, room, max_history_bytes, spares)
    }

    work.want(progress.return_points())
    reading.with_second_chances(() => {
      try_piece(folders.backups, progress, edit work, trial)
    }) catch Finding(bad) {
      progress.condemn(bad.piece, bad.damage)
      continue
    }

    progress.accept(trial)
  }

  work.discard()
  progress.into_audit()
}

// A claim can name this, but not a function's parameter.
fn ask_for_spares(reserve: fn() -> Bool fails Halted) -> Bool { reserve() }

// The trial's start has to be built from nothing, and by more than a full copy. An audit only asks
// for spares then, since their room could hold up other databases.
fn needs_replay(progress: Survey, work: Bench, trial: Step) -> Bool {
  trial.from is some(start)
    and progress.path_to(start, change => work.can_rewind_to(change)) is [first, _, ..]
    and first.from is none
}

// The whole scratch file was read back, and had the checksum of this change's checkpoint.
spec fn was_right_at(change: Change, database: Database) -> Bool {
  any Image.checksum(_) returned sum { database.checksum_at(change) == sum }
}

spec fn has_passed(piece: Int) -> Bool {
  any try_piece(_, _, _, trial) returned _ { trial.piece == piece }
}

// The piece was accepted as intact, and the database was right at each of the trial's stops.
spec fn went_well(trial: Step, database: Database) -> Bool {
  reading.were_all_read(database, [trial]) and every change: Change {
    if survey.is_stop(change, trial, database) { was_right_at(change, database) }
  }
}

// The first checkpoint at which the database was wrong, and the checksum that it had there.
data Mistake { change: Change, checksum: Text }

// Fails with the piece that's to blame, which may be one that went bad on the way to this one.
fn try_piece(backups: io.Folder, progress: Survey, edit work: Bench, trial: Step) {
  claim if succeeds { went_well(trial, progress.database) }
  claim scratch.has_held() or fails Halted

  mistake = find_mistake(backups, progress, edit work, trial) else return
  scratch.rule_out_disk(progress.database.pieces[trial.piece], mistake.checksum, () => {
    find_mistake(backups, progress, edit work, trial) == mistake
  })

  fail Finding { piece: trial.piece, damage: :wrong_result(mistake.change) }
}

fn find_mistake(backups: io.Folder, progress: Survey, edit work: Bench, trial: Step) -> Mistake? {
  claim if succeeds and result is none { went_well(trial, progress.database) }
  claim scratch.has_held() or fails Halted

  go_to(backups, progress, edit work, trial.from)
  var tally = Tally { stops: survey.stops_of(trial, progress.database) }
  tally.apply_piece(backups, trial, edit work, progress.database)
  tally.compare_through(trial.to, edit work, progress.database)
  tally.mistake
}

// How many of a trial's stops had the right database, before any mistake.
type Tally { stops: List<Change>, right_count: Size = 0, mistake: Mistake? = none }
  claim every method { @stops == old @stops }

spec fn Tally.was_right_from(self, start: Int, database: Database) -> Bool {
  every i, stop in @stops {
    if start <= i < @right_count { was_right_at(stop, database) }
  }
}

// Compares the database at the stops on the way. After a mistake, it only reads the rest.
fn Tally.apply_piece(
  edit self,
  backups: io.Folder,
  trial: Step,
  edit work: Bench,
  database: Database,
) {
  claim @was_right_from(old @right_count, database)
  claim if succeeds { reading.were_all_read(database, [trial]) }
  claim scratch.has_held() or fails Halted

  peak = database.pieces[trial.piece].room()
  reading.read_step(backups, database, trial, next_edit => {
    @apply_edit(next_edit, peak, edit work, database)
  })
}

fn Tally.apply_edit(
  edit self,
  next_edit: edits.Edit,
  peak: Size,
  edit work: Bench,
  database: Database,
) -> Bool {
  claim @was_right_from(old @right_count, database)
  claim if succeeds { scratch.has_held() }

  if next_edit is :begin(change) { @compare_through(change - 1, edit work, database) }
  @mistake is not none or work.apply(next_edit, peak)
}

fn Tally.compare_through(edit self, last: Int, edit work: Bench, database: Database) {
  claim @was_right_from(old @right_count, database)
  claim if succeeds and @mistake is none and @stops.get(@right_count) is some(next) { next > last }
  claim if succeeds { scratch.has_held() }

  while @mistake is none and @stops.get(@right_count) is some(change) and change <= last {
    checksum = work.checksum()
    if checksum == database.checksum_at(change) {
      work.mark(change)
      @right_count += 1
    } else {
      @mistake = Mistake { change, checksum }
    }
  }
}

// Gives the bench the right database at `start`, or with none, empties it.
fn go_to(backups: io.Folder, progress: Survey, edit work: Bench, start: Change?) {
  claim scratch.has_held() or fails Halted

  goal = start else return work.rewind_to(none)
  if work.is_at(goal) { return }

  database = progress.database
  path = progress.path_to(goal, change => work.can_rewind_to(change))
  work.rewind_to(if path.first() is some(step) { step.from } else { goal })
  for step in path {
    invariant scratch.has_held()

    peak = database.pieces[step.piece].room()
    reading.read_step(backups, database, step, next_edit => work.apply(next_edit, peak))
    work.mark(step.to)
  }

  // These pieces have given the right database before.
  if work.checksum() != database.checksum_at(goal) { fail scratch.lost_data() }
}

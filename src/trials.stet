// Audits one database: reads each of its pieces whole, and then tries the intact ones.
import io
import ./audit { Audit }
import ./bench { Bench }
import ./catalog { Change, Database }
import ./chains { Step }
import ./damage { Damage }
import ./restore { BadStep, Folders }
import ./scratch
import ./survey { Survey }

// The most that an audit keeps in memory to undo edits. Beyond it, the database is built again.
const default_history_bytes = 16 << 20

// The scratch space that an audit needs, which is that of the largest piece that fits.
pub fn room_for(database: Database, space: Size) -> Size {
  database.pieces.map(piece => piece.room()).filter(room => room <= space).max() else 0
}

pub fn examine(
  folders: Folders,
  database: Database,
  space: Size,
  max_history_bytes: Size = default_history_bytes,
) -> Audit {
  flaws = List.filled_by(database.pieces.size, index => find_flaw(folders.backups, database, index))
  var progress = Survey(database, space, flaws)
  var work = Bench(folders.scratch, room_for(database, space), max_history_bytes)
  while progress.next_trial() is some(trial) {
    restore.with_second_chances(() => {
      try_piece(folders.backups, progress, edit work, trial)
    }) catch BadStep(bad) {
      progress.condemn(bad.step.piece, bad.damage)
      continue
    }

    progress.accept(trial)
  }

  work.discard()
  progress.into_audit()
}

fn find_flaw(backups: io.Folder, database: Database, index: Size) -> Damage? {
  piece = database.pieces[index]
  whole = Step { piece: index, from: piece.after, to: piece.through }
  restore.inspect(backups, database, whole)?.damage
}

// The first checkpoint at which the database was wrong, and the checksum that it had there.
data Mistake { change: Change, checksum: Text }

// Fails with the piece that's to blame, which may be one that went bad on the way to this one.
fn try_piece(backups: io.Folder, progress: Survey, edit work: Bench, trial: Step) {
  mistake = find_mistake(backups, progress, edit work, trial) else return

  // A bad piece gives the same database every time, and a full copy gives itself. Anything else is
  // the scratch disk's doing.
  is_confirmed = if trial.from is none {
    mistake.checksum == progress.database.pieces[trial.piece].sha256
  } else {
    find_mistake(backups, progress, edit work, trial) == mistake
  }

  if not is_confirmed { fail scratch.lost_data() }
  fail BadStep { step: trial, damage: :wrong_result(mistake.change) }
}

fn find_mistake(backups: io.Folder, progress: Survey, edit work: Bench, trial: Step) -> Mistake? {
  database = progress.database
  go_to(backups, progress, edit work, trial.from)

  peak = database.pieces[trial.piece].room()
  var tally = Tally { stops: survey.stops_of(trial, database) }
  restore.read_step(backups, database, trial, change => {
    if change is :begin(next) { tally.compare_through(next - 1, edit work, database) }
    tally.mistake is not none or work.apply(change, peak)
  })

  tally.compare_through(trial.to, edit work, database)
  tally.mistake
}

// How many of a trial's stops had the right database, before any mistake.
type Tally { stops: List<Change>, right_count: Size = 0, mistake: Mistake? = none }

fn Tally.compare_through(edit self, last: Int, edit work: Bench, database: Database) {
  while @mistake is none and @stops.get(@right_count) is some(change) and change <= last {
    checksum = work.checksum()
    if checksum == database.checksum_at(change) {
      work.mark(change)
      @right_count += 1
    } else {
      @mistake = Mistake { change, checksum }
    }
  }
}

// Gives the bench the right database at `start`, or with none, empties it.
fn go_to(backups: io.Folder, progress: Survey, edit work: Bench, start: Change?) {
  goal = start else return work.rewind_to(none)
  if work.is_at(goal) { return }

  database = progress.database
  path = progress.path_to(goal, change => work.can_rewind_to(change))
  work.rewind_to(if path.first() is some(step) { step.from } else { goal })
  for step in path {
    peak = database.pieces[step.piece].room()
    restore.read_step(backups, database, step, change => work.apply(change, peak))
    work.mark(step.to)
  }

  // These pieces have given the right database before.
  if work.checksum() != database.checksum_at(goal) { fail scratch.lost_data() }
}

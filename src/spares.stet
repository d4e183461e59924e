// Whole copies of a database, at checkpoints that are too far back for a bench's history.
import io
import ./catalog { Change, before_any_change }
import ./history { History }
import ./replica { Replica }

type Spare { replica: Replica, holds: Change? = none }

pub type Spares { copies: List<Spare>, wanted: List<Change> = [] }
  claim every method { @copies.size == old @copies.size }

pub fn Spares.new(folder: io.Folder, count: Size) -> Spares {
  var copies = List<Spare>()
  for _ in 0..count { copies.push(Spare { replica: Replica(folder) }) }
  Spares { copies }
}

pub fn Spares.count(self) -> Size { @copies.size }

// Names the changes that are worth a spare from now on.
pub fn Spares.want(edit self, take changes: List<Change>) { @wanted = changes }

pub fn Spares.at(self, change: Change) -> read Replica? {
  (try @copies.first_where(spare => spare.holds == change)).replica
}

// `history` leads from `change` to `current`, so undoing all of it in a copy gives the database at
// that change. The copy replaces the earliest that isn't wanted, since a later one may still
// shorten a rebuild.
pub fn Spares.save_if_wanted(
  edit self,
  change: Change,
  current: Replica,
  history: History,
  room: Size,
) {
  if not @wanted.has(change) or @at(change) is not none { return }
  index = @copies.find_min_by(spare => (@is_wanted(spare), spare.holds else before_any_change))
    else return

  edit spare = @copies[index]
  spare.replica.copy_from(current, room)
  for at in reverse 0..history.entries.size {
    if history.entries[at].undoing() is some(undo) { spare.replica.apply(undo, room) }
  }

  spare.holds = change
}

fn Spares.is_wanted(self, spare: Spare) -> Bool {
  spare.holds is some(change) and @wanted.has(change)
}

pub fn Spares.discard(take self) {
  for spare in take @copies { (take spare.replica).discard() }
}

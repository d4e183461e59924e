// Finds a chain's damage without restoring it.
//
// Each of many lost partial copies is in a chain of its own, and those chains mustn't each cost
// another pass over the full copy. So after a chain breaks, the next is read before it's restored.
import io
import ./catalog { Database, Place }
import ./chains { Step }
import ./damage { Finding }
import ./reading { Inspection }

// What one database has read ahead since it was last verified.
pub type Screen {
  is_on: Bool = false,                         // its last chain broke
  inspections: Map<Size, Inspection> = Map(),  // by piece, so that each is only inspected once
}

// Returns the piece that a restore would stop at, or none if the chain is worth restoring.
pub fn Screen.find_break(
  edit self,
  backups: io.Folder,
  database: Database,
  steps: [Step],
) -> Finding? {
  if not @is_on { return none }

  // A restore wastes nothing by finding that its first piece is bad, so that one is read last.
  for step in steps[1..] {
    later = @break_at(backups, database, step) else continue
    return @break_at(backups, database, steps[0]) else later
  }

  none
}

fn Screen.break_at(edit self, backups: io.Folder, database: Database, step: Step) -> Finding? {
  seen = @inspect(backups, database, step.piece)

  // A restore only minds that in the changes that it applies.
  if seen.outgrows_peak { reading.dry_run(backups, database, step) } else { seen.finding }
}

// Reads the rest of a chain that broke at this piece, to find its damage in one go. Otherwise a
// lost folder of logs would cost a new chain for each of them.
pub fn Screen.damage_after(
  edit self,
  backups: io.Folder,
  database: Database,
  steps: [Step],
  piece: Size,
) -> List<Finding> {
  broken = steps.find_where(step => step.piece == piece) else panic("the piece is in the chain")
  steps[broken + 1..].filter_map(step => @inspect(backups, database, step.piece).finding)
}

fn Screen.inspect(edit self, backups: io.Folder, database: Database, piece: Size) -> Inspection {
  if not @inspections.has(piece) {
    @inspections[piece] = reading.inspect(backups, database, piece)
  }

  @inspections[piece]
}

// Keeps each database's screen from one restore to the next, which may be on another worker.
pub type ScreenStore { kept: Map<Place, Screen> = Map() }

pub fn ScreenStore.new() -> ScreenStore { ScreenStore {} }

// Takes out the screen that was kept, or else gives a new one, which is off.
pub fn ScreenStore.take_out(edit self, place: Place) -> Screen {
  @kept.swap_remove(place) else Screen {}
}

// Has the database's next chain screened.
pub fn ScreenStore.switch_on(edit self, place: Place, take screen: Screen) {
  screen.is_on = true
  @kept[place] = screen
}

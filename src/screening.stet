// Finds a chain's damage without restoring it, and remembers the pieces that have none.
//
// Each of many lost partial copies is in a chain of its own, and those chains mustn't each cost
// another pass over the full copy.
import io
import ./catalog { Database }
import ./chains { Step }
import ./damage { Finding }
import ./reading

// Returns what a restore would blame before it compared the database, or nothing if the chain is
// worth restoring. `is_flawless` marks the pieces that no step of any chain could find a flaw in.
pub fn find_damage(
  backups: io.Folder,
  database: Database,
  steps: [Step],
  edit is_flawless: [Bool],
) -> List<Finding> {
  // A restore wastes nothing by finding that its first piece is bad, so that one is read last.
  later = find_flaws(backups, database, steps[1..], edit is_flawless)
  if later.is_empty() { return [] }

  var found = List<Finding>()
  for bad in find_flaws(backups, database, steps[..1], edit is_flawless) + later {
    if bad.damage is not :outgrows_peak {
      found.push(bad)
      continue
    }

    // A restore only sees that in the changes that it applies, and applies none after damage.
    room = if found.is_empty() { database.pieces[bad.piece].room() } else { Size.largest() }
    step = steps.first_where(each => each.piece == bad.piece) else panic("it's in the chain")
    if reading.inspect(backups, database, step, room) is some(seen) { found.push(seen) }
  }

  found
}

// Reads each piece as if all of its changes were applied, unless it's known to be flawless.
fn find_flaws(
  backups: io.Folder,
  database: Database,
  steps: [Step],
  edit is_flawless: [Bool],
) -> List<Finding> {
  var found = List<Finding>()
  for step in steps {
    if is_flawless[step.piece] { continue }
    piece = database.pieces[step.piece]
    whole = Step { piece: step.piece, from: piece.after, to: piece.through }
    if reading.inspect(backups, database, whole, piece.room()) is some(bad) {
      found.push(Finding { piece: step.piece, damage: bad.damage })
    } else {
      is_flawless[step.piece] = true
    }
  }

  found
}

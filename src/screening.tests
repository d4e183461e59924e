import random
import system { FakeDisk }
import ./audit_model
import ./fake_disk { open_folders, write_backups }
import ./member { Outcome, Plan }
import ./restore
import ./setup { Folders }

with Fs, Disk, FileInfo, FileControl = FakeDisk.new()

pub fn restore_unscreened(folders: Folders, database: Database, plan: Plan) -> Outcome {
  var screen = Screen {}
  restore.restore(folders, database, plan, edit screen)
}

fn blamed_in(outcome: Outcome) -> List<Finding> {
  if outcome is :damaged(found) { found } else { [] }
}

test "a screened chain gets the blame that a plain restore gives, whatever chains came before" (
  seed: u64,
) {
  var rng = random.new(seed)
  folders = open_folders()
  for round in 0..8 {
    var written = audit_model.draw("db{round}", edit rng).backups
    written.files.retain(_ => rng.below(5) > 0)
    write_backups([written])

    database = written.database
    var screen = Screen { is_on: true }
    for goal in database.checkpoints + database.checkpoints.reversed() {
      is_usable = database.pieces.map(_ => rng.below(5) > 0)
      steps = chains.cheapest_chain(database, is_usable, goal.change) else continue
      plan = Plan { goal, steps, room: 6 }
      screened = restore.restore(folders, database, plan, edit screen)
      expect blamed_in(screened) == blamed_in(restore_unscreened(folders, database, plan))
    }
  }
}

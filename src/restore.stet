// Carries out one chain, and verifies the database that it gives.
import io
import ./catalog { Database }
import ./chains { Step }
import ./damage { Finding }
import ./member { Outcome, Plan }
import ./reading
import ./scratch { Halted, Image }
import ./screening { Screen }
import ./setup { Folders }

pub fn restore(folders: Folders, database: Database, plan: Plan, edit screen: Screen) -> Outcome {
  require plan.steps.all(step => database.pieces[step.piece].room() <= plan.room)

  // Nothing counts as verified unless it was read back, and had the checkpoint's checksum.
  claim if succeeds and result is :verified {
    last Image.checksum returned sum and sum == plan.goal.sha256
  }

  // Nor unless each of its pieces was accepted, which `read_piece` only does for an intact one.
  claim if succeeds and result is :verified { reading.were_all_read(database, plan.steps) }
  claim before reading.read_piece(folder, _) { identical(folder, folders.backups) }

  // The scratch file never reaches past the room that the plan reserved.
  claim never uses files except [
    files.read,
    Image.new,
    io.File.write_at,
    io.File.resize,
    io.File.close,
  ]
  claim before io.File.write_at(_, at, bytes) { at + bytes.size <= plan.room }
  claim before io.File.resize(_, size) { size <= plan.room }

  // There's one such file at a time, and the last is gone before there's an outcome.
  claim before Image.new(_) { scratch.is_cleared() }
  claim if succeeds { scratch.is_cleared() }

  // It's in the scratch folder, and a fault of its disk gives no outcome, so it blames no piece.
  claim before Image.new(folder) { identical(folder, folders.scratch) }
  claim if succeeds { scratch.has_held() }

  steps = plan.steps
  {
    if screen.find_break(folders.backups, database, steps) is some(bad) { fail bad }
    found = checksum_after(folders, database, steps)
    if found == plan.goal.sha256 { return :verified }
    :damaged([find_wrong_step(folders, database, steps, found)])
  } catch Finding(bad) {
    :damaged([bad] + screen.damage_after(folders.backups, database, steps, bad.piece))
  }
}

// Every piece is intact, yet the database is wrong, so one of them was wrong when it was written.
// This halves the chain until it has a step that turns a right database into a wrong one.
fn find_wrong_step(folders: Folders, database: Database, steps: [Step], last_sum: Str) -> Finding {
  claim scratch.has_held() and scratch.is_cleared() or fails Halted

  var right_count = 0, wrong_count = steps.size, wrong_sum: Text = last_sum
  while wrong_count - right_count > 1 {
    count = (right_count + wrong_count) / 2
    expected = database.checksum_at(steps[count - 1].to) else panic("steps end at checkpoints")
    found = checksum_after(folders, database, steps[..count])
    if found == expected {
      right_count = count
    } else {
      wrong_count = count
      wrong_sum = found
    }
  }

  step = steps[wrong_count - 1]
  scratch.rule_out_disk(database.pieces[step.piece], wrong_sum, () => {
    checksum_after(folders, database, steps[..wrong_count]) == wrong_sum
  })

  Finding { piece: step.piece, damage: :wrong_result(step.to) }
}

fn checksum_after(folders: Folders, database: Database, steps: [Step]) -> Text {
  claim if succeeds {
    reading.were_all_read(database, steps) and last Image.checksum returned sum and sum == result
  }

  claim scratch.has_held() and scratch.is_cleared() or fails Halted

  reading.with_second_chances(() => apply_chain(folders, database, steps))
}

fn apply_chain(folders: Folders, database: Database, steps: [Step]) -> Text {
  claim scratch.has_held() and scratch.is_cleared() or fails Halted

  image = Image(folders.scratch)
  for step in steps {
    room = database.pieces[step.piece].room()
    reading.read_step(
      folders.backups,
      database,
      step,
      next_edit => image.apply(next_edit, room),
    ) catch Finding(bad) {
      image.discard()
      fail bad
    }
  }

  checksum = image.checksum()
  image.discard()
  checksum
}

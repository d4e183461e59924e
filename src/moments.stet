// Which of a group's moments can be restored, and for which databases the others are lost.
import time { Timestamp }
import ./audit { Standing }
import ./member { Member }

// Consecutive moments that are lost for just the same databases. With none, they're restorable.
pub data Run { from: Timestamp, to: Timestamp, count: Size, lost_for: List<Text> }

// The runs come oldest first. There's a standing for each member.
pub fn find_runs(members: [Member], standings: [Standing]) -> List<Run> {
  var runs = List<Run>()
  for checkpoint in members[0].database.checkpoints {
    moment = checkpoint.at
    lost_for = losers_at(moment, members, standings) else continue
    if edit runs.last() is some(run) and run.lost_for == lost_for {
      run.to = moment
      run.count += 1
    } else {
      runs.push(Run { from: moment, to: moment, count: 1, lost_for })
    }
  }

  runs
}

// Returns none if some database has no checkpoint then, so that it isn't one of the group's
// moments.
fn losers_at(moment: Timestamp, members: [Member], standings: [Standing]) -> List<Text>? {
  var names = List<Text>()
  for index, each in members {
    checkpoint = try each.database.checkpoint_at(moment)
    if not standings[index].restorable.has(checkpoint.change) { names.push(each.database.name) }
  }

  names
}

pub fn Run.line(self) -> Text {
  span = "{@from} to {@to}, {@count} {if @count == 1 { "moment" } else { "moments" }}"
  if @lost_for.is_empty() {
    "restorable: {span}"
  } else {
    "LOST: {span}, for {@lost_for.join(", ")}"
  }
}

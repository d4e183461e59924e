// Which of a group's moments can be restored, and for which databases the others are lost.
import time { Timestamp }
import ./catalog { Change }
import ./member { Member }

// Consecutive moments that are lost for just the same databases. With none, they're restorable.
pub data Run { from: Timestamp, to: Timestamp, count: Size, lost_for: List<Text> }

pub spec fn is_shared(moment: Timestamp, members: [Member]) -> Bool {
  every each in members {
    any goal in each.database.checkpoints { goal.at == moment }
  }
}

pub spec fn is_restorable(moment: Timestamp, members: [Member], restorable: [Set<Change>]) -> Bool {
  restorable.size == members.size and every index, each in members {
    any goal in each.database.checkpoints {
      goal.at == moment and restorable[index].has(goal.change)
    }
  }
}

// Each of the group's moments is in a run, which is restorable just if the moment `is_good`.
pub spec fn are_right(runs: [Run], members: [Member], is_good: fn(Timestamp) -> Bool) -> Bool {
  (every run in runs { run.from <= run.to and is_shared(run.from, members) })
    and every moment: Timestamp {
      if is_shared(moment, members) {
        (any run in runs { run.from <= moment <= run.to }) and every run in runs {
          if run.from <= moment <= run.to { run.lost_for.is_empty() == is_good(moment) }
        }
      }
    }
}

// The runs come oldest first. `restorable` has each member's restorable changes.
pub fn find_runs(members: [Member], restorable: [Set<Change>]) -> List<Run> {
  require restorable.size == members.size
  claim are_right(result, members, moment => is_restorable(moment, members, restorable))

  checkpoints = members[0].database.checkpoints
  var runs = List<Run>()
  for done, checkpoint in checkpoints {
    invariant every run in runs {
      run.from <= run.to
        and is_shared(run.from, members)
        and done > 0
        and run.to <= checkpoints[done - 1].at
        and run.to <= runs[runs.size - 1].to
    }

    invariant every i in 0..done {
      if is_shared(checkpoints[i].at, members) {
        any run in runs { run.from <= checkpoints[i].at <= run.to }
      }
    }

    invariant every each in checkpoints, run in runs {
      if is_shared(each.at, members) and run.from <= each.at <= run.to {
        run.lost_for.is_empty() == is_restorable(each.at, members, restorable)
      }
    }

    moment = checkpoint.at
    lost_for = losers_at(moment, members, restorable) else continue
    if edit runs.last() is some(run) and run.lost_for == lost_for {
      run.to = moment
      run.count += 1
    } else {
      runs.push(Run { from: moment, to: moment, count: 1, lost_for })
    }
  }

  runs
}

// Returns none if some database has no checkpoint then, so that it isn't one of the group's
// moments.
fn losers_at(moment: Timestamp, members: [Member], restorable: [Set<Change>]) -> List<Text>? {
  require restorable.size == members.size
  claim (result is not none) == is_shared(moment, members)
  claim if result is some(names) {
    names.is_empty() == is_restorable(moment, members, restorable)
  }

  var names = List<Text>()
  for index, each in members {
    checkpoint = try each.database.checkpoint_at(moment)
    if not restorable[index].has(checkpoint.change) { names.push(each.database.name) }
  }

  names
}

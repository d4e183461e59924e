// Hands out the restores of all the groups, as far as the scratch space allows.
import time { Timestamp }
import ./catalog { Group, Place }
import ./member { Outcome, Plan, State }
import ./recovery { Recovery }

// Times are measured from the start of the drill.
pub data Job { place: Place, plan: Plan, began: Duration }
pub type Turn = run(Job) | all_done

// `took` is from the start of the group's first restore to the end of its last.
pub data GroupResult { recovery: Recovery, began: Duration? = none, took: Duration = 0s }

pub type Schedule {
  groups: List<GroupResult>,
  space: Size,
  reserved: Map<Place, Size> = Map(),  // each running job's room
  is_stalled: Bool = false,            // nothing can start until a job finishes
}
  // Each running restore has its plan's room reserved, nothing else has any, and it all fits.
  claim every group, each in @groups, index, restored in each.recovery.members {
    @reserved.get(Place { group, member: index }) == member.running_plan(restored)?.room
      and restored.space == @space
  }
  claim every place, _ in @reserved {
    place.group < @groups.size and place.member < @groups[place.group].recovery.members.size
  }
  claim @reserved.values().sum() <= @space
  claim if @is_stalled {
    not @reserved.is_empty() and none_fits(@groups, @space - @reserved.values().sum())
  }
  claim every method { @space == old @space }
  // No group drops out of the drill, and only a job's outcome can verify a database or blame a
  // piece.
  claim every method {
    @groups.size == old @groups.size and every index, each in @groups {
      recovery.carries_on((old @groups)[index].recovery, each.recovery)
    }
  }
  claim every method except [finish] {
    @groups.size == old @groups.size and every index, each in @groups {
      recovery.learns_nothing((old @groups)[index].recovery, each.recovery)
    }
  }

spec fn none_fits(groups: [GroupResult], free: Int) -> Bool {
  every group in groups, each in group.recovery.members {
    each.state is not :waiting(plan) or plan.room > free
  }
}

pub fn Schedule.new(groups: [Group], space: Size, target_time: Timestamp?) -> Schedule {
  claim result.space == space and result.groups.size == groups.size
  claim every index, each in result.groups {
    recovery.is_fresh(each.recovery, groups[index], space, target_time)
  }

  Schedule {
    groups: groups.map(group => GroupResult { recovery: Recovery(group, space, target_time) }),
    space,
  }
}

spec fn Schedule.state_of(self, job: Job) -> State? {
  group = try @groups.get(job.place.group)
  group.recovery.members.get(job.place.member)?.state
}

// Returns none if the caller has to wait for a running job to finish.
pub fn Schedule.next(edit self, now: Duration) -> Turn? {
  // A job is a plan that was waiting, and that now has its room. No other reservation changes.
  claim if result is some(:run(job)) {
    (old self).state_of(job) == :waiting(job.plan) and @state_of(job) == :running(job.plan)
  }

  claim every place: Place {
    @reserved.get(place)
      == if result is some(:run(job)) and place == job.place {
        job.plan.room
      } else {
        (old @reserved).get(place)
      }
  }

  // The drill ends just when nothing is left to do, and a worker only waits for a running job.
  claim (result is some(:all_done)) == every each in @groups { not each.recovery.is_busy() }
  claim result is not none or not @reserved.is_empty()

  // Nor does it wait while there's room for a restore.
  claim result is not none or none_fits(@groups, @space - @reserved.values().sum())

  // Every idle worker asks after each job, and only the first of them has to search.
  if @is_stalled { return none }

  free = Size(@space - @reserved.values().sum())
  for group in 0..@groups.size {
    (index, plan) = @groups[group].recovery.start(free) else continue
    @groups[group].began = @groups[group].began else now
    place = Place { group, member: index }
    @reserved[place] = plan.room
    return :run(Job { place, plan, began: now })
  }

  // Every plan fits in the whole space, so with nothing running, nothing is waiting either.
  @is_stalled = not @reserved.is_empty()
  if @is_stalled { none } else { :all_done }
}

// Call this after the job's scratch file is gone.
pub fn Schedule.finish(edit self, job: Job, outcome: Outcome, now: Duration) {
  claim every index, each in @groups {
    was = (old @groups)[index].recovery
    if index == job.place.group {
      recovery.learns(was, each.recovery, job.place.member, outcome)
    } else {
      each.recovery == was
    }
  }

  // Only this job's room is given back.
  claim every place: Place {
    @reserved.get(place) == if place == job.place { none } else { (old @reserved).get(place) }
  }

  _ = @reserved.swap_remove(job.place)
  @is_stalled = false
  edit group = @groups[job.place.group]
  group.recovery.finish(job.place.member, outcome, now - job.began)
  group.took = max(group.took, now - (group.began else panic("the group began with a job")))
}

pub fn Schedule.results(self) -> List<GroupResult> {
  // A search that was cut short would be reported as one that found no moment.
  require @groups.all(each => not each.recovery.is_busy())
  claim result == @groups

  @groups
}

// Runs the schedule's restores on several threads.
import cores
import tasks
import ./catalog { Group }
import ./restore
import ./schedule { GroupResult, Job, Schedule }
import ./screening { ScreenStore }
import ./setup { Folders, Settings }

locked port Jobs = Schedule { next, finish, results }
locked port Screens = ScreenStore { take_out, switch_on }

const job_finished = tasks.Notify.new()

pub fn run(groups: [Group], folders: Folders, settings: Settings) -> List<GroupResult> {
  // The schedule and the workers have the same groups, and the results are the schedule's.
  claim before Schedule.new(given, space, target_time) {
    given == groups and space == settings.space and target_time == settings.target_time
  }

  claim before work(given, places, _) { given == groups and identical(places, folders) }
  claim if succeeds { last Schedule.results returned found and found == result }

  start = Clock.monotonic()
  with Jobs = Schedule(groups, settings.space, settings.target_time), Screens = ScreenStore() {
    cores.each(settings.worker_count, _ => work(groups, folders, start))
    Jobs.results()
  }
}

// The wait is only canceled when another worker has failed, and that failure ends the drill.
fn work(groups: [Group], folders: Folders, start: MonotonicTime) {
  claim never uses restore.restore except [carry_out]
  claim never uses Jobs.finish except [carry_out]
  claim before carry_out(job, given, places, _) {
    given == groups
      and identical(places, folders)
      and any Jobs.next(_) returned turn { turn == some(:run(job)) }
  }

  while job_finished.wait_for_item(() => Jobs.next(Clock.monotonic() - start)) is :ok(:run(job)) {
    carry_out(job, groups, folders, start)
    job_finished.wake_all()
  }
}

fn carry_out(job: Job, groups: [Group], folders: Folders, start: MonotonicTime) {
  // It restores the job's database by the job's plan, once.
  claim restore.restore.calls.size <= 1
  claim before restore.restore(places, database, plan, _) {
    identical(places, folders)
      and plan == job.plan
      and groups.get(job.place.group)?.databases.get(job.place.member) == database
      and Jobs.finish never called
  }

  // The room is only given back once the restore is over, along with that restore's outcome.
  claim before Jobs.finish(finished, outcome, _) {
    finished == job and last restore.restore returned found and found == outcome
  }

  claim if succeeds { Jobs.finish called }

  database = groups[job.place.group].databases[job.place.member]
  var screen = Screens.take_out(job.place)

  // allow(slow-guard): a restore goes through its steps anyway.
  outcome = restore.restore(folders, database, job.plan, edit screen)
  if outcome is :damaged(_) { Screens.switch_on(job.place, screen) }
  Jobs.finish(job, outcome, Clock.monotonic() - start)
}

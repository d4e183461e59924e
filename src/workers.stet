// Runs the schedule's restores on several threads.
import cores
import tasks
import time { Timestamp }
import ./catalog { Group }
import ./restore { Folders }
import ./schedule { GroupResult, Schedule }

// The runtime starts no more threads than this.
pub type WorkerCount = Int where 1 <= it <= 256

locked port Jobs = Schedule { next, finish, results }

const job_finished = tasks.Notify.new()

pub data Settings { space: Size, worker_count: WorkerCount, limit: Timestamp? = none }

pub fn run(groups: [Group], folders: Folders, settings: Settings) -> List<GroupResult> {
  start = Clock.monotonic()
  with Jobs = Schedule(groups, settings.space, settings.limit) {
    cores.each(settings.worker_count, _ => work(groups, folders, start))
    Jobs.results()
  }
}

// The wait is only canceled when another worker has failed, and that failure ends the drill.
fn work(groups: [Group], folders: Folders, start: MonotonicTime) {
  while job_finished.wait_for_item(() => Jobs.next(Clock.monotonic() - start)) is :ok(:run(job)) {
    database = groups[job.group].databases[job.member]
    outcome = restore.restore(folders, database, job.plan.steps, job.plan.goal)
    Jobs.finish(job, outcome, Clock.monotonic() - start)
    job_finished.wake_all()
  }
}

// Audits every database, on several threads, as far as the scratch space allows.
import cores
import tasks
import ./audit { Audit }
import ./catalog { Group }
import ./restore { Folders }
import ./trials
import ./workers { Settings }

// A database's place in the catalog: its group, and its position there.
type Place = (Size, Size)

data Job { place: Place, room: Size }
type Turn = run(Job) | all_started

type Queue {
  space: Size,
  waiting: List<Job>,  // the next is last
  reserved: Map<Place, Size> = Map(),
  finished: Map<Place, Audit> = Map(),
}

fn Queue.new(groups: [Group], space: Size) -> Queue {
  var waiting = List<Job>()
  for group, each in reverse groups {
    for member, database in reverse each.databases {
      waiting.push(Job { place: (group, member), room: trials.room_for(database, space) })
    }
  }

  Queue { space, waiting }
}

// Returns none if the caller has to wait for a running job to finish.
fn Queue.next(edit self) -> Turn? {
  job = @waiting.last() else return :all_started
  if job.room > @space - @reserved.values().sum() { return none }
  _ = @waiting.pop()
  @reserved[job.place] = job.room
  :run(job)
}

// Call this after the job's scratch file is gone.
fn Queue.finish(edit self, place: Place, take found: Audit) {
  _ = @reserved.swap_remove(place)
  @finished[place] = found
}

fn Queue.collect(edit self, place: Place) -> Audit {
  @finished.swap_remove(place) else panic("every audit has ended")
}

locked port Audits = Queue { next, finish, collect }

const audit_finished = tasks.Notify.new()

// Returns each group's audits, in the catalog's order.
pub fn run(groups: [Group], folders: Folders, settings: Settings) -> List<List<Audit>> {
  with Audits = Queue(groups, settings.space) {
    cores.each(settings.worker_count, _ => work(groups, folders, settings.space))
    List.filled_by(groups.size, group => {
      List.filled_by(groups[group].databases.size, member => Audits.collect((group, member)))
    })
  }
}

// The wait is only canceled when another worker has failed, and that failure ends the drill.
fn work(groups: [Group], folders: Folders, space: Size) {
  while audit_finished.wait_for_item(() => Audits.next()) is :ok(:run(job)) {
    (group, member) = job.place
    Audits.finish(job.place, trials.examine(folders, groups[group].databases[member], space))
    audit_finished.wake_all()
  }
}

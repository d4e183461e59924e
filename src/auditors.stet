// Audits every database, on several threads, as far as the scratch space allows.
import cores
import tasks
import ./audit { Audit }
import ./catalog { Database, Group, Place }
import ./scratch { Halted }
import ./setup { Folders, Settings }
import ./trials

data Job { place: Place, room: Size, may_have_spares: Bool = false }
type Turn = run(Job) | all_started

// The scratch space that an audit needs, which is that of the largest piece that fits.
fn room_for(database: Database, space: Size) -> Size {
  claim result <= space
  claim every piece in database.pieces { (piece.room() <= result) == (piece.room() <= space) }

  database.pieces.map(piece => piece.room()).filter(room => room <= space).max() else 0
}

fn with_spares(room: Size) -> Int { (1 + trials.spare_count) * room }

type Queue {
  space: Size,
  waiting: List<Job>,  // the next is last
  reserved: Map<Place, Size> = Map(),
  finished: Map<Place, Audit> = Map(),
}
  claim @reserved.values().sum() <= @space
  claim every i, job in @waiting {
    not @reserved.has(job.place) and every j in 0..i { @waiting[j].place != job.place }
  }
  claim every method { @space == old @space }
  claim every method except [finish] {
    every place, found in @finished { (old @finished).get(place) == found }
  }

fn Queue.new(groups: [Group], space: Size) -> Queue {
  claim result.space == space and result.finished.is_empty()

  var waiting = List<Job>()
  for group, each in reverse groups {
    for member, database in reverse each.databases {
      invariant every job in waiting {
        job.place.group > group or job.place.group == group and job.place.member >= member
      }

      room = room_for(database, space)
      waiting.push(Job {
        place: Place { group, member },
        room,
        may_have_spares: with_spares(room) <= space,
      })
    }
  }

  Queue { space, waiting }
}

// Returns none if the caller has to wait for a running job to finish.
fn Queue.next(edit self) -> Turn? {
  // A job has its room, and no other reservation changes.
  claim every place: Place {
    @reserved.get(place)
      == if result is some(:run(job)) and place == job.place {
        job.room
      } else {
        (old @reserved).get(place)
      }
  }

  job = @waiting.last() else return :all_started
  if job.room > @space - @reserved.values().sum() { return none }
  _ = @waiting.pop()
  @reserved[job.place] = job.room
  :run(job)
}

// Gives a running job this much room in place of its own, if that fits.
fn Queue.resize(edit self, place: Place, room: Size) -> Bool {
  require @reserved.has(place)
  claim every other: Place {
    @reserved.get(other)
      == if result and other == place { room } else { (old @reserved).get(other) }
  }

  if room - @reserved[place] > @space - @reserved.values().sum() { return false }
  @reserved[place] = room
  true
}

// Call this after the job's scratch files are gone.
fn Queue.finish(edit self, place: Place, take found: Audit) {
  claim every other: Place {
    other == place or @reserved.get(other) == (old @reserved).get(other)
  }

  claim every other: Place {
    @finished.get(other) == if other == place { old found } else { (old @finished).get(other) }
  }

  _ = @reserved.swap_remove(place)
  @finished[place] = found
}

fn Queue.collect(edit self, place: Place) -> Audit {
  claim (old @finished).get(place) == result

  @finished.swap_remove(place) else panic("every audit has ended")
}

locked port Audits = Queue { next, resize, finish, collect }

const room_freed = tasks.Notify.new()

// Returns each group's audits, in the catalog's order.
pub fn run(groups: [Group], folders: Folders, settings: Settings) -> List<List<Audit>> {
  claim before Queue.new(given, space) { given == groups and space == settings.space }
  claim before work(given, places) { given == groups and identical(places, folders) }

  with Audits = Queue(groups, settings.space) {
    cores.each(settings.worker_count, _ => work(groups, folders))
    List.filled_by(groups.size, group => {
      List.filled_by(groups[group].databases.size, member => Audits.collect(Place {
        group,
        member,
      }))
    })
  }
}

// The wait is only canceled when another worker has failed, and that failure ends the drill.
fn work(groups: [Group], folders: Folders) {
  claim never uses trials.examine except [carry_out]
  claim never uses Audits.finish except [carry_out]
  claim never uses Audits.resize except [reserve_spares]
  claim before carry_out(job, given, places) {
    given == groups
      and identical(places, folders)
      and any Audits.next() returned turn { turn == some(:run(job)) }
  }

  while room_freed.wait_for_item(() => Audits.next()) is :ok(:run(job)) {
    carry_out(job, groups, folders)
    room_freed.wake_all()
  }
}

fn carry_out(job: Job, groups: [Group], folders: Folders) {
  // It audits the job's database in the job's room, and only then gives that back.
  claim before trials.examine(places, database, room, _, _) {
    identical(places, folders)
      and groups.get(job.place.group)?.databases.get(job.place.member) == database
      and room == job.room
      and Audits.finish never called
  }

  claim before Audits.finish(place, found) {
    place == job.place and last trials.examine returned made and identical(made, found)
  }

  claim before reserve_spares(asking) { asking == job }

  database = groups[job.place.group].databases[job.place.member]
  found = trials.examine(folders, database, job.room, () => reserve_spares(job))
  Audits.finish(job.place, found)
}

// A job gives up its room while it waits, or several could wait for each other's.
fn reserve_spares(job: Job) -> Bool {
  claim before Audits.resize(place, _) { place == job.place }
  claim if succeeds {
    if result {
      last Audits.resize(_, room) returned true and room == 3 * job.room
    } else {
      Audits.resize never called
    }
  }

  if not job.may_have_spares { return false }
  _ = Audits.resize(job.place, 0)
  room_freed.wake_all()
  if not room_freed.wait_until(() => Audits.resize(job.place, with_spares(job.room))) {
    fail Halted { message: "the audit was canceled" }
  }

  true
}

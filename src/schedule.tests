import sim
import ./fake_restore
import ./samples { SmallSize, full, hour, hourly }

fn group_of(name: Str, sizes: [Size]) -> Group {
  Group { name, databases: sizes.map(size => hourly("{name}-{size}", [full(5, size)])) }
}

fn Schedule.job(edit self, now: Duration) -> Job {
  if @next(now) is some(:run(job)) { job } else { panic("a job should be ready") }
}

test "restores share the space, and a small one may pass a large one that doesn't fit" {
  var schedule = Schedule([group_of("a", [6, 10]), group_of("b", [4])], 10, none)
  six = schedule.job(0s)
  four = schedule.job(1s)
  expect (six.plan.room, four.plan.room) == (6, 4)
  expect schedule.next(1s) is none

  schedule.finish(six, :verified, 2s)
  expect schedule.next(2s) is none
  schedule.finish(four, :verified, 4s)
  ten = schedule.job(4s)
  expect schedule.next(4s) is none

  schedule.finish(ten, :verified, 9s)
  expect schedule.next(9s) == :all_done
  expect schedule.results().map(group => group.took) == [9s, 3s]
  expect schedule.results().all(group => group.recovery.recovered() == hour(5))
}

test "a database that can never fit doesn't hang the drill" {
  var schedule = Schedule([group_of("a", [11])], 10, none)
  expect schedule.next(0s) == :all_done
  expect schedule.results()[0].recovery.recovered() is none
}

test "damage counts however long its restore took" {
  group = group_of("a", [6])
  var schedule = Schedule([group], 10, none)
  job = schedule.job(0s)
  outcome = fake_restore.blame_all(job.plan, group.databases[0], "full-5")
  schedule.finish(job, outcome, each(0s, 2h, 1000h))
  search = schedule.results()[0].recovery
  expect search.recovered() is none and search.members[0].findings.size == 1
}

type Sizes = List<SmallSize> where 1 <= it.size <= 5

test "the running jobs fit in the space, in whatever order they end" (
  first: Sizes,
  second: Sizes,
  space: SmallSize,
) {
  groups = [
    group_of("a", first.map(size => Size(size))),
    group_of("b", second.map(size => Size(size))),
  ]
  var schedule = Schedule(groups, space, none), running = List<Job>()
  loop {
    while schedule.next(0s) is some(:run(job)) { running.push(job) }
    expect running.sum(job => job.plan.room) <= space
    expect (schedule.next(0s) == :all_done) == running.is_empty()
    if running.is_empty() { break }
    schedule.finish(running.remove(Sim.below(running.size)), :verified, 0s)
  }

  expect schedule.results().map(group => group.recovery.recovered() is not none)
    == [first.all(size => size <= space), second.all(size => size <= space)]
}

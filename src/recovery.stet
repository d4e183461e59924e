// One group's search for a moment at which all of its databases can be verified.
//
// The target only moves once every database has been verified at it, or has run out of chains. That
// can cost some restores, but it makes the findings the same however the restores are scheduled.
import time { Timestamp }
import ./catalog { Group }
import ./chains { Routes }
import ./member { Member, Plan }
import ./restore { Outcome }

pub table Obstacle | text: Str {
  no_checkpoint    | "has no checkpoint then"
  no_chain         | "has no unbroken chain to it"
  no_room          | "needs more scratch space"
}

// Why a moment was given up.
pub data Setback { moment: Timestamp, database: Text, obstacle: Obstacle }

pub type Recovery {
  pub readonly name: Text,
  pub readonly members: List<Member>,
  pub readonly wanted: Timestamp?,  // the newest checkpoint of any member, up to the user's limit
  pub readonly target: Timestamp?,  // none once no moment is left to try
  pub readonly setbacks: List<Setback> = [],
}
  claim @members.size > 0
  // Whatever is planned, running or verified is for the one target.
  claim every each in @members {
    if member.plan_in(each.state) is some(plan) { @target == plan.goal.at }
  }
  claim if @target is some(moment) { @wanted is some(latest) and moment <= latest }
  claim every method { carries_on(old self, self) }
  claim every method except [finish] { learns_nothing(old self, self) }

// No database drops out of the group, and none forgets its damage.
pub spec fn carries_on(earlier: Recovery, later: Recovery) -> Bool {
  later.name == earlier.name
    and later.wanted == earlier.wanted
    and every_member(earlier, later, (_, was, now) => member.carries_on(was, now))
}

pub spec fn learns_nothing(earlier: Recovery, later: Recovery) -> Bool {
  every_member(earlier, later, (_, was, now) => member.learns_nothing(was, now))
}

// The outcome goes to the member at `restored`, and to no other.
pub spec fn learns(earlier: Recovery, later: Recovery, restored: Size, outcome: Outcome) -> Bool {
  every_member(earlier, later, (index, was, now) => {
    if index == restored {
      member.learns(was, now, outcome)
    } else {
      member.learns_nothing(was, now)
    }
  })
}

spec fn every_member(
  earlier: Recovery,
  later: Recovery,
  holds: fn(Int, Member, Member) -> Bool,
) -> Bool {
  later.members.size == earlier.members.size
    and every index, each in later.members { holds(index, earlier.members[index], each) }
}

// The group's search before any restore has ended.
pub spec fn is_fresh(search: Recovery, group: Group, space: Size) -> Bool {
  search.name == group.name
    and search.members.size == group.databases.size
    and every index, each in search.members {
      each.database == group.databases[index]
        and each.space == space
        and each.findings.is_empty()
        and each.state is :no_plan | :waiting(_)
    }
}

pub fn Recovery.new(group: Group, space: Size, limit: Timestamp?) -> Recovery {
  claim is_fresh(result, group, space)
  claim if result.wanted is some(moment) and limit is some(last) { moment <= last }

  moments = group.databases.flat_map(database => database.checkpoints.map(each => each.at))
  wanted = moments.filter(moment => limit is not some(last) or moment <= last).max()
  var recovery = Recovery {
    name: group.name,
    members: group.databases.map(database => Member(database, space)),
    wanted,
    target: none,
  }

  if wanted is some(moment) { recovery.aim_at_or_before(moment) }
  recovery
}

// The moment at which the group has passed, if it has.
pub fn Recovery.recovered(self) -> Timestamp? {
  claim if result is some(moment) {
    every each in @members { each.state is :verified(plan, _) and plan.goal.at == moment }
  }

  if @members.all(each => each.state is :verified(_, _)) { @target } else { none }
}

pub fn Recovery.is_busy(self) -> Bool {
  @members.any(each => each.state is :waiting(_) | :running(_))
}

// Starts the first waiting restore that fits in `free`, and says which member it's for.
pub fn Recovery.start(edit self, free: Size) -> (Size, Plan)? {
  claim if result is some((index, plan)) {
    plan.room <= free
      and index < @members.size
      and (old @members)[index].state == :waiting(plan)
      and @members[index].state == :running(plan)
  }

  claim every_member(old self, self, (index, was, now) => {
    now == was or result is some((started, _)) and started == index
  })

  claim if result is none {
    every each in @members { each.state is not :waiting(plan) or plan.room > free }
  }

  for index in 0..@members.size {
    if @members[index].start(free) is some(plan) { return (index, plan) }
  }

  none
}

pub fn Recovery.finish(edit self, index: Size, outcome: Outcome, took: Duration) {
  claim learns(old self, self, index, outcome)

  // This restore is over, and the others run on.
  claim every_member(old self, self, (other, was, now) => {
    member.running_plan(now) == if other == index { none } else { member.running_plan(was) }
  })

  @members[index].finish(outcome, took)
  if @is_busy() or @recovered() is not none { return }
  @aim_at_or_before(@target else panic("a restore was running, so there's a target"))
}

fn Recovery.aim_at_or_before(edit self, latest: Timestamp) {
  proved require @wanted is some(moment) and latest <= moment
  claim every each in @members { each.state is :no_plan | :waiting(_) }

  @target = latest_reachable(@members, latest, edit @setbacks)
  for edit each in @members { each.aim_at(@target) }
}

// Returns the latest moment, up to `latest`, to which every member has a chain. On the way back, it
// notes each obstacle the first time that a member meets it.
fn latest_reachable(
  members: [Member],
  latest: Timestamp,
  edit setbacks: List<Setback>,
) -> Timestamp? {
  claim if result is some(moment) { moment <= latest }

  reaches = members.map(Reach.of)
  var noted = Set<(Size, Obstacle)>()
  for moment in [latest] + shared_moments_before(members, latest) {
    var is_blocked = false
    for index, each in members {
      obstacle = reaches[index].obstacle(each, moment) else continue
      is_blocked = true
      if noted.add((index, obstacle)) {
        setbacks.push(Setback { moment, database: each.database.name, obstacle })
      }
    }

    if not is_blocked { return moment }
  }

  none
}

// The moments at which every member has a checkpoint, newest first.
fn shared_moments_before(members: [Member], end: Timestamp) -> List<Timestamp> {
  moments = members[0].database.checkpoints.map(checkpoint => checkpoint.at).reversed()
  moments.filter(moment => {
    moment < end and members.all(each => each.database.checkpoint_at(moment) is not none)
  })
}

// What a member can still reach, and what it could with more scratch space.
type Reach { in_space: Routes, in_any_space: Routes }

fn Reach.of(each: Member) -> Reach {
  Reach { in_space: routes_in(each, each.space), in_any_space: routes_in(each, Size.largest()) }
}

fn routes_in(each: Member, space: Size) -> Routes {
  chains.find_routes(each.database, member.usable_pieces(each.database, each.findings, space))
}

fn Reach.obstacle(self, each: Member, moment: Timestamp) -> Obstacle? {
  checkpoint = each.database.checkpoint_at(moment) else return :no_checkpoint
  if @in_space.has(checkpoint.change) { return none }
  if @in_any_space.has(checkpoint.change) { :no_room } else { :no_chain }
}

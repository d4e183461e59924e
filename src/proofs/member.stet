// How what a member can reach relates to the planner's chains.
part of member

proof fn reach_is_a_chain(
  database: Database,
  findings: [Finding],
  space: Size,
  is_usable: [Bool],
  goal: Checkpoint,
) {
  require marks_usable(is_usable, database, findings, space), database.checkpoints.has(goal)
  claim can_reach(database, findings, space, goal.at)
    == chains.has_chain(database.pieces, is_usable, goal.change)

  prove every other in database.checkpoints { other.at != goal.at or other == goal }
  prove every chain: Chain {
    if chains.is_chain(database.pieces, chain.steps, goal.change) {
      chains.uses_only(chain.steps, is_usable)
        == every step in chain.steps { may_use(step.piece, database, findings, space) }
    }
  }
}

// More damage never brings a moment within reach.
pub proof fn reach_only_shrinks(earlier: Member, later: Member) {
  require carries_on(earlier, later)
  claim every moment: Timestamp {
    if later.reaches(moment) { earlier.reaches(moment) }
  }
}

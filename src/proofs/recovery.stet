// Why a moment that was given up stays given up.
part of recovery

// More damage never brings a moment that was given up back within reach.
proof fn stays_latest(earlier: [Member], later: [Member], chosen: Timestamp?, wanted: Timestamp?) {
  require later.size == earlier.size
  require every index, each in later { member.carries_on(earlier[index], each) }
  claim if wanted is some(latest) and is_latest(chosen, earlier, latest) {
    is_latest(chosen, later, latest)
  }

  prove every index in 0..later.size {
    every moment: Timestamp {
      if later[index].reaches(moment) { earlier[index].reaches(moment) }
    }
  } by {
    member.reach_only_shrinks(earlier[index], later[index])
  }
}

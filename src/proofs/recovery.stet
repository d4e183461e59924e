// Why a moment that was given up stays given up.
part of recovery

// More damage never brings a moment that was given up back within reach.
proof fn stays_latest(earlier: [Member], later: [Member], chosen: Timestamp?, target: Timestamp?) {
  require later.size == earlier.size
  require every index, each in later { member.carries_on(earlier[index], each) }
  claim if target is some(latest) and is_latest(chosen, earlier, latest) {
    is_latest(chosen, later, latest)
  }
}

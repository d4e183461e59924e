import system { FakeDisk }
import ./backups { checksum }
import ./history { entry_bytes }
import ./samples { SmallSize }
import ./scratch { Halted }

with Fs, Disk, FileInfo, FileControl = FakeDisk.new()

// A bench that holds "abcd" at change 0.
fn filled_bench(max_history_bytes: Size, spare_count: Size = 0) -> Bench {
  var bench = Bench(io.Folder.open_or_create("scratch"), 10, max_history_bytes, spare_count)
  expect bench.apply(:write(0, "abcd"), 10)
  bench.mark(0)
  bench
}

test "the oldest marks are forgotten first" {
  var bench = filled_bench(2 * (entry_bytes + 1))
  for change in 1..=3 {
    expect bench.apply(:write(change, "?"), 10)
    bench.mark(change)
  }

  expect [0, 1, 2, 3].filter(change => bench.can_rewind_to(change)) == [1, 2, 3]
  bench.rewind_to(1)
  expect bench.checksum() == checksum("a?cd") and not bench.can_rewind_to(2)

  bench.rewind_to(none)
  expect bench.checksum() == checksum("") and not bench.can_rewind_to(1)
}

test "a wanted mark moves to a spare, and stays there until another needs its place" {
  var bench = filled_bench(each(0, entry_bytes + 1), 2)
  for change in 1..=7 {
    bench.want(if change < 4 { [0, 1] } else { [0, 4] })
    expect bench.apply(:write(change % 4, "{change}"), 10)
    bench.mark(change)
  }

  expect [0, 1, 2, 3, 4, 5].filter(change => bench.can_rewind_to(change)) == [0, 4]
  bench.rewind_to(0)
  expect bench.checksum() == checksum("abcd")
  bench.rewind_to(4)
  expect bench.checksum() == checksum("4123")
}

test "a file that's shorter than what was written is the scratch disk's fault" {
  Disk.write_at.answer_next(:done)
  var bench = filled_bench(999)
  expect bench.apply(:write(0, "?"), 10) fails Halted { .. }
}

type Move =
  | write(at: SmallSize, byte: u8)
  | resize(SmallSize)
  | rewind(steps: SmallSize)
  | want(steps: SmallSize)

test "every mark that's kept leads back to the same bytes" (moves: List<Move>) {
  var bench = filled_bench(each(0, 3, 200, 99_999), each(0, 2))
  Fs.free_bytes = 10 * (1 + bench.spare_count()) - 4
  var states: List<List<u8>> = [copy "abcd".bytes]
  for move in moves {
    var state = copy states[states.size - 1]
    match move {
      :write(at, byte) => {
        expect bench.apply(:write(at, [byte; 3]), 10) == (at + 3 <= 10)
        if at + 3 <= 10 {
          state.grow_to(at + 3, 0)
          state[at..at + 3].copy_from([byte; 3])
        }
      }
      :resize(size) => {
        expect bench.apply(:resize(size), 10) == (size <= 10)
        if size <= 10 {
          state.grow_to(size, 0)
          state.truncate(size)
        }
      }
      :rewind(steps) => if Change.of(states.size - 1 - steps) is some(change)
          and bench.can_rewind_to(change) {
        bench.rewind_to(change)
        state = states[change]
      }
      :want(steps) => bench.want([states.size - 1, max(states.size - 1 - steps, 0)])
    }

    expect bench.checksum() == checksum(state)
    bench.mark(states.size)
    expect bench.is_at(states.size)
    states.push(state)
  }
}

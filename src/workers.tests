import random
import system { FakeDisk }
import ./backups { Backups, Harm, back_up }
import ./catalog { Piece }
import ./fake_disk { set_up }
import ./samples { Sketch, fewest_bytes, full, hour, last_change, log }
import ./scratch { Halted }

with Fs, Disk, FileInfo, FileControl = FakeDisk.new()

fn group_of(name: Str, written: [Backups]) -> Group {
  Group { name, databases: written.map(each => each.database) }
}

fn four_databases() -> List<Backups> {
  [
    back_up("a", [(full(0), :miswritten), (full(2), :unharmed), (log(0, 5), :unharmed)]),
    back_up("b", [(full(1), :unharmed), (log(1, 3), :unharmed), (log(3, 5), :flipped)]),
    back_up("c", [(full(5), :missing), (full(5), :unharmed)]),
    back_up("d", [(full(4), :unharmed), (log(4, 5), :unharmed)]),
  ]
}

test "workers that race keep within the space, and find the same in any order" {
  written = four_databases()
  groups = [group_of("first", written[..2]), group_of("second", written[2..])]
  space: Size = each(6, 12)
  folders = set_up(written, space)
  results = simulate(only: [], () => run(groups, folders, Settings { space, worker_count: 3 }))

  expect results.map(group => group.recovery.recovered()) == [hour(3), hour(5)]
  expect results.flat_map(group => group.recovery.members.map(each => each.findings.size))
    == [1, 1, 1, 0]
  expect Fs.open_count() == 2  // Only the two folders are open, so every scratch file is gone.
}

test "a scratch disk that fills stops every worker" {
  written = four_databases()
  folders = set_up(written, 3)
  simulate(only: [], () => {
    expect run([group_of("all", written)], folders, Settings {
      space: 12,
      worker_count: 3,
    }) fails Halted { .. }
  })
}

// Half of the generated pieces are sound, so that long chains survive.
data Drawn { sketch: Sketch, harm: Harm, is_spared: Bool }
type Draws = List<Drawn> where it.size <= 6

// Each database has an early full copy, or most groups would fail at once.
fn outlines_of(draws: Draws) -> List<(Piece, Harm)> {
  [(full(0), Harm.unharmed)]
    + draws.map(each => (each.sketch.piece(), if each.is_spared { :unharmed } else { each.harm }))
}

test "a group gets the latest moment that its sound pieces reach" (
  first: Draws,
  second: Draws,
  hours_back: samples.SmallChange,
) {
  outlines = [outlines_of(first), outlines_of(second)]
  written = [back_up("a", outlines[0]), back_up("b", outlines[1])]
  settings = Settings { space: 9, worker_count: 2, target_time: hour(last_change - hours_back) }

  results = run([group_of("shop", written)], set_up(written, 9), settings)

  var expected = last_change - hours_back
  for_sound =
    outlines.map(list => list.filter(((_, harm)) => harm is :unharmed).map(pair => pair.0))
  while for_sound.any(pieces => fewest_bytes(pieces, expected) is none) { expected -= 1 }
  expect results[0].recovery.recovered() == hour(expected)
}

fn bytes_read() -> Int {
  Disk.read_at_yielding.calls.sum(call => if call.result is :ok(count) { count } else { 0 })
}

test "however many pieces are lost or rotten, the backups are only read a few times" (seed: u64) {
  var rng = random.new(seed), outlines: List<(Piece, Harm)> = [(full(0), :unharmed)]
  harms = Harm.all.filter(harm => harm is not :miswritten)
  for _ in 0..40 {
    piece = Sketch.draw(edit rng).piece()
    is_lost = piece.kind is :full or rng.below(2) == 0
    outlines.push((piece, if is_lost { :missing } else { harms[rng.below(harms.size)] }))
  }

  // A database starts as its name, so this one is much larger than its logs.
  written = back_up("a".repeat(250), outlines)
  _ = run([group_of("shop", [written])], set_up([written], 255), Settings {
    space: 255,
    worker_count: 2,
  })

  expect 2 * 250 <= bytes_read() <= 4 * written.files.sum(file => file.1.size)
}

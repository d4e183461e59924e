import random
import system { FakeDisk }
import ./audit { Status }
import ./backups { Backups, back_up_counter, back_up_states }
import ./catalog { Piece }
import ./fake_disk { set_up }
import ./meddling { MeddledDisk, Meddling }
import ./samples { full, log, partial }
import ./scratch { Halted }
import ./slips { Slip, SlippingDisk }

with Fs, Disk, FileInfo, FileControl = FakeDisk.new()

// Tries both answers, and only adds room to the disk with a yes.
fn spares_or_not() -> Bool {
  is_granted = each(false, true)
  if is_granted { Fs.free_bytes += 2 * 8 }
  is_granted
}

fn status_of_log(contents: Str) -> Status {
  var written = back_up_states("db", 3, "full-1 log-0-3")
  written.rewrite("log-0-3", contents)
  examine(set_up([written], 8), written.database, 8, () => false).statuses[1]
}

const second = "change 2\nwrite 6 1\n2\n"
const third = "change 3\nwrite 6 1\n3\n"

test "a log is damaged where it first goes wrong, even if later changes cover that" {
  expect status_of_log("change 1\n{second}{third}") == :sound
  expect status_of_log("change 1\nchange 2\n{third}") == :damaged(:wrong_result(2))
  expect status_of_log("change 1\n{second}change 3\n") == :damaged(:wrong_result(3))
  expect status_of_log("change 1\nchange 2\n{third}resize 9\n") == :damaged(:wrong_result(2))
  expect status_of_log("change 1\nchange 2\nresize 9\nresize 8\n{third}")
    == :damaged(:outgrows_peak)
}

test "a flaw in the contents comes first, wherever it is" {
  expect status_of_log("change 1\nchange 2\nresize 9\n") == :damaged(:gap(2))
  expect status_of_log("change 1\nchange 2\n{third}?\n") == :damaged(:malformed)
}

test "a log's changes before its first checkpoint aren't applied" {
  expect status_of_log("change 1\nresize 99\n{second}{third}") == :sound
}

// Several pieces start from most checkpoints, and the third in the catalog is miswritten.
fn branching_backups() -> Backups {
  var written = back_up_states("db", 5, "full-1 log-1-3 bad/log-1-3 partial-2-4 log-3-5 b/log-3-5")
  written.rewrite("bad/log-1-3", "{second}{third}resize 2\n")
  written
}

const branching_statuses: List<Status> = [
  :sound,
  :sound,
  :damaged(:wrong_result(3)),
  :sound,
  :sound,
  :sound,
]

test "a piece's mistake is gone before the next is tried, however little can be undone" {
  written = branching_backups()
  folders = set_up([written], 8)
  expect examine(folders, written.database, 8, spares_or_not, each(0, 70, 200, 9999)).statuses
    == branching_statuses
  expect Fs.open_count() == 2  // Only the two folders are open, so the scratch file is gone.
}

test "whichever write the scratch disk gets wrong, an audit blames no sound piece" {
  written = branching_backups()
  folders = set_up([written], 8)
  with Disk = SlippingDisk { slip: each(Slip.all), writes_before: each(0..22) } {
    found = examine(folders, written.database, 8, spares_or_not, each(0, 9999)) catch Halted(_) {
      return
    }

    expect found.statuses == branching_statuses
  }
}

test "a full scratch disk halts an audit" {
  written = branching_backups()
  folders = set_up([written], 7)
  expect examine(folders, written.database, 8, () => false) fails Halted { .. }
}

test "a piece that goes bad on the way to another takes the blame itself" {
  written = back_up_states("db", 2, "full-1 log-1-2")
  folders = set_up([written], 8)
  var progress = Survey(written.database, 8, [none, none]), work = Bench(folders.scratch, 8, 0)
  progress.accept(Step { piece: 0, from: none, to: 1 })
  io.remove("backups/full-1")
  expect try_piece(folders.backups, progress, edit work, Step {
    piece: 1,
    from: 1,
    to: 2,
  }) fails Finding { piece: 0, damage: :unreadable(:missing) }
}

test "whichever piece changes during whichever read, just that one is blamed for it" {
  written = back_up_states("db", 5, "full-1 mirror-1 log-1-3 partial-2-4 log-3-5 b/log-3-5")
  folders = set_up([written], 99)
  (index, change) = (each(0..6), each(Meddling.all))
  piece = written.database.pieces[index]
  backups: Path = "backups"
  path = backups.inside(piece.file) else panic("it's a plain path")
  with Disk = MeddledDisk(change, path, each(1..=8)) {
    found = examine(folders, written.database, 8, spares_or_not, 0)
    has_changed = io.stat(path)?.size != piece.bytes
    expect found.statuses[index]
      == if has_changed { :damaged(change.damage(piece.bytes)) } else { :sound }
    expect found.statuses.count(status => status is :damaged(_)) == if has_changed { 1 } else { 0 }
  }
}

// How often each kind of piece is made, in hours. A partial copy is built on the last midnight
// that's at least `lag` hours back.
data Routine {
  log_every: Few,
  overlap: Overlap,
  has_mirrors: Bool,
  partial_every: Few,
  day: Few,
  lag: Few,
}

type Few = Int where 1 <= it <= 4
type Overlap = Int where 0 <= it <= 3

fn Routine.outlines(self, hours: Int) -> List<Piece> {
  var outlines: List<Piece> = [full(0)]
  for n in 1..=hours {
    if n % @log_every == 0 {
      outlines.grow_by(if @has_mirrors { 2 } else { 1 }, log(max(n - @log_every - @overlap, 0), n))
    }

    if n % @partial_every == 0 { outlines.push(partial(max(n - @lag, 0) / @day * @day, n)) }
  }

  outlines
}

// Nothing can be undone in memory here, as if every change were a large one.
fn reads_to_audit(routine: Routine, hours: Int, seed: u64) -> Int {
  var outlines = routine.outlines(hours), rng = random.new(seed)
  rng.shuffle(edit outlines)
  written = back_up_counter("db-{hours}", outlines)
  folders = set_up([written], 3 * 3)
  before = Disk.read_at_yielding.calls.size
  expect examine(folders, written.database, 3, () => true, 0).statuses
    .all(status => status is :sound)
  Disk.read_at_yielding.calls.size - before
}

test "with room for three copies, twice the hours take about twice the reads" (
  routine: Routine,
  seed: u64,
) {
  expect 2 * reads_to_audit(routine, 72, seed) <= 5 * reads_to_audit(routine, 36, seed)
}

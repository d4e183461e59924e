// A scratch file that can be wound back to the checkpoints that it has lately passed.
//
// Several pieces may start from one checkpoint, and there may be no scratch space for a second copy
// of the database. So what each edit overwrites is kept in memory, up to a limit. If there's space
// for spare copies, a checkpoint that's still wanted moves to one as it drops out of memory.
import io
import ./catalog { Change, before_any_change }
import ./edits { Edit }
import ./scratch { Image }

type Entry = mark(Change) | old_bytes(at: Size, bytes: List<u8>) | old_size(Size)

// About what an entry takes, apart from its bytes.
const entry_bytes = 64

// Marks are free, since there's at most one for each checkpoint. So the latest is always kept.
fn Entry.weight(self) -> Int {
  match self {
    :mark(_) => 0
    :old_bytes(_, bytes) => entry_bytes + bytes.size
    :old_size(_) => entry_bytes
  }
}

const copied_at_once = 256 << 10

// `size` is that of the database at the change that it holds.
type Spare { image: Image, holds: Change? = none, size: Size = 0 }

pub type Bench {
  image: Image,
  pub readonly room: Size,
  max_history_bytes: Size,
  size: Size = 0,
  history: Deque<Entry> = Deque(),  // oldest first
  history_bytes: Int = 0,
  marks: Set<Change> = Set(),  // those in the history
  spares: List<Spare>,
  wanted: List<Change> = [],
}
  claim every method { @room == old @room and @spares.size == old @spares.size }

// Each spare is another file, which may grow to `room`.
pub fn Bench.new(
  folder: io.Folder,
  room: Size,
  max_history_bytes: Size,
  spare_count: Size = 0,
) -> Bench {
  claim if succeeds {
    result.spare_count() == spare_count and Image.new.calls.size == 1 + spare_count
  }

  claim if succeeds { scratch.has_held() }

  var spares = List<Spare>()
  for _ in 0..spare_count { spares.push(Spare { image: Image(folder) }) }
  Bench { image: Image(folder), room, max_history_bytes, spares }
}

pub fn Bench.spare_count(self) -> Size { @spares.size }

// Names the changes that are worth a spare from now on.
pub fn Bench.want(edit self, take changes: List<Change>) { @wanted = changes }

// Returns false, and changes nothing, if the edit would reach past `peak`.
pub fn Bench.apply(edit self, next_edit: Edit, peak: Size) -> Bool {
  require peak <= @room
  claim if succeeds { scratch.has_held() }

  match next_edit {
    :write(at, bytes) if at + bytes.size <= peak => {
      @keep_bytes(at, min(at + bytes.size, @size))
      @set_size(max(at + bytes.size, @size))
    }
    :resize(size) if size <= peak => {
      @keep_bytes(size, @size)
      @set_size(size)
    }
    else => {}
  }

  @image.apply(next_edit, peak)
}

fn Bench.keep_bytes(edit self, start: Size, end: Size) {
  if end - start > @max_history_bytes {
    while not @history.is_empty() { @drop_oldest() }
  } else if start < end {
    @keep(:old_bytes(start, @image.read(start, end - start)))
  }
}

fn Bench.set_size(edit self, size: Size) {
  if size != @size { @keep(:old_size(@size)) }
  @size = size
}

fn Bench.keep(edit self, take entry: Entry) {
  @history_bytes += entry.weight()
  @history.push_back(entry)
  while @history_bytes > @max_history_bytes { @drop_oldest() }
}

fn Bench.drop_oldest(edit self) {
  claim before io.File.write_at(_, at, bytes) { at + bytes.size <= old @room }
  claim before io.File.resize(_, length) { length <= old @room }
  claim if succeeds { scratch.has_held() }

  oldest = @history.pop_front() else panic("there's something to drop")
  @release(oldest)
  if oldest is :mark(change) and @wanted.has(change) and @spare_at(change) is none { @save(change) }
}

fn Bench.spare_at(self, change: Change) -> Size? {
  @spares.find_where(spare => spare.holds == change)
}

// The history began at this change, so undoing all of it in a copy gives that database. The copy
// replaces the earliest that isn't wanted, since a later one may still shorten a rebuild.
fn Bench.save(edit self, change: Change) {
  index = @spares.find_min_by(spare => (@is_wanted(spare), spare.holds else before_any_change))
    else return
  edit spare = @spares[index]
  copy_image(@image, spare.image, @size, @room)
  spare.size = @size
  for at in reverse 0..@history.size { undo(@history[at], spare.image, edit spare.size, @room) }
  spare.holds = change
}

fn Bench.is_wanted(self, spare: Spare) -> Bool {
  spare.holds is some(change) and @wanted.has(change)
}

fn Bench.release(edit self, entry: Entry) {
  @history_bytes -= entry.weight()
  if entry is :mark(change) { @marks.swap_remove(change) }
}

fn Bench.forget(edit self) {
  while @history.pop_front() is some(oldest) { @release(oldest) }
}

// Notes that the database is now at this change, which is later than any that's marked.
pub fn Bench.mark(edit self, change: Change) {
  @marks.add(change)
  @keep(:mark(change))
}

pub fn Bench.is_at(self, change: Change) -> Bool {
  @history.last() is some(:mark(latest)) and latest == change
}

pub fn Bench.can_rewind_to(self, change: Change) -> Bool {
  @marks.has(change) or @spare_at(change) is not none
}

// Goes back to a mark, or with none, to an empty file.
pub fn Bench.rewind_to(edit self, mark: Change?) {
  claim if succeeds { scratch.has_held() }

  change = mark else {
    @forget()
    return undo(:old_size(0), @image, edit @size, @room)
  }

  if not @marks.has(change) and @spare_at(change) is some(index) {
    @forget()
    @size = @spares[index].size
    copy_image(@spares[index].image, @image, @size, @room)
    return @mark(change)
  }

  while not @is_at(change) {
    entry = @history.pop_back() else panic("the mark is in the history")
    @release(entry)
    undo(entry, @image, edit @size, @room)
  }
}

fn undo(entry: Entry, image: Image, edit size: Size, room: Size) {
  match entry {
    :mark(_) => {}
    :old_bytes(at, bytes) => put_back(:write(at, bytes), image, room)
    :old_size(earlier) => {
      size = earlier
      put_back(:resize(earlier), image, room)
    }
  }
}

fn copy_image(source: Image, target: Image, size: Size, room: Size) {
  claim if succeeds { scratch.has_held() }

  put_back(:resize(size), target, room)
  for at in 0..size by copied_at_once {
    scratch.halt_if_canceled()
    put_back(:write(at, source.read(at, min(size - at, copied_at_once))), target, room)
  }
}

fn put_back(next_edit: Edit, image: Image, room: Size) {
  if not image.apply(next_edit, room) { panic("the database has been this large before") }
}

pub fn Bench.checksum(self) -> Text { @image.checksum() }

pub fn Bench.discard(take self) {
  claim if succeeds { Image.discard.calls.size == 1 + (old self).spare_count() }
  claim if succeeds { scratch.has_held() }

  (take @image).discard()
  for spare in take @spares { (take spare.image).discard() }
}

// A scratch file that can be wound back to the checkpoints that it has lately passed.
//
// Several pieces may start from one checkpoint, and there may be no scratch space for a second copy
// of the database. So what each edit overwrites is kept in memory, up to a limit.
import io
import ./catalog { Change }
import ./edits { Edit }
import ./scratch { Image }

type Entry = mark(Change) | old_bytes(at: Size, bytes: List<u8>) | old_size(Size)

// About what an entry takes, apart from its bytes.
const entry_bytes = 64

// Marks are free, since there's at most one for each checkpoint. So the latest is always kept.
fn Entry.weight(self) -> Int {
  match self {
    :mark(_) => 0
    :old_bytes(_, bytes) => entry_bytes + bytes.size
    :old_size(_) => entry_bytes
  }
}

pub type Bench {
  image: Image,
  pub readonly room: Size,
  max_history_bytes: Size,
  size: Size = 0,
  history: Deque<Entry> = Deque(),  // oldest first
  history_bytes: Int = 0,
  marks: Set<Change> = Set(),  // those in the history
}
  claim every method { @room == old @room }

pub fn Bench.new(folder: io.Folder, room: Size, max_history_bytes: Size) -> Bench {
  Bench { image: Image(folder), room, max_history_bytes }
}

// Returns false, and changes nothing, if the edit would reach past `peak`.
pub fn Bench.apply(edit self, change: Edit, peak: Size) -> Bool {
  require peak <= @room

  match change {
    :write(at, bytes) if at + bytes.size <= peak => {
      @keep_bytes(at, min(at + bytes.size, @size))
      @set_size(max(at + bytes.size, @size))
    }
    :resize(size) if size <= peak => {
      @keep_bytes(size, @size)
      @set_size(size)
    }
    else => {}
  }

  @image.apply(change, peak)
}

fn Bench.keep_bytes(edit self, start: Size, end: Size) {
  if end - start > @max_history_bytes {
    @forget()
  } else if start < end {
    @keep(:old_bytes(start, @image.read(start, end - start)))
  }
}

fn Bench.set_size(edit self, size: Size) {
  if size != @size { @keep(:old_size(@size)) }
  @size = size
}

fn Bench.keep(edit self, take entry: Entry) {
  @history_bytes += entry.weight()
  @history.push_back(entry)
  while @history_bytes > @max_history_bytes and @history.pop_front() is some(oldest) {
    @release(oldest)
  }
}

fn Bench.release(edit self, entry: Entry) {
  @history_bytes -= entry.weight()
  if entry is :mark(change) { @marks.swap_remove(change) }
}

fn Bench.forget(edit self) {
  while @history.pop_front() is some(oldest) { @release(oldest) }
}

// Notes that the database is now at this change, which is later than any that's marked.
pub fn Bench.mark(edit self, change: Change) {
  @marks.add(change)
  @keep(:mark(change))
}

pub fn Bench.is_at(self, change: Change) -> Bool {
  @history.last() is some(:mark(latest)) and latest == change
}

pub fn Bench.can_rewind_to(self, change: Change) -> Bool { @marks.has(change) }

// Goes back to a mark, or with none, to an empty file.
pub fn Bench.rewind_to(edit self, mark: Change?) {
  change = mark else {
    @forget()
    return @undo(:old_size(0))
  }

  while not @is_at(change) {
    entry = @history.pop_back() else panic("the mark is in the history")
    @release(entry)
    @undo(entry)
  }
}

fn Bench.undo(edit self, entry: Entry) {
  fits = match entry {
    :mark(_) => true
    :old_bytes(at, bytes) => @image.apply(:write(at, bytes), @room)
    :old_size(size) => {
      @size = size
      @image.apply(:resize(size), @room)
    }
  }

  if not fits { panic("the file has been this large before") }
}

pub fn Bench.checksum(self) -> Text { @image.checksum() }

pub fn Bench.discard(take self) { (take @image).discard() }

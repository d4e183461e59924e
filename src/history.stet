// What a bench's latest edits overwrote, and the checkpoints that it passed on the way.
import ./catalog { Change }
import ./edits { Edit }

pub type Entry = mark(Change) | old_bytes(at: Size, bytes: List<u8>) | old_size(Size)

// About what an entry takes, apart from its bytes.
pub const entry_bytes = 64

// Marks are free, since there's at most one for each checkpoint. So the latest is always kept.
fn Entry.weight(self) -> Int {
  match self {
    :mark(_) => 0
    :old_bytes(_, bytes) => entry_bytes + bytes.size
    :old_size(_) => entry_bytes
  }
}

// The edit that puts back what this entry kept.
pub fn Entry.undoing(self) -> Edit? {
  match self {
    :mark(_) => none
    :old_bytes(at, bytes) => :write(at, bytes)
    :old_size(size) => :resize(size)
  }
}

pub type History {
  pub readonly max_bytes: Size,
  pub readonly entries: Deque<Entry> = Deque(),  // oldest first
  bytes: Int = 0,
  marks: Set<Change> = Set(),  // those among the entries
}

pub fn History.new(max_bytes: Size) -> History { History { max_bytes } }

// This drops nothing, so the caller has to pop the oldest entries while it's overfull.
pub fn History.push(edit self, take entry: Entry) {
  @bytes += entry.weight()
  if entry is :mark(change) { @marks.add(change) }
  @entries.push_back(entry)
}

pub fn History.is_overfull(self) -> Bool { @bytes > @max_bytes }

pub fn History.pop_oldest(edit self) -> Entry? { @release(try @entries.pop_front()) }
pub fn History.pop_newest(edit self) -> Entry? { @release(try @entries.pop_back()) }

fn History.release(edit self, take entry: Entry) -> Entry {
  @bytes -= entry.weight()
  if entry is :mark(change) { @marks.swap_remove(change) }
  entry
}

pub fn History.clear(edit self) { self = History(@max_bytes) }

pub fn History.has_mark(self, change: Change) -> Bool { @marks.has(change) }

pub fn History.ends_at(self, change: Change) -> Bool {
  @entries.last() is some(:mark(latest)) and latest == change
}

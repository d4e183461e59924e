// A scratch file that can be wound back to the checkpoints that it has lately passed.
//
// Several pieces may start from one checkpoint, and there may be no scratch space for a second copy
// of the database. So what each edit overwrites is kept in memory, up to a limit. If there's space
// for spare copies, a checkpoint that's still wanted moves to one as it drops out of memory.
import io
import ./catalog { Change }
import ./edits { Edit }
import ./history { Entry, History }
import ./replica { Replica }
import ./scratch { Image }
import ./spares { Spares }

pub type Bench { current: Replica, history: History, spares: Spares, pub readonly room: Size }
  claim every method {
    @room == old @room and @spares.count() == old @spares.count()
  }

// Each spare is another file, which may grow to `room`.
pub fn Bench.new(
  folder: io.Folder,
  room: Size,
  max_history_bytes: Size,
  spare_count: Size = 0,
) -> Bench {
  claim if succeeds {
    result.spare_count() == spare_count and Image.new.calls.size == 1 + spare_count
  }

  claim if succeeds { scratch.has_held() }

  Bench {
    spares: Spares(folder, spare_count),
    current: Replica(folder),
    history: History(max_history_bytes),
    room,
  }
}

pub fn Bench.spare_count(self) -> Size { @spares.count() }
pub fn Bench.want(edit self, take changes: List<Change>) { @spares.want(changes) }

// Returns false, and changes nothing, if the edit would reach past `peak`.
pub fn Bench.apply(edit self, next_edit: Edit, peak: Size) -> Bool {
  require peak <= @room
  claim if succeeds { scratch.has_held() }

  if not next_edit.fits_in(peak) { return false }

  size = @current.size
  match next_edit {
    :write(at, bytes) => @keep_bytes(at, min(at + bytes.size, size))
    :resize(new_size) => @keep_bytes(new_size, size)
    :begin(_) => {}
  }

  if next_edit.size_after(size) != size { @keep(:old_size(size)) }
  @current.apply(next_edit, peak)
  true
}

fn Bench.keep_bytes(edit self, start: Size, end: Size) {
  if end - start > @history.max_bytes {
    // This edit can't be undone, so nor can any before it.
    while not @history.entries.is_empty() { @drop_oldest() }
  } else if start < end {
    @keep(:old_bytes(start, @current.read(start, end - start)))
  }
}

fn Bench.keep(edit self, take entry: Entry) {
  @history.push(entry)
  while @history.is_overfull() { @drop_oldest() }
}

fn Bench.drop_oldest(edit self) {
  claim before io.File.write_at(_, at, bytes) { at + bytes.size <= old @room }
  claim before io.File.resize(_, length) { length <= old @room }
  claim if succeeds { scratch.has_held() }

  oldest = @history.pop_oldest() else panic("there's something to drop")
  if oldest is :mark(change) { @spares.save_if_wanted(change, @current, @history, @room) }
}

// Notes that the database is now at this change, which is later than any that's marked.
pub fn Bench.mark(edit self, change: Change) { @history.push(:mark(change)) }

pub fn Bench.is_at(self, change: Change) -> Bool { @history.ends_at(change) }

pub fn Bench.can_rewind_to(self, change: Change) -> Bool {
  @history.has_mark(change) or @spares.at(change) is not none
}

// Goes back to a mark, or with none, to an empty file.
pub fn Bench.rewind_to(edit self, mark: Change?) {
  claim if succeeds { scratch.has_held() }

  match mark {
    none => @empty()
    some(change) if @history.has_mark(change) => @undo_to(change)
    some(change) => @load_spare(change)
  }
}

fn Bench.empty(edit self) {
  @history.clear()
  @current.apply(:resize(0), @room)
}

fn Bench.undo_to(edit self, change: Change) {
  while not @is_at(change) {
    entry = @history.pop_newest() else panic("the mark is in the history")
    if entry.undoing() is some(undo) { @current.apply(undo, @room) }
  }
}

fn Bench.load_spare(edit self, change: Change) {
  spare = @spares.at(change) else panic("a spare holds the change")
  @current.copy_from(spare, @room)
  @history.clear()
  @mark(change)
}

pub fn Bench.checksum(self) -> Text { @current.checksum() }

pub fn Bench.discard(take self) {
  claim if succeeds { Image.discard.calls.size == 1 + (old self).spare_count() }
  claim if succeeds { scratch.has_held() }

  (take @current).discard()
  (take @spares).discard()
}

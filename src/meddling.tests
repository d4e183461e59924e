// A disk on which someone changes one file while it's being read.
import io
import system { OpenFile, Stat }
import ./damage { Damage }

pub type Meddling = cut_short | grown | replaced | deleted

// What's wrong afterwards with a file that had this size.
pub fn Meddling.damage(self, size: Size) -> Damage {
  match self {
    :cut_short => :wrong_size(size - 1)
    :grown => :wrong_size(size + 1)
    :replaced => :wrong_size(1)
    :deleted => :unreadable(:missing)
  }
}

fn Meddling.apply(self, path: Path, size: Int) {
  match self {
    :cut_short => io.open_to_write(path).resize(size - 1)
    :grown => io.open_to_write(path).resize(size + 1)
    :replaced => io.save(path, "?")
    :deleted => io.remove(path)
  }
}

pub type MeddledDisk { meddling: Meddling, path: Path, original: Stat, reads_left: Int }

// The change comes straight after that many reads of the file.
pub fn MeddledDisk.new(meddling: Meddling, path: Path, read_count: Int = 1) -> MeddledDisk {
  original = io.stat(path) else panic("the file is there")
  MeddledDisk { meddling, path, original, reads_left: read_count }
}

fn MeddledDisk.count_read(edit self, file: OpenFile) {
  if Disk.stat_file(file) is not :ok(found) or not found.is_same_file(@original) { return }
  @reads_left -= 1
  if @reads_left == 0 {
    @meddling.apply(@path, @original.size) catch e { panic("{e}") }
  }
}

pub MeddledDisk is Disk {
  fn read_at_yielding(
    edit self,
    file: OpenFile,
    at: Int,
    edit into: [u8],
  ) -> Disk.read_at_yielding {
    answer = Disk.read_at_yielding(file, at, edit into)
    @count_read(file)
    answer
  }

  forward open, open_like, open_to_change, open_above, save_target, draft, draft_in_turn, draft_like
  forward create_to_replace, publish, copy_range, read_at, write_at, sync, sync_yielding
  forward resize, reserve, truncate_and_reopen, size, stat_file, lock, is_locked, sync_parent
  forward unlink, keep_open, free_space, close, real_path
}

// A disk that gets one write wrong, and says that it went well.
import system { OpenFile }

pub type Slip = lost | garbled | misplaced
pub data SlippingDisk { slip: Slip, writes_before: Int }

fn SlippingDisk.next_slip(edit self) -> Slip? {
  @writes_before -= 1
  if @writes_before == -1 { @slip } else { none }
}

pub SlippingDisk is Disk {
  fn write_at(edit self, file: OpenFile, at: Int, bytes: [u8]) -> Disk.write_at {
    match @next_slip() {
      none => Disk.write_at(file, at, bytes)
      some(:lost) => :done
      some(:garbled) => Disk.write_at(file, at, bytes.map(byte => ~byte))
      some(:misplaced) => Disk.write_at(file, at + 1, bytes)
    }
  }

  forward open, open_like, open_to_change, open_above, save_target, draft, draft_in_turn, draft_like
  forward create_to_replace, publish, copy_range, read_at, read_at_yielding, sync, sync_yielding
  forward resize, reserve, truncate_and_reopen, size, stat_file, lock, is_locked, sync_parent
  forward unlink, keep_open, free_space, close, real_path
}

// Puts backups on the FakeDisk that a test's own file provides.
import io
import system { FakeDisk }
import ./backups { Backups }
import ./setup { Folders }

with Fs, Disk, FileInfo, FileControl = FakeDisk.new()

pub fn write_backups(written: [Backups]) {
  for (path, contents) in written.flat_map(each => each.files) { Fs.files[path] = contents }
}

pub fn open_folders() -> Folders {
  if not io.exists("backups") { io.make_folders("backups") }
  Folders {
    backups: io.Folder.open_to_read("backups"),
    scratch: io.Folder.open_or_create("scratch"),
  }
}

// Writes the backups, and leaves just `free_bytes` on the disk, so that going over that fails.
pub fn set_up(written: [Backups], free_bytes: Size) -> Folders {
  write_backups(written)
  folders = open_folders()
  Fs.free_bytes = free_bytes
  folders
}

import io
import system { FakeDisk }
import ./backups { back_up }
import ./samples { full, hourly, log }
import ./scratch { Halted }

with Fs, Disk, FileInfo, FileControl = FakeDisk.new()

test "an audit waits for the room of its largest piece that fits" {
  databases = [hourly("a", [full(0, 2), full(1, 6), full(2, 11)]), hourly("b", [full(0, 4)])]
  var queue = Queue([Group { name: "first", databases }, Group { name: "second", databases }], 10)
  expect queue.next() == :run(Job { place: (0, 0), room: 6 })
  expect queue.next() == :run(Job { place: (0, 1), room: 4 })
  expect queue.next() is none
}

// Audits four databases of six bytes with three workers, on a disk with `free_bytes`.
fn audit_four(space: Size, free_bytes: Size) -> List<List<Audit>> {
  written = [
    back_up("a", [(full(0), :miswritten), (full(2), :unharmed), (log(0, 5), :unharmed)]),
    back_up("b", [(full(1), :unharmed), (log(1, 3), :flipped), (log(3, 5), :unharmed)]),
    back_up("c", [(full(5), :missing), (full(5), :unharmed)]),
    back_up("d", [(full(4), :unharmed), (log(4, 5), :unharmed)]),
  ]

  for (path, contents) in written.flat_map(each => each.files) { Fs.files[path] = contents }
  groups = [
    Group { name: "first", databases: written[..3].map(each => each.database) },
    Group { name: "second", databases: [written[3].database] },
  ]

  folders = Folders {
    backups: io.Folder.open_to_read("backups"),
    scratch: io.Folder.open_or_create("scratch"),
  }

  Fs.free_bytes = free_bytes
  simulate(only: [], () => run(groups, folders, Settings { space, worker_count: 3 }))
}

test "audits that race keep within the space, and find the same in any order" {
  space: Size = each(6, 12)
  found = audit_four(space, space).map(group => {
    group.map(each => "{each.database.name}: {each.statuses}").join(" ")
  })

  expect found[0]
    == "a: [damaged(wrong_result(0)), sound, sound] "
      + "b: [sound, damaged(wrong_checksum), untried] "
      + "c: [damaged(unreadable(no such file or folder)), sound]"
  expect found[1] == "d: [sound, sound]"
  expect Fs.open_count() == 0  // Every scratch file is gone, and the helper dropped the folders.
}

test "a scratch disk that fills stops every audit" { expect audit_four(12, 3) fails Halted { .. } }

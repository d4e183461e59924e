import io
import system { FakeDisk }
import ./backups { back_up }
import ./fake_disk { set_up }
import ./samples { full, hourly, log }
import ./scratch { Image }

with Fs, Disk, FileInfo, FileControl = FakeDisk.new()

test "an audit waits for the room of its largest piece that fits" {
  databases = [hourly("a", [full(0, 2), full(1, 6), full(2, 11)]), hourly("b", [full(0, 4)])]
  var queue = Queue([Group { name: "first", databases }, Group { name: "second", databases }], 10)
  expect queue.next() == :run(Job { place: Place { group: 0, member: 0 }, room: 6 })
  expect queue.next() == :run(Job { place: Place { group: 0, member: 1 }, room: 4 })
  expect queue.next() is none
}

// Audits four databases of six bytes with three workers, on a disk with `free_bytes`.
fn audit_four(space: Size, free_bytes: Size) -> List<List<Audit>> {
  written = [
    back_up("a", [(full(0), :miswritten), (full(2), :unharmed), (log(0, 5), :unharmed)]),
    back_up("b", [(full(1), :unharmed), (log(1, 3), :flipped), (log(3, 5), :unharmed)]),
    back_up("c", [(full(5), :missing), (full(5), :unharmed)]),
    back_up("d", [(full(4), :unharmed), (log(4, 5), :unharmed)]),
  ]

  groups = [
    Group { name: "first", databases: written[..3].map(each => each.database) },
    Group { name: "second", databases: [written[3].database] },
  ]

  folders = set_up(written, free_bytes)
  simulate(only: [], () => run(groups, folders, Settings { space, worker_count: 3 }))
}

test "audits that race keep within the space, and find the same in any order" {
  space: Size = each(6, 12)
  found = audit_four(space, space).map(group => {
    group.map(each => "{each.database.name}: {each.statuses}").join(" ")
  })

  expect found[0]
    == "a: [damaged(wrong_result(0)), sound, sound] "
      + "b: [sound, damaged(wrong_checksum), untried] "
      + "c: [damaged(unreadable(no such file or folder)), sound]"
  expect found[1] == "d: [sound, sound]"
  expect Fs.open_count() == 0  // Every scratch file is gone, and the helper dropped the folders.
}

test "a scratch disk that fills stops every audit" { expect audit_four(12, 3) fails Halted { .. } }

test "jobs that race for spares all get them, and never hold more than the space" {
  databases = ["a", "b", "c", "d"].map(name => hourly(name, [full(0, 2)]))
  space: Size = each(5, 6, 8, 12)
  folder = io.Folder.open_or_create("scratch")
  Fs.free_bytes = space
  with Audits = Queue([Group { name: "shop", databases }], space) {
    simulate(only: [], () => cores.each(3, _ => {
      while room_freed.wait_for_item(() => Audits.next()) is :ok(:run(job)) {
        expect reserve_spares(job) == (space >= 6)
        image = Image(folder)
        expect image.apply(:write(0, if space >= 6 { "123456" } else { "12" }), 6)
        scratch.halt_if_canceled()
        image.discard()
        Audits.finish(job.place, Audit {
          database: databases[0],
          statuses: [:sound],
          rebuilt: Set(),
        })

        room_freed.wake_all()
      }
    }))
  }
}

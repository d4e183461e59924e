// The file in the scratch folder that a database is restored into.
import codec
import io
import sha256
import tasks
import ./edits { Edit }

// The drill can't go on, and no piece is to blame.
pub data Halted { message: Text }

pub type Image { file: io.File }

// The file loses its name at once, so its space comes back when it's dropped, however the program
// ends.
pub fn Image.new(folder: io.Folder) -> Image {
  name = "drill-{codec.hex(Random.bytes(8))}"
  file = folder.create_new(name, none, mode: 0x180) catch e { fail scratch_failed(e) }
  folder.remove(name, durable: false) catch e { fail scratch_failed(e) }
  Image { file }
}

// Returns false, and changes nothing, if the edit would reach past `room`.
pub fn Image.apply(self, change: Edit, room: Size) -> Bool {
  claim before io.File.write_at(_, at, bytes) { at + bytes.size <= room }
  claim before io.File.resize(_, size) { size <= room }

  match change {
    :write(at, bytes) if at + bytes.size <= room => {
      @file.write_at(at, bytes) catch e { fail scratch_failed(e) }
    }
    :resize(size) if size <= room => @file.resize(size) catch e { fail scratch_failed(e) }
    else => return false
  }

  true
}

// Reads the whole file back.
pub fn Image.checksum(self) -> Text {
  var hash = sha256.Sha256.new()
  @file.read_with(chunk => {
    halt_if_canceled()
    hash.add(chunk)
  }) catch io.Error(e) {
    fail scratch_failed(e)
  }

  codec.hex(hash.digest())
}

pub fn halt_if_canceled() {
  if not tasks.yield_now() { fail Halted { message: "the restore was canceled" } }
}

fn scratch_failed(error: io.Error) -> Halted {
  Halted { message: "the scratch folder failed: {error.reason}" }
}

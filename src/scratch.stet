// The file in the scratch folder that a database is restored into.
import codec
import io
import sha256
import tasks
import ./catalog { Piece }
import ./edits { Edit }

// The drill can't go on, and no piece is to blame.
pub data Halted { message: Text }

pub type Image { file: io.File }

// No call on a scratch file has failed so far.
pub spec fn has_held() -> Bool {
  Image.new never failed
    and Image.apply never failed
    and Image.read never failed
    and Image.checksum never failed
    and Image.discard never failed
}

// Each scratch file that was made so far is gone again.
pub spec fn is_cleared() -> Bool { Image.discard.calls.size == Image.new.calls.size }

// The file loses its name at once, so its space comes back however the program ends.
pub fn Image.new(folder: io.Folder) -> Image {
  // It only removes the file that it has just created, and changes nothing else.
  claim never uses files except [io.Folder.create_new, io.Folder.remove]
  claim before io.Folder.create_new(inside, _) { identical(inside, folder) }
  claim before io.Folder.remove(inside, removed) {
    identical(inside, folder) and io.Folder.create_new(_, removed) returned _
  }

  name = "drill-{codec.hex(Random.bytes(8))}"
  file = folder.create_new(name, none, mode: 0x180) catch e { fail scratch_failed(e) }
  folder.remove(name, durable: false) catch e { fail scratch_failed(e) }
  Image { file }
}

// Returns false, and changes nothing, if the edit would reach past `room`.
pub fn Image.apply(self, next_edit: Edit, room: Size) -> Bool {
  claim before io.File.write_at(_, at, bytes) { at + bytes.size <= room }
  claim before io.File.resize(_, size) { size <= room }
  claim if succeeds {
    io.File.write_at never failed and io.File.resize never failed
  }

  if not next_edit.fits_in(room) { return false }
  match next_edit {
    :write(at, bytes) => @file.write_at(at, bytes) catch e { fail scratch_failed(e) }
    :resize(size) => @file.resize(size) catch e { fail scratch_failed(e) }
    :begin(_) => {}
  }

  true
}

// Reads back a part that the file should have.
pub fn Image.read(self, at: Size, size: Size) -> List<u8> {
  (@file.read_exact(at, size) catch e { fail scratch_failed(e) }) else fail lost_data()
}

// Reads the whole file back.
pub fn Image.checksum(self) -> Text {
  claim never uses files except [files.read]
  claim if succeeds { io.Reader.fill never failed }
  claim every contents: List<u8> {
    if succeeds and io.holds(@file.name, contents) {
      result == codec.hex_of(sha256.sha256_of(contents))
    }
  }

  var hash = sha256.Sha256.new(), input = @file.reader()
  spec var seen: List<u8> = []
  while (input.fill(1) catch e { fail scratch_failed(e) }) > 0 {
    invariant seen.size == input.position() and hash.has_input(seen)
    invariant every contents: List<u8> {
      if io.holds(@file.name, contents) { seen.is_prefix_of(contents) }
    }

    halt_if_canceled()
    chunk = input.buffered()
    hash.add(chunk)
    spec seen += chunk
    input.skip(chunk.size)
  }

  codec.hex(hash.digest())
}

// Gives the file's space back before it returns. Dropping an Image isn't enough, since the runtime
// then closes the file in the background, by when the next restore may have been given its room.
pub fn Image.discard(take self) {
  claim if succeeds { io.File.resize(_, 0) returned _ and io.File.close returned _ }

  Image { file } = take self
  file.resize(0) catch e { fail scratch_failed(e) }
  file.close() catch e { fail scratch_failed(e) }
}

// Call this before blaming a piece that gave a wrong database. A bad piece gives the same database
// every time, and a full copy gives itself. Anything else is the scratch disk's doing.
pub fn rule_out_disk<E>(
  piece: Piece,
  wrong_sum: Str,
  happens_again: fn() -> Bool fails E | Halted,
) {
  is_confirmed = if piece.kind is :full { wrong_sum == piece.sha256 } else { happens_again() }
  if not is_confirmed { fail lost_data() }
}

pub fn halt_if_canceled() {
  if not tasks.yield_now() { fail Halted { message: "the restore was canceled" } }
}

pub fn lost_data() -> Halted {
  Halted { message: "the scratch folder failed: it didn't give back what was written" }
}

fn scratch_failed(error: io.Error) -> Halted {
  Halted { message: "the scratch folder failed: {error.reason}" }
}

// One of an audit's copies of a database: a scratch file that knows its size.
import io
import ./edits { Edit }
import ./scratch { Image }

const copied_at_once = 256 << 10

pub type Replica { image: Image, pub readonly size: Size = 0 }

pub fn Replica.new(folder: io.Folder) -> Replica { Replica { image: Image(folder) } }

// The caller has to know that the edit fits in `room`.
pub fn Replica.apply(edit self, next_edit: Edit, room: Size) {
  if not @image.apply(next_edit, room) { panic("the edit fits") }
  @size = next_edit.size_after(@size)
}

pub fn Replica.copy_from(edit self, source: Replica, room: Size) {
  claim if succeeds { scratch.has_held() }

  @apply(:resize(source.size), room)
  for at in 0..source.size by copied_at_once {
    scratch.halt_if_canceled()
    @apply(:write(at, source.read(at, min(source.size - at, copied_at_once))), room)
  }
}

pub fn Replica.read(self, at: Size, size: Size) -> List<u8> { @image.read(at, size) }
pub fn Replica.checksum(self) -> Text { @image.checksum() }
pub fn Replica.discard(take self) { (take @image).discard() }

import ./samples { full, log, partial }

// Applies a piece to a database in memory.
fn applied(
  start: Str,
  piece: Piece,
  contents: [u8],
  from: Change = 0,
  to: Change = 3,
  chunk_size: ChunkSize = 99,
) -> Text {
  var image = copy start.bytes, decoder = Decoder(piece, Step { piece: 0, from, to })
  for chunk in contents.chunks(chunk_size) {
    decoder.add(chunk, next_edit => match next_edit {
      :write(at, bytes) => {
        image.grow_to(at + bytes.size, '.')
        image[at..at + bytes.size].copy_from(bytes)
      }
      :resize(size) => {
        image.grow_to(size, '.')
        image.truncate(size)
      }
      :begin(_) => {}
    })
  }

  decoder.finish()
  image.utf8_lossy()
}

type ChunkSize = Int where 1 <= it <= 99

const three_changes = "change 1\nwrite 0 2\nA\n\nchange 2\nchange 3\nresize 3\nwrite 4 1\nC\n"

test "the result doesn't depend on where the chunks end" {
  chunk_size: ChunkSize = each(1..12)
  expect applied("", full(0), "write 1\n", chunk_size: chunk_size) == "write 1\n"
  expect applied("abcd", partial(0, 3), "write 1 2\nXY\nwrite 9 0\n\n", chunk_size: chunk_size)
    == "aXYd"
  expect applied("abcd", log(0, 3), three_changes, chunk_size: chunk_size) == "A\nc.C"
}

test "only the step's part of a log is applied" {
  expect applied("abcd", log(0, 3), three_changes, to: 2) == "A\ncd"
  expect applied("abcd", log(0, 3), three_changes, from: 1) == "abc.C"
}

test "each change of the step is announced before its edits, even if it has none" {
  var decoder = Decoder(log(0, 3), Step { piece: 0, from: 1, to: 3 }), seen = List<Text>()
  for chunk in three_changes.bytes.chunks(each(1..12)) {
    decoder.add(chunk, next_edit => seen.push(match next_edit {
      :write(_, _) => "write"
      :resize(_) => "resize"
      :begin(number) => "{number}"
    }))
  }

  expect seen.join(" ") == "2 3 resize write"
}

test "a gap in a log is damage, even outside the step" {
  expect applied("", log(0, 3), "change 1\nchange 3\n", to: 1) fails Damage.gap(1)
  expect applied("", log(0, 3), "change 2\nchange 3\n") fails Damage.gap(0)
  expect applied("", log(0, 3), "change 1\nchange 1\n") fails Damage.gap(1)
  expect applied("", log(0, 3), "change 1\nchange 2\n") fails Damage.gap(2)
  expect applied("", log(0, 1), "change 1\nchange 2\n") fails Damage.gap(1)
  expect applied("", log(0, 1), "") fails Damage.gap(0)
}

test "data that looks like a change doesn't fill a gap, or make one" {
  chunk_size: ChunkSize = each(1..12)
  data_line = "write 0 8\nchange 2\n"
  expect applied("", log(0, 2), "change 1\n{data_line}", chunk_size: chunk_size) fails Damage.gap(1)
  expect applied("", log(0, 1), "change 1\n{data_line}", chunk_size: chunk_size) == "change 2"
}

test "a malformed piece is damage" {
  expect applied("", log(0, 1), "resize 1\nchange 1\n") fails Damage.malformed
  contents = each(
    "change 1\n",
    "write 0 2\nA",
    "write 0 1\nA",
    "write 0 1\nAB\n",
    "write -1 1\nA\n",
    "write 72057594037927936 1\nA\n",
    "resize 99999999999999999999\n",
    "resize 1",
    "\n",
    "x".repeat(200),
  )

  expect applied("", partial(0, 1), contents) fails Damage.malformed
}

test "no byte of a log can make the decoder panic" (position: u8, byte: u8) {
  var contents = copy three_changes.bytes
  contents[Int(position) % contents.size] = byte
  _ = applied("abcd", log(0, 3), contents) catch _ { "" }
}

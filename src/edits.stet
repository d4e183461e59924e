// Turns a piece's bytes into edits of a database, a chunk at a time. README.md has the format.
part proofs/edits

import ./catalog { Change, Kind, Piece }
import ./chains { Step }
import ./damage { Damage }

// `begin` alters nothing. It says that a log's earlier changes are complete, and this one is next.
pub type Edit = write(at: Size, bytes: [u8]) | resize(Size) | begin(Change)

pub fn Edit.fits_in(self, room: Size) -> Bool {
  match self {
    :write(at, bytes) => at + bytes.size <= room
    :resize(size) => size <= room
    :begin(_) => true
  }
}

// The size that this edit gives a database that has `size` bytes.
pub fn Edit.size_after(self, size: Size) -> Size {
  match self {
    :write(at, bytes) => max(at + bytes.size, size)
    :resize(new_size) => new_size
    :begin(_) => size
  }
}

// The longest line is "write" and two numbers of 17 digits.
const max_line_bytes = 64

// The numbers on a log's `change` lines, in order. What a `write` carries is data, and not lines.
pub spec fn changes_in(log: [u8]) -> [Int] {
  decreases log.size

  (line, after_line) = log.cut('\n')
  rest = after_line else return []
  changes_on(line) + changes_in(skip(rest, payload_of(line)))
}

spec fn changes_on(line: [u8]) -> [Int] {
  if line.parts(' ') is ["change", digits] { [digits.parse_digits(10) else -1] } else { [] }
}

// How many bytes of data follow this line, with the newline that ends them.
spec fn payload_of(line: [u8]) -> Int {
  if line.parts(' ') is ["write", _, length] { (length.parse_digits(10) else 0) + 1 } else { 0 }
}

spec fn skip(bytes: [u8], count: Int) -> [u8] { bytes[min(max(count, 0), bytes.size)..] }

// If the piece is a log, its contents have each of the catalog's changes once, in order, and no
// other.
pub spec fn has_no_gap(piece: Piece, contents: [u8]) -> Bool {
  piece.kind is not :log
    or changes_in(contents) == range_list((piece.after else 0) + 1, piece.through + 1)
}

type Expecting = line | payload(at: Size, left: Size) | payload_end | copy_of_database(at: Size)

pub type Decoder {
  piece: Piece,
  step: Step,
  change: Change?,  // the last change that a log has begun
  expecting: Expecting,
  line: List<u8> = [],
}
  claim not @line.has('\n') and (@expecting is :line or @line.is_empty())
  claim (@expecting is :copy_of_database(_)) == (@piece.kind is :full)
  claim every method { @piece == old @piece }

// The log has no gap from here on, if `rest` is all that's still to come.
pub spec fn Decoder.is_completed_by(self, rest: [u8]) -> Bool {
  @piece.kind is not :log or changes_in(@lines_ahead(rest)) == @changes_due()
}

spec fn Decoder.changes_due(self) -> [Int] {
  range_list((@change else @piece.after else 0) + 1, @piece.through + 1)
}

spec fn Decoder.lines_ahead(self, rest: [u8]) -> [u8] {
  match @expecting {
    :line | :copy_of_database(_) => @line + rest
    :payload(_, left) => skip(rest, left + 1)
    :payload_end => skip(rest, 1)
  }
}

pub spec data Rest { bytes: List<u8> }

// Reading `bytes` took the decoder from `earlier` to `later`, and passed over no gap.
pub spec fn follows(earlier: Decoder, bytes: [u8], later: Decoder) -> Bool {
  opaque
  every rest: Rest {
    if later.is_completed_by(rest.bytes) { earlier.is_completed_by(bytes + rest.bytes) }
  }
}

pub fn Decoder.new(piece: Piece, step: Step) -> Decoder {
  claim result.piece == piece
  claim every contents: Rest {
    result.is_completed_by(contents.bytes) == has_no_gap(piece, contents.bytes)
  }

  Decoder {
    piece,
    step,
    change: none,
    expecting: if piece.kind is :full { :copy_of_database(0) } else { :line },
  }
}

// Passes on the edits that belong to the step. The rest of a log is read too, and checked for gaps.
pub fn Decoder.add<E>(edit self, chunk: [u8], apply: fn(Edit) fails E | Damage) {
  claim if succeeds { follows(old self, chunk, self) }

  var rest = chunk
  proof reads_nothing(self)
  while not rest.is_empty() {
    invariant @piece == old @piece
      and rest.size <= chunk.size
      and rest == chunk[chunk.size - rest.size..]
    invariant follows(old self, chunk[..chunk.size - rest.size], self)

    spec earlier = self
    count = @read_some(rest, apply)
    spec done = chunk.size - rest.size
    proof reads_on(old self, chunk[..done], earlier, rest[..count], self)
    prove chunk[..done] + rest[..count] == chunk[..done + count]
    rest = rest[count..]
  }
}

// Reads up to the end of a line or a payload, and returns how many bytes that took.
fn Decoder.read_some<E>(edit self, bytes: [u8], apply: fn(Edit) fails E | Damage) -> Size {
  claim if succeeds {
    result <= bytes.size and follows(old self, bytes[..result], self)
  }

  match @expecting {
    :copy_of_database(at) => {
      apply(:write(at, bytes))
      @expecting = :copy_of_database(at + bytes.size)
      proof reads_data(old self, bytes, self)
      bytes.size
    }
    :line => {
      (text, after_line) = bytes.cut('\n')
      if @line.size + text.size > max_line_bytes { fail Damage.malformed }
      @line.extend(text)
      proof reads_data(old self, text, self)
      if after_line is none { return text.size }
      spec whole_line = self
      previous = @change
      if @end_line() is some(size) and @is_in_step() { apply(:resize(size)) }
      if @change != previous and @change is some(begun) and @is_in_step() { apply(:begin(begun)) }
      proof reads_on(old self, text, whole_line, ['\n'], self)
      prove text + ['\n'] == bytes[..text.size + 1]
      text.size + 1
    }
    :payload(at, left) => {
      count = min(left, bytes.size)
      if count > 0 and @is_in_step() { apply(:write(at, bytes[..count])) }
      @expecting = if count == left { :payload_end } else { :payload(at + count, left - count) }
      proof reads_data(old self, bytes[..count], self)
      count
    }
    :payload_end => {
      if not bytes.starts_with("\n") { fail Damage.malformed }
      @expecting = :line
      proof reads_data(old self, bytes[..1], self)
      1
    }
  }
}

// Fails if the piece stops in the middle of an edit, or before its last change.
pub fn Decoder.finish(self) {
  claim if succeeds { @is_completed_by([]) }

  if @expecting is :payload(_, _) | :payload_end or not @line.is_empty() { fail Damage.malformed }
  if @piece.kind is :log and @change != @piece.through { fail Damage.gap(@last_change()) }
}

// Acts on a whole line. Returns the new size if it's a resize.
fn Decoder.end_line(edit self) -> Size? {
  proved require @expecting is :line
  claim if succeeds { follows(old self, ['\n'], self) } by { reads_a_newline(old self, self) }

  line = replace(edit @line, [])
  words = line.split(' ').list()
  if words is ["change", digits] {
    @begin_change(parse_number(digits))
    return none
  }

  if @piece.kind is :log and @change is none { fail Damage.malformed }
  match words {
    ["resize", size] => parse_size(size)
    ["write", offset, length] => {
      at = parse_size(offset)
      left = parse_size(length)
      if Size.of(at + left) is none { fail Damage.malformed }
      @expecting = :payload(at, left)
      none
    }
    else => fail Damage.malformed
  }
}

fn Decoder.begin_change(edit self, number: Change) {
  if @piece.kind is not :log { fail Damage.malformed }
  last = @last_change()
  if number - 1 != last or number > @piece.through { fail Damage.gap(last) }
  @change = number
}

fn Decoder.last_change(self) -> Change {
  @change else @piece.after else panic("a log says which change it comes after")
}

fn Decoder.is_in_step(self) -> Bool {
  change = @change else return true  // Only a log has changes to leave out.
  @step.from is some(from) and from < change <= @step.to
}

fn parse_number(digits: [u8]) -> Change {
  Change.of(digits.parse_digits(10) else fail Damage.malformed) else fail Damage.malformed
}

fn parse_size(digits: [u8]) -> Size { Size.of(parse_number(digits)) else fail Damage.malformed }

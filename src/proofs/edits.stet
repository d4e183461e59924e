// Why nothing that the decoder reads can hide a gap.
part of edits

pub proof fn reads_nothing(decoder: Decoder) { claim follows(decoder, [], decoder) }

pub proof fn reads_on(first: Decoder, bytes: [u8], second: Decoder, more: [u8], third: Decoder) {
  require follows(first, bytes, second), follows(second, more, third)
  claim follows(first, bytes + more, third)
}

pub proof fn looks_back(earlier: Decoder, bytes: [u8], later: Decoder, rest: Rest) {
  require follows(earlier, bytes, later)
  claim if later.is_completed_by(rest.bytes) { earlier.is_completed_by(bytes + rest.bytes) }
}

// These bytes end no line, so the same lines are still ahead.
proof fn reads_data(earlier: Decoder, bytes: [u8], later: Decoder) {
  require later.piece == earlier.piece and later.change == earlier.change
  require match earlier.expecting {
    :copy_of_database(_) => true
    :line => later.expecting is :line and later.line == earlier.line + bytes
    :payload(_, left) => later.expecting is :payload(_, still) and still == left - bytes.size
      or later.expecting is :payload_end and left == bytes.size
    :payload_end => later.expecting is :line and later.line.is_empty() and bytes.size == 1
  }

  claim follows(earlier, bytes, later)
}

spec fn Decoder.payload_left(self) -> Int {
  if @expecting is :payload(_, left) { left + 1 } else { 0 }
}

// The line's change, if it has one, is the next that was due.
proof fn reads_a_newline(earlier: Decoder, later: Decoder) {
  require earlier.expecting is :line and later.expecting is :line | :payload(_, _)
  require later.piece == earlier.piece and later.line.is_empty()
  require later.payload_left() == payload_of(earlier.line)
  require earlier.piece.kind is not :log
    or earlier.changes_due() == changes_on(earlier.line) + later.changes_due()
  claim follows(earlier, ['\n'], later)
}

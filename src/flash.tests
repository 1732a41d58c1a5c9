import ./helpers { image_of }

const now = Moment.epoch()

// A flash of "abcdef" that has been sent "ab".
fn begun() -> Flash {
  var flash = Flash(image_of("abcdef"), now)
  flash.add(Chunk { number: 0, offset: 0, bytes: "ab" }, now)
  flash
}

test "a chunk that repeats, overlaps or leaves a gap is refused" {
  var flash = begun()
  (number, offset) = each((0, 0), (1, 1), (1, 3), (0, 2), (2, 2), (-1, -1), (1, Int.max_value()))
  expect flash.add(Chunk { number, offset, bytes: "cd" }, now + 1s) fails :out_of_order(1, 2)
  expect flash == begun()
}

test "a chunk may reach the declared size, but not pass it or be empty" {
  var flash = begun()
  expect flash.add(Chunk { number: 1, offset: 2, bytes: "cdefg" }, now) fails :past_end
  expect flash.add(Chunk { number: 1, offset: 2, bytes: "" }, now) fails :empty
  expect not flash.is_complete()
  flash.add(Chunk { number: 1, offset: 2, bytes: "cdef" }, now)
  expect flash.is_complete()
  expect flash.add(Chunk { number: 2, offset: 6, bytes: "g" }, now) fails :past_end
}

test "the checksum is SHA-256" {
  var flash = begun()
  flash.add(Chunk { number: 1, offset: 2, bytes: "c" }, now)
  expect "{flash.checksum()}" == "ba7816bf8f01cfea414140de5dae2223b00361a396177a9cb410ff61f20015ad"
}

test "the checksum doesn't depend on how the image is cut" (seed: List<u8>, cut: u8) {
  bytes = concat([seed, "firmware".repeat(20), seed])
  var flash = Flash(image_of(bytes), now)
  for piece in bytes.chunks(Int(cut) + 1) {
    expect not flash.is_complete()
    flash.add(Chunk { number: flash.chunks, offset: flash.received, bytes: piece }, now)
  }

  expect flash.is_complete() and flash.checksum() == flash.image.sha256
}

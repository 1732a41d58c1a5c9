// One transfer of an image, a chunk at a time. The bytes are hashed as they arrive, and not kept.
//
// To continue a flash that a detach cut off is to start a new one, its continuation, with the same
// bytes. The word is used for nothing else.
import sha256 { Sha256, sha256_of }
import server/store
import ./image { Checksum, Image }

// Chunks are numbered from 0, and `offset` is the position of this one's first byte in the image.
pub data Chunk { number: Int, offset: Int, bytes: [u8] }

pub type ChunkRefusal = out_of_order(next_chunk: Size, next_offset: Size) | empty | past_end

pub type Flash {
  pub readonly image: Image,
  pub readonly started: Moment,
  pub readonly chunks: Size,    // how many have been accepted
  pub readonly received: Size,  // how many bytes those held
  // When the latest was accepted. It's none until this flash takes one itself, and in rows from
  // before this field.
  pub readonly last_chunk: Moment? = none,
  saved_hash: [u8; 106],
}
  claim @chunks <= @received <= @image.size

pub Flash is store.Row

// True if the chunks that have been accepted, joined in order, are exactly `bytes`.
pub spec fn Flash.has_received(self, bytes: [u8]) -> Bool {
  @received == bytes.size
    and any hash: Sha256 { hash.has_input(bytes) and hash.is_saved_in(@saved_hash) }
}

pub fn Flash.new(image: Image, now: Moment) -> Flash {
  claim result.image == image and result.started == now
  claim result.chunks == 0 and result.last_chunk is none and result.has_received([])

  Flash { image, started: now, chunks: 0, received: 0, saved_hash: Sha256.new().save_state() }
}

// A new flash of the same image, which begins with the chunks that this one has accepted.
pub fn Flash.continuation(self, now: Moment) -> Flash {
  claim result.is_continuation_of(self, now)

  Flash { ..self, started: now, last_chunk: none }
}

// True if this flash started at `now`, with just the chunks and the bytes that `earlier` had.
pub spec fn Flash.is_continuation_of(self, earlier: Flash, now: Moment) -> Bool {
  @image == earlier.image
    and @started == now
    and @chunks == earlier.chunks
    and @received == earlier.received
    and @last_chunk is none
    and every bytes: [u8] { @has_received(bytes) == earlier.has_received(bytes) }
}

// True if this chunk is the next one, starts where the last one ended, and fits in the image.
pub spec fn Flash.is_next_chunk(self, chunk: Chunk) -> Bool {
  chunk.number == @chunks
    and chunk.offset == @received
    and chunk.offset < chunk.offset + chunk.bytes.size <= @image.size
}

// True if this is the same flash as `earlier`, and has accepted `chunk` too, at `now`.
pub spec fn Flash.follows(self, earlier: Flash, chunk: Chunk, now: Moment) -> Bool {
  @image == earlier.image
    and @started == earlier.started
    and @chunks == chunk.number + 1
    and @received == chunk.offset + chunk.bytes.size
    and @last_chunk == some(now)
}

pub fn Flash.add(edit self, chunk: Chunk, now: Moment) {
  claim succeeds == (old self).is_next_chunk(chunk)
  claim if fails { identical(self, old self) }
  claim if succeeds { @follows(old self, chunk, now) }

  // No byte is skipped, repeated or reordered on its way to the checksum.
  claim every earlier: [u8] {
    if succeeds and (old self).has_received(earlier) { @has_received(earlier + chunk.bytes) }
  }

  if chunk.number != @chunks or chunk.offset != @received {
    fail ChunkRefusal.out_of_order(next_chunk: @chunks, next_offset: @received)
  }

  if chunk.bytes.is_empty() { fail ChunkRefusal.empty }
  if chunk.bytes.size > @image.size - @received { fail ChunkRefusal.past_end }

  var hash = @hash()
  spec earlier_hash = hash
  hash.add(chunk.bytes)

  // The prover can do without this step, but it shows why hashing in pieces hashes the whole.
  prove every earlier: [u8] {
    if @has_received(earlier) { hash.has_input(earlier + chunk.bytes) }
  } by {
    hash.add_appends_input(earlier_hash, earlier, chunk.bytes)
  }

  @saved_hash = hash.save_state()
  @received += chunk.bytes.size
  @chunks += 1
  @last_chunk = now
}

pub fn Flash.is_complete(self) -> Bool { @received == @image.size }

// True if the two flashes have got equally far through one image, with the same bytes.
pub fn Flash.has_same_progress(self, other: Flash) -> Bool {
  claim every bytes: [u8] {
    if result { @has_received(bytes) == other.has_received(bytes) }
  }

  @image == other.image
    and @chunks == other.chunks
    and @received == other.received
    and @saved_hash == other.saved_hash
}

pub fn Flash.matches_checksum(self) -> Bool {
  claim every bytes: [u8] {
    if @has_received(bytes) { result == @image.sha256.is_of(bytes) }
  }

  @checksum() == @image.sha256
}

// The checksum of what has arrived so far.
fn Flash.checksum(self) -> Checksum {
  claim every bytes: [u8] {
    if @has_received(bytes) { result.bytes == sha256_of(bytes) }
  }

  Checksum { bytes: @hash().digest() }
}

fn Flash.hash(self) -> Sha256 {
  claim every bytes: [u8] {
    if @has_received(bytes) { result.has_input(bytes) }
  }

  Sha256.restore_state(@saved_hash) else panic("only save_state writes saved_hash")
}

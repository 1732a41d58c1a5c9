// What a technician declares about a firmware image before sending it.
import codec
import json { Json }
import sha256 { sha256_of }

// A version such as 1.10.0. Versions are compared by their numbers, so that comes after 1.9.0.
pub data Version { major: u32, minor: u32, patch: u32 }
pub Version is Ordered

// The order comes from that of the fields, so this notices if they're rearranged.
pub proof fn versions_are_ordered_by_number(a: Version, b: Version) {
  claim (a < b) == ((a.major, a.minor, a.patch) < (b.major, b.minor, b.patch))
}

pub Version is Shown {
  fn text(self) -> Text { "{@major}.{@minor}.{@patch}" }
}

pub Version is FromText {
  misfit = "must be three numbers, as in 1.4.0"

  fn read(text: Str) -> Version? {
    [major, minor, patch] = text.split('.').list() else return none
    Version {
      major: try read_part(major),
      minor: try read_part(minor),
      patch: try read_part(patch),
    }
  }
}

fn read_part(digits: Str) -> u32? { u32.of(try digits.to_u64()) }

// A SHA-256 digest, which is written in hex.
pub data Checksum { bytes: [u8; 32] }

pub spec fn Checksum.is_of(self, bytes: [u8]) -> Bool {
  opaque  // Proofs that only pass this fact along are much quicker if they can't look inside it.
  sha256_of(bytes) == @bytes
}

pub Checksum is Shown {
  fn text(self) -> Text { codec.hex(@bytes) }
}

pub Checksum is FromText {
  misfit = "must be 64 hex digits"

  fn read(text: Str) -> Checksum? {
    decoded = try codec.from_hex(text)
    if decoded.size != 32 { return none }
    var bytes: [u8; 32] = [0; 32]
    for at, byte in decoded { bytes[at] = byte }
    Checksum { bytes }
  }
}

pub type ImageSize = Size where 1 <= it

// client.sh writes these fields in this order, and expects just the same text back in a reply.
pub data Image { version: Version, size: ImageSize, sha256: Checksum }
pub Image is Json

// What several test files share.
import sha256
import ./image { Checksum, Image, Version }

// An honest description of `bytes`, as version `major`.0.0.
pub fn image_of(bytes: [u8], major: u32 = 1) -> Image {
  Image {
    version: Version { major, minor: 0, patch: 0 },
    size: bytes.size,
    sha256: Checksum { bytes: sha256.sha256(bytes) },
  }
}

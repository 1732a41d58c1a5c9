// What several test files share.
import sha256
import ./image { Checksum, Image, Version }

// An honest description of `bytes`.
pub fn image_of(bytes: [u8], version: Str = "1.0.0") -> Image {
  Image {
    version: Version.read(version) else panic("not a version"),
    size: bytes.size,
    sha256: Checksum { bytes: sha256.sha256(bytes) },
  }
}

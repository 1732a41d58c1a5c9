fn version(text: Str) -> Version { Version.read(text) else panic("not a version") }

test "versions are ordered by their numbers" {
  expect version("1.9.0") < version("1.10.0")
  expect version("1.99.99") < version("2.0.0")
  expect version("1.2.3") < version("1.2.4")
  expect version("1.02.3") == version("1.2.3")
}

test "a version is exactly three numbers" {
  text = each("", "1", "1.2", "1.2.3.4", "1..3", "v1.2.3", "1.2.-3", "1.2.+3", "1.2.4294967296")
  expect Version.read(text) is none
}

test "a checksum is exactly 64 hex digits, in either case" {
  expect Checksum.read("aB".repeat(32)) == Checksum { bytes: [0xab; 32] }
  expect Checksum.read(each("", "a".repeat(62), "a".repeat(63), "a".repeat(66), "g".repeat(64)))
    is none
}

test "what's printed reads back" (image: Image) {
  expect Version.read("{image.version}") == image.version
  expect Checksum.read("{image.sha256}") == image.sha256
}

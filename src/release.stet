// The images that have been published for each model.
import server/store
import ./device { Name }
import ./image { Checksum, Image, ImageSize, Version }

// The rest of its image is the version, which is in its key.
pub data Release { size: ImageSize, sha256: Checksum, published: Moment, withdrawn: Moment? = none }

pub type Releases = store.Table<(Name, Version), Release>  // by model and version

pub fn Release.image(self, version: Version) -> Image {
  Image { version, size: @size, sha256: @sha256 }
}

pub fn highest_first(releases: Releases, model: Name) -> List<(Version, Release)> {
  releases.all().under(model).reversed().map(row => (row.key().1, row.value()))
}

// The version of the model's highest release that isn't withdrawn.
pub fn target_of(releases: Releases, model: Name) -> Version? {
  for row in releases.all().under(model).reversed() {
    if row.value().withdrawn is none { return row.key().1 }
  }

  none
}

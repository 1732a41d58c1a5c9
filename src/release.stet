// The images that have been published for each model.
import server/store
import ./device { Name }
import ./image { Checksum, Image, ImageSize, Version }

// The rest of its image is the version, which is in its key.
pub data Release { size: ImageSize, sha256: Checksum, published: Moment, withdrawn: Moment? = none }

pub type Releases = store.Table<(Name, Version), Release>  // by model and version

pub type ReleaseRefusal = not_released | withdrawn

pub fn Release.image(self, version: Version) -> Image {
  Image { version, size: @size, sha256: @sha256 }
}

pub fn has_releases(releases: Releases, model: Name) -> Bool { releases.count_under(model) > 0 }

// The model's release that has this image's version, size and checksum.
pub fn release_of(releases: Releases, model: Name, image: Image) -> Release? {
  release = try releases.get((model, image.version))
  if release.image(image.version) == image { release } else { none }
}

// Fails unless a device of this model may start a flash of this image.
pub fn check_flashable(releases: Releases, model: Name, image: Image) {
  if not has_releases(releases, model) { return }
  release = release_of(releases, model, image) else fail ReleaseRefusal.not_released
  if release.withdrawn is not none { fail ReleaseRefusal.withdrawn }
}

pub fn highest_first(releases: Releases, model: Name) -> List<(Version, Release)> {
  releases.all().under(model).reversed().map(row => (row.key().1, row.value()))
}

// The version of the model's highest release that isn't withdrawn.
pub fn target_of(releases: Releases, model: Name) -> Version? {
  for row in releases.all().under(model).reversed() {
    if row.value().withdrawn is none { return row.key().1 }
  }

  none
}

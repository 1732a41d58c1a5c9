// The images that have been published for each model.
import server/store
import ./device { Name }
import ./image { Checksum, Image, ImageSize, Version }

// The rest of its image is the version, which is in its key.
pub data Release { size: ImageSize, sha256: Checksum, published: Moment, withdrawn: Moment? = none }

pub type Releases = store.Table<(Name, Version), Release>  // by model and version

// A publication can get the first of these, and a start or a continue the others.
pub type ReleaseRefusal = version_taken | not_released | withdrawn

pub fn Release.image(self, version: Version) -> Image {
  Image { version, size: @size, sha256: @sha256 }
}

pub fn has_releases(releases: Releases, model: Name) -> Bool {
  claim result == any version: Version { releases.row((model, version)) is not none }

  releases.count_under(model) > 0
}

// True if the model has a release with this image's version, size and checksum.
pub spec fn is_released(releases: Releases, model: Name, image: Image) -> Bool {
  releases.row((model, image.version)) is some(release)
    and release.size == image.size
    and release.sha256 == image.sha256
}

// True if the model has a release with this version, which isn't withdrawn.
pub spec fn is_offered(releases: Releases, model: Name, version: Version) -> Bool {
  releases.row((model, version)) is some(release) and release.withdrawn is none
}

// True if `target` is the highest version that the model offers, or none if it offers none.
pub spec fn is_target(target: Version?, releases: Releases, model: Name) -> Bool {
  (if target is some(version) { is_offered(releases, model, version) }) and every other: Version {
    if is_offered(releases, model, other) { target is some(version) and version >= other }
  }
}

// The model's release that has this image's version, size and checksum.
pub fn release_of(releases: Releases, model: Name, image: Image) -> Release? {
  release = try releases.get((model, image.version))
  if release.image(image.version) == image { release } else { none }
}

// Fails unless a device of this model may start a flash of this image.
pub fn check_flashable(releases: Releases, model: Name, image: Image) {
  claim succeeds
    == (not has_releases(releases, model)
      or (is_released(releases, model, image) and is_offered(releases, model, image.version)))

  if not has_releases(releases, model) { return }
  release = release_of(releases, model, image) else fail ReleaseRefusal.not_released
  if release.withdrawn is not none { fail ReleaseRefusal.withdrawn }
}

pub fn highest_first(releases: Releases, model: Name) -> List<(Version, Release)> {
  releases.all().under(model).reversed().map(row => (row.key().1, row.value()))
}

// The version of the model's highest release that isn't withdrawn.
pub fn target_of(releases: Releases, model: Name) -> Version? {
  claim is_target(result, releases, model)

  for row in releases.all().under(model).reversed() {
    if row.value().withdrawn is none { return row.key().1 }
  }

  none
}

// Laws about several calls. This file is only here for its proofs.

import ./xattr { File, Volume }

// Returns what an attribute reads as before and after a set that's refused, or none if the set
// works. The attribute may be any file's, including the one that was being replaced.
pub fn read_around_refused_set(
  edit volume: Volume,
  changed: (File, Str),
  value: [u8],
  watched: (File, Str),
) -> (List<u8>?, List<u8>?)? {
  claim if succeeds and result is some((before, after)) { after == before }
  claim fails == not (old volume).has_file(watched.0)

  before = volume.get(watched.0, watched.1)
  volume.set(changed.0, changed.1, value) catch _ {
    return (before, volume.get(watched.0, watched.1))
  }

  none
}

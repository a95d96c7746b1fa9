// Laws about several calls. This file is only here for its proofs.

import ./storage/labels
import ./storage/layout
import ./storage/seal
import ./xattr { File, FileNumber, Problem, Volume, number_of }

// A call that changes one of a volume's files.
pub type Call = set(Text, List<u8>) | remove(Text) | delete_file | create_file

// Returns what an attribute reads as before and after a set that's refused, or none if the set
// works. The attribute may be any file's, including the one that was being replaced.
pub fn read_around_refused_set(
  edit volume: Volume,
  changed: (File, Str),
  value: [u8],
  watched: (File, Str),
) -> (List<u8>?, List<u8>?)? {
  claim if succeeds and result is some((before, after)) { after == before }
  claim fails == not (old volume).has_file(watched.0)

  before = volume.get(watched.0, watched.1)
  volume.set(changed.0, changed.1, value) catch _ {
    return (before, volume.get(watched.0, watched.1))
  }

  none
}

// A value that was set reads back, wherever it's kept.
pub fn read_after_set(edit volume: Volume, file: File, name: Str, value: [u8]) -> List<u8>? {
  claim if succeeds { result == value }

  volume.set(file, name, value)
  volume.get(file, name)
}

pub fn is_gone_after_remove(edit volume: Volume, file: File, name: Str) -> Bool {
  claim if succeeds { result }

  volume.remove(file, name)
  volume.get(file, name) is none
}

// Changing one file never changes another's attribute, whether or not the change works.
pub fn read_around_call_on_another(
  edit volume: Volume,
  changed: File,
  call: Call,
  watched: (File, Str),
) -> (List<u8>?, List<u8>?) {
  require changed != watched.0
  claim if succeeds { result.1 == result.0 }
  claim fails == not (old volume).has_file(watched.0)

  before = volume.get(watched.0, watched.1)
  make(edit volume, changed, call) catch _ {}
  (before, volume.get(watched.0, watched.1))
}

// Returns what an attribute reads as before and after a name is removed from all files, and whether
// that worked. Only that name can change, and then it's gone. A handle never stops working.
pub fn read_around_remove_from_all(
  edit volume: Volume,
  name: Str,
  watched: (File, Str),
) -> (List<u8>?, List<u8>?, Bool) {
  claim if succeeds and result is (before, after, has_worked) {
    after == if has_worked and watched.1 == name { none } else { before }
  }

  claim fails == not (old volume).has_file(watched.0)

  before = volume.get(watched.0, watched.1)
  has_worked = remove_from_all(edit volume, name) is not none
  (before, volume.get(watched.0, watched.1), has_worked)
}

// No call brings back a deleted file, not even one that reuses its record.
pub fn call_after_deletion(edit volume: Volume, changed: File, call: Call) {
  claim every file: File {
    if (old volume).has_file(file) { volume.has_had(file) }
  }

  claim every file: File {
    if (old volume).has_had(file) and not (old volume).has_file(file) {
      volume.has_had(file) and not volume.has_file(file)
    }
  }

  make(edit volume, changed, call)
}

// A number that has been given out never comes to mean another file. It finds the same one until
// that's deleted, and none from then on.
pub fn find_around_call(
  edit volume: Volume,
  changed: File,
  call: Call,
  number: FileNumber,
) -> (File?, File?) {
  claim volume.last_number() >= (old volume).last_number()
  claim if number <= (old volume).last_number() {
    result.1 == if call is :delete_file and result.0 == changed { none } else { result.0 }
  }

  before = volume.find_file(number)
  make(edit volume, changed, call) catch _ {}
  (before, volume.find_file(number))
}

// The same attributes give the same block bytes, however each of the two volumes came by them.
pub proof fn same_attributes_give_the_same_block(a: Volume, in_a: File, b: Volume, in_b: File) {
  require a.has_file(in_a), b.has_file(in_b), a.room() == b.room()
  require every name: Text { a.value(in_a, name) == b.value(in_b, name) }
  claim a.attribute_block(in_a) == b.attribute_block(in_b)
  claim every name: Text { a.place_of(in_a, name) == b.place_of(in_b, name) }

  labels.the_values_decide_the_list(a.labels(in_a), b.labels(in_b))
}

// A file that's full can always be made less so, as far as its own entries go.
pub proof fn shrinking_is_never_too_many(volume: Volume, file: File, name: Str, value: [u8]?) {
  require if value is some(bytes) {
    volume.value(file, name) is some(was) and bytes.size <= was.size
  }

  claim volume.refusal(file, name, value) != :too_many_attributes

  if volume.has_file(file) {
    layout.fewer_bytes_still_fit(volume.labels(file), volume.room(), name, value)
  }
}

// Any number of files with the same labels take as many blocks as one does.
pub proof fn same_labels_take_the_space_of_one(volume: Volume, one: File) {
  require volume.has_file(one)
  require every file: File {
    if volume.has_file(file) { volume.labels(file) == volume.labels(one) }
  }

  claim volume.used_blocks() == volume.blocks_for([volume.labels(one)])

  xattr.one_file_needs_it_all(volume, one)
}

// No block outlives its last user.
pub proof fn no_labels_take_no_blocks(volume: Volume, any_file: File) {
  require every file: File { volume.labels(file).size == 0 }
  claim volume.used_blocks() == 0

  xattr.one_file_needs_it_all(volume, any_file)
}

// Whatever is saved opens, as an equivalent volume. The next five laws say what that's worth.
pub proof fn what_is_saved_opens(volume: Volume) {
  claim Volume.open(volume.save()).is_equivalent_to(volume)
}

// Equivalent volumes give the same answer to every call that only reads.
pub proof fn equivalent_volumes_read_the_same(a: Volume, b: Volume, number: FileNumber, name: Str) {
  require a.is_equivalent_to(b)
  claim a.used_blocks() == b.used_blocks() and a.free_blocks() == b.free_blocks()
  claim a.file_count() == b.file_count()
  claim a.list_files().map(file => number_of(file)) == b.list_files().map(file => number_of(file))
  claim (a.find_file(number) is none) == (b.find_file(number) is none)
  claim if a.find_file(number) is some(in_a) and b.find_file(number) is some(in_b) {
    a.names(in_a) == b.names(in_b)
      and a.get(in_a, name) == b.get(in_b, name)
      and a.place_of(in_a, name) == b.place_of(in_b, name)
      and a.attribute_block(in_a) == b.attribute_block(in_b)
  }

  xattr.counts_are_the_same(a, b)
}

// They give a new file the same number, and stay equivalent.
pub fn create_on_both(edit a: Volume, edit b: Volume) -> (File, File) {
  proved require a.is_equivalent_to(b)
  claim number_of(result.0) == number_of(result.1) and a.is_equivalent_to(b)

  (in_a, in_b) = (a.create_file(), b.create_file())

  // On each, only the new number has changed.
  proof xattr.one_number_changes(a, in_a, old a)
  proof xattr.one_number_changes(b, in_b, old b)
  (in_a, in_b)
}

// They stay equivalent when the same file is deleted from each.
pub fn delete_on_both(edit a: Volume, in_a: File, edit b: Volume, in_b: File) {
  proved require are_twins(a, in_a, b, in_b)
  claim succeeds and a.is_equivalent_to(b)

  a.delete_file(in_a)
  b.delete_file(in_b)
}

// A set or a remove is refused on both for the same reason, or on neither, and they stay
// equivalent.
pub fn change_on_both(
  edit a: Volume,
  in_a: File,
  edit b: Volume,
  in_b: File,
  name: Str,
  value: [u8]?,
) -> (Problem?, Problem?) {
  proved require are_twins(a, in_a, b, in_b)
  claim result.0 == result.1 and a.is_equivalent_to(b)

  proof xattr.refusals_are_the_same(a, in_a, b, in_b, name, value)
  refusals = (change(edit a, in_a, name, value), change(edit b, in_b, name, value))
  proof labels.the_values_decide_the_list(a.labels(in_a), b.labels(in_b))
  refusals
}

// Removing a name from all files gives the same count on both, or is refused on both, and they stay
// equivalent.
pub fn remove_from_all_on_both(edit a: Volume, edit b: Volume, name: Str) -> (Size?, Size?) {
  proved require a.is_equivalent_to(b)
  claim result.0 == result.1 and a.is_equivalent_to(b)

  proof xattr.removals_are_the_same(a, b, name)
  counts = (remove_from_all(edit a, name), remove_from_all(edit b, name))
  proof if counts.0 is not none { xattr.a_removal_keeps_equivalence(a, old a, b, old b, name) }
  counts
}

// Order and history leave no trace in an image.
pub proof fn equivalent_volumes_have_one_image(a: Volume, b: Volume) {
  require a.is_equivalent_to(b)
  claim a.save() == b.save()

  xattr.equivalence_is_the_same_snapshot(a, b)

  // The snapshot decides the body, and the body decides its seal.
  if a.save() returns first and b.save() returns second {
    seal.a_body_has_one_seal(first, second, a.snapshot().outline().bytes())
  }
}

// Any bytes that open are saved as the same bytes.
pub proof fn what_opens_saves_the_same(bytes: [u8]) {
  claim if Volume.open(bytes) returns volume { volume.save() == bytes }
}

// What's shared is saved once, and free blocks aren't saved.
pub proof fn an_image_is_small(volume: Volume) {
  spec (record_size, block_size) = (volume.room().record + 14, volume.room().block + 2)
  claim volume.save().size
    <= 56 + volume.file_count() * record_size + volume.used_blocks() * (block_size + 9)

  if volume.save() returns bytes { xattr.the_size_of_an_image(volume, bytes) }
}

// An image with one byte changed, or with bytes missing or added at its end, is refused.
pub proof fn a_damaged_image_is_refused(volume: Volume, bytes: [u8]) {
  claim if seal.is_damaged_from(bytes, volume.save()) { Volume.open(bytes) fails :damaged }

  if volume.save() returns saved and seal.is_damaged_from(bytes, saved) {
    seal.damage_breaks_the_seal(bytes, saved, volume.snapshot().outline().bytes())
  }
}

// Whether two files have the same number, on equivalent volumes.
pub spec fn are_twins(a: Volume, in_a: File, b: Volume, in_b: File) -> Bool {
  a.is_equivalent_to(b)
    and a.has_file(in_a)
    and b.has_file(in_b)
    and number_of(in_a) == number_of(in_b)
}

// Sets a value, or with none, removes it. Returns why that's refused, if it is.
fn change(edit volume: Volume, file: File, name: Str, value: [u8]?) -> Problem? {
  proved require volume.has_file(file)
  claim result == (old volume).refusal(file, name, value)
  claim volume.has_file(file) and volume.differs_only_in(file, old volume)
  claim volume.last_number() == (old volume).last_number()
  claim if result is none {
    volume.has_changed(file, name, value, old volume)
  } else {
    volume.labels(file) == (old volume).labels(file)
  }

  if value is some(bytes) {
    volume.set(file, name, bytes) catch problem { return problem }
  } else {
    _ = volume.remove(file, name) catch problem { return problem }
  }

  none
}

// Returns how many files had a name, or none if removing it is refused.
fn remove_from_all(edit volume: Volume, name: Str) -> Size? {
  volume.remove_from_all(name) catch _ { return none }
}

fn make(edit volume: Volume, file: File, call: Call) {
  match call {
    :set(name, value) => volume.set(file, name, value)
    :remove(name) => { volume.remove(file, name) }
    :delete_file => volume.delete_file(file)
    :create_file => { _ = volume.create_file() }
  }
}

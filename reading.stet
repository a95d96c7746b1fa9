// Reads a file's attributes.

part of xattr

// Returns a copy of a value, or none if the file has no attribute of that name.
pub fn Volume.get(self, file: File, name: Str) -> List<u8>? fails Problem {
  claim terminates
  claim never panics
  claim if @has_file(file) {
    succeeds and result == @value(file, name)
  } else {
    fails :no_such_file
  }

  if not @has_file(file) { fail :no_such_file }
  proof a_file_reads_back(self, file)
  entry = try @find(file, name)
  if entry.is_reference { @long_values.read(@pool, entry) } else { copy entry.body }
}

// Returns the names of a file's attributes, in the order of their bytes.
pub fn Volume.names(self, file: File) -> List<Text> fails Problem {
  claim terminates
  claim never panics
  claim if @has_file(file) { succeeds } else { fails :no_such_file }
  claim if succeeds { result == @labels(file).map(label => label.name) }

  if not @has_file(file) { fail :no_such_file }
  var found = List<Text>()
  for entry in @all_entries(file) {
    invariant _rest.remaining() == footprint.entries_of(@places(file))[found.size..]

    prove entry.name == @labels(file)[found.size].name
    found.push(entry.name.utf8() else never)
  }

  found
}

// Returns where a value is kept for now. A change to the file's other attributes can move it.
pub fn Volume.place_of(self, file: File, name: Str) -> Place? fails Problem {
  claim terminates
  claim never panics
  claim if @has_file(file) { succeeds } else { fails :no_such_file }
  claim if succeeds { result == place_by_the_rule(@labels(file), @room(), name) }

  if not @has_file(file) { fail :no_such_file }
  proof a_file_reads_back(self, file)
  proof footprint.a_name_has_one_entry(@labels(file), @room(), name, true)
  if (try @find(file, name)).is_reference { return :own_blocks }
  in_record = Reader(@records.entries(file)).find(name) is not none
  if in_record { :record } else { :attribute_block }
}

// Returns all the bytes of a file's attribute block, or none if it doesn't need one.
pub fn Volume.attribute_block(self, file: File) -> [u8]? fails Problem {
  claim terminates
  claim never panics
  claim if @has_file(file) { succeeds } else { fails :no_such_file }
  claim if succeeds { result == block_by_the_rule(@labels(file), @room()) }

  if not @has_file(file) { fail :no_such_file }
  proof a_file_is_stored(self, file)
  @pool.disk.only_block(try @records.block(file))
}

fn Volume.find(self, file: File, name: Str) -> Entry? {
  from self
  proved require @records.lists(file)
  claim result == place_named(@labels(file), @room(), name)?.entry()

  proof a_file_reads_back(self, file)
  proof footprint.a_name_has_one_entry(@labels(file), @room(), name, true)
  proof footprint.a_name_has_one_entry(@labels(file), @room(), name, false)
  Reader(@records.entries(file)).find(name)
    else Reader(block_entries(@records, @pool, file)).find(name)
}

inline fn Volume.all_entries(self, file: File) -> Merged {
  proved require @records.lists(file)
  claim result.remaining() == footprint.entries_of(@places(file))

  proof a_file_reads_back(self, file)
  entries.merge(@records.entries(file), block_entries(@records, @pool, file))
}

fn block_entries(table: Records, blocks: Pool, file: File) -> [u8] {
  from blocks
  proved require table.lists(file), can_read_block(table.all[file.position], blocks)

  block = table.block(file) else return []
  entries.in_block(blocks.disk.only_block(block))
}

// Returns the first block of each of a file's long values.
fn Volume.long_values_of(self, file: File) -> List<BlockNumber> {
  proved require @records.lists(file)
  claim are_copies_of(result, footprint.long_values_in(@places(file)), @pool)

  proof a_file_reads_back(self, file)

  // Many volumes have no long value, and then deleting and saving needn't read any entries.
  if @long_values.is_empty() {
    prove every each in @places(file) { not each.is_long }
    prove footprint.long_values_in(@places(file)).size == 0
    return []
  }

  var firsts = List<BlockNumber>()
  spec var done = 0
  for entry in @all_entries(file) {
    invariant _rest.remaining() == footprint.entries_of(@places(file))[done..]
    invariant are_copies_of(firsts, footprint.long_values_in(@places(file)[..done]), @pool)

    prove entry == @places(file)[done].entry()
    if entry.is_reference { firsts.push(@long_values.first_block(entry)) }
    spec done += 1
  }

  firsts
}

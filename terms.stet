// The terms that the claims on the public calls use. None of this is built.

part of xattr

// A file's attributes, in the order of their names. One that doesn't exist has none.
pub spec fn Volume.labels(self, file: File) -> [Label] {
  claim is_ordered(result)

  if @records.lists(file) { @labels_by_record[file.position] } else { [] }
}

pub spec fn Volume.value(self, file: File, name: Str) -> List<u8>? { value_in(@labels(file), name) }

// Whether the volume has ever created a file, even if that has been deleted since.
pub spec fn Volume.has_had(self, file: File) -> Bool { @records.has_issued(file) }

// It depends on the File alone, so no call can change it.
pub spec fn number_of(file: File) -> FileNumber { records.number_of(file) }

// The last number that was given out, or 0 if none has been.
pub spec fn Volume.last_number(self) -> FileNumber { @records.last_number }

// The attributes of the file that has a number, or none if no file has it.
pub spec fn Volume.labels_at(self, number: FileNumber) -> [Label]? {
  @labels(try @find_file(number))
}

// Whether two volumes have the same sizes, the same last number, and the same attributes under each
// number. proved.stet shows that no call can tell them apart.
pub spec fn Volume.is_equivalent_to(self, other: Volume) -> Bool {
  @pool.has_the_sizes_of(other.pool)
    and @room() == other.room()
    and @last_number() == other.last_number()
    and every number: FileNumber { @labels_at(number) == other.labels_at(number) }
}

// The volume's three sizes, its last number, and each file's number and labels.
internal spec fn Volume.snapshot(self) -> Snapshot {
  Snapshot {
    blocks: @pool.disk.capacity,
    block_size: @pool.disk.block_size,
    record_size: @records.record_size,
    last_number: @last_number(),
    files: @numbered_files(),
  }
}

// Whether these bytes are the volume's image. That depends on its snapshot alone.
pub spec fn Volume.has_image(self, bytes: [u8]) -> Bool {
  seal.seals(bytes, @snapshot().outline().bytes())
}

// How many bytes of entries fit in a record, and in a block.
internal spec fn Volume.room(self) -> Room { room_of(@records, @pool) }

// Why giving a name this value has to be refused, if it does. With none, the name is removed.
pub spec fn Volume.refusal(self, file: File, name: Str, value: [u8]?) -> Problem? {
  if not @records.lists(file) { return :no_such_file }
  wanted = changed(@labels(file), name, value)
  if not fits(placed(wanted, @room()), @room()) { return :too_many_attributes }
  blocks = @blocks_for(@labels_by_record.with_item_at(file.position, wanted))
  if blocks > @pool.disk.capacity { :no_space } else { none }
}

// Whether a name now has this value, and the file's other names have the values that they had.
pub spec fn Volume.has_changed(self, file: File, name: Str, value: [u8]?, before: Volume) -> Bool {
  @records.lists(file) and @value(file, name) == value and every other: Text {
    other == name or @value(file, other) == before.value(file, other)
  }
}

// Whether every other file is as it was, wherever its values are kept, and so are the sizes.
pub spec fn Volume.differs_only_in(self, file: File, before: Volume) -> Bool {
  @room() == before.room() and @pool.has_the_sizes_of(before.pool) and every other: File {
    (@has_had(other) or not before.has_had(other))
      and if other != file {
        @records.lists(other) == before.records.lists(other)
          and @labels(other) == before.labels(other)
      }
  }
}

// Whether two volumes are identical apart from their scratch space.
pub spec fn Volume.stores_the_same_as(self, other: Volume) -> Bool {
  @pool.has_the_sizes_of(other.pool)
    and identical(self, Volume { ..other, old_entries: @old_entries, draft: @draft })
}

// How many blocks files with these labels take, with each distinct block and long value stored
// once.
pub spec fn Volume.blocks_for(self, label_lists: [List<Label>]) -> Int {
  space.blocks_for(all_needs(label_lists, @room()), @pool.disk.block_size)
}

// How many files have a name.
pub spec fn Volume.count_with(self, name: Str) -> Int {
  @records.listed().count(file => @value(file, name) is not none)
}

// Whether the files would fit on the volume if none of them had a name.
pub spec fn Volume.has_room_without(self, name: Str) -> Bool {
  @blocks_for(labels_without(@labels_by_record, name)) <= @pool.disk.capacity
}

// Whether no file has a name now, and every other name has the value that it had.
pub spec fn Volume.has_lost(self, name: Str, before: Volume) -> Bool {
  every file: File {
    @value(file, name) is none and every other: Text {
      other == name or @value(file, other) == before.value(file, other)
    }
  }
}

// Whether two volumes have the same sizes, the same last number and the same handles.
pub spec fn Volume.has_the_files_of(self, other: Volume) -> Bool {
  @room() == other.room()
    and @pool.has_the_sizes_of(other.pool)
    and @last_number() == other.last_number()
    and every file: File { @records.lists(file) == other.records.lists(file) }
}

spec fn place_by_the_rule(all: [Label], room: Room, name: Str) -> Place? {
  place = try place_named(all, room, name)
  if place.is_long { :own_blocks } else if place.in_record { :record } else { :attribute_block }
}

spec fn block_by_the_rule(all: [Label], room: Room) -> [u8]? {
  padded((try block_of(placed(all, room))).bytes, entries.block_header_size + room.block)
}

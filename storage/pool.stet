// Keeps one copy of each run of bytes on the disk, and counts its users. A copy is found by its
// hash, and then compared in full, so a collision only costs time. A copy is never edited, which is
// what keeps one user's change from reaching another.

import xxh
import ./disk { BlockNumber, Disk, no_block }
import ./hash_index { HashIndex }

// The two kinds are never shared with each other, even if their bytes are the same.
pub type Kind = attribute_block | long_value

// What a copy is a copy of.
pub spec data Contents { kind: Kind, bytes: List<u8> }

// Bytes that someone wants to store, and the first block of their copy if there already is one.
pub data Lookup { kind: Kind, bytes: [u8], hash: u64, found: BlockNumber? }

pub spec fn Lookup.contents(self) -> Contents { Contents { kind: @kind, bytes: @bytes } }

pub spec fn Lookup.can_be_added(self) -> Bool { @bytes.size > 0 and @hash == hash_of(@bytes) }

// Describes the copy that starts at a block. It has no users if no copy starts there.
data Stored { kind: Kind = :attribute_block, size: Size = 0, users: Size = 0 }

pub type Pool {
  pub readonly disk: Disk,

  // Indexed by block number.
  stored: List<Stored> = [],
  index: HashIndex,
}
  // A chain is on the disk just as long as it has users, and its hash finds it.
  claim every first: BlockNumber {
    if @stored.get(first) is some(stored) and stored.users > 0 {
      0 < stored.size <= 1 << 48
        and stored.size == @disk.chain(first).size
        and @index.hash_of(first) == hash_of(@disk.chain(first))
    } else {
      @disk.chain(first).size == 0 and @index.hash_of(first) is none
    }
  }

  // Nothing is stored twice.
  claim every first: BlockNumber {
    every other: BlockNumber {
      if @user_count(first) > 0 and @contents(other) == @contents(first) { other == first }
    }
  }

pub fn Pool.new(take disk: Disk) -> Pool {
  proved require every first: BlockNumber { disk.chain(first).size == 0 }
  claim identical(result.disk, disk)
  claim every first: BlockNumber { result.user_count(first) == 0 }

  Pool { disk, index: HashIndex() }
}

pub spec fn Pool.user_count(self, first: BlockNumber) -> Int { @stored.get(first)?.users else 0 }

pub spec fn Pool.contents(self, first: BlockNumber) -> Contents {
  Contents { kind: @stored.get(first)?.kind else :attribute_block, bytes: @disk.chain(first) }
}

// Where these contents are, going by a search of every block.
pub spec fn Pool.copy_of(self, contents: Contents) -> BlockNumber? {
  opaque

  claim if result is some(first) { @user_count(first) > 0 and @contents(first) == contents }
  claim every first: BlockNumber {
    if @user_count(first) > 0 and @contents(first) == contents { result == first }
  }

  for number in 0..1 << 32 {
    invariant every first: BlockNumber {
      if first < number and @user_count(first) > 0 { @contents(first) != contents }
    }

    if @user_count(u32(number)) > 0 and @contents(u32(number)) == contents { return u32(number) }
  }

  none
}

pub spec fn Pool.users_of(self, contents: Contents) -> Int {
  if @copy_of(contents) is some(first) { @user_count(first) } else { 0 }
}

pub spec fn Pool.has_the_sizes_of(self, other: Pool) -> Bool {
  @disk.block_size == other.disk.block_size and @disk.capacity == other.disk.capacity
}

// Whether every copy but one has the same place, bytes and users in both pools.
pub spec fn Pool.differs_only_in(self, first: BlockNumber, other: Pool) -> Bool {
  @has_the_sizes_of(other) and every number: BlockNumber {
    number == first
      or (@user_count(number) == other.user_count(number)
        and @contents(number) == other.contents(number))
  }
}

// The same, for the copy of some contents.
pub spec fn Pool.differs_only_for(self, changed: Contents, other: Pool) -> Bool {
  every contents: Contents {
    contents == changed
      or (@copy_of(contents) == other.copy_of(contents)
        and @users_of(contents) == other.users_of(contents))
  }
}

// Whether some contents have been stored at a block, for one user, and nothing else has changed.
pub spec fn Pool.has_added(self, contents: Contents, first: BlockNumber, before: Pool) -> Bool {
  before.users_of(contents) == 0
    and @users_of(contents) == 1
    and @copy_of(contents) == first
    and @has_the_sizes_of(before)
    and @differs_only_for(contents, before)
    and @disk.used == before.disk.used + contents.bytes.size.ceil_div(@disk.block_size)
}

pub fn Pool.look_up(self, kind: Kind, bytes: [u8]) -> Lookup {
  from bytes
  claim result.kind == kind
    and result.bytes == bytes
    and result.found == @copy_of(result.contents())
  claim result.can_be_added() == (bytes.size > 0)

  hash = xxh.xxh64(bytes)
  Lookup { kind, bytes, hash, found: @find(kind, bytes, hash) }
}

// Whether a copy that exists is of these bytes.
pub fn Pool.holds(self, first: BlockNumber, kind: Kind, bytes: [u8]) -> Bool {
  proved require @user_count(first) > 0
  claim result == (@contents(first) == Contents { kind, bytes })

  stored = @stored[first]
  stored.kind == kind and stored.size == bytes.size and @disk.holds(first, bytes)
}

pub fn Pool.users(self, first: BlockNumber) -> Size {
  proved require @user_count(first) > 0
  claim result == @user_count(first)

  @stored[first].users
}

pub fn Pool.kind_of(self, first: BlockNumber) -> Kind {
  proved require @user_count(first) > 0
  claim result == @contents(first).kind

  @stored[first].kind
}

pub fn Pool.size_of(self, first: BlockNumber) -> Size {
  proved require @user_count(first) > 0
  claim result == @contents(first).bytes.size <= 1 << 48

  @stored[first].size
}

pub fn Pool.block_count(self, first: BlockNumber) -> Size {
  proved require @user_count(first) > 0
  claim result == @contents(first).bytes.size.ceil_div(@disk.block_size) <= 1 << 42

  @disk.blocks_for(@stored[first].size)
}

// Adds a user to a copy that exists.
pub fn Pool.retain(edit self, first: BlockNumber) {
  proved require @user_count(first) > 0
  claim @user_count(first) == (old self).user_count(first) + 1
  claim @contents(first) == (old self).contents(first)
  claim @differs_only_in(first, old self) and @differs_only_for(@contents(first), old self)

  users = @stored[first].users
  @stored[first].users = Size.of(users + 1) else too_many_users(proof_only(users))
}

pub fn too_many_users(users: ProofOnly<Size>) -> never {
  proved require users >= 1 << 56

  panic("one copy has more than 2^56 users")
}

// Stores bytes that have no copy yet, for one user, and returns their first block.
pub fn Pool.add(edit self, lookup: Lookup) -> BlockNumber {
  spec blocks = lookup.bytes.size.ceil_div(old @disk.block_size)
  proved require lookup.can_be_added(), @copy_of(lookup.contents()) is none
  proved require blocks <= @disk.free()
  claim (old self).user_count(result) == 0 and @user_count(result) == 1
  claim @contents(result) == lookup.contents() and @disk.used == old @disk.used + blocks
  claim @differs_only_in(result, old self) and @differs_only_for(lookup.contents(), old self)

  first = @disk.write(lookup.bytes)
  if first >= @stored.size { @stored.grow_to(Int(first) + 1, Stored {}) }
  @stored[first] = Stored { kind: lookup.kind, size: lookup.bytes.size, users: 1 }
  @index.add(first, lookup.hash)
  first
}

// Takes a user from a copy, and frees the copy if that was its last.
pub fn Pool.release(edit self, first: BlockNumber) {
  spec contents = (old self).contents(first)
  proved require @user_count(first) > 0
  claim @user_count(first) == (old self).user_count(first) - 1
  claim if @user_count(first) > 0 {
    @contents(first) == contents and @disk.used == old @disk.used
  } else {
    @disk.used == old @disk.used - contents.bytes.size.ceil_div(@disk.block_size)
  }

  claim @differs_only_in(first, old self) and @differs_only_for(contents, old self)

  @stored[first].users -= 1
  if @stored[first].users == 0 {
    @index.remove(first)
    @disk.erase(first, @stored[first].size)
  }
}

fn Pool.find(self, kind: Kind, bytes: [u8], hash: u64) -> BlockNumber? {
  claim if hash == hash_of(bytes) { result == @copy_of(Contents { kind, bytes }) }

  var first = @index.first_with(hash)
  while first != no_block {
    invariant first == no_block or @index.hash_of(first) == hash
    invariant if hash == hash_of(bytes) and @copy_of(Contents { kind, bytes }) is some(wanted) {
      @index.reaches(first, wanted)
    }

    decreases @index.rank(first)

    if @holds(first, kind, bytes) { return first }
    first = @index.next_with(hash, first)
  }

  none
}

spec fn hash_of(bytes: [u8]) -> u64 {
  opaque
  xxh.xxh64_spec(bytes, 0)
}

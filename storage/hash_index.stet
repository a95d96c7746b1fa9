// Finds block numbers by a hash. It's a hash table with chaining.

part proofs/hash_index

import ./disk { BlockNumber, no_block }

data Node { is_member: Bool = false, hash: u64 = 0, next_in_bucket: BlockNumber = no_block }

// Ranks fall along a bucket's chain, which shows that a walk ends, and that it skips nothing.
spec data Rank { value: Int = 0 }

pub type HashIndex {
  // Indexed by block number.
  nodes: List<Node>,

  // There are as many as there are nodes, and that's a power of two.
  buckets: List<BlockNumber>,
  ranks: ProofOnly<List<Rank>>,
}
  claim 0 < @nodes.size <= 1 << 32 and @buckets.size == @nodes.size and @ranks.size == @nodes.size
  claim @hash_of(no_block) is none and every rank in @ranks { rank.value >= 0 }
  claim @buckets_lead_to_members()
  claim @links_lead_down()
  claim @links_skip_nothing()

pub fn HashIndex.new(size: Size = 1) -> HashIndex {
  proved require 0 < size <= 1 << 32
  claim result.room() == size and every number: BlockNumber { result.hash_of(number) is none }

  HashIndex {
    nodes: List.filled(size, Node {}),
    buckets: List.filled(size, no_block),
    ranks: proof_only(range_list(0, size).map(_ => Rank {})),
  }
}

// A number's hash, or none if it isn't in the index.
pub spec fn HashIndex.hash_of(self, number: BlockNumber) -> u64? {
  if @nodes.get(number) is some(node) and node.is_member { node.hash } else { none }
}

pub spec fn HashIndex.rank(self, number: BlockNumber) -> Int {
  if number != no_block and @ranks.get(number) is some(rank) { 1 + rank.value } else { 0 }
}

// Whether a walk that's at one number has yet to pass another.
pub spec fn HashIndex.reaches(self, at: BlockNumber, number: BlockNumber) -> Bool {
  @rank(number) <= @rank(at)
}

pub spec fn HashIndex.differs_only_in(self, number: BlockNumber, other: HashIndex) -> Bool {
  every each: BlockNumber { each == number or @hash_of(each) == other.hash_of(each) }
}

// Starts a walk over the numbers that have a hash. It ends at no_block.
pub fn HashIndex.first_with(self, hash: u64) -> BlockNumber {
  claim result == no_block or @hash_of(result) == hash
  claim every number: BlockNumber {
    if @hash_of(number) == hash { @reaches(result, number) }
  }

  @skip_to(hash, @buckets[bucket_of(hash, @buckets.size)])
}

pub fn HashIndex.next_with(self, hash: u64, at: BlockNumber) -> BlockNumber {
  proved require @hash_of(at) == hash
  claim (result == no_block or @hash_of(result) == hash) and 0 <= @rank(result) < @rank(at)
  claim every number: BlockNumber {
    if @hash_of(number) == hash and number != at and @reaches(at, number) {
      @reaches(result, number)
    }
  }

  @skip_to(hash, @nodes[at].next_in_bucket)
}

pub fn HashIndex.add(edit self, number: BlockNumber, hash: u64) {
  proved require number != no_block, @hash_of(number) is none
  claim @hash_of(number) == hash and @differs_only_in(number, old self)

  if number >= @nodes.size { self = @grown_to(1 << number.bit_width()) }
  @link(number, hash)
}

pub fn HashIndex.remove(edit self, number: BlockNumber) {
  proved require @hash_of(number) is not none
  claim @hash_of(number) is none and @differs_only_in(number, old self)

  bucket = bucket_of(@nodes[number].hash, @buckets.size)
  next = @nodes[number].next_in_bucket
  if @buckets[bucket] == number {
    @buckets[bucket] = next
  } else {
    var previous = @buckets[bucket]
    while @nodes[previous].next_in_bucket != number {
      invariant @is_in(previous, bucket) and @rank(number) < @rank(previous)
      decreases @rank(previous)

      previous = @nodes[previous].next_in_bucket
    }

    @nodes[previous].next_in_bucket = next
  }

  @nodes[number].is_member = false
}

fn bucket_of(hash: u64, count: Size) -> Size {
  require count > 0
  claim result < count

  Int(hash & u64(count - 1))
}

fn HashIndex.skip_to(self, hash: u64, start: BlockNumber) -> BlockNumber {
  spec bucket = bucket_of(hash, @buckets.size)
  proved require start == no_block or @is_in(start, bucket)
  claim (result == no_block or @hash_of(result) == hash) and @reaches(start, result)
  claim every number: BlockNumber {
    if @hash_of(number) == hash and @reaches(start, number) { @reaches(result, number) }
  }

  var at = start
  while at != no_block and @nodes[at].hash != hash {
    invariant (at == no_block or @is_in(at, bucket)) and @reaches(start, at)

    decreases @rank(at)

    at = @nodes[at].next_in_bucket
  }

  at
}

fn HashIndex.link(edit self, number: BlockNumber, hash: u64) {
  proved require no_block < number < @room(), @hash_of(number) is none
  claim @hash_of(number) == hash and @differs_only_in(number, old self)
  claim @room() == (old self).room()

  next = replace(edit @buckets[bucket_of(hash, @buckets.size)], number)
  @nodes[number] = Node { is_member: true, hash, next_in_bucket: next }
  @ranks = proof_only(@ranks.with_item_at(number, Rank { value: (old self).rank(next) }))
}

fn HashIndex.grown_to(self, size: Size) -> HashIndex {
  proved require @room() <= size <= 1 << 32
  claim result.room() == size
  claim every number: BlockNumber { result.hash_of(number) == @hash_of(number) }

  var grown = HashIndex(size)
  for done, node in @nodes {
    invariant every number: BlockNumber {
      grown.hash_of(number) == if number < done { @hash_of(number) } else { none }
    }

    if node.is_member { grown.link(u32(done), node.hash) }
  }

  grown
}

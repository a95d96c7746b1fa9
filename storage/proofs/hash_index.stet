// The terms in which a HashIndex's claims say that each bucket's chain has just its own members.

part of hash_index

spec fn HashIndex.room(self) -> Int { @nodes.size }

spec fn HashIndex.bucket(self, number: BlockNumber) -> Int {
  if @buckets.size > 0 and @hash_of(number) is some(hash) {
    bucket_of(hash, @buckets.size)
  } else {
    -1
  }
}

spec fn HashIndex.is_in(self, number: BlockNumber, bucket: Int) -> Bool {
  @hash_of(number) is not none and @bucket(number) == bucket
}

spec fn HashIndex.after(self, number: BlockNumber) -> BlockNumber {
  @nodes.get(number)?.next_in_bucket else no_block
}

spec fn HashIndex.buckets_lead_to_members(self) -> Bool {
  (every bucket, first in @buckets { first == no_block or @is_in(first, bucket) })
    and every number: BlockNumber {
      if @buckets.get(@bucket(number)) is some(first) { @reaches(first, number) }
    }
}

spec fn HashIndex.links_lead_down(self) -> Bool {
  every number: BlockNumber {
    if @hash_of(number) is not none and @after(number) != no_block {
      @is_in(@after(number), @bucket(number)) and @rank(@after(number)) < @rank(number)
    }
  }
}

spec fn HashIndex.links_skip_nothing(self) -> Bool {
  every at: BlockNumber {
    every number: BlockNumber {
      if number != at and @is_in(number, @bucket(at)) and @reaches(at, number) {
        @reaches(@after(at), number)
      }
    }
  }
}

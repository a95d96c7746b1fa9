// How many blocks some contents should take, written for claims.

import ./disk { BlockSize }
import ./pool { Contents }

// Each counts once, however often it's in the list.
pub spec fn blocks_for(list: [Contents], block_size: BlockSize) -> Int {
  decreases list.size
  claim result >= 0

  last = list.last() else return 0
  earlier = list[..list.size - 1]
  blocks_for(earlier, block_size) + if earlier.has(last) { 0 } else { blocks_of(last, block_size) }
}

pub spec fn blocks_of(contents: Contents, block_size: BlockSize) -> Int {
  claim result >= 0

  contents.bytes.size.ceil_div(block_size)
}

pub proof fn parts_add_up(whole: [Contents], a: [Contents], b: [Contents], block_size: BlockSize) {
  require every each: Contents { Int(whole.has(each)) == Int(a.has(each)) + Int(b.has(each)) }
  decreases whole.size
  claim blocks_for(whole, block_size) == blocks_for(a, block_size) + blocks_for(b, block_size)

  if whole.last() is some(last) {
    one_leaves(whole, last, block_size)
    one_leaves(a, last, block_size)
    one_leaves(b, last, block_size)
    parts_add_up(all_but(whole, last), all_but(a, last), all_but(b, last), block_size)
  }
}

spec fn all_but(list: [Contents], gone: Contents) -> [Contents] {
  decreases list.size
  claim every each: Contents { result.has(each) == (list.has(each) and each != gone) }
  claim result.size + Int(list.has(gone)) <= list.size

  last = list.last() else return []
  earlier = all_but(list[..list.size - 1], gone)
  if last == gone { earlier } else { earlier + [last] }
}

proof fn one_leaves(list: [Contents], gone: Contents, block_size: BlockSize) {
  decreases list.size
  claim blocks_for(list, block_size) - blocks_for(all_but(list, gone), block_size)
    == if list.has(gone) { blocks_of(gone, block_size) } else { 0 }

  if list.size > 0 { one_leaves(list[..list.size - 1], gone, block_size) }
}

// The first of each, in order.
pub spec fn distinct(list: [Contents]) -> [Contents] {
  decreases list.size
  claim every each: Contents { result.has(each) == list.has(each) }
  claim has_no_repeats(result)

  last = list.last() else return []
  earlier = list[..list.size - 1]
  if earlier.has(last) { distinct(earlier) } else { distinct(earlier) + [last] }
}

pub spec fn has_no_repeats(list: [Contents]) -> Bool {
  every j in 0..list.size {
    every i in 0..j { list[i] != list[j] }
  }
}

pub proof fn distinct_blocks_add_up(list: [Contents], block_size: BlockSize) {
  decreases list.size
  claim blocks_for(list, block_size) == distinct(list).sum(each => blocks_of(each, block_size))

  if list.size > 0 { distinct_blocks_add_up(list[..list.size - 1], block_size) }
}

pub proof fn a_beginning_takes_no_more(list: [Contents], count: Int, block_size: BlockSize) {
  require 0 <= count <= list.size
  decreases list.size
  claim blocks_for(list[..count], block_size) <= blocks_for(list, block_size)

  if count < list.size {
    a_beginning_takes_no_more(list[..list.size - 1], count, block_size)
  }
}

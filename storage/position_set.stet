// A set of positions in a table. It has a flag for each position, so it's much quicker than a Set.

pub type PositionSet { pub readonly members: List<Size> = [], flags: List<Bool> = [] }
  claim every j in 0..@members.size {
    every i in 0..j { @members[i] != @members[j] }
  }
  claim every position: Size { (@flags.get(position) == true) == @members.has(position) }

// Every position is below this.
pub spec fn PositionSet.limit(self) -> Int { @flags.size }

pub fn PositionSet.new() -> PositionSet {
  claim result.members.size == 0 and result.limit() == 0

  PositionSet {}
}

// Allows for one more position, which isn't a member yet.
pub fn PositionSet.grow(edit self) {
  claim @limit() == (old self).limit() + 1 and @members == old @members

  @flags.push(false)
}

pub fn PositionSet.has(self, position: Size) -> Bool {
  proved require position < @limit()
  claim result == @members.has(position)

  @flags[position]
}

pub fn PositionSet.add(edit self, position: Size) {
  proved require position < @limit(), not @members.has(position)
  claim @members == old @members + [position] and @limit() == (old self).limit()

  @flags[position] = true
  @members.push(position)
}

// Removes the member that was added last, and returns it.
pub fn PositionSet.pop(edit self) -> Size {
  proved require @members.size > 0
  claim old @members == @members + [result] and not @members.has(result)
  claim @limit() == (old self).limit()

  position = @members.pop() else never
  @flags[position] = false
  position
}

// Takes some items out of a list, and puts them back where they were.

// No position comes before `start`, so the items before it take no time.
pub type Positions { pub readonly start: Size, all: Set<Int> }
  claim every at in @all { at >= @start }

pub fn Positions.among(start: Size, end: Int, is_wanted: pure fn(Int) -> Bool) -> Positions {
  var all = Set<Int>()
  for at in start..end {
    invariant every other: Int { all.has(other) == (start <= other < at and is_wanted(other)) }

    if is_wanted(at) { all.add(at) }
  }

  Positions { start, all }
}

pub fn Positions.has(self, at: Int) -> Bool { @all.has(at) }

pub fn Positions.take_out<T: Owned>(self, edit items: List<T>) -> List<T> {
  claim @splits(old items, result, items)

  spec whole = items
  var taken = List<T>()
  for offset, item in take items.split_off(@start) {
    invariant @splits(whole[..@start + offset], taken, items)

    if @has(@start + offset) { taken.push(item) } else { items.push(item) }
  }

  taken
}

pub fn Positions.put_back<T: Owned>(self, edit items: List<T>, take taken: List<T>) {
  claim @splits(items, old taken, old items)

  end = items.size + taken.size
  var rest = items.split_off(@start)
  rest.reverse()
  taken.reverse()
  for at in @start..end {
    invariant taken.size == old taken.size - @count_before(at)
    invariant rest.size == old items.size - (at - @count_before(at))
    invariant every i, one in taken { identical(one, (old taken)[old taken.size - 1 - i]) }
    invariant every i, one in rest { identical(one, (old items)[old items.size - 1 - i]) }
    invariant items.size == at and @interleaves(items, old taken, old items)

    item = if @has(at) { taken.pop() } else { rest.pop() }
    items.push(item else panic("there's an item for each position"))
  }
}

// Whether `taken` has the items of `whole` at these positions, and `rest` the others, both in
// order.
pub spec fn Positions.splits<T: Exact>(self, whole: [T], taken: [T], rest: [T]) -> Bool {
  taken.size == @count_before(whole.size)
    and rest.size == whole.size - taken.size
    and @interleaves(whole, taken, rest)
}

spec fn Positions.interleaves<T: Exact>(self, whole: [T], taken: [T], rest: [T]) -> Bool {
  every at, item in whole {
    count = @count_before(at)
    identical(some(item), if @all.has(at) { taken.get(count) } else { rest.get(at - count) })
  }
}

spec fn Positions.count_before(self, end: Int) -> Int {
  claim 0 <= result <= max(end - @start, 0)

  if end <= @start {
    0
  } else {
    @count_before(end - 1) + if @all.has(end - 1) { 1 } else { 0 }
  }
}

pub proof fn parts_settle_the_whole<T: Exact>(
  positions: Positions,
  first: [T],
  second: [T],
  taken: [T],
  rest: [T],
) {
  require positions.splits(first, taken, rest), positions.splits(second, taken, rest)

  claim identical(first, second)
}

// Picks out some places in a list, and writes items back to them.

pub spec fn is_ascending(indexes: [Size]) -> Bool {
  every j in 0..indexes.size {
    every i in 0..j { indexes[i] < indexes[j] }
  }
}

pub inline fn indexes_where(count: Size, test: fn(Size) -> Bool) -> List<Size> {
  claim is_ascending(result)
  claim every index in result { index < count and test(index) }
  claim every index in 0..count {
    if test(index) { result.has(index) }
  }

  var indexes = List<Size>()
  for index in 0..count {
    if test(index) { indexes.push(index) }
  }

  indexes
}

// Writes some items to their places in a longer list.
pub fn put_back<T: Plain>(places: [Size], items: [T], edit all: [T]) {
  proved require is_ascending(places), items.size == places.size
  claim all.size == old all.size
  claim every at, place in places { place < all.size and identical(all[place], items[at]) }
  claim every place in 0..all.size { places.has(place) or identical(all[place], (old all)[place]) }

  for at, place in places { all[place] = items[at] }
}

// A subset of the plant's gates, fans or machines is a list with a Bool for each of them.

pub fn of(size: Size, members: [Size]) -> List<Bool> { List.filled_by(size, at => members.has(at)) }

// The numbers below `size` that pass the test, in order.
pub fn numbers_where(size: Size, is_member: fn(Size) -> Bool) -> List<Size> {
  List.filled_by(size, at => Size(at)).filter(is_member)
}

pub fn union(a: [Bool], b: [Bool]) -> List<Bool> {
  require a.size == b.size

  List.filled_by(a.size, at => a[at] or b[at])
}

pub fn intersection(a: [Bool], b: [Bool]) -> List<Bool> {
  require a.size == b.size

  List.filled_by(a.size, at => a[at] and b[at])
}

pub fn without(subset: [Bool], members: [Size]) -> List<Bool> {
  List.filled_by(subset.size, at => subset[at] and not members.has(at))
}

expect of(3, [2, 0]) == [true, false, true]
expect numbers_where(5, at => at % 2 == 1) == [1, 3]
expect union(of(4, [0, 1]), of(4, [1, 2])) == of(4, [0, 1, 2])
expect intersection(of(4, [0, 1]), of(4, [1, 2])) == of(4, [1])
expect without(of(4, [0, 1]), [1, 2]) == of(4, [0])

// Why a tree that is laid out lists each of its items exactly once.
part of family_tree

spec fn parents_come_first(parents: [Int?]) -> Bool {
  every i in 0..parents.size {
    if parents[i] is some(parent) { 0 <= parent < i }
  }
}

spec fn times_listed(rows: [(Int, Text)], item: Int) -> Int { rows.count(row => row.0 == item) }

// It's 1 if `item` is in a branch that begins before `end` with a child of `top`, and otherwise 0.
// If `top` is none, its children are the roots.
spec fn times_below(parents: [Int?], top: Int?, end: Int, item: Int) -> Int {
  claim 0 <= result <= 1
  claim if end <= 0 { result == 0 }
  claim if top is some(ancestor) and item <= ancestor { result == 0 }
  decreases item

  if item < 0 or item >= parents.size { return 0 }
  if parents[item] is some(parent) and not (0 <= parent < item) { return 0 }
  if parents[item] == top {
    return if item < end { 1 } else { 0 }
  }

  if parents[item] is some(above) { times_below(parents, top, end, above) } else { 0 }
}

// Going on past `child` adds it and all that's below it, if it's a child of `top`, or else nothing.
spec fn splits_at(parents: [Int?], top: Int?, child: Size, item: Int) -> Bool {
  in_branch = if item == child { 1 } else { times_below(parents, child, parents.size, item) }
  added = if child < parents.size and parents[child] == top { in_branch } else { 0 }
  times_below(parents, top, child + 1, item) == times_below(parents, top, child, item) + added
}

proof fn one_more_branch(parents: [Int?], top: Int?, child: Size, item: Int) {
  require parents_come_first(parents), 0 <= child < parents.size, 0 <= item < parents.size
  claim splits_at(parents, top, child, item)
  decreases item

  if parents[item] is some(parent) { one_more_branch(parents, top, child, parent) }
}

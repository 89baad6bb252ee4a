// Facts about counting, which several of the proofs use.

// If a list has no more of anything than another does, and is as long, then it has no fewer either.
pub proof fn no_more_means_as_many<T: Exact>(part: [T], whole: [T]) {
  require part.size == whole.size
  require every item in part { part.count_of(item) <= whole.count_of(item) }
  claim is_permutation(part, whole)
  decreases part.size

  if part.size > 0 {
    last = part[part.size - 1]
    if whole.find_where(item => identical(item, last)) is some(at) {
      no_more_means_as_many(part[..part.size - 1], whole.without(at))
    }
  }
}

// Counting an item's copies is the same as counting the indexes that have one.
pub proof fn count_by_index<T: Exact>(items: [T], item: T, has_it: fn(Int) -> Bool) {
  require every i in 0..items.size { has_it(i) == identical(items[i], item) }
  claim range_list(0, items.size).count(has_it) == items.count_of(item)
  decreases items.size

  if items.size > 0 { count_by_index(items[..items.size - 1], item, has_it) }
}

// If each number that passes is the key of an item that's kept, then at least as many are kept.
proof fn keys_need_items<T: Exact>(
  end: Int,
  passes: fn(Int) -> Bool,
  items: [T],
  keeps: fn(T) -> Bool,
  key: fn(T) -> Int,
) {
  require every number in 0..end {
    if passes(number) {
      any item in items { keeps(item) and key(item) == number }
    }
  }

  claim range_list(0, end).count(passes) <= items.count(keeps)
  decreases max(end, 0)

  if end <= 0 { return }
  if items.find_where(item => keeps(item) and key(item) == end - 1) is some(at) {
    rest = items.without(at)
    keys_need_items(end - 1, passes, rest, keeps, key)
  } else {
    keys_need_items(end - 1, passes, items, keeps, key)
  }
}

// The same, when a kept item is to spare.
pub proof fn one_item_to_spare<T: Exact>(
  end: Int,
  passes: fn(Int) -> Bool,
  items: [T],
  keeps: fn(T) -> Bool,
  key: fn(T) -> Int,
  spare: T,
) {
  require keeps(spare) and any item in items { identical(item, spare) }
  require every number in 0..end {
    if passes(number) {
      any item in items {
        keeps(item) and key(item) == number and not identical(item, spare)
      }
    }
  }

  claim range_list(0, end).count(passes) < items.count(keeps)

  if items.find_where(item => identical(item, spare)) is some(at) {
    rest = items.without(at)
    keys_need_items(end, passes, rest, keeps, key)
  }
}

pub proof fn split_count(from: Int, middle: Int, to: Int, passes: fn(Int) -> Bool) {
  require from <= middle <= to
  claim range_list(from, to).count(passes)
    == range_list(from, middle).count(passes) + range_list(middle, to).count(passes)
}

pub proof fn count_at_most(end: Int, strict: fn(Int) -> Bool, lax: fn(Int) -> Bool) {
  require every number in 0..end { not strict(number) or lax(number) }
  claim range_list(0, end).count(strict) <= range_list(0, end).count(lax)
  decreases max(end, 0)

  if end > 0 { count_at_most(end - 1, strict, lax) }
}

// A whole range's count includes that of a part, and of one number outside the part.
pub proof fn count_apart(end: Int, from: Int, to: Int, outside: Int, passes: fn(Int) -> Bool) {
  require 0 <= from <= to <= end and (0 <= outside < from or to <= outside < end)
  claim range_list(from, to).count(passes) + Int(passes(outside))
    <= range_list(0, end).count(passes)

  split_count(0, from, end, passes)
  split_count(from, to, end, passes)
  if outside < from {
    prove range_list(0, from)[outside] == outside
  } else {
    prove range_list(to, end)[outside - to] == outside
  }
}

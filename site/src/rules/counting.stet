// Facts about counting, which several of the proofs use.

// If a list has no more of anything than another does, and is as long, then it has no fewer either.
pub proof fn no_more_means_as_many<T: Exact>(part: [T], whole: [T]) {
  require part.size == whole.size
  require every item in part { part.count_of(item) <= whole.count_of(item) }
  claim is_permutation(part, whole)
  decreases part.size

  if part.size > 0 {
    last = part[part.size - 1]
    count_of_identical(part, last)
    count_of_identical(whole, last)
    if whole.find_where(item => identical(item, last)) is some(at) {
      no_more_means_as_many(part[..part.size - 1], whole.without(at))
    }
  }
}

// Counting an item's copies is the same as counting the indexes that have one.
pub proof fn count_by_index<T: Exact>(items: [T], item: T, has_it: fn(Int) -> Bool) {
  require every i in 0..items.size { has_it(i) == identical(items[i], item) }
  claim range_list(0, items.size).count(has_it) == items.count_of(item)
  decreases items.size

  if items.size > 0 { count_by_index(items[..items.size - 1], item, has_it) }
}

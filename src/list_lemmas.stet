// Facts about counting and adding up any list. Nothing here knows about surveys.

pub proof fn subset_counts_no_more<T: Exact>(
  few: [T],
  is_in_few: fn(T) -> Bool,
  many: [T],
  is_in_many: fn(T) -> Bool,
) {
  require few.all_distinct(key => key)
  require every key in few {
    if is_in_few(key) { many.has(key) and is_in_many(key) }
  }

  claim few.count(is_in_few) <= many.count(is_in_many)

  // Each count is the size of a filtered list, and the first list fits inside the second.
  filter_is(many, is_in_many)
  filter_is(few, is_in_few)
  pigeonhole(few.filter(is_in_few), key => key, many.filter(is_in_many))
}

// An index that finds just the rows that pass a test has as many as there are.
pub proof fn index_counts_all<T: Exact>(found: [T], all: [T], passes: fn(T) -> Bool) {
  require found.all_distinct(key => key), all.all_distinct(key => key)
  require every key in found { all.has(key) and passes(key) }
  require every key in all {
    if passes(key) { found.has(key) }
  }

  claim found.size == all.count(passes)

  subset_counts_no_more(found, _ => true, all, passes)
  subset_counts_no_more(all, passes, found, _ => true)
}

// It's enough to count among keys that include all those which pass.
pub proof fn same_count<T: Exact>(found: [T], all: [T], passes: fn(T) -> Bool) {
  require found.all_distinct(key => key), all.all_distinct(key => key)
  require every key in found { all.has(key) }
  require every key in all {
    if passes(key) { found.has(key) }
  }

  claim found.count(passes) == all.count(passes)

  subset_counts_no_more(found, passes, all, passes)
  subset_counts_no_more(all, passes, found, passes)
}

pub proof fn same_keys_add_up_alike<T: Exact>(found: [T], wanted: [T], amount: fn(T) -> Int) {
  require found.all_distinct(key => key), wanted.all_distinct(key => key)
  require every key in found { wanted.has(key) }
  require every key in wanted { found.has(key) }
  claim found.size == wanted.size and found.sum(amount) == wanted.sum(amount)

  // Take the first key out of both lists, and go on with the rest.
  if wanted.size > 0 { prove found.has(wanted[0]) }
  if found.size > 0 and wanted.find(found[0]) is some(at) {
    sum_without(wanted, at, amount)
    distinct_without(wanted, at, key => key)
    same_keys_add_up_alike(found[1..], wanted.without(at), amount)
  }
}

pub proof fn parts_add_up<T: Exact>(
  keys: [T],
  whole: fn(T) -> Bool,
  part: fn(T) -> Bool,
  rest: fn(T) -> Bool,
) {
  require every key in keys { Int(whole(key)) == Int(part(key)) + Int(rest(key)) }
  claim keys.count(whole) == keys.count(part) + keys.count(rest)

  if keys.size > 0 { parts_add_up(keys[1..], whole, part, rest) }
}

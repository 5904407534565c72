// How many marks a target covers, for proofs. A survey, a preview and a strike each count them in
// their own way, and each is proved to get this number.
import ./history { History, Mark, MarkKey }
import ./state { State }
import ./strikes { Strike, Target }

pub spec fn is_covered(history: History, target: Target, key: MarkKey) -> Bool {
  history.mark(key.0, key.1) is some(mark) and target.covers(key.0, mark)
}

pub spec fn covered(history: History, target: Target) -> Int {
  covered_among(history, target, history.mark_keys())
}

pub spec fn covered_among(history: History, target: Target, keys: [MarkKey]) -> Int {
  keys.count(key => is_covered(history, target, key))
}

pub spec fn covered_left_of(history: History, target: Target, x: Int) -> Int {
  claim if x <= target.area.first.x { result == 0 }
  claim if x > target.area.last.x { result == covered(history, target) }

  history.mark_keys().count(key => is_covered(history, target, key) and key.0.x < x)
}

// Whether `walked` has each of a walk's rows once, apart from those that are left.
pub spec fn has_walked(
  walked: [MarkKey],
  rows: SpecMap<MarkKey, Mark>,
  left: SpecMap<MarkKey, Mark>,
) -> Bool {
  walked.all_distinct(key => key) and every key: MarkKey {
    walked.has(key) == (rows.get(key) is not none and left.get(key) is none)
  }
}

// A walk that meets each of a column's marks once counts that column's share.
pub proof fn columns_add_up(history: History, target: Target, x: Int, walked: [MarkKey]) {
  require walked.all_distinct(key => key)
  require every key: MarkKey {
    if is_covered(history, target, key) { walked.has(key) == (key.0.x == x) }
  }

  claim covered_left_of(history, target, x + 1)
    == covered_left_of(history, target, x) + covered_among(history, target, walked)

  same_count(
    history.mark_keys(),
    key => is_covered(history, target, key) and key.0.x == x,
    walked,
    key => is_covered(history, target, key),
  )
}

// If nothing else is painted, undone or struck meanwhile, a strike removes as many marks as it
// covered.
pub proof fn all_are_removed(before: State, order: Strike, after: State) {
  require before.is_consistent(), order.is_all_that_happened(before, after)
  claim before.history.mark_count() - after.history.mark_count()
    == covered(before.history, order.target)

  same_count(
    before.history.mark_keys(),
    key => not is_covered(before.history, order.target, key),
    after.history.mark_keys(),
    _ => true,
  )
}

proof fn same_count(
  keys: [MarkKey],
  test: fn(MarkKey) -> Bool,
  others: [MarkKey],
  other_test: fn(MarkKey) -> Bool,
) {
  require keys.all_distinct(key => key), others.all_distinct(key => key)
  require every key: MarkKey {
    (keys.has(key) and test(key)) == (others.has(key) and other_test(key))
  }

  claim keys.count(test) == others.count(other_test)

  pigeonhole(keys.filter(test), key => key, others.filter(other_test))
  pigeonhole(others.filter(other_test), key => key, keys.filter(test))
}

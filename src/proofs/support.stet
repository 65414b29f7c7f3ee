// What the two loops of `judge_read` carry along, and why that comes to `level_of`.

part of support

// How far it is from `at` back to a doubtful left side, or 43 if it's more than that.
spec fn doubt_before(left: [Evidence], rules: Rules, at: Int) -> Int {
  decreases at + 1
  claim 0 <= result <= 43
  claim if result < 43 { at - result >= 0 and casts_doubt(left, rules, at - result) }
  claim every i in 0..at + 1 {
    if casts_doubt(left, rules, i) { result <= at - i }
  }

  if at < 0 { return 43 }
  if casts_doubt(left, rules, at) { 0 } else { min(doubt_before(left, rules, at - 1) + 1, 43) }
}

spec fn doubt_after(right: [Evidence], rules: Rules, at: Int) -> Int {
  decreases right.size - at
  claim 0 <= result <= 43
  claim if result < 43 {
    at + result < right.size and casts_doubt(right, rules, at + result)
  }

  claim every i in at..right.size {
    if casts_doubt(right, rules, i) { result <= i - at }
  }

  if at >= right.size { return 43 }
  if casts_doubt(right, rules, at) { 0 } else { min(doubt_after(right, rules, at + 1) + 1, 43) }
}

// Whether the reads have forked before `at`, and not yet joined.
spec fn is_apart_before(left: [Evidence], right: [Evidence], at: Int) -> Bool {
  decreases at
  claim result == any fork in 0..at {
    side(left, fork).has_rival and every i in fork..at { not side(right, i).has_rival }
  }

  at > 0
    and not side(right, at - 1).has_rival
    and (side(left, at - 1).has_rival or is_apart_before(left, right, at - 1))
}

spec fn is_apart_after(left: [Evidence], right: [Evidence], at: Int) -> Bool {
  decreases right.size - at
  claim result == any join in at + 1..right.size {
    side(right, join).has_rival and every i in at + 1..join + 1 { not side(left, i).has_rival }
  }

  at + 1 < right.size
    and not side(left, at + 1).has_rival
    and (side(right, at + 1).has_rival or is_apart_after(left, right, at + 1))
}

// Whether the first loop finds the letter rare or conflicting.
spec fn is_marked_from_left(left: [Evidence], right: [Evidence], rules: Rules, at: Int) -> Bool {
  is_rare(left, right, rules, at)
    or is_apart_before(left, right, at)
    or side(left, at).has_rival
    or side(right, at).has_rival
}

spec fn is_marked(left: [Evidence], right: [Evidence], rules: Rules, at: Int) -> Bool {
  is_marked_from_left(left, right, rules, at) or is_apart_after(left, right, at)
}

// Where the margin of the last such letter before `at` ends.
spec fn margin_end(left: [Evidence], right: [Evidence], rules: Rules, at: Int) -> Int {
  decreases at
  claim result == -1
    or (0 <= result - rules.margin < at
      and is_marked_from_left(left, right, rules, result - rules.margin))
  claim every i in 0..at {
    if is_marked_from_left(left, right, rules, i) { i + rules.margin <= result }
  }

  if at <= 0 { return -1 }
  if is_marked_from_left(left, right, rules, at - 1) {
    at - 1 + rules.margin
  } else {
    margin_end(left, right, rules, at - 1)
  }
}

spec fn margin_start(left: [Evidence], right: [Evidence], rules: Rules, at: Int) -> Int {
  decreases left.size - at
  claim result == left.size
    or (at <= result + rules.margin < left.size
      and is_marked(left, right, rules, result + rules.margin))
  claim every i in at..left.size {
    if is_marked(left, right, rules, i) { result <= i - rules.margin }
  }

  if at >= left.size { return left.size }
  if is_marked(left, right, rules, at) {
    at - rules.margin
  } else {
    margin_start(left, right, rules, at + 1)
  }
}

spec fn level_from_left(left: [Evidence], right: [Evidence], rules: Rules, at: Int) -> Support {
  if is_rare(left, right, rules, at) { return :rare }
  if is_marked_from_left(left, right, rules, at) { return :conflicting }
  if at <= margin_end(left, right, rules, at) { return :nearby }
  by_agreeing(max(side(left, at).count, side(right, at).count))
}

spec fn level_both_ways(left: [Evidence], right: [Evidence], rules: Rules, at: Int) -> Support {
  if is_rare(left, right, rules, at) { return :rare }
  if is_marked(left, right, rules, at) { return :conflicting }
  if at <= margin_end(left, right, rules, at) or at >= margin_start(left, right, rules, at + 1) {
    return :nearby
  }

  if doubt_before(left, rules, at) + doubt_after(right, rules, at) < 43 { return :unclear }
  by_agreeing(max(side(left, at).count, side(right, at).count))
}

proof fn both_ways(left: [Evidence], right: [Evidence], rules: Rules, at: Int) {
  require left.size == right.size, 0 <= at < left.size
  claim level_of(left, right, rules, at) == level_both_ways(left, right, rules, at)
}

proof fn supported_is_undisputed(left: [Evidence], right: [Evidence], rules: Rules, at: Int) {
  require left.size == right.size,
    0 <= at < left.size,
    level_of(left, right, rules, at) is :low | :medium | :high
  claim is_undisputed(left[at], right[at], rules)
}

proof fn doubts_enclose(
  left: [Evidence],
  right: [Evidence],
  rules: Rules,
  first: Int,
  last: Int,
  at: Int,
) {
  require left.size == right.size, 0 <= first <= at <= last < left.size, last - first <= 42
  require left[first].has_rival or left[first].count < rules.min_count
  require right[last].has_rival or right[last].count < rules.min_count
  claim level_of(left, right, rules, at) is not :low | :medium | :high
}

// Whether the two say the same, apart from counts that are too low to matter.
spec fn are_alike(a: [Evidence], b: [Evidence], rules: Rules) -> Bool {
  a.size == b.size and every at in 0..a.size { is_alike(a[at], b[at], rules) }
}

spec fn is_alike(a: Evidence, b: Evidence, rules: Rules) -> Bool {
  a.has_rival == b.has_rival and (a.count == b.count or max(a.count, b.count) < rules.min_count)
}

proof fn low_counts_dont_matter(
  left: [Evidence],
  right: [Evidence],
  other_left: [Evidence],
  other_right: [Evidence],
  rules: Rules,
  at: Int,
) {
  require are_alike(left, other_left, rules), are_alike(right, other_right, rules)
  claim level_of(left, right, rules, at) == level_of(other_left, other_right, rules, at)
}

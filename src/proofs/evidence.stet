// Why looking up a whole block's contexts in batches gives each read its own evidence.

part of support

// The context at a position in a block's letters, if one of the first `count` reads has one there.
spec fn context_among(letters: [u8], lengths: [Size], count: Int, at: Int) -> Context? {
  decreases count

  if not 0 < count <= lengths.size { return none }
  start = lengths[..count - 1].sum()
  if at < start { return context_among(letters, lengths, count - 1, at) }
  contexts.at(letters_of_read(letters, lengths, count - 1), at - start)
}

spec fn context_in(letters: [u8], lengths: [Size], at: Int) -> Context? {
  opaque
  context_among(letters, lengths, lengths.size, at)
}

spec fn is_found(context: Context, letters: [u8], lengths: [Size]) -> Bool {
  context_in(letters, lengths, context.start) is some(real)
    and real.key == context.key
    and real.before == context.before
    and real.after == context.after
}

// Whether the lists have what the context at this position says, or zeros if there's none.
spec fn is_written(
  left: [Evidence],
  right: [Evidence],
  context: Context?,
  at: Int,
  counted: Counts,
  rules: Rules,
) -> Bool {
  (not 0 <= at < right.size or side(right, at) == about_previous(context, counted, rules))
    and (not 0 <= at + 22 < left.size or side(left, at + 22) == about_next(context, counted, rules))
}

// Whether that's so everywhere, but for the contexts that are waiting and those from `end` on.
spec fn is_gathered(
  left: [Evidence],
  right: [Evidence],
  letters: [u8],
  lengths: [Size],
  counted: Counts,
  rules: Rules,
  waiting: [Context],
  end: Int,
) -> Bool {
  left.size == letters.size + 2
    and right.size == letters.size + 2
    and (every context in waiting { is_found(context, letters, lengths) })
    and every at in -22..letters.size + 2 {
      is_written(left, right, context_in(letters, lengths, at), at, counted, rules)
        or (context_in(letters, lengths, at) is not none
          and (end <= at < letters.size or any context in waiting { context.start == at }))
    }
}

proof fn one_more_written(
  old_left: [Evidence],
  old_right: [Evidence],
  left: [Evidence],
  right: [Evidence],
  letters: [u8],
  lengths: [Size],
  counted: Counts,
  rules: Rules,
  waiting: [Context],
  end: Int,
) {
  require is_gathered(old_left, old_right, letters, lengths, counted, rules, waiting, end),
    waiting.size > 0
  require waiting[0].start + 22 < old_left.size
  require left
    == old_left.with_item_at(waiting[0].start + 22, about_next(waiting[0], counted, rules))
  require right
    == old_right.with_item_at(waiting[0].start, about_previous(waiting[0], counted, rules))
  claim is_gathered(left, right, letters, lengths, counted, rules, waiting[1..], end)
}

// No context lies outside the reads, or sees a letter beyond their ends.
proof fn contexts_are_inside(letters: [u8], lengths: [Size], count: Int, at: Int) {
  require 0 <= count <= lengths.size, lengths.sum() == letters.size

  about context_among(letters, lengths, count, at)

  decreases count

  claim if context_among(letters, lengths, count, at) is some(context) {
    0 <= at
      and at + 21 <= lengths[..count].sum()
      and (at + 21 < lengths[..count].sum() or context.after == contexts.no_neighbor)
  }

  if count > 0 { contexts_are_inside(letters, lengths, count - 1, at) }
}

// Later reads change nothing before their start, and see no letter there.
proof fn later_reads(letters: [u8], lengths: [Size], first: Int, count: Int, at: Int) {
  require 0 <= first <= count <= lengths.size, lengths.sum() == letters.size
  decreases count
  claim if at < lengths[..first].sum() {
    context_among(letters, lengths, count, at) == context_among(letters, lengths, first, at)
  }

  claim if at == lengths[..first].sum()
      and context_among(letters, lengths, count, at) is some(context) {
    context.before == contexts.no_neighbor
  }

  if count > first { later_reads(letters, lengths, first, count - 1, at) }
}

proof fn contexts_of_read(letters: [u8], lengths: [Size], number: Int) {
  require 0 <= number < lengths.size, lengths.sum() == letters.size

  spec start = lengths[..number].sum()
  claim every at in start..start + lengths[number] {
    context_in(letters, lengths, at)
      == contexts.at(letters_of_read(letters, lengths, number), at - start)
  } by {
    later_reads(letters, lengths, number + 1, lengths.size, at)
  }
}

proof fn sides_of_read(
  letters: [u8],
  lengths: [Size],
  number: Int,
  counted: Counts,
  rules: Rules,
  left: [Evidence],
  right: [Evidence],
) {
  require 0 <= number < lengths.size, lengths.sum() == letters.size
  require is_gathered(left, right, letters, lengths, counted, rules, [], letters.size)

  spec start = lengths[..number].sum()
  spec end = start + lengths[number]
  spec own = letters_of_read(letters, lengths, number)
  claim left[start + 1..end + 1] == left_sides(own, counted, rules)
  claim right[start + 1..end + 1] == right_sides(own, counted, rules)

  contexts_of_read(letters, lengths, number)
  prove own.size == lengths[number] and end <= letters.size
  prove every at in 0..own.size {
    left[start + 1 + at] == about_next(contexts.at(own, at - 21), counted, rules)
  } by {
    later_reads(letters, lengths, number, lengths.size, start + at - 21)
    prove is_written(
      left,
      right,
      context_in(letters, lengths, start + at - 21),
      start + at - 21,
      counted,
      rules,
    )
  }

  prove every at in 0..own.size {
    right[start + 1 + at] == about_previous(contexts.at(own, at + 1), counted, rules)
  } by {
    later_reads(letters, lengths, number + 1, lengths.size, start + at + 1)
  }
}

// A neighbor's count is enough just if enough reads have it and its context.
proof fn tally_counts_reads(
  reads: [List<u8>],
  counted: Counts,
  rules: Rules,
  letters: List<u8>,
  start: Int,
) {
  require counted.are_exact(reads, rules.min_count),
    every other in reads { other.size <= Size.largest() }

  spec context = contexts.at(letters, start)
  claim (about_next(context, counted, rules).count >= rules.min_count)
    == (reads_with(reads, letters, start) >= rules.min_count)
  claim (about_previous(context, counted, rules).count >= rules.min_count)
    == (reads_with(reads, letters, start - 1) >= rules.min_count)

  if context is some(found) {
    prove every other in reads {
      contexts.has_sequence(other, letters, start)
          == (found.after != contexts.no_neighbor and contexts.shows(other, found.key, found.after))
        and contexts.has_sequence(other, letters, start - 1)
          == (found.before != contexts.no_neighbor
            and contexts.shows(other, found.key, found.before))
    } by {
      contexts.counts_stand_for_sequences(letters, found, other)
    }
  }
}

// At a variety's first difference, the left side either shows its letter, or says nothing.
proof fn parting_is_noticed(
  reads: [List<u8>],
  counted: Counts,
  rules: Rules,
  letters: List<u8>,
  variant: List<u8>,
  first: Int,
  last: Int,
) {
  require counted.are_exact(reads, rules.min_count),
    every other in reads { other.size <= Size.largest() }
  require contexts.differs_between(variant, letters, first, last)
  require is_real_cluster(reads, rules, variant, first, last)

  spec said = about_next(contexts.at(letters, first - 21), counted, rules)
  claim said.has_rival or said.count < rules.min_count

  contexts.variants_are_rivals(letters, variant, first, last)
  tally_counts_reads(reads, counted, rules, variant, first - 21)
}

proof fn meeting_is_noticed(
  reads: [List<u8>],
  counted: Counts,
  rules: Rules,
  letters: List<u8>,
  variant: List<u8>,
  first: Int,
  last: Int,
) {
  require counted.are_exact(reads, rules.min_count),
    every other in reads { other.size <= Size.largest() }
  require contexts.differs_between(variant, letters, first, last)
  require is_real_cluster(reads, rules, variant, first, last)

  spec said = about_previous(contexts.at(letters, last + 1), counted, rules)
  claim said.has_rival or said.count < rules.min_count

  contexts.variants_are_rivals(letters, variant, first, last)
  tally_counts_reads(reads, counted, rules, variant, last + 1)
}

// Whether the two only differ in counts that are too low to matter.
spec fn agree(a: Counts, b: Counts, rules: Rules) -> Bool {
  every key: contexts.Key {
    every n in 0..8 {
      (first, second) = (a.tally(key).count(u8(n)), b.tally(key).count(u8(n)))
      first == second or max(first, second) < rules.min_count
    }
  }
}

proof fn sides_are_alike(context: Context?, a: Counts, b: Counts, rules: Rules) {
  require agree(a, b, rules)
  claim is_alike(about_next(context, a, rules), about_next(context, b, rules), rules)
  claim is_alike(about_previous(context, a, rules), about_previous(context, b, rules), rules)
}

proof fn read_is_judged_alike(letters: [u8], a: Counts, b: Counts, rules: Rules) {
  require agree(a, b, rules)
  claim support_in(letters, a, rules) == support_in(letters, b, rules)

  (left, right) = (left_sides(letters, a, rules), right_sides(letters, a, rules))
  (other_left, other_right) = (left_sides(letters, b, rules), right_sides(letters, b, rules))
  prove every at in 0..letters.size {
    is_alike(left[at], other_left[at], rules) and is_alike(right[at], other_right[at], rules)
  } by {
    sides_are_alike(contexts.at(letters, at - 21), a, b, rules)
    sides_are_alike(contexts.at(letters, at + 1), a, b, rules)
  }

  prove every at in 0..letters.size {
    level_of(left, right, rules, at) == level_of(other_left, other_right, rules, at)
  } by {
    low_counts_dont_matter(left, right, other_left, other_right, rules, at)
  }
}

// Judges how well other reads support each letter.
//
// A letter is looked up twice, by the context on its left and by the one on its right. Where the
// left one is also followed by another letter, the reads *fork*, and where the right one also
// follows another letter, they *join*. Two varieties that differ in one letter fork and join at
// that letter. If they differ in several that are close together, or by an insertion, they fork at
// the first and join at the last, so everything from a fork to a join is a conflict. In a read that
// lacks the inserted letters, or where they lengthen a repeat, the join can come before the fork.
// Then both conflicts run outward.
//
// That can miss differences. A side is *blind* if its context says nothing, as near a misread
// letter or the end of the read, and then it shows no fork or join. And the next join may be a
// third variety's. So a side is *doubtful* if it's blind or has a rival, and a short stretch from a
// doubtful left side to a doubtful right side is unclear, and is kept too.

part proofs/evidence, proofs/support

import ./contexts { Context }
import ./counts { Count, Counts }
import ./fastq { letters_of_read }

pub type Support = rare | conflicting | nearby | unclear | low | medium | high

// Whether a score has to stay as it is.
pub fn Support.is_kept(self) -> Bool { self is :rare | :conflicting | :nearby | :unclear }

pub const medium_count = 8
pub const high_count = counts.max_count

// A letter's own read is in its count, so it takes two for another read to agree.
pub type MinCount = u8 where 2 <= it <= counts.max_count, "must be from 2 to 15"

pub data Rules {
  min_count: MinCount,  // A letter that fewer reads have is rare, and can't cause a conflict.
  margin: Size,         // This many letters on each side of a rare or conflicting one are nearby.
}

// Two differences only hide each other within a context, so this is enough for any three.
const widest_unclear = 2 * contexts.size

// Nearly every lookup misses the cache, so they're made in batches, and each is begun well ahead.
const lookups_at_once = 1500
const prefetch_distance = 32

// What the context on one side says about a letter. Without a context, it's all zeros.
data Evidence { count: Count = 0, has_rival: Bool = false }

fn Evidence.is_doubtful(self, rules: Rules) -> Bool { (@count < rules.min_count) | @has_rival }

// Returns the support of each letter of the reads.
pub fn judge(letters: [u8], lengths: [Size], counted: Counts, rules: Rules) -> List<Support> {
  require lengths.sum() == letters.size

  claim result.size == letters.size
  claim result == support_of(letters, lengths, counted, rules)

  (left, right) = gather_evidence(letters, lengths, counted, rules)
  var support = List.filled(letters.size, Support.rare), start = 0
  for number, length in lengths {
    invariant start == lengths[..number].sum() and support.size == letters.size
    invariant support[..start] == range_list(0, number)
      .flat_map(i => support_in(letters_of_read(letters, lengths, i), counted, rules))

    end = start + length
    proof sides_of_read(letters, lengths, number, counted, rules, left, right)
    judge_read(left[start + 1..end + 1], right[start + 1..end + 1], rules, edit support[start..end])
    prove support[start..end]
      == support_in(letters_of_read(letters, lengths, number), counted, rules)
    start = end
  }

  support
}

// Each read is judged by itself.
pub spec fn support_of(letters: [u8], lengths: [Size], counted: Counts, rules: Rules) -> [Support] {
  range_list(0, lengths.size)
    .flat_map(number => support_in(letters_of_read(letters, lengths, number), counted, rules))
}

spec fn support_in(letters: [u8], counted: Counts, rules: Rules) -> List<Support> {
  (left, right) = (left_sides(letters, counted, rules), right_sides(letters, counted, rules))
  range_list(0, letters.size).map(at => level_of(left, right, rules, at))
}

// What the 21 letters before each letter of a read say about it.
spec fn left_sides(letters: [u8], counted: Counts, rules: Rules) -> [Evidence] {
  range_list(0, letters.size)
    .map(at => about_next(contexts.at(letters, at - contexts.size), counted, rules))
}

spec fn right_sides(letters: [u8], counted: Counts, rules: Rules) -> [Evidence] {
  range_list(0, letters.size)
    .map(at => about_previous(contexts.at(letters, at + 1), counted, rules))
}

spec fn about_next(context: Context?, counted: Counts, rules: Rules) -> Evidence {
  if context is some(found) {
    evidence(counted.tally(found.key), found.after, rules)
  } else {
    Evidence {}
  }
}

spec fn about_previous(context: Context?, counted: Counts, rules: Rules) -> Evidence {
  if context is some(found) {
    evidence(counted.tally(found.key), found.before, rules)
  } else {
    Evidence {}
  }
}

// The harm that mustn't happen, in terms of the reads' letters alone. If a letter's score may be
// smoothed, then enough reads have that letter next to the same 21 others, and on neither side do
// that many have another letter in its place.
pub proof fn supported_letters_are_agreed_on(
  reads: [List<u8>],
  counted: Counts,
  rules: Rules,
  letters: List<u8>,
  at: Size,
  variant: List<u8>,
) {
  require counted.are_exact(reads, rules.min_count)
  require at < letters.size, support_in(letters, counted, rules)[at] is :low | :medium | :high

  claim max(reads_with(reads, letters, at - 21), reads_with(reads, letters, at)) >= rules.min_count
  claim if contexts.is_variant(variant, letters, at) {
    max(reads_with(reads, variant, at - 21), reads_with(reads, variant, at)) < rules.min_count
  }

  (left, right) = (left_sides(letters, counted, rules), right_sides(letters, counted, rules))
  supported_is_undisputed(left, right, rules, at)
  prove left[at] == about_next(contexts.at(letters, at - 21), counted, rules)
  prove right[at] == about_previous(contexts.at(letters, at + 1), counted, rules)
  tally_counts_reads(reads, counted, rules, letters, at - 21)
  tally_counts_reads(reads, counted, rules, letters, at + 1)
  if contexts.is_variant(variant, letters, at) {
    contexts.variants_are_rivals(letters, variant, at, at)
    tally_counts_reads(reads, counted, rules, variant, at - 21)
    tally_counts_reads(reads, counted, rules, variant, at + 1)
  }
}

// Nor is a letter smoothed where another variety differs in several letters that are close
// together, whatever other varieties the reads are from. `variant` is the read with that
// variety's letters from `first` to `last`.
pub proof fn clusters_of_differences_are_kept(
  reads: [List<u8>],
  counted: Counts,
  rules: Rules,
  letters: List<u8>,
  variant: List<u8>,
  first: Size,
  last: Size,
  at: Size,
) {
  require counted.are_exact(reads, rules.min_count)
  require contexts.differs_between(variant, letters, first, last), last - first <= 42
  require is_real_cluster(reads, rules, variant, first, last)
  require first <= at <= last

  claim support_in(letters, counted, rules)[at] is not :low | :medium | :high

  parting_is_noticed(reads, counted, rules, letters, variant, first, last)
  meeting_is_noticed(reads, counted, rules, letters, variant, first, last)
  (left, right) = (left_sides(letters, counted, rules), right_sides(letters, counted, rules))
  doubts_enclose(left, right, rules, first, last, at)
}

// Counts of the same reads judge every letter alike, whatever each has left out. So saved counts do
// what fresh ones would, at the `min_count` that they were saved with or any higher one.
pub proof fn saved_counts_judge_like_fresh_ones(
  reads: [List<u8>],
  saved: Counts,
  saved_min_count: Count,
  fresh: Counts,
  rules: Rules,
  letters: List<u8>,
  lengths: List<Size>,
) {
  require saved.are_exact(reads, saved_min_count), saved_min_count <= rules.min_count
  require fresh.are_exact(reads, rules.min_count)

  claim support_of(letters, lengths, saved, rules) == support_of(letters, lengths, fresh, rules)

  prove every number in 0..lengths.size {
    support_in(letters_of_read(letters, lengths, number), saved, rules)
      == support_in(letters_of_read(letters, lengths, number), fresh, rules)
  } by {
    read_is_judged_alike(letters_of_read(letters, lengths, number), saved, fresh, rules)
  }
}

// Whether enough reads have each 22 letters of `variant` that overlap these.
spec fn is_real_cluster(
  reads: [List<u8>],
  rules: Rules,
  variant: [u8],
  first: Int,
  last: Int,
) -> Bool {
  contexts.are_known(variant, first, last + 1 - first) and every start in first - 21..last + 1 {
    if contexts.are_known(variant, start, 22) {
      reads_with(reads, variant, start) >= rules.min_count
    }
  }
}

// How many reads have the 22 letters that begin at `start`, on either strand.
spec fn reads_with(reads: [List<u8>], letters: [u8], start: Int) -> Int {
  reads.count(other => contexts.has_sequence(other, letters, start))
}

// Returns what the contexts on the left and on the right say about each letter, at that letter's
// position plus one. A context at the end of a read writes its zeros to the next position, which
// is either a spare or a letter that has no context on that side.
simd fn gather_evidence(
  letters: [u8],
  lengths: [Size],
  counted: Counts,
  rules: Rules,
) -> (List<Evidence>, List<Evidence>) {
  proved require lengths.sum() == letters.size
  claim is_gathered(result.0, result.1, letters, lengths, counted, rules, [], letters.size)

  var left = List.filled(letters.size + 2, Evidence {}), right = copy left
  var found = List<Context>(), start = 0
  for number, length in lengths {
    invariant start == lengths[..number].sum() and (number < lengths.size or found.is_empty())
    invariant is_gathered(left, right, letters, lengths, counted, rules, found, start)

    proof contexts_of_read(letters, lengths, number)
    var scan = contexts.of(letters[start..start + length])
    loop {
      invariant is_gathered(
        left,
        right,
        letters,
        lengths,
        counted,
        rules,
        found,
        start + max(scan.position(), 0),
      )

      context = scan.next() else break
      found.push(Context { ..context, start: start + context.start })
    }

    start += length
    if found.size < lookups_at_once and number + 1 < lengths.size { continue }
    for i, context in found {
      // The contexts before this one have been looked up.
      invariant is_gathered(left, right, letters, lengths, counted, rules, found[i..], start)

      spec was = (left, right)
      if found.get(i + prefetch_distance) is some(later) { counted.prefetch(later.key) }
      tally = counted.get(context.key)
      right[context.start] = evidence(tally, context.before, rules)
      left[context.start + contexts.size + 1] = evidence(tally, context.after, rules)

      // Those two writes are all that this context adds to the evidence.
      proof one_more_written(
        was.0,
        was.1,
        left,
        right,
        letters,
        lengths,
        counted,
        rules,
        found[i..],
        start,
      )
    }

    found.clear()
  }

  (left, right)
}

inline fn evidence(tally: counts.Tally, neighbor: contexts.Neighbor, rules: Rules) -> Evidence {
  Evidence { count: tally.count(neighbor), has_rival: tally.has_rival(neighbor, rules.min_count) }
}

fn judge_read(left: [Evidence], right: [Evidence], rules: Rules, edit support: [Support]) {
  require left.size == support.size, right.size == support.size

  // A letter is never smoothed unless enough reads agree with it, and too few disagree.
  claim every at in 0..support.size {
    if not support[at].is_kept() { is_undisputed(left[at], right[at], rules) }
  }

  claim every at in 0..support.size { support[at] == level_of(left, right, rules, at) }

  // How far back the last doubtful left side is, where `far` stands for anything further.
  far = u8(widest_unclear + 1)
  var since_doubt = List.filled(support.size, far), distance = far
  var is_apart = false, kept_until = -1
  for at in 0..support.size {
    invariant distance == doubt_before(left, rules, at - 1)
    invariant is_apart == is_apart_before(left, right, at)
    invariant kept_until == margin_end(left, right, rules, at)
    invariant since_doubt.size == support.size
      and every i in 0..at { since_doubt[i] == doubt_before(left, rules, i) }
    invariant every i in 0..at { support[i] == level_from_left(left, right, rules, i) }

    distance = if left[at].is_doubtful(rules) { 0 } else { min(distance + 1, far) }
    since_doubt[at] = distance
    count = max(left[at].count, right[at].count)
    is_apart = is_apart or left[at].has_rival
    if count < rules.min_count or is_apart or right[at].has_rival {
      support[at] = if count < rules.min_count { :rare } else { :conflicting }
      kept_until = at + rules.margin
      is_apart = is_apart and not right[at].has_rival
    } else {
      support[at] = if at <= kept_until { :nearby } else { by_count(count) }
    }
  }

  // The same from right to left, for a read that begins between a fork and its join.
  is_apart = false
  distance = far
  var kept_from = support.size
  for at in reverse 0..support.size {
    invariant distance == doubt_after(right, rules, at)
    invariant is_apart == is_apart_after(left, right, at - 1)
    invariant kept_from == margin_start(left, right, rules, at)

    // The letters that both loops have passed are settled, and the rest are as the first left them.
    invariant every i in 0..at { support[i] == level_from_left(left, right, rules, i) }
    invariant every i in at..support.size { support[i] == level_of(left, right, rules, i) }

    proof both_ways(left, right, rules, at)
    distance = if right[at].is_doubtful(rules) { 0 } else { min(distance + 1, far) }
    is_apart = is_apart or right[at].has_rival
    if is_apart and support[at] != :rare { support[at] = :conflicting }
    is_apart = is_apart and not left[at].has_rival
    if support[at] is :rare | :conflicting {
      kept_from = at - rules.margin
    } else if at >= kept_from {
      support[at] = :nearby
    } else if Int(since_doubt[at]) + distance < far and support[at] != :nearby {
      support[at] = :unclear
    }
  }
}

// The README's rules, for the letter at `at` in a read with this evidence.
spec fn level_of(left: [Evidence], right: [Evidence], rules: Rules, at: Int) -> Support {
  opaque

  if is_rare(left, right, rules, at) { return :rare }
  if is_conflicting(left, right, at) { return :conflicting }
  if is_nearby(left, right, rules, at) { return :nearby }
  if is_unclear(left, right, rules, at) { return :unclear }
  by_agreeing(max(side(left, at).count, side(right, at).count))
}

spec fn by_agreeing(count: Int) -> Support {
  if count >= 15 { :high } else if count >= 8 { :medium } else { :low }
}

spec fn side(sides: [Evidence], at: Int) -> Evidence { sides.get(at) else Evidence {} }

spec fn is_rare(left: [Evidence], right: [Evidence], rules: Rules, at: Int) -> Bool {
  side(left, at).count < rules.min_count and side(right, at).count < rules.min_count
}

// It's between a fork and the next join, or between a join and the last fork. Either of the two may
// be beyond the end of the read.
spec fn is_conflicting(left: [Evidence], right: [Evidence], at: Int) -> Bool {
  follows_fork(left, right, at) or leads_to_join(left, right, at)
}

spec fn follows_fork(left: [Evidence], right: [Evidence], at: Int) -> Bool {
  any fork in 0..at + 1 {
    side(left, fork).has_rival and every i in fork..at { not side(right, i).has_rival }
  }
}

spec fn leads_to_join(left: [Evidence], right: [Evidence], at: Int) -> Bool {
  any join in at..right.size {
    side(right, join).has_rival and every i in at + 1..join + 1 { not side(left, i).has_rival }
  }
}

spec fn is_nearby(left: [Evidence], right: [Evidence], rules: Rules, at: Int) -> Bool {
  any other in 0..left.size {
    at - rules.margin <= other <= at + rules.margin
      and (is_rare(left, right, rules, other) or is_conflicting(left, right, other))
  }
}

spec fn is_unclear(left: [Evidence], right: [Evidence], rules: Rules, at: Int) -> Bool {
  any from in 0..at + 1 {
    casts_doubt(left, rules, from)
      and any to in at..right.size { casts_doubt(right, rules, to) and to - from <= 42 }
  }
}

spec fn casts_doubt(sides: [Evidence], rules: Rules, at: Int) -> Bool {
  side(sides, at).count < rules.min_count or side(sides, at).has_rival
}

spec fn is_undisputed(left: Evidence, right: Evidence, rules: Rules) -> Bool {
  (left.count >= rules.min_count or right.count >= rules.min_count)
    and not left.has_rival
    and not right.has_rival
}

fn by_count(count: Count) -> Support {
  if count >= high_count { :high } else if count >= medium_count { :medium } else { :low }
}

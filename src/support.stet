// Judges how well other reads support each letter.
//
// A letter is looked up twice, by the context on its left and by the one on its right. Where the
// left one is also followed by another letter, the reads *fork*, and where the right one also
// follows another letter, they *join*. Two varieties that differ in one letter fork and join at
// that letter. If they differ in several that are close together, or by an insertion, they fork at
// the first and join at the last, so everything from a fork to a join is a conflict.

import ./contexts { Context }
import ./counts { Count, Counts }

pub type Support = rare | conflicting | nearby | low | medium | high

// Whether a score has to stay as it is.
pub fn Support.is_kept(self) -> Bool { self is :rare | :conflicting | :nearby }

pub const medium_count = 8
pub const high_count = counts.max_count

// A letter's own read is in its count, so it takes two for another read to agree.
pub type MinCount = u8 where 2 <= it <= counts.max_count, "must be from 2 to 15"

pub data Rules {
  min_count: MinCount,  // A letter that fewer reads have is rare, and can't cause a conflict.
  margin: Size,         // This many letters on each side of a rare or conflicting one are nearby.
}

// What the context on one side says about a letter. Without a context, it's all zeros.
data Evidence { count: Count = 0, has_rival: Bool = false }

// Returns the support of each letter of the reads.
pub fn judge(letters: [u8], lengths: [Size], counted: Counts, rules: Rules) -> List<Support> {
  claim result.size == letters.size

  var support = List.filled(letters.size, Support.rare), at = 0
  var found = List<Context>(), left = List<Evidence>(), right = List<Evidence>()
  for length in lengths {
    // Nearly every lookup misses the cache, so all of a read's are started before any is used.
    found.clear()
    contexts.each(letters[at..at + length], context => {
      counted.prefetch(context.key)
      found.push(context)
    })

    // A letter's evidence is one place to its right, so that both ends of the read have a spare.
    left.clear()
    left.grow_to(length + 2, Evidence {})
    right.clear()
    right.grow_to(length + 2, Evidence {})
    for context in found {
      tally = counted.get(context.key)
      right[context.start] = evidence(tally, context.before, rules)
      left[context.start + contexts.size + 1] = evidence(tally, context.after, rules)
    }

    judge_read(left[1..length + 1], right[1..length + 1], rules, edit support[at..at + length])
    at += length
  }

  support
}

inline fn evidence(tally: counts.Tally, neighbor: contexts.Neighbor, rules: Rules) -> Evidence {
  Evidence { count: tally.count(neighbor), has_rival: tally.has_rival(neighbor, rules.min_count) }
}

fn judge_read(left: [Evidence], right: [Evidence], rules: Rules, edit support: [Support]) {
  require left.size == support.size, right.size == support.size

  // A letter is never smoothed unless enough reads agree with it, and too few disagree.
  claim every at in 0..support.size {
    if not support[at].is_kept() { is_undisputed(left[at], right[at], rules) }
  }

  var is_apart = false, kept_until = -1
  for at in 0..support.size {
    invariant every done in 0..at {
      if not support[done].is_kept() { is_undisputed(left[done], right[done], rules) }
    }

    count = max(left[at].count, right[at].count)
    is_apart = is_apart or left[at].has_rival
    if count < rules.min_count or is_apart or right[at].has_rival {
      support[at] = if count < rules.min_count { :rare } else { :conflicting }
      kept_until = at + rules.margin
      is_apart = is_apart and not right[at].has_rival
    } else {
      support[at] = if at <= kept_until { :nearby } else { by_count(count) }
    }
  }

  // The same from right to left, for a read that begins between a fork and its join.
  is_apart = false
  var kept_from = support.size
  for at in reverse 0..support.size {
    is_apart = is_apart or right[at].has_rival
    if is_apart and support[at] != :rare { support[at] = :conflicting }
    is_apart = is_apart and not left[at].has_rival
    if support[at] is :rare | :conflicting {
      kept_from = at - rules.margin
    } else if at >= kept_from {
      support[at] = :nearby
    }
  }
}

spec fn is_undisputed(left: Evidence, right: Evidence, rules: Rules) -> Bool {
  (left.count >= rules.min_count or right.count >= rules.min_count)
    and not left.has_rival
    and not right.has_rival
}

fn by_count(count: Count) -> Support {
  if count >= high_count { :high } else if count >= medium_count { :medium } else { :low }
}

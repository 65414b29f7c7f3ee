// Chooses a few levels, and lowers well-supported scores to them in runs that are as long as can
// be. Scores stay as the bytes that FASTQ has, since only the differences between them matter.

import ./support { Support }

const max_levels = 8

// The most that a score may drop. FASTQ's scores go from 0 to 93.
pub type Limit = Int where 0 <= it <= 93, "must be from 0 to 93"

// How many times each score occurs.
pub type Histogram = [Int; 256]

pub type Levels {
  pub readonly limit: Limit,
  pub readonly values: List<u8>,
  nearest: [u8?; 256],  // For each score, the highest level that it may be lowered to.
}
  claim every score in 0..256 {
    if @nearest[score] is some(level) {
      @values.has(level) and 0 <= score - level <= @limit
    } else {
      every level in @values { not 0 <= score - level <= @limit }
    }
  }

pub fn Levels.of(take values: List<u8>, limit: Limit) -> Levels {
  claim result.limit == limit and result.values == old values

  var nearest: [u8?; 256] = [none; 256]
  for score in 0..256 {
    nearest[score] = values.filter(level => 0 <= score - level <= limit).max()
  }

  Levels { limit, values, nearest }
}

// Takes the score that the most others could be lowered to, and then the next best, and so on.
// Levels are more than half of the limit apart, so most scores have two to choose from, and one
// that wavers around a level can stay on the level below. Only scores that occur become levels, so
// scores that the sequencer has already binned can stay as they are.
pub fn Levels.choose(histogram: Histogram, limit: Limit) -> Levels {
  claim result.limit == limit
  claim result.values.size <= 8 and every level in result.values { histogram[level] > 0 }

  var candidates = List.filled_by(256, i => u8(255 - i)).filter(score => histogram[score] > 0)
  candidates.sort_by(level => -histogram[Int(level)..min(Int(level) + limit + 1, 256)].sum())

  var values = List<u8>()
  for candidate in candidates {
    is_apart = values.all(level => (Int(level) - candidate).abs() > limit / 2)
    if is_apart and values.size < max_levels { values.push(candidate) }
  }

  Levels.of(values.sorted(), limit)
}

// Each run is made as long as one level can cover, which gives the fewest runs, and then gets the
// highest level that covers it. A score that has no level within the limit stays as it is.
pub fn smooth(scores: [u8], judged: [Support], levels: Levels) -> List<u8> {
  require judged.size == scores.size

  claim result.size == scores.size
  claim every at in 0..scores.size {
    is_faithful(scores[at], result[at], judged[at], levels.limit)
  }

  claim every at in 0..scores.size { is_flattened(scores[at], result[at], judged[at], levels) }

  var smoothed = copy scores, start = 0
  while start < scores.size {
    invariant every at in start..scores.size { smoothed[at] == scores[at] }

    if judged[start].is_kept() or levels.nearest[scores[start]] is not some(first_level) {
      start += 1
      continue
    }

    var level = first_level, highest = scores[start], end = start + 1
    while end < scores.size and not judged[end].is_kept() {
      // The run's level is below all of its scores, and within the limit of the highest.
      invariant levels.values.has(level) and highest - level <= levels.limit
      invariant every at in start..end {
        level <= scores[at] <= highest and not judged[at].is_kept()
      }

      lower = min(level, levels.nearest[scores[end]] else break)
      higher = max(highest, scores[end])
      if higher - lower > levels.limit { break }
      (level, highest) = (lower, higher)
      end += 1
    }

    smoothed[start..end].fill(level)
    start = end
  }

  smoothed
}

// The spec's three promises about a score.
pub spec fn is_faithful(before: u8, after: u8, judged: Support, limit: Int) -> Bool {
  after <= before
    and before - after <= limit
    and if judged is :rare | :conflicting | :nearby | :unclear { after == before }
}

// A supported score becomes a level if any is within the limit, and no other score changes.
spec fn is_flattened(before: u8, after: u8, judged: Support, levels: Levels) -> Bool {
  can_reach = any level in levels.values { 0 <= before - level <= levels.limit }
  if judged is :low | :medium | :high and can_reach {
    levels.values.has(after)
  } else {
    after == before
  }
}

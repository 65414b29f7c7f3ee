// Says how the scores changed at each level of support. The figures come from comparing the scores
// before and after, and not from what the smoothing meant to do.

import unicode
import ./smoothing { Levels }
import ./support { MinCount, Support, high_count, medium_count }

// FASTQ writes a score of 0 as this byte.
const score_zero = '!'

// For each level of support, how many scores dropped by each amount.
pub type Changes { drops: List<[Int; 256]> }

pub fn Changes.new() -> Changes { Changes { drops: List.filled(Support.all.size, [0; 256]) } }

pub fn Changes.between(before: [u8], after: [u8], judged: [Support]) -> Changes {
  require after.size == before.size, judged.size == before.size

  var changes = Changes.new()
  for at, level in judged { changes.drops[Int(level)][before[at] - after[at]] += 1 }
  changes
}

pub fn Changes.add(edit self, other: Changes) {
  for level, drops in other.drops {
    for drop, count in drops { @drops[level][drop] += count }
  }
}

pub data Report {
  levels: Levels,
  min_count: MinCount,
  changes: Changes = Changes.new(),
  spared_count: Int = 0,  // The scores that would have been lowered, if that had saved enough.
  read_count: Int = 0,
  fastq_size: Int = 0,
  packed_size: Int = 0,
}

pub fn Report.text(self) -> Text {
  var rows: List<List<Text>> = [["support", "scores", "share", "changed", "mean drop", "max drop"]]
  var all = [0; 256]
  for drop in 0..256 { all[drop] = @changes.drops.sum(drops => drops[drop]) }
  for level in Support.all {
    if label(level, @min_count) is some(name) {
      rows.push(row(name, @changes.drops[Int(level)], all.sum()))
    }
  }

  rows.push(row("all", all, all.sum()))
  levels = @levels.values.map(level => " {level - score_zero}").join("")
  unicode.format_table(rows, [:left, :right, :right, :right, :right, :right])
    + spared_line(@spared_count)
    + "limit {@levels.limit}, levels{if levels.is_empty() { " none" } else { levels[..] }}\n"
    + "reads {@read_count.with_commas()}, bytes {@fastq_size.with_commas()} as FASTQ"
    + " and {@packed_size.with_commas()} packed"
}

// The user reads "kept", but these are supported scores, and not those of `Support.is_kept`.
fn spared_line(count: Int) -> Text {
  if count == 0 { return "" }
  "kept {count.with_commas()} scores, since lowering them would save under 1%\n"
}

// Returns none for a level that no letter can have, since so few reads would make it rare.
fn label(level: Support, min_count: MinCount) -> Text? {
  match level {
    :rare | :conflicting | :nearby | :unclear => copy level.name
    :low => count_label(min_count, medium_count - 1)
    :medium => count_label(max(min_count, medium_count), high_count - 1)
    :high => "{high_count}+ reads"
  }
}

fn count_label(low: Int, high: Int) -> Text? {
  if low > high { none } else if low == high { "{low} reads" } else { "{low}-{high} reads" }
}

fn row(name: Str, drops: [Int; 256], all_scores: Int) -> List<Text> {
  scores = drops.sum()
  total_drop = List.filled_by(256, drop => drop * drops[drop]).sum()
  [
    name,
    scores.with_commas(),
    if all_scores > 0 { "{(100.0 * F64(scores) / F64(all_scores)).to_fixed(1)}%" } else { "-" },
    (scores - drops[0]).with_commas(),
    if scores > 0 { (F64(total_drop) / F64(scores)).to_fixed(2) } else { "-" },
    if drops.find_last_where(count => count > 0) is some(drop) { "{drop}" } else { "-" },
  ]
}

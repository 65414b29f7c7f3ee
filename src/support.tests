import random
import ./samples { PlainCounts }

fn judge_among(letters: [u8], reads: [List<u8>], rules: Rules) -> List<Support> {
  judge(letters, [letters.size], counts.count_reads(reads), rules)
}

// Draws the support of the first read, with the initial of each letter's level.
fn draw(reads: [List<u8>], margin: Size = 0) -> Text {
  support = judge_among(reads[0], reads, Rules { min_count: 3, margin })
  support.map(level => level.name.first_bytes(1)).join("")
}

fn picture(runs: [(Str, Size)]) -> Text { runs.map(((level, n)) => level.repeat(n)).join("") }

fn gene() -> List<u8> {
  var rng = random.new(1)
  samples.random_letters(edit rng, 200)
}

fn gene_changed_at(positions: [Int]) -> List<u8> {
  var letters = gene()
  for at in positions {
    letters[at] = if letters[at] == 'A' { 'C' } else { 'A' }
  }

  letters
}

test "the level follows the number of reads that agree" {
  (reads, level) = each((1, "r"), (2, "r"), (3, "l"), (7, "l"), (8, "m"), (14, "m"), (15, "h"))
  expect draw(List.filled(reads, gene())) == level.repeat(200)
}

test "a misread letter is rare, and doesn't put the other reads in conflict" {
  misread = [gene_changed_at([100])].list()
  expect draw(misread + List.filled(20, gene()), margin: 2)
    == picture([("h", 98), ("n", 2), ("r", 1), ("n", 2), ("h", 97)])
  expect draw(List.filled(20, gene()) + misread) == "h".repeat(200)
}

test "a letter where varieties differ is a conflict, even for the commoner one" {
  other = List.filled(3, samples.other_strand(gene_changed_at([100])))
  expect draw(List.filled(30, gene()) + other) == picture([("h", 100), ("c", 1), ("h", 99)])
}

test "differences that are close together are all conflicts" {
  reads = List.filled(20, gene()) + List.filled(20, gene_changed_at([85, 100, 115]))
  expect draw(reads) == picture([("h", 85), ("c", 31), ("h", 84)])
  expect draw([copy gene()[90..]].list() + reads) == picture([("c", 26), ("h", 84)])
  expect draw([copy gene()[..110]].list() + reads) == picture([("h", 85), ("c", 25)])
}

test "differences whose fork and join are both out of sight are still kept" {
  reads = List.filled(20, gene()) + List.filled(20, gene_changed_at([85, 100, 115]))

  // The read begins too late to show the fork, and a misread letter hides the join.
  drawn = draw([copy gene_changed_at([135])[75..]].list() + reads)
  expect drawn[10..41] == "u".repeat(31)

  // The misread letter and the end of the read could hide differences between them too.
  expect drawn[60..] == picture([("r", 1), ("h", 1), ("u", 62), ("h", 1)])
}

test "a third variety doesn't hide the middle of a cluster of differences" {
  third = each([89, 111], [85, 115])
  reads = [gene(), gene_changed_at([85, 100, 115]), gene_changed_at(third)].flat_map(
    letters => List.filled(20, letters)
  )
  expect judge_among(gene(), reads, Rules { min_count: 3, margin: 3 })[100].is_kept()
}

test "a read is clear from end to end once it has 84 letters" {
  expect draw(List.filled(20, copy gene()[..83])) == picture([("h", 20), ("u", 43), ("h", 20)])
  expect draw(List.filled(20, copy gene()[..84])) == "h".repeat(84)
}

test "all of an insertion is a conflict" {
  longer = concat([gene()[..50], "CATGGTCA", gene()[50..]])
  drawn = draw(List.filled(20, longer) + List.filled(20, gene()))
  expect drawn[50..58] == "c".repeat(8)
}

// README.md warns of this, and suggests the wide margin.
test "where a run's length differs, its middle is only kept with a wide margin" {
  shorter = concat([gene()[..100], "C", "A".repeat(14), "C", gene()[100..]])
  longer = concat([gene()[..100], "C", "A".repeat(15), "C", gene()[100..]])
  reads = List.filled(20, shorter) + List.filled(20, longer)
  expect draw(reads, margin: 3) == picture([("c", 101), ("n", 3), ("h", 8), ("n", 3), ("c", 101)])
  expect draw(reads, margin: 21) == picture([("c", 101), ("n", 14), ("c", 101)])
}

test "unknown letters, short reads and a read that only agrees with itself are rare" {
  var unknown = gene()
  unknown[100] = 'N'
  expect draw(List.filled(20, unknown)) == picture([("h", 100), ("r", 1), ("h", 99)])
  expect draw(List.filled(20, copy gene()[..21])) == "r".repeat(21)
  expect draw([copy "A".repeat(200).bytes]) == "r".repeat(200)
}

// Follows the words of the README, a letter at a time.
pub fn plain_support(letters: [u8], plain: PlainCounts, rules: Rules) -> List<Support> {
  var agreeing = List<Int>(), forks = List<Bool>(), joins = List<Bool>()
  var doubts_left = List<Bool>(), doubts_right = List<Bool>()
  for at, letter in letters.upper_ascii() {
    left = letters.slice(at - 21, at) else []
    right = letters.slice(at + 1, at + 22) else []
    others = if "ACGT".has(letter) { "ACGT".bytes.filter(each => each != letter) } else { [] }
    agreeing.push(max(plain.get(left + [letter]), plain.get([letter] + right)))
    forks.push(others.any(other => plain.get(left + [other]) >= rules.min_count))
    joins.push(others.any(other => plain.get([other] + right) >= rules.min_count))
    doubts_left.push(forks[at] or plain.get(left + [letter]) < rules.min_count)
    doubts_right.push(joins[at] or plain.get([letter] + right) < rules.min_count)
  }

  alone = List.filled_by(letters.size, at => {
    fork = forks[..at + 1].find_last(true)
    join = joins[at..].find(true)
    if agreeing[at] < rules.min_count { return Support.rare }
    if fork is some(from) and not joins[from..at].has(true) { return Support.conflicting }
    if join is some(gap) and not forks[at + 1..at + gap + 1].has(true) {
      return Support.conflicting
    }

    if agreeing[at] >= 15 { :high } else if agreeing[at] >= 8 { :medium } else { :low }
  })

  List.filled_by(letters.size, at => {
    around = alone[max(at - rules.margin, 0)..min(at + rules.margin + 1, letters.size)]
    if alone[at] is :rare | :conflicting { return alone[at] }
    if around.has(:rare) or around.has(:conflicting) { return Support.nearby }
    is_unclear = doubts_left[..at + 1].find_last(true) is some(from)
      and doubts_right[at..].find(true) is some(gap)
      and at + gap - from <= 42
    if is_unclear { Support.unclear } else { alone[at] }
  })
}

test "the judgment matches a plain version's" (seed: Int) {
  reads = samples.mixed_reads(seed, 50)
  rules = Rules { min_count: u8(2 + seed.floor_mod(3)), margin: seed.floor_mod(5) }
  plain = PlainCounts.of(reads)
  lengths: List<Size> = reads.map(letters => letters.size)
  counted = counts.count_reads(reads, rules.min_count, pass_count: 1 + seed.floor_mod(4))
  expect judge(reads.flatten(), lengths, counted, rules)
    == reads.flat_map(letters => plain_support(letters, plain, rules))
}

// Otherwise the comparisons with the plain version could pass without trying much.
test "the made-up reads have every level of support" {
  reads = samples.mixed_reads(1, 50)
  counted = counts.count_reads(reads)
  rules = Rules { min_count: 3, margin: 3 }
  judged = reads.flat_map(letters => judge(letters, [letters.size], counted, rules))
  expect Support.all.all(level => judged.has(level))
}

import random
import ./samples { PlainCounts }

fn judge_among(letters: [u8], reads: [List<u8>], rules: Rules) -> List<Support> {
  judge(letters, [letters.size], counts.count_reads(reads), rules)
}

// Draws the support of the first read, with the initial of each letter's level.
fn draw(reads: [List<u8>], margin: Size = 0) -> Text {
  support = judge_among(reads[0], reads, Rules { min_count: 3, margin })
  support.map(level => level.name.first_bytes(1)).join("")
}

fn picture(runs: [(Str, Size)]) -> Text { runs.map(((level, n)) => level.repeat(n)).join("") }

fn gene() -> List<u8> {
  var rng = random.new(1)
  samples.random_letters(edit rng, 100)
}

fn gene_changed_at(positions: [Int]) -> List<u8> {
  var letters = gene()
  for at in positions {
    letters[at] = if letters[at] == 'A' { 'C' } else { 'A' }
  }

  letters
}

test "the level follows the number of reads that agree" {
  (reads, level) = each((1, "r"), (2, "r"), (3, "l"), (7, "l"), (8, "m"), (14, "m"), (15, "h"))
  expect draw(List.filled(reads, gene())) == level.repeat(100)
}

test "a misread letter is rare, and doesn't put the other reads in conflict" {
  misread = [gene_changed_at([50])].list()
  expect draw(misread + List.filled(20, gene()), margin: 2)
    == picture([("h", 48), ("n", 2), ("r", 1), ("n", 2), ("h", 47)])
  expect draw(List.filled(20, gene()) + misread) == "h".repeat(100)
}

test "a letter where varieties differ is a conflict, even for the commoner one" {
  other = List.filled(3, samples.other_strand(gene_changed_at([50])))
  expect draw(List.filled(30, gene()) + other) == picture([("h", 50), ("c", 1), ("h", 49)])
}

test "differences that are close together are all conflicts" {
  reads = List.filled(20, gene()) + List.filled(20, gene_changed_at([35, 50, 65]))
  expect draw(reads) == picture([("h", 35), ("c", 31), ("h", 34)])
  expect draw([copy gene()[40..]].list() + reads) == picture([("c", 26), ("h", 34)])
  expect draw([copy gene()[..60]].list() + reads) == picture([("h", 35), ("c", 25)])
}

test "all of an insertion is a conflict" {
  longer = concat([gene()[..50], "CATGGTCA", gene()[50..]])
  drawn = draw(List.filled(20, longer) + List.filled(20, gene()))
  expect drawn[50..58] == "c".repeat(8)
}

test "unknown letters, short reads and a read that only agrees with itself are rare" {
  var unknown = gene()
  unknown[50] = 'N'
  expect draw(List.filled(20, unknown)) == picture([("h", 50), ("r", 1), ("h", 49)])
  expect draw(List.filled(20, copy gene()[..21])) == "r".repeat(21)
  expect draw([copy "A".repeat(200).bytes]) == "r".repeat(200)
}

// Follows the words of the README, a letter at a time.
pub fn plain_support(letters: [u8], plain: PlainCounts, rules: Rules) -> List<Support> {
  var agreeing = List<Int>(), forks = List<Bool>(), joins = List<Bool>()
  for at, letter in letters.upper_ascii() {
    left = letters.slice(at - 21, at) else []
    right = letters.slice(at + 1, at + 22) else []
    others = if "ACGT".has(letter) { "ACGT".bytes.filter(each => each != letter) } else { [] }
    agreeing.push(max(plain.get(left + [letter]), plain.get([letter] + right)))
    forks.push(others.any(other => plain.get(left + [other]) >= rules.min_count))
    joins.push(others.any(other => plain.get([other] + right) >= rules.min_count))
  }

  alone = List.filled_by(letters.size, at => {
    fork = forks[..at + 1].find_last(true)
    join = joins[at..].find(true)
    if agreeing[at] < rules.min_count { return Support.rare }
    if fork is some(from) and not joins[from..at].has(true) { return Support.conflicting }
    if join is some(gap) and not forks[at + 1..at + gap + 1].has(true) {
      return Support.conflicting
    }

    if agreeing[at] >= 15 { :high } else if agreeing[at] >= 8 { :medium } else { :low }
  })

  List.filled_by(letters.size, at => {
    around = alone[max(at - rules.margin, 0)..min(at + rules.margin + 1, letters.size)]
    is_near = around.has(:rare) or around.has(:conflicting)
    if is_near and alone[at] is :low | :medium | :high { Support.nearby } else { alone[at] }
  })
}

test "the judgment matches a plain version's" (seed: Int) {
  reads = samples.mixed_reads(seed, 50)
  rules = Rules { min_count: u8(2 + seed.floor_mod(3)), margin: seed.floor_mod(5) }
  plain = PlainCounts.of(reads)
  lengths: List<Size> = reads.map(letters => letters.size)
  counted = counts.count_reads(reads, rules.min_count, pass_count: 1 + seed.floor_mod(4))
  expect judge(reads.flatten(), lengths, counted, rules)
    == reads.flat_map(letters => plain_support(letters, plain, rules))
}

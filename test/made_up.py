"""Makes up two varieties, with enough reads of each to fill several blocks."""
import random

GENOME_SIZE, READ_SIZE, READ_COUNT = 150_000, 150, 30_000
rng = random.Random(1)
complement = bytes.maketrans(b"ACGT", b"TGCA")


def another(letter):
    return rng.choice([each for each in b"ACGT" if each != letter])


def write_reads(path, genome, differences):
    """Returns, for each read, the positions whose scores must not change."""
    precious = []
    with open(path, "wb") as file:
        for number in range(READ_COUNT):
            start = rng.randrange(GENOME_SIZE - READ_SIZE)
            letters = genome[start:start + READ_SIZE]
            kept = [at for at in range(READ_SIZE) if start + at in differences]
            if rng.random() < 0.3:
                at = rng.randrange(READ_SIZE)
                letters[at] = another(letters[at])
                kept.append(at)
            if rng.random() < 0.5:
                letters = letters.translate(complement)[::-1]
                kept = [READ_SIZE - 1 - at for at in kept]
            scores = bytes(rng.choices(b"#-7DEFGHIJ", [1, 1, 1] + [20] * 7, k=READ_SIZE))
            file.write(b"@%s:%d\n%s\n+\n%s\n" % (path.encode(), number, letters, scores))
            precious.append(kept)
    return precious


def write_varieties():
    """Writes the files "first" and "second". Returns the first's genome, and for each of its reads
    the positions where the varieties differ or a letter was misread."""
    first = bytearray(rng.choices(b"ACGT", k=GENOME_SIZE))
    second = first.copy()
    differences = set()
    for start in range(500, GENOME_SIZE - 500, 1000):
        # Some stand alone, and some are in a cluster that hides the middle one from both sides.
        differences.update(start + gap for gap in rng.choice([[0], [0], [0, 7], [0, 15, 30]]))
    for at in sorted(differences):
        second[at] = another(first[at])
    precious = write_reads("first", first, differences)
    write_reads("second", second, differences)
    return bytes(first), precious

# Files in the first packed format

The first version of the program packed these, with `--limit 0`. Every later version has to unpack
them, so never pack them again. If the format changes, add a folder beside this one.

| File | What it holds |
|-|-|
| pinto.scs | ../pinto.fastq |
| varied.scs | varied.fastq, which has every letter, score, layout and kind of name field, and enough reads for each kind of stream to be entropy coded |
| blocks.scs | Six blocks of the reads that test/old_blocks.py writes out |
| empty.scs | No reads |

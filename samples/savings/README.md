# Reads that are worth smoothing, and reads that aren't

Both files cover one short stretch many times. pinto.fastq has the binned scores 11, 25 and 37, and a
last read with a stray 33, so lowering its scores saves nothing. navy.fastq's scores waver from 33 to
40, so lowering them does.

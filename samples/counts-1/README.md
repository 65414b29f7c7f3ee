# A file in the first counts format

beans.counts has the counts of ../pinto.fastq and ../navy.fastq. A version that accepts it has to
judge by it correctly, so never count it again. If the keys, the neighbors or the fingerprint change,
so must the version in the format's signature.

@pinto.1
GGTTGTACTGTACAGGAACTTATAGAATAATTCTGGATGTTCCAAACGAGCCTCCCGATAGTATCGAAATATTTCCGTAGTTATACGTCTGCCAAAGTAATGCAGTCCATACTAGTGTAC
+
FFFFFFFFFFFFFFFFFFFFFFFFFFFFFFFFFFFFFFFFFFFFFFFFFFFFFFFFFFFFFFFFFFFFFFFFFFFFFFFFFFFFFFFFFFFFFFFFFFFFFFFF,FFFF,FFF:FFFFFF
@pinto.2
TTGTACTGTACAGGAACTTATAGAATAATTCTGGATGTTCCAAACGAGCCTCCCGATAGTATCGAAATATTTCCGTAGTTATACGTCTGCCAAAGTAATGCAGTCCATACTAGTGTACAT
+
FFFFFFFFFFFFFFFFFFFFF:FFFFF,FFFFFFFFFFFFF:FFFFFFFFFFFFFF:FFFF,FFFF:FFFFFFFFFFFFF:FFF:FFFFFFFFFF:FFFFFFFFFFFFFFFFFFFFFFFF
@pinto.3
GAACTTATAGAATAATTCTGGATGTTCCAAACGAGCCTCCCGATAGTATCGAAATATTTCCGTAGTTATACGTCTGCCAAAGTAATGCAGTCCATACTAGTGTACATCCTTTCCGCCCAC
+
FFFFFFFFFFFFFFFFFFFFFFFFFFFFFF:FFF::FFFFFFFFFFFFFFFFFFFFFFF:FFFF:,FFFFFFFF:FFFFFFFFF:FFFFF:FFFFFFF:FFFFFFFFFFFFF:FFFFFFF
@pinto.4
TCCAAACGAGCCTCCCGATAGTATCGAAATATTTCCGTAGTTATACGTCTGCCAAAGTAATGCAGTCCATACTAGTGTACATCCTTTCCGCCCACTTGCCACTTCTTGGTCGCCTGCTGG
+
FFFFFFFFFF,FFFFFFFFFFFFFFFFFFFFFFFF:F:FFFFFFFFFFFFFFFFFFFFFF:FFFF:FF,:FFFFFFFFF,FFFFFFFFFFFFFFFFFFFFFFFF:F:FFFFFFFFFFFFF
@pinto.5
TGTACTGTACAGGAACTTATAGAATAATTCTGGATGTTCCAAACGAGCCTCCCGATAGTATCGAAATATTTCCGTAGTTATACGTCTGCCAAAGTAATGCAGTCCATACTAGTGTACATC
+
FFFFF:FFFFFFFFFFFF,FFFFF,FFFFFFFFFFFFFFFFFFFFFFFFFFFFFFFFFFFFFFFFFFF,FFFFFFFFFFFFFFFFFFFFFF:FFFFFFFFFFFFF:FFFFFFFFF:FFFF
@pinto.6
ATTCTGGATGTTCCAAACGAGCCTCCCGATAGTATCGAAATATTTCCGTAGTTATACGTCTGCCAAAGTAATGCAGTCCATACTAGTGTACATCCTTTCCGCCCACTTGCCACTTCTTGG
+
FFFFFFFFFFFFFFFFFFFFFFFF:FFFFFFFFFFFFFFFFFFFFFFFFFFFFFFFFFFF:FFFFFFFFFFFFFF,FF,FFFF:FFFFFFFFF:FFFFFFF:,FFFFFFFFFFFFFFFFF
@pinto.7
TTCTGGATGTTCCAAACGAGCCTCCCGATAGTATCGAAATATTTCCGTAGTTATACGTCTGCCAAAGTAATGCAGTCCATACTAGTGTACATCCTTTCCGCCCACTTGCCACTTCTTGGT
+
F,FFFFF:FFFFFFFFFFF,FFFFFFFFFFFFFFFFFFFF,,FFF:,FFFFFFFFFFFFFFFFFFFFFFFFF:FFFFFFFF:,FF:FFFFFFFFFF,FFFFFFFFFFFFFFFFFF,FFFF
@pinto.8
ATGTTCCAAACGAGCCTCCCGATAGTATCGAAATATTTCCGTAGTTATACGTCTGCCAAAGTAATGCAGTCCATACTAGTGTACATCCTTTCCGCCCACTTGCCACTTCTTGGTCGCCTG
+
FFF:FF:FFFF:FFFFFF,FFFFFFFFFFFFFFFFFFFFFFFFFFFFFFFFFFFFFFFFFFFFFFFF:FFFFFFFF:FFF:FFFFFFFFF,FFFFFFFFFFFFFFFFFFFFFFFFFFFFF
@pinto.9
TGTACTGTACAGGAACTTATAGAATAATTCTGGATGTTCCAAACGAGCCTCCCGATAGTATCGAAATATTTCCGTAGTTATACGTCTGCCAAAGTAATGCAGTCCATACTAGTGTACATC
+
FFFFFFFFFFFFFFFFFFFFFFFFFFFFFFFFFF,FFFFFFF:FFFFFFFF:FFFFFFFFFFFFF,FFFFFFF,FFFFFFFFFFFFFF:FFFFFFFFFFFF,FFFFFFFFFFFFFFFFFF
@pinto.10
AGGAACTTATAGAATAATTCTGGATGTTCCAAACGAGCCTCCCGATAGTATCGAAATATTTCCGTAGTTATACGTCTGCCAAAGTAATGCAGTCCATACTAGTGTACATCCTTTCCGCCC
+
,FFF:FFFFF,FFFFFFFFFFFF,FFFFFFFFFFFFFFFFFFFFFFFFFFFFF,FFF,FFFFFFF,:FFFFFFFFFFFFFFFFFFFFFFFFFFFFFFFFFF:FFFFFFFFFFFFFFFFFF
@pinto.11
ATAGAATAATTCTGGATGTTCCAAACGAGCCTCCCGATAGTATCGAAATATTTCCGTAGTTATACGTCTGCCAAAGTAATGCAGTCCATACTAGTGTACATCCTTTCCGCCCACTTGCCA
+
FFFFFF:FFFFFFFFFFFFFFFFFF:F:FFFF,FFFFF:FFFFFFFFFFFFFF:FFFFFFFFFFFFFFFFFFF,FFFFFFFFFFFFFF,FFFFFF,F:FFFFFFF,FFFFFFFFFFFFFF
@pinto.12
ACTTATAGAATAATTCTGGATGTTCCAAACGAGCCTCCCGATAGTATCGAAATATTTCCGTAGTTATACGTCTGCCAAAGTAATGCAGTCCATACTAGTGTACATCCTTTCCGCCCACTT
+
FFFFFFFF:FFFFFFFF,FFFFFF,F,FFFFFFFFFFFFFFFFFFFFFFFFFFFFFFFFFFFFFFF,,FFFFFFFFFFFFFFFFFFFFFFFFFFFFFFF:FFFFFF:FFFFFFFFFFFFF
@pinto.13
A
+
B

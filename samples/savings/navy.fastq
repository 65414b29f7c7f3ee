@navy.1
GGAACTTATAGAATAATTCTGGATGTTCCAAACGAGCCTCCCGATAGTATCGAAATATTTCCGTAGTTATACGTCTGCCAAAGTAATGCAGTCCATACTAGTGTACATCCTTTCCGCCCA
+
FHGDIEEHCHEEGCCGCCBEEGBGBGGCBBHHECBBHEIFHDCCFHIDHFBICFDICGEBEICECEDHCDCIHIBFDFGBGHBDCICDCEGEBHFEBBDFCGGDIHDEIBEGIBFBIBFG
@navy.2
CTGGATGTTCCAAACGAGCCTCCCGATAGTATCGAAATATTTCCGTAGTTATACGTCTGCCAAAGTAATGCAGTCCATACTAGTGTACATCCTTTCCGCCCACTTGCCACTTCTTGGTCG
+
FFGGFDCBBEBGDCDECHEBBIFDGBIIGBEHFCCBFCEIIEHCIHEIDIDIHIGBDGIGBDDCCFDDEIFHIBIBCGHFEGECCBBIIDEDHECIIBECGDDDFFEGEIEHIFFHGCEC
@navy.3
GTTGTACTGTACAGGAACTTATAGAATAATTCTGGATGTTCCAAACGAGCCTCCCGATAGTATCGAAATATTTCCGTAGTTATACGTCTGCCAAAGTAATGCAGTCCATACTAGTGTACA
+
GFGHHHFIGIBFGHGIDGCECFEIEEGDBDEFHCHHBBEGBDCIBFDGDHIHGCIGEIBDGFCBBEBIEBGBFCFGFIFEBCEDGHBCHGCBHEIFEEECHEIIBGIGGBGGECDIEBDB
@navy.4
GTACTGTACAGGAACTTATAGAATAATTCTGGATGTTCCAAACGAGCCTCCCGATAGTATCGAAATATTTCCGTAGTTATACGTCTGCCAAAGTAATGCAGTCCATACTAGTGTACATCC
+
GBHCCIEHDCDICIIGDGIFCFIFCCGBBDDEBFGDFFHFGFHBBHHBIFHGEBHGEDDIECIICCGEEGDFCCFEICIDDBDIDHIGCECCDCGFDDCBEBFDHDHIICIEIEFDHDIG
@navy.5
TAATTCTGGATGTTCCAAACGAGCCTCCCGATAGTATCGAAATATTTCCGTAGTTATACGTCTGCCAAAGTAATGCAGTCCATACTAGTGTACATCCTTTCCGCCCACTTGCCACTTCTT
+
IBDCBIGGFDFHBDHGEHBGHFHCEDHIDEDICIHDIBBDBIFFDFHGBDIECIICIDHFDCDHECGBDGHGGFHFBIDBGFBEBDCIEBCBHDFICIDGCIGCEGGIEFHCHFBDIHIF
@navy.6
GTTCCAAACGAGCCTCCCGATAGTATCGAAATATTTCCGTAGTTATACGTCTGCCAAAGTAATGCAGTCCATACTAGTGTACATCCTTTCCGCCCACTTGCCACTTCTTGGTCGCCTGCT
+
FHBGDHIGEDCFHCHICGDEFGDBHBBDHCIHGEHBHDCBIHBHDIFFEFCBFFHEDECDDHICFBIGEHCDGDDIFCBCGFHIBDCIDHDECFIIFGGHGFEGBBHFCHCHBEIHFEHC
@navy.7
TTATAGAATAATTCTGGATGTTCCAAACGAGCCTCCCGATAGTATCGAAATATTTCCGTAGTTATACGTCTGCCAAAGTAATGCAGTCCATACTAGTGTACATCCTTTCCGCCCACTTGC
+
IBBFBBFEFDFEIHDICEHDBCFBDHHFHIIBHCDCIDFGGCGFFHFGCIIHCGHHDFIFECICFDHBDDDGBBBCCIHCHCDCEDBCGGEECGIFIECGHCFGCICICEHECEFBDGDE
@navy.8
ACTGTACAGGAACTTATAGAATAATTCTGGATGTTCCAAACGAGCCTCCCGATAGTATCGAAATATTTCCGTAGTTATACGTCTGCCAAAGTAATGCAGTCCATACTAGTGTACATCCTT
+
BIIHDGBFDEDBECCDBBIBIEBEFBFBDGHCEIDBCHDGIFCEDEFIGFHFCGDCEEBDIFDEGFEFDGEGDGCEEBCEHHHHICCCHCDCICCFGBFFFFHHHDBEBGEGHGGDGGCH
@navy.9
TTCTGGATGTTCCAAACGAGCCTCCCGATAGTATCGAAATATTTCCGTAGTTATACGTCTGCCAAAGTAATGCAGTCCATACTAGTGTACATCCTTTCCGCCCACTTGCCACTTCTTGGT
+
CIFGGBIHGFDHBCCHEBFGCDCCIFIIEHCIGBGGFBEBEFEFDGGFGHBBFFBFFFBHIIGBFIHIGDGEIFDHEGBCEICDDHHFICBGIBHIBDHBHDDHFBCDCBFICHIBDBBD
@navy.10
TACTGTACAGGAACTTATAGAATAATTCTGGATGTTCCAAACGAGCCTCCCGATAGTATCGAAATATTTCCGTAGTTATACGTCTGCCAAAGTAATGCAGTCCATACTAGTGTACATCCT
+
CHGEHBHDIGFFFIBCIHGCIHICGCIDHEEFHGCBIGFFBCFFEBBBIIBEIFBIEHGFBFFGGGGCHDIEIDEGIFECCDHHDBBGDECCGDCHDIHBCIDEIEECECICHIHEHBBH
@navy.11
GTACAGGAACTTATAGAATAATTCTGGATGTTCCAAACGAGCCTCCCGATAGTATCGAAATATTTCCGTAGTTATACGTCTGCCAAAGTAATGCAGTCCATACTAGTGTACATCCTTTCC
+
BGCDCGFGDBBFDICFDDIDFIIGBECGIGGCDFHFHEDHFCEHEBFFBGFIHHIEGHBBDGBEGBHIFCCGBFDIFDCBGDDGGGBHHIIHIFFDDEICEGFGEGBFHBBBEICIGBFG
@navy.12
CTGTACAGGAACTTATAGAATAATTCTGGATGTTCCAAACGAGCCTCCCGATAGTATCGAAATATTTCCGTAGTTATACGTCTGCCAAAGTAATGCAGTCCATACTAGTGTACATCCTTT
+
IGEGGFHFFDHBBGBHCEDEFCFICCCBBIIBHFCIBGGGCCGDFGBGIEFDICBFEFCIFEGBIHDEBHIFIEHHIEFBIBFFCDDBEEGGIHDFGHCDFDIEGBIIIDHIBBGIBHGE

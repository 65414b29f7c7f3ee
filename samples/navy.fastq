@navy:1101:5218:1000
CTAAGTGCTATAAAATAGGCGAAATCAGCATTAGGTTATACTACAGTGTATGGCTTCGATGTTACGACAAATAACTACGTTTACCTTAAAACGAACCGTTGGGATTTTCCAGAAAACAAAACATGAACCATTCCAACATAATGAGAGTTT
+
IJIJI<IHJIHEEDFGEGEGECCDCEECFDFEE6DFGIGFDFHGFFFEHFEFHEEDDEFHEECCCCEGGEDFFDEFECCFEEGIGGDCBCCEEDEGDCEEGFCFEEDBA@B??AA?CADBDBEFFGHIEEGGDDFEDCCCDDFCB@@AAA
@navy:1101:16523:1003
GGTTGATAACATACTCTAGTGAAGTAATATGGCTCACTTTCTATTTCCAAGGGAATATTTATCCCAATGACCAATGTTTAAACAAACCTAACAATCATAGGAACACCTTTTGTTTCTCGGTGTATCAATGTGTTTCAATTTATTTGGCAA
+
FEEFDEEDGIFGFFGFEG.FEHGECFGGFHIFFFEEDECCDCCFGFEFHGEDEFGGFHIGFFFHJJGDGFHF.GGGIIJH=IGGFEEDCBDB@A@BCFCDCABCEEFGFGDDEDCAA@?A?@BDB@????>@CBDCDFFFFCABDDEDBB
@navy:1101:29138:1006
ACCGTTGGGATTTTCCAGAAAACAAAACATGAACCATTCCAACATAATGAGAGTTTACATGTCATTTTTTAGCAAAATTCTTTCAAAAGTTCGTAGTTTCATCTTCCTTAAATTATTGCGAATGCTCTTAAAAGACATCCGTCTGGGACA
+
EEEGHFHIEJJIJIGECCEGGGHGDEFFFHEECDEEGIIEGFDGGEGGGEEGIGGFHJJJGFEEEDECDEEFDBACDEFHFGHFGGIGEGFEGGEEGEFHFG7FFHEBEC.B?CCA/BC@?@@CDFEDECA?BDEBDEECBCDFECEEB@
@navy:1101:6633:1009
CAGTATTGTCCCAGACGGATGTCTTTTAAGAGCATTCGCAATAATTTAAGGAAGATGAAACTACGAACTTTTGAAAGAATTTTGCTAAAAAATGACATGTAAACTCTCATTATGTTGGAATGGTTCATGTTTTGTTTTCTGGAAAATCCC
+
EHHFGGIFEEFEFFIGIGGEDFGFGDGFDFDEECEFFFEGGHFFDGH2FEFDDDBDCBDEGHIHJIFGGIIGIGECCDDECDCBDFFDCCBEGECCE6GDDBEDECDEGEDFGHEEFFGFEEDEFFBEEEFCEBEBA@ACABDAA@BDBB
@navy:1101:13522:1012
ACTACGAACTTTTGAAAGAATTTTGCTAAAAAATGACATGTAAACTCTCATTATGTTGGAATGGTTCATGTTTTGTTTTCTGGAAAATCCCAACGGTTCGTTTTAAGGTAAACGTAGTTATTTGTCGTAACATCGAAGCCATACACTGTA
+
GIIGGGGEFEFEGIHIHIJHGEEEFEGDEDEFFDDCFDDEEEEFFGIEGGEDFEGGI<HGHFHIHIHJJJIHFGDFHFIG4GGGFEEF/FEGHIJJHEBDCBBEGDFF6DDEGAFHEGECBEBCCDEDACBDBDA@ABCBBBCBDDDB@A
@navy:1101:30187:1015
ATTGTTAGGTTTGTTTAAACATTGGTCATTGGGATAAATATTCCCTTGGAAATAGAAAGTGAGCCATATTACTTCAATAGAGTATGTTATCAACCAACATATTATTTACCTGCCAAATATAAGACTTTGTTGTATCTGAATACCATTAGA
+
HGEHIHHEGGFHGFEDGEEGFGDFFEDDDECDECFGFDBACCEFEEDCCCDCFHGDCBE;EEDDCDF1FHIFHEECBDFECEEFECBBBCCCFECCEEEEEFDEGE8DAA@CBA@ABBDECAABBACCADCEEFGDBC@AA@>@?AAACA
@navy:1101:26461:1018
ATGAGAGTTTACATGTCATTTTTTAGCAAAATTCTTTCAAAAGTTCGTAGTTTCATCTTCCTTAAATTATTGCGAATGCTCTTAAAAGACATCCGTCTGGGACAATACTGCGGTAGAATGGTTCGGGTCGCTTTTAGTTAACAAAGTTAT
+
HGFIHHIFHEGFDDG1EEGFFEEDCDFGHHIIIGIGDFEGEH9HHJJJGHHHIHFJJIIJGEFEGGHIGFGDEFHHIECBACEGFFDFGDFGHFDGDCDECEGECABBBBDFGIIHFFFGDFDBDCAAACA?@@?@BCBACDABDADDB@
@navy:1101:12578:1021
TGAAACACATTGATACACCGAGAAACAAAAGGTGTTCCTATGATTGTTAGGTTTGTTTAAACATTGGTCATTGGGATAAATATTCCCTTGGAAATAGAAAGTGAGCCATATTACTTCAATAGAGTATGTTATCAACCAACATATTATTTA
+
DFEE4EEFFGIFFEFHIF;GIHIJIGDFDDGIGGIHIIJHIJJHHGEFEEFGECDEGIIGDEDEGDEFFGHIIJJGDEFGEFGFGHEFHFGGEEGFDCBEBACDEGFGEGIEEEDBCBCBD4CDCACEED4DBDCDCB9ABCEEEEB@CA
@navy:1101:18540:1024
CCGAACCATTCTACCGCAGTATTGTCCCAGACGGATGTCTTTTAAGAGCATTCGCAATAATTTAAGGAAGATGAAACTACGAACTTTTGAAAGAATTTTGCTAAAAAATGACATGTAAACTCTCATTATGTTGGAATGGTTCATGTTTTG
+
HHIHHHIJGFGHHEGDDCFHJJJIGHHFDEDCFDDFEEEEDEHGFHFHGIIJJJJJHEEDDBBCDEGGDDBCFFHGHGIIHIGHEDCCA@ACCDBDCCBCECEGGECCBADDDCFDCCBDAB@BDECAD3DEBDDEFEDFECAA@???@@
@navy:1101:7118:1027
TGCGGTAGAATGGTTCGGGTCGCTTTTAGTTAACAAAGTTATGATTATCCTTACGCAATAGCACGGATTTAAATAACTTAATGTAATCATGTATATCCGTAAGAAAAAAATAGACAAATGACTATCCTCGTTCTTGCCAAATAAATTGAA
+
FFGIHIIIHJJIFEEHFHHFGFEGFEFHGHGGEEEFHHIHFEGGEEEEGEEGIIJJJ2FGGIFFEFGFGEDADDCCDEDCCDBFEDFDFEEEDFGHEFHEEGHFCCADEFGDACBD<CCEEBDCDEGHECAC=B@A?B@CA@A?BCAAB@
@navy:1101:1747:1030
CCAGAAAACAAAACATGAACCATTCCAACATAATGAGAGTTTACATGTCATTTTTTAGCAAAATTCTTTCAAAAGTTCGTAGTTTCATCTTCCTTAAATTATTGCGAATGCTCTTAAAAGACATCCGTCTGGGACAATACTGCGGTAGAA
+
IFECBBFDEFGDGEFFEGIHBFEFFEGIJFFEEDFFCFDDC9CCEHGHFIHHIGG@EEFGHJHFDCFDBEDFGGGIFDEDBBBECABB?BACFGFHDDBBEDB:?ACEEGDBBEEGGEFDEGEDFFGCABBCB@BCEBAAAB@B@@?AA@
@navy:1101:24745:1033
AGTTTCATCTTCCTTAAATTATTGCGAATGCTCTTAAAAGACATCCGTCTGGGACAATACTGCGGTAGAATGGTTCGGGTCGCTTTTAGTTAACAAAGTTATGATTATCCTTACGCAATAGCACGGATTTAAATAACTTAATGTAATCAT
+
EECBCCDEDDCDGHIHEHFGFEEHEECFDCCCDFIJJJIJIJGEFEDFEDEGDCDCBFE0EGEDEGFFFFIJJJFFGFE?DCBDBDCCBCCDDBDBA@ABAADDCEFEECBE;GFEEBBCABCCEEEEC@BCCDDEFCCDACBDEEDEDD
@navy:1101:22592:1036
CCCAATGACCAATGTTTAAACAAACCTAACAATCATAGGAACACCTTTTGTTTCTCGGTGTATCAATGTGTTTCAATTTATTTGGCAAGAACGAGGATAGTCATTTGTCTATTTTTTTCTTACGGATATACATGATTACATTAAGTTATT
+
FGGEGFDGFDEEEDDFHGEDDCEGGFGGIGEDCDFHFFDDGEEEFFFDDFFDGHFGDFECFGFDCBCCEGGIFEFDEDDCEGDCADFGDBACDB@ACEFHFCDCDFFDBEDDEDEDBDAADFEDDDCB@AAB@BDDEB@BADEFDBBAA?
@navy:1101:15622:1039
TGCCTTACTTTCATATCGACAAACTTTAAAAGTCGAATTAAAGGTTTACCTATTGGCGGAACTTTGTTTGAATGATTTGCTCTAATGGTATTCAGATACAACAAAGTCTTATATTTGGCAGGTAAATAATATGTTGGTTGATAACATACT
+
GFEGECEEEDDFDBFDEHEHECB4D:DGEGHEGHEDFFFFFFDBACEFDCDEDGEGE3FHFGDFECFGECCBA5DDECCBCCBDGEDFDEEFDGGGFDCADFED4DFFDCB@@1B@CDDBBBCEBAA?ABDCCDECDBBCA?A?@@@?@@
@navy:1101:14988:1042
TACCTATTGGCGGAACTTTGTTTGAATGATTTGCTCTAATGGTATTCAGATACAACAAAGTCTTATATTTGGCAGGTAAATAATATGTTGGTTGATAACATACTCTATTGAAGTAATATGGCTCACTTTCTATTTCCAAGGGAATATTTA
+
IHJHJHHGEDDEGHF/HEFHGGHGEFHJDHHFGIHGHIHGIHJIIFGHIJHFFFHGGFFFHGIJIFEGDCEFDDEEHHIFEEDDFGGIEGHIHHIIHECCDBAEFGDFDDDEFGFHHGEBCDBDEGCABBCECDEDEFDBDDEEF:EFCA
@navy:1101:30859:1045
ATGACATGTAAACTCTCATTATGTTGGAATGGTTCATGTTTTGTTTTCTGGAAAATCCCAACGGTTCGTTTTAAGGTAAACGTAGTTATTTGTCGTAACATCGAAGCCATACACTGTAGTATAACCTAATGCTGATTTCGCCTATTTTAT
+
EFHFGIIHHIJGGEGFEG3ECCEHGDFGGECCBABCFFIJJJJGEFFEDBDDFDDECFGGGHECEECDFHEDDCDECDBBCEHEG.FDFHEFECDFD7EGEFDFDFGHFFDCC4BDBEFDACBECCDEBAABDFFGGCACCCA?AABAA@
@navy:1101:14624:1048
CGAGGATAGTCATTTGTCTATTTTTTTCTTACGGATATACATGATTACATTAAGTTATTTAAATCCGTGCTATTGCGTAAGGATAATCATAACTTTGTTAACTAAAAGCGACCCGAACCATTCTACCGCAGTATTGTCCCAGACGGATGT
+
EFEEFHFGECCBDGFGEGBHIJGFDGEFHFFDEFHHGFEHIJJHFHEGGGHHJIHFF=DBABEGFFDDEDBAAA'CBCCEECBBDDDFDDBACEBEDCEBEGHGDFGGFHGEBCCCBABCECCBAACCACAB@BBA?>???AB@0@AA@>
@navy:1101:17066:1051
TAAAAGACATCCGTCTGGGACAATACTGCGGTAGAATGGTTCGGGTCGCTTTTAGTTAACAAAGTTATGATTATCCTTACGCAATAGCACGGATTTAAATAACTTAATGTAATCATGTATATCCGTAAGAAAAAAATAGACAAATGACTA
+
FDEFFEGEFFFFEGGGHHEHHHFFFEGHGGHHFG0HFFFEEFDFFDCDFHFHJJHECFGGDFDDFGIIJGDGFHFGHEDEGGEDCBCBA@@CEGHHHHGHECEDCCEDDDCCA@CCBCBCDEBCECBCCDEGFDEDEFDECCACABCDC@
@navy:1101:23130:1054
TGGTTGATAACATACTCTATTGAAGTAATATGGCTCACTTTCTATTTCCAAGGGAATATTTATCCCAATGACCAATGTTTAAACAAACCTAACAATCATAGGAACACCTTTTGTTTCTCGGTGTATCAATGTGTTTCAATTTATTTGGCA
+
EFGEDCEHHGFEEHHFGEGHFGHFEEDDCIHIGGG2GFEFEGIHHHFEECCDDEDBF:FFDDFEGHGEDEGFHIJJJIGFFHFFEGDEEDBDB@@ADDFHFFGFDEEEDE.DDDBBA@A@CBAACEDFGECAACDEDCCBB@ACCDACCC
@navy:1101:29668:1057
AAGTCTTATATTTGGCAGGTAAATAATATGTTGGTTGATAACATACTCTATTGAAGTAATATGGCTCACTTTCTATTTCCAAGGGAATATTTATCCCAATGACCAATGTTTAAACAAACCTAACAATCATAGGAACACCTTTTGTTTCTC
+
EECCBEEECCEDCEEEGFHEECFHEGEFCFGHIGGHIHHHGGDEFEDEGFFHFHEFHHGEGIFEEFGFGDECCEFGHFGDCCDDEGDCCDBCBADCDEGEFEDECCDEGDFGEEEEB@?AACDCCFFEEDDBBA@?CBDA@?BCDEDDEB
@navy:1101:27551:1060
CATGAACCATTCCAACATAATGAGAGTTTACATGTCATTTTTTAGCAAAATTCTTTCAAAAGTTCGTAGTTTCATCTTCCTTAAATTATTGCGAATGCTCTTAAAAGACATCCGTCTGGGACAATACTGCGGTAGAATGGTTCGGGTCGC
+
HEGFDFDDGIGGG:GEGIHIGFGIH6FIIFDECBEGDDEE;FDFDDDFECECFHHDGHHGGHFGECCCCDFFEEECCCBBCECEGEFGEFGGEEEDC1BBEFGCFDCCAABCDFFDBCABCCBBACDFBB@@CCBBCABAA>?>>&ABB@
@navy:1101:2733:1063
TAAATATTCCCTTGGAAATAGAAAGTGAGCCATATTACTTCAATAGAGTATGTTATCAACCAACATATTATTTACCTGCCAAATATAAGACTTTGTTGTATCTGAATACCATTAGAGCAAATCATTCAAACAAAGTTCCGCCAATAGGTA
+
ECDD;EE5FG-GHGHGDFEDFHGFECGHEEDCEEFIJGDFDEFCCCEECBDDFEEGHIGHGGEGFCAACEGHIFFGEGGHJIIJIHHIEGGHIIHIJFGGD8BDFEEDEBECBACDBABDB@ABDDACEFDDFFFGCBAB@@@>?AACDE
@navy:1101:30006:1066
AATCAGCATTAGGTTATACTACAGTGTATGGCTTCGATGTTACGACAAATAACTACGTTTACCTTAAAACGAACCGTTGGGATTTTCCAGAAAACAAAACATGAACCATTCCAACATAATGAGAGTTTACATGTCATTTTTTAGCAAAAT
+
GEDGHJJGGFDDFECBEGHFHJ4IIJJGIFCEGGIJIIFECDFGIGHGFECDBCBBBBBD@ED<EDDBBBCFFEEEFFGHHFGFDEDBECECDFCECDEBDDBEFC;CA@CDCEGHGGHFFDAACA?B@BDCBDBBBB@A5CECB@ABBB
@navy:1101:23903:1069
TCGCTTTTAGTTAACAAAGTTATGATTATCCTTACGCAATAGCACGGATTTAAATAACTTAATGTAATCATGTATATCCGTAAGAAAAAAATAGACAAATGACTATCCTCGTTCTTGCCAAATAAATTGAAACACATTGATACACCGAGA
+
GGFEGHEDFAFGFDFEFHEDCBADEFHJJIJIGGIJGEEGFGGFGFHJHHGHE>HGFDDFHHFFDBBCEDDDEGEFDDFGHEHFHE;ECEECDDCAACBDBBBDBBA?CADCCDDCDDDFDCAB:DDFDCB@AB@CDEDDDCCBBAABBB
@navy:1101:21610:1072
TAGTCATTTGTCTATTTTTTTCTTACGGATATACATGATTACATTAAGTTATTTAAATCCGTGCTATTGCGTAAGGATAATCATAACTTTGTTAACTAAAAGCGACCCGAACCATTCTACCGCAGTATTGTCCCAGACGGATGTCTTTTA
+
-GEEFDDCACCCBCEHFIFDBCGGIHFFHHGEECCCFFGEGEGIFEDGFIGGIIIJHGEFEGHFFBDGHIFHFFHGDD:FH0CCDDGHFHFFEDDDEDCDECCCCBBCEBADBBDEC?DBCEEDCEGDCABBBDCECABBACBABA0??A
@navy:1101:28213:1075
TGACCAATGTTTAAACAAACCTAACAATCATAGGAACACCTTTTGTTTCTCGGTGTATCAATGTGTTTCAATTTATTTGGCAAGAACGAGGATAGTCATTTGTCTATTTTTTTCTTACGGATATACATGATTACATTAAGTTATTTAAAT
+
ECECCBBAAABACCCDBA@CBC5BEHGEFIHGHHHFHFGHHHFHHHIFDCBBDCCBEEDGDGGIEEEDFDDEFFGGHFFC6GHGG2IIEEFEGGIHEEFGFG?FCBA@??AACA@DDCCADDFFECCEFCGEFEEFFEE.CCCCDDBDA@
@navy:1101:20114:1078
TTCATATCGACAAACTTTAAAAGTCGAATTAAAGGTTTACCTATTGGCGGAACTTTGTTTGAATGATTTGCTCTAATGGTATTCAGATACAACAAAGTCTTATATTTGGCAGGTAAATAATATGTTGGTTGATAACATACTCTATTGAAG
+
DGIHHFHJHHHIIJGIJIFE+EGEEEEGJGDGHIHEEGE3GGGIFHHGEGEDBBDGEFHGGGHII<GGHEGGEDFFFG<EFECCFFHHFECBBCCBBBAABDEBBBEDBEBB@BDECABCCCDBEEGGEBDCBCDEDEBDEF1CAACEBA
@navy:1101:6852:1081
AAATAGACAAATGACTATCCTCGTTCTTGCCAAATAAATTGAAACACATTGATACACCGAGAAACAAAAGGTGTTCCTATGATTGTTAGGTTTGTTTAAACATTGGTCATTGGGAAAAATATTCCCTTGGAAATAGAAAGTGAGCCATAT
+
GGEFEEFEHIFEEDGFEHIGEEEDDFEEGFDEEDDGIJIJJHJGHGIGDGIIGIFDEFDDEFEGIHEDCDC.FGGGFCFHF:FFHG?CBBECBCFDFGFGEFCADEGDEECEBCC.AABADBDAAA@???BBAACECDEDDB@.@?BAA@
@navy:1101:15056:1084
TCCCAGACGGATGTCTTTTAAGAGCATTCGCAATAATTTAAGGAAGATGAAACTACGAACTTTTGAAAGAATTTTGCTAAAAAATGACATGTAAACTCTCATTATGTTGGAATGGTTCATGTTTTGTTTTCTGGAAAATCCCAACGGTTC
+
FDEDGHGEGIJGFHHGII2JJJJIJHGHDDEEECFDEFECEDE>BFDEGEGFDFDCEEEGFEHFDEFFGEGHJJGDCCDFCEDCEGHFDFHFGHFDFGHFEFDDFHFGFDCBDEF6EEFDEFGEDCBEDEFFHDEDADDEDCDAACDFEE
@navy:1101:31809:1087
TGCTATAAAATAGGCGAAATCAGCATTAGGTTATACTACAGTGTATGGCTTCGATGTTACGACAAATAACTACGTTTACCTTAAAACGAACCGTTGGGATTTTCCAGAAAACAAAACATGAACCATTCCAACATAATGAGAGTTTACATG
+
DGFHIIGEFGGFEEDEFHGFDCFFFHFFCFDCFFHEDDDCCEDDBEDDFFGCCFFGGIGIECEEEGHEGIJFGIHHIIHHGEDFFGECFHIEEDEDB9BBBBDEFCDBCEEBA??4ACCCA@CCC1BA@ADEDB@ACAA@???>?>@CDD
@navy:1101:12240:1090
AAAAGGTGTTCCTATGATTGTTAGGTTTGTTTAAACATTGGTCATTGGGATAAATATTCCCTTGGAAATAGAAAGTGAGCCATATTACTTCAATAGAGTATGTTATCAACCAACATATTATTTACCTGCCAAATATAAGACTTTGTTGTA
+
HIFHJHIFFEDEHGIHFFHDEGEEDFGEGHFDEFHEGIGFEDCDFCBCCDDGFFGF/HGGEGEDEEEFGHHJJGGHGHJIHHHFFDDBADEF3FCDBDEEDBDB@@ABCECDCB@CA@BEDDEFEGEDBCABBAA?BAAAABBCCDC@?A
@navy:1101:3601:1093
AAACGAACCGTTGGGATTTTCCAGAAAACAAAACATGAACCATTCCAACATAATGAGAGTTTACATGTCATTTTTTAGCAAAATTCTTTCAAAAGTTCGTAGTTTCATCTTCCTTAAATTATTGCGAATGCTCTTAAAAGACATCCGTCT
+
EEC9EHHGEEHHIHGGBDEFDCDDDEFDBBCBDGGEGGEEDDGEEDEGIHGFGGHGFEDEDCDDFHFGFFE+DECACCBADCEFDDFFFFGGGFDDDFEFCCACEFDDECDBA@BBDDCAAACDA@ADCCADCBCDCDDFDCECBDFEEE
@navy:1101:25047:1096
GAAAGAATTTTGCTAAAAAATGACATGTAAACTCTCATTATGTTGGAATGGTTCATGTTTTGTTTTCTGGAAAATCCCAACGGTTCGTTTTAAGGTAAACGTAGTTATTTGTCGTAACATCGAAGCCATACACTGTAGTATAACCTAATG
+
DFEFFFEGEGGHGIIHHGE:HHHFGFDEGDGFIHEFGEEFEFIJIGEEFFFHGFDFEDFGGGHFDCCCDGDEEGFEFHFHGEDEDECFCEFGDGHIIHHEGGHHGFFHFEGDEECABDFCA??BCEBADDA@?>?B*CCAB@B?BDDB@B
@navy:1101:16175:1099
TGGGACAATACTGCGGTAGAATGGTTCCGGTCGCTTTTAGTTAACAAAGTTATGATTATCCTTACGCAATAGCACGGATTTAAATAACTTAATGTAATCATGTATATCCGTAAGAAAAAAATAGACAAATGACTATCCTCGTTCTTGCCA
+
ECDDFHGGIHJJIHHHJHHHGIGHFEFFHHHGHFEGIIJHIHIJFHFGFGDDGGIHH<H9EC6B0EGDDGEBE<BDFDDED/CBCEGEDCCCDFFHGFGDF/EEEGDDDDEDCEFECDFCABA?AB@B@BCEBB@@ABB@@B9?ABDEBA
@navy:1101:23653:1102
CGAACTTTTGAAAGAATTTTGCTAAAAAATGACATGTAAACTCTCATTATGTTGGAATGGTTCATGTTTTGTTTTCTGGAAAATCCCAACGGTTCGTTTTAAGGTAAACGTAGTTATTTGTCGTAACATCGAAGCCATACACTGTAGTAT
+
EHEGFHHEHGFEFGIJJJJHHFEHJJHGHI<HAFFFGGECEDEEDDFDEEGDGEDEGHFCFFDEEEDEEHFGDDFIHFEFDEEFFE2ECDADCFFEEDBB@ADFEDCECDEEECCBACEBFEFDDDDEFFED,CCDAABBBDCCBCBB@?
@navy:1101:9531:1105
CAACCAACATATTATTTACCTGCCAAATATAAGACTTTGTTGTATCNGAATACCATTAGAGCAAATCATTCAAACAAAGTTCCGCCAATAGGTAAACCTTTAATTCGACTTTTAAAGTTTGTCGATATGAAAGTAAGGCAGAACTGTCAA
+
HGGG3FIFFFEDCFDCFCCBAEDDCCACEDGIGFGFHGIHG;GHGE9FDFDDDE:DFDFFDCBBBEFGFDF4HGGGFDCFCDDGEFFDFEEEDDEEDDFHFEGDDFGDFGDFGFDEDEEDCCABDCBDECCACADAB@>??BC@CDEEEE
@navy:1101:30577:1108
TAACAAAGTTATGATTATCCTTACGCAATAGCACGGATTTAAATAACTTAATGTAATCATGTATATCCGTAAGAAAAAAATAGACAAATGACTATCCTCGTTCTTGCCAAATAAATTGAAACACATTGATACACCGAGAAACAAAAGGTG
+
EHEGFECFEDBCEDGIJJHIFEEDDEFHGECBEGFHIGFDBEDCBEECEDDDEFFHGECBAECDBDFFECAACCEDEEDBBBBDFFGEECBBBDFGEFHHEEFDCEGECDCAA9AAA?=ADCDEE:ACBDAACEEEFEDFC@@AB(AA??
@navy:1101:6155:1111
ATAATCATAACTTTGTTAACTAAAAGCGACCCGAACCATTCTACCGCAGTATTGTCCCAGACGGATGTCTTTTAAGAGCATTCGCAATAATTTAAGGAAGATGAAACTACGAACTTTTGAAAGAATTTTGCTAAAAAATGACATGTAAAC
+
EGGGFGEDDBCFEEEFEGECFDCECBDGECCDD9GFEEHFHFDEGHECECECDEFFEGEGGHEEGEFHFFEHEGIFDCEFFHEDBDCFDEGECADEGGIFGECFDDC8BEDCCBEEFCEEDDCDDCADB@ACCBCDCCA@?>>=<>=>@B
@navy:1101:11926:1114
TTTTTAGCAAAATTCTTTCAAAAGTTCGTAGTTTCATCTTCCTTAAATTATTGCGAATGCTCTTAAAAGACATCCGTCTGGGACAATACTGCGGTAGAATGGTTCGGGTCGCTTTTAGTTAACAAAGTTATGATTATCCTTACGCAATAG
+
DEDFFFHFHIFFH6EEGEHGHHJJEJJJHFDEDBDFFFGFHGEFHHECFDGFFFFDFHGHIFGEGGFDF5DCEGHGGGFEFEGHIJJJJGFG<DBAABDDDEECADCDC,A?ADBCD:FGFDEEFGGHDCDCCA@CB@>?>@BB@???>A
@navy:1101:6983:1117
CTTTAAAAGTCGAATTAAAGGTTTACCTATTGGCGGAACTTTGTTTGAATGATTTGCTCTAATGGTATTCAGATACAACAAAGTCTTATATTTGGCAGGTAAATAATATGTTGGTTGATAACATACTCTATTGAAGTAATATGGCTCACT
+
EIJGHIFGJIGHFEDBCB9EGFGECCE?DEEEDGI.GIGDEGGGIJJHECFDC@DFEGGEEEDEEGFED@ECFHEEGIHGFDCEFGFGFEECEFGGEDEBA@BCDFCFDD>ADBA@?A@BBDDDEFCDBDBBA0AACCBDBEEDEAACCB
@navy:1101:1749:1120
TTTACCTATTGGCGGAACTTTGTTTGAATGATTTGCTCTAATGGTATTCAGATACAACAAAGTCTTATATTTGGCAGGTAAATAATATGTTGGTTGATAACATACTCTATTGAAGTAATATGGCTCACTTTCTATTTCCAAGGGAATATT
+
EGHJGHEEEGEEGEEG@FIFDED1CCCC2BHGHHJIIJGFDFEFFEDDCDCFGGIIIHGEFFHHIHHFEDGDDGFEFDCEEEGDFHHGEDFCFDFEG8ECDFEGDFGDCBEDBCBBBCDFFDCBABEBBEDDEEBABACCACA??=@>?@
@navy:1101:25938:1123
AAAGGTTTACCTATTGGCGGAACTTTGTTTGAATGATTTGCTCTAATGGTATTCAGATACAACAAAGTCTTATATTTGGCAGGTAAATAATATGTTAGTTGATAACATACTCTATTGAAGTAATATGGCTCACTTTCTATTTCCAAGGGA
+
GECFIIFFFEHEGEEGHJJJJJJGFHHHGEDFHHGFFHEFFEDFDFIIJJGHHHE,BBCCDDDBDBABCCEHGFGEFF=BBCCCDCCCBBCABD,DDDCCA@BDADFGFCCCBDDFEGGEFFDDDCAAADECDCDA??@A@ABDDCCBDE
@navy:1101:17451:1126
TGGCGGAACTTTGTTTGAATGATTTGCTCTAATGGTATTCAGATACAACAAAGTCTTATATTTGGCAGGTAAATAATATGTTGGTTGATAACATACTCTATTGAAGTAATATGGCTCACTTTCTATTTCCAAGGGAATATTTATCCCAAT
+
EEGGEDBAABDEEDFHHIJGIJIHIHHGFGDCFGDFFHJJJJHG7DCBBCFDFHFDDDFEFEFFEGHHHIHFDDDBDEDEFFHHIGIGHHIIIHHFGEGFECEFFGEFFCDB(DFFGGDDA*DCCDEFGDBDDCECA@CBDEDDFCCCA?
@navy:1101:15042:1129
ACCATTCCAACATAATGAGAGTTTACATGTCATTTTTTAGCAAAATTCTTTCAAAAGTTCGTAGTTTCATCTTCCTTAAATTATTGCGAATGCTCTTAAAAGACATCCGTCTGGGACAATACTGCGGTAGAATGGTTCGGGTCGCTTTTA
+
GIJIGHHGECDBCCEGEGGEGHHHHCHIGD2G1DGEEFHHFFGHEHFDEFGHFEFFFHGGFGFFHHGDGECBA@@@DEGDECEGEECDCEFECCDBA@DFFECADFCDECFEBCB@@@@B?@ABA@??BAAACBBCB@?@CCAABCCBB@
@navy:1101:9357:1132
CAACATAATGAGAGTTTACATGTCATTTTTTAGCAAAATTCTTTCAAAAGTTCGTAGTTTCATCTTCCTTAAATTATTGCGAATGCTCTTAAAAGACATCCGTCTGGGACAATACTGCGGTAGAATGGTTCGGGTCGCTTTTAGTTAACA
+
FG8J5JJJCHGIJIIGGFHFHFHFGFGGIG<IIFEFGIGFDDDDCCCCBCEEFGHGHGGIJGDDFGDDCEEDCDDGFFDEFDEFEFDDEDEDDFFDFFEGEDDCACAA@A@BECBDCDB@BCA@BBECBADFGGGGFEFECEBDCBCCEE
@navy:1101:28487:1135
TGTTGGAATGGTTCATGTTTTGTTTTCTGGAAAATCCCAACGGTTCGTTTTAAGGTAAACGTAGTTATTTGTCGTAACATCGAAGCCATACACTGTAGTATAACCTAATGCTGATTTCGCCTATTTTATAGCACTTAGTTGTCTGCTCTG
+
DGIIIHHGEHGFEGHIIGHIGEGHIFHFFEFEGGGEGFGGHJIFFFFEGGFDCEGECCBEEGHJIJIEFEGEDEFFDBEDEFGHGHGGHFGED1GDBACACBDEEDB9FEDDB@CBACECDDACB@@ACACACECBAC=ADBDC@?B@CA
@navy:1101:4126:1138
AAATTATTGCGAATGCTCTTAAAAGACATCCGTCTGGGACAATACTGCGGTAGAATGGTTCGGGTCGCTTTTAGTTAACAAAGTTATGATTATCCTTACGCAATAGCACGGATTTAAATAACTTAATGTAATCATGTATATCCGTAAGAA
+
FFDCCFHEGIBJIJIFGEDFEFEDEGIHIHEFFGEFGIHHJGGFGIGFDCFEFHHHHEEDBBEDBDEEFHG1EGIHIFEFEDEEFGHHFGHFDCDCCDFGFHFEDEDBACA@?A@ACEDBCDECCDBA@?>@CCDCEEEDCCECDAA?=>
@navy:1101:15139:1141
TGCGTAAGGATAATCATAACTTTGTTAACTAAAAGCGACCCGAACCCTTCTACCGCAGTATTGTCCCAGACGGATGTCTTTTAAGAGCATTCGCAATAATTTAAGGAAGATGAAACTACGAACTTTTGAAAGAATTTTGCTAAAAAATGA
+
HJJIIFFGIJIJJJIFGHHCEHFEDFHHIHGFEFDDCEGGECBABB/GIFIHGEEEFGHECCACFDDECA@CBABDFGED.G?FFDBB/AADCDBFEFHCGDBCECEG1CCA@?BCDFFEDDBDCEFFF8B@BAADAA?>AAACBDA?A@
@navy:1101:3919:1144
GTTCTGCCTTACTTTCATATCGACAAACTTTAAAAGTCGAATTAAAGGTTTACCTATTGGCGGAACTTTGTTTGAATGATTTGCTCTAATGGTATTCAGATACAACAAAGTCTTATATTTGGCAGGTAAATAATATGTTGGTTGATAACA
+
@GEFDCEGECEDCDGEFFHEFDEFFHJIGEDECCFEDDEC9FFIFGIHIHGHEFGIHGGGGGGFDCCEFCCBCAADCDFDDDFDDCCDDDCADCFFGGDBA@@CCBAACDCCADDCEEFEGDDFEEBCBDBBADBDCDFFDDCDA??@AA
@navy:1101:21231:1147
CAAACTTTAAAAGTCGAATTAAAGGTTTACCTATTGGCGGAACTTTGTTTGAATGATTTGCTCTAATGGTATTCAGATACAACAAAGTCTTATATTTGGCAGGTAAATAATATGTTGGTTGATAACATACTCTATTGAAGTAATATGGCT
+
C+ED.EGGHJJJGFFHHF;IIGGFDGHJGGFGFFHJGE4FHEEFGFGIHJJJJHICGHHEEGGHFDEFFGGHEDBDEDFCBDBEC;A??CEGEEGEGECEEEFGHFHIEECEDFGHFFDDFFFGDCB@?ACACFDFCBBBAABDDBCDA@
@navy:1101:21806:1150
CATTGGTCATTGGGATAAATATTCCCTTGGAAATAGAAAGTGAGCCATATTACTTCAATAGAGTATGTTATCAACCAACATATTATTTACCTGCCAAATATAAGACTTTGTTGTATCTGAATACCATTAGAGCAAATCATTCAAACAAAG
+
GFDCDBDBBC7FHIHFDEGGGEHFIIJ:JJJJHGIJHHGIFHHGHHIHJ?JJ5GFFFHEFEDFFGGDFEDFEDECCEDDCBA@@@A@@CFHIHIFDEGEGFCCEEFCBBADB@A@BDEDDDDDFGEFEFD:BDDEFDEF4HDBC@BDBDA
@navy:1101:28346:1153
GCACGGATTTAAATAACTTAATGTAATCATGTATATCCGTAAGAAAAAAATAGACAAATGACTATCCTCGTTCTTGCCAAATAAATTGAAACACATTGATACACCGAGAAACAAAAGGTGTTCCTATGATTGTTAGGTTTGTTTAAACAT
+
HFEEGHHIHIGGDCBCEDDFDEFHH3FDDEFFIGEFHIGFHHGGGEDFDFFEDDCBADEHGHGHBFHHGEEFGHIGHFFGGFFECCDEHE;DECD7CBCCA@BABCCDBBDEFGGFFHGDEEFFFDCCDDBA?>=>ABCBBCBCBACEFD
@navy:1101:3968:1156
GCGGAACTTTGTTTGAATGATTTGCTCTAATGGTATTCAGATACAACAAAGTCTTATATTTGGCAGGTAAATAATATGTTGGTTGATAACATACTCTATTGAAGTAATATGGCTCACTTTCTATTTCCAAGGGAATATTTATCCCAATGA
+
IFDFEEEDDGHGHGIHEGIIHGIHIIFDDEEGIHGFGIIJHGHFHFDDEDGEFECCDFDCEFFGFDFDDEECBCCB2A@@@A@@@AACDEDCEDDFFFGHFCCCCCDECEDA@??>ADE;GEFEFDFGFGEFC<@CAADDB4>?AB@ACA
@navy:1101:20056:1159
ACATATTATTTACCTGCCAAATATAAGACTTTGTTGTATCTGAATACCATTAGAGCAAATCATTCAAACAAAGTTCCGCCAATAGGTAAACCTTTAATTCGACTTTTAAAGTTTGTCGATATGAAAGTAAGGCAGAACTGTCAATTAACG
+
EFDDEHHHHFDFGEFIJJIFHFFHHEGGGIHFEEEEGIIGFDFEHFGIHGHIGHFEDFHIFCCCCBB/DCCDCBA@CEFDEGGFFGGGFHEDEDEGECFDEDEDDCECC0EDCFFEGFDEDDCDECE1EFDECDECACBDACBBACDDDB
@navy:1101:31612:1162
TGCTCTAATGGTATTCAGATACAACAAAGTCTTATATTTGGCAGGTAAATAATATGTTGGTTGATAACATACTCTATTGAAGTAATATGGCTCACTTTCTATTTCCAAGGGAATATTTATCCCAATGACCAATGTTTAAACAAACCTAAC
+
HHJHFFEHJIIFHGECFFHGFHGFECBDDE1D?DBEEEHEFFHIJHJ1GHGFFGGHFFFFGEDEDE8EGFDEGHJGGFGFFFEDEFDFGHEFFDEFECCEDEEFEEDCDA@CB@ACCA@8DEEFCBD.-ACECBB@?>@BCA@?@>?ABC
@navy:1101:26621:1165
CTTTAAAAGTCGAATTAAAGGTTTACCTATTGGCGGAACTTTGTTTGAATGATTTGCTCTAATGGTATTCAGATACAACAAAGTCTTATATTTGGCAGGTAAATAATATGTTGGTTGATAACATACTCTATTGAAGTAATATGGCTCACT
+
GGDGHFGDGFFGDDCBADCFGFEDCBDGF0HFGEEDEFGDGIJGFFGEGGEGHIFFFFFGEFFFFEFE0EFFHIHHEECEDDDDEGEFECDFCEFGEFEEGFEDFFCCFEEDCDDCCBACEDCECDEDCDECCBDBCBBADCEDBDEDDA
@navy:1101:12006:1168
GATACAACAAAGTCTTATATTTGGCAGGTAAATAATATGTTGGTTGATAACATACTCTATTGAAGTAATATGGCTCACTTTCTATTTCCAAGGGAATATTTATCCCAATGACCAATGTTTAAACAAACCTAACAATCATAGGAACACCTT
+
FDEH1J1FDCDDFFHFGFEGGGIG8HFEGHE1HHHGHGECBA@ACBABACBEDCDEDDECBACAEDEDFGFHE/E4EGFEGH8EFG,GDEFECBDDFFGEDBCBDDDFGHFHHHGFGGDBDBEBDEEEB@>=?>>?A@AA??>AABCEFD
@navy:1101:27166:1171
TTGCCAAATAAATTGAAACACATTGATACACCGAGAAACAAAAGGTGTTCCTATGATTGTTAGGTTTGTTTAAACATTGGTCATTGGGATAAATATTCCCTTGGAAATAGAAAGTGAGCCATATTACTTCAATAGAGTATGTTATCAACC
+
F@ECBABCDGIJJGIIFDFHEDEE0HIIIIGGH?IGIIFEEFEFHHHGEFHIGHIFEE6ECEGI2JJJFECCACDF2DECEEEECEEBDBB@DEGHEFDBCBDBA@@CCDEEDFEEEEDBBCFBFFDFFCF5GECCADCECDB??@?@CB
@navy:1101:29007:1174
ATGACCAATGTTTAAACAAACCTAACAATCATAGGAACACCTTTTGTTTCTCGGTGTATCAATGTGTTTCAATTTATTTGGCAAGAACGAGGATAGTCATTTGTCTATTTTTTTCTTACGGATATACATGATTACATTAAGTTATTTAAA
+
HGHIFFFHHHHFEGHFEFIGHFEFFGEDC=BCDCBDDCDCFDDCBFGHFEEDFHHIGEGEEFGHFGGIJHEGECFDGFEDCD7FDCEEGGHHIGGFEED;B0BCFEDFHFEECECCC0AAB@B@A?@BBCD@DAAB7EFDCEEFBAA@>>
@navy:1101:17043:1177
TTTACCTTAAAACGAACCGTTGGGATTTTCCAGAAAACAAAACATGAACCATTCCAACATAATGAGAGTTTACATGTCATTTTTTAGCAAAATTCTTTCAAAAGTTCGTAGTTNCATCTTCCTTAAATTATTGCGAATGCTCTTAAAAGA
+
GGFFDGEGGIIJGGGGGHIIJIJHF4GECFEHEEGHJ5IJJHHEGEHIJGHGIIJGEFF?FDCA@ABBEFHFCFEFFDDEGGIFDFHHGDDFHIIIGEFECDBA@CDCCBAA@)@BDCBAAADCC>BBAEFDADFFFGGHFDCABCBA??
@navy:1101:30158:1180
ATTATTGCGAATGCTCTTAAAAGACATCCGTCTGGGACAATACTGCGGTAGAATGGTTCGGGTCGCTTTTAGTTAACAAAGTTATGATTATCCTTACGCAATAGCACGGATTTAAATAACTTAATGTAATCATGTATATCCGTAAGAAAA
+
EFHFGIIJJHEEEEEDFHJHFHIHEEDEFDDCDFFGHJFGHHIHHGFHJGHJFFHEFGGIFGGFFFD1DGDFEEEGGHHFDBBA2ECCB<BEDDDGEGFGHEBCCA@?AABBCCBEBCABEEBBDBADEDADECA@>??ABACBBC@CA?
@navy:1101:15766:1183
ACTACGAACTTTTGAAAGAATTTTGCTAAAAAATGACATGTAAACTCTCATTATGTTGGAATGGTTCATGTTTTGTTTTCTGGAAAATCCCAACGGTTCGTTTTAAGGTAAACGTAGTTATTTGTCGTAACATCGAAGCCATACACTGTA
+
ECCCB2EDBDEGIFDDCDGIGFHFEGHHIIIHGGIIGIGFEDCFHGGIIFECBAACEF9HECIIHHGEFDDCEFEDCEGHEEFFDEGGFEEFGDEDFDCCFFGFFFGFCBBACCCBA@CB@?ADEBDC@B:3A@@4+CDB@?=>@?>>AA
@navy:1101:20467:1186
ACGAACTTTTGAAAGAATTTTGCTAAAAAATGACATGTAAACTCTCATTATGTTGGAATGGTTCATGTTTTGTTTTCTGGAAAATCCCAACGGTTCGTTTTAAGGTAAACGTAGTTATTTGTCGTAACATCGAAGCCATACACTGTAGTA
+
FFHIHFEFDDCFHECCDDCCCFGGJJGHHGFFDDDCBCACCCBBDFGFGDFF3HGECBACDFGECEHHHIIHGDFEGFD5EDEEFGIGFCDEFEGDCCCA@DEEBCDBAADDB9EEBABDB@?ADEFDB@BBA?>ACEDBC@BDFE/DEC
@navy:1101:25176:1189
ACATGAACCATTCCAACATAATGAGAGTTTACATGTCATTTTTTAGCAAAATTCTTTCAAAAGTTCGTAGTTTCATCTTCCTTAAATTATTGCGAATGCTCTTAAAAGACATCCGTCTGGGACAATACTGCGGTAGAATGGTTCGGGTCG
+
I.GIIIFEEECBDEGFHGDG8HHHFHGHFDGGFGHJGFFDCEGEDFDDBEFHHIGGHGIIHFFHIHGDFEGIF2HFDCCF1GDBDBABBBBECDFDFDCABBECEDCCECACEEEFGEFEDDDBBCADCB@BCDBCACA?>=@@?>?@@>
@navy:1101:17760:1192
ACGAACTTTTGAAAGAATTTTGCTAAAAAATGACATGTAAACTCTCATTATGTTGGAATGGTTCATGTTTTGTTTTCTGGAAAATCCCAACGGTTCGTTTTAAGGTAAACGTAGTTATTTGTCGTAACATCGAAGCCATACACTGTAGTA
+
EGFGHIJJJJJJHIFDFGFHGGGHHGHHJJGFEDGGGGGGFEGIIIFFGFDFGHFHECDEDDECFGECFHGHGDFGHHHIJJIHGHHGGEEDDEDGEEFFECEDBCEEDB@BDCBBBBBA@BCCCECDFEFGHEE.BECCBBBAAA@.DC
@navy:1101:28231:1195
TTCAATAGAGTATGTTATCAACCAACATATTATTTACCTGCCAACTATAAGACTTTGTTGTATCTGAATACCATTAGAGCAAATCATTCAAACAAAGTTCCGCCAATAGGTAAACCTTTAATTCGACTTTTAAAGTTTGTCGATATGAAA
+
ECBDCCBBBADCDFFDCDDBFFFEGHHJGFHHFGGIGEDEGFFE1EDCDDCBEG2FDCCDEFDFHIIGDC;BEEEDBCDEFHFDGFDEFGEGFGIHHHEGEFEBAC?CCFGDEEEEDEFCEDDBAA@AB@B@BDBDFDDBCDDBDD=ECC
@navy:1101:22729:1198
CTTACGGATATACATGATTACATTAAGTTATTTAAATCCGTGCTATTGCGTAAGGATAATCATAACTTTGTTAACTAAAAGCGACCCGAACCATTCTACCGCAGTATTGTCCCAGACGGATGTCTTTTAAGAGCATTCGCAATAATTTAA
+
FHFGIFIIJJJGDFECFDFHGFDDCFCDDEEFFEGH=E0EDCAEDE0CDDCDE1EEDDFFEDDC8DCBCFHEDCEFGFDDDFEEECCEEDBDDCBDDECEC?BEBABDBECA@BECCECCEFGHHHHECBEEFDCACA@?@CAAC@?BAC
@navy:1101:10388:1201
AGCATTAGGTTATACTACAGTGTATGGCTTCGATGTTACGACAAATAACTACGTTTACCTTAAAACGAACCGTTGGGATTTTCCAGAAAACAAAACATGAACCATTCCAACATAATGAGAGTTTACATGTCATTTTTTAGCAAAATTCTT
+
HJJHGFDCBFHFH=II3HGIGEFECCDDEFDFEDCDGEDCBDBBBEDGIIHDFDDCDFDCBDGFHIIJFDEECDCAEDGHIHFDBCFHGHGGEDEGGFEECCEEFEGFEEFDDEDBECCBCBCCEFFEBCEBDEFDDFFCACDBCCDEEC
@navy:1101:21564:1204
GACAATACTGCGGTAGAATGGTTCGGGTCGCTTTTAGTTAACAAAGTTATGATTATCCTTACGCAATAGCACGGATTTAAATAACTTAATGTAATCATGTATATCCGTAAGAAAAAAATAGACAAATGACTATCCTCGTTCTTGCCAAAT
+
ED;CDGE3EFEFGHHHGGGHFGJGFEFFGFGGEGFHIJHFHHFDEGHGHFHFGIGDFGEHGDDCBFGEDCEEDFFCCCBC,8FFFFDDEEECBAABBAB@A@@BCBCBDCCCCEEFGGEFEDEGEDDECDFEFDEDDBDDCCECCEEECB
@navy:1101:22286:1207
TGTCTATTTTTTTCTTACGGATATACATGATTACATTAAGTTATTTAAATCCGTGCTATTGCGTAAGGATAATCATAACTTTGTTAACTAAAAGCGACCCGAACCATTCTACCGCAGTATTGTCCCAGACGGATGTCTTTTAAGAGCATT
+
GHGHGECCGIIFDDFDBAADFIF2GGEEDFFDCCDDFDEF2GEEHIHGIJGIIFDDDCEDDBAACFC.CCEFFFFHGE0DDD0GGGFFFDCFEFCEDCEFGDFDFGGGGFHHHEDBBB@?A@AA?BABAA@@?@?AAB@>=?@ADBB@A?
@navy:1101:17501:1210
TTTACCTTAAAACGAACCGTTGGGATTTTCCAGAAAACAAAACATGAACCATTCCAACATAATGAGAGTTTACATGTCATTTTTTAGCAAAATTCTTTCAAAAGTTCGTAGTTTCATCTTCCTTAAATTATTGCGAATGCTCTTAAAAGA
+
HHEHIJJJIIGFHGEDDDECEEFEEGGH2FIJIIGD:4DBFDE-EGHHIJHGHEFEECDEDCFCCEEHFEFHIJFEEFGGGDEGHGEFCAECDDBCDFFFGEDBAADEGDCAA??BAA@ACEFCABBCCDBDCB@@?A?,@B@?BACD-D
@navy:1101:27755:1213
CCATTCCAACATAATGAGAGTTTACATGTCATTTTTTAGCAAAATTCTTTCAAAAGTTCGTAGTTTCATCTTCCTTAAATTATTGCGAATGCTTTTAAAAGACATCCGTCTGGGACAATACTGCGGTAGAATGGTTCGGGTCGCTTTTAG
+
HIJIIGEFFHJGIGHIGFEFDDFDEDGHGHGGGFHGHJHEEDDCFHIIIFGEDCCEEEECACCDGHFHHEGFGEDEFDFHEEFFFFDFEFECB=GECDFEBDEEEDDDDDBBB-@BBCECDB@AACEBCEBABCABBCBDB?BCECEBDD
@navy:1101:18277:1216
GTCCCAGACGGATGTCTTTTAAGAGCATTCGCAATAATTTAAGGAAGATGAAACTACGAACTTTTGAAAGAGTTTTGCTAAAAAATGACATGTAAACTCTCATTATGTTGGAATGGTTCATGTTTTGTTTTCTGGAAAATCCCAACGGTT
+
EEHFECCFGFHFFHEFGIJIHIJIHH1IHIIIJFDGFHJHFDDGDEFEGGHFDEEFHFFEFGDEFGHHF=HHFGDFDEDCECDFCEFDCDBCEDCDCCBBA4BEFHFGHFHEGFFEB@@AABCECDECDE5CC@@AADCACDBAB@B?==
@navy:1101:19061:1219
ATGTTGGTTGATAACATACTCTATTGAAGTAATATGGCTCACTTTCTATTTCCAAGGGAATATTTATCCCAATGACCAATGTTTAAACAAACCTAACAATCATAGGAATACCTTTTGTTTCTCGGTGTATCAATGTGTTTCAATTTATTT
+
G7IGIGGGEFEFGGEEDFHJGFDFFHIGHJHFGDDGFEGEDCGHIHEDCBDDBCBBDDBBFDEDDEFHHGDDCEDECEFEDEGEDDBBDEFGEE5DFF0@4HEGEECA9A@A@@CD+BB9DBDFCDDCBBDBC/BDAADFFD7C@@CEEC
@navy:1101:2531:1222
TGATTGTTAGGTTTGTTTAAACATTGGTCATTGGGATAAATATTCCCTTGGAAATAGAAAGTGAGCCATATTACTTCAATAGAGTATGTTATCAACCAACATATTATTTACCTGCCAAATATAAGACTTTGTTGTATCTGAATACCATTA
+
EEGFDECCFIIFEDFDFHIHEEHFEDDCEGEEGGHIIJIJIHJIJF0CFDEDEGFFCCCFFDCDFHHHIIHIFFFHIHIGGHGIGGEGDEFG/DBCCCDDDDFEDBEFGIHDECACEGFEBCA@B@AAADFGGCDDDFBCABEDDEBA@?
@navy:1101:18384:1225
TGATTACATTAAGTTATTTAAATCCGTGCTATTGCGTAAGGATAATCATAACTTTGTTAACTAAAAGCGACCCGAACCATTCTACCGCAGTATTGTCCCAGACGGATGTCTTTTAAGAGCATTCGCAATAATTTAAGGAAGATGAAACTA
+
GFE1FGEFGHEFEDEEECFFEFFFHJHHHIFGFGGFEGFDGDFGEEDCDBDGDEHIJJIHFHGGEDDEGGHFDGFGHFGHEGHHHEGHGIFFDFDCB@@BDDBACC7ECBA@CBAA@@?>BBACEEEFDCEFEDDBA?ABEEEBA@@BCA
@navy:1101:21110:1228
CTATTTCCAAGGGAATATTTATCCCAATGACCAATGTTTAAACAAACCTAACAATCATAGGAACACCTTTTGTTTCTCGGTGTATCAATGTGTTTCAATTTATTTGGCAAGAACGAGGATAGTCATTTGTCTATTTTTTTCTTACGGATA
+
FDDD.CCFFGHHHHEEFEGIHEDBCFFHJGFIHGGG3GEHJHHFHF4FCFHJJJJJJHGEDDCDCBD9FEEGGFFFDFGEDDCEFECCEFHHFFHFDECDFFGEGGFDDDDBCCDEFEFFEGFF5DBACFCCBDDBCC@CBDFDCACEEB
@navy:1101:31253:1231
GTGTATGGCTTCGATGTTACGACAAATAACTACGTTTACCTTAAAACGAACCGTTGGGATTTTCCAGAAAACAAAACATGAACCATTCCAACATAATGAGAGTTTACATGTCATTTTTTAGCAAAATTCTTTCAAAAGTTCGTAGTTTCA
+
FIHHHGECDCCFEHGDCEHHFECEGHGHGFFGFGGIHHHGGFIGEHHHFGECBCFGFEHHFCFEG-DCBDDCFGGGDFDDGDFGGFHFGHFFCCEFDBCAA@@B@CBCEBEFGFFDEDCECAACB@B@?BCEEFDCBDDA@>?@CBDCAD
@navy:1101:17929:1234
AGAATTTTGCTAAAAAATGACATGTAAACTCTCATTATGTTGGAATGGTTCATGTTTTGTTTTCTGGAAAATCCCAACGGTTCGTTTTAAGGTAAACGTAGTTATTTGTCGTAACATCGAAGCCATACACTGTAGTATAACCTAATGGTG
+
EDDBCCECEGHHGEBHECEEEGGIFDHJJJAIJJGIFFEFHFGFEDDCDDBBEEDEEGEGII:FEEGEDDCCBCECD0FCCDFHIECECDFHFFGEFEDBDFEEEFGDBCF2GHE4BBB@BBECADDCADECDFFGEGD1DCEBAC@@@B
@navy:1101:1166:1237
CGAGAAACAAAAGGTGTTCCTATGATTGTTAGGTTTGTTTAAACATTGGTCATTGGGATAAATATTCCCTTGGAAATAGAAAGTGAGCCATATTACTTCAATAGAGTATGTTATCAACCAACATATTATTTACCTGCCAAATATAAGACT
+
FFEDGGEDBEDDFHGEDCCFIGEEFHHJGFDEED;CDFDEEDDEHHIGFGHEEFHHFDCCBB/DCFDCDFDEEGGFHGEECCDGGEFFHFCCDDCCCDFDEFEDEDDFFFDBBDDCABDBDEEDCEECCDDDCEEFFDAD9EEDEFDFDD

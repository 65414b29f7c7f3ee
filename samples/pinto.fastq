@pinto:1101:7289:1000
CAACAAAGTCTTATATTTGGCAGGTAAATAATATGTTGGTTGATAACATACTCTATTGAAGTAATATGGCTCACTTTCTATTTCCAAGGGAATATTTATCCCAATGACCCATGTTTAAACAAACCTAACAATCATAGGAACACCTTTTGT
+
?DFEFFGDFGEFEHEHGHFEFFHEEFEGIHI1IJIGFFGIFEGEDCCBA@BBEEGGDGIGEEFGIF2FHEECCECCECDEFFFDGHHGGF+DFCECBDDFGHEDFHGECEBBEFEDDDFFDCDDDB,ABEFEAA@?ABBBBCACBCEFCA
@pinto:1101:3762:1003
ATGTTGGTTGATAACATACTCTATTGAAGTAATATGGCTCACTTTCTATTTCCAAGGGAATATTTATCCCAATGACCCATGTTTAAACAAACCTAACAATCATAGGAACACCTTTTGTTTCTCGGTGTATCAATGTGTTTCAATTTATTT
+
EGFHHHCECEFHIFDEEG@GIIHHJB=JHJJIIHIFHIIIFGHGEGFDGIJIFDEEEEEGHGEFFEDDBDCEFHGIGFEFDCEEEFFED1BBBACDECCEEGDFECCCABB@?CCAAA@BDBCBCDB@BCDBCABDBB@>BADA@>ABAB
@pinto:1101:27908:1006
ATGATTATCCTTACGCAATAGCACGGATTTAAATAACTTAATGTAATCATGTATATCCGTAAGAAAAAAATAGACAAATGACTATCCTCGTTCTTGCCAAATAAATTGAAACACATTGATACACCGAGAAACAAAAGGTGTTCCTATGAT
+
HF3BBABEFHHJHIHHIGIJIJHIJJHGHJHFFFHHHEGFHJGEECBDEDCCFGDGGFFDEHIHIGGDCCFECFFDGEFD-AAA@BBDBDC-FGFECEDFFCBDEEFFFCDDFEDCCEBEEB@BDACEDCAAB@@ABCCBAAADBAA@?@
@pinto:1101:17933:1009
TCTGCCTTACTTTCATATCGACAAACTTTAAAAGTCGAATTAAAGGTTTACCTATTGGCGGAACTTTGTTTGAATGATTTGCTCTAATGGTATTCAGATACAACAAAGTCTTATATTTGGCAGGTAAATAATATGTTGGTTGATAACCTA
+
HGHGFHFEECDFEHFBGGHECDGFHIGEEHIHEGDG@EEFDFHHFHFDCB,CFGFH0FEEDDFEEDDCFHJHHIIIFDECCDFE5IFFEFFFFFGHIGHIHGGFFFGDCBABCDDBCE9GEDDFDEFCDAADDCCA@BBBBAAA?@>%*?
@pinto:1101:30428:1012
GGAACTTTGTTTGAATGATTTGCTCTAATGGTATTCAGATACAACAAAGTCTTATATTTGGCAGGTAAATAATATGTTGGTTGATAACATACTCTATTGAAGTAATATGGCTCACTTTCTATTTCCAAGGGAATATTTATCCCAATGACC
+
GFHHGIJJIGEGHHHJJIJIIHHEEHFEGFFHFH0IGIHIFFDEFHHHHJIJJFGGEEGEDCCFHEFGEECDDFEECFDBEBAABA@D>EFDDEGGDDDBEEGFDFGGEDADCEFGEFGGEFFCDCECBCCBC@A?>:AA@C=ADA@BBC
@pinto:1101:26359:1015
CATTATGTTGGAATGGTTCATGTTTTGTTTTCTGGAAAATCCCAACGGTTCGTTTTAAGGTAAACGTAGTTATTTGTCGTAACATCGAAGCCATACACTGTAGTATAACCTAATGCTGATTTCGCCTATTTTATAGCACTTAGTTGTCTG
+
GHHEFGGFHGEDGHHEDFDFEEEDDEBGHEDDECFEHFDGEEHEFECCFEGGFEGFEDBBDDCEFEFDBACBEGDCECDBEDCEFDGHFDDCD1FECEDAABACA@ACE2BABCEGFCDBEBCEFCACB@ACDAAB@ACCBCBBCDEDFE
@pinto:1101:4617:1018
GTATATCCGTAAGAAAAAAATAGACAAATGACTATCCTCGTTCTTGCCAAATAAATTGAAACACATTGATACACCGAGAAACAAAAGGTGTTCCTATGATTGTTAGGTTTGTTTAAACATGGGTCATTGGGATAAATATTCCCTTGGNAA
+
FHIFGFHFFDFIJHHIFFEGIFIIIGIHHGIHIIHIJHIFEDDCBBBBEDEFHHEEDFGGHIHEFDDEFGGIIFFGEFEGGDFDCBEBCDDCEGDEDBCBCFFCDBBBBADDBADFE=-BCCDFEDEEDBBCEFFGDBC.CEB/EDA.CC
@pinto:1101:4087:1021
ACGTTTACCTTAAAACGAACCGTTGGGATTTTCCAGAAAACAAAACATGAACCATTCCAACATAATGAGAGTTTACATGTCATTTTTTAGCAAAATTCTTTCAAAAGTTCGTAGTTTCATCTTCCTTAAATTATTGCGAATGGTCTTAAA
+
FHGEEHGHIIJGHGFIJHFEHEFIIHIGFDFEFIIGDCEDDFEGHEDECE.FDDCCCCFGFGGFEFGIJGDDDFHEBCDFHEGDCFCCDCFHFEBCAEEBCEGF<FEFDECDBCDEDEFGHHHECABB@@BCDEFCA@?@EDCABCCCCA
@pinto:1101:13808:1024
TCGATGTTACGACAAATAACTACGTTTACCTTAAAACGAACCGTTGGGATTTTCCAGAAAACAAAACATGAACCATTCCAACATAATGAGAGTTTACATGTCATTTTTTAGCAAAATTCTTTCAAAAGTTCGTAGTTTCATCTTCCTTAA
+
EGHFGFDDEECFHHFDEEGEEDFFGGIHEEDCBDCCFGGFGIGGHIH4IJHGIJJJHIGHFGHGHFDBADEGHHGGFDEDFDCCFEECDFH9GHHGF;EEGGGHGGFECDBBBCA@DCC.BBCEFFEC@AABBA@@?>>>ACCDEG2ABA
@pinto:1101:2060:1027
ATATTTGGCAGGTAAATAATATGTTGGTTGATAACATACTCTATTGAAGTAATATGGCTCACTTTCTATTTCCAAGGGAATATTTATCCCAATGACCCATGTTTAAACAAACCTAACAATCATAGGAACACCTTTTGTTTCTCGGTGTAT
+
EGECBDEHHGHEFFHGHJJGFHIIFEEGFGIHIGEFGGHFCEHIHJGIIJJJJHGFEFEDDBBEHIHFCDEHEGDECBEGDCBEEFHEGFEDFEFHIECBBABA@ACBCA@DEECEDDFCDFGCCDAEFDBDEGFEDBBBCAABCBCABA
@pinto:1101:14639:1030
GATTGTTAGGTTTGTTTAAACATGGGTCATTGGGATAAATATTCCCTTGGAAATAGAAAGTGAGCCATATTACTTCAATAGAGTATGTTATCAACCAACATATTATTTACCTGCCAAATATAAGACTTTGTTGTATCTGAATACCATTAG
+
GHFFFHGEHIGEECBB1BFFEFEGFFHIFGGEEECDFDDGGECCCCEEEAGGGGEFFGHGHJFHFHIIFDBAEGFGHIHEGGEEFEFFEDEFFCEEDEFCBBCC.CCBCCDEGDDCDBCBBABDBBBBB@BA@7BCB@1AA@@@@?ACBD
@pinto:1101:25658:1033
GACCATTCGCAATAATTTAAGGAAGATGAAACTACGAACTTTTGAAAGAATTTTGCTAAAAAATGACATGTAAACTCTCATTATGTTGGAATGGTTCATGTTTTGTTTTCTGGAAAATCCCAACGGTTCGTTTTAAGGTAAACGTAGTTA
+
FGI@DFFFHEFDFDEFFFFEHIJJGEDDCCEEDFHHJHIIIFEG;DB?CCF6HFEFFFFGGFEGHHIIFDFGFFGCEG=GFDDFDCEEEGGFHGAEFEEEGFD?GFCBCCEFGGHHHGFGGGEFDBCDCBCAA@BDDBCEFCEDCEBDA@
@pinto:1101:13990:1036
TGACATGTAAACTCTCATTATGTTGGAATGGTTCATGTTTTGTTTTCTGGAAAATCCCAACGGTTCGTTTTAAGGTAAACGTAGTTATTTGTCGTAACATCGAAGCCATACACTGTAGTATAACCTAATGCTGATTTCGCCTATTTTATA
+
FGFFGEEEGGGGEGGDFHHEGFEFGGHE<HFGGF;IJIFEFGGFEDFEGHFDCA@@@BCCDCBABCDCCDBABCFFGGEDEEFDFHE.FCACFCAEFGDBBCD:ADEDDBDCDDEDBBBEEEBA@?BACECAABBCBBCEBCA@A@?>>@
@pinto:1101:18756:1039
GTTTACATGTCATTTTTTAGCAAAATTCTTTCAAAAGTTCGTAGTTTCATCTTCCTTAAATTATTGCGAATGGTCTTAAAAGACATCCGTCTGGGACAATACTGCGGTAGAATGGTTCGGGTCGCTTTTAGTTAACAAAGTTATGATTAT
+
IGHEGEFHFFEGIFFFGIGIFGFDCCEGEFFDEDCCCDEGIIIFEGHIGGFHGGHECDECEGEFFEHFGHHEEDDBCDFEGHFHFDDDEEEFGE:DCCDDFH.EGEDCEFEGGFHHIEBA?@C@6B@????>BCCCBBCCDEFGFGC@?B
@pinto:1101:28548:1042
TCAATGTGTTTCAATTTATTTGGCAAGAACGAGGATAGTCATTTGTCTATTTTTTTCTTACGGATATACATGATTACATTAAGTTATTTAAATCCGTGCTATTGCGTAAGGATAATCATAACTTTGTTAACTAAAAGCGACCCGAACCAT
+
II7FH9HIIHEEGIGGFGHFBEGGADDDDECBCCCDFEFGHHFEGECECFHEDDEGEGEEEGEGEEF7JHIHHJFDDBBCEECDDCCCCEGDDFGFEECEEDBCEGGFCDCEGHDCA@CBDCACACBDEDECA?ADB@CCACA?>@@?@A
@pinto:1101:20133:1045
TAAATAACTTAATGTAATCATGTATATCCGTAAGAAAAAAATAGACAAATGACTATCCTCGTTCTTGCCAAATAAATTGAAACACATTGATACACCGAGAAACAAAAGGTGTTCCTATGATTGTTAGGTTTGTTTAAACATGGGTCATTG
+
DDFDGEEDCDDEEFGFIJIGFDBDCFEFFHIJJGHGIIGGGFFGEHIFEGIGEDCCEEEFCE3CBAEFGIIGGE9FDFDGHHHHIGHHGDFFCCADCBADCCCBDFFCEFGFDBDFEDCDBDA@?A@?@@??>@?>??@@CAAA?@@?>=
@pinto:1101:6010:1048
AACATGGGTCATTGGGATAAATATTCCCTTGGAAATAGAAAGTGAGCCATATTACTTCAATAGAGTATGTTATCAACCAACATATTATTTACCTGCCAAATATAAGACTTTGTTGTATCTGAATACCATTAGAGCAAATCATTCAAACAA
+
EFEDBFEEGGFHGEFFCDFEDDCCGEFFHEFGDGG6IIIGFFFDCECCCFEGEFHHGDFHGGFDFFHFHHECDDCCBCACDEGECCFDEGDEEGGIGGGDDECEDBEFCFECACCBEEDBCDEDBBBAABCCDCCB@AB@?B??@ACAB@
@pinto:1101:14676:1051
TTTAAGGAAGATGAAACTACGAACTTTTGAAAGAATTTTGCTAAAAAATGACATGTAAACTCTCATTATGTTGGAATGGTTCATGTTTTGTTTTCTGGAAAATCCCAACGGTTCGTTTTAAGGTAAACGTAGTTATTTGTCGTAACATCG
+
ECFDFEDDFDBCFGGGHIJGHHHIHFGHEFFDCCCFFDCCBDFFFHGGHIFFHFDGCGDDCEGGGGIJHHHEGHEFHFFGEFDCCCBDEEDFFCBBBBADBEGDBCADFEBA@>ACDBCB@BAB@CCBDDCA@?@BB@B?BAA?A@>=A?
@pinto:1101:18321:1054
GGAAATAGAAAGTGAGCCATATTACTTCAATAGAGTATGTTATCAACCAACATATTATTTACCTGCCAAATATAAGACTTTGTTGTATCTGAATACCATTAGAGCAAATCATTCAAACAAAGTTCCGCCAATAGGTAAACCTTTAATTCG
+
FCDFFEEFFHJHFGIFDGEDFEGGECFHHGEDBEFFGG7FHFHGGEEGEDFFHECEEDFGHJJGHHEFDEEDEECEDCECDDCBDFHGIHFCEEFGHIIGHGFGGEGGGDFGFGGGGHHIGEFGHIHGEDBDDDEDB@?>=@BDB?@>==
@pinto:1101:6478:1057
GGATGTCTTTTAAGACCATTCGCAATAATTTAAGGAAGATGAAACTACGAACTTTTGAAAGAATTTTGCTAAAAAATGACATGTAAACTCTCATTATGTTGGAATGGTTCATGTTTTGTTTTCTGGAAAATCCCAACGGTTCGTTTTAAG
+
HHHIGIH<DFFGGIJIHFFDCEGIGGIIHGEFGHIGDEGEGEGGHFGHIIGEGDEFHGFDCEE2FGFDCBECEFDBA@CEGIGEFFGFEFFHFHFCEGHFCCEDCBACBCBBCDFDBA?>ADAAAA?@B@BCCCACDFFEBACAACDAAD
@pinto:1101:5775:1060
CTTAAAACGAACCGTTGGGATTTTCCAGAAAACAAAACATGAACCATTCCAACATAATGAGAGTTTACATGTCATTTTTTAGCAAAATTCTTTCAAAAGTTCGTAGTTTCATCTTCCTTAAATTATTGCGAATGGTCTTAAAAGACATCC
+
FFHFEFECFHEFHJJJJHFFG:FGEDGFFEDDFGECDCEGGHGGIFEFHGGEDDEFFEDFHJGEFEBBCFHEEEGHEEDDBCFEDFDCDCECAADCBA@BDFFEG;FGFGDECBEECDBC@?B@BDFGGECE@EGGECBA?@?AACB7?B
@pinto:1101:28960:1063
AAGTCTTATATTTGGCAGGTAAATAATATGTTGGTTGATAACATACTCTATTGAAGTAATATGGCTCACTTTCTATTTCCAAGGGAATATTTATCCCAATGACCCATGTTTAAACAAACCTAACAATCATAGGAACACCTTTTGTTTCTC
+
GHGGFHGGEEFFGGFIJIJAIJGGBIHGGGIJHGGGFGGGFGEFAGFHEFGGEDCFEEGHIGFHGFEFHHIHFEEFGIHEFEDFFEDFFFEFDCDEEECCCDCBBBCA@BDBDFFFFDEE5CAA@CB@BDFFDBBCEFDFGCCCA??AAC
@pinto:1101:20325:1066
TAAGTTATTTAAATCCGTGCTATTGCGTAAGGATAATCATAACTTTGTTAACTAAAAGCGACCCGAACCATTCTACCGCAGTATTGTCCCAGACGGATGTCTTTTAAGACCACTCGCAATAATTTAAGGAAGATGAAACTACGAACTTTT
+
EFHGHGIHGGFGFDGHHIJGECBEGGHIIGEECCCCBBBAC9DFHFHGIHGHGDGEFGEFE:ECCFDCEGFDCBAAB8EHGFCFHECCCCBCAB/FDDBAADEDEDCBEEEE/CBDBCECEEFGDB@<@AADECDEBCBACCBCDEC@AC
@pinto:1101:6850:1069
ACTCTCATTATGTTGGAATGGTTCATGTTTTGTTTTCTGGAAAATCCCAACGGTTCGTTTTAAGGTAAACGTAGTTATTTGTCGTAACATCGAAGCCATACACTGTAGTATAACCTAATGCTGATTTCGCCTATTTTATAGCACTTAGTT
+
D.FHHFHHGGGFIHHFEFFFHGEDFGHIICJJHIFHEFDDCEDDGEDEDFHGHFHJGFEEHEGHEFHFDB?DFDEFHFDCBBACEEBBCEFCCEGHIJIEGHFEFDEDFFEGFECFCCACBDBCAA@AAB@?ADDFCA@CEBCC@CB@B?
@pinto:1101:19190:1072
ACATGATTACATTAAGTTATTTAAATCCGTGCTATTGCGTAAGGATAATCATAACTTTGTTAACTAAAAGCGACCCGAACCATTCTACCGCAGTATTGTCCCAGACGGATGTCTTTTAAGACCATTCGCAATAATTTAAGGAAGATGAAA
+
IGFFDEHHJHIH@GGIFHFEHGDFFIHGIG;DEDE:HIIFFEEGFFGDGIIJHHHECFFGECEFDDDBBBDFDDBCBCDBBECAB@BBC1FFEECBCEEFFCFECBBDEBEGCCCA@@A@DA?@@ADDDDA@CACCDDDD;@@>=>@AAA
@pinto:1101:20556:1075
TTGCCAAATAAATTGAAACACATTGATACACCGAGAAACAAAAGGTGTTCCTATGATTGTTAGGTTTGTTTAAACATGGGTCATTGGGATAAATATTCCCTTGGAAATAGAAAGTGAGCCATATTACTTCAATAGAGTATGTTATCAACC
+
EGFEFGIF8EEHGHIFGHIGGEEHIHFHHHEFFGIFIIFDEGHGGEEEHHGGHHGHFDGHEFDGGGDDCDEGHIGHGFHIFFFD8FGEEDCEGFEGGFECEG4DBBB@BBE/BCECBCAABBA?B1DEEDDADDACDCDEEBBCBCACDA
@pinto:1101:18581:1078
TATAAAATAGGCGAAATCAGCATTAGGTTATACTACAGTGTATGGCTTCGATGTTACGACAAATAACTACGTTTACCTTAAAACGAACCGTTGGGATTTTCCAGAAAACAAAACATGAACCATTCCAACATAATGAGAGTTTACATGTCA
+
;IFFGJJJIJ;GGHEGHGIIHIJIFFIJHFDDCCCCFGHJHFGHEECFEHIGFEEGFDFGGDFEDCBEF?FGDGEFDFGFFH5IGDBBCDDBBCDFDEFDFFDFGIFHIEGEFDBBBDACCDBCBBDBA?@?ADFCCDCEDCDBDAABAC
@pinto:1101:8439:1081
AGATGAAACTACGAACTTTTGAAAGAATTTTGCTAAAAAATGACATGTAAACTCTCATTATGTTGGAATGGTTCATGTTTTGTTTTCTGGAAAATCCCAACGGTTCGTTTTAAGGTAAACGTAGTTATTTGTCGTAACATCGAAGCCATA
+
GIGEGGEGEGEEDCEFFHFHIJHGIGEEFECCCA@8EDGG>IHHIGHEDEEECCEDEGFEFFCFGFEDCDFEGFEFEDBBCDBDDF-DBBADCABBADFFEDCCDFGHDDDCBA@@@A@CDGAFHDCDBDCCBA??BBDB@?AACBBDDE
@pinto:1101:18995:1084
TCTTTTAAGACCATTCGCAATAATTTAAGGAAGATGAAACTACGAACTTTTGAAAGAATTTTGCTAAAAAATGACATGTAAACTCTCATTATGTTGGAATGGTTCATGTTTTGTTTTCTGGAAAATCCCAACGGTTCGTTTTAAGGTAAA
+
FEFEDECGFECEGEGGGHCIFGFDFFDDBCBBCFGECDEEFHGDGDDEFGGEADFDE0FFFIFFEEGECCDCCABFFGIHHECFFDEGFDDF=DCCBECDCAA@@?@BCEEFFC=BAACBBBEFCDDCCCEDDEFFCBACB@@@CCDEDA
@pinto:1101:17107:1087
TCCGTAAGAAAAAAATAGACAAATGACTATCCTCGTTCTTGCCAAATAAATTGAAACACATTGATACACCGAGAAACAAAAGGTGTTCCTATGATTGTTAGGTTTGTTTAAACATGGGTCATTGGGATAAATATTCCCTTGGAAATAGAA
+
?EEFGGGECDFDCECECDDGGGFGFEFDEGECCDBEG;IBGDEFGGIGECBDCEDCDECCEFEDDEDCCGHGFFHHFGDDAFECFGEGDCBACBAADCB*CEFDCACBCDBDDDDDCEFGGEDDFEGDEDC3DDBCAA?@>>/??A?AA?
@pinto:1101:9552:1090
GTTAGGTTTGTTTAAACATGGGTCATTGGGATAAATATTCCCTTGGAAATAGAAAGTGAGCCATATTACTTCAATAGAGTATGTTATCAACCAACANATTATTTACCTGCCAAATATAAGACTTTGTTGTATCTGAATACCATTAGAGCA
+
FEEDDDEFEEG?FEHHFECBDBABEFEDEFFG<EF;HGIIHFDGGHFDCBECCCDDDCDEDFHH1HHJGEHEEGFGFGFGGHFDFEEDEEEECBBD2CDCCDFECBDFGHECBCEDBBBEFFCB@CEFFFCDFFFHECDBDCE6EBDABB
@pinto:1101:13580:1093
GGAAGATGAAACTACGAACTTTTGAAAGAATTTTGCTAAAAAATGACATGTAAACTCTCATTATGTTGGAATGGTTCATGTTTTGTTTTCTGGAAAATCCCAACGGTTCGTTTTAAGGTAAACGTAGTTATTTGTCGTAACATCGAAGCC
+
GHGGGIHFDCFEDEECCGGGEDGIHFGFEDCFEDDCEGGGHFDFFFEDCBFCEEDGDDEDFEFGFHIHGGGGHEEDEGDBAACECECDEGFCEDBC2CDDDB@BCA@?BCECADBEGFGFFFEEBDAA@??B@?BBB@ACB@C@A@?AAB
@pinto:1101:16350:1096
AACGAACCGTTGGGATTTTCCAGAAAACAAAACATGAACCATTCCAACATAATGAGAGTTTACATGTCATTTTTTAGCAAAATTCTTTCAAAAGTTCGTAGTTTCATCTTCCTTAAATTATTGCGAATGGTCTTAAAAGACATCCGTCTG
+
GHGHHHHIFGHHFFFFHIIJJIFGGGFGFGDCDCFFDEFDEFGFFFGGIGF-EGGFFGIEDCEFGHGFGEDF-AGIHECBCFEEEEEGHEHHGGHEDBBEEDEGHGGHIHHFD+AAC0ADEFDEECCB@@@@@?AA@BDFCBDBA@@A??
@pinto:1101:3524:1099
GGTCATTGGGATAAATATTCCCTTGGAAATAGAAAGTGAGCCATATTACTTCAATAGAGTATGTTATCAACCAACATATTATTTACCTGCCAAATATAAGACTTTGTTGTATCTGAATACCATTAGAGCAAATCATTCAAACAAAGTTCC
+
FFEFGGHEHHJJHEEEGFGGGHFHEDEGEEFHIIJIJJHHIIHJGFFHEDEG@FGIHIGFDEEFFEGDDFFHFGDEGEDDCDCCCCBEFECCDCBBDFGHEGEDBDEEDCDDCDDDCDEEBCABA?@?A@CEBBABCEDFGDCA?CA@BD
@pinto:1101:12793:1102
ACATACTCTATCGAAGTAATATGGCTCACTTTCTATTTCCAAGGGAATATTTATCCCAATGACCCATGTTTAAACAAACCTAACAATCATAGGAACACCTTTTGTTTCTCGGTGTATCAATGTGTTTCAATTTATTTGGCAAGAACGAGG
+
HHGGHEHHIHE/GFDFHFFHHHIJHHFHHJJIJIGGEEEFDCFFDFDBCFDCEFGIEDDDBBBBEGGHIIGEEDFEGDD;GGHEEFFFDEDFEGDFEBCDBCCCBD@FEBACCBDA@BDECBCBDDBDFDCDFDEFBDCB???BCBCDEC
@pinto:1101:24279:1105
GACAGTTCTGCCTTACTTTCATATCGACAAACTTTAAAAGTCGAATTAAAGGTTTACCTATTGGCGGAACTTTGTTTGAATGATTTGCTCTAATGGTATTCAGATACAACAAAGTCTTATATTTGGCAGGTAAATAATATGTTGGTTGAT
+
FGGEFDFHJIJGFGGIJJJIGGFIGFGIGHIGGHJIGDEEFGEGEFEDEDDCDEEGGHEEFGHGDEHGGECEFDFGFDCDGHFEGIGEDBDGDEFDCBBB.BCCEFCCBBCDFEFEDDDDEGECACE3DDBCCEBBAB@A@@CBB@A?AB
@pinto:1101:4846:1108
TCAATTTATTTGGCAAGAACGAGGATAGTCATTTGTCTATTTTTTTCTTACGGATATACATGATTACATTAAGTTATTTAAATCCGTGCTATTGCGTAAGGATAATCATAACTTTGTTAACTAAAAGCGACCCGAACCATTCTACCGCAG
+
>HFGHF?CBBBDFEEECBDDFEHGGIGIJHEEHIHHGEDDEGIGFFCEFEFGEEEFDCCBCFGGIGHHHIIGIGHHGG0EGGGHGFCFFFFCFCDFCDDECCEDEFFGHGFFEEGGFEBDFEFCBDEFCDBDFGECA?@?@AABDEECBA
@pinto:1101:5908:1111
AACATGAACCATTCCAACATAATGAGAGTTTACATGTCATTTTTTAGCAAAATTCTTTCAAAAGTTCGTAGTTTCATCTTCCTTAAATTATTGCGAATGGTCTTAAAAGACATCCGTCTGGGACAATACTGCGGTAGAATGGTTCGGGTC
+
HHHFDFHGGEEFGEDEFEGHHIFEHFFHIHGHI;IJJJJIHFDDFEEEDBBDFGIHEFHEGHHGFGEH,ECA@CBDDCBCCCCEECDDFDEFHHGGFFFDBABDCEFFCBBCADDFDBCEEBAACA?B@?@ACECDFFECBDADABCCBC
@pinto:1101:16043:1114
TGATAACATACTCTATTGAAGTAATATGGCTCACTTTCTATTTCCAAGGGAATATTTATCCCAATGACCCATGTTTAAACAAACCTAACAATCATAGGAACACCTTTTGTTTCTCGGTGTATCAATGTGTTTCAATTTATTTGGCAAGAA
+
GHGEEFGGEC5FGFFGFHJHIGIHGEFF:FGIIIFDDCFCCEEEGGHHIGGE7DG4GHHIGGGEHIEFEGFECDBDBE.FEGDDGFHHHIHIGIIFHFDBBBCBEDDEFC4FECDB@ADEEDCCCDACACBB@?CBE,DEEFFCABCDAB
@pinto:1101:21852:1117
TTCTTACGGATATACATGATTACATTAAGTTATTTAAATCCGTGCTATTGCGTAAGGATAATCATAACTTTGTTAACTAAAAGCGACCCGAACCATTCTACCGCAGTATTGTCCCAGACGGATGTCTTTTAAGACCATTCGCAATAATTT
+
GFGIGHEDGEEDFEDGFDGIHIJHHJJJJGIJIHFDFGDE1GGIFHEEGECEGGDDFFGGDCB=DGFEFGGFDBECCBB@@CDDDFFFECCDDDFGGGEEEGIEDCCEFE:FDDB@??>A???BEDFFGH>CDEDACDD.A@@AA?@ABA
@pinto:1101:29185:1120
TTGAAAGAATTTTGCTAAAAAATGACATGTAAACTCTCATTATGTTGGAATGGTTCATGTTTTGTTTTCTGGAAAATCCCAACGGTTCGTTTTAAGGTAAACGTAGTTATTTGTCGTAACATCGAAGCCATACACTGTAGTATAACCTAA
+
HGEDFDFHHGIIGGHHIGIFFG0DCFGIHAHFHFDGFGEHFHEDEHGFEDGIIJJHIJIJHIIHFFCBBECFHHEDBDFEGIFFGGDCCFGDDCBA@@BBDBECEFCBDFCADADDDDFDABBCABDCEECBCBCAABCBBCDEEDCAB(
@pinto:1101:21140:1123
GCAGTATTGTCCCAGACGGATGTCTTTTAAGACCATTCGCAATAATTTAAGGAAGATGAAACTACGAACTTTTGAAAGAATTTTGCTAAAAAATGACATGTAAACTCTCATTATGTTGGAATGGTTCATGTTTTGTTTTCTGGAAAATCC
+
EFHIHJGFEFDDDFDGFDCFFFGEGGIGHJJIIHGHE@FFGFFGD?0GEECBCDCBCBDFHHEFGGEHIECCB,FGFEDFFECCBDCDCE4CDDECEFGFDCBBACAAADEBBB9DFEBA@CCBDDDEDECBBAACCAACEFEEFDAA?B
@pinto:1101:16283:1126
ATGTCTTTTAAGACCATTCGCAATAATTTAAGGAAGATGAAACTACGAACTTTTGAAAGAATTTTGCTAAAAAATGACATGTAAACTCTCATTATGTTGGAATGGTTCATGTTTTGTTTTCTGGAAAATCCCAACGGTTCGTTTTAAGGT
+
FHGIIGDCFGECDCE>DEDDDDEFHHFGHHIFGGIIGDBEEFIIHIHFEDEECEGDBFGDDDCFDDEDEDCDCB@ABB@A@?@ACBCECCCECDFDDC+EEFEGFEDBBCBDADDBEGGDEGDCCBDDEBDEFEB@?BCACEFD6BED;D
@pinto:1101:6292:1129
GAACCATTCCAACATAATGAGAGTTTACATGTCATTTTTTAGCAAAATTCTTTCAAAAGTTCGTAGTTTCATCTTCCTTAAATTATTGCGAATGGTCTTAAAAGACATCCGTCTGGGACAATACTGCGGTAGAATGGTTCGGGTCGCTTT
+
FHJGFFGHGDEGHJJHHIHHHGIIHFEFEDGFGFGHGFDFFHGIFDEGIIHIHECFFFGGHEFFDFFH:HAJJJFGHHHGHHHIIIJGIGGEDFHHGGEDEFCDDEBDFFHGEDFDDDDBBCA@?>@BDCDBABBCBCECDDCEB?=ABC
@pinto:1101:29671:1132
TTAAACAAACCTAACAATCATAGGAACACCTTTTGTTTCTCGGTGTAGCAATGTGTTTCAATTTATTTGGCAAGAACGAGGATAGTCATTTGTCTATTTTTTTCTTACGGATATACATGATTACATTAAGTTATTTAAATCCGTGCTATT
+
GHJHHEDGHHFHGIGHEHFFFGEHGHHGDCFDCDFDFFEGEFEEFGFDCDBCEFEFEDCFDFIIJGEFHFCFDCFDFDGEC.GFGIFEGHECCBB@@A@A@A@BEGDA@A@??CACFEFDEFGCEEE5CECEBCACEDC@@CDBC<ACEE
@pinto:1101:26990:1135
TGATTGTTAGGTTTGTTTAAACATGGGTCATTGGGATAAATATTCCCTTGGAAATAGAAAGTGAGCCATATTCCTTCAATAGAGTATGTTATCAACCAACATATTATTTACCTGCCAAATATAAGACTTTGTTGTATCTGAATACCATTA
+
IFF6EGHJGBIJHIJJHFEFEHEFEFGHFDFDBBACFGGFDCBCFEEECFHJIHIGGFGF:ECDFEFFGBDF6EGFC=FGEDFEFDDFDB>BCCDDDDCDDFCDBACCDEEBADCBBBADECBAADC@A?AA@A@>A?>A@C@6A0B@B@
@pinto:1101:12283:1138
ATGTTTAAACAAACCTAACAATCATAGGAACACCTTTTGTTTCTCGGTGTATCAATGTGTTTCAATTTATTTGGCAAGAACGAGGATAGTCATTTGTCTATTTTTTTCTTACGGATATCCATGATTACATTAAGTTATTTAAATCCGTGC
+
ECEGFFEDBECAHIJHEHFIFGIJHHIJHHEEGHGIHEDDEGFEDEDFGFEDAFDFGFGFHFDDBDEDGGIIHEGGGECDGDDDDFFFHIJHHHE<FCDFEC>@BEFCCDFEDD;ECACE-BBADBAAABAC@CDDEBDBCBCDBBDFBA
@pinto:1101:4441:1141
TCCTTAAATTATTGCGAATGGTCTTAAAAGACATCCGTCTGGGACAATACTGCGGTAGAATGGTTCGGGTCGCTTTTAGTTAACAAAGTTATGATTATCCTTACGCAATAGCACGGATTTAAATAACTTAATGTAATCATGTATATCCGT
+
FFEGGHEFIHFIIIJGHGHJHAIGEC;EEHIFGIFEFFDFGGE3EFEEC)ECEEGEGFHHHGGGEFEEFFEEF7IGDGHEFDECCDECCCEDFDEDDFGGECCEBEBABDCB@CADBCEBDEFHGGDBCFCBBCCEFFEFEBA?>=<=@@
@pinto:1101:1210:1144
AACCATTCCAACATAATGAGAGTTTACATGTCATTTTTTAGCAAAATTCTTTCAAAAGTTCGTAGTTTCATCGTCCTTAAATTATTGCGAATGGTCTTAAAAGACATCCGTCTGGGACAATACTGCGGTAGAATGGTTCGGGGCGCTTTT
+
HJIGIHFGIHECCDEEEEFIGECCEFEEGFGHHIJJHFIJJJHBHGDFFFHIDJJJH:GHECCCEFCDEEGE0EE*ECADDFDFFEFEFEEFEEGDB@A@??ADFFCBAAABBDDC3FDBCDDBDBBDEBEDBDBB@AAC@A5DFEFBAB
@pinto:1101:18670:1147
TTGCCAAATAAATTGAAACACATTGATACACCGAGAAACAAAAGGTGTTCCTATGATTGTTAGGTTTGTTTAAACATGGGTCATTGGGATAAATATTCCCTTGGAAATAGAAAGTGAGCCATATTACTTCAATAGAGTATGTTATCAACC
+
FEFIEGIGEEEDCCFDEGFHFGEDDGHGEGDCBCDBEGGHCIF9GECDDBAACCD0GEEFGGIFFFE6DFD2HIGIIHHEGFFGEC4FCADDECAB@?BCA@BCBA?@@@CCA@BAA?ABCCDBAAADEFCCDDA(?ACACDDB@ACDCB
@pinto:1101:17996:1150
GTATTGTCCCAGACGGATGTCTTTTAAGACCATTCGCAATAATTTAAGGAAGATGAAACTACGAACTTTTGAAAGAATTTTGCTAAAAAATGACATGTAAACTCTCATTATGTTGGAATGGTTCATGTTTTGTTTTCTGGAAAATCCCAA
+
FFGFIHCIIIJJJHGFH7EDDFDFHIEHEFFHHEGFGGGEFEGFDECDCCECDEFDDFEDDGHFFEDDFGEGHFFCDFFHHIGECDEDFDFDBBBDDFDFDBA@BEFDDB@BAC1AA-C;CCABEDDBBADFDDBB@A@>@>@C7BDECD
@pinto:1101:21124:1153
CATTGGGATAAATATTCCCTTGGAAATAGAAAGTGAGCCATATTACTTCAATAGAGTATGTTATCAACCAACATATTATTTACCTGCCAAATATAAGACTTTGTTGTATCTGAATACCATTAGAGCAAATCATTCAAACAAAGTTCCGCC
+
IJIJIGEACDFFHFFHFEGHIIJIFEHGFGIHEDFGIHFDGDEFHFEFEDBBBBCBE/EDEFHIFFGHHFDGFDDBBCDEEFGHEEGDDCEEEFEEDCB@@@BA??>?ADBABDBACDBB@CBACECCEFCDDCEFEDCCBB@@>?@>??
@pinto:1101:9841:1156
GAGAGTTTACATGTCATTTTTTAGCAAAATTCTTTCAAAAGTTCGTAGTTTCATCTTCCTTAAATTATTGCGAATGGTCTTAAAAGACATCCGTCTGGGACAATACTGCGGTAGAATGGTTCGGGTCGCTTTTAGTTAACAAAGTTATGA
+
DCFFGFDGFHIGFFDCFDDFGHHEEEDCDEECGGIGIHHIIHHIHHGHFFGFEHFHHGHFHECCECCFGIEC2GHEDFDECCFGFECBCAABDE+CFFDA@@ABDDFECCAA@CDDDDACEDCBCCEGGCA@@BCA?@CBBDEDDDEEBC
@pinto:1101:10735:1159
AACTTAATGTAATCATGTATATCCGTAAGAAAAAAATAGACAAATGACTATCCTCGTTCTTGCCAAATAAATTGAAACACATTGATACACCGAGAAACAAAAGGTGTTCCTATGATTGTTAGGTTTGTTTAAACATGGGTCATTGGGATA
+
EEGIFGEFDGDFEFHFFDBDBDCDG9IFEGEDCEDFGFEFDBCDFFFECADDFCDFGECCCEEDBBABDFEGGEEGHEEDDEGEDDCBEFECEGDEDCCEDFFFDEDCEDBCBAACBCACCDFEEFDDDBAA@9DABBCA?=A@ACBCAA
@pinto:1101:24363:1162
TTACCTATTGGCGGAACTTTGTTTGAATGATTTGCTCTAATGGTATTCAGATACAACAAAGTCTTATATTTGGCAGGTAAATAATATGTTGGTTGATAACATACTCTATTGAAGTAATATGGCTCACTTTCTATTTCCAAGGGAATATTT
+
FEGIFGEGJIHIHFGEDCDDEFF?DDHJHHIJIJJ>GECBA:DFFDEEEDEHEGIHGIHGGFFDCCCAACFD6DCBAADEFGGHGIGGDFGGFGGEFGDDBCA@?@ADEGFDDCDFDBABB@B@CCBCCCCCDCBDBACBA(CDCA@CEB
@pinto:1101:20292:1165
AGTTAACAAAGTTATGATTATCCTTACGCAATAGCACGGATTTAAATAACTTAATGTAATCATGTATATCCGTAAGAAAAAAATAGACAAATGACTATCCTCGTTCTTGCCAAATAAATTGAAACACATTGATACACCGAGAAACAAAAG
+
EGGGIFGFEGFHFGFECB2DFECFEGFDDDFGGHEEGFFFFGHGDCEEDBBAEEEDEECFECFEFDCDBCDGDGHH7GGFCBCDBAECFGDBDECBBBDFGHHGGDDBCCDEFC5BACCDDBCCFFDDCDDCCDEEDC@ACDCCCDB@@>
@pinto:1101:8061:1168
GAATTAAAGGTTTACCTATTGGCGGAACTTTGTTTGAATGATTTGCTCTAATGGTATTCAGATACAACAAAGTCTTATATTTGGCAGGTAAATAATATGTTGGTTGATAACATACTCTATTGAAGTAATATGGCTCACTTTCTATTTCCA
+
IHHGHIJGDEFHGEHHFDCEEEDDEHJHHHIIIGHHJGFHEGHHFH7HIHEGFEAHGEDFEGHJ7F;DCEFHIHFDEF4FDEDDFFFHGHIHFEDECEDBABAAABB@@CBACEEFDB7DBCA??B@AACBBA3C@?A@@9BECDDEFB@
@pinto:1101:1414:1171
CAAAACATGAACCATTCCAACATAATGAGAGTTTACATGTCATTTTTTAGCAAAATTCTTTCAAAAGTTCGTAGTTTCATCTTCCTTAAATTATTGCGAATGGTCTTAAAAGACATCCGTCTGGGACAATACTGCGGTAGAATGGTTCGG
+
HJIJJIIGHGGECECDGHIGECCFDCDCDECBDDGEFHIFHIHFFEEEFFIHGEDCBACEEGFHFD.HGHECEDFFEDCEFDDBADDFDCDC4BCBBCEDCBDEDB@CCDECEFDCAABCEEFGFDAA??4?@C@5BACEFBAAC@(>@C
@pinto:1101:5583:1174
TATTGCGTAAGGATAATCATAACTTTGTTAACTAAAAGCGACCCGAACCATTCTACCGCAGTATTGTCCCAGACGGATGTCTTTTAAGACCATTCGCAATAATTTAAGGAAGATGAAACTACGAACTTTTGAAAGAATTTTGCTAAAAAA
+
ECDBDGEDGGEDEDECCEEEFHHEHGEHGGIHFEFEEEDDECEEFHIHHGHGFDGFHFFDEDEHEGFDDGFDFD.CDFEBEEDDDFDBCEGGHEGFCDBDFFDDGHGHEECEDBBDBDB@B@AA@@ABB@A@ACAAACDEEBAAAAAAA@
@pinto:1101:5804:1177
ATTATTTACCTGCCAAATATAAGACTTTGTTGTATCTGAATACCATTAGAGCAAATCATTCAAACAAAGTTCCGCCAATAGGTAAACCTTTAATTCGACTTTTAAAGTTTGTCGATATGAAAGTAAGGCAGAACTGTCAATTAACGCAGT
+
GGGHJ3HIJHFDFGEGDGEDFDDFEF5GIFHHI=FEFHGGGHGGGHIECFFE3EGIIGEHIIIGGEFDEDGGIHHH7HIFDDEFCDEFDFCBDCDDDFGEEDEEGHHIHGF9FGHIJFDAADEEBA?>?@@@CABCADDEEFFCBCDEEB
@pinto:1101:21555:1180
ACGACAAATAACTACGTTTACCTTAAAACGAACCGTTGGGATTTTCCAGAAAACAAAACATGAACCATTCCAACATAATGAGAGTTTACATGTCATTTTTTAGCAAAATTCTTTCAAAAGTTCGTAGTTTCATCTTCCTTAAATTATTGC
+
GGFDFDFDDFDGGGHGDGFCDFHGHGFFGEFGIGFGEGGFGGIHJJJHHHFDFHGHIE8DED9DFEFFEDECACEDCEFEEEDDBAACBDBECEC5FEGFEFFCACBCB@BBEFCBADDBDBCACBAAAAD/@CDDA?BA?>=??BCABB
@pinto:1101:2990:1183
AATAAATTGAAACACATTGATACACCGAGAAACAAAAGGTGTTCCTATGATTGTTAGGTTTGTTTAAACATGGGTCATTGGGATAAATATTCCCTTGGAAATAGAAAGTGAGCCATATTACTTCAATAGAGTATGTTATCAACCAACATA
+
GHHIJHFDCFDCFCFEDDDBFDEDDDCFFGEGIHHHIIHHIGGEDFGEDFEECCFHFGGGHIHHIIIGFGGFDGHEGHGHEFHIJIFDGEDDCEGFDEEEECECBDCEFFGFHGDDEDB@@ACB@@CDB+CDBCDFG5EDCDEBBEDACB
@pinto:1101:18010:1186
TTTCATCTTCCTTAAATTATTGCGAATGGTCTTAAAAGACATCCGTCTGGGACAATACTGCGGTAGAATGGTTCGGGTCGCTTTTAGTTAACAAAGTTATGATTATCCTTACGCAATAGCACGGATTTAAATAACTTAATGTAATCATGT
+
FGGHJGEEEDEFDCCBCGGFFGHIJIHIGFEHGIJJHIIJFEGEEDCEGHIIHGIGIJIJJJAIIIIHIG7FGFGHHGIIIDF4IHFCDEDEDFEDF@DEDDBACBECDDFEDCEBCEFFFFGGHEBA@@4ABDEDDDEDEEECCDAACC
@pinto:1101:10825:1189
TAACTACGTTTACCTTAAAACGAACCGTTGGGATTTTCCAGAAAACAAAACATGAACCATTCCAACATAATGAGAGTTTACATGTCATTTTTTAGCAAAATTCTTTCAAAAGTTCGTAGTTTCATCTTCCTTAAATTATTGCGAATGGTC
+
EECCCFHHGEHIJJHIJJJHJIIGEFFECBCEECFEEGEEGHHFGHGGFHI4EGEEDECF=2HIGFDFFFEGGD7EDFEDEECFEFGHDFHHEHDFCA@@BAADDFEDBEEECB@@BDBBDCDBEFEFFGEDFCEDA?BCBDDEDFEB@A
@pinto:1101:2604:1192
GGAATATTTATCCCAATGACCCATGTTTAAACAAACCTAACAATCATAGGAACACCTTTTGTTTCTCGGTGTATCAATGTGTTTCAATTTATTTGGCAAGAACGAGGATAGTCATTTGTCTATTTTTTTCTTACGGATATACATGATTAC
+
GFFF@FIJIGIIIGEGEFDCEFHFEFGIIHHHJFFEGGEDFHEFHFEEFD/FHFGHEDEHFEDCCCACAEDCDFD3DDBCFDEEFEEFEFH<HIGGDECBCDFFDCD4ADCDFGF4BCCE3DB@BCDFGDECBCAA@@@B@>AB@@AA?@
@pinto:1101:10114:1195
ACAACAAAGTCTTATATTTGGCAGGTAAATAATATGTTGGTTGATAACATACTCTATTGAAGTAATATGGCTCACTTTCTATTTCCAAGGGAATATTTATCCCAATGACCCATGTTTAAACAAACCTAACAATCATAGGAACACCTTTTG
+
FEFGGEDCCBDDFFEDGGEDEEHFHJHEFFBIFECDEHIJJIJHFEFEEFEEECCBDFEGEHIGGEGGFGECBDCEDBECDBBEDCC4@BBBBDEFEGGFGEFEEGHEFFECBBCCCDEFGFBA?>ADECCBBEBDEFCEDACBBACABD
@pinto:1101:1778:1198
ATAATTTAAGGAAGATGAAACTACGAACTTTTGAAAGAATTTTGCTAAAAAATGACATGTAAACTCTCATTATGTTGGAATGGTTCATGTTTTGATTTCTGGAAAATCCCAACGGTTCGTTTTAAGGTAAACGTAGTTATTTGTCGTAAC
+
FFFDCFEFDGFEFGFGFFFFFGFHHGHF9IJFEHH6HIHFGEGIGFFHHHFEGGHFDFHGHIIJHFHGHHEDDEFGEDBCFEECEF/ECFHFCD,EFGHIGFDEFDDCCECEDCCDCEBAA?@A@?>B@CBA@@?ABCDEDCBACBABDC
@pinto:1101:2644:1201
TTTGGCAAGAACGAGGATAGTCATTTGTCTATTTTTTTCTTACGGATATACATGATTACATTAAGTTATTTAAATCCGTGCTATTGCGTAAGGATAATCATAACTTTGTTAACTAAAAGCGACCCGAACCATTCTACCGCAGTATTGTCC
+
DGEECCGEGEEDDGIFFHFDEFHEEEHGDCEGIJHIGEFHEFEEGFHHEGGHFHGGIFFGEDGFCBCECBBAACEECEE2DFECEGDGD?FFFGHEFCCCEDDEGFGDFE<BCABBEDFCBCBBCBCEEBACB@BCACB=BACBA@AB@A
@pinto:1101:4383:1204
TATGATTATCCTTACGCAATAGCACGGATTTAAATAACTTAATGTAATCATGTATATCCGTAAGAAAAAAATAGACAAATGACTATCCTCGTTCTTGCCAAATAAATTGAAACACATTGATACACCGAGAAACAAAAGGTGTTCCTATGA
+
FFEFDEFGEEGEEGGIFGIFED+BEFEHGGEGHIGFHGDEEGEEDFGGHGFGFDFGHGHFHGEDDBE=EGFGEDECAD>GGIJ1FGFCCBC/GEEEDBADCCECEEFDFDFDDCB@CB@ABBDCCEEGDFCEFC8/GFECDCBCCDDEDB
@pinto:1101:17126:1207
TGGGTCATTGGGATAAATATTCCCTTGGAAATAGAAAGTGAGCCATATTACTTCAATAGAGTATGTTATCAACCAACATATTATTTACCTGCCAAATATAAGACTTTGTTGTATCTGAATACCATTAGAGCAAATCATTCAAACAAAGTT
+
GGIFEECFGIFFHGIGFGFEHHGGE2FFEGHGFGH4/BBABCCFH-GHJIFHEHIFHJJEJJJHIJJGHECBFH@CBECHEDCAAABDBBCCDBDFHGHIHFHDECDCBEGDFCDDAACCECCDFGFEBAAADCDDCBACCABCBDBA?>
@pinto:1101:24100:1210
TAACTAAAAGCGACCCGAACCATTCTACCGCAGTATTGTCCCAGACGGATGTCTTTTAAGACCATTCGCAATAATTTAAGGAAGATGAAACTACGAACTTTTGAAAGAATTTTGCTAAAAAATGACATGTAAACTCTCATTATGTTGGAA
+
EDDDFHIGGGHHHJHIFGI;JGFDEDCDGFGGHFFGHIIGIHGFEHCHEEGDCCFGEDFIIGFFECDCCFDFEEFGECEFDCEDCDCBBBB@CEDEECBDDDCDCCDEFE5CDDDCECBBBA?BB@CDFCBDDEEEGECAAC@C@?BBB>
@pinto:1101:14915:1213
GCCAAATAAATTGAAACACATTGATACACCGAGAAACAAAAGGTGTTCCTATGATTGTTAGGTTTGTTTAAACATGGGTCATTGGGATAAATATTCCCTTGGAAATAGAAAGTGAGCCATATTACTTCAATAGAGTATGTTATCAACCAA
+
GHEHJHGIJJHHHGGEEDGEEGHIHJIIHFDFDGEGEFHFFHHHJJFHFGEDEEDDFEEGHIFDDCDEGGIIIIHEEDBCBBCFEDECBDGFDCCDDEFHDBA@CED6DDCCDECCABB1CBDEECDEFDFDEBEBBCADBCBCCACCCD
@pinto:1101:27411:1216
ATCCGTCTGGGACAATACTGCGGTAGAATGGTTCGGGTCGCTTTTAGTTAACAAAGTTATGATTATCCTTACGCAATAGCACGGATTTAAATAACTTAATGTAATCATGTATATCCGTAAGAAAAAAATAGACAAATGACTATCCTCGTT
+
EDD?IHIJHIFHIJIHEFG=FDEDCBADDCFFEDGIFGIHJJHFDDFEHHFFHEEHIGFFFGHHFHHFDCDEEDFEGGDDCCEGGFCCBDDG=DEDEFDCDCCEEBAABDFFFCBEFGFDFGHIGGCEDCC@CEF.DEF>FDABCE;CCD
@pinto:1101:1752:1219
TCGCAATAATTTAAGGAAGATGAAACTACGAACTTTTGAAAGAATTTTGCTAAAAAATGACATGTAAACTCTCATTATGTTGGAATGGTTCATGTTTTGTTTTCTGGAAAATCCCAACGGTTCGTTTTAAGGTAAACGTAGTTATTTGTC
+
GIHIHECDGIJJHGGHIJJJHJJIJHHFIJJJHJJGFEEDGDCCEFHFGDFHIHFFGHFGHHFEDBCBEDFDBEDDCBEDFGEEG-EGGFEECABCC>GHGECBEDCCCEEGGHFFEBCDDCDEEEFBEFEDDCEC@?@A@@A@BCCBAA
@pinto:1101:29506:1222
TAAATTATTGCGAATGGTCTTAAAAGACATCCGTCTGGGACAATACTGCGGTAGAATGGTTCGGGTCGCTTTTAGTTAACAAAGTTATGATTATCCTTACGCAATAGCACGGATTTAAATAACTTAATGTAATCATGTATATCCGTAAGA
+
GHIHGFHGHIHIIHBGEDDFHFGFEEDFIFFGEDFFDEEFGGGHEEGGEDFHFGIAJJJHJHIIHHFEFHFFDCDGHFDCBBEBCEFEECFG5/GDEBCDFGDBABBDBECBDB@@BCCEDDB@BABB@BDCCCDFGGC@B@@??A?>=<
@pinto:1101:22398:1225
ATTTGGCAGGTAAATAATATGTTGGTTGATAACATACTCTATTGAAGTAATATGGCTCACTTTCTATTTCCAAGGGAATATTTATCCCAATGACCCATGTTTAAACAAACCTAACAATCATAGGAACACCTTTTGTTTCTCGGTGTATCA
+
DF.EFEGEGFHFHF:EEDCEGHGEGEDDCEDFGFDCCDCBCFDEFFGHGFEFHHGGEGIFFGECCBC9C,DDCDDBCDDFDFDBDDFGDDDFEGDEGHIHEDFFDFEBCCEGEGGGEDB@?A@BCA@@ABB@?@?@BDCAAAACCEDACC
@pinto:1101:24043:1228
TATGTTGGAATGGTTCATGTTTTGTTTTCTGGAAAATCCCAACGGTTCGTTTTAAGGTAAACGTAGTTATTTGTCGTAACATCGAAGCCATACACTGTAGTATAACCTAATGCTGATTTCGCCTATTTTATAGCACTTAGTTGTCTGCTC
+
FDCCBDFDFFHG7HHJIIFGHEGFHFFGFEDGEFHHI<JHJJHIIIDJIHIIJIGFDDEEDEGFEEFFFEEEBBEGGHGFDCEDEDDCDFDACEFFHFHGFDFGHIJIHEGFHHF@DBCACECB@?@AAADDEECCEFEBBCB@?>>?>A
@pinto:1101:27358:1231
TATTGCGAATGGTCTTAAAAGACATCCGTCTGGGACAATACTGCGGTAGAATGGTTCGGGTCGCTTTTAGTTAACAAAGTTATGATTATCCTTACGCAATAGCACGGATTTAAATAACTTAATGTAATCATGTATATCCGTAAGAAAAAA
+
ED+BAEE6DCCFEEFEEG>GHGEHGIH:FHH2JJJFEEGIHHEFEGECBBDGGDCDFGHHGFDBADBCBCFGFEECE?HHEDB,ACADDDDFCDFFDDBAACEEBEBCEC3DA@BCCCCAA@BDB@@CFCBAB6CEEEBDACACBCAB?>
@pinto:1101:16401:1234
TTTAAACAAACCTAACAATCATAGGAACACCTTTTGTTTCTCGGTGTATCAATGTGTTTCAATTTATTTGGCAAGAACGAGGATAGTCATTTGTCTATTTTTTTCTTACGGATATACATGATTACATTAAGTTATTTAAATCCGTGCTAT
+
GIGGEGEECDDFGIHGIIHG,EFECEDDGECFFFGHEEFDCBCEFIJJJJJHGDEDEDCCC0CEDDDDFGHHGEFGHIEEBECBECC2DFDEEEEEEFDCEFGHHEGDDCB@CBCBDEEGEEC?CBBBAADDAABA@BBCCCAB@?>?AC
@pinto:1101:8593:1237
AAATAGACAAATGACTATCCTCGTTCTTGCCAAATAAATTGAAACACATTGATACACCGAGAAACAAAAGGTGTTCCTATGATTGTTAGGTTTGTTTAAACATGGGTCATTGGGATAAATATTCCCTTGGAAATAGAAAGTGAGCCATAT
+
EEGEDDG.HECBCEEHGEFDDFHFFEECDGFFGIGGEHHJJJJHJFECAA@@CCBCFECFEFEFDDBDEBBBBEFGDFFDCEGGHHCCCCBCBCB@0FGDBBCCADBCBDCCBBECCBDDEFEDEBDCEFFCDCBBBB@?@BCBCCBB@@

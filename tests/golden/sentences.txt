ss_hh_^^hhshsh.^.s.s.s|h_
)f1?f?|1)ff??|A?f?f|1?)|1fAA
??p|???'ffff??'f???????p|f
***r|^_^?^^^|_^^_*^?|**r|*r|_
??),_.|_..,_?.),?),.|_,_,.
??...|AfAAf..|A.f.ff|A.Afe.
?|_a_?|_a_p|_f?p|_p|p|_p|fap|_p|a
r|r|#^'?r|'r|'r|?r|^''^'?^?|#?|#
_)_p|))p|_)^)^)_?)^)^p|^)??
j?j"?"jjj?"'.""'"".j''j"
.s|'.'s|"""sf.""s|"''"f"sf.
####j'?'j??j'???'???j???
,,*#*#*,a?,*,?|*a#,#*,*??
p|11p|1#1p|j##p|jj.p|.1p|1.p|.|#
''jf.ssf|'fs.'.sfjsj..'j'
,*hh))**)),,.|*,)h.|*).|h,.
#A.|##.|A..|Af#?|#.?ff|Af..|#f
*.|h.|**f.?|*ff..f|h.|h??ff|h.
,,)1),?,h1,)11)),1)h1?,?
1??|11p|p|1e1e?p|.|e?.??.?|1?|e
aAAAp|AjajAjajAAj?|Ajjap|aA
Aj,f??|A??j?,fAA,A,j?|AAjj
j11,'.1,,,',1.j,1.j''|1'1
..?n|#?|##..n|?......|#..?n|n
^^.,s.|#,,,^#s.|#..|#s###^#
"afa.aaeafea.fafafe"f.ff
"j?."?j|_..|_j?.|_j?j?..?jj
*e*".|***..a.a"*ae*ee..a"
*.|*j**...|*....jp|..|***p|..
f_1h1h.1___f__f_11..1___
^^^^,r|^''^'r|'??r|'?'r|'^^'
".".".|h."|h.|hh?..?|h?|ah"a.
r|.r|r|??|*r|**....|AA*.r|Ar|.|A.
ss?s?s??p|??|111^p|p|?|1s1ssp
^^^..p|,jp|j^^.j,j^^^,,,jj
n|#.1n|#n|f#1n|n|fff1n|#.f1#n|1
*#.|#h.|hh.n|n|n|n|*n|n|#*##n|*.|*
.?n|r|?.?rn|n|?"r|"?r|.?""??n|r
.?..f..r|1?fr|f1ffr|f.1.f1.
p|p|p|.p|Ap|,,hh.|A,hp|h.|Ap|.|AA.
e)r|er|Ar|A?|Ar|r|))e))AAer|?r|?
???|AeA?|eA*?|A*e?|e??|A?|*A**
,h,h,.ah,ha.ja.ajh,.a,a.
#h1'##'1111#'#h11?|h'h#1'
aar|a?|_ar|?r|??|a.?.....r|r|r|?
)?)''))'r|)))'AA?r|AA'')'r
r|Ar|A)_)AA.AAA.|_)))_))A)A
"j?jn|"??"n|ee""en|n|en|"n|?"?
n|.|en|11n|n|11een|.11?|ee.?|e11
j..?|#*?|##**#*j#.|#*#**#*?
,?|aaf,afaan|f,ffn|??fn|?n|??
fjefffjfjfer|r|j.r|jefr|jej.
1'n|####1#'1n|11'##1..''|#.
e...p|.p|.p|e_.|e_ep|e.p|_p|.|e_
)f''.ff'.)'p|)'f)')'p|..p|)
.,,r|e.,,,ee"r|,,.,r|.""..|e
"..""n|""p|?p|?n|"?.?p|?n|..".
a.ejaj1jaeeajajj1aaaje.|e
.|_n|.n|n|.??.|_n|...|_p|.|_....?
#h.|#hhh11.|h_1h1#.|#h__.|_h
.,,f,r|r|f..,ff..f|_.r|.f|_f,
."ff|#.."f"|#.|##"#"#."f"..
.?????|hf.|h?|h?ff|h?f?|h.|h.?
n|jjn|."j"???.??.n|n|?j"jn|?j
^.^j,j^^.,,,,^j,aj.,^^^a
.aar|e?|e.?..r|ae?r|?|e?r|aeaa
)^?^??))p|^)???r|^)r|)?)^r|r
.fr|r|___f_r|r|_f_^..ff^.f^.
1.'.1.?|#1.|#1..1#?|1..|#.|#'
n|.n|n|^^1^.111.n|**^n|^^^1..
jr|?jj,?jr|h,h?jj?r|?|h?,,jj
s)s'a))'?s|'a'?)|aaa)s'')s
AAer|??r|AAA?r|jr|Ar|r|r|jr|AAjr
?|*e?r|?f|er|ef***f**eer|*?r|*
..^|_1^111_^_^.f^1^_^_1ff
,)?.?),.j?.,?.j?,.j)??j)
n|*#*p|#p|n|??n|*?n|p|p|p|*n|p|??|##
_j_jn|?|_n|n|_?|_j?|*n|jn|*j_j??
ee.|_??|e^?|e...?|_^_e?.|___e
sj#j,s#,?,sj#?j|#,#j##,??
##r|?,fr|r|,##?r|,r|r|ff?ff|##?
p|p|*.r|p|p|r|*?r|r|??|*?.|*p|p|r|p|?.
?j.|_.|__j.n|_n|jn|_?n|jjn|jjj?
^?'|h)?''')??^|h^)?)'|h??|hh
.p|p|.p|'e'p|..s|e.p|.s|ee.p|e.p
e'fAeA''AeeAAfA'AfeA?f|eA
r|__hhr|hssss.|_r|r|_r|r|h_r|_ss
aa?.aa?"jj|a.a?""|a."".a"j
_*"*"__?"|__"?|_*"???|_??)?
*a,).,.,,.).a.|*,,*.,.aaa
An|Ah.|AAA.n|n|hA.n|n|_hn|__n|_A
.^f|Af^"^f"..f"^.."".f".f
.)),....),..f.f1f,1,1.1.
^..s..^^.s.'^s^|eee'sees^
?|hhj_?|_??|hh_?jj|hj_A?|_?|hh
"".sf|".f.ff"....ss|"".s.s
,",,,ffs.,sff"ffss.,"s",
.f.|#f))#..|###)f..f)...|##
.|*n|.|**^n|.^|*.^n|^A*.n|A*..|*
r|?r|r|r|r|.??p|p|r|p|p|?r|,,?.r|p|,,
r|?r|r|?"??^"?|*r|??r|?r|*r|?"^?
p|jj?p|p|?j,jp|p|p|,?jp|p|p|1j?,j
ss""sh^."s|"s.ss|hs.^"."^|h
?fffs|'?'?''?'sfs|ee's?fff
f.|*f*.|*..f|AA.11*Af1A.1**
".?""|**.??.|**_*"???".""?
^).|_))_))^_e))e^..)).|_)^
.^^f|Af^*A.^fff.|AA.Af**.|*
.?"?,*?"?,"?|*"*,?|*.|*??",
.a^r|a.r|a^aa'^r|a.aaa.'^.'
1.))))|1^...1^).^^)^|1A^11
e,e.|##e,.,#.,,eAee#####e
.|##'ff.f'|hf.''|hh'ff'#'..
e..."""|ee.^|e.""^...^..|ee
.1.1j.1jee11.'j'.|eej'111
^^jj^^jn|AjjA^jj^An|^jn|AAn
fj.fj"j"f|1.11..f.f."|1.j"
sh_h_.s|h.ss|_fh_.|_h.|hf.|hf
f?n|.p|?f.p|ffp|p|n|p|ff..p|p|??f
ss*?|1.1**1?|*1..?.1s1s?|*s
#s?|##s*s#??|*?ss|#*##*?|*?|#
^^_.|h___hp|p|p|.p|h.|__.|h^^__
?|_.).?|_1?..???.|_).)|_.?|_1
A#r|.,Ar|AA.|#.,,,r|r|Ar|..r|AA
.^rn|^r|j.^^.n|rn|.rn|r|^j^.n|r
fef..|eejjjjfjjj.ffaaefaf
sp|r|sp|.p|r|s.p|.s|'sssss.r|ssp
"r|p|11"r|1r|r|r|r|"1p|?p|"p|?r|""1
*.s.s1**a.1.|*s...s|*s*1*s
as^.a^.^^a^.jsj.jsa.^j^s
'*.p|'**,.'p|',''''p|'.|*.|*,
sh,.|hhs..,h?|hh.|hh?,h,.|hs
,r|^,r|aa^r|a.^.^ar|.a^,.r|^,
p|p|e^ep|ep|p|p|e??p|eje^^?jp|j^
^^**^.|*^^..,^*.^^.,^^??,
###ss.|__.sss|_#?s|_ss?|_?|__
j.|_.j|_j_...|_..j.|___'.|_..
fjp|p|n|.jffn|f.jj.p|fffn|fjjj
_A.1.1_hh_h_1AAAA11.|AA.1
^.^,n|p|^,p|n|p|p|^p|p|,.^n|^^n|^p
ffp|s.f.f|#fsss#p|fp|sss.fff
)sf.ss|).p|p|).f)f.)sp|.))fs
'r|r|'...r|r|.f.|eeeer|f'f'fr|r
hh)h,?|hhh,?,),?,h,#h#,#)
s.|*_.|__*.s...|_.|*.s|*_*__*
n|?n|n|n|??r|??rn|??n|r|))n|))n|n|?
s11p|ff1ff1ffp|1f111?f|1s?p
?,)''')',??)?|e),ee)e)'e'
..|eejjeeee..^..^|ee....|e.
1p|p|?p|p|p|1????|hp|hp|1??|1h???
*"??|**??"?|*???''"'?""?|*?
#.|#e1...|####.11...1.|##.|e
fff.|#.1__f_f11#_#11.f1_f
h)aj.)).a)h.|hahj)jj.j..a
_?n|??n|?n|?n|?n|A?|A??|A?n|n|n|??
ar|f..n|.r|.n|aafn|f...fn|an|.f
^"^?'))^"?""'))^")'^")^^
f*"feee""*""eeff.|e"""fee
je).|e.'j').'j.|ej'e)))jj.
**hh'*'??|*^''h**'hh''*^^
..p|#a...#a#a#ap|r|aa#r|#r|##
Ar|r|A??^r|p|r|?^^?^?|Ap|^?|Ar|p|A
)^??)?)?^^^?))?|h?|h??)?)?
.|es#ese#.sss?|#ee..s..s?|#
hAp|p|..|h'A.AAAh'.|Ap|h'p|''.
???|aah.?|1?|1.a.?|1hah??|a.|h
j'j''?j?p|jjp|p|p|.'j?j.'p|'?
AhA,hh,..,h,,hA)Ah,h)A,.
j.j|#jj#p|#p|j#p|.p|jp|p|n|p|.jjj
'*#'A.'|#AA**A*'.|##A*'*#A
A?p|?|eeAep|eAp|?p|e__?|_AAe??
_hh_A___n|__.n|h.n|hn|h.n|hA.
.s.r|.s.'s.r|r|r|'.'....s..'
.|*^e^*^.|*^*e^^^*.|ee^*eh^
s_'1s1111'_.1s_.1ss1''1s
."""an|"'"a..a.'.n|..n|.''"
..|#j#jj.|A.|##Aj#j*#*.|A.|*j
,.a.ar|r|.^a^r|a.,a,r|,,^.,r
..p|..??n|n|n|.?n|rn|n|?p|rn|.p|n|.
.ffar|ar|f..''faa..'r|aa..f
r|1r|.|e#1r|.1.|#e.|eer|#e1e#r|#
sn|p|s.sp|n|n|sp|n|p|s.s..s.n|..n
...1_.1_11.,1__..,_,.|_..
_jj.^|__sjsj.^^ss|__j.ssjs
p|)p|h#p|#?)|#))#)p|?|#p|hp|?|#??
^h?|h?^|hn|^n|n|hn|n|n|?n|??n|n|*^^
"""n|n|*n|j???"|*n|??n|n|jn|?|*?j
jn|^^.^n|^n|"^j^.^j^jj"jj^^
p|p|p|p|.s.p|p|ss.p|.|h.|hp|p|p|p|.|hh
???|ee???,,p|e",""?,?|eep|?|e
ej.|e.|*.j|*'j.'|**jjj'ee.''
1..j....1.j.jj,j1..,.j.j
^ajjeaa^.|e.e^jajj.aeae^j
sa?j?|a???|a?|as??j|aaas??j?
...|eer|p|.|efr|p|f.r|r|ff.f.f|er
*n|n|n|.??|_?.|*_?.??????.|*?|_
.r|.)).))))f)r|)r|f^^^)fr|f^
..?.?f|1f.?f?f?,,.1f??|111
.r|.p|p|...p|.rn|.rn|rn|r|.p|r|p|r|r
1n|n|p|n|n|1n|e.p|..n|en|n|p|..n|ee.
.'',...'',h,h.''....'.|h,
...p|p|,,.|*.p|.,,*p|,.p|,*..p
j_hhhj.|_.|hh_..|h_##.j|#_.|_
**.|_*n|hn|.|*h*hhn|hh*__h_hn
A?|hhh?'''''.?'|hA'?'|A.??.
.)|h)?).)|ehhh)?.?|e?)|hh.|eh
.p|r|r|*.p|.p|*.r|r|*..p|.p|.|*r|..
A"Ah"1.11.|A."|AA1....""|Ah
.r|r|r|).r|)r|r|r|r|_rn|r|)r|..n|n|r|_
f_.f.f|_.|Af_f.|_A#..|A_.fff
"_.n|?"n|"??.?"""???."."n|.
....|**e..|*e.)|e**.|e.)))..
"?|#.|#.|#,##?""?,.,##,..,,
.j.|__fp|p|.|_jp|...j|_p|..p|_.p
'??^^^^|a'ap|?|aaa?|ap|?p|?'p|'
_e_e_.|A.|_..|A_^e.^.|A^^..|e
^"???"."???^?.?."??"?"".
.|__..n|.n|_.n|_^.|_n|_n|^n|_.''
.a'"a"n|'''".aaaa."aa"n|n|"
??|1#??|#?,???,?,?|#1,#??|#1
.11111f1.r|Ar|f1..1A.11Ar|A
?|A?^??|h?^??^|h^^?|h?|Ah?|hA?
hh?"|a"h?|hahhhh?f|a""a??"|h
r|_f_.|_r|.r|f"_".f..|_"r|"fr|_
fjfn|sfsjfjs..ssjffj.fn|n|.
..,p|A,A,p|a,,p|..a.,Aaaap|A
j)eejj.|**j)*.)))|*eejj.|*j
?.p|p|#p|.?.|#.p|hhp|p|p|p|##?p|#.
f?fp|a^^^^f?^p|a??p|a?ff|a?^
#"#..??""|#"##?"n|#.?|#"##?
.jf...?f?.f..j.j..?...jf
?,^sss,s,^^,ss^??^|e?s|ee^
.n|.n|^^^.^1.1e^1.|en|en|ee1^
.sp|AAsp|A*s*s*p|Asp|AA.p|p|A.
^^j^.^.r|r|^^j.j^.j..j^.r|.
ff,#,,f,h.|hhh#h##,.|##,.f
...j.n|sssn|..n|j*.sn|.n|.j|*s
,.'',.|ee,e..'''..'|e'')e,
.1.|#1^.n|1n|1.n|..|#.n|^^n|^#1
jaa.r|.jajajjajj..r|.jjr|r|r
*j.|**.ff|*fjjjjf*j.j|***?.
'.'"'"'?""f"?'f"fff?f.'.
)#,#,??)?,?|#??")??"|#))))
n|n|?n|n|n|n|n|"??"?n|,,n|n|"?n|",?
A,h,h,,aAaAhhA,Aaaah,h,h
'n|p|an|'..a.p|n|''aa''a'''p|n
r|).p|r|"))p|p|)))r|"p|p|.")p|p|p|r
^#.|#.r|##.).r|r|r|.|#r|.)..r|^)
AA^.a^.p|p|^aaAap|p|...|AAp|p|p
n|..s|es..saasn|.n|en|saaa.n|s
a?j..aj?|a""j"j""j?j.aj.?
..?.?p|???..1f?ff??f|11...
^?^?|h.??|hh^h?.^.|hfh^.f^^
n|s)s?n|s)s*n|n|s)sssn|*?|*))*
''A*?|***sAA'??|*'''*s'?'s
''_"')".|_.|_""...|____'")'
.r|?|h?r|h1.r|?|h1?|1.1??r|.|h11
#),s#..sss,)),#.|#ss.,s.s
?f|hsh??|hhhhs???f???|hsh??
.?|a.11aa11a1..?|haa11.?|1.
f"..r|r|fr|r|r|r|r|r|.sr|fs.sff.r
.....jj''a.aa'..j...'a.'
'n|?n|^^??n|an|n|^?|a^n|n|?''^??
p|.....p|.j|*......p|j..p|...
e*f*.f|*..f|**efe__f.fff|_.
"...a"ss...a"a...s"sa"..
?s|1n|1n|1s"n|1sss?"??n|?"n|?s
,a.))?).,,)).)..,a.?,.?,
.^|#^__.a^a..###^#a_a##a#
.j|#r|j".r|j#r|r|."|#jj"r|..jr|"
'.s|eee'sp|ep|sp|'p|p|se'sp|s.s
.f.|#s))fffff).).sf|)#f)f#
.p|)...p|.11.)|1p|)...p|.p|.)p
.|_...)..).|#).|##))_f#.|#)f
'.s.'..11..s..'|1ss..''s|1
1..|hh.1?|1.|h111??p|p|..|h1p|.
r|r|.")r|s""r|")s").r|sr|)"""s
**?|A*A**??|ee?|AeA_?|*_eA**
n|_.|_A...n|AAAn|..|A..|A....|_
A#?))|*AA)#A?|*)A?))|##*A#*
'r|')r|.')).'r|.?r|?r|''.?r|?.
*"?|*?"?'?)|*"*"*"''"))"'"
f_^^?|__f?f|_)fff__^^f)?|_^
#e1#j#.j|ee#j1.|e.1e1#11.j
'#'.'..r|#.|#,'....,#.|#r|',
n|n|.n|)n|fn|..f..ff.f.....n|.
h.fn|fffn|hn|hf.f'|hn|fh.f|hn|f
Assf*??f|Afs*sA?|*??ff?|Ass
"."|*"A..|*..|A..|A.|*...|A*..
1?|An|n|,1A1AAn|?|A1,??,A11A?
'h))h.'))s..|h.)ssss.|hhss
1,p|r|.r|r|r|p|1,p|r|11,1,1r|r|p|r|1
.p|^*..^p|^^^p|..^p|*j*p|.^^.
f^,,,f.,f,^f^f..ff.f,,ff
"".ap|aa..""a??|a"""aaa.p|"
.^^'''?|_'?..|_.|_''?^^?'?^
)A#A#.".|#"A"").|AA)##"A#A
r|r|p|###1p|r|#r|r|p|p|p|r|p|p|p|.1r|r|.
ff)...?.?.?ff.).?f...?.)
n|AAA??.|A?n|.|An|An|?n|.|A?n|?.n
_j_A_.|_..|A*_jAjA_Ajj*__.
#p|p|p|#,p|,""#"#p|".p|",.p|"p|,
p|s))A).|Asp|)AAAAss)s)AAA)
fjfjf^f.fj|hf.j|hh^ffff.^.
aaan|n|a'?'|aa)n|?)?'?|aa)'?|a
r|)r|f_r|.).r|)ff.|_r|)r|_.))f)
1?|1**?'|A11*?|1*''1*'A1?|AA
#"#???r|"r|,,"#,"#?",,"r|r|#
*n|n|"""f*fn|"n|?"?fn|f*n|n|n|"*
1ar|'a??r|??r|?|1?r|'a1aaar|a?
#.|#f#f.f.f|#..f|#?|#??.|#?f.
.f.r|r|r|f.|_ff'.'.fr|r|_r|'r|'r
).|_.|A...)|A.A.A_.....)|A..
?"""????f"|_f""???"???|_f"
jsjjs).j)j)|__jss)_jjjj.)
?|1f.f|Af?|1.1fAf.fff1Af1?|A
AAA.))|Ae).)|ep|p|e.|eeep|..|e)
eee..|##f#ef.a#e.feea.a#.
n|a111.|hhh.n|h..1a1a1n|haha
jr|r|...jjp|..jp|..jr|...j...
?f'f,????f,,f'?,?,f,f,f,
,.,fr|jr|.,,r|fff.ff,.f.ff.
"1??j|1?|1jh""h"h"1?j|1jj"h
f"""ff?r|r|fn|??f""f??n|n|??"
?p|j?fffp|?j?j?p|p|jp|p|?p|ff??
'^^^?s??^?'?^s???s??^^'?
aeeae?|ear|?|eAaaear|er|r|eaAr
p|*?^|*^^p|?|*****^??p|*???p|p
p|1.1111ee1s.1se.1e1.p|ee.
eeee??|ef?f|1efeaf?|ee?|1faf
"'',".').)),"'""."",.''"
?|a__,a###a##_#?,,???|_#_?
f1*?p|fp|11*1**p|*f?p|f?|1*1?
,j,fjj)).,j),.,.jj,fjj.)
s.ssn|)s??.n|sn|.n|.ss|)s)s.n
)j.p|.j.j|h).jp|...p|)j)hj))
?r|''r|er|"'e??'?"???'|eeee'
^f?|*^?ff|*ff_?|*^_*^*f_fff
r|s,,r|.fs,fffr|sf.r|f.f.r|,r
)A.)..j|A.)|AA.)|Aj?)?j|A).|A
j*A*A*j...?|Aj..|*AjjA.A?|A
p|))p|)..fp|))f..f.)).)).p|p
f1fafffff??|11a1aa1f1??|1?
s..'|he.'|ee'eeh'sh.|ehhe..
1n|?,en|?,?,n|,11?,,?|e?|11?,
.j'r|#r|#.'r|r|#.jr|#r|j##j#.'
,1?|1r|,r|*???|11?r|*?|1r|r|,1,1
.1f^^^.f.^..f1^^'1'.''|1f
"?|h"?|1?|hhs1s?|1hs"s1ss?""
h'e.|he_h'..|e'''.|eh_'...|e
*1?|***?|1^1??|**1^"?|*?^^|*^
#n|n|n|heh#h#n|##.|e..n|h##n|n|n
^AA"*AA""^""**"**A.A.."|*
jjjjaj^,^j^,aaj,.j,a^,^a
jsssjj'f'f.fsf.'s.'f'f'j
.,n|"",n|n|.n|"."p|.p|.n|""n|p|,n
1?"|1?""|1?'?'..""..?"?|1??
)n|n|)ssfn|n|)s)sn|s?)fn|f)ffn
AAhAA.."."|hjh"AjjAj."j|Ah
AA..|A'.......|A''AA'..s..
.?..p|?""?p|p|p|p|"""jj."p|p|p|?
??'?n|j'.'..'??..j?'??'?.
...?.?|e.|##n|?|e?|en|??n|e#?|ee
r|_**'****_'r|.|*_.'|_r|_*r|r|_
a.a...aa.|#..a.|#1.1a11aa1
''jeehe.'|h.|ee'j.j'|h'hhjh
r|?|#.r|?.r|A#r|??|AAA.A..r|.|#r
n|?s.??n|??n|ss?n|n|??n|.?n|sss
)s??|1?s,???|11)11?|1s,ss1)
jj^.,..j^j.^...j.jj.^j.,
???|hhh?|a?p|?p|ah?|aa?p|aa?|hp
^".^^|#^^j.|#..|#j#."j.^.^"
h"*aha?"|*""*""**aah"*aa*
r|aa.|ha.|ha.|h)ar|h))ahhr|r|.a
?|#p|#???|#h?|#??|#?|h1hp|?|1?|#?
"1"""11".ss|"11ss.s|1111.1
.|h'h.n|"""'h.".|hh.""|hhh"n
*#j?j,,???,?|#,j#j*j#,,?|*
*)A'.|AA.A.|*AAA*')''.|*'**
n|ee#e#eehee#e.|##eeehhn|.|#
j,,,.j|*.j,,,,,?.?j?|*jj.|*
.|AA',,,..,A*,'...|A*',.,'
a.fs.faff...asp|s.sasf.fa
.r|r|.1.r|?)r|?).1?r|r|r|?.1?)r
"".sp|".sss|""s".p|ss"jjp|s.
.jp|.r|p|.j.p|_jp|jjjp|.jj.r|jp
r|r|r|hAAr|h1r|h.1.|Ar|r|1r|r|..11
.fp|p|.ff1f1..p|1f1..p|p|.p|p|p
p|#^^.p|....|##..|#..p|^.|#..|#
^))).r|r|1))1^r|.1).r|)^^).1
.'|h?....'|h?.?....|h......
.|A.jj..j1..11.|A1.|AAA1jjj
??^^?n|_n|jn|?n|_?j|_jn|n|_^?j|_
.s|11s.....sp|s.s.1..p|1.1p
a"a??|#"a?|a????""?"?|a#??|#
)j11n|?|1?|1??jjjj)n|j1j1)n|j
p|...f.|#.|##f..p|p|p|p|f.fffp|p
e)Aee))?)?|eA??|eA#ee#####
.r|.|__..|er|r|.r|_e..|__.|e_.r|_
.p|ff..p|fp|p|?.??.)?p|?p|)p|?.

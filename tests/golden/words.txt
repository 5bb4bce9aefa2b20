p|p|aaffa|p|af|p|a|?|aaff|p|a|?|?|p|f|?
,|,|"|,|.|h|"|s|.|hh|.|,|ss|h"h|s|,|"|hh|"
s|,|?|,|ss|n|,|,|s|,|n|,|?|?|s|1|,|n|?|,|1|s|,
h__|s|_h|"|'|hh'h___|"|h_|"|__|ss|_
)|#|)|h1|.|.|1|#|1|.|)|)|)|.|#|)|.|#|)|)|h|)|#
A|.|.|,|.|.|,|hhhh|.|.|Ahhhhhh|,|,|hh
h|r|_11_1_1h|?|_|r|1|r|11|?|r|11h|?|_
11|*^|e^|111^^1|*^^|*|11^1|*|e|1^
a|p|jj|a|p|p|p|ajaa|n|f|n|n|n|aja|p|jj|p
"|"|s|?|h|?|?|"|p|?|s|h|p|?|p|s|?|s|p|?|h|s|hh
#|"|a|"|"|1A|#|#|A|"|111|"|Aa1|#|aaA|#|A
a|p|aaa1111aa11|p|p|p|1|s|1|s|p|ss|a
A|?|1|,|?|AAAa1|?|a|?|A1|,|?|?|a|?|?|,|aa
e|*|*je|11AA1Ajjje|*|AA|eje|ej|1
_|#|_|?|111j|?|?j|1j|?jjj|1|?|1jj|?|#
A|?|?|)|111|)|e|AA|)|?|e|?|?|A|)|e|?|e|11|?
h|p|hhh|p|hf|)f|p|ff|h|)|p|p|f|hffah|p
jeje|AAaajjaAje|e|aaaAjaAaa
?|1|?|'|?|?|11AA|?|A11'1|?|hh|?|h|?|h|?
j|Aj|.|.|a|.|'|a|'|.|'|'|'|'|.|'|'|a'a'a|'
1h|*|*|1|*|"|*|a|"|1|*|h|"|*|"|"|aaha1h|*
1|.|"|1|'|.|"|.|.|'|.|"|"|.|"|.|"|11'11|.|.
1|.|.j|?|p|p|.j|.j|.|.j|p|j|?|p|p|p|?|1j|p
1|'|h'|)|.|)|'|)|1|.|.|)|h|)|.|11|'|h1|)|)|.
e|ef|e|_|ej|aa|e|e|a|e|_|e|e|efff|af_f
1|)|s|n|)|)|a|s|)|a1|)|n|n|n|n|n|s|1a111a
p|'|p|p|)|h|)|h|,|)|'|'|'|'|h|p|'|)|'|'|p|)|p|h
e|"|h|e|'|h|e|e|h|e|e|'|hhh'|"|"|e|'|'|"|h|e
A1hh*hAA*hhhhhhhhh*hhh11
)|h|)|hh_|)|hh|)|_hh|)|1h1_|)|hhh_h
1|r|h|?|hh|?|1|?|h11hh|r|r|11|?|?|?|h1|?
a|r|r|.|a.a1|r|r|a1|.|aa|.|r|.|.|n|.|n|r|a
*|rn|n|aaaa|r|rn|n|h|n|r|h*aahh|r|a|n
'|aa1a11|'|'|*|a*A|*|*|A*A|*|*|'|1|*|a
n|n|^|*|11|n|^|1^^|*|1^1|n|1|*|1|*|111|n
1A|"|,|"|A|*|1,11|"|AA|,|1|"|"|,|A|*|*|AA
"|'|"|'|'|'|"|n|ff|'|'|n|'|'|n|f|h|"f|'|n|hf
ss|"|"|n|p|p|n|11|p|n|p|n|1|p|n|p|s|p|s|1|s|"
p|p|111|p|h^|p|^|p|)|p|h|p|h^h^h|)^^|)
h_|"|?|"|?|*|"|"|*|*|"|"|"|?|*|_|"|"|h__|?|*
1|#|11|#|1f1|#|p|f|)|#|)|)|)f|11|)|#|p|1|p
#|a|*|#|*|a|*|*|*|*|#|)|)|hhahh|)|h|)|#|)|*
1h1|n|*|hhh|*|11|*|n|1h|n|1|*|h1h|n|hh
_a^^|sss^^j|sss|aaj_jjjj^^^
aAf|'|'|a|)f|Aaaa|'ff|'|aaA|)|)|)|'|a
'|"|"|e|e|e|a|e|"|p|e|a|"|p|e|e|"|a|p|p|aa|"|p
h|e|e|_a_|e|h|e|e|e|,|_hh|e|_|,|a|,|a|e|_|,
ef|p|f|)|e|)|e|p|p|p|f|1|p|1|p|f|p|)|e|1|p|)|p
?|)|h|?|hh1|)|h1|?|?^|)|h1h|?|h|)|1|?|)|)
,|?|,|,|1_11|,|_|?|e|1|e|__|e|?|1_11|e|,
.|n|.|.|n|*|aa|e|n|a.a|n|n|a|*|n|.|aa*a|e
_h_h___A|?|_hAhaa_ha_|?|_|?|hA
111|n|"|1|n|11|"|1|n|n|n|1|n|"|"|"|"|#|#|"|#
p|aaA_A|p|"|_|p|_A|p|a|"|AA|"|"|A_a|p|_
"|"|"j|ha*jaj|"j|"|*j|a|"|*|a|"|hjha
1|n|s|r|r|s|r|r|p|n|n|p|r|1|ss|n|n|n|p|p|1|s|p
*|aaa|p|p|p|p|*|p|a|p|p|a|*|p|p|a|*|#|#|*|h|p
.|a|.|.|s|'|.|s|.|1|.|.|s|1|s|'|.|a|s|11a|.|1
a|s|A|s|hh|*|*|hhhaAAa|sss|*|*|*|Aa|s
11hA|r|hAh1|.|h.Ah|.|.|1|r|.|.|hhA|.
n|^|n|1^|?|'|?|n|n|n|^|?|?|'|'^|'|'|1|n|^|n|1
.|hh|.|.|n|n|h|.|n|?|.|h|n|?|h|.|.|n|n|.|.|.|?
A|s|p|s|p|s|A1aa1|s|A|s|111a|p|p|a1A1
11|*|hhh*h.h|*|.|hh|.|1|.|hh1|*|*|hh
p|hjfhh|p|hhjjjhfhfhjhhhhh|p
s|11|n|s|n|11|ss|1A1A1|ss|1111|n|n|1
e|,|e|r|,|r|j|,|,|e|,|h|,|h|r|hjhhj|r|jj|,
AhAh|p|AhhAAhhhh|?|?|A|?|h|p|A|p|p|h
AA|)jj|AhAajAjAAaaa|)|aAj|)|)j
ajjj1|?|a|?|a|.|.|a.jja|?|?|?|a1|?|.j
___hh^.h^^|.^^|.|h.hhh.^h^_
h|.|)|.|#|"|.|"|h|.|.|h|"|#|h|)|.|"|.|)|"|)|.|h
h|ss|hhhh|s|hhh|)|h|ss|h|)|.|h.hh|ss
.|.|n|ff|1|.f|.|1|n|fffff|.|11f11|.f
1|.|,|11|.|h_|.|,|.|h_11h111h1h_|.
a11a|#|#|1aa|#|?|a|#|111aa|s|1a|#|#|s
.|a|'|'|'|.f|'^|'|.f|'f|.|a^|'^|'|a^f|.
r|e|1|e|r|1|r|e|#|e|r|1|#|r|r|e|ss|r|#|s|#|s|e
#|)|r|ss|1|r|s|1|#|s|#|)|#|r|#|)|r|s|1|#|ss|1
^|#|#f|*f|a|*|#|*|*|#|af^fa^a^a^|#^
)|h|)|?|)^|h11|?^^|1|)^|1|?^|1h1h^^
'j|'|h'h.hj'|.|'|ahjha'h'hhaj
)|h|n|f|h|n|)|)f|n|f|.|h|)|n|f|)|)|)|)|h|n|)|n
j|a|?|ej|n|e|n|n|e|aa|ej|n|a|?|e|?|a|e|aa|e
1|n|1|e|1|e|p|p|j|1|p|p|e|1j|p|1|n|je|n|1|n|e
fff|A|e|aA|e|aAfAAA|e|a|ef|1ff|e|11
r|_f|r|ffff|*|_aff_|*|*f|*|r|__|r|r|r
1,1|r|_1|,|_f1_f|r|___|r|r|,f|11_f
)|)|s|aa|ss|'|ha|)|'|s|'|ss|'|haa|)|s|a|s
_|.|.|_|e|_|e|n|n|.|e|_|e|n|a|e|e|n|.|.|_a|.|.
?|1AA|rn|n|1AA1|?|?|?|A1A|n|r|11AAA
?ff|hh|?|1|?|?|hf|?|h1hffhhh1|p|?|1
fff|n|n|n|n|f|h|n|f|"|h|n|n|p|"f|n|p|p|h|"f
11.1je|?|?|e|1|?|1|?|1|e|1|?|e|.j|.|?|1j
h|n|n|h|,|,|h|n|?|,|n|h|*|*|n|n|n|,|?|h|?|?|*|*
s|#|'|ssj|hj|s|hjjh|#|#|#|'j|ss|#|h'h
11111|n|r|1|r|1|r|1|n|r|1111|n|n|r|r|r|1
ajjj|,|a|)|*|*|)|aj|*|*j|a|)|*|,|)|*|a|,|a
a|?|?|a|?|?|,|r|r|?|?|,|r|a|,|?|aaaa|?|a|,|a
*|*|aa|*|)|a|)|a*aa|*|#|a|#|aaaa|#|a|*|#
,|111|n|1|n|1|n|1|n|,|,|a|"|a|,|,|,|,|n|"|n|"
"|"^|"^|a^^|"^|11^__^|"|1^^^a1_
#|*|1|#|1|*|*|1|#|_|#|1^_|*|__|*^|1|*|_|#|1
"|?|hhhf*ffh|?|?f|hf|"f|?|?|?|"|"ff
)^^|a^^|)^f|a^aaa|)|a^faa^a|.f
aa|?|?|h|?|?|a|?jj|aa'h|?|aj|'|'|haaj
.^|h^f*h|.f|*f|*^|h|*^|*f^|h^f^^
f|r|f|,|,|'|r|f|hff|r|,|h|,f|'|r|,|hh'|r|r
a|e|a|ssjje|a|s|aa|s|e|a|sss|aaa|s|a|s
n|^|a|'^^|r|^|n|^|a|n|^|r|a|n|rn|'|n|a|n|a^
f|aaaah'|'|aaAafaAhh'fhf'ha
a*AaA|*|n|aA'A|*|'|aaA*aa|n|*|'|n|a
h|"^|____A^Ah"h_hhhh_^^|"|"|A
aj.a1aj.aa|)|.|)|)|ajj.a|)|aj1|.
jjj|r|'j|*|'j|'|*|'|'jj|ajj|'|*|'jj|r
a^a|r|^^^^|r|r|r|e|e|a^a^|r|aa^aa^
a|n|a_|n|_aaaaa|p|n|a|p|_|p|n|a_aaa|p
n|_^|n|^|n|^|_^|#|hh^h|#|_|#|n|n|_h|#|_^
e|e|Af|e|aa|e|AfAAfa|n|e|e|aff|e|n|ef
1|)|p|)|1|)|1|?|p|)|p|p|1|)|11|p|?|)|?|1|)|?|)
1|)|11f1h|?|1|)|1h|)|?|1f111|?f|11|?
_a|n|a|'jj|n|n|a_|'|aaj|n|aa_j_|'|a|n
11|'|p|^|11|p|p|1|'|#|111|#|1'1|'|p|#|1|#
)|p|p|)|p|'|'|)|11h1|)|p|1|)|h|)|hh1|'|)|'
1|)|)|1A_1|)|)|A|)|Aj1A_|)|11_|)|A11
^|_^^_|n|n|AA1|n|11_111^1|n|n|n|A1
^|)|afa^|e^|a|)f^f^^f|a|eff^|e|e|e
s|a|s|a.a|s|)|.|)|a|.|.|)|a|r|.|s|r|ss|r|.|a
1a1a^j1|)|)|)|)^^j|a|)|1|)j|)|)|)|11
aaa|e|n|e|e|n|'|aa|'|e|aaaa|e|'|n|n|a|'|'
j|1|"|"|'j|'|1|"|"|'|aja11|'|"|"j|1a|'|'
.|"|a|.|.|"|.|#|.|#|.|n|n|n|n|n|#|n|"|"|a|"|#|.
?|?|h|.|.|'|'|hh.h'h|.|'|h|?|'|e|h'|?|.|.
.|aaa_|e|e^^|.^|.|e|.|a.a|e^|_|.|_|.|.
a111|)|e|111a|)|1a11a1|e|1|)|1a1a
p|?|?|aff|s|a|s|p|?f|p|s|?|s|a|s|p|p|aff|s
n|.|h.hh.hhAh|.|.|hAAhA1|n|n|hhA
a_^|)|a|'|)|_a'a|)|_____|'|)|a_a|'^
.|p|1a|p|p|a|p|e|1|p|.|e|.|a|.|p|1|.|.|e|1a|e
e|a|e|Affjef|af|eff|e|AAa|e|Ajafa
sf|h|s|1fff|n|h1f|n|n|n|n|n|h|s|n|h|sff
ej|aj11|*|1|*je|1|*|1aje|a|*|*|*j|11
)|)|#|aah|r|r|)|r|a|r|#|)|#|a|r|ah|#|r|a|r|)
"|afAf|#|"|"|#|Aaf|#|a|#f|AfaaA|#f|"
*|aa|*|*|1,1aa1|,|,|e|e|a|e|a1|,|,|aa|e
s|a_|s|aa_a|e|s|__a|s|a__a|e|aaa|e|r
*|ej|a|s|a|e|a|ejj|*|ajaa|sjj|*|*|e|sj
.|?|?|*|.|*|*|?|.|"|*|.|1|?|*|1|*|.|*|?|?|1|?|1
^|A^h|n|_|n|_h|n|^|_A|n|A^h|n|^|h^^hh
h|.|.|AhhAh_hA.Ah|.|_AAAA___h
f|)|a|)|a*h|*|*|*|*|afaha|)|h|*|*|)ff|)
s|)|,|r|s|)|r|)|)|)|s|h|)|r|r|r|h|s|r|ss|,|)|,
AaAaAaA|n|A*A|*|,|Aa|n|*|*|,|aAA|n|n
f|,f|1aa|n|11,1ff|n|n|f|a|n|n|n|,|,|,|1
h|n|ha|s|1h|n|n|1|n|n|1|n|hha|s|n|haa|s|a
r|"|1|"|e|r|f|e|r|"|11|r|e|r|1|ef|"|r|e|"|e|1
j|a|n|a^ja^^1|n|a|n|1^|n|n|n|a^aaa|n
1|,|#|#|e|#|r|r|1,1,1|e|#|1,1|#|e|#|#|,|r
p|h111hhh_^|p|__^^hh^|p|1_|p|p|p
"|"|"|.|.|"|"|.|#|1|)|1|#|.|1|"|.|1|#|#|"|#|)|1
h|)|)|.|.|)|A.hAh|)f|h|.|.|.|)|.|.|.f|)f
11A1AAA1f1'f1|'|'|1'1|'|'|1fAf
#|p|#|,|,|a|,|,|h|#|,|,|p|h|#|hhah|p|a|,|aa
a|.|e|.|a|e|.f|aa*a|e|.|aa.af|ef|a|*f
a^hafa^faahaahhaa^^aaahh
_|#|#|#|11'1|#|11_|#|1|#|#|_1|'|_|#|__|'
aa|?|?|aa|?|?|a|,|p|?|?|p|a|n|n|n|,|aa|?|p|a
?|1|"|?|h11|"|1h11|"|"|1|?|"|11|?|11|"|"
.|'|h'hha|.|#|h'|'|.|#|ha|#|#|hh|.|.|hh
*|"|#|a|*|#|aaa|"|#|"|"|*|a|#|"|e|*|a|e|a|"|e
,|n|n|,|p|f|n|,f|n|h|p|p|n|n|hhh|,|p|p|h|,f
Ah*h|*|*|*|hhh|e|hhA|e|hAh|e|e|h*A|e
f^|"^|"|1|"f^|"|aa^f^^|"|1|"f^|a|"|a
h|r|p|p|p|r|r|aha|r|r|r|h|s|p|r|p|r|ah|s|p|a
?|*|11|?|*|*|?|?|1|#|*|111|e|#|1|*|1|?|?|?|#
#|a1|#|e|1|e|#|aa|e|aa|e|e|aaa|#|1a|#|s|e
"|)|)|h|)|)|)|_|)|)|e|)|e|hh|"|)|e|_h_|)|)|"
h_ahah111h|n|hh_|n|1|n|_h|n|_|n|1a
1a1f|#f|#|#|af1|s|1|sf|#|aaf|ss|aa1
ss|.|s|,|s|,|.|"|"|.|,|"|,|,|a|,|ss|a|,|s|"|.
aafafa|)|A|)ff|a|)|)|)|'|Aff'Aff|)
#f|a|e|e|aaf|#|"f|a|"|e|ef|"|#|ef|"f|a|e
AA|n|h'|'|AAh|n|n|n|n|n|A|p|p|A|n|'|h'|'|p
ahf|.|.|.f|hfa|.f|#|.|#|aa.a|.|#|af|.
,|ss|1|)|,|1|)|1|,|)|)|,|,|,|,|s|1j,j11|,
1|?|"|"|1111h|?|11h11h11h|"|1|?|"|"
s|A|ss|1|sssss|11|s|AA|s|1A1A|"|p|1A
__f1|"f|11f1f|"ff|11_f111ff_
r|?|r|?|r|r|?|1|r|r|111|r|r|11|)|)|)|?|?|r|r
n|e|e|a|n|n|n|e|e|e|a|e|A|'|n|'|'|A|n|n|a|n|a|'
1f|#|,f|11ff|e|1|#f|#|1|#|1f|,|ef|,f|e
jjff|#|1f1j|#|#|#|1f|'fff|#|#fj|1|#
1,111'1^|,|,|,|,|,^|,^|,|,|'|'|1111
f|_fff|,|,|__ff_f_f|,|,|h|,|,|__|,|h
ha|?|af|)|h|)|h|?|h|?|?|)|)|)|?|?|)|a|?|?|?|a
)|)|?|)|"|"|?|"|?|?|"|,|a|)|?|?|aa|,|a|"|,|)|?
1aa|*|111|,|p|a|p|1aa|*|1|p|p|,|,|a|*|,|p
11|e|e|e|,|_^|e|e^|,|,|__11|e|e|,|1_^|e
n|n|n|hh'hh|)|'|n|n|h|n|n|n|n|n|n|h|)|'|'|'
_|?|?|h|?|_h|r|h|?|?|_|"|hh|"|_|?|r|?|"|_h|?
aja|?j|a|?j|1a|'|?|'|1ja|?|?|1'1ja1
haah|#|aaaa|#|ah|#|aAahaha|#|aaa
j|.|.|.^|.j|.|?^|a^|?|a|?jj|aa|?^|?^|?
#|.|_|#|h_|.|e|_|#|e|e|h|#|.|_|#|.|.|h|.|e|e|#
aaj^|n|n|*|*jj^|*|a|*j^^j^j|*jjj
s|"|r|s|#|h|ss|#|s|#|r|#|#|#|#|h|r|h|#|"|h|s|"
,|e|e|?|?|e|"|,|,|?|a|?|e|a|e|a|"|e|"|?|a|,|"|a
#|1^1|#|*|#|1|#|1|*|1|*|#|1^|#|#|1|#^^|*^
aaja^_a|n|^j|aj_j_^_|n|j|aj_^j
^|h|#|hh1^|*|*|#|*|*|*^|1|#^|hh^|*|*^|*
11|e|1Af|ef|1f1A11A|ef|1|ef|111f
p|s|aa|p|1a|p|1|s|1|p|s|a1a|p|a1|s|a|p|n|s
_|#|.|.|#|h_|.|.|.|h|#|_h|.|#|.|__h|.|.|#|.
f|a_|'|__|r|_aaff|r|__|r|'|'|a|r|ff|r|r
s|.|r|hh|s|r|.|hhh|.|s|r|^^|r|.^|s^|.^|r
Aa|n|f|n|a.a|.|.|.|n|.|n|n|n|a.A.A|.|.f
a|r|.|a1aaa|.|1|?|1|r|?|1|r|.|?|1a|?|?|a|r
^^|*|*|1|r|*|1^|s|1|*|r|11|r|s|r|ss|r|^^|s
^|.|'|1|'|'|a'a|'|'^|a|.|'|aaa|'^|1^a|.
#|#|a|#^|aaaa1aa1|#^|aa|#|1^a|#|1a
#|s|e|s|#|a|#|aaa|s|e|e|e|#^^^|e^^|a^|e
h1f__hhhfffhf1_1hAAA1hh1
)|A|)|h1A|.|)|11h|)|h|.|.|hAhA1|)|)|A|.
_f|n|_ff_|p|n|p|a|p|_aa_ff|n|p|f|n|p|a
a|'|n|a|)|a|)|)|'|n|a|)|a'a|n|n|)|n|'|'|aa|'
j|r|1|"|1|r|1j1jj1|r|jjj|"j|r|?|11|"|r
111|n|a1|n|a1|n|a1a|?|)|?|)|?|)|)|a|n|a|)
'|e|)|)|'|'|1|'jje|11|e|'j|'|e|1|e|'|'|'|)
.|.|1|p|11|p|p|1|.|'|11.1'1|.|.|1|p|.|p|p
f|*|Af|?|AAh|?|hA|?f|hh|*|?ff|hAh|*f
1_^11^^11^^|,^|,|,|1^11|,|_|,|_^
#|aAaAaAa|'|'|a|#|a'AaaA'aAaA|#
__|r|_|)|)|_|#|1|r|1|)|#|11|r|)|#|1|r|#|r|)|_
r|aaAaa|r|a|"|A|"|A|*|*|A|"|"|a*A|"|Aa|r
ss|'|n|s|n|n|s|1|"|n|"|n|1|"|ss|n|n|"|'|n|"|'
h|"|"|"|"|"j|)|h|"|)|)|)|n|)|n|h|n|"|"|)jj|h
)|AAhh|*|*|*|*|*|__|)|)|AhAA|*|_h|)|h|)
"|'^j^|h|"|'|'|'j^|h^'j|'|hjj|"|"|h|"
e|11|e|ej|n|#|1|#jjj|n|#|1|e|n|je|1|#|1|#
h|*f|r|f|*|n|n|n|r|f|*|n|h|n|*f|h|n|*|hfhf
r|r|h|e|)|r|1|r|1|)|1h|e|1|)|h|)|r|1|r|e|h|e|1
1^11.^1|)|.|.^^f|)|)|1|)|)^|.|.|)f|1
'|#|#|1|#|1|s|'|s|r|r|1|'|'|11|#|1|ss|r|'|#|r
hj|"|p|.|hj.h|"|.|"|.j|"|.|h"h|.j|.|p|.
.|"|.|p|.|p|"|p|*|"|"|a|.|"|*|*|.|"|a|"|*|.|a|.
p|1|*|*|*|A|p|*|p|p|.|p|*|.|1A|p|A|p|p|.|*|p|*
"|Ah|n|n|A|"|n|^|"|AAAA^|"^|"|h^h^^|"
)|s^|"|s|a|s^|"|aa|s|aa|s|a|)|a^|)|s|)|"|s
,|a|,|a|,|a|?|'|'|,|'|'|a|#|'|#|#|'|#|?|,|#|a|?
*|#|e|a|e|_a____a|e|#|e|a_a|#|a|e|e|_a
.|h|)|1|p|p|1|p|.|1hh|)|.|p|p|1|)|p|h|p|p|.|h
1ha1hh|sss|a|s|hha11ah|s|1aa1|s
11|'|.|'|.|.|1|'|s|'|p|p|.|s|'|1|.|s|1|'|'|s|1
A_hA_hhhh_h|e|A|e|Ah|e|Ahh|e|e|e|h
aaa11|*|1a|)|*|e|1|*|1|*|a1|e|)|*|a1|*|)
'|ajajj'jaja|p|jjjj|aaj'aa|p|p
n|a|n|aaa|r|aa|,|h|,|r|aa|n|a|,|n|n|r|,|r|a
f|s|p|fff|s|p|f|p|111111|p|p|1|p|p|111
r|.|r|^|p|.|.|hh^|r|^|h^^h|p|p|h|p|^|h|p|.
a|*|1a|*|*|,|a|,|'|11|*|,|a|*|*|,|'|1|*|,|,|'
jf|_1fj|.f|_1f1.ff1j|.|_11.1f
.|a|e|"|a|"|"|,|,|,|,|a|,|e|a|.|e|e|.|a|,|e|e|e
h|*|*|.f|1|.|.|.|*|*|.|*f|*|1hf|*f|.|*|h1
*|1|"|*|"|"j|*|"|"j|*|1|"jj|#|1|*j|*|#|"|*
A|?|aa|*|?|?|?|?|*|*|a|?|Aa.aAAa*a|?|a
ff|ef|n|ssf|s|n|11f1ff|sf|1|n|f|1|s|1
.|h|r|hh|r|r|r|hh_|e|h|r|e|.|_|r|h__|e|e|e
e|,|e|e|e|e|aa|,|r|a|,|aaa|r|a|e|,|,|,|a|r|a
1|s|aa|#|aa|p|p|s|1a|ss|a|p|#|1a|#|s|#|1a
hh|)|)|h|"|)|h|"|)|h|)|h|"|"|hah|"|"|a|"|aa
1A|'|1A|.|1'1A1'1|'|.|AA1|.|A11|.|.
f|1111f1|?|11|)f|111|)|?|?|1111|)|1
AjjA1j|.j|A^1|.|.^|.j|1A1^jA1^
h|#|#|,|h1h_hh1h|#|#|h|,|h|,|1|,|h|#|_|#
'|h|*|*|h|"|'|h|*|"|hhh'|"|'|h|*|'|h"hhh
_a__h_ha_aahhhaaa|,|ahaaa|,
a*a1|*|)|e|*|e|)|*|)|*|)|a|e|)|)|e|e|11|)|*
^|aa|,|,|1|,^|,|1|)|)|,^^^|)|,|,|11a^|,
hf1fj|sf|sjfff|11f|sf|1h1hfjj
h|e|h|#|h'hh|#|'|#|h|e|h|e|r|hh|#|#|#|h|#|r
A^j^AAjjaAaje|eje|ej|aa|e^j|A
hhhh|#|e|#|hh^h^|e^|#|#|e|e|e^|e|e|h|e
aahhA11h1hA1A|?|haA|?|ahhAa|?
j|)|)|)|1|)|e|"|1|"|1|)|"|"|1|"|e|"|"|"|e|111
,|.|h11|e|.|h1111|,|e|e|1|e|1|e|1|,|e|hh
1|r|_|s|1_|r|_1a|sss|1___11aa|s|_|r
?|1|?|?|a|?|1|e|e|?|111a11aa1|?|1|e|e|a
1f|"f|#|1f|"|s|#|"|#|s|"f|#|1|"|#|ss|1|#|#
hhf|n|n|hhhhh|,|n|n|h|,|hhfhh|n|f|hf
f|s|,ff|11f|s|e|e|ssss|,|,|,|ss|,f|s|,
11f|"|1af|,|"|1a1|,|"|1aa|"|,|"|1a|"f
_|*^|hhhh_|*^^|hh_|*^|_hh|*|_h_^
h11h|,|)|,|)|)|h|,|,|)|hh_1|,|h|,|,|h|,|1
e|e|"|#|e|#|aa|#|s|e|e|#|e|s|a|"|a|s|e|e|a|#|e
j^j^^|hh|?f|h|?|?|?|?|hh|?|hf^fj^|?
1|#|n|n|n|#|1|n|n|n|n|n|^|1^j^11|#^|#j|#
A|r|A|,|*|*|*|,|,|A*A1|*|1|,|AA*A|,|A1|*
.|.|*|h_|*|___|*|hhjj|.j|_|.|.|hjhh|.
h_hhh_h|#|'|#|#|#|r|h|r|r|'|'|'|hhh'h
.|a1|?|1__|?|?|1a|.|_|.|?|1|?|1_a1|?|.|a
s|a|*|*|*|sjj|s|*jj|ss|*|hahjhjjhh
ff|e|e|)f^f|)^|11f|)|)|e|1^|ef|eff|)
?|)|?|)|)|,|)|)|)|?|hh|,|?|)|h|,|,|?|,|AA|?|A
,|,|h|)|,|r|,jj|r|j|,|,|r|h|r|hhhj|,|)|)|r
,|,|p|p|f|s|p|a|p|s|p|p|s|p|f|p|p|f|p|f|,|p|a|p
e|?|)|.|e|?|e|.|.|?|?|?|?|?|hh|e|?|e|?|)|e|.|h
h|ss|n|'|h|s|n|a'h|sss|hh'a'ah|n|ah
)|)|)|)|*|s|)|,|1|,|,|*|*|s|)|*|,|1|)|s|,|s|)|)
p|n|_1|.|.|1_|n|n|_|n|n|n|n|.|11_1_1|n|_
.|aa|.|.|.|.|a1a1|)|1|)|a11|.|n|n|)|n|a|)
?|?|)|)|a|)|?|?|a1a|)|)|?|a1|?|11|)|?|1a|)
A^^^a^_aaa|)|_A|)|)|___aAa^|)^
#|a|e|.|,|.|e|a|,|a|.|.|a|e|#|#|e|#|e|,|e|#|,|e
Ahhh|e|e|'|1h1'11A|e|1h|e|'|AA'hh
?|#|n|#|1|#|11|#|111a1|n|a|?|a|n|?|a|?|11
h|?|,|,|_|?|_|,|"|,|h|"|?|"|"|,|,|h_|?|,|h"h
n|)|n|n|a|)|a^j|)|)|)^|a|n|^|n|)|)|n|)^|n|)
h|.|,|,|n|.|n|hh|n|?|h|?|,|,|h|.|,|n|?|n|.|h|,
hhAaAhafAhaf|ssf|s|hahAhh|s|A
1|,|.|.|.|1|s|.|s|1111|,|s|1|.|s|,|1.1|s|1
e|e|"|*|*|"|"|e|e|a|e|*|a|*|e|"|1|e|e|1|"|a|"|*
?|#|e|11|e|e|e|#|1|#|?|1|e|111|ef|?|?|?|e|#
^|#f|11hf^fhff1^ff1f|#|h1^h|#
a|r|"|a^^|"|aa|"|"^|r|^|"|"|r|r|"|e|a^a|r
#|1|.|.|,|,|111|.|hh1|,|,|1|#|,|11|,|#|.|,
,|n|a|n|a|n|*|r|*|*|r|,|r|*|a|*|,|n|n|a*a|*|r
?|1|)|r|1|?|1|r|)|r|r|?|1|r|111|)|1|)|)|r|11
Aaj|"|a|"|aaj|"j|"j|h|"|"|"|aA|"|h|"|aa
Ahhah'A_h_|'|'|a_hha__hA_ah
j|A_fjjj__hj_Aj_j_ffAjhfA
?|*|.^|.|?|.|*^|?|h|*|.|.|*|.|h|?|*|h|*^^|.
p|n|p|1'1|p|'|p|n|'|11|"|1|n|"|p|"|"|'|1|n|p
j|,|p|j|1|p|e|p|,|p|p|p|ejj|,|p|,|e|p|ejjj
s|p|j|h|p|sj^^|h^|p|ss|p|p|^|h|s^^|h|ss
1|s|111AA1|?|s|1|s|?|?|A|s|?|11|?|11|?|?
,|h_|,|r|h_h_|r|hh|r|h|r|_|*|r|h|r|__|*|*
.|p|e|"|"|e|1|e|"|"|p|1|"|p|p|"|"|e|"|.|"|e|1|e
f|,|afafa|,|af|?|,|aa|,|af|,|afa|?|a|?
.|"|h|"j|"|"|)|"j|.|"j|)|.|h|"j|)|)j|h|"|"
hj|p|1hh|p|1|p|hj|?j|?|?|1j1|p|?|p|h|?|1
_hhaa__|'|'|ah|s|_a_|s|'|s|aa|'|s|a_
'|h'|r|h|"|"|'|'|r|r|'|"|'|"|h'h|"|"|s|"|"|"
a|,|,|aa1|e|a|e|a|,|a|e|a11a|,|1|,|e|aa|,
"|#|r|"|_|#|h|"|#|#|"|_|#|__|"|#|#|#|"|_h|#|#
r|r|f|a|#|#|a|r|r|#|r|aa|#ff|a|#|aaaff|#
1^|.j|.^|r|^^|r|r|1j|.^^j|.j|11|r|r|1
f|r|#|aa__|#|#|#f|#|_f|#|r|f|_|#|#|r|r|a|r
"|AA|"|hA|"|h.A|"|hh|p|"|.|h.Ah"hA|"
aaah'hhha|n|'|aa|n|h|#|a|#|#|#|ah|n|h
?|?|e|n|n|?|?|a|e|n|e|s|a|s|e|e|n|?|a|s|e|ss|a
e|11^^11|e^^|h1h^^11|e^|1|e|111
1f|)f|1,f1|)|1|,|)|,f|h1h|)|hh1|,|,f
1|#|e|#|#|e|#|e|)|e|1|)|ej|#|#j|1je|e|#|ej
*|a|*|s|ah*ahh|s|hh|*|*|a|*|*|s|hh|*|s|h
^|'|)^|a|)|)|)|'^|a^^|,|aa^^|'|'|,|,|,^
^|a|*|*|n|aa|*|p|^|n|a^*a*a|p|n|n|*^|n|*
'|p|,|,|a|,|p|a|p|,|p|p|a|'|r|'|,|p|r|p|p|p|p|,
.|.|.|1|)^|)|n|^|n|)|n|)|n|n|n|)|)|1^|n|n|n|n
'|'f|.|.jfj|'j|1f|.|'|'f|'j|1|'|'|'|1|'
,|s|n|s|h|,|,|n|h|n|n|n|ss|h|n|,|n|,|_h|,|,|_
.|.|.|)|.|h|)|)|.|A|.|r|A|r|)|)|r|hA|.|r|hh|r
'|'|AA|'|1'1^.11|.|.|11^|'|'^|1|'|'|'
'|'|s|'|'|h|s|A|'|'^|'|A^'^h'|ss^^^|'
p|"|"|r|"f|p|1|p|"|r|f|p|p|f|11|p|f|"|11f1
#|AAjA|#j|#|#|hAjjj|#|AAjj|#j|sj|#
r|"|"|'|r|a|"|'|'|"|a|"|aa|"|aaa|"|r|a|"|a|r
A___|*|*|1A|?|*|AA*A|*|1A|?|AA_A|?|*
n|r|'|r|r|a|r|'|n|r|rn|'|a|r|'|n|'|a|n|rn|a|r
ff|?|?|A|r|?f|?|AA1Af11ffffff1A
?|?|p|a|p|?|*|p|s|*|p|s|a|*|?|?|ss|?|a|p|s|aa
e^^ff|'|'ff^|ef|'|'^^|e^|a'a|e|af
A|"|"|"|"|,|,|1|,|A11hA|"|,|"|1h"h1A|,
r|aa|#|#f|#f|#|#|a|r|a|#|aff|r|r|#|r|r|a|r
*|e|*|*|*|aaa|n|e|e|aaA|n|a|*|n|A|e|a|*|*|a
?|hh*A|?|Ahh|?|*|s|h|ss|h|?|*|?|s|h|*|*|h
"|'|'|"|,|"|'|,|'|h|"|"|'^^|'|h"h^h'|'|'
h|.|.|hh|.|.|h|.|)|hh|p|h|,|,|,|,|,|.|,|h|.|p
r|"|r|"|r|"|'|"|r|"|'|"|"|r|"|'|)|)|)|1|'|'|'|'
1|*|*ff|"|)f|)|*|)|)|"|)|"|*|1|"|)|)ff|*|1
'|n|hh|#|'|a'h|n|h|#|n|ah'|n|aa|n|h'|n|h
hh|?|haa|#|r|#|?|#|#|aa|#|#|a|?|a|?|r|ah|r
,|r|h|r|r|,|,|h|s|r|,|s|e|r|s|,|s|,|e|h|,|ss|h
,|)|h'|,|'|,|,|'|)|)|)|'|)|hfh|,|hhhh|,f
f^|h|ss|hfh|ss|hf^hf|s|?^|s|hffh|s
,|.|#|.|#|1|,|.|#|1|e|1|,|.|e|11|.|.|.|e|,|.|1
p|p|p|_|p|1__|p|p|#|p|_A__|#|AA1A|p|#|_
aaa^|,^^^^|hh|s|,|ss^|h|,|h|s|,|a^a
'|hj'a|'j|'|h'|_a_h_j|'|_|'j|aja_
a^1|ss|aaaj1aja|s^jj|aj|s|a|s|a^
'|a^1a|?^^|a^a|?^|'|1|?|?|'|a|?|aa|?|1
A|?|1h|"|"|11h|?|A|?|hh1|?|"|?|?|?|11AA
h|?|)|?|)|hha.h|?|.|?|aahh|)|)|hhh|.|?
hhAf'hhhjfAffjAAhfhAhjfj
,|"fj|aafjjjaf|"jff|,|afaaf|,f
"|s|1|"|h|"|"|hh|s|11h|"|ss|h1h11hh|"
#|#|a|n|n|#|s|.|.|a|.|#|a|.|n|s|.|n|n|a|n|#|s|n
ah'|'ff|h'|s|ah|sf|ss|h'|'|a|sf|a|'|'
'|n|'|r|11111|'|h|r|r|1|n|'|h|r|rn|n|r|rn
s|a|n|ss^|*|n|*|*|a|n|n|n|*^|s|a^^|*^|n|*
p|a|p|aa|p|p|a|p|s|a|ss|n|n|n|n|p|11|n|1|n|s

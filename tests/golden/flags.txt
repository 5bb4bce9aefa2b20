a^^|F|,|)|F|a^|FF|FF|F|a|F|)|FF|a|,|FF|)
FF^|e|FFf|F|a|F|a|FF|)|FF|FffF|F|a|)|F
n|Ff|a|F^F|F|)|FffF|FF|a|F|)|F|a^|F|)|n
'|'|FF|FF|?|FF|F|'|?|"|F|'|FF|FF|"|?|F^|'
FF|F|hf'ffh|FF|F|'|F|haf|FF|'|a|F|'f
j|a|F^|a|F|a|F^F|FF|FF^j|FF|FF|p|p|Fj
h|FF|)^|p|F|?|FF^|)|FF|)^|F|?|FF|p|^|FF
^|,|#|FF|,|FF|FF^|F|,|FF^^|,^|FF|F^F
*^^|F|,|*|,|FF|FF|FF|F|n|FF|FF^^|F|,|*
FF|_|r|FF|r|F^F|FF|_|r|r|F|_|F^F|#|#|FF
^|FF|F|n|^|FF|FFj|FjF|r|FF|"|FF|F^|r|F
F|'|'|)|'|*|A|FF|FF|FF|)|A|FF|*|'|F|'|FF|'
*|"|F|"|'|FF^|FF|_|'|__|FF|_|FF|_|F|"|'|F
FF|a|F|p|'|)|F|)|a|FF|FF|FF|'|a|F^|a|p|F|p
F|A|p|FF|FFj|p|F^jF|F|n|F^F|FF|FF|p|p
Fjjj^F|F^jF|#|FF^|Fj|#^^|F|AA|FF
FF|_^|F|p|^|p|F|_|.|F|_|F|h|FF|p|F|p|.|h_|F
ff|F|)|_|F|'^|FF|_|FFf|F^|_|)|F^F|FF|F
,|#|FF|F^^F|FF^|,|F^F|FF|F^F|F|p|F|,
F|,|F|"|F|"|.|F|"|"|F^F|A|FF|F|.|.|"|"|FF|"
FF|h|F|ha|F|"|h|F|"|F|h|FF|FF^|FF|"|a|F|a
FF|F^F|FF|F|p|FF|r|^|FF|)|FF|)|FF|)|)|_
^|.|FFf|FF|_^|F^^f|_|FF|,|_|.|F|,|__^
FF|FF|F|,^|FF|"|FF|,|"|FF|FfF|FF|FF|F
F|s|FF|s|FF|FFf|FF|s|F|s|"|FF|"|FF|FF|F
^|FF|A^|FF|F|A|,|FF|A|F|A|,|FF|'|FF|'|'|F
^^|FF^|FF^|F|*|FF|F|.^|F|.|.|FF|FF|F^
FF|F|s|?|F^F|?|F^|"|s|"|FF|"|F|"|FF^|FF
FF|1|F|?|FF^|p|FF|F|?|?|F|p|F|?^|p|^|FF|F
F|A|F|*^|FF|FF|FF|*|s|*|FF|F|1|FF|1|*|*|A
,|,f|FF|,|a|,|FF|FF|p|FF|FF|FF|Ff|,|F|p
^|,|.|FF|e|FF^|F^F|,^|.|F|,|FF|F|,|,|FF
FF|1|FF|F|,f|1|,|,|FjF|F|1^^^^|FFfj
F|"|F|h|FF|FF|FF|FF|"|F|,^|FF|,^|F|hh|F
a|F|a|)|F|a|s|ah|FF|FF|FF|aa|F|h|FF|F|a|F
F^F|FF|FF|F|p|FF|FF^|F^F|FF|F|p|FF|F
j^|FF^|F|s|F|s|F^^Fj|FF|FF|FjF|F|ss
"|FF|"|F|r|F|?^|p|"|FF|F^|p|FF|F|?|F|?|FF
F^F|FF^|*|FF|F^jF^|F^F^|,^|F^F|F
A|#|A|F^|1|F|?|A|FF|FF|FF|F|1^1|#|F|#|#|?
a|FF|F|,|FF|F|)|F|aaa|F|,|F|,|,|FF|a|)|F|)
)|F|)jj|FF|A|FjFjj|FF|FF|FF|FF|FF|*
F^|a^^|FF|F^F|FF|F|1a|FF|1^a^|F|r|1
f|h|F|h|FF|.|F|_|F|hf|FfF^|F|.f|F|.|h|F|_
F|#|FF|F|e|F^F|_|FF|ef|FF|F|#|FF|F|_|e|e
F|1|n|^|FF|FF|FF|FF|1|F|1|FF|FF|r|r|?|F^
)|F|)^|F|r|FF|F|#|"^|"|F^F|FF|"|F|"|#|F|#
F|_|FF^|*|FF|FF|F^F|F|*|FF|F^ff^F|F
p|F^|n|F|n|1|p|FF|F|1|F|p|FF|n|1|p|p|n|r|1|F
F|.^|FF|FF|FF|?^|F|.|F|?|.f|FF|)|FF|?|F
F|'|F|e|F^F|'^|e|e|F|#^|#|r|e^|FF|FF|F^
FF|FjF|#|Fj^F|FFj|FF|F|A|Fj|A|#|#^|#
r|^^|FF|r|r|^^|F^^F|r|F^F|FF^|F|a|r|p
FF|h'h|FF|F|ha|F|h|F|a^^^|F|hh|F|h|FF
FjFj|F|_^|FF|F|e|e|e|FF|,|F^|_|,|FF|FF
FF|F|n|a|.|FF^|)^|FF|a|n|^|FF^|a|FF|F|a
*|FF|F|'^|n|FF^|F^|*|FF|Ff|*|FF|FF|FF
)|)|s^|F|s|)|FF|)|FF|FF|e|FF|FF|FF|#|FF
^|"|FF|F|'|FF^|F^|r|F^F|FF|F|"|FF|FF^
FF|F|#|F|?|FF|h|F|h'|?|FF|F|h^|#|h|F^F|F
r|^|e|F^F|r|F|A|r|FF|F^F|A|r|FF|A|F^F|F
^^|"|"|FF|F|p|FF|n|F^F|"|r|FF|FF|"|FF|F
FF|FF^|#|FF|F|#|FF|hA|F|e|F|A|e|FF|h^|F
e|F|1|FF|F|e|FF|FF|FF|Ff^F|1|e|e|e|1|?|F
s|F|s|FF|A|'|FF|F^|s|A^|F|'|FF|s|F|'|F|)|A
F^F|FF|s|FF^|#^|#|F^F|#|FF|F|s|.|FF|F
a|FFj|a|FF|FF|?|a|F|a|F^^F|F|?j^|FF|F
p|'|"|F|"|FF|FF|FF|FF|p|p|^|F|"|FF|F|'|F|"
F|,|)|F|)|FF^^|F^F|FF|a|FF|FF|FF^|)|F
F|h|F|hh|*|FF|F|*|h|e|*^|,|FF|F|,|FF|F|h|F
a|F|__|F|1|FF|F|_1^|"^|F|1a|FF|_|F|_|FF
FF|FjFj|FjF|FF|F|a|FFf|F|r|fjf|F^|r
F^|hh^|FF^|_^h|FF|s|F|_|FF|FF|h|ss|F
F|e|F^f|)f|FF|F|A|FF|FF|FF|FF|e|F|A|FF
FF|r|^|n|FF|F|r|F|n|FF|F|?|F|n|F|?|n|F|r|FF
"|F^|a|F^|"^|FF|n|"|F^^F^|F^^^|a^|"
F|,|)|F|n|,|,|*|)|FF|FF|*|F^F|F|*|FF|n|F|)
FF|e|FF|FF|e^|e|FF|e|FF|F|"|FF|"|F|"|F|_
FF|F|r|FF|1|r|FF^|FF|F^F^|F^F|1|FF|r
^|AA|,|FF|F|#|A|#|FF|AA|FF|FF|#|,|#|#|A|F
FF|F|h^h|FF|F|h|FF|*|FF^^^j|FFj|h|F
^^|.|FF|?^|.|F^F|FF|F^^F^|FF|FF|FF
a^|FF|FF|FF|FfF|FF^|FF|FFf^|FfFf
F|A^|FF|e|FF^|F^F|e|F|'|'|F|A|FF|A|F|'|F
^^|?|F|h|FF|FF|FF|FF|F|?|FF|FF|FF|F|hh
?|FF^|FF|*|Ff|*|FfF|?|F|*|F|?|FFf|FF|?
F|?|'^|FF|FF|'|F^F|?|FF|F|?|FF|FF^^|F
F|)|a|F|h|F|a|FF|F^F|FF|h'^|FF|F|ah|F|'
F^F|FjF|FFj|"j|FF|F^|"|FjF|FFj^|A
FFf|FF|s|F^Ff|F|s|FF|FF^|FF^^|Ff|_
FF|F|_|F^F|FF|_|F|_|p|#|FF|FF|F|p|p|#|_^
FF|FF|Fj|a|FF|F^j^F|FF|FF|"|Fj|a|"|F
FF|s|F^|n|f|F^F^|n|n|^|F^^|n|s|FF^|F^
h|F|?|a^a|FF|FF|FF|F|?|FF|F^^F|FF|?^
r|FF|FF^^|'|h^|FF|FF|FF|FF|FF|FF|FF
r|F|#|?|#|#|e|F^F|FF|FF|FF^|?|FF|r|#|F|r
FF|FF|1f|FF|F^F|FF|F|1|#|FfF|#ff|Ff
F|p|j^|p|j|p|FF|FF|F^F|FF|F|1j^|p|F|?|1
^^|p|F|.|F^j|p|j^|FF|_|FF|_j|p|Fj|_|Fj
FF|p|^|p|FF|)|"|1|"|F|11|F|)|FF|)|FF|F|p|F
^^|F|_f|FF|F|?|FF|F|?^|F^Ff|F|?f^|FF
,|A|FjFj|Fj|A|"^|FF|F|,|FFj|FF|,|Fj|A
^|?|)|FF|h|FF|FF|h^|F|)|FF|_|F|h|FF^|)|F
F|?|F|r|F^|aa|FffF|r|FF|F|a|F|a|F|?|r|r|r
^|FF|)|F|)|F|?|?|FF|FF|F^^F|?|F|?|F^^^
"|n|F|n|F|p|F|"|n|^|"|F|"|FF|F|"|p|F^^|r|rn
FF|FF|FF|FF^|FfF|h|FF|h|FF|_f_^^|F
1|FF|"|F|"|F|1|FF|FjF|FF|FF|FF|FF|FF|p
FF|FF|1^|F|?|1|FF|e|1|e|1|?|F^^|e|FF|1A
F|?|FF|a|FF|F^|a|'|FF|FF|F|.^|?|'|'|?|'|F
F|p|a|F|p|F|?|FF|FF|FF^|FF^|p|FF|FF^|F
FjfF|FF|1f|Ff|1f|FF|FF|FF|FF|FF|11
FF|1|F|h|FF|#|h1|FF|1|F|h|FF|_^_|F^|#|F
FF^|"^j|F^^|"|FF|FF|Fjj^F^^|FF|F
AA|FF|F|s|FF|s|F|s|F|h|FF|FF^|FF|A^AA
F|1|FF|F|.|n|n|F|1|FF|FF^|FF|)|FF|n|FF|F
F^F|"^|F|A|"|FF|A|F|A1^|FF|F|A|"|FF|F|A
F^|"|FF|F^F|FF|h|"^|FF|F|)|FF|FF|F^F
F|_|F|#|,|FF|FF|F^jF^|FjF|F^F|FF^|F
FF|r|^|F|.f|.^^|r|FF|FF|.|F|1|FF^|F|r|F
FF|FFf|h|FfF^^|h|FFf|FF|h|F|_|FFf^
F|A|)|F^^F|r|F^Fj|FF|F|)j|r|A|)^|FF|r
F|p|FF|p|FF|p|^|,|p|FF|p|F|s|p|h|s^|FF|F^
FF|F|#|s|n|F|#|FF|FF|F|#^^|F|s|F^F|F^F
F|#|FF|F|e|FF|FF^|F|#|FF|e|F^F^|FF|FF
1|FF|F|?|FfF|FF|FF|1|.|?|.|?|F|.|11|?|FF
F^jFj|F^^F|F|#|#^|FF|FF|"|F|*|FF|*|F
FF|e|F|?|h|FF|Ff|?|FF|h|F^F|F|?|F|?|h|F|h
FF^|F|'|F|_|F^F|F|_|'|_|F|_|r|r|'|r|FF|FF
F|r|F|_|e|F|r|^|FF|_|s|__|F|r|e|__|F|s^|F|e
FF|FF|FF|FF|FFf|FfF|*|FF|FF|a|F|a|FF
#f^|FF|F^F|Ff^|.|FF|F|.|F^^^F|Ff^
FF^|e^|F|'|F|e|)|'^|FF|F^F|FF|F|)|e|FF
FF^|FF|)|FF|F|n|FF^|n|F|A|)|1|F|1|F|A|F|)
FF^|h|F|n|F|h|F|h|p|FF|A|F|n|FF|p|FF|n|FF
?|?|FF|FF|FF|FF|*|FF|F^^|*|F^F|FF|*|F
FF|F^F|FF|F^^F|s|F|e|FF|n|FF|F|e^^|F
FF|?|?|s|_|FF|FFf|FFf^f|_|FF|Ff|s|Ff
FF^|FjF|F|.|FF|FF|FF|FF|"|.|"|sjj|"|F
FF|FF|FF|'|F^|h|#|FF|FF|FF|h^|FF|F|"|F
FF|F^^Fj^|FjF|FF|FjF|FF|FFj|#|F|#
FF|F|e|aa|F|a|F|s|FF|F^^|e|1a|FF^|F|e|1
a|FF|"|FF|a|F|a|F|'|FF|FF|e|FF|e|"|F|e^|F
^|*^|*|F^^F|h|F|*|*|FF|F|h|F|*|F^F^^|F
FF|FF|p|F^|.|FF|F^|.ff|FF|p|F|?|FF|F|.
1|F|A|#|FF|FF|FF|FF|FF|#|F|1^A|F|#|FF|#
e|FF|FF|FF|FF|FF|#|#|FF|F|h|F|e|#|FF|FF
p|j|FF|"^^|p|s|"|FF|FF^|FF^j|FF|p|F|s
FF|p|FF|'^^^^|FF|F|,|FF|FF|p|F|.|F|'|F
F|_|FF|__|,|__|F|*|_|F|1|F|_^|*|*|F|_|F|_|F
FF|A|F|,|F|,^|FF|F^F|F|)|FF^|FF|F|)|FF
FF|r|FF|FF|F|r|F|'|s|a|r|FF^|FF|F|r|FF|F
F|*|F^|r|*|F|r|F^F|FF|FF|F|*|FF|F|,|FF^
^|FF|)|FF|)|_|)|_|)^|'|F^^|)|FF|'^|F^F
^|F|s|h|F|h|FF|F^|ss|h|FF|*|F^^|s|FF|s|F
F|.|FF|a|F^|.^|F|.|FF|1a^|.^|FF|FF|FF
a|'|FF|F|e|'|F^|a|'|F|aa1|FF|FF|FF|e|FF
F|"|"|F|*|FfF|*|FF|h|FF^f|"|h^|"|FF|FF
FF^|e|F|*|FF|*|F|e|n|n|FF|h|F|*|n|FF|e|F^
F^fF|F^Ff|FF|F^F|FF|FF|F|*|FF|Fff
F|)|F|a|FF|a|F|)^|FF|n|*|FF|F|)^|F|a|*|*|F
FF^f|F|#|FF|FF|#|Ff^|.|#|FF|F|#|FF|Ff
^|s|F^F|F^F^|F|)|)|F^F|F|)|F^F^|F|a|F
F|s|_|FF^|*^|F^F|FF^|FF|F|AAA|FF|FF
FF|F|n|F|*|F|n|F|*|"|n|n|"|F|r|F|r|F|r|F|n|FF
'|Ff|'|FF|"|FF^|FfF|'|FF|FF|FfF|"|FF
r|A|FF|r|^|FF|FF|F^|r|^|FF|FF|F|r|FF|Fj
e|a1|FF|a|F|#|FF|FF|F|a|FF|a|FF|#^|F|1|e
F|*f|FF^|F|)|FF|F|a|F|)|)|*|a|FF|aaa|*|*
)^|FF|F^|)|)|FF|F|a|F^|*|FF|FF|FF|F|a|F
^|F|,|FF|FF|FF^^|1|FF|1|F^|s|FF|s|FF|F
F|a|FF|FF|F|"|F|s|F^|s|F|*|FF|"|F|*|a|FF|F
"^|F^^F|F|*|?^|"|?|?|FF|F^^^|"|"|?|*^
F|#|F^^|s|FF|s|r|^|FF|FF|)|)|FF|FF|FF|F
F|"|FF|F|?|p|,^|F^|,|,|F^|?|"|FF|?|p|FF|F
FF|F^F^|FF|a|FFj|FF|A|FF|F|_|FFjj|a
F^F|F^|h|s|F|ss|F|s|F|s|h|FF|s^|FF|F|n|n
FF|FF|F|#|FF|F|1^|FF|F^jF|#|F^F|FF|a
FF|'^|F|'|'^|FF|1|FF|A|'|F|AA|FF|.|1|FF
FF|F|*|.|*|.|FF|.|FF|*|#^|)|F|*|FF|FF|F|#
11h|s|FF|)|s|)|FF^|FF|s|FF|F|h|s|F^|)|h
^|FF|?|FF|F|)|FF^|F|n|n|FF|FF|FF|?|F|n|F
F|"|a|FF|"|*|A|*|"|F|A|FF|A|FF|FF|*|FF^|"
F|#|F|#|FF|?|#^|FF|F|,|.|FF|F^F|?|,|FF|,
FF|F|*|FF|FF^|FF|*|F|n|n|FF|FF|n|^|e|FF
^|,|'|,^|F|A|F|,^|A|,|'|,|F|'|F|'|e|FF|,|e^
^|FFff^|FFf|,|F|1|FF|"|F|,f|FF|FF|FF
F|*^|FF|F^F|FF|FF|FF|,^|#|F|#^|*|F|s^
*j|"^|FF|F|a|FF|FF|a|FFj|"|FF|F|a|FF|F
FF|)|F|)|)|FF|FF|F|p|FjF|)|p|FF|F|)|F|)^
1^|F|r|^|F|)|)|FF|FF|F|r|1|FF|1|F^F|1|FF
F|#|FF|FF|.|F^F|#^^^^|FF|FfF^|FF|F
FF|FF|F|e|FF|FF|r|"|FF^|FF|F|#|r|FF|#|F
"|F|_|FF|_|F|_|FF|"|?|F|?|F|"|.|F|?|FF|.|F|?
"|FF|p|FF|FF|F|e|F|e|F^|a|FF^|FF|F^|"|e
FF|FF|F|'|_|FF|F|,|_|,|FF|FF|,f|FF|FfF
*|F|#|F^|*|F|#|F^F|F|*^|FF|FF|"|F|*|*|FF
j^|FFj|FF|h|F|h|FF|F^|?|F|?|FjF|h|FF^
FF|.^|F|A|FF|FF|F|#|#|F|A^|FF|F|A|.^|F|.
r|s|ha|FF|F|r|r|FF|r|F|s|FF|FF|F|a|FF|F|a
F|.|a|F|s|.|FF|FF|a|FF|FF|s^|.|FF|FF|FF
a|,|e|F|e|,|_|FF|F|e|FF|FF|a|F|_a_|FF|FF
FF|F|p|FF|F^F|FF^|"|'|F|"|F|"|F|'|F^F|F
*|F|*|.|F|*|.|FF|FF|F^|)|FF|*|*|FF|.|FF|F
FF|'|FF|FF|F|,|FF|'|FF^|.|FffF|F|,|F|.
FF|?|F|.|.|r|FF|F|.|F|r|?|r|?|r|F|?|F|r|a|?|F
#|"f|_|FfF|F|"|FFf^^|FF|_|FF|#|Ff|_|F
,|F|s|,^|FF|F|s|F^F|FF^|F|,^|s|F|s|,|FF
.|FF|h|FF|FF|FF|?|FfF|F|.^|FF|h|F|.|Ff
^|FF|,|r|FF|FF|F|r|FF|FF^^^|F^F|FF|F
j|a|FF|F^j^F^|FF|F^^|,j|F^jF|FF|a
p|F|p|FF|F|?|___^|F|?|FF|FF|FF|F|?|p|s|p
F|.|r|F|.|r|^|F|.|F^|)|FF|.|FF|F|r|.|)|FF|.
F|)|FF^|F|"|F|"^^|FF|"|"|#|FF|F^F|F^^
^|FF|F|A^^|F^|,|FF|,|F|,|F|,|F|A|F|)|F|,|a
a|FF|FF|aAA|FF|FF|*|A|F|A|FF^|FF|Aa|F
_^AA|FF|F|_|FF|FF|FF|.|FF|FF|A|F|A|.^
FF|FF|FF|F^F|)|FF|F|)|'^|FF|FF|h'|F^
^|'^|'|'|'|F^|.|'j|F^F|F|_^|FF|FF|FF|.
)^|h|FF|F|)|h|FF^|FF|)^|F|)|)j|FF|hj|)
_|FF^^|r|FF|FF|_|FjF|FFjj|FF|,|F^|,
FF^|F|p|FF|FF|FF|n|1|FF|FF^|F|p|^|F|n|^
FF|'|1|F|#|FF^|1|F|s|F|s|FF|1|F|1|F|#|'|FF
n|)|FF|)|FF|F|p|F|p|FF|)|F^F|FF|FF|p|FF
,|FF|Ff|s|FF|F^F|F^F|s|,|F^F|"|,|F|,|F
^|r|^|)|F^F^|F^|r|F|)|?|)|r|F^F|FF|?|F|r
FF|e|F|.|FF|.|FF|F|_|FF|FF|FF|p|F^|.|FF
F|p|FF|FF|F|AA^|p|A|F|a|F^|p|FF|p|F|p|FF
FF|,|'|FF|FF|FF|FF|FF|'^|,|,|FF|FF|FF
"|F|1|FF|FF|1|F|1^|"|F|"|#|F^F^|"|"|1^|F
FF|Fj|n|AAj|FF|n|f|Af|FF|F^F|F^F|FF
F^F|FF|1^|F|h|FF|FF|r|1|FF|r|FF|FF^|F
h|FF|FF|h|FF|F|A|p|^|F^^f|hA|FF|F|p|p|F
F|)|,|F|hh|FF|.|FF^|FF|)|F|h.h|F|h|FF|h
FF|FF|FF|F^^F^|F|'|n|n|F|A^|FF|n|F^F
s|F|s|FF|FF|s|FF|,|FF|F|_|s|F|,|FF|F|,^|F
FF^|r|F|r|F|A|.j|FF|FF|.|F|A|FF|FFjj|A
f^|FF|F|,|r|FF^|FF|FF|FF|r|f|FF|FF|F^
F|.|h|.|F|.^|F|r|1h|FF|h^h.h|FF|FF|r|h
p|FF|FF|FF|p|Fj|n|F|11j|FFj|FF|FF|FF
F|e|?^|e|FF|FF|FF|FF|?|FF|FjF|?j|?je
F|*|FF^^|?|FF|*^|FF|FFj|F|*^|FF|*|,|F
ah|FF|#|#|FF|FF|hh|F|A|FF^^|FF|#|a|FF
F|p|FF|FF|F|sj|F^|p|F^|s|FF|FFj|F|s|p|^
FF|F|*|FF|F^F|F|,|FF|FF|F|*|*|,|F|*|FF|F
^|F|1|F|1|FF|1|"|F^F|FF^|1A|F|"|"^|A|FF
AA'A|FF|FF|FF|#|'^|F|1|FF|F|#|1|FF|1|F
.|1|F|.|F|,|FF^|,|,|F|.|F|1|.|F|,|,|?|F|?|?|F
^|?^|FF^|Ff^|?|F|a|FF|F|?|FF|FF|FF|FF
FF|FF|#|FF|'|FF|FF|'|F|#|e|#|F^|e|FF|FF
)|FF^|h|F|)|,|FF|F|#|F|h|FF|F|#|,^|FF|,|F
FF|F|#|FF|#|FF|#^jj|FjF|FF|FF|FF|FF
n|F|*|F|)|"^|FF^|F|"|F|"|FF^|)|*|F|)|F^|)
FF|1^|F^jF|F^^^F|FF|F|?|FF|F^F|FF
F|s|F|?|ss^|FF^|A|FF|FF|F|s|FF|s|?|F|?|F
.|FF|FF|)|F|A|FF|F|.|FF|FF|FF|p|FF|FF|p
F|"|"^|e|F|'|"|"|F|'|F|'|FF|"^|e|"|aa|"|FF
s|p|F|s|FF|FF|F|.|FF|s|FF|FF|F|_|F^F|_|F
F|.|_|F|?j|FF|.|FF|FF|FF|FFj|.|FF|FF|.
F|p|"f|p|F^f|"|FF|FF|e|e|FfF|F|p|e|"|F|e
FF|F|p|F|#|FF|a|#|F|#|FF|p|p|FF|F^|p|Aa|F
F|p|j|F|.|FF|p|.|.|F^j^F|.|FF|F|?|.|?^|F
FF|FF|)|FF|F|,|FF|F|)|)|FF|F|)|)|FF|F|'|F
,|F|_|FF|F|e|_|F|,|FF|FF|e|_|F^|,|e|F^^F
FF|FF|.|FF|FF|r|FfFf|FF|F|,|,|FF|F|,|F
F^|)|A|FF^|F^|?|FF|)|?|F|_^A^^|?|F|A^
F|1|F^|'|FF|1|FF|FF|F|'|FFf|F|_|F|1f_|F
FF|A|F|)|FF|FF|)|A|.|F|n|.|F|)^|F^|AA|F^
FF|FF|F^|h|FF|h|FF^|FF^|FF|FF|A|FF|F
F|1|FF|FFjj|F^|_j1|FF|FF|1|FF|FF|FF
FF|FF|FF|F|,|F|)|,^|FF|F|,|FFfff|F|'|F
"|'|"|FF^|'|F|1|"|FF|_|"|_|F|_|FF|F|_|"^|"
FF|F|p|FFjj|#j|Fj|p|_|F^|_|F^F|#j|p|F
_|F^F|FF|"|FF^|F^F|FF|FF^^^|FF|FF
FF|FF|FF^|h|FF|_^|FF|F|h|FF|F|h|F|*|F|.
FF|FF|FF|.j|FF|FF|FF|.|FF|F|_ff|FFj
Ff^F|F|.|FF|F|.|?|FF|.|.|F|?|.|F|"|F|?^|F
^|F|hh^|F|h|F|h|F|)|FF|1|F|)|FF|1|FF|e|h|e
F^|n|^|p|FF|p|p|FF|FF|n|^|p|FF|FF|F^|p|F
_|FF|,f|FF|FF^^f|r|___|,f|FfF|F|,|,
F|1|FF|#|FF|FF|?|F^|#|1|FF|1|#|F|11|F^|1
e|FF|FF|,|FF|h|FF|F^|e|r|h|F|h|r|,|h|F|r|^
'|n|#|FF|FF|n|FF|FF|FF|F|n|F^|n|FF|11|F
.^|FF|p|FF|F|#|F|p|F|#^|.|F|p|FFj^|FF|p
F|e|F^|h|FF|F|#|FF|F|h|FF|e|#|FF^|h|F^F
FF|FF|"|FF|FF|FF|FF|F^F|#|A|F|1|FF^|F
FF|FF|r|F|1|F|.|FF|r|F|r|F|a|F|r|r|^|1|FF|F
F|r|FF|s|F|s|FF|FF|F^^|,|s|F|aaa|F|,|,^
f|#|F|1|FF|FF|F|#|FF|F|'|FffF|'f|FF^|F
^|.^|FF|F|"|FF|FF|"^^|.|FF|FF|FF|FF|.
'|h|F|r|r|'|FF|F|'^^|#|FF|r|F^F|FF|FF|F
^|FF|FF|FF|FF|FF|)|F|,|)|aa^|.|F^F|FF
^|F|h^|F^|n|FF|h|,^|h|,^^|h^|F^^F^|,
FF|FF|F|aa|p|F^F|F|?f|Ff|p|FFf|F^F|p
_|F|_|FF|F|s|_|FF|FF^|,|F|.|FF|_|s|F|_|FF
F|s|FF|FF|F|n|FF|FF^|F^|s^|FF|FF|p|FF
FF^|FF|F|*|FF|FF|F|_^|?|FF|F|*|.|?|*|?|*
^|#|FF|FF|F|*|*|FF|F^|#|*|F|_^|#|FF|F|_a
#^|F|n|FF|FF|#|FF|#|FF|F|s|n|f|F|s|FF|F^
FF|r|F|_|F|?|FF|A|F|A|FF|_|FF|FF|?|F|r|_|F
F^F|F|?|FF|FFf|?|s|FF|F|,|?|s|Ff|?|,|FF
A|FF^^|FfFf|Ff|h|FF|Af^|*|FF|F|h|*|*
FF|'|F|)|,|,^|F|1|F|)|,|FF|FF|F|'|1|,|,|F|,
F|e|FF|FF|e|e|e|*|FF|F|_|F|)^|FF|F|)|FF|F
F|_|F^|_|F|_j_h|FF|FF^|FjF|"|_|FF|FF
^|'|FF|'|F^|s|"|FF|#|#|FF|'|'|FF|FF|FF|F
FF|FF|F|1|)|e|e^|e|.|e|FF|F|e|FF|1|FF|F|1
FF|.^|F|h|F^^|1^|FF|h^1|FF|F|.|h^^|F
1a|F|a^|F^F^|F^F|a|F|p|F|p|p|FF|FF|FF
F|.|,|,^f|FF|,|s|,^f|F^F|FF|F^^F|FF
^|FF|F^|*|FF|FF|FjFj|FF|*|F|*|FF|*|1|F
?|F^^|11|p|^|FF^|F|?|FF|FF|p|^|FF|p|^|F
FF|h|e|"|FF^|n|n|h|e|FF|F^^F|FF|"|FF|F
?|FF|s|11|?|F|?|FF|FF|s|F|n|?|s|FF|1|?|1|F
FF|#^f|FF|Ff|#^|F|_|FF|F|1|#|FF|_|F|1_
F|*|n|?|F|n|f|F|*|?|FF|Ff^^^F|FF|F|*|*f
s|F^F^|s|FF|FF|r|F|s|FF|F|r|FF|FF|F|ss
^|F|'^|F^F|.|'|,|F^F|FF|.|FF|FF^|FF|F
11|?|11|F|1|?|F|?|_|p|^|1|FF|?|p|F^^F|F|_
e|e|F|,|n|^|,^|FF|a|e|FF|FF^|F|e|FF|n|^^
FF|A|F|A|FF|A|FF|FF|F|A|FF|FF|aA|F^F|F
FFj^|F|r|F^F|r|F^F^^^|F^F|F|e^|ej
FF|FF|F|.|FF|FF|FF|F|.|FF|FF^|FF|F^F
FF|.|F|r|F|n|r|^|r|j^|FF|r|r|.^|FF|r|.|F|n
F|*|F|"|FF|e^|"|*|F^|"^|A|e^|FF|*|F|e|e|F
FF|FF|FF|F|,|,|,|FF|.|h^|FF|FF|FF|.|.^
FF|)|F^F^|)|?|FF|F|?|FF^|FF^|FF|FF^
'|FF|F^|'|'^|FF|F^|'|n|F|1|'|FF|1|F|1|F^
F|a|FF^|afaf|#f|#|aaff|FF|F|#|*|#|F|*
a|FF|F|a|?|FF|FF|?|F|a|ss|FF|s|F|aa^|?|F
F|h|FF|FF|F|)^|r|FF|FF|FF|r|F|h|FF|F|)|F
p|FF|F^F|F^F|FF|FF|F|'|FF|FF|FF|FF|#
"|F^|"|F|a|FF|"|FF|"^|FF|F|r|F|r|"|1|FF|F
F|n|F|n|n|F|a|FF|F|s|*|FF|FF|FF|FF|*|F|a|F
s|?|F|A|FF|s|FF|?|FF^|A^|?|A|F|s|FF|FF|"
FF|FF|FF|F|_|F^F|FF|_|FF|e|#|#|F|n|F|n|F
FF|FF|FF|p|FF^|FF^^|F|r|1|F|r|F|h|FF|F
FF|F|h|*|F|__|F|?|F|h_h|F|_|*|F|_^|F^F|F
"|FF^^|F|'|F^|'|F^F|F|'|FF|FF|"|?|FF|F
"|"^^|FF|F|s^^|s|FF|FF|FF|F^F|FF^|F
_|FF|.|_a|F^F|FF|___^a^|F|a_|.|FFj
^|F^F|r|FF^^|FF^^|F|r|FF|)|F|)|)j^|r
a|?^|FF|F^F|F|hf|FF|a|FF|FfF^|FF|ah
F|)|FF|FF|FF|r|F|r|^|p|)|FF|FF|F|r|r|F|r|r
FF|p|F|'|'|F|'|FF|FF|F|p|F|)|FF|)|F|p|)|'|F
"|F|A|FF|F|A^|F^F|FF^^|F|1|FF|1|F|A|F|"
F|s|.|FF|F|s|FF|FF|"|F|"|F|"|.|FF^|F|s|F|*
FF^|FF|'|FF|'|*|F|*|FF|FF|'^|FF|'^|*|F
FF|A|FF|)|A|*^|F^|A|*^|FF|F|*|F|)|F|*|FF
.|FF|F|h|FF|h|FF|FF|F|h|FF|s|.|F|s|FF|FF
F|_|FF|F^F|FF|F|_|F^|?|FF|FF|?|FF|n|'|F
p|FF^|F|__|F|n|F^F|FF|FF|p|^|_|F|#|FF|p
#|F|,^|FF|FF^|FF|FF|F|?^|FF|,|FF|?|FF
FF|F|"|FF|e|FF|FF^|"|FF|e|"|'|F|"^|FF^
FF|FF|e|FF|FF|?|FF|.|F|e|"|.|FF^|"^|.|e
FFj|)|FFj|FF|p|^|FFj|F|p|FF|F|r|FF|r|p
FF^|F|a|FF|1|FF|F|#|#|F|a|#|#|#|FF^|#^|F
F^^F^^^|FF|FF|FF|F^|'|F|'|FF|FF|FF
F|.|p|p|?|FF|FF|.|p|p|F|p|^|FF|#|p|FF|F^|#
A|FF|F|A|F^F|F^F|F^|r|F^^|r|^|F^F|F|h
FF|F|,|'|FF|F^F|FF^^|FF|FF|FF|F^|,|1
.|F^F|.|FF|)^|F|e|FF|FF^|.|FF|FF|F|.|F
F|a|FF|FF|F|ss|F|#|s|r|F|ss|F|#|F|r|F^F|F
e|FF|'|p|FF|p|^|e^|e|FF|'|a|e|FF|FF|a|'|e
F|r|"|FF|r|^|F|A|FF|FF^^|FF|FFj|F|"|FF
^|#^^|FF^^|#|#|FF|FF^|#|FF|FF|FF|FF
F|p|F|?|.|FF|.|FF|F|?|FF|F|?|.|FF|?|FF|p|F
^|F|e|F|e|*|F|*|F|*|FF|e|FF|F|n|)|FF^|n|FF
FF|'^|'|)|FF|FF|'|F|#|F|#|)|F|'|#|)|'|)|)|F
F|a^|FF|F|"|#|F|#^|F|"|"|F|"|a^|FF|FF|FF
h|F|hh|)^|e|FF|hhhh|FF|F|hhh|F|e|FF|F
a|FF|F^F|FF|_|F|a^|FF|F^F|FF|F^F|a|F
F|?|"|F|?|FF|FF|FF|"|A|FF|A|?|FF|F|"|F^F
?|FF|F|_|F|_|FF|?|FF|?|_|F^^^|a|F|?|_^|F
^|F^|_|F^F|FF|a|F|p|^|F^|p|n|^|F^F|n|_|F
_1|?|FF|1|FF|F|?|_1^1^|FF|FF|_1|F|1|F
^^|F|e|e|FF^|FF|FF|FF|FF|F^F|FF|e^|F
1|FF|FF|af^f|FFf|F|a^^|F|,|,|Ff|,|FF
FF|.|FF^|FF|FF|FF|F^|?|F|)|F|)|F|)|FF|F
"|FF|p|s^|p|"|FF|FF|)|FF|F|s^|FF|FF|s^
FF|FF|p|FF|p|#^|,j^|FF|F|,|,|#|F|,|#|FF
^|1|F^|,|FF|FF|n|FF|FF|n|^|F|_|F|_|F|1|,|F
1|F|1|FF|F|a|F|.|FF|?|FF|?|F|a|.|F^^F|F^
f|"|.^|FF|FF^|FF|.^^|F|s|"|F|"|"^|"|.|F
?|*^|F|*|F|_|F|*|FF|F|__|F|*|F|*|FF|*|FF^
F|"|F^F|F|s|FF^|F|"|FF|FF|FF^|F|s|FF|F
FF|p|FF|_|FF|_|FF|_|FF|FF|,|FF|_^|FF|p
F^|'|FF|F|s|F^F^|F|'^|FF|FF|F|ss^|F|s
FF|n|FF^|?|FF^|?|FF|FF|*^|n|?|?^|F|n|F
FF|FF|F|r|FF|FF^|FF|FF|F|A|FF|A|FF^|F
FF|,|*^^|,|F^F|,|FF|FF^|F^^|*|F|#^|F
"|F|*|F^|*|,|FF^|"|F|*|*|FF^^|*^|FF|F|,
^|r|s|_|F|AA^|F^|s^|F|A|s|r|A|F^^F|FF|F
r|r|FF^|Ff|r|F|'f|FF|F|)f|'|r|^|F|'|FF|r
FF|*|FfF|*f|FF|F|a|FF|FFf^f^|FF|.|a
?|?|FF|?j|F|1|?|?|Fj|?|FF|FF|FF|?|e|F|1|F
F|,^|FF|p|F|e|FF|FF|FF|F|)|F|e|F^F|F|)|F
A|)|A|F^|)|_|*|*|)|*|F|*|F|*|FF|FF|)|F|_|F|)
n|^|#|#|FF|F|#|FF|#|F|?|F|n|F|n|FF|F|,|n|?|F
s|h|"|"|FF|s|FF|FF|h^|FF|sss|hh|F|"|F|h

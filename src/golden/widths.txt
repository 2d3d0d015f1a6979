24 '
28  ,./I\ijl|¦·ÌÍÎÏìíîïĨĩĪīĬĭĮįİıĵĺļłſΐΙΪίιϊІЇіј‘’‚‛
29 ї
34 !()-:;[]`ft¡¨²³´¸¹ţŧț·
37 º
38 ª
39 *r{}ľŕŗř
40 °
42 гѓ
45 ξτґ
46 έ
47 ζ
48 "ŀťΊε
49 тҐ
50 zźżžз“”„♪
51 кќ
53 ς
55 ±÷θ
56 #$0123456789J_aceksvxy¢£¤¥§«¯¶»àáâãäåçèéêëýÿāăąćĉċčēĕėęěĳĴķĸśŝşšŷșγκλνЈаесухэѐёєѕў–€
57 ЃГ
58 µχ
59 +<=>^~¬×ΰυϋύчя
60 ♥
61 ΓΣδнпџ
62 ?FLTZbdghnopqu¿ßðñòóôõöøùúûüþđĝğġģĥħĹĻĽĿŁńņňŋōŏőŢŤŦũūŭůűųŹŻŽȚΖΤάήαβημορόЌКТбвийорцьђћѝ
63 ЎЗУ
64 дл
65 Ξ
67 EPSVXYÈÉÊËÝÞĒĔĖĘĚŚŜŞŠŶŸȘΕΛΡΥΧΫЀЁЅЕРХ
69 σ
71 ŉЛЧж
72 ďΔφЄЏБДИЙПЬЭЯ
73 &ABCDHKNRUÀÁÂÃÄÅÇÐÑÙÚÛÜĀĂĄĆĈĊČĎĐĤĦĶŃŅŇŊŔŖŘŨŪŬŮŰŲΆΑΒΗΚΝΠЍАВНСъ
74 ©®Цм
75 ♫
76 ψ
77 π
78 GOQwÒÓÔÕÖØĜĞĠĢŌŎŐŵΘΟО
79 Ĳ
81 ΨΩ
83 ΌΦ
84 M¼½¾ΏΜМш❤
85 ωώщ
86 ΈФыю
87 Ъ
88 Ћф
89 %mæЂ
90 ★☀
91 ΉЖњ
93 Ύ
95 WœŴ
97 љ
98 @Ы
100 ÆŒ—…™
101 Ш
102 Щ
104 Ю
107 Њ
110 Љ
112 №
125 ✌🎵🎤

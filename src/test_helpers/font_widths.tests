// The width of each character that Liberation Sans has, read from the font's own files. They're the
// same as Arial's, and are in thousandths of the font's size. The soft hyphen, which is never
// drawn, and private-use characters are left out.

pub const regular: List<(Int, Text)> = [
  (167, "\u{2044}\u{2215}"),
  (188, "′"),
  (191, "'"),
  (222, "ijlįĵĺļłſΐίιϊіј‘’‚‛"),
  (260, "|¦"),
  (274, "∫"),
  (278, " !,./:;I[\\]ft\u{a0}·ÌÍÎÏìíîïĨĩĪīĬĭĮİıţŧț\u{37e}\u{387}ΙΪІЇї∙"),
  (292, "ľ"),
  (323, "ℓ"),
  (333, "()-`r¡¨²³´¸¹ŕŗřˆˇˉ˘˙˚˛˜\u{02dd}΄΅‐‑“”„‹›‾"),
  (334, "\{}ŀ"),
  (350, "•"),
  (354, "\u{2033}▪▫◦"),
  (355, "\""),
  (365, "ºгѓⁿ"),
  (370, "ª"),
  (375, "ť"),
  (384, "Ί"),
  (389, "*"),
  (395, "τ"),
  (400, "°"),
  (411, "ґ"),
  (438, "кќ"),
  (441, "ζ"),
  (444, "ĳ"),
  (446, "έε"),
  (448, "ξ"),
  (458, "зт"),
  (469, "^"),
  (482, "ς"),
  (489, "Ґ"),
  (494, "∂◊"),
  (500, "JcksvxyzçýÿćĉċčĴķĸśŝşšŷźżžșγκλνЈсухѕўỳ‼↑↓↕↨♪ﬁﬂ"),
  (510, "эє♦"),
  (521, "чь"),
  (525, "χ"),
  (531, "в♠"),
  (537, "¶"),
  (542, "ЃГпя"),
  (547, "ΰυϋύ"),
  (549, "±÷√≈≠≤≥"),
  (551, "Γ"),
  (552, "¯нџ‗"),
  (556, "#$0123456789?L_abdeghnopqu¢£¤¥§«»àáâãäåèéêëðñòóôõöùúûüþāăąđē"),
  (556, "ĕėęěĝğġģĥħĹĻĽĿŁńņňŋōŏőũūŭůűųƒǻήηθοόаеорѐёђћѳ–†‡₣₤€"),
  (557, "δ"),
  (559, "ийѝ"),
  (569, "ρ"),
  (573, "бц"),
  (575, "β"),
  (576, "µμ"),
  (578, "άα"),
  (583, "ЌКдл≡"),
  (584, "+<=>~¬×−⌐"),
  (594, "♥"),
  (600, "℮"),
  (604, "ŉЗ⌂⌠⌡■□○●◘◙"),
  (611, "FTZ¿ßøŢŤŦŹŻŽǿȚΖΤТ"),
  (612, "∆"),
  (615, "ď"),
  (617, "σ"),
  (618, "Σ"),
  (625, "ъ│"),
  (635, "ЎУ"),
  (648, "φ"),
  (650, "Ξ"),
  (656, "БЛЬ♣"),
  (667, "&ABEKPSVXYÀÁÂÃÄÅÈÉÊËÝÞĀĂĄĒĔĖĘĚĶŚŜŞŠŶŸǺȘΆΑΒΕΚΡΥΧΫЀЁЅАВЕРХЧỲ"),
  (668, "ΔΛ"),
  (669, "ж"),
  (677, "Д"),
  (688, "м"),
  (690, "π"),
  (708, "─┌┐└┘├┤┬┴┼═║╒╓╔╕╖╗╘╙╚╛╜╝╞╟╠╡╢╣╤╥╦╧╨╩╪╫╬▀▄█▌▐░▒"),
  (713, "ψ∑∞"),
  (719, "ЄЏИЙПЭы∩"),
  (722, "CDHNRUwÇÐÑÙÚÛÜĆĈĊČĎĐĤĦŃŅŇŔŖŘŨŪŬŮŰŲŵΗΝΠЍНСЯẁẃẅ"),
  (723, "Ŋ"),
  (729, "▓"),
  (735, "Ĳ"),
  (737, "©®"),
  (740, "Ц"),
  (748, "Ω"),
  (750, "ю♀♂♫♬"),
  (752, "Ώ"),
  (760, "Ф"),
  (768, "\u{2126}"),
  (774, "Ό"),
  (778, "GOQÒÓÔÕÖØĜĞĠĢŌŎŐǾΘΟОѲ"),
  (781, "ωώ"),
  (784, "Έ"),
  (792, "Ъ"),
  (798, "Φ"),
  (802, "ш"),
  (812, "њ"),
  (823, "фщ∏"),
  (833, "MmΜМ"),
  (834, "¼½¾⅛⅜⅝⅞"),
  (835, "Ψ"),
  (838, "Ή"),
  (854, "Ћ"),
  (855, "Ύ"),
  (865, "Ђ"),
  (885, "Ы℅"),
  (889, "%æǽ"),
  (906, "љ"),
  (917, "Ш☼"),
  (923, "Ж"),
  (938, "Щ"),
  (944, "WœŴẀẂẄ"),
  (979, "∟"),
  (990, "▲►▼◄"),
  (1000, "ÆŒǼ—―…‰™←→↔▬"),
  (1010, "ЊЮ"),
  (1015, "@"),
  (1021, "☺"),
  (1052, "☻"),
  (1057, "Љ"),
  (1073, "№"),
  (1094, "₧"),
]

pub const bold: List<(Int, Text)> = [
  (167, "\u{2044}\u{2215}"),
  (238, "'"),
  (240, "′"),
  (274, "∫"),
  (276, "Ї"),
  (278, " ,./I\\ijl\u{a0}·ÌÍÎÏìíîïĨĩĪīĬĭĮįİıĵĺļłſΐΙΪίιϊІіј‘’‚‛∙"),
  (280, "|¦"),
  (281, "ї"),
  (333, "!()-:;[]`ft¡¨²³´¸¹ţŧțˆˇˉ˘˙˚˛˜\u{02dd}\u{37e}΄\u{387}‐‑‹›‾"),
  (350, "•"),
  (354, "▪▫◦"),
  (365, "º"),
  (370, "ª"),
  (385, "ľ"),
  (389, "*r\{}ŕŗř"),
  (396, "ⁿ"),
  (400, "°"),
  (417, "гѓ"),
  (445, "ξ"),
  (446, "τ"),
  (447, "ґ"),
  (451, "έ"),
  (460, "ζ"),
  (465, "΅"),
  (474, "\"Ί"),
  (475, "ε"),
  (479, "ŀť\u{2033}"),
  (487, "Ґ"),
  (489, "ℓ"),
  (490, "т"),
  (494, "∂◊"),
  (497, "з"),
  (500, "zźżžкќ“”„↑↓↕↨♪"),
  (510, "♦"),
  (520, "ς"),
  (531, "♠"),
  (541, "θ"),
  (549, "±÷√≈≠≤≥"),
  (552, "¯эє‗"),
  (556, "#$0123456789J_aceksvxy¢£¤¥§«¶»àáâãäåçèéêëýÿāăąćĉċčēĕėęěĳĴķĸś"),
  (556, "ŝşšŷƒǻșγλνЈаесухѐёѕўỳ–†‡₣₤€"),
  (558, "κ"),
  (567, "ЃГ"),
  (576, "µχ"),
  (581, "ч"),
  (582, "ΰυϋύ"),
  (583, "я≡"),
  (584, "+<=>^~¬×−⌐"),
  (594, "♥"),
  (600, "Σ℮"),
  (601, "Γ"),
  (604, "нпџ‼⌂⌠⌡■□○●◘◙"),
  (606, "δ"),
  (610, "βЌК"),
  (611, "?FLTZbdghnopqu¿ßðñòóôõöøùúûüþđĝğġģĥħĹĻĽĿŁńņňŋōŏőŢŤŦũūŭůűųŹŻŽ"),
  (611, "ǿȚΖΤήηοόТорђћѳﬁﬂ"),
  (612, "μ∆"),
  (615, "άαвийцьѝ"),
  (618, "б"),
  (619, "ρ"),
  (622, "ЎУ"),
  (625, "│"),
  (626, "З"),
  (635, "дл"),
  (644, "Ξ"),
  (656, "♣"),
  (667, "EPSVXYÈÉÊËÝÞĒĔĖĘĚŚŜŞŠŶŸȘΕΛΡΥΧΫЀЅЕРХỲ"),
  (669, "Ё"),
  (684, "σ"),
  (702, "Л"),
  (703, "Ч"),
  (708, "ŉ─┌┐└┘├┤┬┴┼═║╒╓╔╕╖╗╘╙╚╛╜╝╞╟╠╡╢╣╤╥╦╧╨╩╪╫╬▀▄█▌▐░▒"),
  (709, "ж"),
  (711, "ЄЭ"),
  (712, "Д"),
  (713, "∑∞"),
  (715, "φ"),
  (719, "ďΔЏБИЙПЬЯ"),
  (722, "&ABCDHKNRUÀÁÂÃÄÅÇÐÑÙÚÛÜĀĂĄĆĈĊČĎĐĤĦĶŃŅŇŔŖŘŨŪŬŮŰŲǺΆΑΒΗΚΝΠЍАВНС"),
  (722, "∩"),
  (723, "Ŋ"),
  (729, "ъ▓"),
  (730, "Ц"),
  (737, "©®"),
  (740, "м"),
  (750, "♀♂♫♬"),
  (753, "ψ"),
  (766, "π"),
  (768, "\u{2126}"),
  (778, "GOQwÒÓÔÕÖØĜĞĠĢŌŎŐŵǾΘΟОѲẁẃẅ"),
  (785, "Ĳ"),
  (802, "Ω"),
  (809, "Ψ"),
  (821, "Φ"),
  (823, "∏"),
  (825, "Ό"),
  (833, "MΜМш"),
  (834, "¼½¾⅛⅜⅝⅞"),
  (838, "Ώ"),
  (844, "щ"),
  (845, "ωώ"),
  (853, "Έ"),
  (854, "Фыю"),
  (870, "Ъ"),
  (875, "Ћф"),
  (885, "Ђ℅"),
  (889, "%mæǽ"),
  (904, "Ж"),
  (906, "Ήњ"),
  (917, "☼"),
  (927, "Ύ"),
  (944, "WœŴẀẂẄ"),
  (969, "љ"),
  (975, "@"),
  (979, "Ы∟"),
  (990, "▲►▼◄"),
  (1000, "ÆŒǼ—―…‰™←→↔▬"),
  (1005, "Ш"),
  (1019, "Щ"),
  (1021, "☺"),
  (1031, "Ю"),
  (1052, "☻"),
  (1062, "Њ"),
  (1094, "Љ₧"),
  (1115, "№"),
]

# A school gym that's used as a polling place. Lengths are in centimeters.
page 100 100
extent 2450 2450

label 1225,40 ⠑⠇⠍ ⠎⠉⠓⠕⠕⠇

room gym 0,150 1650,150 1650,1450 0,1450
room stage 1650,150 2150,150 2450,450 2450,1000 1650,1000
room office 1650,1000 2450,1000 2450,1450 1650,1450
room lobby 0,1450 1650,1450 1650,2200 0,2200
room toilets 1650,1450 2300,1450 2300,2200 1650,2200
room cupboard 2350,1450 2450,1450 2450,1600 2350,1600

door 750,2200 900,2200
door 300,1450 450,1450
door 1650,1750 1650,1870
door 1650,700 1650,850

route voting 810,2300 810,1900 360,1900 360,700 660,400 1250,400 1250,1050

symbol entrance 1000,2350
symbol desk 200,1750
symbol booth 800,550
symbol booth 1020,550
symbol ballot_box 1260,1220
symbol toilet 1975,2000

label 800,1000 ⠛⠽⠍
label 1250,1650 ⠇⠕⠃⠃⠽
label 2050,600 ⠎⠞⠁⠛⠑
label 1975,1600 ⠺⠉

legend room gym ⠛⠽⠍ ⠺⠓⠑⠗⠑ ⠽⠕⠥ ⠧⠕⠞⠑
legend room lobby ⠇⠕⠃⠃⠽
legend room toilets ⠞⠕⠊⠇⠑⠞⠎
legend room stage ⠎⠞⠁⠛⠑
legend room office ⠕⠋⠋⠊⠉⠑
legend route ⠺⠁⠽ ⠋⠗⠕⠍ ⠞⠓⠑ ⠑⠝⠞⠗⠁⠝⠉⠑ ⠞⠕ ⠞⠓⠑ ⠃⠁⠇⠇⠕⠞ ⠃⠕⠭
legend symbol entrance ⠑⠝⠞⠗⠁⠝⠉⠑
legend symbol desk ⠎⠊⠛⠝ ⠊⠝ ⠙⠑⠎⠅
legend symbol booth ⠧⠕⠞⠊⠝⠛ ⠃⠕⠕⠞⠓
legend symbol ballot_box ⠃⠁⠇⠇⠕⠞ ⠃⠕⠭
legend symbol toilet ⠞⠕⠊⠇⠑⠞
legend label ⠺⠉ ⠞⠕⠊⠇⠑⠞⠎

corner  # It shows a voter which way is up.

# A hall and its lobby. Lengths are in centimeters.
page 58 22
extent 1400 500

room lobby stipple 0,0 550,0 550,500 0,500
room hall columns 550,0 1400,0 1400,500 550,500
door 0,300 0,400
door 550,300 550,400

route voting 0,350 1050,350
symbol booth 1225,350
label 975,125 ⠧⠕⠞⠑

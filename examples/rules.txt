# Every category that's sold. No kind below buys crafts, so only cash can.
goods produce dairy bread honey crafts

kind match   no-change     1 2   buys produce
kind senior  no-change     5     buys produce honey
kind snap    no-change     1     buys produce dairy bread honey
kind health  gives-change  5 10  buys produce dairy

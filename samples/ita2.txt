# ITA2, the international teleprinter code, with the British choices for F, G and H.
# Each line has a row's holes (its byte, in binary), and what it means in letters and in figures.
00000 BLANK
00001 E 3
00010 LF
00011 A -
00100 SPACE
00101 S '
00110 I 8
00111 U 7
01000 CR
01001 D <WRU>
01010 R 4
01011 J <BELL>
01100 N ,
01101 F %
01110 C :
01111 K (
10000 T 5
10001 Z +
10010 L )
10011 W 2
10100 H £
10101 Y 6
10110 P 0
10111 Q 1
11000 O 9
11001 B ?
11010 G @
11011 FIGS
11100 M .
11101 X /
11110 V =
11111 LTRS

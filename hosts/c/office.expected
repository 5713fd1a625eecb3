640 people come to a tower of 13 floors in 45 minutes. Each car holds 13.

cars  mean wait  90% within  longest  left behind   enough?
   3    159.8 s    346.8 s  403.2 s          385   no
   4     35.2 s     80.6 s  135.5 s          195   no
   5     10.4 s     29.0 s   51.7 s           38   yes
   6      5.6 s     15.3 s   34.9 s           21   yes

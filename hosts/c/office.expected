640 people come to a tower of 13 floors in 45 minutes. Each car holds 13.

cars  mean wait  90% within  longest  left behind   enough?
   3    158.5 s    336.8 s  405.2 s          387   no
   4     35.2 s     80.6 s  135.5 s          195   no
   5     10.4 s     29.0 s   51.7 s           38   yes
   6      5.6 s     15.3 s   34.9 s           21   yes

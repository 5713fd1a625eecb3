640 people come to a tower of 13 floors in 45 minutes. Each car holds 13.

cars  mean wait  90% within  longest  left behind   enough?
   3    156.2 s    333.8 s  394.9 s          387   no
   4     35.8 s     81.1 s  135.5 s          181   no
   5     10.4 s     29.0 s   51.7 s           38   yes
   6      5.6 s     15.3 s   34.9 s           21   yes

640 people come to a tower of 13 floors in 45 minutes. Each car holds 13.

cars  mean wait  90% within  longest  left behind   enough?
   3    157.7 s    336.4 s  397.1 s          387   no
   4     35.8 s     81.1 s  135.5 s          181   no
   5     10.4 s     29.0 s   51.7 s           38   yes
   6      5.6 s     15.2 s   38.1 s           16   yes

640 people come to a tower of 13 floors in 45 minutes. Each car holds 13.

cars  landings     mean wait  90% within  longest  left behind   enough?  mean trip
   3  buttons        159.8 s    346.8 s  403.2 s          385   no         212.5 s
   3  lobby panel    107.2 s    223.1 s  323.8 s          267   no         148.6 s
   3  all panels      89.1 s    181.8 s  328.5 s          215   no         128.9 s
   4  buttons         35.2 s     80.6 s  135.5 s          195   no          84.4 s
   4  lobby panel     28.8 s     64.2 s  134.9 s            0   no          63.0 s
   4  all panels      24.0 s     52.5 s   97.2 s            0   no          57.0 s
   5  buttons         10.4 s     29.0 s   51.7 s           38   yes         54.8 s
   5  lobby panel     18.3 s     42.3 s   81.2 s            0   yes         46.9 s
   5  all panels      18.4 s     39.4 s  103.2 s            0   yes         46.7 s
   6  buttons          5.6 s     15.3 s   34.9 s           21   yes         47.2 s
   6  lobby panel     13.8 s     33.4 s   74.5 s            0   yes         39.8 s
   6  all panels      13.3 s     29.9 s   71.6 s            0   yes         38.8 s

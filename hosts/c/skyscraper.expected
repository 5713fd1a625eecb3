24000 trips with 16022 transfers: the mean wait was 25.1 s, and the longest 298.7 s.

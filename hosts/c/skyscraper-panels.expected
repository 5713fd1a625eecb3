24000 trips with 16022 transfers: the mean wait was 44.9 s, and the longest 341.1 s.

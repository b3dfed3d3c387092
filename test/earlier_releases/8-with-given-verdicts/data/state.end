
1938746468 27210 47 2 6337

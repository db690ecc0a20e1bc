Frames waiting before and after each change
time     shot       change               old      new
0:30:00  fort_010   revise               0 -> 48  19 -> 48
3:00:00  river_020  extend to 1001-1072  0 -> 72  0 -> 12
5:30:00  tiger_030  trim to 1001-1036    0 -> 0   0 -> 0
7:20:00  diya_050   revise               0 -> 16  0 -> 16

Shots
shot       current       old waste  new waste  old                                  new
fort_010   v2 1001-1048         56         29  finished, 32 from the WRONG VERSION  finished
river_020  v1 1001-1072         60          3  finished                             finished
tiger_030  v1 1001-1036         18          7  unfinished, 4 lacking                finished
crowd_040  v1 1001-1032         15          8  unfinished, 8 lacking                unfinished, 1 lacking (bad: 1013)
diya_050   v2 1001-1016         16         16  finished, 16 from the WRONG VERSION  unfinished, 16 lacking

Renders
                                old  new
made                            309  250
kept                            144  187
wasted                          165   63
  revised after it arrived       16    5
  revised before it arrived      48   40
  overwritten by a late result    8    0
  trimmed off                     0    3
  already rendered               60    0
  in a failed batch              33   12
  lost with a worker              0    3

Only the old queue calls finished: diya_050
Only the new tracker calls finished: tiger_030

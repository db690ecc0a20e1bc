# One night on the film "Monsoon Fort". Times are since the night began.

# Each worker takes this many seconds for a frame. Thar is an old machine.
0:00 join thar 1200
0:00 join kaveri 180
0:00 join narmada 180
0:00 join godavari 240

0:00 submit fort_010 1001-1048
0:00 submit river_020 1001-1060
0:00 submit tiger_030 1001-1040 bad 1038  # This frame crashes the renderer.
0:00 submit crowd_040 1001-1032 bad 1013

0:30 revise fort_010                      # Thar is still rendering the first revision.
2:10 leave godavari
2:45 leave thar
3:00 extend river_020 1001-1072
5:30 trim tiger_030 1001-1036             # The cut loses the bad frame.

7:00 submit diya_050 1001-1016
7:20 revise diya_050                      # There's no time left to render this.
7:30 end

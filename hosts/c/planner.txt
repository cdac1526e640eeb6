     top   bottom  sacks  added  slurry  pipe in pipe out  water  top up  zones
      ft       ft                   bbl       ft       ft    bbl     bbl
 1355.00  1730.00    209 in all, set in stages                            gas, oil
 1555.31  1730.00     68      0   13.93  1532.05  1538.08   8.86    0.00    stage 1
 1425.00  1555.31     62      0   12.70  1419.11  1420.31   8.21    0.00    stage 2
 1355.00  1425.00     79      0   16.18  1336.05  1338.19   7.73    0.00    stage 3
  830.00  1070.00  REFUSED                                                brine
                   the hole is unmeasured from 850.00 to 1000.00 ft
  540.00   660.00     52      0   10.65   521.38   525.39   3.01    0.00  casing shoe
    0.00    60.00     30      5    6.14     0.00     0.00   0.00    1.64  surface

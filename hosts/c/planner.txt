     top   bottom  sacks  slurry  pipe in pipe out  water  top up  zones
      ft       ft            bbl       ft       ft    bbl     bbl
 1355.00  1730.00    209   42.81  1296.37  1309.00   7.50    0.00  gas, oil
  830.00  1070.00  REFUSED                                         brine
                   the hole is unmeasured from 850.00 to 1000.00 ft
  540.00   660.00     52   10.65   521.38   525.39   3.01    0.00  casing shoe
    0.00    60.00     25    5.12     0.00     0.00   0.00    0.62  surface

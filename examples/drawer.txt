# value  tolerance  drift   rating  count
100      5%         250ppm  1W      x4
220      5%         250ppm  1/4W    x10
470      1%         100ppm  1/4W    x6
1k       1%         100ppm  1/4W    x20
2k2      1%         100ppm  1/4W    x3
3k3      5%         250ppm  1/4W    x8
4k7      1%         100ppm  1/4W    x12
10k      1%         100ppm  1/4W    x25
10k      0.1%       25ppm   1/8W    x1     # the last one
22k      5%         250ppm  1/4W    x7
100k     1%         100ppm  1/4W    x15

region 4096
# name  offset  size
boot    0       256
config  256     256
faults  512     512
trips   1024    1536
gps     2688    1408

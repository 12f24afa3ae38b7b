region 4096
# name  offset  size
boot    0       256
trips   256     1536
faults  1792    512
config  2304    256
gps     2560    1408

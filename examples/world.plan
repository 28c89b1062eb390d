buckets 1000

cluster us-east   cap 45%
cluster us-west   cap 300 buckets
cluster eu-west
cluster trial
cluster overflow  cap 30%

split world
  60% fallback americas
    split us
      2 us-east
      1 us-west
    overflow
  39.5% eu-west
  sliver 0.5% trial

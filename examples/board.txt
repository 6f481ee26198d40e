# name  options
PULLUP  --ohms 10k --within 10%
REF     --ohms 10k --within 0.5%
FB      --ratio 3.3/5 --total 10k..100k --load 5V

name   Harbour Gate
about  Three lanes, and few places to change. Plan your way out early.
drive  left
lanes  3

road 6 Ring Road
  arrows  1 | 2 | 3 4
  solid   1
  exit    may | may | no
road 9 Ferry Port
  arrows  1 2 | 3 4
  solid   2
  exit    must | no | no
road 12 City Centre
  arrows  1 | 1 2 | 3 4
  solid   1
  exit    may | may | no
road 3 Dock Road
  arrows  1 | 2 3 4
  solid   2

lines 7 to 9 solid
lines 11 to 12 solid
lines 2 to 4 solid | broken

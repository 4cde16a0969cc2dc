name   Five Ways
about  One road only leads in, so it isn't an exit. Another has a stop line.
drive  left
lanes  2

road 6 Canal Street
  arrows    1 2 | 3 4
  solid     1
road 8 Depot Lane
  priority  stop
  exit      none
road 10 Abbey Road
  arrows    1 | 2 3 4
  solid     1
road 1 Park Drive
  arrows    none
road 3 Fleet Road
  arrows    1 2 | 3 4
  solid     1

lines 11 to 1 solid

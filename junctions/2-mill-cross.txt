name   Mill Cross
about  Two lanes. Read the arrows, and choose before the line turns solid.
drive  left
lanes  2

road 6 Station Road
  arrows  1 2 | 3 4
  solid   2
road 9 Mill Lane
  arrows  1 | 2 3 4
  solid   2
  exit    may | may
road 12 High Street
  arrows  1 2 | 3 4
  solid   2
road 3 Weir Road
  arrows  1 2 | 2 3 4
  solid   2

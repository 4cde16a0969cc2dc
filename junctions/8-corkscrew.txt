name   Corkscrew
about  Three lanes, which wind outward at every exit as a new one opens by the island.
drive  left
lanes  3

road 6 South
  arrows  1 | 2 | 3 4
  exit    must | may | no
  spiral
road 9 West
  arrows  1 | 2 | 3 4
  exit    must | may | no
  spiral
road 12 North
  arrows  1 | 2 | 3 4
  exit    must | may | no
  spiral
road 3 East
  arrows  1 | 2 | 3 4
  exit    must | may | no
  spiral

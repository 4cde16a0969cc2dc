name   Polder Turbo
about  The lines are mostly solid, and the outer lane has to leave at the main road.
drive  right
lanes  2

road 6 Zuidweg
  arrows  2 3 4 | 1 2
  solid   2
  exit    may | must
road 3 Dijkstraat
  arrows  2 3 4 | 1
  solid   2
road 12 Noordweg
  arrows  2 3 4 | 1 2
  solid   2
  exit    may | must
road 9 Molenpad
  arrows  2 3 4 | 1
  solid   2

lines 5 to 12 solid
lines 11 to 6 solid

name   Dike Turbo
about  The lanes spiral outward, and the line is solid. Choose yours before you join.
drive  right
lanes  2

road 6 Zuid
  arrows  2 3 4 | 1 2
  exit    may | must
  spiral
road 3 Oost
  arrows  2 3 | 1
road 12 Noord
  arrows  2 3 4 | 1 2
  exit    may | must
  spiral
road 9 West
  arrows  2 3 | 1

lines 6 to 6 solid

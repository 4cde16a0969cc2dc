name   Place du Marché
about  On the boulevard, cars coming in go first, and the ring gives way.
drive  right
lanes  2

road 6 Bd du Sud
  arrows    3 4 5 | 1 2 3
  priority  entering
  exit      may | may
road 4 Rue Basse
road 2 Rue des Arts
  priority  stop
road 12 Bd du Nord
  arrows    2 3 4 5 | 1 2
  priority  entering
  exit      may | may
road 9 Quai Vert

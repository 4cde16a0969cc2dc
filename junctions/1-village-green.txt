name   Village Green
about  One lane and four roads. Find a gap, and count your exits.
drive  left
lanes  1

road 6 Church Street
road 9 Pond Lane
road 12 Forge Road
road 3 Orchard Way

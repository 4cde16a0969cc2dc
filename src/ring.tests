fn spots_of(hour: Hour) -> (Spot, Spot, Spot) {
  (exit_spot(hour), middle_spot(hour), entry_spot(hour))
}

test spots_of {
  0  => (23, 0, 1)
  6  => (11, 12, 13)
  11 => (21, 22, 23)
}

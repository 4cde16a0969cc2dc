import ./drive { Drive }
import ./samples { invented }

// The proof that a lost exit has a cause starts from this.
test "she's offered every exit that the arrows show, and none that starts out of reach" (
  seed: u32,
) {
  var setup = Setup.new([invented(seed)])
  if seed % 2 == 0 { setup.swap_side() }
  junction = copy setup.junction()
  for _ in junction.entries() {
    var offered = Set<Int>()
    for _ in junction.exits_from(setup.entry) {
      expect Drive.new(junction, setup.entry, setup.exit, :empty, 0).outlook() is :this_lap
      offered.add(junction.exit_number(setup.entry, setup.exit) else panic("it isn't an exit"))
      setup.next_exit()
    }

    expect junction.road(setup.entry).arrows.join([]).all(number => offered.has(number))
    setup.next_entry()
  }
}

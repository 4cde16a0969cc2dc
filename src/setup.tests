import ./drive { Drive }
import ./samples { invented }

// The proof that a lost exit has a cause starts from this.
test "she's offered every exit that the arrows show, and none that starts out of reach" (
  seed: u32,
) {
  var setup = Setup.new([invented(seed)])
  if seed % 2 == 0 { setup.swap_side() }
  junction = copy setup.junction()
  for _ in junction.entries() {
    entry = setup.choices.entry
    var offered = Set<Int>()
    for _ in junction.exits_from(entry) {
      exit = setup.choices.exit
      expect Drive.new(junction, entry, exit, :empty, 0).outlook() is :this_lap
      offered.add(junction.exit_number(entry, exit) else panic("it isn't an exit"))
      setup.next_exit()
    }

    expect junction.road(entry).arrows.join([]).all(number => offered.has(number))
    setup.next_entry()
  }
}

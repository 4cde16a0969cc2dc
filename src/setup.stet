// What's chosen before a drive: the junction, the way in, the exit to take and the traffic.
import ./junction { Hour, Junction, Side }
import ./route
import ./scene { Traffic }
import ./trip { Trip }

// `selected` is the junction's position in the list.
pub data Choices { selected: Size = 0, entry: Hour, exit: Hour, traffic: Traffic = :light }

// The side of the road isn't among the choices, since each junction keeps its own.
pub type Setup { pub readonly junctions: List<Junction>, pub readonly choices: Choices }

pub fn Setup.new(take junctions: List<Junction>) -> Setup {
  require not junctions.is_empty()

  var setup = Setup { junctions, choices: Choices { entry: 0, exit: 0 } }
  setup.select(0)
  setup
}

pub fn Setup.junction(self) -> read Junction { @junctions[@choices.selected] }

// Starts from the road at 6 o'clock, if that leads in.
pub fn Setup.select(edit self, index: Size) {
  @choices.selected = index
  entries = @junction().entries()
  @enter_from(if entries.has(6) { 6 } else { entries[0] })
}

pub fn Setup.next_entry(edit self) {
  @enter_from(next_after(@junction().entries(), @choices.entry))
}

pub fn Setup.next_exit(edit self) { @choices.exit = next_after(@exits(), @choices.exit) }

pub fn Setup.next_traffic(edit self) {
  @choices.traffic = Traffic.all[(Int(@choices.traffic) + 1) % Traffic.all.size]
}

// Turns the junction into its mirror image, for driving on the other side.
pub fn Setup.swap_side(edit self) {
  @junctions[@choices.selected].side = @junction().side.opposite()
}

// Any other junction keeps the side that she gave it.
pub fn Setup.restore(edit self, choices: Choices, side: Side) {
  claim @choices == choices and @junction().side == side

  @choices = choices
  @junctions[@choices.selected].side = side
}

// She's only asked for an exit that she can take on her first lap.
fn Setup.exits(self) -> List<Hour> {
  start = Trip.start(@choices.entry, 0)
  @junction()
    .exits_from(@choices.entry)
    .filter(exit => route.earliest_lap(@junction(), start, exit) == 0)
}

// An exit past halfway is suggested, since it asks the most of a learner.
fn Setup.enter_from(edit self, entry: Hour) {
  @choices.entry = entry
  exits = @exits()
  @choices.exit = exits[exits.size / 2]
}

fn next_after(hours: [Hour], current: Hour) -> Hour {
  index = hours.find(current) else panic("the current choice is one of the choices")
  hours[(index + 1) % hours.size]
}

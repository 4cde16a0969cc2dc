// What's chosen before a drive: the junction, the way in, the exit to take and the traffic.
import ./junction { Hour, Junction, Side }
import ./route
import ./scene { Traffic }
import ./trip { Trip }

pub type Setup {
  pub readonly junctions: List<Junction>,
  pub readonly selected: Size = 0,
  pub readonly entry: Hour,
  pub readonly exit: Hour,
  pub readonly traffic: Traffic = :light,
}

// All that the first screen shows as chosen.
pub type Choices { selected: Size, side: Side, entry: Hour, exit: Hour, traffic: Traffic }

pub fn Setup.new(take junctions: List<Junction>) -> Setup {
  require not junctions.is_empty()

  var setup = Setup { junctions, entry: 0, exit: 0 }
  setup.select(0)
  setup
}

pub fn Setup.junction(self) -> read Junction { @junctions[@selected] }

// Starts from the road at 6 o'clock, if that leads in.
pub fn Setup.select(edit self, index: Size) {
  @selected = index
  entries = @junction().entries()
  @enter_from(if entries.has(6) { 6 } else { entries[0] })
}

pub fn Setup.next_entry(edit self) { @enter_from(next_after(@junction().entries(), @entry)) }

pub fn Setup.next_exit(edit self) { @exit = next_after(@exits(), @exit) }

pub fn Setup.next_traffic(edit self) {
  @traffic = Traffic.all[(Int(@traffic) + 1) % Traffic.all.size]
}

// Turns the junction into its mirror image, for driving on the other side.
pub fn Setup.swap_side(edit self) { @junctions[@selected].side = @junction().side.opposite() }

pub fn Setup.choices(self) -> Choices {
  Choices {
    selected: @selected,
    side: @junction().side,
    entry: @entry,
    exit: @exit,
    traffic: @traffic,
  }
}

// Any other junction keeps the side that she gave it.
pub fn Setup.restore(edit self, choices: Choices) {
  claim @choices() == choices

  @selected = choices.selected
  @junctions[@selected].side = choices.side
  @entry = choices.entry
  @exit = choices.exit
  @traffic = choices.traffic
}

// She's only asked for an exit that she can take on her first lap.
fn Setup.exits(self) -> List<Hour> {
  start = Trip.start(@entry, 0)
  @junction().exits_from(@entry).filter(exit => route.earliest_lap(@junction(), start, exit) == 0)
}

// An exit past halfway is suggested, since it asks the most of a learner.
fn Setup.enter_from(edit self, entry: Hour) {
  @entry = entry
  exits = @exits()
  @exit = exits[exits.size / 2]
}

fn next_after(hours: [Hour], current: Hour) -> Hour {
  index = hours.find(current) else panic("the current choice is one of the choices")
  hours[(index + 1) % hours.size]
}

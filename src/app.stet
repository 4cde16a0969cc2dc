// The state of the interface. It knows nothing about the terminal.
import ./description
import ./junction { Hour, Junction }

pub data App { junction: Junction, entry: Hour }

const village_green = """
  name Village Green
  drive left
  lanes 1
  road 12 Church Street
  road 4 Pond Lane
  road 8 Forge Road
  """

pub fn App.new() -> App {
  junction = description.parse(village_green) catch _ { panic("the example has a mistake") }
  App { junction, entry: 0 }
}

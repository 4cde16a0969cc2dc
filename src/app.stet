// The state of the interface. It knows nothing about the terminal.
import ./junction { Hour, Junction, Road, max_lanes }

pub data App { junction: Junction, entry: Hour }

pub fn App.new() -> App {
  var roads: [Road?; 12] = [none; 12]
  for (hour, name) in [(0, "Church Street"), (4, "Pond Lane"), (8, "Forge Road")] {
    roads[hour] = Road { name, arrows: [[1, 2, 3]] }
  }

  solid = [[false; max_lanes]; 12]
  App {
    junction: Junction { name: "Village Green", side: :left, lanes: 1, roads, solid },
    entry: 0,
  }
}

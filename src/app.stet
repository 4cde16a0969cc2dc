// The state of the interface. It knows nothing about the terminal.
import ./junction { Junction }
import ./setup { Setup }

pub data App { setup: Setup }

pub fn App.new(take junctions: List<Junction>) -> App { App { setup: Setup.new(junctions) } }

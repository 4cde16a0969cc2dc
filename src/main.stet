// roundabout
//
// Once More Around: practice at roundabouts, one car length at a time.
import cli
import io
import screen_io { ScreenIo }
import system
import terminal
import extra/term_ui as ui
import ./app { App }
import ./description
import ./examples
import ./junction { Junction }
import ./view

// Practice at roundabouts, one car length at a time.
data Options {
  files: List<cli.File>,  // junctions that an instructor has described, in place of the examples
  seed: u32?,             // repeat the same traffic each time
}

Options is cli.Cli { files as "FILE" }

type Failure { message: LogLine }

// How long the program has to finish after a signal such as SIGTERM.
const time_to_stop = 5s

// No key needs Alt, so Esc and a quick second key count as two.
const screen_options = ui.Options { uses_mouse: false, uses_alt: false }

fn load(file: cli.File) -> Junction {
  text = io.read_text(file.path()) catch e { fail Failure { message: "{e}" } }
  description.parse(text) catch mistake {
    message = system.unquoted_line(mistake.message)
    line = mistake.line else fail Failure { message: "{file}: {message}" }
    fail Failure { message: "{file}, line {line}: {message}" }
  }
}

// Takes over the terminal, runs the view until it ends, and then puts the terminal back.
fn run_on_screen(edit app: App) -> ui.Ending {
  (ending, received) = terminal.full_screen(time_to_stop, screen => with ScreenIo = screen.io() {
    ui.run(edit app, screen_options, (edit draft, edit provider) => with ui.View = edit provider {
      view.show(edit draft)
    })
  })

  // If a signal stopped the program, it exits by that signal once main has returned.
  if received is some(signal) { Signals.exit_with_signal(signal) }
  ending
}

fn main() -> u8 {
  options = cli.read<Options>("roundabout") catch e { return cli.report(e) }
  described = options.files.map(file => load(file)) catch failure {
    return io.report(1, "roundabout: {failure.message}")
  }

  seed = options.seed else u32(Random.below(1 << 32))
  var app = App.new(if described.is_empty() { examples.all() } else { described }, seed)
  ending = run_on_screen(edit app) catch e {
    return io.report(1, "roundabout: can't use the terminal: {e}")
  }

  match ending {
    :quit => 0
    :interrupted => 130  // as a shell reports Ctrl-C
  }
}

// These tests run the real main on a fake terminal. Time is simulated, so waiting takes no time.
import sockets { FakeSignals }
import system { FakeDisk, FakeEnv, FakeLog, FakeStdin, FakeStdout }
import unix { FakeTerminal }

with Env = FakeEnv.new(),
  Fs, Disk = FakeDisk.new(),
  Log = FakeLog.new(),
  Signals = FakeSignals.new(),
  Stdin = FakeStdin { input: [], stays_open: true },
  Stdout, Console = FakeStdout.new(),
  Terminal = FakeTerminal.new()

test "q quits, and the terminal is put back" {
  // If the q were lost, the program would rightly keep running.
  run_as_written()
  Stdin.after(2s, "q")
  expect main() == 0 and Terminal.mode is :normal
  expect Stdout.out.contains("Village Green")
}

test "quitting in the middle of a drive is a success" {
  run_as_written()
  Stdin.after(1s, "\x1b[Btt\r\x1b[A?qq")
  expect main() == 0
}

test "Ctrl-C isn't a success" {
  run_as_written()
  Stdin.after(1s, "\x03")
  expect main() == 130
}

test "the terminal is put back after SIGTERM" {
  run_as_written()  // If the signal were lost, the program would rightly keep running.
  Signals.after(1s, :term)
  _ = main()
  expect Terminal.mode is :normal and Signals.exit_signal == :term
}

test "it says so if there's no terminal" {
  Terminal.attached = false
  expect main() == 1 and Log.lines.any(line => line.contains("can't use the terminal"))
}

const described = "name Test Circus\ndrive right\nlanes 1\nroad 6 South\nroad 12 North\n"

test "an instructor's junction takes the place of the examples" {
  run_as_written()
  Env.arguments = ["circus.txt"]
  Fs.files["circus.txt"] = copy described.bytes
  Stdin.after(1s, "q")
  expect main() == 0
  expect Stdout.out.contains("Test Circus") and not Stdout.out.contains("Village Green")
}

test "a mistake in a description is reported with its line, before the screen is taken over" {
  Env.arguments = ["circus.txt"]
  Fs.files["circus.txt"] = concat([described, "priority buses"])
  expect main() == 1 and Stdout.out.is_empty()
  expect Log.lines
    == ["roundabout: circus.txt, line 6: the priority is `ring`, `stop` or `entering`"]
}

const mill_cross: [u8] = embed "../junctions/2-mill-cross.txt"
const corkscrew: [u8] = embed "../junctions/8-corkscrew.txt"

test "several junctions are listed in the order that they were given" {
  run_as_written()
  Env.arguments = ["corkscrew.txt", "mill-cross.txt"]
  Fs.files["corkscrew.txt"] = copy corkscrew
  Fs.files["mill-cross.txt"] = copy mill_cross
  Stdin.after(1s, "q")
  expect main() == 0

  (before, some(after)) = Stdout.out.cut_bytes("Corkscrew") else panic("Corkscrew isn't listed")
  expect not before.contains("Mill Cross") and after.contains("Mill Cross")
  expect examples.all().count(example => Stdout.out.contains(example.name)) == 2
}

test "a mistake in a later file is reported too, and no screen opens" {
  Env.arguments = ["mill-cross.txt", "one.txt"]
  Fs.files["mill-cross.txt"] = copy mill_cross
  Fs.files["one.txt"] =
    concat(["name One\ndrive left\nlanes 1\nroad 6 South\nroad 12 North\nlines 6 to 12 solid\n"])
  expect main() == 1 and Stdout.out.is_empty()
  expect Log.lines
    == ["roundabout: one.txt, line 6: a ring with one lane has no lines between lanes"]
}

test "a missing file is reported" {
  Env.arguments = ["circus.txt"]
  expect main() == 1 and Log.lines.any(line => line.contains("no such file"))
}

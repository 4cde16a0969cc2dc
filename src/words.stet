// The sentences that the screens show.
import ./junction { Hour, Junction }

// Names an exit as a driver from `entry` counts it, as in "exit 3, Weir Road".
pub fn exit_name(junction: Junction, entry: Hour, exit: Hour) -> Text {
  number = junction.exit_number(entry, exit) else panic("this road leads out")
  "exit {number}, {junction.road(exit).name}"
}

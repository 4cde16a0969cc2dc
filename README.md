# Once More Around

Take a learner's car through a roundabout one length at a time, with as long as you need to think.
Other cars take their turn after each of yours. If your exit goes out of reach, the program says so,
and its review replays the choice that caused it and lets you try again from there.

## Running it
Build it with `stet build`. It needs a UTF-8 terminal of at least 80 by 24, and larger is better.

    tmp/main                                # choose among six invented junctions
    tmp/main junctions/2-mill-cross.txt     # or load one or more descriptions
    tmp/main --seed 7                       # the same traffic each time

The first screen chooses the junction, the entry, the exit, the side of the road and the traffic.

| Key | While driving |
|-|-|
| ↑ | Go forward one length |
| ↓ or Space | Wait a turn |
| ← → | Go forward and change lanes, to the driver's left or right |
| a, d | Signal left or right. The same key cancels it |
| e | Take the exit that you're at. From the outer lane, steering toward it does too |
| r | Review. There ↑ ↓ choose a topic, ← → step, Space replays and t tries again |
| ?, Esc, q | The legend and the rules, back, and quit |

## Describing a junction
Roads go on a clock face seen from above, and lanes are listed from the driver's left to right, with
`|` between them. A line that starts with `#` is a comment. junctions/ has more examples.

    name   Test Centre
    about  The one by the test centre.
    drive  left
    lanes  2

    road 6 Station Road
      arrows    1 2 | 3 4
      solid     2
    road 9 Mill Lane
      priority  stop
    road 12 High Street
      exit      may | may
    road 3 Weir Road

    lines 1 to 3 solid

| Setting | Meaning | If it's left out |
|-|-|-|
| `name`, `drive`, `lanes` | `left` or `right`, and 1 to 4 lanes on the ring | They're required |
| `about` | A sentence for the first screen | None |
| `road HOUR NAME` | Two to six roads, on whole hours and at least two hours apart | |
| `arrows` | Each approach lane's exits, counted from this road, or `any`. `arrows none` is a road that only leads out | One lane, for any exit |
| `solid` | How many lengths before the ring the approach's lines are solid | 0 |
| `priority` | Who goes first: `ring`, `entering`, or `stop` for the ring with a stop line | `ring` |
| `exit` | For each ring lane, whether it `must` leave here, `may`, or may not (`no`). `exit none` is a road that only leads in | Only the outer lane may |
| `lines HOUR to HOUR` | The ring's lines, going the way that traffic does: `solid` or `broken`, once for all of them or once for each. The same hour twice is the whole ring | Broken |

A mistake is reported with its line, and so is an arrow that the markings give no way to follow.
Traffic lights, crossings, slip lanes that bypass the ring and spiral lanes can't be described.

## What's proved
These hold for every junction, once it has been read.
- An exit's number is the count of ways out from the entry up to it, and the ring meets each exit in that order.
- A drive counts the exit as in reach on this lap exactly when some list of moves that break no marking leaves by it.
- Every move that loses the exit for the current lap is recorded and listed in the review. A move that's listed had a way before it and none after it.
- Waiting is never a fault. Nor is carrying on around, on any lap, except for failing to give way where entering traffic goes first. No move gains a fault by being made a lap later.
- A move has a fault exactly when it breaks a marking, runs a stop line or fails to give way. The student's signal makes no difference to that.
- Changing only the student's exit changes neither the traffic nor her faults, at the start or after any move.
- Two cars are never in the same place.

## What's only tested
- What counts as breaking a marking or failing to give way, which the proofs above take as given.
- Reading descriptions, the picture, the keys and all that the screens say, including the running count of exits passed, and where a replay starts and stops.
- Whether an exit that's lost can be reached on a later lap, against a search of twelve laps.
- That nothing moves between keys, that other drivers keep the rules and react to signals, and that traffic never locks up, in generated junctions.

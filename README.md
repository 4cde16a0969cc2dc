# Once More Around

Take a learner's car through a roundabout one length at a time, with as long as you need to think.
Other cars take their turn after each of yours. If your exit goes out of reach, the program says so,
and its review replays the choice that caused it and lets you try again from there.

## Running it
Build it with `stet build`. It needs a UTF-8 terminal of at least 80 by 24, and larger is better.

    tmp/main                                # choose among eight invented junctions
    tmp/main junctions/2-mill-cross.txt     # or load one or more descriptions
    tmp/main --seed 7                       # the same traffic each time

The first screen chooses the junction, the entry, the exit, the side of the road and the traffic.
Your drive is kept, finished or not, until you start another or quit. From the first screen, b takes
you back to it just as you left it, and puts those choices back to that drive's.

| Key | While driving |
|-|-|
| ↑ | Go forward one length |
| ↓ or Space | Wait a turn |
| ← → | Go forward and change lanes, to the driver's left or right |
| a, d | Signal left or right. The same key cancels it |
| e | Take the exit that you're at. From the outer lane, steering toward it does too |
| r | Review. There ↑ ↓ choose a topic, ← → step, Space replays and t tries again |
| ? | The legend, the rules and spirals. ← → turn its pages |
| Esc, q | Back to the first screen, which keeps your drive, and quit |

A signal toward the kerb switches itself off when you drive past your exit in a lane that may or must
leave there, and the sidebar says so. It does the same at any other exit, since your car doesn't know
which is yours. That isn't a fault, and you can signal again at once.

You judge the gaps. But if you've stood on your approach for 20 turns in a row without one, at the
line or in a queue, other drivers hold back until there is one. A chance to go ahead comes
within 50 turns, and so does another if you let it go. That limit is only for going ahead on your
approach. Beside a queue that doesn't move, a gap to change lanes may not come for hundreds of
turns, and you can drive on instead.

On a ring of two or more lanes, the sidebar says which exits your lane leads to on this lap, and
where it has to leave. In the review, a `!` follows each car that you should have given way to.

## Describing a junction
Roads go on a clock face seen from above, and lanes are listed from the driver's left to right, with
`|` between them. A line that starts with `#` is a comment. junctions/ has more examples.

    name   Test Centre
    about  The one by the test centre.
    drive  left
    lanes  2

    road 6 Station Road
      arrows    1 2 | 3 4
      solid     2
    road 9 Mill Lane
      priority  stop
    road 12 High Street
      exit      may | may
    road 3 Weir Road

    lines 1 to 3 solid

| Setting | Meaning | If it's left out |
|-|-|-|
| `name`, `drive`, `lanes` | `left` or `right`, and 1 to 4 lanes on the ring | They're required |
| `about` | A sentence for the first screen | None |
| `road HOUR NAME` | Two to six roads, on whole hours and at least two hours apart | |
| `arrows` | Each approach lane's exits, counted from this road, or `any`. `arrows none` is a road that only leads out | One lane, for any exit |
| `solid` | How many lengths before the ring the approach's lines are solid | 0 |
| `priority` | Who goes first: `ring`, `entering`, or `stop` for the ring with a stop line | `ring` |
| `exit` | For each ring lane, whether it `must` leave here, `may`, or may not (`no`). `exit none` is a road that only leads in | Only the outer lane may |
| `spiral` | Alone on its line. The lanes that carry on past this road's exit take the place of those that `must` leave | The lanes are circles |
| `lines HOUR to HOUR` | The ring's lines, going the way that traffic does: `solid` or `broken`, once for all of them or once for each. The same hour twice is the whole ring | Broken |

A mistake is reported with its line, and so is an arrow that the markings give no way to follow.
Traffic lights, crossings and slip lanes that bypass the ring can't be described.

### Spirals
On a spiral or turbo roundabout, the lanes wind outward, and the one that you choose carries you to
your exit. Dike Turbo and Corkscrew are examples. Write `spiral` under a road where at least one lane
must leave:

    road 6 South
      arrows  1 | 2 | 3 4
      exit    must | may | no
      spiral

- If N lanes must leave, a car that goes ahead from the exit in any other lane arrives in the middle of the road's mouth, N lanes nearer the kerb. Here the middle lane becomes the left one, and the right lane becomes the middle one.
- The N places by the island there are hatched. New lanes open from them one length later, level with the entry.
- Following a spiral is keeping to your lane. It crosses no line, and needs no gap.
- Steering at the exit takes you wherever the next lane on that side goes, across the line between the two.
- `lines` lists the lanes as they lie before the spiral up to that road's hour, and as they lie after it from that hour on. So `lines 5 to 6` has the lines that wind, and `lines 6 to 7` has the one beside the new lane.
- Giving way follows the lanes: a car counts if its lane is about to become one that you join, cross or move into.

## What's proved
These hold for every junction, with or without spirals, once it has been read. "She" is the student.

The proofs are about what the program works out, and not what it shows or which key does what. They
say nothing of a step that crashes. They also take these as given, so they're only tested:
- where steering or leaving takes a car, and which lanes have to leave
- which marking a move breaks, and when she has to stop at a stop line
- exactly which cars she has to give way to
- that she's judged against every car, and that drivers see each car's true place and signal

**Counting exits**
- An exit's number is the count of ways out from the entry up to it, and the ring meets each exit in that order.
- The count of exits passed goes up by one as she drives past each, starts again with each lap, and doesn't change otherwise. The exit that she's at is always the next in that count.

**What's in reach**
- Her exit counts as in reach on this lap exactly when she could take it on this lap without breaking a marking. It counts as out of reach from this lane exactly when she couldn't on any lap.
- A move is *blamed* for a miss exactly when it loses her next chance at her exit, on this lap or a later one. Taking her exit is never blamed.
- If her exit was in reach at the start and no move is blamed, it's still in reach, or she has taken it.

**Where a lane leads**
- The exits that are listed for her lane are exactly those that she could take on this lap by only going ahead and then leaving, without breaking a marking.
- Her lane is said to have to leave at an exit exactly when going ahead would take her off there on this lap.
- Going ahead in a lane that carries on breaks no marking, and keeps her in that lane. Past a spiral's exit, that's one lane nearer the kerb for each lane that must leave.
- No move from one of the junction's lanes takes a car onto the island, or onto a place that counts as hatched.
- Two cars that keep their lanes side by side on the ring never meet, and neither has to give way to the other.

**The review**
- It lists exactly the blamed moves and the faults, and opens on a blamed move if there is one.
- Left to run, a replay stops just before the move that it's about. For a blamed move, there was a way at that moment and none after it.
- The way that it shows breaks no marking, and leaves by her exit on the lap that was lost. The move that it suggests starts such a way, and isn't the one she made. Both ignore traffic, so she may have to wait for a gap.
- A move that's marked for not giving way has at least one car to pick out, and any other move has none. They're exactly the cars that would each have had her marked for it. That the review puts its `!` on them, on that move, is only tested.
- Trying again restores exactly the moment shown, with its signal and the traffic to come, and keeps just the turns before it.

**Moves and faults**
- A move takes her car where she asked, or leaves it in place if another car is there, or is level with the entry in a lane that she'd cross to join. It adds one turn to the record and alters no other.
- A refused move changes nothing in the drive. Signalling takes no turn, and moves nobody. Nothing changes a drive's junction or her exit.
- A move has a fault exactly when it breaks a marking, runs a stop line or fails to give way. Her signal makes no difference to that.
- Waiting is never a fault. Nor is keeping to a lane that carries on around, on any lap, except for failing to give way where entering traffic goes first. A move on the ring that has no fault has none a lap later either.
- If two cars are side by side, on a road, on the ring or where they join, and their paths would cross or meet, one has to give way. If both make for a free place between them, that's whichever moves second. This leaves out a move that breaks a marking, and a car that signals to leave at an exit and then stays on the ring, as other drivers do if their way out is blocked.
- Two cars that keep their lanes never each have to give way to the other.

**Her signal**
- A turn switches her signal off exactly when it's toward the kerb and she goes on around from an exit that the ring's arrows let her lane take. No other turn changes it.
- When a move takes her past her exit from a lane that could take it, she isn't left signalling toward the kerb.
- Other drivers take their turn only after she has moved and any signal has switched itself off. That they see the signal that the sidebar shows is only tested.
- "Your signal has switched itself off." is due exactly from a turn that switches it off until her next turn or signal.

**Keeping her drive**
- Once she has started a drive, she always has one. Going to the first screen and coming back change nothing in it. That the keys in between don't either, and that its choices come back, is only tested.

**Other drivers**
- Changing only her exit changes neither the traffic nor her faults, through any series of moves, signals and tries from the review.
- A driver only chooses a move that has no fault, given the cars that they're shown.
- In a junction with a spiral, a driver doesn't change lanes while their own leads to the exit that they're making for. Which exit that is, and how they signal, are only tested.
- No driver is asked to make her a gap until she has stood on her approach for 20 turns in a row. That she then gets one is only tested.
- Two cars are never in the same place.
- Nobody joins the ring through a car that stays where it is for that turn, hers or a driver's.

## What's only tested
- Reading a description, where each move leads, which marking it breaks, stop lines, and exactly which cars she has to give way to. src/sketch.tests and src/model.tests state those a second time, in an instructor's terms, along with where her signal switches itself off. That model is compared with the program on generated junctions of one to four lanes, with and without spirals, on both sides of the road, for every move from every place, and against a car in every other place.
- The keys, the picture, the replay's timer and all that the screens say. In generated junctions at 80 by 24, the sidebar is checked against the drive's count, signal, outlook and faults, and the signs that it gives on the ring, and where it says that her lane leads, against src/sketch.tests.
- Where a replay starts, and the earlier change of lane that it names.
- The advice once her exit is out of reach: whether her lane has to leave first, and whether any other exit is left.
- That the help agrees with the marking on which cars count as leaving, when she joins or leaves, and that every page of it is whole at 80 by 24.
- That a seed goes on giving the same moves, faults and traffic, whether her signal switches itself off or she cancels it by hand at those exits. That's in random drives through the eight examples and 80 generated junctions.
- That she's only offered exits that are in reach at the start.
- That nothing moves between keys, that she's judged against every car, and that other drivers see every car and react to signals.
- That she never stands on her approach for more than 50 turns without a chance to go on with no fault. That's from any place and with any signal, in generated junctions and jams.
- That traffic clears while she stays off the ring, that a signal gets her a gap on it, and that a driver who has been around takes the nearest exit, in generated junctions.

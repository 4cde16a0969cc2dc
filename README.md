# Once More Around

Once More Around is a terminal program that lets a learner driver practise unfamiliar roundabouts.
You move your car one length at a time, with as long as you need to think, and the other cars take
their turn after each of yours. If your exit goes out of reach, the program says so. Its review then
replays the choice that caused it, and lets you try again from there. An instructor can describe a
real junction for you, or you can choose one of eight invented ones.

## Running it
Build it with `stet build`. It needs a UTF-8 terminal of at least 80 by 24, and larger is better.

    tmp/main                                # choose among eight invented junctions
    tmp/main junctions/2-mill-cross.txt     # or load one or more descriptions
    tmp/main --seed 7                       # the same traffic each time

### A first drive
In this drive you miss your exit, review the mistake and try again. Run `tmp/main`, which opens with
Village Green chosen, and press these keys in order.

| Press | What happens | The sidebar says |
|-|-|-|
| t t e e | You choose empty roads and the first exit. | "Take exit 1, Pond Lane" and "Traffic: empty" |
| Enter | The drive begins. Your car is the blue one. | "Ahead: give way to the ring." |
| ↑ nine times | You join the ring and come to your exit. | "Here: exit 1, Pond Lane. Your lane may leave." |
| ↑ | You drive past it. | "Exit 1 is out of reach on this lap. Going once more around is safe." |
| r | The review replays your last few turns. Wait until it stops. | "Turn 10: you drove past exit 1. This was the place to leave." |
| t | You're back at the wheel, just before that move. | "Here: exit 1, Pond Lane. Your lane may leave." |
| e | You take the exit. | "You reached your exit. No faults." |

Press q to quit, or Esc to choose another drive.

### Choosing and driving
On the first screen, ↑ and ↓ choose the junction, f the road that you come from, e your exit, s the
side of the road and t the traffic. You're only offered exits that you can take on your first lap.

| Key | What it does while you drive |
|-|-|
| ↑ | You go forward one length. |
| ↓ or Space | You wait for a turn. |
| ← → | You go forward and change lanes, to the driver's left or right. |
| a, d | You signal left or right, which takes no turn. The same key cancels the signal. |
| e | You take the exit that you're at. From the outer lane, steering toward it does that too. |
| r | The review opens. There ↑ ↓ choose a topic, ← → step, Space replays and t tries again. |
| n | Once a drive is over, another starts with the same choices. |
| ? | The help explains the picture, who gives way, and spirals. ← → turn its pages. |
| Esc | You go back to the first screen. |
| q | The program quits. |

A move is marked as a *fault* if it breaks a marking, runs a stop line or fails to give way. Missing
your exit isn't a fault. In the review, a `!` follows each car that you should have given way to.

On a ring of two or more lanes, the sidebar says which exits your lane leads to on this lap, and
where it has to leave.

A signal toward the kerb switches itself off when you drive past your exit in a lane that may or must
leave there, and the sidebar says so. It does the same at any other exit, since your car doesn't know
which is yours. That isn't a fault, and you can signal again at once.

You judge the gaps. But if you've stood on your approach for 20 turns in a row without one, at the
line or in a queue, other drivers hold back until there is one. A chance to go ahead comes within 50
turns, and so does another if you let it go. That limit is only for going ahead on your approach.
Beside a queue that doesn't move, a gap to change lanes may not come for hundreds of turns, and you
can drive on instead.

Your drive is kept, finished or not, until you start another or quit. From the first screen, b takes
you back to it just as you left it, and puts the choices back to that drive's.

## Describing a junction
Roads go on a clock face seen from above, and lanes are listed from the driver's left to right, with
`|` between them. A line that starts with `#` is a comment. junctions/ has more examples.

    name   Test Centre
    about  The one by the test centre.
    drive  left
    lanes  2

    road 6 Station Road
      arrows    1 2 | 3 4
      solid     2
    road 9 Mill Lane
      priority  stop
    road 12 High Street
      exit      may | may
    road 3 Weir Road

    lines 1 to 3 solid

| Setting | Meaning | If it's left out |
|-|-|-|
| `name`, `drive`, `lanes` | `left` or `right`, and 1 to 4 lanes on the ring | They're required |
| `about` | A sentence for the first screen | None |
| `road HOUR NAME` | Two to six roads, on whole hours and at least two hours apart | |
| `arrows` | Each approach lane's exits, counted from this road, or `any`. `arrows none` is a road that only leads out | One lane, for any exit |
| `solid` | How many lengths before the ring the approach's lines are solid | 0 |
| `priority` | Who goes first: `ring`, `entering`, or `stop` for the ring with a stop line | `ring` |
| `exit` | For each ring lane, whether it `must` leave here, `may`, or may not (`no`). `exit none` is a road that only leads in | Only the outer lane may |
| `spiral` | Alone on its line. The lanes that carry on past this road's exit take the place of those that `must` leave | The lanes are circles |
| `lines HOUR to HOUR` | The ring's lines, going the way that traffic does: `solid` or `broken`, once for all of them or once for each. The same hour twice is the whole ring | Broken |

A mistake is reported with its line, and so is an arrow that the markings give no way to follow.
Traffic lights, crossings and slip lanes that bypass the ring can't be described.

### Spirals
On a spiral or turbo roundabout, the lanes wind outward, and the one that you choose carries you to
your exit. Dike Turbo and Corkscrew are examples. Write `spiral` under a road where at least one lane
must leave:

    road 6 South
      arrows  1 | 2 | 3 4
      exit    must | may | no
      spiral

- If N lanes must leave, a car that goes ahead from the exit in any other lane arrives in the middle of the road's mouth, N lanes nearer the kerb. Here the middle lane becomes the left one, and the right lane becomes the middle one.
- The N places by the island there are hatched. New lanes open from them one length later, level with the entry.
- Following a spiral is keeping to your lane. It crosses no line, and needs no gap.
- Steering at the exit takes you wherever the next lane on that side goes, across the line between the two.
- `lines` lists the lanes as they lie before the spiral up to that road's hour, and as they lie after it from that hour on. So `lines 5 to 6` has the lines that wind, and `lines 6 to 7` has the one beside the new lane.
- Giving way follows the lanes: a car counts if its lane is about to become one that you join, cross or move into. The distances are the same as anywhere else.

## What's proved
`stet prove` checks these rules for every junction, with or without spirals. They're about what the
program works out, and they say nothing of a step that crashes. They take as given where each move
leads, which marking it breaks and when you must stop or give way, and those are only tested.

- **Exits are counted exactly.** An exit's number is the count of ways out from your entry up to it,
  and the count of those that you've passed is right on every lap.
- **Your exit counts as out of reach exactly when it is,** which means that the markings leave you
  no way to it. That holds for this lap, and for all later ones.
- **Your lane leads where the program says.** The exits listed for it are exactly those that you
  could take on this lap by keeping to it. It's said to have to leave at an exit exactly when going
  ahead would take you off there on this lap.
- **The review finds the move that lost your exit.** It lists exactly those moves and your faults,
  and each replay stops just before its move. The way that it shows to a lost exit breaks no
  marking, though it ignores traffic.
- **Trying again restores exactly the moment shown,** with its signal and the traffic to come.
- **Only the junction's rules make a fault.** Your signal makes no difference, and waiting is never
  one. Nor is going around again in a lane that carries on, unless you fail to give way where
  entering traffic goes first.
- **Other drivers can't read your mind.** Changing only your exit changes neither the traffic nor
  your faults. A driver only chooses a move that has no fault, given the cars that they're shown.
- **Two cars are never in the same place,** and nobody joins the ring through a standing car. Your
  move takes you where you asked, unless a car is in the way.
- **Someone has to give way** when two cars are side by side and their paths would meet. That leaves
  out a move that breaks a marking, and a car that signals to leave and then stays on the ring.
- **Your signal switches itself off** exactly where this page says, before the other drivers move.
- **Nobody is told to hold back** until you've stood on your approach for 20 turns in a row.
- **Once you've started a drive, you always have one.** Going to the first screen and coming back
  change nothing in it.

`stet prove --list-claims` gives these rules in full, along with some smaller ones.

## What's only tested
`stet test --scripts` checks the rest on examples and on generated junctions, so a rare case could
still be wrong.

- **The rules of the road are tested.** These are how a description is read, where each move leads,
  which lanes have to leave, which marking a move breaks, stop lines, and exactly which cars you give
  way to. src/sketch.tests states them a second time, and the program is compared with it for every
  move from every place, on one to four lanes and on both sides of the road.
- **The keys and the screens are tested.** That covers the picture, the help, the advice on a
  missed exit, the exits that you're offered, a replay's start and its timer, the earlier change of
  lane that it names, and the review's `!`. It also covers that nothing moves between keys, and that
  your drive and its choices come back whatever you press on the first screen.
- **What everyone sees is tested.** You're judged against every car, and each driver is shown every
  car's true place and signal, including the signal in your sidebar.
- **The flow of traffic is tested.** A chance to go ahead on your approach comes within 50 turns, a
  signal gets you a gap on the ring, and traffic clears while you stay off it. Tests also cover the
  exits that drivers make for, how they signal, and that a seed goes on giving the same traffic.

AGENTS.md says where each rule is in the code, and NOTES.md has the finer rules. The code and the
notes call the learner "she".

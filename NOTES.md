# Notes

"I" and "she" are the learner. README.md and the help screen have the rules that aren't here.

## Rules that must always hold
1. The third exit is the third way out that I come to after my entry. A road that only leads in isn't counted, and my own road comes last.
2. I'm told that my exit is out of reach on this lap exactly when the markings leave me no way to it.
3. The review takes me back to the move that lost my exit: before it there was a way, and after it there was none.
4. Going around again is never marked unsafe.
5. I'm marked only for breaking this junction's markings or priorities, whichever exit I was asked to take.
6. Other drivers can't read my mind. They see where my car is and how it signals, and never where I'm going.
7. Nothing moves while I think, and two cars are never in the same place.
8. Where my path and that of a car beside me would meet, one of us has to give way, unless a signal misleads.
9. Trying again gives me just the moment that the review shows.
10. Keeping to my lane takes me exactly where the sidebar says it leads.
11. Every rule here holds on a spiral too, and following one is keeping to my lane.
12. Once I've driven past my exit in a lane that could take it, I'm not still signalling for it.
13. The signal that the sidebar shows is the one that other drivers see.
14. Nobody joins the ring through a standing car.
15. I never stand on my approach for more than 50 turns without a chance to go ahead with no fault.
16. Going back to the first screen never loses my drive.

## Other rules

### Moves and faults
- An approach is five lengths, and a lap is 24, counted from where she joined. She starts at the far end of the kerb lane, and each approach lane leads into the ring lane that's as far from the kerb.
- The arrows on an approach bind her for the first lap: an exit that her entry lane's arrows don't show is out of reach until she has been around once, unless a lane has to leave there. An instructor who means them as advice can write `any`.
- A drive ends as soon as she leaves the ring, by any exit, and going ahead in a lane that has to leave takes that exit. Neither the wrong exit nor being carried off is a fault in itself, but the move is judged like any other.
- A move with no road to go to is refused, as is steering at an exit toward a lane that has to leave there. It takes no turn, and isn't marked. A move that only breaks a rule is made, and marked.
- Trying again forgets the later turns and their faults.

### Giving way
The gaps that she has to leave are those on the help screen, with these details.
- Where entering traffic goes first, the ring gives way from the middle of the road's mouth, to a car within two lengths of the ring that will join or cross the lane that she's moving into.
- Leaving from an inner lane gives way to a car further out that's level with her, or moving up one length behind, unless it shows that it will leave too. Such a car doesn't block her way out, and cutting across it is marked.
- Steering out of a lane at the place where it has to leave gives way to a car that's level with her in any further lane that may leave there, whether it signals or not.

### A car in the way
- A car is in the way if it's where a move ends, or if it's level with the entry in a lane that joining would cross, and hasn't moved in that turn. A free place that two cars want goes to the one that moves first. She always moves before the drivers, so any car across her way in blocks her. A driver may join beside a car that has just moved or joined, even hers.
- If a car is in her way, she stays where she is, the turn passes, and the attempt is still judged. So trying to join across a car is no fault where entering traffic goes first, and is marked where the ring does.

### Her signal
- A signal only changes what other drivers do, so a missing or misleading one isn't marked. It stays on until she cancels it, or it switches itself off. That happens on any lap, going ahead or steering, and goes by the ring's arrows and not her entry lane's. Waiting, leaving, and a move that's refused or blocked leave it on.
- "Your signal has switched itself off." stays in the sidebar until she next takes a turn or signals. Trying again from such a moment brings it back.

### Other drivers
- Other drivers keep the rules that she's judged by. One who misses a lane change goes around, and then makes for the nearest exit. One who signals to leave from an inner lane, and finds a car in the way, carries on around, and she isn't marked for having trusted the signal.
- In a junction with a spiral, a driver whose lane leads to the exit that they're making for doesn't change lanes, or signal a change. Elsewhere, one who has to give way to a car coming in may move inward to pass it.
- Drivers who hold back do so whatever she signals, and the sidebar says "A driver waits for you." They stop on the ring one length before her road's exit, at her road's line in the lanes outside hers, and three lengths out on any other road where entering traffic goes first. When she moves up or lets a chance go, they go on, and the count of 20 turns starts again.
- Traffic never counts as putting an exit out of reach, even when it leaves her no gap. On the ring, a steady stream may leave none until she signals.

### The screens
- On the approach, the sidebar's markings list each lane's arrows. On the ring, they begin with where her lane leads, which doesn't depend on her own exit.
- On each lap that her exit is out of reach, she's told "Going once more around is safe", even if it's two or more laps away, and warned if her lane has to leave before her next chance at it. If she has crossed a solid line into a lane with no lawful way out, she's told so, and pointed to the review.
- The sentence on her signal, the notice, her faults and why she didn't move come before the markings. On a small screen, it's the markings and the remarks on other drivers that are cut short, and where her lane leads is the last of those to go.
- The review's `!` shows even without colour.
- Swapping the side of the road mirrors the junction, for this run only, since nothing is saved. Going back to her drive puts back that junction's side, and leaves the others' as she set them.

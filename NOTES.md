# Notes

## Open questions
- **Do the arrows on an approach bind the driver?** Countries differ. Here they do, for the first lap: an exit that her entry lane's arrows don't show is out of reach until she has been around once, unless a lane has to leave there. An instructor who means them as advice can write `any` for the lane.
- **Should a missing or misleading signal be marked?** The spec says that moves are judged only by markings and priorities, so it isn't. A signal only changes what other drivers do.
- **What if her lane has to leave before she can go around again?** She follows it off the roundabout, and the drive ends at another exit. That isn't a fault.
- **Who goes first when she steers out of a lane just where it has to leave, and a car further in is leaving?** The markings don't say. She gives way, since the other driver takes her for leaving too.
- **Should a queue in the outer lane block her way into an inner one?** Only a car in the place where her move ends blocks her. So where entering traffic goes first, she can join an inner lane across a car that's standing in the outer one, and isn't marked. She could be held at the line instead.
- **Should other drivers ever give a signal that misleads?** One who signals to leave from an inner lane, and finds a car in the way, carries on around. She isn't marked for having trusted the signal. They could wait at the exit instead, and hold up their lane.
- **Should she be told when one more lap won't be enough?** Where there are few places to change lanes, her exit can be two or more laps away. She's told "Going once more around is safe" on each of them.

## Rules that must always hold
1. The third exit is the third way out that I come to after my entry. A road that only leads in isn't counted, and my own road comes last.
2. I'm told that my exit is out of reach on this lap exactly when the markings leave me no way to it.
3. The review takes me back to the move that lost my exit: before it there was a way, and after it there was none.
4. Going around again is never marked unsafe.
5. I'm marked only for breaking this junction's markings or priorities, whichever exit I was asked to take.
6. Other drivers can't read my mind. They see where my car is and how it signals, and never where I'm going.
7. Nothing moves while I think, and two cars are never in the same place.
8. Where my path and that of a car beside me would meet, one of us has to give way, unless a signal misleads.
9. Trying again gives me just the moment that the review shows.

## Other rules
- A lap of the ring is 24 lengths, and begins again where she joined it. The count of exits passed starts again with it.
- An approach is five lengths. She starts at its far end in the kerb lane, and each approach lane leads into the ring lane that's as far from the kerb.
- While her exit is out of reach on this lap, she's warned if her lane has to leave anywhere before her next chance at it.
- If she crosses a solid line into a lane that has no lawful way out, she's told so, and pointed to the review.
- She's only offered exits that she can take on her first lap.
- The gaps that she has to leave are those on the help screen. Another car's signal counts only if its lane may take that exit, and a car in a lane that has to leave needs none.
- Where entering traffic goes first, the ring gives way from the middle of the road's mouth, to a car within two lengths of the ring that will join or cross the lane that she's moving into.
- Leaving from an inner lane gives way to a car further out that's level with her, or moving up one length behind, unless it shows that it will leave too.
- Steering out of a lane at the place where it has to leave gives way to a car that's level with her in any further lane that may leave there, whether it signals or not.
- If two cars make for the same free place from either side, it goes to the one that moves first. She always moves before the other drivers.
- A move that breaks a rule is made, and marked. If a car is in the place where it would end, she stays where she is, the turn passes, and the attempt is still judged.
- A move with no road to go to is refused. It takes no turn, and isn't marked.
- A signal takes no turn, and stays on until she cancels it.
- Going ahead in a lane that has to leave takes the exit. That's never a fault against her entry lane's arrows.
- A drive ends as soon as she leaves the ring, by any exit. Another exit than hers is no fault in itself, but the move is judged like any other.
- Traffic never puts an exit out of reach, since she can signal and wait for a gap, even on the ring. A steady stream may leave none until she signals.
- Other drivers keep the rules that she's judged by. One who misses a lane change goes around, and then makes for the nearest exit.
- Trying again from the review forgets the later turns and their faults. The same moves then meet the same traffic.
- The notice, her faults and why she didn't move come before the list of markings. On a small screen, it's the list and the remarks on other drivers that are cut short.
- Swapping the side of the road mirrors the junction, for this run only. Nothing is saved.

# Notes

## Rules that must always hold
1. The third exit is the third way out that I come to after my entry. A road that only leads in isn't counted, and my own road comes last.
2. I'm told that my exit is out of reach on this lap exactly when the markings leave me no way to it.
3. The review takes me back to the move that lost my exit: before it there was a way, and after it there was none.
4. Going around again is never marked unsafe.
5. I'm marked only for breaking this junction's markings or priorities, whichever exit I was asked to take.
6. Other drivers can't read my mind. They see where my car is and how it signals, and never where I'm going.
7. Nothing moves while I think, and two cars are never in the same place.
8. Where my path and that of a car beside me would meet, one of us has to give way, unless a signal misleads.
9. Trying again gives me just the moment that the review shows.
10. Keeping to my lane takes me exactly where the sidebar says it leads.
11. Every rule here holds on a spiral too, and following one is keeping to my lane.
12. Once I've driven past my exit in a lane that could take it, I'm not still signalling for it.
13. The signal that the sidebar shows is the one that other drivers see.
14. Nobody joins the ring through a standing car.
15. I never stand on my approach for more than 50 turns without a chance to go ahead with no fault.
16. Going back to the first screen never loses my drive.

## Other rules
- A lap of the ring is 24 lengths, and begins again where she joined it. The count of exits passed starts again with it.
- An approach is five lengths. She starts at its far end in the kerb lane, and each approach lane leads into the ring lane that's as far from the kerb.
- The arrows on an approach bind her for the first lap: an exit that her entry lane's arrows don't show is out of reach until she has been around once, unless a lane has to leave there. An instructor who means them as advice can write `any` for the lane.
- Steering at a spiral's exit takes her to wherever the next lane on that side goes, across the line between those two lanes. It's refused if there's no such lane, or that lane has to leave.
- On a ring of two or more lanes, the markings begin with the exits that she could take on this lap by only going ahead and then leaving, without breaking a marking, and with any at which her lane has to leave on this lap. Neither depends on her own exit.
- She's told where her lane leads once she has joined the ring. On the approach, the sidebar lists each lane's arrows.
- She's told "Going once more around is safe" on each lap that her exit is out of reach, even if it's two or more laps away.
- While her exit is out of reach on this lap, she's warned if her lane has to leave anywhere before her next chance at it.
- If she crosses a solid line into a lane that has no lawful way out, she's told so, and pointed to the review.
- She's only offered exits that she can take on her first lap.
- The gaps that she has to leave are those on the help screen.
- Giving way follows the lanes through a spiral. When she joins or changes lanes, a car counts if its lane is about to become one that she joins, crosses or moves into, at the same distances as anywhere else.
- Where entering traffic goes first, the ring gives way from the middle of the road's mouth, to a car within two lengths of the ring that will join or cross the lane that she's moving into.
- Leaving from an inner lane gives way to a car further out that's level with her, or moving up one length behind, unless it shows that it will leave too. Such a car doesn't block her way out, and cutting across it is marked.
- Steering out of a lane at the place where it has to leave gives way to a car that's level with her in any further lane that may leave there, whether it signals or not.
- If two cars make for the same free place from either side, it goes to the one that moves first. She always moves before the other drivers.
- A move that breaks a rule is made, and marked. If a car is in the way, she stays where she is, the turn passes, and the attempt is still judged.
- A car is in her way if it's in the place where her move ends, or level with the entry in a lane that she'd cross to join, moving or not. Trying to join across it is no fault where entering traffic goes first, and is marked where the ring does.
- Another driver stays at the line if a car in a lane that they'd cross stays level with the entry for that turn. One that moves on or arrives in that turn doesn't hold them, so two cars can join side by side, and one of them may be hers.
- A move with no road to go to is refused. It takes no turn, and isn't marked.
- A signal takes no turn, and stays on until she cancels it or it switches itself off. It only changes what other drivers do, so a missing or misleading one isn't marked.
- A signal toward the kerb switches itself off as she carries on past any exit, hers or not, before the other drivers take their turn. That's on any lap, going ahead or steering, from a lane that the ring's arrows say may or must leave there, whatever her entry lane's arrows showed. Waiting, leaving, a refused move and a move that a car blocks leave it on.
- "Your signal has switched itself off." stays in the sidebar until she next takes a turn or signals, so a refused move leaves it there. Trying again from such a moment brings it back.
- Going ahead in a lane that has to leave takes the exit. That's never a fault against her entry lane's arrows, nor for ending the drive before she could go around again.
- A drive ends as soon as she leaves the ring, by any exit. Another exit than hers is no fault in itself, but the move is judged like any other.
- Only the markings put an exit out of reach, and never traffic, even when it leaves her no gap to change lanes. On the ring, a steady stream may leave none until she signals.
- Once she has stood on her approach for 20 turns in a row with no chance to go ahead, drivers hold back until she has one, whatever she signals. They stop on the ring one length before her road's exit, at her road's line in the lanes outside hers, and three lengths out on any other road where entering traffic goes first. The sidebar says "A driver waits for you."
- A chance that she lets go ends the holding back, and the count of 20 turns starts again. It also starts again each time that she moves up.
- Other drivers keep the rules that she's judged by. One who misses a lane change goes around, and then makes for the nearest exit.
- In a junction with a spiral, a driver whose lane leads to the exit that they're making for doesn't change lanes, or signal a change. In a junction with none, a driver who has to give way to a car coming in may move inward to pass it.
- A driver who signals to leave from an inner lane, and finds a car in the way, carries on around. She isn't marked for having trusted the signal.
- On a move that didn't give way, the review picks out every car that she should have given way to, even without colour.
- Trying again from the review forgets the later turns and their faults. The same moves then meet the same traffic.
- The sentence on her signal, the notice, her faults and why she didn't move come before the list of markings. On a small screen, it's the list and the remarks on other drivers that are cut short, and where her lane leads is the last of those to go.
- Swapping the side of the road mirrors the junction, for this run only. Going back to her drive puts back that junction's side, and leaves the others' as she set them. Nothing is saved.

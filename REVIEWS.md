# Reviews

## 2027-01-09, after "Switch the signal off after a missed exit" (e4de1c2)
**No bug found.**

### What I tried
- The built program at 80 by 24: the ticket's cases 1, 2, 4, 5 and 6 in whole or part, two misses and two tries in one drive, keys while the help is open, and the same seed and keys twice and after trying again. Also resizing from 1 by 1 to 400 by 120, and 3,000 turns in the largest junction (12 s).
- Descriptions: Mill Cross cut short at every byte, doubled, loaded twice, reached through a link, and in other encodings and line endings. Also names that look like settings, names that are wide, invisible or long, escape codes, and a 5 MB file. Each loaded, or was refused with a message.
- 160 random drives in busy traffic, in the examples and generated junctions, on both sides. In their 13,319 screens, the signal, its sentence, the notice, the faults and the review's `!` all matched the drive.
- 900 busy drives by a student who stops for 70 turns at random places, and then signals and waits for a gap. She was never marked, and never waited more than 34 turns.

### For the owner to decide
NOTES.md or README.md allows each of these, but a learner could be misled or lose something. Keys start from the first screen.

1. **The signal also goes off at exits that aren't hers** (the open question in NOTES.md). Press ↓ t t Enter for Mill Cross, exit 3, and then →, eight ↑, a and ↑. She has to move left for her exit, but her signal for that goes off at exit 1, where the sidebar has just said "Your entry lane wasn't for it." The ticket asks for it only at her exit.
2. **She can be marked for trusting a signal, as the help seems to allow.** With `--seed 11`, press ↓ f f Enter, →, three ↑ and ↓. The only car near her is at her road's exit, showing L. ↑ gives "You didn't give way to a car on the ring." That car's lane may not leave there, so its signal doesn't count. Only NOTES.md says so: the help says to give way "unless it signals to leave at your road".
3. **She can drive through a car with no fault, where entering traffic goes first.** With `--seed 0`, press ↓ ↓ ↓ t Enter for Place du Marché, and then ←, three ↑ and seven ↓. A car is in the outer lane, across her way in. ↑ puts her in the inner lane beyond it, unmarked.
4. **Esc throws a drive away without asking.** It's "back" in both the review and the drive, so one press too many on leaving the review loses the drive and its review for good.

# Reviews

## 2027-01-09, after "Switch the signal off after a missed exit" (e4de1c2)
**No bug found.**

### What I tried
- The built program at 80 by 24: the ticket's cases 1, 2, 4, 5 and 6 in whole or part, two misses and two tries in one drive, keys while the help is open, and the same seed and keys twice and after trying again. Also resizing from 1 by 1 to 400 by 120, and 3,000 turns in the largest junction (12 s).
- Descriptions: Mill Cross cut short at every byte, doubled, loaded twice, reached through a link, and in other encodings and line endings. Also names that look like settings, names that are wide, invisible or long, escape codes, and a 5 MB file. Each loaded, or was refused with a message.
- 160 random drives in busy traffic, in the examples and generated junctions, on both sides. In their 13,319 screens, the signal, its sentence, the notice, the faults and the review's `!` all matched the drive.
- 900 busy drives by a student who stops for 70 turns at random places, and then signals and waits for a gap. She was never marked, and never waited more than 34 turns.

### For the owner to decide
NOTES.md or README.md allows each of these, but a learner could be misled or lose something. Keys start from the first screen.

1. **The signal also goes off at exits that aren't hers** (the open question in NOTES.md). Press ↓ t t Enter for Mill Cross, exit 3, and then →, eight ↑, a and ↑. She has to move left for her exit, but her signal for that goes off at exit 1, where the sidebar has just said "Your entry lane wasn't for it." The ticket asks for it only at her exit.
2. **She can be marked for trusting a signal, as the help seems to allow.** With `--seed 11`, press ↓ f f Enter, →, three ↑ and ↓. The only car near her is at her road's exit, showing L. ↑ gives "You didn't give way to a car on the ring." That car's lane may not leave there, so its signal doesn't count. Only NOTES.md says so: the help says to give way "unless it signals to leave at your road".
3. **She can drive through a car with no fault, where entering traffic goes first.** With `--seed 0`, press ↓ ↓ ↓ t Enter for Place du Marché, and then ←, three ↑ and seven ↓. A car is in the outer lane, across her way in. ↑ puts her in the inner lane beyond it, unmarked.
4. **Esc throws a drive away without asking.** It's "back" in both the review and the drive, so one press too many on leaving the review loses the drive and its review for good.

## 2027-01-09, a second look at the same code (4726dba)
**One bug found.**

### 1. In busy traffic, she can be held at the line for thousands of turns
Save this junction, which has three one-way roads in and one out, as gyratory.txt:

    name Gyratory
    drive left
    lanes 4
    road 6 South
      exit none
    road 9 West
      arrows none
    road 12 North
      exit none
    road 3 East
      exit none

Run `tmp/main gyratory.txt --seed 1`. Press t for busy traffic, Enter, and ↑ four times to reach the line. Then wait for a gap with ↓.

- **The right answer:** a gap comes within a wait that a learner would sit through. SPEC.md has her choosing gaps, and NOTES.md says "Traffic never puts an exit out of reach, since she can signal and wait for a gap", and that a steady stream may leave none only "until she signals". In the eight examples, the longest wait at the line in the kerb lane was 21 turns, over 200 seeds for each road.
- **What it did:** the first gap came after **1,984** presses of ↓. On each turn before that, ↑ gave "You didn't give way to a car on the ring." With `--seed 194` it took **3,704**, and just as many with her signal on. Nothing on the screen says that waiting is hopeless, so in practice she takes a fault or gives up the drive.
- **It isn't a rare seed.** Over seeds 0 to 199, the median wait is 338 turns. With `lanes 3` it's 51, and `--seed 106` takes 677, with or without a signal. With `lanes 2` it's 10, and the longest is 157. The roads needn't be one-way: if South, North and East lead out too, and North has `arrows 3` and East `arrows 2`, the median on four lanes is still 338.

I saw the waits of 1,984, 3,704 and 677 in the built program, by trying ↑ on every turn and taking it back from the review. The other figures are from a scratch caller of `Drive`.

### What else I tried
- 600 generated descriptions, many with only two or three roads, written for both sides and with their roads in any order. The program refused just the 124 that a separate model, in Python, refused.
- A random drive in each of the rest, in the built program at 80 by 24, and then its whole review, a turn at a time. In 13,627 review screens, the sentence on her move and the suggested move matched the model, and no text was cut short. So did the earlier change of lane, in the 78 replays that named one.
- Trying again from 339 misses. Each gave back the screen that she'd had, and a lawful way then reached her exit. One more stalled beside a queue that had no gap to join by, which led me to the bug.
- The first screen with 24 files and with a long `about`, bad options, a folder for a file, bursts of keys, pasted text, capitals, Ctrl-Z, `NO_COLOR` and a closed terminal. None went wrong.

The four points for the owner in the review above still stand, and I have none to add.

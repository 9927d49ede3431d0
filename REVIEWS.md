# Reviews

## 2027-01-06, at 3093c94
Examples use `--seed 7` at 80 by 24. Beat 0 is the start of the dance, and "the approach" is the
ticket's.

### Bugs, worst first
Neither is in the rules of the dance, where I found no fault.

1. **When the terminal falls behind, two taps made together are timed far apart, and the cloth
   tears.**
   - Input: Space, F+J on beats 1 to 5, D+J on 6, F on beat 8, and K 60 ms later. The terminal takes
     no output from 150 ms before that F until 400 ms after the K, as in a hiccup on a remote
     connection. The keys themselves arrive on time.
   - Right answer: the lion crosses the wide gap, as it does with no hiccup ("Pole 8 of 16", 315
     applause). SPEC.md says that nearly simultaneous taps must both count, and README.md that hands
     within 190 ms of each other cross any course.
   - What it did: "The cloth tore! The tail was left behind.", and the run ended at 210. That was so
     in all 8 tries in which the hiccup began 150 or 300 ms before the F, and lasted 400 or 700 ms
     after the K. With a shorter or an earlier one the lion crossed, but lost its streak.
   - A link that's just slow does the same. At 15 KB/s, README.md's patient way of crossing (hands
     60 ms apart, a move every four beats) tore in both tries. At 30 KB/s, the approach with every
     tap on the beat ended in a fall in all three. It was won at 60 and 100 KB/s.
2. **README.md's advice for a wide gap tears the cloth when two wide gaps follow each other.** It
   says to "send the tail within a beat, while the head is still in the air".
   - Input: 3 on the title screen, F+J on beats 1 to 4, D+J on 5, F+K on 7, F+J on 9 to 11, D+J on
     12, F+K on 14 and D+J on 16. Then D on 18, and K on 18.6.
   - Right answer: a player who does as README.md says gets across. Runs have such gaps from level 3
     on, and no coaching there, so README.md is the only guide.
   - What it did: the cloth tore at "Pole 13 of 24". A lion that's astride a wide gap has under half
     a beat, and K on 18.4 is safe. The coach's own words, "tap them at once", are right.

### For the owner to decide
- **A win that's off the beat gets no envelope** (the open question in NOTES.md). The approach and
  D+J on beat 19.3 wins at 1010, with "Good fortune to all!". The ticket says that the landing that
  wins brings an envelope, with no word on timing, which would make it 1110. D on 19 and J on 20.3
  gets none either, though the head takes the lettuce on the beat. But D on 18.7 and J on 20 gets
  one, though the head takes it off the beat. Nothing on the screen says why.
- **With `NO_COLOR`, no key ever looks lit,** while the coach says "Tap the lit keys". README.md does
  ask for 256 colors.
- **Alt and a dancing key leaves a rehearsal,** since it's read as Esc. The course and its mark
  can't be got back.
- **Two gaps that you've settled can still end a dance.**
  - A spare tap takes a good tap's partner. After F+J on beats 1 to 5 and D+J on 6, F+K on 6.6
    crosses, but with a spare J on 6.4 the tail trips. README.md also says that "an ignored tap costs
    nothing".
  - README.md warns of tapping as the keys light in "a fast rehearsal", with hands "far apart". In
    simulated attempts at 100%, with the head first, that began at level 3 with 140 ms between the
    hands (551 of 1,500 lost), and at level 8 with 100 ms (873 of 1,500). None was lost at 80 ms or
    less, or on level 1 at up to 190 ms.

### Tried, with no fault found
- In the built program, on a terminal: the endings of the ticket's cases 1 and 3 to 7, and the start
  of case 2. Extra taps and rehearsal keys after a win, Enter twice, capitals, and the largest and
  smallest seeds.
- Sizes from 60 by 20 to 480 by 135, resizing from 0 by 0 up in mid-dance, a flood of 8,000 mixed
  keys, a four-second stop during the winning leap, a hangup, and no terminal. Some taps were judged
  late at 640 by 180, and at 400 by 110 on a busy machine.
- In a test that isn't committed: 126,000 attempts that follow the lit keys, at levels 1, 3 and 8.

## 2027-01-06, at 52195fc
A second look at the same code, where the review above didn't go. Its two bugs are still open. All of
this was seen in the built program, with `--seed 7` at 80 by 24 unless it says otherwise.

### Bug
1. **The coach says "Now the tail" while the tail's tap is too soon, and obeying it tears the cloth.**
   This is at a wide gap that comes one narrow gap after another, while the tail is still in the air
   over the first. It isn't the two wide gaps in a row of bug 2 above.
   - Input: 3 on the title screen, F+J on beats 1 to 4, D+J on 5, F+K on 7, F+J on 9 to 11, D+J on
     12 and F+K on 14. The coach says "Wide gap! Leap long, and bring the tail within a beat." Tap D
     on 15, as the head lands. It says "Now the tail, before the cloth tears!" Tap J on 15.42.
   - Right answer: a player who does as the coach says gets across, or else the coach says to wait.
     The J met both of its deadlines, and README.md's "within a beat, while the head is still in the
     air". README.md also says that the advice gives the tail a deadline that it can meet.
   - What it did: it showed "too soon" and "Now the tail" at once, and then "The cloth tore! The tail
     was left behind." at "Pole 12 of 24", in all 3 tries. J on 15.2 or on 15.7 crosses, so an
     earlier tap and a later one are both safe. No key was lit for the D or the J, so a player who
     goes by the lit keys alone is spared.
   - Slowing down makes it easier to hit. At 50% (3, and - twice), J on 15.28, 15.3 and 15.4 all
     tore, and J on 15.1 and 15.7 crossed. The first of those is 300 ms after the words appear, which
     is an ordinary time to react.
   - The words are wrong the other way too. After D+J together on 15, it says "Now the tail" for a
     whole beat, though the tail's tap has counted and the lion is safe.

### For the owner to decide
- **Two taps made together can be split with no spare tap at all.** Space, F+J on beats 1 to 4, F on
  5, J on 5.8, D on 6 and J on 6.05. Each tap is one that the course needs, and the last two are 31 ms
  apart. The D counts, the J is "too soon", and the cloth tears at 120 applause. With those two in the
  other order, the lion crosses (3 of 3 tries each way). It follows from the pairing that you settled,
  but README.md's example has a spare tap, and rule 2 in NOTES.md promises both taps "in either
  order", with no exception for this.
- **With `TERM=xterm`, the game falls back to 16 colors, and the poles vanish into the sky.** On the
  title screen and levels 2, 5 and 7, their shafts are the very blue of the sky, with tops of a
  lighter blue. The meter stays yellow until about 70% strain. README.md does ask for 256 colors, but
  many terminals that have them go by that name, and nothing tells the player what's wrong.

### Tried, with no fault found
- Three whole runs of nine courses, up to level 8 and its repeat, with each leap chosen from the poles
  on the screen and the hands taking turns to go first. They were at 80 by 24, 132 by 43 and 190 by
  50, with seeds 7, -5 and 0. All 27 were won, with the applause, envelopes and Best that NOTES.md's
  rules give, and memory stayed at 3 to 5 MB.
- The pictures of a tear, a trip, a missed pole and a win, and a course inside tmux.
- Ctrl-Z and `fg` twice in mid-dance, after which the drum keeps its time. Q, Ctrl-C, SIGINT, SIGTERM
  and SIGQUIT each put the terminal back. Pipes at either end and bad options are refused clearly.
- Stray keys just before a tap: Esc, an arrow, Tab, Ctrl-S, Ctrl-\ and bytes that aren't UTF-8. Alt-[
  or Alt-Shift-O 10 ms before a tap does swallow it, as the start of another key's code.

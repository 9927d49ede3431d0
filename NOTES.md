# Notes

## Open questions
None.

## Rules that must always hold
1. Every course I'm given can be crossed, to the lettuce, without tearing the costume.
2. When I tap with both hands together and one tap counts, so does the other, in either order, unless
   its dancer already has a tap waiting or is the head bound for the lettuce. "Together" means that
   the taps are a pair, as README.md defines one.
3. A tap that counts makes exactly one leap, of the length that I asked for, with no more input. I
   never have to hold a key down.
4. The strain that I see is the strain that tears: the cloth tears when it shows 100%, and only then.
5. At a wide gap the tail can't wait for the head to land.
6. A tear or a fall ends my run, and nothing that I press afterwards undoes it.
7. Landing on the beat builds applause, and nothing else does.
8. A lit key always counts, and pressing the lit keys together wins the first course.
9. A tap that the screen goes on calling "too soon" never moves its dancer.
10. Rehearsing never changes my runs. It can't raise Best or revive a lost run, and with `--seed` my
    runs get the same courses whether or not I rehearse between them.
11. Every attempt in a rehearsal can be danced from its mark to the lettuce, at every level and speed.
12. The counts shown at the end have each safe landing exactly once, and those called "on the beat"
    are just the ones that earned applause.
13. A course or an attempt pays one red envelope at most, and none if I lose it.
14. The screen announces an envelope just when I've been given one, and the amount that it shows is
    the amount that was added.
15. The same keys at the same times give me the same dance, however slowly my terminal takes the
    picture.
16. The coach calls for the tail only when its tap is needed and would count, and meeting a deadline
    that it gives never tears the cloth.
17. With 256 colors, 16 or none, I can see every pole on the stage, and tell a lit key from an unlit
    one.

## Other rules
- A tap in the last half beat of a leap is kept, and its leap still lands one or two beats after the
  tap.
- Whether a tap is too soon is settled when it's made. A tap that's ignored can still be half of a
  pair.
- A head is bound for the lettuce as soon as its tap for that leap counts, even if the tap is waiting.
- "Too soon" is about that hand's last ignored tap. A later tap that counts by itself leaves the words
  up for the rest of their beat, and one that counts through its partner takes them down. A tap after
  the dance has ended doesn't bring them up.
- The two hands' keys light together, once both would count. If one dancer has been left behind, just
  that one's key is lit. They light up to half a beat before a landing, at every level and speed.
- The coach treats a tap that's waiting as made. If the tail must go next, it calls for the tail while
  its key is lit, and until then says to wait for that key.
- The coach says "within a beat" only while both keys are lit, and the tail's own gap is narrow.
- A head that's tapped early hurries, and can outrun the tail. Where that could tear the cloth, the
  coach says "Bring the tail up." in place of "Now the tail, before the cloth tears!", and "Let both
  land" in place of "When both keys light".
- At a wide gap, the tail may leave a moment before the head.
- Height doesn't stretch the cloth. Strain comes from the distance along the course alone.
- Alt with a dancing key is read as Esc and then that key, so it leaves a rehearsal.
- Capital letters work too, so Caps Lock does no harm.
- A long leap may skip over a pole.
- The head can hang from the lettuce, and ignores taps there. The course is won once the tail stands
  on the last pole.
- A landing is on the beat within 18% of a beat either way. It earns 10 for a short leap and 25 for
  a long one, times a multiplier that rises after every 6 in a row, up to 5.
- In a run, the red envelope carries over with the rest of the applause, and counts toward Best.
- Only the later of the two last landings has to be on the beat for the envelope. If they come down
  together, there's still just one.
- The envelope's line stays until the player moves on. A win with no envelope says "Good fortune to
  all!" in its place.
- A landing earns nothing if the cloth tears or the other dancer falls at that very moment.
- The drum swells on the beat, and shrinks as soon as a landing would be late.
- A landing off the beat, or four beats with no landing, ends the streak. There's no time limit, and
  applause is never taken away. It carries over to the run's next course, but the streak doesn't.
- Level 1 has 16 poles at 96 beats a minute. Each level adds 4 poles and 8 beats a minute, up to
  level 8, which then repeats with new courses.
- Every course starts with three narrow gaps, and has at most five in a row, not counting the one
  that the lion starts astride. Before level 3, no two wide gaps between poles follow each other.
- Space and Enter do nothing in the middle of a dance.
- The strain meter is put away after a win, when nothing can tear.
- With `--seed`, a run's course depends on its level and on how many courses runs have started before
  it. A fresh course for a rehearsal depends on its level and on how many of those came before it.
- Ctrl-Z stops the drum from the moment that it's pressed until the game is resumed.
- The best applause is kept until the program ends. Nothing is saved.
- The head's leap to the lettuce is counted as a landing. One that's off the beat is late for the
  first half of a beat, and early for the second.
- A landing at the very moment of a tear or a fall isn't counted, and doesn't move the tail's place.
- Each attempt begins on beat 0, with no applause, streak or earlier taps. A change of speed in
  mid-attempt leaves the mark where it was.
- Leaps, strain and applause go by the beats of a slowed drum, but a pair is still 190 ms.
- R works only while the lost run is on the screen. It does nothing in a rehearsal or after Esc.
- The screen names a rehearsal key only while it works, so it leaves out - at 50% and + at 100%.
- A rehearsal shows no Best. The title screen shows no level, applause, place or counts.
- At 80 by 24, no text hides the meter, the keys, the drum, the lion or the poles' tops, or pushes the
  level or the applause off the screen.
- Each level has its own sky and skyline, which are dark wherever the lion, the poles and the sparks
  go. A terminal with no color doesn't show them, and one with 16 has plain black in their place.
- With 16 colors, the cloth and the meter are yellow, and turn red at 45% strain.

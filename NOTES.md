# Notes

## Open questions
None.

## Rules that must always hold
1. Every course I'm given can be crossed, to the lettuce, without tearing the costume.
2. When I tap with both hands together and one tap counts, so does the other, in either order, unless
   its dancer already has a tap waiting or is the head bound for the lettuce. "Together" means that
   the taps are a pair, as README.md defines one.
3. A tap that counts makes exactly one leap, of the length that I asked for, with no more input. I
   never have to hold a key down.
4. The strain that I see is the strain that tears: the cloth tears when it shows 100%, and only then.
5. At a wide gap the tail can't wait for the head to land.
6. A tear or a fall ends my run, and nothing that I press afterwards undoes it.
7. Landing on the beat builds applause, and nothing else does.
8. A lit key always counts, and pressing the lit keys together wins the first course.
9. A tap that the screen goes on calling "too soon" never moves its dancer.
10. Rehearsing never changes my runs. It can't raise Best or revive a lost run, and with `--seed` my
    runs get the same courses whether or not I rehearse between them.
11. Every attempt in a rehearsal can be danced from its mark to the lettuce, at every level and speed.
12. The counts shown at the end have each safe landing exactly once, and those called "on the beat"
    are just the ones that earned applause.
13. A course or an attempt pays one red envelope at most, and none if I lose it.
14. The screen announces an envelope just when I've been given one, and the amount that it shows is
    the amount that was added.
15. The same keys at the same times give me the same dance, however slowly my terminal takes the
    picture.
16. The coach calls for the tail only when its tap is needed and would count, and meeting a deadline
    that it gives never tears the cloth.
17. With 256 colors, 16 or none, I can see every pole on the stage, and tell a lit key from an unlit
    one.

## Other rules

### Courses
- Level 1 has 16 poles at 96 beats a minute. Each level adds 4 poles and 8 beats a minute, up to
  level 8, which then repeats with new courses.
- Every course starts with three narrow gaps, and has at most five in a row, not counting the one
  that the lion starts astride. Before level 3, no two wide gaps between poles follow each other.
- With `--seed`, a run's course depends on its level and on how many courses runs have started before
  it. A fresh course for a rehearsal depends on its level and on how many of those came before it.

### Taps and leaps
- Capital letters work too, so Caps Lock does no harm.
- A long leap may skip over a pole.
- Height doesn't stretch the cloth. Strain comes from the distance along the course alone.
- A head is bound for the lettuce as soon as its tap for that leap counts, even if the tap is waiting.
- Whether a tap is too soon is settled when it's made. A tap that's ignored can still be half of a
  pair.
- "Too soon" is about that hand's last ignored tap. A later tap that counts by itself leaves the words
  up for the rest of their beat, and one that counts through its partner takes them down. A tap after
  the dance has ended doesn't bring them up.

### The drum and the applause
- The drum swells on the beat, and shrinks as soon as a landing would be late.
- Ctrl-Z stops the drum from the moment that it's pressed until the game is resumed.
- A landing is on the beat within 18% of a beat either way. Otherwise it's late for the first half of
  a beat, and early for the second. The head's leap to the lettuce ends in a landing too.
- A landing on the beat earns 10 for a short leap and 25 for a long one, times a multiplier that rises
  after every 6 in a row, up to 5. A landing off the beat, four beats with no landing, or a new course
  ends that streak.
- A landing at the very moment of a tear or a fall earns nothing, isn't counted, and doesn't move the
  tail's place.
- In a run, the red envelope carries over with the rest of the applause, and counts toward Best. Its
  line stays until the player moves on.
- Best is kept until the program ends. Nothing is saved.

### The coach
- The two hands' keys light together, once both would count. If one dancer has been left behind, just
  that one's key is lit.
- The coach's words treat a tap that's waiting as made. If the tail must go next, the coach calls for
  it while its key is lit, and until then says to wait for that key.
- The coach says "within a beat" only while both keys are lit, and the tail's own gap is narrow.
- A head that's tapped early hurries, and can outrun the tail. Where that could tear the cloth, the
  coach says "Bring the tail up." in place of "Now the tail, before the cloth tears!", and "Let both
  land" in place of "When both keys light".

### Rehearsals
- No tap carries over to the next attempt. A change of speed in mid-attempt leaves the mark where it
  was.
- Leaps, strain and applause go by the beats of a slowed drum, but a pair is still 190 ms.

### The screen
- The strain meter is put away after a win, when nothing can tear.
- A rehearsal shows no Best, and doesn't name - at 50% or + at 100%. The title screen shows no level,
  applause, place or counts.
- At 80 by 24, no text hides the meter or the keys, or pushes the level or the applause off the screen.
- With 16 colors, the sky is plain black. The cloth and the meter are yellow, and turn red at 45%
  strain.

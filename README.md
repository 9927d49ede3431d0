# Lion Dance on Poles

This is a timing game for the terminal. Two dancers share one lion costume, and you are both of them:
your left hand is the head, and your right hand is the tail. You leap from pole to pole in time with a
drum, and try to reach the lettuce that hangs beyond the last pole without falling or tearing the cloth.

## Building and starting it

The game is written in Stet. Build it in this folder, and start it in a terminal of 80 by 24 or larger.

    stet build
    tmp/main             # new courses each time
    tmp/main --seed 7    # the same courses each time

The title screen shows a demonstration. Space or Enter starts a *run*, and Q quits at any time.

## How to play

Each tap launches one leap by one dancer. The lion faces left, so each half is on its own hand's side.

| | Short leap: one gap, one beat | Long leap: a wide gap, two beats |
|-|-|-|
| Head, left hand | F | D |
| Tail, right hand | J | K |

- **You win a course by taking the lettuce,** which is a long leap from the last pole. The head hangs
  from it until the tail stands on that pole. Space or Enter then leads on to the next level, which has
  a longer, faster course and its own scenery.
- **A tear or a fall ends the run.** A dancer who leaps where there's no pole falls.
- **Keep the dancers one or two gaps apart.** The cloth tears at two and a half, which the meter
  shows as 100%. At under half a gap, the tail trips over the head.
- **Tap as the two sparks reach the drum,** and you'll land on the beat. That earns applause, and a
  streak multiplies it. There's no time limit, so you can always wait for a later beat.
- **Win on the beat for the red envelope,** which adds 100 applause times the level, whatever your
  streak. The landing that wins is the head's on the lettuce, or the tail's on the last pole if that
  comes later. If it's early or late you still win, with no envelope.
- **Tap, and don't hold.** Each repeat of a held key is another tap, since a terminal can't tell them
  apart.

<!-- The tests follow the next paragraph, and fail if it changes. Edit src/readme.tests to match. -->
<!-- tested advice -->
**At a wide gap, let both dancers land on neighboring poles, and then tap both hands at once,** at
most 190 ms apart. Do that for the head's leap over it, and again for the tail's. It's safe at every
wide gap, and for the leap to the lettuce.
<!-- end of tested advice -->

On the first level, the keys that you need light up in the bottom line as soon as you can press them,
and a coach gives advice in the line under the meter.

The top left of the stage shows the tail's *place*, as in "Pole 6 of 16". That's the last pole that it
safely landed on or began on. When a dance ends, it also shows how many of each hand's landings were
early, on the beat and late.

## A first dance

Start the game with `tmp/main --seed 7`, and press the keys in this table from the top down. F+J means
both keys at once. Let both dancers land after each press, and take as long as you like. The last two
columns have what the screen says when you've finished that row.

<!-- src/readme.tests plays this table, and fails if the screen says anything else. -->
<!-- tested dance -->
| Press | Times | The place | The line under the meter |
|-|-|-|-|
| Space | 1 | Pole 1 of 16 | Tap the lit keys on the drumbeat, together or the head first. |
| F+J | 5 | Pole 6 of 16 | Wide gap! Leap long, and bring the tail within a beat. |
| D+J | 1 | Pole 7 of 16 | The tail has a wide gap to cross. When both keys light, tap them at once. |
| F+K | 1 | Pole 8 of 16 | Tap the lit keys on the drumbeat, together or the head first. |
| F+J | 4 | Pole 12 of 16 | Wide gap! Leap long, and bring the tail within a beat. |
| D+J | 1 | Pole 13 of 16 | The tail has a wide gap to cross. When both keys light, tap them at once. |
| F+K | 1 | Pole 14 of 16 | Tap the lit keys on the drumbeat, together or the head first. |
| F+J | 1 | Pole 15 of 16 | Wide gap! Leap long, and bring the tail within a beat. |
| D+J | 1 | Pole 16 of 16 | The lion has the lettuce! |
<!-- end of tested dance -->

That last line goes on with "Red envelope: +100" if you won on the beat, and otherwise with "Good
fortune to all!" Press Space for level 2, where no keys light, or Q to quit. If you fall on the way,
quit and start again, since a new run has a new course.

## Rehearsals

A rehearsal lets you try one course again and again, with the first level's lit keys and advice. It
never changes your runs or your Best. The keys light up to half a beat before a landing, so in a fast
rehearsal, tapping the moment they light with your hands far apart can tear the cloth.

| Key | Where it works | What it does |
|-|-|-|
| 1 to 8 | The title screen, a lost run or a rehearsal | Rehearses a fresh course at that level |
| R | A lost run | Rehearses the course that you lost |
| Space or Enter | The end of an attempt | Begins another at the same course |
| - and + (or =) | A rehearsal | Steps the drum through 50%, 75% and 100%, and begins a new attempt |
| Esc | A rehearsal | Leaves for the title screen |

Alt with a key is read as Esc and then that key, so it leaves a rehearsal.

Each attempt begins with the tail on the *mark*, and the head on the next pole. On a fresh course, and
after the lettuce, the mark is pole 1. A tear or a fall moves it to two poles before the tail's place,
but never back, and R finds it in the same way. The speed is kept for later rehearsals, and runs are
always at full tempo.

## The fine print on taps

You can win without any of this. It matters when you tap before both dancers have landed, or let one
hand go well ahead of the other.

- **A tap in the last half beat of a leap waits for the landing.** Its own leap still ends one or two
  beats after the tap.
- **Taps that you make together count together, where "together" means a pair.** Two taps in a row
  are a *pair* if they're from different hands, at most 190 ms apart, and the first isn't in a pair
  already. A tap is *too soon* if its dancer has more than half a beat still to fly, and no tap
  waiting. It's ignored, unless it's in a pair with a tap that counts. Then its dancer takes off on
  landing, for a full one or two beats.
- **Any tap just before yours can take your partner, even one that the course needed.** On level 1,
  tap F on beat 1, J on 1.8, F on 2 and J on 2.05. The second F pairs with the J before it, so the
  last J has no partner, and is too soon. A spare tap can take a partner in the same way.
- **A dancer has one tap waiting at most,** and ignores any more. A head that's bound for the lettuce
  ignores all taps.
- **An ignored tap costs nothing else.** The screen says "too soon" above that hand's keys for a
  beat, except for a head that's bound for the lettuce.
- **If the head goes first, the tail can't wait for it to land.** From a stand one narrow gap apart,
  the tail has a beat to follow. But there are two places where that fails:
  - **The tail has under half a beat when the lion is astride a wide gap,** as it is where two wide
    gaps follow each other.
  - **The tail must wait while it's high over a wide gap,** as it is when the head comes to another
    just one narrow gap later. By itself, its tap is too soon until the last half beat of its leap.

## Terminals

The game is made for 256 colors. With 16, as under `TERM=xterm`, or with none, it leaves out the skies
and skylines. With none, as under `NO_COLOR`, a lit key is in brackets, like `[F]`.

If your terminal falls behind, as on a slow connection, the drum keeps its time and each key is still
timed when it arrives. The picture skips to the present as soon as the terminal can take it.

## What's proved

`stet prove` checks that the rules below hold for every input. All of the proofs share two gaps:

- **They begin when the game handles a key,** and their times are measured from then. That every key
  gets that far as soon as it arrives, even on a slow terminal, is only tested.
- **They stop where drawing begins.** The words, digits, colors and lit keys that you see are only
  tested.

### Crossing
- **Every course can be crossed,** and it takes no precision. Leap each dancer to the next pole, with
  either hand first and the other within 190 ms, wait 1.25 seconds or more, and repeat. Crossing
  without those waits is only tested.
- **Every attempt in a rehearsal can be danced from its mark** in the same way, at every level and
  speed, with waits of 2.5 seconds or more.

### Taps
- **Each press of D, F, J or K is one tap,** for the dancer and leap in the table of keys.
- **A tap counts** if its dancer is standing or within half a beat of landing, unless that dancer has
  a tap waiting or is the head bound for the lettuce. The other hand can't stop it from counting.
- **A pair is never split.** If one of its taps counts then so does the other, with those same two
  exceptions. No other tap moves a dancer.
- **A tap that counts makes one whole leap.** With no more input, the dancer lands one or two beats
  later, unless the dance ends first. A tap that was too soon starts those beats when its dancer lands.
- **An ignored tap is called "too soon",** unless the head is bound for the lettuce. If a partner makes
  it count, the words go, so a tap that's still called "too soon" hasn't moved its dancer.
- **A key is lit only when its tap would count.** That it's the right key is only tested.
- **The coach calls for the tail only when its tap would count,** and the head is bound for somewhere
  past the tail's next pole. That it does call then, and all of its other words, are only tested.

### Tears and falls
- **The strain is 100% when the cloth has torn, and at no other time.** It rises evenly from 0% at one
  gap to the tear at two and a half. Until a win, the meter and the cloth are both drawn from that
  strain, and the meter's bar is full only at 100%.
- **The tail can't wait at a wide gap.** If it stays behind the pole that the head leapt from, the
  head can't land a long leap with the cloth whole.
- **The tail trips** when it's under half a gap from the head, and at no other distance.
- **Nobody stands where there's no pole** while the dance goes on, except for a head that hangs from
  the lettuce.
- **A tear or a fall ends the run,** and the next begins at level 1 with no applause. A win in a run
  keeps the applause and goes up a level, as far as level 8.
- **The end of a dance is final.** No tap or wait changes how it ended, its applause or its counts.
  Only Space, Enter or a rehearsal key moves on, and a run's dance can't be restarted midway.

### Applause
- **Your applause rises when a dancer lands safely on the beat,** and otherwise stays the same
  throughout a course. How much each landing earns is only tested.
- **A course or an attempt pays one red envelope if you win it on the beat,** and otherwise none. It
  adds 100 applause times the level, from any mark and at any speed, and leaves the streak and the
  counts alone. The demonstration gets none.
- **An envelope is announced only when you've been given one, and always then,** with the amount that
  was added.
- **The counts have each safe landing once,** under its own hand and timing, and nothing else. Those
  counted as "on the beat" are exactly the ones that earned applause.

### Rehearsals
- **Rehearsing never changes your runs.** Best stays the same, and so do the courses that your runs
  get. The next run begins at level 1 and full tempo, with no applause. The rehearsal keys do nothing
  in a run until it's lost.
- **Another attempt is at the same course and level,** on beat 0 and with no applause, streak or
  counts. Its mark moves after a tear, a fall or a win as described above. That a fresh course begins
  on pole 1, how the poles are numbered, and which speed or level a key picks are only tested.

Laying out a course and the teacher's crossing of it are also proved not to crash. Elsewhere, an
overflow or a bad index that the compiler can't rule out is checked at run time.

## What's only tested

`stet test --scripts` tries these on chosen and random inputs.

- **The drawing.** Tests read the pixels of an 80 by 24 screen back, and compare them with the dance:
  the poles are the course's, the dancers stand on them, the cloth reddens and parts with the strain,
  the lettuce hangs a long leap from the last pole, and a tap on the drum's pulse is applauded. A
  stage of twice that size shows the same scene. Other sizes are just tested not to crash.
- **The look.** At 80 by 24, no text hides the lion, the poles' tops, the drum or the sparks. Any two
  levels' scenery differs, and has a contrast of 3 to 1 with the cloth, the sparks and the poles' tops
  and lit sides. The screen names the keys that work. With 16 colors or none, the poles, the cloth and
  the sparks still stand out, and a lit key still differs from an unlit one.
- **Whole dances of random taps,** whose leaps, counts, places, applause, envelopes and "too soon" are
  compared with a plain model. So are random visits to runs and rehearsals, with their marks and speeds.
- **The tempo, the levels and the coaching,** including that the lit keys win a first course or any
  rehearsal at any pace, with the hands up to 60 ms apart. Throughout random, clumsy dances, meeting
  any deadline that the coach gives keeps the cloth whole, and this page's advice crosses each wide
  gap. The first dance above is played from its table, on the beat and off it.
- **The terminal:** reading keys, quitting, signals and putting the screen back. Random keys end in the
  same screen on a slow or stalled terminal as with none, and frames don't pile up during a stall.

## The files in src/

| Files | What they have |
|-|-|
| course, dancer, lion | The poles, one dancer's leaps, and the tears, falls and wins of the two together |
| teacher | The dancer who gives the demonstration, and the proof that a course can be crossed |
| crowd, performance | Applause, envelopes and counts, real time and tempo, and pairs of taps |
| specs/ | The terms of performance's claims, with a file each for time, taps, applause and counts |
| rehearsal, game | Marks and speeds, and what leads from one course or attempt to the next |
| promises | Proofs about several taps and frames in a row, as a player makes them |
| coach | Which keys are lit, and which advice is given |
| picture, costume, street, scenery, finale, stage | Pixels, and the scene that's painted with them |
| palette | All that's drawn differently with 16 colors or none |
| lettering, captions, overlays | Colored text, the lines above and below the stage, and the text over it |
| keys, view, main | The keyboard, the whole screen and the terminal |
| outbox | What keeps a slow terminal from holding up the keys and the drum |
| playtests/ | Tests that press keys and read the screen, a file for each topic, and the player and scripts that they share |
| helpers.tests, readme.tests | Helpers that several tests share, and what ties this page to the tests |

A module's own tests are beside it, in a .tests file of the same name. The script test/run.stet plays
the built program on a real terminal.

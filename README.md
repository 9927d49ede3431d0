# Lion Dance on Poles

A timing game for the terminal. Two dancers share one lion costume, and you are both of them. Leap
from pole to pole in time with the drum, and take the lettuce that hangs beyond the last one.

    stet build
    tmp/main             # new courses each time
    tmp/main --seed 7    # the same courses each time

It's made for a terminal of 80 by 24 or larger, with 256 colors.

## How to play

| | Short leap: one gap, one beat | Long leap: a wide gap, two beats |
|-|-|-|
| Head, left hand | F | D |
| Tail, right hand | J | K |

Space or Enter starts, and Q quits. The lion faces left, so each half is on its own hand's side.

- **Tap as the two sparks reach the drum,** and you'll land on the beat. That earns applause, and a
  streak multiplies it.
- **Keep the dancers one or two gaps apart.** The cloth tears at two and a half, which the meter
  shows as 100%. At under half a gap, the tail trips over the head.
- **At a wide gap, don't let the tail wait.** Leap with both hands at once, or send the tail a beat
  later, while the head is still in the air.
- **The lettuce is a long leap from the last pole.** Taking it leads to a longer, faster course. A
  tear or a fall ends the run.

On the first level, the keys that you need next are lit.

## What's proved

- Every course can be crossed to the lettuce, with no tear or fall, by the taps that a player has.
  The proof's dancer has perfect timing. That sloppier timing will do is only tested.
- The lion's strain is 100% when the cloth has torn, and at no other time, and the meter's bar is
  full at 100% alone. That the screen shows this strain, in the meter and the cloth, is only tested.
- Two taps at the same instant, one from each hand, each do what they would have done alone, in
  either order. Taps a little apart, and reading them from the keyboard, are only tested.
- One tap launches a standing dancer, and each tick of the flight brings them nearer to landing with
  no further input.
- The head can't land a long leap with the cloth whole while the tail waits on a pole behind it.
- While the dance goes on, nobody stands where there's no pole, except for a head that hangs from the
  lettuce. Once it's over, no tap or wait changes how it ended.
- The crowd's applause goes up when it's told of a landing on the beat, and at no other time. Telling
  it of the right landings, and how much each earns, are only tested.

The tempo, the levels, the coaching and all of the drawing are only tested.

## The files in src/

| Files | What they have |
|-|-|
| course, dancer, lion | The poles, one dancer's leaps, and the tears, falls and wins of the pair |
| teacher | The dancer who gives the demonstration, and the proof that a course can be crossed |
| crowd, performance, game | Applause, real time and tempo, and the levels of a run |
| picture, costume, street, finale, stage | Pixels, and the scene that's painted with them |
| coach, captions, keys, view, main | The text, the keyboard and the terminal |

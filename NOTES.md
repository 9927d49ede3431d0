# Notes

## Open questions
- **Must the tail leave strictly after the head at a wide gap?** Taps that are nearly simultaneous
  have to work in either order, so the tail may also leave a moment first. What it can't do is wait
  for the head to land.
- **Does height stretch the cloth?** It doesn't here. Strain comes from the distance along the
  course alone, so that a player can judge it by counting poles.

## Rules that must always hold
1. Every course I'm given can be crossed, to the lettuce, without tearing the costume.
2. When I tap with both hands at nearly the same time, both taps count, in either order.
3. One tap is a whole move. I never have to hold a key down.
4. The strain that I see is the strain that tears: the cloth tears when it shows 100%, and only then.
5. At a wide gap the tail can't wait for the head to land.
6. A tear or a fall ends my run, and nothing that I press afterwards undoes it.
7. Landing on the beat builds applause, and nothing else does.

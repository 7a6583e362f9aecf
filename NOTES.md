# Notes

## Open questions about the spec
- The spec doesn't say which functions a formula may use. It has the usual ones, and also `conj`,
  `re`, `im`, `abs` and `arg`. With those, a zero can wind backward, as in `conj(z)`. So whether a
  point is a zero or a pole goes by the size of the values near it, and its order is the size of
  its winding count.
- The spec only calls a box uncertain if a jump crosses it. Any other box whose count can't be
  trusted is reported the same way, with its own reason, so that it doesn't look empty.
- The last line of the spec mentions sound as WAV. Nothing here makes a sound, so there's none.

## Rules that must always hold
1. A marker stands on a real zero or pole, and its order is the whole number of turns that the hue
   makes around it.
2. A box that a detected jump crosses is reported as uncertain, and gets no marker.
3. No turn goes missing. The points in a box add up to the turns around it, or it's uncertain.
4. An undefined value has a color that no other value has, and it changes no pixel but its own.
5. A formula means what it would on a blackboard, or it's refused with the place of the mistake.
6. The picture and the list show the same points.

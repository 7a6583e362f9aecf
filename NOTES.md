# Notes

## Rules that must always hold
1. A marker stands on a real zero or pole, and its order is the whole number of turns that the hue
   makes around it.
2. A box that a detected jump crosses is reported as uncertain, and gets no marker. So a box that a
   cut crosses has no marker and doesn't look empty, within the limits that README.md gives.
3. No turn goes missing. The points in a box add up to the turns around it, or it's uncertain. The
   turns along a contour equal the turns of the points inside, or the report says that one of them
   is uncertain or incomplete.
4. An undefined value has a color that no other value has, and it changes no pixel but its own.
5. A formula means what it would on a blackboard, or it's refused with the place of the mistake.
6. The picture and the text agree. They show the same points. The contour that's drawn is the one
   that's measured, in the same direction. An SVG shows the integral just as the report writes it.
7. A formula that starts with a minus sign, even `-pi`, gives the same list and the same plot as that
   formula in parentheses. The exception is the bare word `--pi`, which is the option unless it comes
   after `--`.
8. The only file that a run creates or changes is the picture that the user named. A run with no
   formula changes no file.
9. A constant on a cut takes the same principal value however it's written: plainly, in polar form,
   or as a power or product. One that's farther from the cut than its rounding keeps its side.
10. A printed residue or integral is within its `within` of the true one, even close to a pole, or
    near a cut that's too faint to be striped.
11. `--pi` changes only how the integral and the residues are written, and never widens `within`.
    Each multiple of π that it writes can be typed back as a formula, and means that multiple.

## Other rules

### Formulas
- A formula nests at most 1,000 deep. The whole of it is the first level, and each pair of
  parentheses, sign and exponent opens another.
- `1/e^iz` is unclear in two ways, and its message is the one about the exponent.
- `0^0` is 1, and `arg(0)` is undefined.
- A constant keeps its rounding, so `(e^(i pi) + 1)z` is uncertain all over, as `z - z` is. It only
  counts as exact in these cases:
  - It comes from `+ - * /`, whole powers and roots of perfect squares, on numbers whose numerators
    and denominators stay under 4e15. Only such a 0 has an exact root or power, so the zero of
    `z-sqrt(pi-pi)` is only placed within 0.00001.
  - It's an exponent that comes out whole, and has lost no more than its last digit.
  - It's at ±1 or ±i, where a cut ends. It has to be within its rounding of that point and within
    1e-12 of it, and have at most 1e-9 of rounding. So `acos(e^(i pi))` is as exact as `acos(-1)`,
    and `atan(e^(i pi/2))` is undefined, as `atan(i)` is.

### The search
- A window's numbers are within ±1e100. Each side is at least 1e-100, and at least a billionth of
  its largest number.
- A point on the window's edge is listed. The boxes are square and reach up to one box past the
  edge, so a jump or an overflow out there can make them uncertain, even all along a thin window.
- With `conj`, `re`, `im`, `abs` or `arg`, a zero can wind backward, as in `conj(z)`. So whether a
  point is a zero or a pole then goes by the size of the values near it, and it's uncertain if
  another point is too near to tell. Its order is the size of its winding count.
- A removable singularity, as in `sin(z)/z`, is neither marked nor uncertain.
- Any box whose count can't be trusted is uncertain, with its own reason. That includes a box with:
  - an essential singularity, or a zero that doesn't wind, as in `abs(z)`
  - more than some 50 points, or a hue that turns thousands of times
  - a divisor that overflows, even the cosine behind a `tan`.
- Where rounding or overflow hides the hue around a point, it's still found if the patch is at most
  four boxes wide. If the search of that block of boxes meets a jump, they're all uncertain. If it
  would lose a point that one of them already has, the point stays and the patch is uncertain.

### Contours
- In a contour's value, a real or imaginary part that's within its rounding of 0 counts as 0. So
  `e^(2pi i)` is a radius and `sin(pi)` isn't. A value whose rounding has no bound, as in
  `1/sin(pi)`, is undefined.
- A contour may leave the window by its values' rounding, but never by more than 1/10,000 of the
  window's longer side, so `tan(pi/2)` is no corner.
- Whether a point is on a contour goes by the digits and the `within` that the list prints. The
  contour's own rounding is added to that, and counts for an uncertain box too.
- A small residue or integral is written out, as `0.00000063i`. Its `within` is a power of ten.
- `within` covers both parts of a number together. If it leaves room for either part's multiple of π
  but not for both, `--pi` writes the real part's.

### The picture
- A value that underflows is painted as 0.
- A marker or a contour is drawn over whatever is under it, including an undefined pixel.
- The picture replaces a file of the same name, all at once. The list is printed after it's saved.
- The command makes no sound, and writes no WAV.

# colorwheel

colorwheel is a command for teaching and exploring functions of a complex number. You type a formula,
and it paints the function, with hue for direction and brightness for size. It also finds the zeros
and poles, marks them in the picture, and prints a list of them.

## Running it
Build the command, and give it a formula, a window and a name for the picture:

    stet build -o colorwheel
    ./colorwheel "(z^2-1)(z-2-i)^2/(z^2+2+2i)" --window -3 3 -3 3 -o picture.svg

That saves picture.svg, and prints:

```
3 zeros (4 by order), 2 poles, 0 uncertain boxes

kind  order  turns  re           im           within
zero  1      +1     -1           0            1e-8
zero  1      +1     1            0            1e-8
zero  2      +2     2            1            1e-8
pole  1      -1     -0.64359425  1.55377397   1e-8
pole  1      -1     0.64359425   -1.55377397  1e-8
```

Here are some more to try:

    ./colorwheel "gamma(z)" -w -5 5 -3 3 --bands grid -o gamma.svg
    ./colorwheel "log(z^2 + 1)" -o cuts.ppm > cuts.txt
    ./colorwheel "sin(1/z)" -w -0.5 0.5 -0.25 0.25 -s 1200 -o wild.svg
    ./colorwheel "1/(z^2+1)" --contour "semicircle(0, 2)" -o residues.svg

## Reading the picture
- Red is positive, and the hue goes counterclockwise through green and blue. Black is 0, and white
  is huge. If a whole picture is dark or pale, multiply the formula by a constant.
- Flat gray is a value that's undefined, or that overflows on the way.
- A white disc is a zero and a black diamond is a pole, with the order inside. Crowded markers
  shrink to dots.
- Stripes show where the search for zeros and poles is uncertain, and nothing there gets a marker.
  You'll often see them along a *cut*, which is a line where a function such as `log` jumps.

## Reading the list
The search covers the window with square *boxes*, each 1/128 of its longer side. It walks around each
box and counts the turns that the hue makes. Then it splits the box again and again, to close in on
each point.

- `turns` is that count around a point, and `order` is its size.
- `within` is how far the true point may be from the listed one. Points that are closer together
  than that may be counted as one, with their turns added up.
- A box is *uncertain* if its count can't be trusted, as when a cut crosses it. The list says where
  those boxes are, and why. Zoom in to find a point that's right beside a cut.
- Boxes that are uncertain because a value is undefined or too large are listed, even where nothing
  is gray. They aren't striped, so that the pixels beside a gray patch keep their colors.

## Options
| Option | Meaning |
|-|-|
| `-o FILE` | This names the picture. A `.svg` has a title, numbered edges and a key, and a `.ppm` is just the plot. Only the last name given is written. |
| `-w LEFT RIGHT BOTTOM TOP` | This sets the window, which is `-2 2 -2 2` by default. |
| `-s PIXELS` | This sets the plot's longer side, from 1 to 8192, and 800 by default. It doesn't affect the list. |
| `--bands size\|grid\|off` | This draws a band for each doubling of size (the default), also one for each 30° of hue, or none. |
| `--contour SHAPE` | This draws and measures a contour, as below. The last one given wins. |
| `--pi` | This writes a contour's integral and residues as multiples of π, as below. Without `--contour`, it does nothing. |

The formula may come before, between or after the options, even if it starts with a minus sign.
Only the bare word `--pi` is always the option, unless it comes after `--`.
The command exits with 2 for a mistake in the formula or an option, and with 1 if it can't write.

## Formulas
A formula has `z`, `i`, `pi`, `e`, numbers, `+ - * / ^`, parentheses, and the functions `exp`, `log`
(or `ln`), `sqrt`, `sin`, `cos`, `tan`, `sinh`, `cosh`, `tanh`, `asin`, `acos`, `atan`, `gamma`,
`conj`, `re`, `im`, `abs` and `arg`. Many-valued ones take their principal value. Factors side by
side are multiplied, but `1/2z` is refused, since people read it both ways.

So is `e^iz`: a power that has no `z` in it, and whose exponent doesn't end with `)`, may not be
followed by another factor with no operator between them. Spaces make no difference. Write `e^(iz)`
or `e^i*z`. The rule doesn't cover a power that has a `z` in it, so `z^2i` is still `(z^2)*i`.

`2e+1` is 20 and `2e-1` is 0.2, as on a calculator. For Euler's number, write `2e + 1` or `2*e+1`.

## Contours
A contour is a closed path for `--contour` to measure along. It has one of three shapes:
- `circle(c, r)` runs counterclockwise.
- `semicircle(c, r)` runs straight from c-r to c+r, and back over the top.
- `polygon(a, b, c, ...)` visits 3 to 100 corners in order, and closes. It may run clockwise, cross
  itself or retrace itself.

Each value is a formula with no `z`, such as `e^(2pi i/3)`. A radius has to be real and positive, and
the contour has to stay in the window. It's drawn as a white line with black edges and arrowheads,
and a report follows the list. This is the report for `1/(z^2+1)` and `semicircle(0, 2)`:

```
turns along the contour: -1
turns of the points inside: -1
integral: 3.14159265 within 1e-8

inside  order  loops  re  im  residue  within
pole    1      +1     0   1   -0.5i    1e-8
```

- The first line counts the hue's turns, and the third is the integral of f(z) dz. An SVG shows them
  too. Both come from the values along the contour and not from the table, so they work for
  `conj(z)`, and around an essential singularity.
- `loops` is the contour's counterclockwise trips around a point, less its clockwise ones. The second
  line adds up loops times turns. It ends with `(some may be missing)` if the contour meets or loops
  around an uncertain box, or if the first line has a different number.
- A zero has `-` for a residue. So does a pole, if the formula applies `conj`, `re`, `im`, `abs` or
  `arg` to a part with `z`.
- Here `within` is how far the true residue or integral may be from the printed one.

A listed point that's no farther from the contour than its `within` is on it, and not inside. On a
pole, or else on an uncertain box, the turns and the integral are `uncertain`, and say which it
meets. On a zero, only the turns are. A removable singularity spoils nothing.

### Multiples of π
With `--pi`, the example's third line is `integral: pi within 1e-8`, in the report and in an SVG.

The real and the imaginary part of the integral, and of each residue, are looked at separately. If a
part's usual decimals are within 0.000001 of p·π/q, that multiple takes their place, in lowest terms.
Here p is a whole number other than 0, q is from 1 to 12, and the multiple is at most 100π in size.
So you may see `3pi/8`, `-2pi i`, `-pi+pi i` or `2+2pi i/3`, and each can be typed back as a formula.

`within` stays as it is, and stays true. So a part keeps its decimals if its multiple might be
farther than that from the true value: the residue of `3.141593/z` is still `3.141593`, within 1e-8.
The places of zeros and poles stay in decimals.

## Limits

### Zeros and poles
The search only samples the function, so it can be misled.
- If a zero and a pole of one order are too close to separate, their box is uncertain. The search can
  miss them if they're so close that their whole effect is lost in rounding.
- An essential singularity that's far smaller than `within` can pass for a zero or a pole, as it
  does in `z exp(1e-12/z)`.
- With `conj`, `re`, `im`, `abs` or `arg`, the search can miss a zero and a pole that are too close
  to separate. It can also miss zeros that don't wind, or whose turns cancel, in a dip that's too
  narrow to show from the corners of their box.
- A crease, as in `abs(im(z))+1`, may be listed as uncertain.
- An uncertain area's listed edges are rounded inward, and a point that it hides can lie just
  outside them.
- The search doesn't give up on a crowded window. Tens of thousands of points can take minutes, and a
  smaller window is the cure.

### Cuts
- A box gets no marker if a cut crosses its edge with a jump of at least a billionth of the value,
  and clear of rounding. A cut that's wholly inside a box is judged in the same way, on the edges of
  the smaller boxes that it's split into. With a fainter jump, a branch point can pass for a zero or
  a pole, as it does in `1/z^6+log(z)`.
- In a box that would have no marker, the search can miss a jump of under 0.1% of the value.
- Cuts that are a thousandth of a box apart or more are found just as one alone is. Two that are
  closer can be missed.
- A cut that's far shorter than `within` can pass for a pole, as in `atan(1e-11/z)`.
- A cut that the formula closes again, as in `cos(sqrt(z))`, is no jump. But it can still be listed
  as one if a box's edge lies exactly on it. For instance, `log(z)+log(7/z)` is the same on both
  sides of the negative axis, and differs right on it.

### Constants and rounding
A constant is a part of a formula that has no `z`. One that's within its own rounding of a cut counts
as on that cut, so `log(e^(-i pi))` is `i pi`, as `log(-1)` is. That goes for the argument of `log`,
`ln`, `sqrt`, `arg`, `asin`, `acos` and `atan`, and for the base of a power.
- One that's farther away, such as `-1-1e-12i`, keeps its side. One that's typed closer than
  rounding, such as `-1-1e-20i`, may count as on the cut. The limit is about 2e-15 of a short
  constant's size, and more if it takes many steps or its terms cancel.
- One that's nothing but rounding gains no certainty, so `z-log(sin(2pi))` is uncertain all over.
  So is `z-sqrt(1e20+1-1e20)`. Arithmetic on small whole numbers, as in `sqrt(2^2-4)`, is exact.
- One that's within its rounding of ±1 or ±i counts as just that point, so `acos(cos(1e-8))` counts
  as exactly 0.

### Integrals and residues
Their `within` is larger than 1e-8, with fewer digits, where the values are large or cancel. That
starts with a contour some 1e-6 from a simple pole or 1e-3 from a double one, or with poles under
1e-3 apart. Where rounding swamps a value beside a removable singularity, the integral works it out
as the mean of the values around it.

If the report says `uncertain` and doesn't say that the contour meets something, the reason is one of
these:
- **The turns** are uncertain if the walk along the contour met a jump that the search missed, or a
  stretch whose hue is lost in rounding or overflow, or thousands of turns in a few boxes. A contour
  whose own values have lost their digits can do that too.
- **An integral or a residue** is uncertain if its error is at least 0.1, and at least a tenth of its
  size, as for `exp(50z)` around the unit circle. It's also uncertain if the values are undefined or
  overflow along a stretch, or are so wild that splitting the path 200,000 times doesn't tame them.
  An integral may be uncertain where a root's argument cancels to 0 on the contour, as for
  `cos(sqrt(z^2-2z+1))` around the unit circle.
- **A residue** comes from a circle around the pole that crosses no cut, even one that's too faint to
  be striped. So it's uncertain for a pole that's on a cut, and one of high order may be too near a
  cut for any digit to be trusted. It's also uncertain if circles of different sizes disagree.

## What's proved, and what's only tested
The proofs cover the bookkeeping: what happens to a count, a point or a jump once it's been found.
That the numbers are the true ones is only tested. The proofs don't rule out a crash, and they stop
short of the text that's printed and the bytes that are saved.

### Proved
- **Orders.** A walk around a box counts a whole number of turns. Every point's order is at least 1.
  It's the size of the count around the last box that the search closed in on for that point, and the
  point is placed inside that box.
- **Jumps.** If the search detects a jump in a box, that whole box is reported as uncertain, as far
  as the window shows it. A jump of under 0.1% needn't count as detected, but the search of a box
  gives no points if it measures even a billionth on that box's edge. No point is placed in an area
  that's uncertain, for any reason.
- **Searching again.** Where rounding or overflow hides the hue, a few neighboring boxes may be
  searched again as one. A jump there makes them all uncertain. Otherwise either nothing changes, or
  every point of the new search is kept, and each earlier point is right beside a kept one: the last
  boxes around the two touch. This is proved for one such search at a time. After them all, a point
  is only dropped if the last box around it is outside the window.
- **Markers.** The markers, the stripes and the list are made from the same search. Each point gets
  one marker, of its kind and at its place. The label is its order, and is only left out if another
  point is close by.
- **Gray.** Before anything is drawn over it, a pixel's color depends only on the value at its own
  center, and it's the undefined gray exactly when there's no value there. Stripes neither add that
  gray nor cover it, and a PPM's markers never add it.
- **Contours.** A contour's lines and arcs join up and close. The measuring and the drawing are both
  given the contour that was read. The measuring is also given the formula that was read, and the
  list's points and uncertain boxes. In a PPM, a contour only makes pixels black or white.
- **A contour's counts.** The walk along it counts a whole number of turns. That equals the turns of
  the points inside, or the result says that some may be missing, as it always does if the contour
  meets or loops around an uncertain box. The points inside are just the listed ones that it loops
  around and that aren't on it. If it meets a pole or an uncertain box, it gets no count and no
  integral, and if it meets a zero, it gets no count.
- **Multiples of π.** A multiple only replaces decimals that are within 0.000001 of it, and leaves
  `within` as it was. It's in lowest terms and within the limits above. The report and an SVG are
  given the same integral, and the same choice of decimals or multiples for it.
- **Formulas.** Reading one comes to an end, whatever the text is. No other part of a run is proved
  to end.
- **Files.** The only thing that a run does with files is to save to the name that it read for `-o`.
  It saves nothing unless it read a formula among its arguments.

### Checked on every run
- The turns of a box's four quarters add up to its own, or else it's uncertain. Given that check,
  it's proved that the points found in a box add up to its turns.
- A multiple of π is only written if `within` still covers the number's estimated error, plus the
  distance from the number that was worked out to the one that's written.
- The picture's name is one that was typed for `-o` or `--out`, or else the run crashes. It's proved
  that nothing is saved without that check.

### Only tested
- **The command line.** Tests check that a formula is told from an option, that a leading minus means
  what it does in parentheses, and that the last of several names for `-o` wins. They also check that
  the search is given the formula and the window that you typed.
- **Formulas.** Tests check what a formula is read as, the limit on nesting, the arithmetic, which
  side of a cut a constant takes, and whether it's exact.
- **Points.** Tests check that a count is the true one, that each point is really a zero or a pole
  and is told apart rightly, and that every point is found. They check its listed digits and
  `within` too. The proofs would let a box look empty when its turns add up to 0, and would let any
  box be uncertain.
- **Uncertain boxes.** Tests check that cuts are found, and that their jumps are measured and
  detected. They also check which boxes are searched again, and how many are listed for an area.
- **The picture.** Tests check the colors of values, whether there's a value at all, and how a place
  becomes pixels and is drawn. That includes that a marker or a contour covers only the pixels near
  it. An SVG's markers are shapes, whose edges are up to the viewer.
- **Contours.** Tests check that the measuring and the drawing follow the contour, in its direction.
  They check its loops, what it meets and its true count, as the proofs would let every count be
  uncertain or incomplete. They also check residues, integrals and their `within`, which rests on an
  estimate of rounding and not on a strict bound.
- **Multiples of π.** Tests check that a multiple is found, as the proofs would let every part keep
  its decimals. They also check that none appears without `--pi`, and that each one's text can be
  typed back as a formula.

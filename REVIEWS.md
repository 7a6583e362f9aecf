# Reviews
Each describes the program at the commit that it names. Every bug below has since been fixed, or
accepted as one of the limits in README.md.

## 2027-01-08, at b0ed915
Four bugs. Each is a wrong answer with no warning, and each takes an unusual formula.

What I tried, all on the built program:
- Some 1,800 random formulas with a circle each, comparing points, turns, residues and integrals with
  mpmath's wherever it settled. That led to bug 2. I stopped 40 of them at 15 s, on a busy machine.
- Some 3,500 rational functions with known points, often 0.1 to 1e-7 from each other or from a random
  polygon, with `--pi`. No point was missed, and no residue or integral was outside its `within`.
- Some 1,500 poles of order 1 to 14 near a cut. Nine had a wrong residue (bug 1).
- By hand: removable and essential singularities, constants that cancel, contours with no size or on
  the window's edge, leading minuses, odd text and file names, a link for `-o`, and the limits of
  the window, the picture and the formula. Nothing panicked. Twelve crowded windows took 28 s at most.

### Bugs, worst first
1. **A pole of high order near a cut gets a wrong residue.**

       colorwheel "1/(z+0.1-0.05i)^12+log(z)" --contour "circle(0, 1)" -o a.svg

   The residue at -0.1+0.05i is exactly 0: the power has no term in 1/(z+0.1-0.05i), and `log` is
   analytic there. By rule 12, the report has to cover 0 or say `uncertain`. It prints `-0.17`, within
   `0.01`. Without `+log(z)` it prints `0`. With the same contour, these should be 0 too:
   - `1/(z+0.1-0.05i)^11+sqrt(z)` gives `-0.016`, within `0.001`.
   - `1/(z+0.05-0.03i)^8+z^2 log(z)` gives `-0.0002`, within `0.0001`. I saw no lower order go wrong.

2. **A very short cut is listed and marked as a pole.**

       colorwheel "atan(gamma(z))" -w -20 0 -1 1 -o a.svg

   This function has no pole. At each pole of `gamma` it has a short cut, across which it jumps from
   -π/2 to π/2. By rule 1 these get no marker, and the boxes at 0 to -12 are rightly uncertain. But
   it lists eight poles of order 1, at -13 to -20. `log(1+gamma(z))` gets four false poles in that
   window, and `atan(1e-11/z)` gets one in the default window. README.md allows for a tiny essential
   singularity and for a jump of under 0.1%, and this is neither.

3. **A branch point gets a residue, to eight decimals.**

       colorwheel "z^(-1.0001)" --contour "circle(0, 1)" -o a.svg

   The search may miss this faint cut. But 0 has no residue, since every circle around it has a
   different integral, and README.md says that such a residue is `uncertain`. It prints `1.00236007`,
   within `1e-8`, and with `-w -20 20 -20 20` it prints `1.00212929`, within `1e-8`. They can't both
   meet rule 12. Likewise `(10000+log(z))/z` gives `9976.42698878` and `9978.72957541`.

4. **A constant that has lost all its digits counts as exact under `sqrt` or `acos`, or as an
   exponent.**

       colorwheel "z-1e8sqrt(1-cos(1e-8))" -o a.svg

   The zero is at 0.70710678. It would also be right to be uncertain all over, as
   `z-1e16(1-cos(1e-8))` is, since README.md says that a constant that's nothing but rounding gains
   no certainty. It lists and marks a zero at `0`, within `1e-8`, against rule 1.
   - `z-sqrt(1e20+1-1e20)` and `z-1e8acos(cos(1e-8))` do the same, and their zero is at 1.
   - `z^(1e17+1-1e17)` is `z`, but has no zero and no uncertain box.

### For the owner to decide
These come of gaps that README.md or NOTES.md names, so I don't count them as bugs.
- **A plain cut can end in a "pole".** `1/z^2+sqrt(z)` has its cut striped up to -0.0444, and a pole
  of order 2 marked at 0, where the jump has fallen under 0.1% of the value. A tutor would call that
  a branch point. Should its box be uncertain?
- **A forgotten formula isn't refused with `--pi`.** `colorwheel --pi --contour "circle(0, 1)" -o a.svg`
  paints the constant π over any a.svg that's there, prints `integral: 0 within 1e-8` and exits
  with 0. Should rule 7 give way here?
- **A narrow dip looks empty.** `1-2exp(-1e6 abs(z)^2)` has a circle of zeros around 0, but lists no
  zero and no uncertain box.
- NOTES.md's question on `--pi` and `within` is still open. The program does what it says there.

## 2027-01-08, a second review, at 6d0a325
Three more bugs, each on an unusual formula. The code is the same as above, so those four still stand.

What I tried, all on the built program:
- 800 rational functions with a circle each, in windows from 1e-99 to 1e90 wide, many far from 0.
  600 products that use `conj`, `re` or `im` and have known points. 200 runs of `tan(az)-k`, whose zeros
  are beside its poles. 500 residues of 1e9 or more, against mpmath's. None had a wrong answer.
- Some 1,480 random formulas, each in two windows, with a triangle run both ways. The points, turns,
  residues and integrals agreed, but for one case of the rounded edges below. I stopped 19 more at
  12 s. Four of those, run alone and with no contour, took 21 s at most.
- By hand: cuts that cancel or run side by side, contours along a cut or through a removable
  singularity, up to 1,000 poles in a contour, and four SVGs in Chromium, with thin and far windows.
- Files: six runs saving to one name at once, an interrupted run, a hard link, a pipe and a folder for
  `-o`, a full standard output, and control characters in a title. Nothing was lost, or panicked.

### Bugs, worst first
1. **Two cuts side by side are both missed, and so is a zero between them.**

       colorwheel "sqrt(z+0.004i)sqrt(z-0.004i)-1" -o a.svg

   The zeros are at ±0.999992, and two cuts run left from ±0.004i. Near -1 the value jumps from about
   0 to -2. So the boxes along the negative axis should be uncertain: README.md only allows for missing
   a jump of under 0.1%. It lists one zero, at 0.999992, and one uncertain box, at 0. The rest looks
   empty, though the picture shows the strip, in red on cyan. `-w -1.1 -0.9 -0.1 0.1` finds the other
   zero and both cuts.
   - `sqrt(z+i)sqrt(z-i)-100` with `-w -600 600 -600 600` loses its zero at -99.995 in the same way.
   - `log(z e^(0.001i))-log(z)+1` jumps by 2π twice, but has no uncertain box at all. With
     `circle(0.1i, 1)`, which crosses both cuts, the turns are 0 and 0, with no warning.

2. **The integral of a smooth function is `uncertain`, where a root's argument cancels to 0 on the
   contour.**

       colorwheel "cos(sqrt(z^2-2z+1))" --contour "circle(0, 1)" -o a.svg

   This is cos(z-1), so the integral is 0, as it prints for `cos(sqrt((z-1)^2))` in 0.2 s. The values
   are small, smooth and defined, no box is uncertain, and README.md says that a removable singularity
   spoils nothing. It works for 8 s, and prints `integral: uncertain`.
   - So does `cos(sqrt(1-cos(z)))/(z^2+1)` with `semicircle(0, 2)`, after 17 s. It should be 4.03397.
   - So does `cos(3acos((z+1/z)/2))` with `circle(0, 1)`, where it's cos 3θ. It should be 0.

3. **A zero is lost if a box's edge runs between it and a pole that's close by.**

       colorwheel "(z-0.018305)/(z-0.018306)" -o a.svg

   An edge is at 0.0183058. The hue turns once around the box to its left, so by rule 3 that box has
   the zero or is uncertain. It's neither: no point is listed, and only the pole's box is uncertain,
   listed from 0.0185. With `-w -3 3 -3 3` both points are found. I had to aim at the edge to see
   this, and the stripes are right beside the zero, so the harm is small.

### For the owner to decide
- **An uncertain area is listed smaller than it is.** Its edges are rounded inward by up to 1% of its
  shorter side, on purpose, but neither README.md nor NOTES.md says so. `exp(z)(z-680)` with
  `-w 0 10000 -5000 5000` lists no zero, and says that it's uncertain from 700. The area starts at 671,
  so the zero at 680 is in a part that the list shows as searched and empty. Should the edges get
  more digits?

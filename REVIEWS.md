# Reviews

## 2027-01-08, at b0ed915
Four bugs. Each is a wrong answer with no warning, and each takes an unusual formula.

What I tried, all on the built program:
- Some 1,800 random formulas with a circle each, comparing points, turns, residues and integrals with
  mpmath's wherever it settled. That led to bug 2. I stopped 40 of them at 15 s, on a busy machine.
- Some 3,500 rational functions with known points, often 0.1 to 1e-7 from each other or from a random
  polygon, with `--pi`. No point was missed, and no residue or integral was outside its `within`.
- Some 1,500 poles of order 1 to 14 near a cut. Nine had a wrong residue (bug 1).
- By hand: removable and essential singularities, constants that cancel, contours with no size or on
  the window's edge, leading minuses, odd text and file names, a link for `-o`, and the limits of
  the window, the picture and the formula. Nothing panicked. Twelve crowded windows took 28 s at most.

### Bugs, worst first
1. **A pole of high order near a cut gets a wrong residue.**

       colorwheel "1/(z+0.1-0.05i)^12+log(z)" --contour "circle(0, 1)" -o a.svg

   The residue at -0.1+0.05i is exactly 0: the power has no term in 1/(z+0.1-0.05i), and `log` is
   analytic there. By rule 12, the report has to cover 0 or say `uncertain`. It prints `-0.17`, within
   `0.01`. Without `+log(z)` it prints `0`. With the same contour, these should be 0 too:
   - `1/(z+0.1-0.05i)^11+sqrt(z)` gives `-0.016`, within `0.001`.
   - `1/(z+0.05-0.03i)^8+z^2 log(z)` gives `-0.0002`, within `0.0001`. I saw no lower order go wrong.

2. **A very short cut is listed and marked as a pole.**

       colorwheel "atan(gamma(z))" -w -20 0 -1 1 -o a.svg

   This function has no pole. At each pole of `gamma` it has a short cut, across which it jumps from
   -π/2 to π/2. By rule 1 these get no marker, and the boxes at 0 to -12 are rightly uncertain. But
   it lists eight poles of order 1, at -13 to -20. `log(1+gamma(z))` gets four false poles in that
   window, and `atan(1e-11/z)` gets one in the default window. README.md allows for a tiny essential
   singularity and for a jump of under 0.1%, and this is neither.

3. **A branch point gets a residue, to eight decimals.**

       colorwheel "z^(-1.0001)" --contour "circle(0, 1)" -o a.svg

   The search may miss this faint cut. But 0 has no residue, since every circle around it has a
   different integral, and README.md says that such a residue is `uncertain`. It prints `1.00236007`,
   within `1e-8`, and with `-w -20 20 -20 20` it prints `1.00212929`, within `1e-8`. They can't both
   meet rule 12. Likewise `(10000+log(z))/z` gives `9976.42698878` and `9978.72957541`.

4. **A constant that has lost all its digits counts as exact under `sqrt` or `acos`, or as an
   exponent.**

       colorwheel "z-1e8sqrt(1-cos(1e-8))" -o a.svg

   The zero is at 0.70710678. It would also be right to be uncertain all over, as
   `z-1e16(1-cos(1e-8))` is, since README.md says that a constant that's nothing but rounding gains
   no certainty. It lists and marks a zero at `0`, within `1e-8`, against rule 1.
   - `z-sqrt(1e20+1-1e20)` and `z-1e8acos(cos(1e-8))` do the same, and their zero is at 1.
   - `z^(1e17+1-1e17)` is `z`, but has no zero and no uncertain box.

### For the owner to decide
These come of gaps that README.md or NOTES.md names, so I don't count them as bugs.
- **A plain cut can end in a "pole".** `1/z^2+sqrt(z)` has its cut striped up to -0.0444, and a pole
  of order 2 marked at 0, where the jump has fallen under 0.1% of the value. A tutor would call that
  a branch point. Should its box be uncertain?
- **A forgotten formula isn't refused with `--pi`.** `colorwheel --pi --contour "circle(0, 1)" -o a.svg`
  paints the constant π over any a.svg that's there, prints `integral: 0 within 1e-8` and exits
  with 0. Should rule 7 give way here?
- **A narrow dip looks empty.** `1-2exp(-1e6 abs(z)^2)` has a circle of zeros around 0, but lists no
  zero and no uncertain box.
- NOTES.md's question on `--pi` and `within` is still open. The program does what it says there.

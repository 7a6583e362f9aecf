# colorwheel

Paints a function of a complex number, with hue for direction and brightness for size. It finds the
zeros and poles by counting the turns of hue around small boxes, marks them, and prints a list.

    stet build -o colorwheel
    ./colorwheel "(z^2-1)(z-2-i)^2/(z^2+2+2i)" --window -3 3 -3 3 -o picture.svg

```
3 zeros (4 by order), 2 poles, 0 uncertain boxes

kind  order  turns  re           im           within
zero  1      +1     -1           0            1e-8
zero  1      +1     1            0            1e-8
zero  2      +2     2            1            1e-8
pole  1      -1     -0.64359425  1.55377397   1e-8
pole  1      -1     0.64359425   -1.55377397  1e-8
```

More to try:

    ./colorwheel "gamma(z)" -w -5 5 -3 3 --bands grid -o gamma.svg
    ./colorwheel "log(z^2 + 1)" -o cuts.ppm > cuts.txt
    ./colorwheel "sin(1/z)" -w -0.5 0.5 -0.25 0.25 -s 1200 -o wild.svg

| Option | Meaning |
|-|-|
| `-o FILE` | The picture. A `.svg` has a title, numbered edges and a key. A `.ppm` is just the plot. |
| `-w LEFT RIGHT BOTTOM TOP` | The window, which is `-2 2 -2 2` by default. |
| `-s PIXELS` | The plot's longer side, from 1 to 8192, and 800 by default. It doesn't affect the list. |
| `--bands size\|grid\|off` | A band for each doubling of size (the default), also one for each 30° of hue, or none. |

The formula may come before, between or after the options, even if it starts with a minus sign.
The command exits with 2 for a mistake in the formula or an option, and with 1 if it can't write.

## Formulas
A formula has `z`, `i`, `pi`, `e`, numbers, `+ - * / ^`, parentheses, and the functions `exp`, `log`
(or `ln`), `sqrt`, `sin`, `cos`, `tan`, `sinh`, `cosh`, `tanh`, `asin`, `acos`, `atan`, `gamma`,
`conj`, `re`, `im`, `abs` and `arg`. Many-valued ones take their principal value. Factors side by
side are multiplied, but `1/2z` is refused, since people read it both ways.

So is `e^iz`: a power that has no `z` in it, and whose exponent doesn't end with `)`, may not be
followed by another factor with no operator between them. Spaces make no difference. Write `e^(iz)`
or `e^i*z`. The rule doesn't cover a power that has a `z` in it, so `z^2i` is still `(z^2)*i`.

## Reading the result
- Red is positive, and the hue goes counterclockwise through green and blue. Black is 0, and white
  is huge. If a whole picture is dark or pale, multiply the formula by a constant.
- Flat gray is a value that's undefined, or that overflows on the way.
- A white disc is a zero and a black diamond is a pole, with the order inside. Crowded markers
  shrink to dots.
- Stripes are uncertain boxes, which get no marker. The list says where they are and why. A box is
  1/128 of the window's longer side, so zoom in to find a point that's right beside a cut.
- `within` is how far the true point may be from the listed one. Points that are closer together
  than that may be counted as one, with their turns added up.

The search samples the function, so it has limits. It can miss a jump of under 0.1% of the value.
With `conj`, `re`, `im`, `abs` or `arg`, it can also miss two zeros in one box that wind opposite
ways.

## What's proved, and what isn't
Proved:
- A walk around a box counts a whole number of turns, and every point's order is the size of its
  count, which is at least 1.
- If the walk around one of the window's boxes detects a jump, that box ends up uncertain and holds
  no points. Detecting the jump, and carrying the box into the list and the picture, are only tested.
- Before markers and stripes, each pixel's color depends only on the value at its own center, and
  it's the undefined gray exactly when there's no value there. Stripes neither add that gray nor
  cover it. Deciding whether there's a value is only tested.
- The only thing that a run does with files is to save to the name that it read for `-o`. Reading
  that name from the command line is only tested.

Checked on every search: the turns of a box's four quarters add up to its own, or else it's
uncertain. Given that check, it's proved that the points found in a box add up to its turns.

Only tested: reading formulas, the arithmetic, that the counts and places are the true ones, telling
zeros from poles and from other singular points, the markers, the list and the file formats.

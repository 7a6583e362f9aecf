// These tests run the real main on a simulated machine.
import server/scenarios { CommandResult, read_file, read_file_bytes, run_command, write_file }

fn with_tool(scene: fn()) { scenarios.run(main, autostart: false, scene) }

fn refusal(message: Str) -> CommandResult {
  CommandResult { exit_code: 2, stderr: "colorwheel: {message}\n" }
}

test "it saves a PPM of the window" with scenarios {
  with_tool(() => {
    expect run_command("-z^2 -w -4 4 -1 1 -s 40 -o a.ppm").exit_code == 0
    saved = read_file_bytes("a.ppm") else panic("no picture")
    expect saved.starts_with("P6\n40 10\n255\n") and saved.size == 13 + 3 * 40 * 10
  })
}

test "it saves an SVG with a title, and a marker on each point" with scenarios {
  with_tool(() => {
    expect run_command("(z-1)^2/(z-i)^3 -s 40 -o a.SVG").exit_code == 0
    saved = read_file("a.SVG") else panic("no picture")
    expect saved.starts_with("<svg ") and saved.contains("<title>f(z) = (z-1)^2/(z-i)^3</title>")
    expect saved.contains(`href="data:image/png;base64,iVBOR`)
    expect saved.contains(`<g class="zero" transform="translate(600 400)">`)
    expect saved.contains(`<g class="pole" transform="translate(400 200)">`)
  })
}

test "an SVG's ticks have i and -i, with no 1" with scenarios {
  with_tool(() => {
    expect run_command("z -w 0 0.01 -1.5 1.5 -s 8 -o a.svg").exit_code == 0
    saved = read_file("a.svg") else panic("no picture")
    for label in ["-1.2i", "-i", "-0.2i", "0", "i", "1.2i"] {
      expect saved.contains("text-anchor=\"end\">{label}<")
    }
  })
}

test "it lists each zero and pole" with scenarios {
  expected = """
    3 zeros (4 by order), 2 poles, 0 uncertain boxes

    kind  order  turns  re           im           within
    zero  1      +1     -1           0            1e-8
    zero  1      +1     1            0            1e-8
    zero  2      +2     2            1            1e-8
    pole  1      -1     -0.64359425  1.55377397   1e-8
    pole  1      -1     0.64359425   -1.55377397  1e-8

    """

  with_tool(() => {
    expect run_command("(z^2-1)(z-2-i)^2/(z^2+2+2i) -w -3 3 -3 3 -s 8 -o a.ppm")
      == CommandResult { stdout: expected }
  })
}

test "it lists the uncertain boxes" with scenarios {
  expected = """
    0 zeros, 0 poles, 65 uncertain boxes

    uncertain  left  right  bottom   top     why
    65 boxes   -2    0.018  -0.0113  0.0197  the function jumps here

    """

  with_tool(() => {
    expect run_command("sqrt(z) -s 8 -o a.ppm") == CommandResult { stdout: expected }
    expect run_command("-s 40 -o a.ppm -sqrt(z)") == CommandResult { stdout: expected }
  })
}

test "a formula may start with a minus, before the options" with scenarios {
  expected = """
    3 zeros, 0 poles, 0 uncertain boxes

    kind  order  turns  re           im  within
    zero  1      +1     -3.14159265  0   1e-8
    zero  1      +1     0            0   1e-8
    zero  1      +1     3.14159265   0   1e-8

    """

  with_tool(() => {
    expect run_command("-sin(z) -w -4 4 -1 1 -s 40 -o a.svg") == CommandResult { stdout: expected }
    expect read_file("a.svg") is some(saved) and saved.contains("<title>f(z) = -sin(z)</title>")
  })
}

test "a mistake is explained, and nothing is written" with scenarios {
  with_tool(() => {
    expect run_command("z+*2 -o a.ppm")
      == refusal("expected a number, z, a function or (\n  z+*2\n    ^")
    expect run_command("z -w 1 0 0 1 -o a.ppm")
      == refusal("--window: each minimum has to be below its maximum")
    expect run_command("z -o a.png") == refusal("--out: the name has to end in .svg or .ppm")
    expect run_command("z -o ''") == refusal("--out: the path is empty (see --help)")
    expect run_command("z '' a.ppm").exit_code == 2
    expect run_command("z -s 0 -o a.ppm").exit_code == 2
    expect run_command("z -s 8193 -o a.ppm").exit_code == 2
    expect read_file_bytes("a.ppm") is none
  })
}

test "an exponent whose end is unclear is refused, and nothing is written" with scenarios {
  question = "is this in the exponent or after it? Write a^(b c) or a^b*c"
  with_tool(() => {
    expect run_command("e^iz-1 -o a.svg") == refusal("{question}\n  e^iz-1\n     ^")
    expect run_command("'1-e^-2 z' -o a.svg") == refusal("{question}\n  1-e^-2 z\n         ^")
    expect read_file_bytes("a.svg") is none
  })
}

test "an exponent whose end is clear is painted" with scenarios {
  one_zero = """
    1 zero, 0 poles, 0 uncertain boxes

    kind  order  turns  re  im  within
    zero  1      +1     0   0   1e-8

    """

  two_zeros = """
    2 zeros (4 by order), 0 poles, 0 uncertain boxes

    kind  order  turns  re  im  within
    zero  3      +3     0   0   1e-8
    zero  1      +1     1   0   1e-8

    """

  with_tool(() => {
    expect run_command("e^(iz)-1 -s 40 -o a.svg") == CommandResult { stdout: one_zero }
    expect run_command("'e^(i pi/2)z^2(z-1)e^z sin(z)' -s 40 -o a.ppm")
      == CommandResult { stdout: two_zeros }
  })
}

test "beside any formula, -h gives help and a mistyped option is refused" with scenarios {
  formula = each("z", "-z", "-sin(z)")
  with_tool(() => {
    help = run_command("{formula} -o a.ppm -h")
    expect help.exit_code == 0 and help.stdout.starts_with("usage: colorwheel")
    for typo in ["-x", "-e", "-s40", "-svg", "-size 40", "--sise=40", "-ob.ppm", "-o", "-w 0 1"] {
      expect run_command("{formula} -o a.ppm {typo}").exit_code == 2
      expect run_command("{typo} {formula} -o a.ppm").exit_code == 2
    }

    expect run_command("{formula} -s40 -o a.ppm").stderr.contains("Put a space before")
    expect read_file_bytes("a.ppm") is none and read_file_bytes("b.ppm") is none
  })
}

test "only the last name that's typed for -o is written" with scenarios {
  formula = each("z", "-z", "-sin(z)")
  (out, name) = each(
    ("-o a.ppm", "a.ppm"),
    ("--out a.ppm", "a.ppm"),
    ("--out=-sin.ppm", "-sin.ppm"),
    ("-o other.ppm --out=a.ppm", "a.ppm"),
    ("--out=other.ppm -o a.ppm", "a.ppm"),
  )

  line = each("{formula} {out}", "{out} {formula}")
  bystanders = ["z", "4", "other.ppm", formula]
  with_tool(() => {
    for file in bystanders { write_file(file, "mine") }
    expect run_command("{line} -s 4 -w 1 2 0 0.01").exit_code == 0
    expect read_file_bytes(name) is some(saved) and saved.starts_with("P6\n")
    for file in bystanders { expect read_file(file) == "mine" }
  })
}

test "a name for -o that looks like a formula isn't taken for one" with scenarios {
  line = each("-o -sin.ppm z", "z --out -sin.ppm", "-sin(z) -o -sin.ppm", "-o -sin(z) -o a.ppm")
  with_tool(() => {
    expect run_command(line)
      == refusal("--out: for a file whose name looks like an option, write ./NAME (see --help)")
    for file in ["z", "-sin.ppm", "a.ppm"] { expect read_file_bytes(file) is none }
  })
}

test "a picture that can't be saved is an error" with scenarios {
  with_tool(() => {
    result = run_command("z -s 4 -o nowhere/a.ppm")
    expect result.exit_code == 1 and result.stderr.contains("no such file or folder")
  })
}

test "a constant on the negative axis has its principal value" with scenarios {
  of_log = """
    1 zero, 0 poles, 0 uncertain boxes

    kind  order  turns  re  im          within
    zero  1      +1     0   3.14159265  1e-8

    """

  of_sqrt_and_arg = """
    1 zero, 1 pole, 0 uncertain boxes

    kind  order  turns  re          im  within
    zero  1      +1     0           1   1e-8
    pole  1      -1     3.14159265  0   1e-8

    """

  of_ln_and_root = """
    1 zero, 1 pole, 0 uncertain boxes

    kind  order  turns  re          im          within
    zero  1      +1     2.07944154  3.14159265  1e-8
    pole  1      -1     1           1.73205081  1e-8

    """

  of_power = """
    2 zeros, 0 poles, 0 uncertain boxes

    kind  order  turns  re    im  within
    zero  1      +1     -1.5  0   1e-8
    zero  1      +1     0.5   0   1e-8

    """

  with_tool(() => {
    expect run_command("'z-log(e^(-i pi))' -w -4 4 -4 4 -s 40 -o a.ppm")
      == CommandResult { stdout: of_log }
    expect run_command("'(z-sqrt(e^(-i pi)))/(z-arg(e^(-i pi)))' -w -4 4 -4 4 -s 40 -o a.ppm")
      == CommandResult { stdout: of_sqrt_and_arg }
    expect run_command(
      "'(z-ln((1-sqrt(3)i)^3))/(z-(8e^(-i pi))^(1/3))' -w -4 4 -4 4 -s 40 -o a.ppm"
    ) == CommandResult { stdout: of_ln_and_root }
    expect run_command("'(e^(-i pi))^z-i' -s 40 -o a.ppm") == CommandResult { stdout: of_power }
  })
}

test "a constant on the cut of asin or atan has its principal value" with scenarios {
  expected = """
    1 zero, 1 pole, 0 uncertain boxes

    kind  order  turns  re          im          within
    zero  1      +1     1.57079633  -1.3169579  1e-8
    pole  1      -1     1.57079633  0.54930614  1e-8

    """

  with_tool(() => {
    expect run_command("'(z-asin(2e^(-2i pi)))/(z-atan(2e^(-3i pi/2)))' -s 40 -o a.ppm")
      == CommandResult { stdout: expected }
  })
}

test "a constant beside a cut keeps its side, and mere rounding stays uncertain" with scenarios {
  below = """
    1 zero, 0 poles, 0 uncertain boxes

    kind  order  turns  re  im           within
    zero  1      +1     0   -3.14159265  1e-8

    """

  uncertain = """
    0 zeros, 0 poles, 16,641 uncertain boxes

    uncertain     left  right  bottom  top  why
    16,641 boxes  -2    2      -2      2    values here are lost in rounding

    """

  with_tool(() => {
    expect run_command("z-log(-1-1e-12i) -w -4 4 -4 4 -s 40 -o a.ppm")
      == CommandResult { stdout: below }
    expect run_command("z-log(sin(2pi)) -s 40 -o a.ppm") == CommandResult { stdout: uncertain }
  })
}

test "a constant on a cut is painted as it is when it's typed plainly" with scenarios {
  with_tool(() => {
    expect run_command("'(e^(-i pi))^z-i' -s 40 -o polar.ppm").exit_code == 0
    expect run_command("(-1)^z-i -s 40 -o plain.ppm").exit_code == 0
    expect read_file_bytes("polar.ppm") is some(polar) and read_file_bytes("plain.ppm") == polar
  })
}

test "2e-1 is a number, and 2e + 1 has Euler's" with scenarios {
  expected = """
    1 zero, 1 pole, 0 uncertain boxes

    kind  order  turns  re         im  within
    zero  1      +1     0.2        0   1e-7
    pole  1      -1     4.4365637  0   1e-7

    """

  with_tool(() => {
    expect run_command("'(z-2e-1)/(z-2e + 1)' -w -5 5 -5 5 -s 40 -o a.ppm")
      == CommandResult { stdout: expected }
  })
}

test "a mistake in a contour names the option, and nothing is written" with scenarios {
  with_tool(() => {
    expect run_command("1/z --contour 'circle(1, 1.5)' -s 40 -o a.ppm")
      == refusal("--contour: it leaves the window")
    expect run_command("-sin(z) --contour 'circle(z, 1)' -o a.ppm")
      == refusal("--contour: this has to be a constant, with no z\n  circle(z, 1)\n         ^")
    for shape in ["", "''", "-1", "-sin(1)", "'circle(0, 1)' --contour oval"] {
      refused = run_command("z -o a.ppm --contour {shape}")
      expect refused.exit_code == 2 and refused.stderr.contains("--contour")
    }

    expect read_file_bytes("a.ppm") is none
  })
}

test "an SVG has the last contour that's given, under its markers and in its key" with scenarios {
  with_tool(() => {
    expect run_command("z --contour oval --contour 'polygon(0, i, 1)' -s 8 -o a.svg").exit_code == 0
    saved = read_file("a.svg") else panic("no picture")
    below_markers = saved.cut_text(`<g id="markers">`).0
    expect below_markers.contains(`d="M400 400L400 200L600 400L400 400M`)
    expect saved.contains(">contour</text>")
  })
}

test "a removable singularity on the contour spoils nothing" with scenarios {
  expected = """
    0 zeros, 2 poles, 0 uncertain boxes

    kind  order  turns  re  im  within
    pole  1      -1     0   -1  1e-8
    pole  1      -1     0   1   1e-8

    turns along the contour: -1
    turns of the points inside: -1
    integral: 3.69200344 within 1e-8

    inside  order  loops  re  im  residue      within
    pole    1      +1     0   1   -0.5876006i  1e-8

    """

  with_tool(() => {
    expect run_command("'sin(z)/(z(z^2+1))' --contour 'semicircle(0, 2)' -s 40 -o a.svg")
      == CommandResult { stdout: expected }
  })
}

test "a zero inside has no residue, and a triple pole has one" with scenarios {
  expected = """
    1 zero, 1 pole (3 by order), 0 uncertain boxes

    kind  order  turns  re  im  within
    zero  1      +1     1   0   1e-8
    pole  3      -3     0   0   1e-8

    turns along the contour: -2
    turns of the points inside: -2
    integral: 0.81448698i within 1e-8

    inside  order  loops  re  im  residue     within
    zero    1      +1     1   0   -           -
    pole    3      +1     0   0   0.12962963  1e-8

    """

  with_tool(() => {
    expect run_command("'e^z(z-1)/(z^3(z+3))' --contour 'circle(i/4, sqrt(2))' -s 40 -o a.ppm")
      == CommandResult { stdout: expected }
  })
}

test "a contour that crosses itself loops both ways" with scenarios {
  expected = """
    1 zero, 2 poles, 0 uncertain boxes

    kind  order  turns  re  im  within
    zero  1      +1     0   1   1e-8
    pole  1      -1     -1  0   1e-8
    pole  1      -1     1   0   1e-8

    turns along the contour: 0
    turns of the points inside: 0
    integral: -6.28318531 within 1e-8

    inside  order  loops  re  im  residue   within
    pole    1      +1     -1  0   0.5+0.5i  1e-8
    pole    1      -1     1   0   0.5-0.5i  1e-8

    """

  with_tool(() => {
    expect run_command("'(z-i)/(z^2-1)' --contour 'polygon(-2-i, 2+i, 2-i, -2+i)' -s 40 -o a.svg")
      == CommandResult { stdout: expected }
  })
}

test "the turns and the integral of conj(z) come from its values" with scenarios {
  expected = """
    1 zero, 0 poles, 0 uncertain boxes

    kind  order  turns  re  im  within
    zero  1      -1     0   0   1e-8

    turns along the contour: -1
    turns of the points inside: -1
    integral: 6.28318531i within 1e-8

    inside  order  loops  re  im  residue  within
    zero    1      +1     0   0   -        -

    """

  with_tool(() => {
    expect run_command("'conj(z)' --contour 'circle(0,1)' -s 40 -o a.ppm")
      == CommandResult { stdout: expected }
  })
}

test "around an essential singularity, some points may be missing" with scenarios {
  expected = """
    0 zeros, 0 poles, 1 uncertain box

    uncertain  left     right  bottom   top     why
    1 box      -0.0128  0.018  -0.0113  0.0197  a singular point here has no order

    turns along the contour: +1
    turns of the points inside: 0 (some may be missing)
    integral: 3.14159265i within 1e-8

    """

  with_tool(() => {
    expect run_command("'z exp(1/z)' --contour 'circle(0, 1)' -s 40 -o a.ppm")
      == CommandResult { stdout: expected }
  })
}

test "a zero on the contour spoils its turns, but not its integral" with scenarios {
  expected = """
    1 zero, 1 pole, 0 uncertain boxes

    kind  order  turns  re   im   within
    zero  1      +1     0    0    1e-8
    pole  1      -1     0.5  0.5  1e-8

    turns along the contour: uncertain (it meets a zero)
    turns of the points inside: -1
    integral: -3.14159265+3.14159265i within 1e-8

    inside  order  loops  re   im   residue   within
    pole    1      +1     0.5  0.5  0.5+0.5i  1e-8

    """

  with_tool(() => {
    expect run_command("'z/(z-0.5-0.5i)' --contour 'polygon(0, 1, 1+i, i)' -s 40 -o a.ppm")
      == CommandResult { stdout: expected }
  })
}

test "a pole on the contour spoils both, and isn't inside" with scenarios {
  expected = """
    0 zeros, 2 poles, 0 uncertain boxes

    kind  order  turns  re   im   within
    pole  1      -1     0    0    1e-8
    pole  1      -1     0.6  0.8  1e-8

    turns along the contour: uncertain (it meets a pole)
    turns of the points inside: -1
    integral: uncertain (it meets a pole)

    inside  order  loops  re  im  residue    within
    pole    1      +1     0   0   -0.6+0.8i  1e-8

    """

  with_tool(() => {
    expect run_command("'1/(z(z-0.6-0.8i))' --contour 'circle(0, 1)' -s 40 -o a.svg")
      == CommandResult { stdout: expected }
  })
}

test "an SVG shows the report's turns and integral" with scenarios {
  expected = """

    turns along the contour: -1
    turns of the points inside: -1
    integral: 3.14159265 within 1e-8

    inside  order  loops  re  im  residue  within
    pole    1      +1     0   1   -0.5i    1e-8

    """

  with_tool(() => {
    printed = run_command("1/(z^2+1) --contour 'semicircle(0, 2)' -s 8 -o a.svg").stdout
    expect printed == run_command("1/(z^2+1) -s 8 -o plain.svg").stdout + expected
    saved = read_file("a.svg") else panic("no picture")
    expect saved.contains(">turns along the contour: -1</text>")
    expect saved.contains(">integral: 3.14159265 within 1e-8</text>")
    expect read_file("plain.svg") is some(plain) and not plain.contains("contour")
  })
}

test "an integral is written as a fraction of pi" with scenarios {
  expected = """
    0 zeros, 2 poles (6 by order), 0 uncertain boxes

    kind  order  turns  re  im  within
    pole  3      -3     0   -1  1e-8
    pole  3      -3     0   1   1e-8

    turns along the contour: -3
    turns of the points inside: -3
    integral: 3pi/8 within 1e-8

    inside  order  loops  re  im  residue   within
    pole    3      +1     0   1   -0.1875i  1e-8

    """

  with_tool(() => {
    expect run_command("'1/(z^2+1)^3' --contour 'semicircle(0, 2)' --pi -s 40 -o a.svg")
      == CommandResult { stdout: expected }
  })
}

test "--pi may come before a formula that starts with a minus" with scenarios {
  expected = """
    0 zeros, 1 pole, 0 uncertain boxes

    kind  order  turns  re  im  within
    pole  1      -1     0   0   1e-8

    turns along the contour: -1
    turns of the points inside: -1
    integral: -2pi i within 1e-8

    inside  order  loops  re  im  residue  within
    pole    1      +1     0   0   -1       1e-8

    """

  with_tool(() => {
    expect run_command("--pi '-sin(z)/z^2' --contour 'circle(0, 1)' -s 40 -o a.ppm")
      == CommandResult { stdout: expected }
  })
}

test "both parts of an integral may be multiples of pi" with scenarios {
  expected = """
    1 zero, 1 pole, 0 uncertain boxes

    kind  order  turns  re   im   within
    zero  1      +1     0    0    1e-8
    pole  1      -1     0.5  0.5  1e-8

    turns along the contour: uncertain (it meets a zero)
    turns of the points inside: -1
    integral: -pi+pi i within 1e-8

    inside  order  loops  re   im   residue   within
    pole    1      +1     0.5  0.5  0.5+0.5i  1e-8

    """

  with_tool(() => {
    expect run_command("'z/(z-0.5-0.5i)' --pi --contour 'polygon(0, 1, 1+i, i)' -s 40 -o a.ppm")
      == CommandResult { stdout: expected }
  })
}

test "one part may be a multiple of pi while the other isn't" with scenarios {
  expected = """
    0 zeros, 1 pole, 0 uncertain boxes

    kind  order  turns  re  im  within
    pole  1      -1     0   0   1e-8

    turns along the contour: -1
    turns of the points inside: -1
    integral: 2+2pi i/3 within 1e-8

    inside  order  loops  re  im  residue                 within
    pole    1      +1     0   0   0.33333333-0.31830989i  1e-8

    """

  with_tool(() => {
    expect run_command("'(1/3-i/pi)/z' --contour 'circle(0, 1)' --pi -s 40 -o a.svg")
      == CommandResult { stdout: expected }
  })
}

test "100pi is a multiple, and pi/13 isn't" with scenarios {
  expected = """
    0 zeros, 1 pole, 0 uncertain boxes

    kind  order  turns  re  im  within
    pole  1      -1     0   0   1e-8

    turns along the contour: -1
    turns of the points inside: -1
    integral: -100pi+0.24166097i within 1e-8

    inside  order  loops  re  im  residue         within
    pole    1      +1     0   0   0.03846154+50i  1e-8

    """

  with_tool(() => {
    expect run_command("'(1/26+50i)/z' --contour 'circle(0, 1)' --pi -s 40 -o a.ppm")
      == CommandResult { stdout: expected }
  })
}

test "a residue may be a multiple of pi, but not one over 100pi" with scenarios {
  expected = """
    1 zero, 2 poles, 0 uncertain boxes

    kind  order  turns  re      im          within
    zero  1      +1     6.8e-7  0.00082508  1e-8
    pole  1      -1     0       0           1e-8
    pole  1      -1     1       0           1e-8

    turns along the contour: -1
    turns of the points inside: -1
    integral: -1.64493407+1993.66008902i within 1e-8

    inside  order  loops  re      im          residue       within
    zero    1      +1     6.8e-7  0.00082508  -             -
    pole    1      +1     0       0           pi i/12       1e-8
    pole    1      +1     1       0           317.30085801  1e-8

    """

  with_tool(() => {
    expect run_command("'pi i/(12z)+101pi/(z-1)' --contour 'circle(0, 1.5)' --pi -s 40 -o a.ppm")
      == CommandResult { stdout: expected }
  })
}

test "--pi leaves an uncertain integral as it is, and the columns fit" with scenarios {
  expected = """
    2 zeros, 2 poles, 65 uncertain boxes

    kind  order  turns  re           im           within
    zero  1      +1     -0.00754645  -0.78348849  1e-8
    zero  1      +1     0.52987122   1.20880423   1e-8
    pole  1      -1     -1           1            1e-8
    pole  1      -1     1            0            1e-8

    uncertain  left  right  bottom   top     why
    65 boxes   -2    0.018  -0.0113  0.0197  the function jumps here

    turns along the contour: uncertain (it meets a pole)
    turns of the points inside: -1
    integral: uncertain (it meets a pole)

    inside  order  loops  re  im  residue             within
    pole    1      +1     -1  1   0.34657359+3pi i/4  1e-8

    """

  with_tool(() => {
    expect run_command(
      "'log(z)/(z+1-i)+1/(z-1)' --contour 'polygon(1, 2i, -2+i)' --pi -s 40 -o a.ppm"
    ) == CommandResult { stdout: expected }
  })
}

test "--pi leaves the places of poles in decimals" with scenarios {
  expected = """
    0 zeros, 3 poles, 0 uncertain boxes

    kind  order  turns  re           im  within
    pole  1      -1     -3.14159265  0   1e-8
    pole  1      -1     0            0   1e-8
    pole  1      -1     3.14159265   0   1e-8

    turns along the contour: -1
    turns of the points inside: -1
    integral: -2pi i within 1e-8

    inside  order  loops  re          im  residue  within
    pole    1      +1     3.14159265  0   -1       1e-8

    """

  with_tool(() => {
    expect run_command("'1/sin(z)' -w -4 4 -4 4 --contour 'circle(pi, 0.5)' --pi -s 40 -o a.ppm")
      == CommandResult { stdout: expected }
  })
}

test "--pi doesn't write a multiple that would make within false" with scenarios {
  line = "3.141593/z --contour 'circle(0, 1)' -s 8 -o a.ppm"
  with_tool(() => {
    printed = run_command("{line} --pi")
    expect printed.stdout.ends_with("  3.141593  1e-8\n") and printed == run_command(line)
  })
}

test "--pi changes a picture only in an SVG's integral" with scenarios {
  line = "1/(z^2+1) --contour 'semicircle(0, 2)' -s 8"
  with_tool(() => {
    for name in ["a.svg", "a.ppm"] {
      expect run_command("{line} -o plain-{name}").exit_code == 0
      expect run_command("{line} --pi -o {name}").stdout.contains("\nintegral: pi within 1e-8\n")
    }

    (some(plain), some(saved)) =
      (read_file("plain-a.svg"), read_file("a.svg")) else panic("no picture")
    expect saved.contains(">integral: pi within 1e-8</text>")
    expect saved == plain.replace("integral: 3.14159265 ", "integral: pi ")
    expect read_file_bytes("a.ppm") is some(pixels) and read_file_bytes("plain-a.ppm") == pixels
  })
}

test "without a contour, --pi does nothing" with scenarios {
  with_tool(() => {
    expect run_command("z-pi/2 --pi -s 8 -o a.svg") == run_command("z-pi/2 -s 8 -o plain.svg")
    expect read_file("a.svg") is some(saved) and read_file("plain.svg") == saved
    expect run_command("--help").stdout.contains("\n  --pi ")
  })
}

test "a formula may be spelled like --pi" with scenarios {
  (words, formula) = each(
    ("-pi", "-pi"),
    ("--pi -pi", "-pi"),
    ("-- --pi", "--pi"),
    ("--pi -- --pi", "--pi"),
    ("(--pi)", "(--pi)"),
  )
  with_tool(() => {
    expect run_command("-s 8 -o a.svg {words}")
      == CommandResult { stdout: "0 zeros, 0 poles, 0 uncertain boxes\n" }
    expect read_file("a.svg") is some(saved) and saved.contains("<title>f(z) = {formula}</title>")
  })
}

test "there has to be just one formula, and --pi takes no value" with scenarios {
  with_tool(() => {
    expect run_command("-o a.ppm")
      == refusal("too few arguments for FORMULA: expected 1 (see --help)")
    for words in ["z z", "z -pi", "-pi -sin(z)"] {
      expect run_command("{words} -o a.ppm")
        == refusal("too many arguments for FORMULA: expected 1 (see --help)")
    }

    expect run_command("z --pi=1 -o a.ppm") == refusal("--pi doesn't take a value (see --help)")
    expect read_file_bytes("a.ppm") is none
  })
}

test "a branch point isn't marked as a pole" with scenarios {
  at_zero = """

    uncertain  left  right   bottom   top     why
    1 box      0     0.0182  -0.0113  0.0197  the function jumps here

    """

  two_zeros = """
    2 zeros, 0 poles, 1 uncertain box

    kind  order  turns  re          im           within
    zero  1      +1     0.30901699  -0.95105652  1e-8
    zero  1      +1     0.30901699  0.95105652   1e-8

    """

  options = "-w 0 4 -2 2 -s 40 -o a.ppm"
  with_tool(() => {
    expect run_command("1/z^2+sqrt(z) {options}") == CommandResult { stdout: two_zeros + at_zero }
    expect run_command("z^(-1.0001) {options}")
      == CommandResult { stdout: "0 zeros, 0 poles, 1 uncertain box\n{at_zero}" }
    printed = run_command("1/z^3+log(z) {options}").stdout
    expect printed.contains(" 0 poles, 1 uncertain box\n") and printed.ends_with(at_zero)
  })
}

test "two cuts side by side are uncertain all along" with scenarios {
  near = """
    1 zero, 0 poles, 65 uncertain boxes

    kind  order  turns  re        im  within
    zero  1      +1     0.999992  0   1e-8

    uncertain  left  right  bottom   top     why
    65 boxes   -2    0.018  -0.0113  0.0197  the function jumps here

    """

  from_afar = """
    1 zero, 0 poles, 65 uncertain boxes

    kind  order  turns  re      im  within
    zero  1      +1     99.995  0   0.00001

    uncertain  left  right  bottom  top  why
    65 boxes   -600  5.4    -3.4    5.9  the function jumps here

    """

  with_tool(() => {
    expect run_command("sqrt(z+0.004i)sqrt(z-0.004i)-1 -s 40 -o a.ppm")
      == CommandResult { stdout: near }
    expect run_command("sqrt(z+i)sqrt(z-i)-100 -w -600 600 -600 600 -s 40 -o a.ppm")
      == CommandResult { stdout: from_afar }
  })
}

test "a forgotten formula is refused with --pi too, and the picture is kept" with scenarios {
  with_tool(() => {
    write_file("a.svg", "mine")
    expect run_command("--pi --contour 'circle(0, 1)' -o a.svg")
      == refusal("too few arguments for FORMULA: expected 1 (see --help)")
    expect read_file("a.svg") == "mine"
  })
}

test "a pole near a cut has a residue that covers the true one, or is uncertain" with scenarios {
  formula =
    each("1/(z+0.1-0.05i)^12+log(z)", "1/(z+0.1-0.05i)^11+sqrt(z)", "1/(z+0.05-0.03i)^8+z^2 log(z)")
  with_tool(() => {
    printed = run_command("'{formula}' --contour 'circle(0, 1)' -s 8 -o a.ppm").stdout
    [_, inside] = printed.lines().filter(line => line.starts_with("pole "))
      else panic("the pole isn't in both tables")

    residue = inside.words().list()[5..]
    expect residue is ["uncertain", "-"] or residue is ["0", _]
  })
}

test "a pole beside a cut keeps all the digits of its residue" with scenarios {
  expected = """
    1 zero, 1 pole (2 by order), 65 uncertain boxes

    kind  order  turns  re  im   within
    zero  1      +1     1   0    1e-8
    pole  2      -2     -1  0.1  1e-8

    uncertain  left  right  bottom   top     why
    65 boxes   -2    0.018  -0.0113  0.0197  the function jumps here

    turns along the contour: -2
    turns of the points inside: -2
    integral: 0.62209756-6.22097555i within 1e-8

    inside  order  loops  re  im   residue                 within
    pole    2      +1     -1  0.1  -0.99009901-0.0990099i  1e-8

    """

  with_tool(() => {
    expect run_command("'log(z)/(z+1-0.1i)^2' --contour 'circle(-1+0.1i, 0.05)' -s 40 -o a.ppm")
      == CommandResult { stdout: expected }
  })
}

test "a constant that has lost its digits makes no zero" with scenarios {
  expected = """
    0 zeros, 0 poles, 16,641 uncertain boxes

    uncertain     left  right  bottom  top  why
    16,641 boxes  -2    2      -2      2    values here are lost in rounding

    """

  formula = each("z-1e8sqrt(1-cos(1e-8))", "z-sqrt(1e20+1-1e20)", "z^(1e17+1-1e17)")
  with_tool(() => {
    expect run_command("{formula} -s 40 -o a.ppm") == CommandResult { stdout: expected }
  })
}

test "arithmetic on small whole numbers is exact" with scenarios {
  expected = """
    1 zero, 1 pole (2 by order), 0 uncertain boxes

    kind  order  turns  re  im  within
    zero  1      +1     1   0   1e-8
    pole  2      -2     0   0   1e-8

    turns along the contour: -2
    turns of the points inside: -2
    integral: 9.42477796i within 1e-8

    inside  order  loops  re  im  residue  within
    pole    2      +1     0   0   1.5      1e-8

    """

  formula = "(z-1-sqrt(2^2-4))cos(sqrt(z))/z^(3-1)"
  with_tool(() => {
    expect run_command("{formula} --contour 'circle(0, 0.5)' -s 40 -o a.ppm")
      == CommandResult { stdout: expected }
  })
}

// Whole runs that test --contour and its report.
import server/scenarios { CommandResult, read_file, read_file_bytes, run_command }
import ../main { refusal, with_tool }

test "a mistake in a contour names the option, and nothing is written" with scenarios {
  with_tool(() => {
    expect run_command("1/z --contour 'circle(1, 1.5)' -s 40 -o a.ppm")
      == refusal("--contour: it leaves the window")
    expect run_command("-sin(z) --contour 'circle(z, 1)' -o a.ppm")
      == refusal("--contour: this has to be a constant, with no z\n  circle(z, 1)\n         ^")
    for shape in ["", "''", "-1", "-sin(1)", "'circle(0, 1)' --contour oval"] {
      refused = run_command("z -o a.ppm --contour {shape}")
      expect refused.exit_code == 2 and refused.stderr.contains("--contour")
    }

    expect read_file_bytes("a.ppm") is none
  })
}

test "an SVG has the last contour that's given, under its markers and in its key" with scenarios {
  with_tool(() => {
    expect run_command("z --contour oval --contour 'polygon(0, i, 1)' -s 8 -o a.svg").exit_code == 0
    saved = read_file("a.svg") else panic("no picture")
    below_markers = saved.cut_text(`<g id="markers">`).0
    expect below_markers.contains(`d="M400 400L400 200L600 400L400 400M`)
    expect saved.contains(">contour</text>")
  })
}

test "an SVG shows the report's turns and integral" with scenarios {
  expected = """

    turns along the contour: -1
    turns of the points inside: -1
    integral: 3.14159265 within 1e-8

    inside  order  loops  re  im  residue  within
    pole    1      +1     0   1   -0.5i    1e-8

    """

  with_tool(() => {
    printed = run_command("1/(z^2+1) --contour 'semicircle(0, 2)' -s 8 -o a.svg").stdout
    expect printed == run_command("1/(z^2+1) -s 8 -o plain.svg").stdout + expected
    saved = read_file("a.svg") else panic("no picture")
    expect saved.contains(">turns along the contour: -1</text>")
    expect saved.contains(">integral: 3.14159265 within 1e-8</text>")
    expect read_file("plain.svg") is some(plain) and not plain.contains("contour")
  })
}

test "a zero inside has no residue, and a triple pole has one" with scenarios {
  expected = """
    1 zero, 1 pole (3 by order), 0 uncertain boxes

    kind  order  turns  re  im  within
    zero  1      +1     1   0   1e-8
    pole  3      -3     0   0   1e-8

    turns along the contour: -2
    turns of the points inside: -2
    integral: 0.81448698i within 1e-8

    inside  order  loops  re  im  residue     within
    zero    1      +1     1   0   -           -
    pole    3      +1     0   0   0.12962963  1e-8

    """

  with_tool(() => {
    expect run_command("'e^z(z-1)/(z^3(z+3))' --contour 'circle(i/4, sqrt(2))' -s 40 -o a.ppm")
      == CommandResult { stdout: expected }
  })
}

test "a contour that crosses itself loops both ways" with scenarios {
  expected = """
    1 zero, 2 poles, 0 uncertain boxes

    kind  order  turns  re  im  within
    zero  1      +1     0   1   1e-8
    pole  1      -1     -1  0   1e-8
    pole  1      -1     1   0   1e-8

    turns along the contour: 0
    turns of the points inside: 0
    integral: -6.28318531 within 1e-8

    inside  order  loops  re  im  residue   within
    pole    1      +1     -1  0   0.5+0.5i  1e-8
    pole    1      -1     1   0   0.5-0.5i  1e-8

    """

  with_tool(() => {
    expect run_command("'(z-i)/(z^2-1)' --contour 'polygon(-2-i, 2+i, 2-i, -2+i)' -s 40 -o a.svg")
      == CommandResult { stdout: expected }
  })
}

test "the turns and the integral of conj(z) come from its values" with scenarios {
  expected = """
    1 zero, 0 poles, 0 uncertain boxes

    kind  order  turns  re  im  within
    zero  1      -1     0   0   1e-8

    turns along the contour: -1
    turns of the points inside: -1
    integral: 6.28318531i within 1e-8

    inside  order  loops  re  im  residue  within
    zero    1      +1     0   0   -        -

    """

  with_tool(() => {
    expect run_command("'conj(z)' --contour 'circle(0,1)' -s 40 -o a.ppm")
      == CommandResult { stdout: expected }
  })
}

test "around an essential singularity, some points may be missing" with scenarios {
  expected = """
    0 zeros, 0 poles, 1 uncertain box

    uncertain  left     right  bottom   top     why
    1 box      -0.0128  0.018  -0.0113  0.0197  a singular point here has no order

    turns along the contour: +1
    turns of the points inside: 0 (some may be missing)
    integral: 3.14159265i within 1e-8

    """

  with_tool(() => {
    expect run_command("'z exp(1/z)' --contour 'circle(0, 1)' -s 40 -o a.ppm")
      == CommandResult { stdout: expected }
  })
}

test "an integral that's lost in rounding is uncertain, though the turns aren't" with scenarios {
  expected = """
    0 zeros, 0 poles, 0 uncertain boxes

    turns along the contour: 0
    turns of the points inside: 0
    integral: uncertain

    """

  with_tool(() => {
    expect run_command("exp(50z) --contour 'circle(0, 1)' -s 40 -o a.ppm")
      == CommandResult { stdout: expected }
  })
}

test "a removable singularity on the contour spoils nothing" with scenarios {
  expected = """
    0 zeros, 2 poles, 0 uncertain boxes

    kind  order  turns  re  im  within
    pole  1      -1     0   -1  1e-8
    pole  1      -1     0   1   1e-8

    turns along the contour: -1
    turns of the points inside: -1
    integral: 3.69200344 within 1e-8

    inside  order  loops  re  im  residue      within
    pole    1      +1     0   1   -0.5876006i  1e-8

    """

  with_tool(() => {
    expect run_command("'sin(z)/(z(z^2+1))' --contour 'semicircle(0, 2)' -s 40 -o a.svg")
      == CommandResult { stdout: expected }
  })
}

test "a zero on the contour spoils its turns, but not its integral" with scenarios {
  expected = """
    1 zero, 1 pole, 0 uncertain boxes

    kind  order  turns  re   im   within
    zero  1      +1     0    0    1e-8
    pole  1      -1     0.5  0.5  1e-8

    turns along the contour: uncertain (it meets a zero)
    turns of the points inside: -1
    integral: -3.14159265+3.14159265i within 1e-8

    inside  order  loops  re   im   residue   within
    pole    1      +1     0.5  0.5  0.5+0.5i  1e-8

    """

  with_tool(() => {
    expect run_command("'z/(z-0.5-0.5i)' --contour 'polygon(0, 1, 1+i, i)' -s 40 -o a.ppm")
      == CommandResult { stdout: expected }
  })
}

test "a pole on the contour spoils both, and isn't inside" with scenarios {
  expected = """
    0 zeros, 2 poles, 0 uncertain boxes

    kind  order  turns  re   im   within
    pole  1      -1     0    0    1e-8
    pole  1      -1     0.6  0.8  1e-8

    turns along the contour: uncertain (it meets a pole)
    turns of the points inside: -1
    integral: uncertain (it meets a pole)

    inside  order  loops  re  im  residue    within
    pole    1      +1     0   0   -0.6+0.8i  1e-8

    """

  with_tool(() => {
    expect run_command("'1/(z(z-0.6-0.8i))' --contour 'circle(0, 1)' -s 40 -o a.svg")
      == CommandResult { stdout: expected }
  })
}

test "a pole has no residue if abs is applied to z" with scenarios {
  expected = """
    0 zeros, 1 pole, 0 uncertain boxes

    kind  order  turns  re  im  within
    pole  1      -1     0   0   1e-8

    turns along the contour: -1
    turns of the points inside: -1
    integral: 12.56637061i within 1e-8

    inside  order  loops  re  im  residue  within
    pole    1      +1     0   0   -        -

    """

  line = "(abs(z)+1)/z --contour 'circle(1, 0.5)' --contour 'circle(0, 1)' -s 40 -o a.ppm"
  with_tool(() => {
    expect run_command(line) == CommandResult { stdout: expected }
  })
}

test "a pole near a cut has a residue that covers the true one, or is uncertain" with scenarios {
  formula =
    each("1/(z+0.1-0.05i)^12+log(z)", "1/(z+0.1-0.05i)^11+sqrt(z)", "1/(z+0.05-0.03i)^8+z^2 log(z)")
  with_tool(() => {
    printed = run_command("'{formula}' --contour 'circle(0, 1)' -s 8 -o a.ppm").stdout
    [_, inside] = printed.lines().filter(line => line.starts_with("pole "))
      else panic("the pole isn't in both tables")

    residue = inside.words().list()[5..]
    expect residue is ["uncertain", "-"] or residue is ["0", _]
  })
}

test "a pole beside a cut keeps all the digits of its residue" with scenarios {
  expected = """
    1 zero, 1 pole (2 by order), 65 uncertain boxes

    kind  order  turns  re  im   within
    zero  1      +1     1   0    1e-8
    pole  2      -2     -1  0.1  1e-8

    uncertain  left  right  bottom   top     why
    65 boxes   -2    0.018  -0.0113  0.0197  the function jumps here

    turns along the contour: -2
    turns of the points inside: -2
    integral: 0.62209756-6.22097555i within 1e-8

    inside  order  loops  re  im   residue                 within
    pole    2      +1     -1  0.1  -0.99009901-0.0990099i  1e-8

    """

  with_tool(() => {
    expect run_command("'log(z)/(z+1-0.1i)^2' --contour 'circle(-1+0.1i, 0.05)' -s 40 -o a.ppm")
      == CommandResult { stdout: expected }
  })
}

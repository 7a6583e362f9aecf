// Whole runs that test what --pi writes.
import server/scenarios { CommandResult, read_file, read_file_bytes, run_command }
import ../main { with_tool }

test "an integral is written as a fraction of pi" with scenarios {
  expected = """
    0 zeros, 2 poles (6 by order), 0 uncertain boxes

    kind  order  turns  re  im  within
    pole  3      -3     0   -1  1e-8
    pole  3      -3     0   1   1e-8

    turns along the contour: -3
    turns of the points inside: -3
    integral: 3pi/8 within 1e-8

    inside  order  loops  re  im  residue   within
    pole    3      +1     0   1   -0.1875i  1e-8

    """

  with_tool(() => {
    expect run_command("'1/(z^2+1)^3' --contour 'semicircle(0, 2)' --pi -s 40 -o a.svg")
      == CommandResult { stdout: expected }
  })
}

test "a clockwise contour around poles of gamma gives a negative multiple" with scenarios {
  expected = """
    0 zeros, 4 poles, 0 uncertain boxes

    kind  order  turns  re  im  within
    pole  1      -1     -3  0   1e-8
    pole  1      -1     -2  0   1e-8
    pole  1      -1     -1  0   1e-8
    pole  1      -1     0   0   1e-8

    turns along the contour: +3
    turns of the points inside: +3
    integral: -pi i within 1e-8

    inside  order  loops  re  im  residue  within
    pole    1      -1     -2  0   0.5      1e-8
    pole    1      -1     -1  0   -1       1e-8
    pole    1      -1     0   0   1        1e-8

    """

  shape = "polygon(0.5-i, -2.5-i, -2.5+i, 0.5+i)"
  line = "gamma(z) -w -3.5 3.5 -2 2 --bands grid --contour '{shape}' --pi -s 40 -o a.svg"
  with_tool(() => {
    expect run_command(line) == CommandResult { stdout: expected }
  })
}

test "both parts of an integral may be multiples of pi" with scenarios {
  expected = """
    1 zero, 1 pole, 0 uncertain boxes

    kind  order  turns  re   im   within
    zero  1      +1     0    0    1e-8
    pole  1      -1     0.5  0.5  1e-8

    turns along the contour: uncertain (it meets a zero)
    turns of the points inside: -1
    integral: -pi+pi i within 1e-8

    inside  order  loops  re   im   residue   within
    pole    1      +1     0.5  0.5  0.5+0.5i  1e-8

    """

  with_tool(() => {
    expect run_command("'z/(z-0.5-0.5i)' --pi --contour 'polygon(0, 1, 1+i, i)' -s 40 -o a.ppm")
      == CommandResult { stdout: expected }
  })
}

test "one part may be a multiple of pi while the other isn't" with scenarios {
  expected = """
    0 zeros, 1 pole, 0 uncertain boxes

    kind  order  turns  re  im  within
    pole  1      -1     0   0   1e-8

    turns along the contour: -1
    turns of the points inside: -1
    integral: 2+2pi i/3 within 1e-8

    inside  order  loops  re  im  residue                 within
    pole    1      +1     0   0   0.33333333-0.31830989i  1e-8

    """

  with_tool(() => {
    expect run_command("'(1/3-i/pi)/z' --contour 'circle(0, 1)' --pi -s 40 -o a.svg")
      == CommandResult { stdout: expected }
  })
}

test "100pi is a multiple, and pi/13 isn't" with scenarios {
  expected = """
    0 zeros, 1 pole, 0 uncertain boxes

    kind  order  turns  re  im  within
    pole  1      -1     0   0   1e-8

    turns along the contour: -1
    turns of the points inside: -1
    integral: -100pi+0.24166097i within 1e-8

    inside  order  loops  re  im  residue         within
    pole    1      +1     0   0   0.03846154+50i  1e-8

    """

  with_tool(() => {
    expect run_command("'(1/26+50i)/z' --contour 'circle(0, 1)' --pi -s 40 -o a.ppm")
      == CommandResult { stdout: expected }
  })
}

test "a residue may be a multiple of pi, but not one over 100pi" with scenarios {
  expected = """
    1 zero, 2 poles, 0 uncertain boxes

    kind  order  turns  re      im          within
    zero  1      +1     6.8e-7  0.00082508  1e-8
    pole  1      -1     0       0           1e-8
    pole  1      -1     1       0           1e-8

    turns along the contour: -1
    turns of the points inside: -1
    integral: -1.64493407+1993.66008902i within 1e-8

    inside  order  loops  re      im          residue       within
    zero    1      +1     6.8e-7  0.00082508  -             -
    pole    1      +1     0       0           pi i/12       1e-8
    pole    1      +1     1       0           317.30085801  1e-8

    """

  with_tool(() => {
    expect run_command("'pi i/(12z)+101pi/(z-1)' --contour 'circle(0, 1.5)' --pi -s 40 -o a.ppm")
      == CommandResult { stdout: expected }
  })
}

test "--pi leaves an uncertain integral as it is, and the columns fit" with scenarios {
  expected = """
    2 zeros, 2 poles, 65 uncertain boxes

    kind  order  turns  re           im           within
    zero  1      +1     -0.00754645  -0.78348849  1e-8
    zero  1      +1     0.52987122   1.20880423   1e-8
    pole  1      -1     -1           1            1e-8
    pole  1      -1     1            0            1e-8

    uncertain  left  right  bottom   top     why
    65 boxes   -2    0.018  -0.0113  0.0197  the function jumps here

    turns along the contour: uncertain (it meets a pole)
    turns of the points inside: -1
    integral: uncertain (it meets a pole)

    inside  order  loops  re  im  residue             within
    pole    1      +1     -1  1   0.34657359+3pi i/4  1e-8

    """

  with_tool(() => {
    expect run_command(
      "'log(z)/(z+1-i)+1/(z-1)' --contour 'polygon(1, 2i, -2+i)' --pi -s 40 -o a.ppm"
    ) == CommandResult { stdout: expected }
  })
}

test "--pi leaves the places of poles in decimals" with scenarios {
  expected = """
    0 zeros, 3 poles, 0 uncertain boxes

    kind  order  turns  re           im  within
    pole  1      -1     -3.14159265  0   1e-8
    pole  1      -1     0            0   1e-8
    pole  1      -1     3.14159265   0   1e-8

    turns along the contour: -1
    turns of the points inside: -1
    integral: -2pi i within 1e-8

    inside  order  loops  re          im  residue  within
    pole    1      +1     3.14159265  0   -1       1e-8

    """

  with_tool(() => {
    expect run_command("'1/sin(z)' -w -4 4 -4 4 --contour 'circle(pi, 0.5)' --pi -s 40 -o a.ppm")
      == CommandResult { stdout: expected }
  })
}

test "--pi doesn't write a multiple that would make within false" with scenarios {
  line = "3.141593/z --contour 'circle(0, 1)' -s 8 -o a.ppm"
  with_tool(() => {
    printed = run_command("{line} --pi")
    expect printed.stdout.ends_with("  3.141593  1e-8\n") and printed == run_command(line)
  })
}

test "--pi changes a picture only in an SVG's integral" with scenarios {
  line = "1/(z^2+1) --contour 'semicircle(0, 2)' -s 8"
  with_tool(() => {
    for name in ["a.svg", "a.ppm"] {
      expect run_command("{line} -o plain-{name}").exit_code == 0
      expect run_command("{line} --pi -o {name}").stdout.contains("\nintegral: pi within 1e-8\n")
    }

    (some(plain), some(saved)) =
      (read_file("plain-a.svg"), read_file("a.svg")) else panic("no picture")
    expect saved.contains(">integral: pi within 1e-8</text>")
    expect saved == plain.replace("integral: 3.14159265 ", "integral: pi ")
    expect read_file_bytes("a.ppm") is some(pixels) and read_file_bytes("plain-a.ppm") == pixels
  })
}

test "without a contour, --pi does nothing" with scenarios {
  with_tool(() => {
    expect run_command("z-pi/2 --pi -s 8 -o a.svg") == run_command("z-pi/2 -s 8 -o plain.svg")
    expect read_file("a.svg") is some(saved) and read_file("plain.svg") == saved
    expect run_command("--help").stdout.contains("\n  --pi ")
  })
}

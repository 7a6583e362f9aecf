// Whole runs that test the value that a constant takes, and how exact it is.
import server/scenarios { CommandResult, read_file_bytes, run_command }
import ../main { uncertain_all_over, with_tool }

const lost = "values here are lost in rounding"

test "a constant on the negative axis has its principal value" with scenarios {
  of_log = """
    1 zero, 0 poles, 0 uncertain boxes

    kind  order  turns  re  im          within
    zero  1      +1     0   3.14159265  1e-8

    """

  of_sqrt_and_arg = """
    1 zero, 1 pole, 0 uncertain boxes

    kind  order  turns  re          im  within
    zero  1      +1     0           1   1e-8
    pole  1      -1     3.14159265  0   1e-8

    """

  of_ln_and_root = """
    1 zero, 1 pole, 0 uncertain boxes

    kind  order  turns  re          im          within
    zero  1      +1     2.07944154  3.14159265  1e-8
    pole  1      -1     1           1.73205081  1e-8

    """

  of_power = """
    2 zeros, 0 poles, 0 uncertain boxes

    kind  order  turns  re    im  within
    zero  1      +1     -1.5  0   1e-8
    zero  1      +1     0.5   0   1e-8

    """

  with_tool(() => {
    expect run_command("'z-log(e^(-i pi))' -w -4 4 -4 4 -s 40 -o a.ppm")
      == CommandResult { stdout: of_log }
    expect run_command("'(z-sqrt(e^(-i pi)))/(z-arg(e^(-i pi)))' -w -4 4 -4 4 -s 40 -o a.ppm")
      == CommandResult { stdout: of_sqrt_and_arg }
    expect run_command(
      "'(z-ln((1-sqrt(3)i)^3))/(z-(8e^(-i pi))^(1/3))' -w -4 4 -4 4 -s 40 -o a.ppm"
    ) == CommandResult { stdout: of_ln_and_root }
    expect run_command("'(e^(-i pi))^z-i' -s 40 -o a.ppm") == CommandResult { stdout: of_power }
  })
}

test "a constant on the cut of asin or atan has its principal value" with scenarios {
  expected = """
    1 zero, 1 pole, 0 uncertain boxes

    kind  order  turns  re          im          within
    zero  1      +1     1.57079633  -1.3169579  1e-8
    pole  1      -1     1.57079633  0.54930614  1e-8

    """

  with_tool(() => {
    expect run_command("'(z-asin(2e^(-2i pi)))/(z-atan(2e^(-3i pi/2)))' -s 40 -o a.ppm")
      == CommandResult { stdout: expected }
  })
}

test "a constant on a cut is painted as it is when it's typed plainly" with scenarios {
  with_tool(() => {
    expect run_command("'(e^(-i pi))^z-i' -s 40 -o polar.ppm").exit_code == 0
    expect run_command("(-1)^z-i -s 40 -o plain.ppm").exit_code == 0
    expect read_file_bytes("polar.ppm") is some(polar) and read_file_bytes("plain.ppm") == polar
  })
}

test "a constant beside a cut keeps its side, and mere rounding stays uncertain" with scenarios {
  below = """
    1 zero, 0 poles, 0 uncertain boxes

    kind  order  turns  re  im           within
    zero  1      +1     0   -3.14159265  1e-8

    """

  with_tool(() => {
    expect run_command("z-log(-1-1e-12i) -w -4 4 -4 4 -s 40 -o a.ppm")
      == CommandResult { stdout: below }
    expect run_command("z-log(sin(2pi)) -s 40 -o a.ppm") == uncertain_all_over(lost)
  })
}

test "a constant that has lost its digits makes no zero" with scenarios {
  formula = each("z-1e8sqrt(1-cos(1e-8))", "z-sqrt(1e20+1-1e20)", "z^(1e17+1-1e17)")
  with_tool(() => {
    expect run_command("{formula} -s 40 -o a.ppm") == uncertain_all_over(lost)
  })
}

test "a 0 that isn't small arithmetic keeps its rounding under a root" with scenarios {
  expected = """
    1 zero, 0 poles, 0 uncertain boxes

    kind  order  turns  re  im  within
    zero  1      +1     0   0   0.00001

    """

  with_tool(() => {
    expect run_command("z-sqrt(pi-pi) -s 40 -o a.ppm") == CommandResult { stdout: expected }
  })
}

test "arithmetic on small whole numbers is exact" with scenarios {
  expected = """
    1 zero, 1 pole (2 by order), 0 uncertain boxes

    kind  order  turns  re  im  within
    zero  1      +1     1   0   1e-8
    pole  2      -2     0   0   1e-8

    turns along the contour: -2
    turns of the points inside: -2
    integral: 9.42477796i within 1e-8

    inside  order  loops  re  im  residue  within
    pole    2      +1     0   0   1.5      1e-8

    """

  formula = "(z-1-sqrt(2^2-4))cos(sqrt(z))/z^(3-1)"
  with_tool(() => {
    expect run_command("{formula} --contour 'circle(0, 0.5)' -s 40 -o a.ppm")
      == CommandResult { stdout: expected }
  })
}

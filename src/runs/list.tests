// Whole runs that test the list of zeros, poles and uncertain boxes.
import server/scenarios { CommandResult, run_command }
import ../main { uncertain_all_over, with_tool }

test "it lists each zero and pole" with scenarios {
  expected = """
    3 zeros (4 by order), 2 poles, 0 uncertain boxes

    kind  order  turns  re           im           within
    zero  1      +1     -1           0            1e-8
    zero  1      +1     1            0            1e-8
    zero  2      +2     2            1            1e-8
    pole  1      -1     -0.64359425  1.55377397   1e-8
    pole  1      -1     0.64359425   -1.55377397  1e-8

    """

  with_tool(() => {
    expect run_command("(z^2-1)(z-2-i)^2/(z^2+2+2i) -w -3 3 -3 3 -s 8 -o a.ppm")
      == CommandResult { stdout: expected }
  })
}

test "it lists the uncertain boxes" with scenarios {
  expected = """
    0 zeros, 0 poles, 65 uncertain boxes

    uncertain  left  right  bottom   top     why
    65 boxes   -2    0.018  -0.0113  0.0197  the function jumps here

    """

  with_tool(() => {
    expect run_command("sqrt(z) -s 8 -o a.ppm") == CommandResult { stdout: expected }
    expect run_command("-s 40 -o a.ppm -sqrt(z)") == CommandResult { stdout: expected }
  })
}

test "a formula that's nowhere defined is uncertain all over" with scenarios {
  with_tool(() => {
    expect run_command("z/0 -s 40 -o a.ppm")
      == uncertain_all_over("values here are undefined or too large to compute")
  })
}

test "a branch point isn't marked as a pole" with scenarios {
  at_zero = """

    uncertain  left  right   bottom   top     why
    1 box      0     0.0182  -0.0113  0.0197  the function jumps here

    """

  two_zeros = """
    2 zeros, 0 poles, 1 uncertain box

    kind  order  turns  re          im           within
    zero  1      +1     0.30901699  -0.95105652  1e-8
    zero  1      +1     0.30901699  0.95105652   1e-8

    """

  options = "-w 0 4 -2 2 -s 40 -o a.ppm"
  with_tool(() => {
    expect run_command("1/z^2+sqrt(z) {options}") == CommandResult { stdout: two_zeros + at_zero }
    expect run_command("z^(-1.0001) {options}")
      == CommandResult { stdout: "0 zeros, 0 poles, 1 uncertain box\n{at_zero}" }
    printed = run_command("1/z^3+log(z) {options}").stdout
    expect printed.contains(" 0 poles, 1 uncertain box\n") and printed.ends_with(at_zero)
  })
}

test "a faint cut that's wholly inside a box makes it uncertain" with scenarios {
  expected = """
    0 zeros, 0 poles, 1 uncertain box

    uncertain  left     right  bottom   top     why
    1 box      -0.0128  0.018  -0.0113  0.0197  the function jumps here

    """

  with_tool(() => {
    expect run_command("'(1+1e-6 log((z-0.01)/z))/z^3' -s 40 -o a.ppm")
      == CommandResult { stdout: expected }
  })
}

test "two cuts side by side are uncertain all along" with scenarios {
  near = """
    1 zero, 0 poles, 65 uncertain boxes

    kind  order  turns  re        im  within
    zero  1      +1     0.999992  0   1e-8

    uncertain  left  right  bottom   top     why
    65 boxes   -2    0.018  -0.0113  0.0197  the function jumps here

    """

  from_afar = """
    1 zero, 0 poles, 65 uncertain boxes

    kind  order  turns  re      im  within
    zero  1      +1     99.995  0   0.00001

    uncertain  left  right  bottom  top  why
    65 boxes   -600  5.4    -3.4    5.9  the function jumps here

    """

  with_tool(() => {
    expect run_command("sqrt(z+0.004i)sqrt(z-0.004i)-1 -s 40 -o a.ppm")
      == CommandResult { stdout: near }
    expect run_command("sqrt(z+i)sqrt(z-i)-100 -w -600 600 -600 600 -s 40 -o a.ppm")
      == CommandResult { stdout: from_afar }
  })
}

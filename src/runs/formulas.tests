// Whole runs that test how a formula is read.
import server/scenarios { CommandResult, read_file_bytes, run_command }
import ../main { refusal, with_tool }

test "a factor right after a divisor is refused" with scenarios {
  question = "is this above or below the line? Write a/(b c) or a/b*c"
  with_tool(() => {
    expect run_command("1/2z -o a.ppm") == refusal("{question}\n  1/2z\n     ^")
  })
}

test "an exponent whose end is unclear is refused, and nothing is written" with scenarios {
  question = "is this in the exponent or after it? Write a^(b c) or a^b*c"
  with_tool(() => {
    expect run_command("e^iz-1 -o a.svg") == refusal("{question}\n  e^iz-1\n     ^")
    expect run_command("'1-e^-2 z' -o a.svg") == refusal("{question}\n  1-e^-2 z\n         ^")
    expect read_file_bytes("a.svg") is none
  })
}

test "an exponent whose end is clear is painted" with scenarios {
  one_zero = """
    1 zero, 0 poles, 0 uncertain boxes

    kind  order  turns  re  im  within
    zero  1      +1     0   0   1e-8

    """

  two_zeros = """
    2 zeros (4 by order), 0 poles, 0 uncertain boxes

    kind  order  turns  re  im  within
    zero  3      +3     0   0   1e-8
    zero  1      +1     1   0   1e-8

    """

  with_tool(() => {
    expect run_command("e^(iz)-1 -s 40 -o a.svg") == CommandResult { stdout: one_zero }
    expect run_command("'e^(i pi/2)z^2(z-1)e^z sin(z)' -s 40 -o a.ppm")
      == CommandResult { stdout: two_zeros }
  })
}

test "2e-1 is a number, and 2e + 1 has Euler's" with scenarios {
  expected = """
    1 zero, 1 pole, 0 uncertain boxes

    kind  order  turns  re         im  within
    zero  1      +1     0.2        0   1e-7
    pole  1      -1     4.4365637  0   1e-7

    """

  with_tool(() => {
    expect run_command("'(z-2e-1)/(z-2e + 1)' -w -5 5 -5 5 -s 40 -o a.ppm")
      == CommandResult { stdout: expected }
  })
}

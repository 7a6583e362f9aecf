// Whole runs that test the command line, where a formula may look like an option.
import server/scenarios { CommandResult, read_file, read_file_bytes, run_command, write_file }
import ../main { refusal, with_tool }

test "a formula may start with a minus, before the options" with scenarios {
  expected = """
    3 zeros, 0 poles, 0 uncertain boxes

    kind  order  turns  re           im  within
    zero  1      +1     -3.14159265  0   1e-8
    zero  1      +1     0            0   1e-8
    zero  1      +1     3.14159265   0   1e-8

    """

  with_tool(() => {
    expect run_command("-sin(z) -w -4 4 -1 1 -s 40 -o a.svg") == CommandResult { stdout: expected }
    expect read_file("a.svg") is some(saved) and saved.contains("<title>f(z) = -sin(z)</title>")
  })
}

test "--pi may come before a formula that starts with a minus" with scenarios {
  expected = """
    0 zeros, 1 pole, 0 uncertain boxes

    kind  order  turns  re  im  within
    pole  1      -1     0   0   1e-8

    turns along the contour: -1
    turns of the points inside: -1
    integral: -2pi i within 1e-8

    inside  order  loops  re  im  residue  within
    pole    1      +1     0   0   -1       1e-8

    """

  with_tool(() => {
    expect run_command("--pi '-sin(z)/z^2' --contour 'circle(0, 1)' -s 40 -o a.ppm")
      == CommandResult { stdout: expected }
  })
}

test "a formula may be spelled like --pi" with scenarios {
  (words, formula) = each(
    ("-pi", "-pi"),
    ("--pi -pi", "-pi"),
    ("-- --pi", "--pi"),
    ("--pi -- --pi", "--pi"),
    ("(--pi)", "(--pi)"),
  )
  with_tool(() => {
    expect run_command("-s 8 -o a.svg {words}")
      == CommandResult { stdout: "0 zeros, 0 poles, 0 uncertain boxes\n" }
    expect read_file("a.svg") is some(saved) and saved.contains("<title>f(z) = {formula}</title>")
  })
}

test "after --, the word --pi is a formula for a PPM too" with scenarios {
  with_tool(() => {
    expect run_command("-s 40 -o a.ppm -- --pi")
      == CommandResult { stdout: "0 zeros, 0 poles, 0 uncertain boxes\n" }
  })
}

test "there has to be just one formula, and --pi takes no value" with scenarios {
  with_tool(() => {
    expect run_command("-o a.ppm")
      == refusal("too few arguments for FORMULA: expected 1 (see --help)")
    for words in ["z z", "z -pi", "-pi -sin(z)"] {
      expect run_command("{words} -o a.ppm")
        == refusal("too many arguments for FORMULA: expected 1 (see --help)")
    }

    expect run_command("z --pi=1 -o a.ppm") == refusal("--pi doesn't take a value (see --help)")
    expect read_file_bytes("a.ppm") is none
  })
}

test "a forgotten formula is refused with --pi too, and the picture is kept" with scenarios {
  with_tool(() => {
    write_file("a.svg", "mine")
    expect run_command("--pi --contour 'circle(0, 1)' -o a.svg")
      == refusal("too few arguments for FORMULA: expected 1 (see --help)")
    expect read_file("a.svg") == "mine"
  })
}

test "beside any formula, -h gives help and a mistyped option is refused" with scenarios {
  formula = each("z", "-z", "-sin(z)")
  with_tool(() => {
    help = run_command("{formula} -o a.ppm -h")
    expect help.exit_code == 0 and help.stdout.starts_with("usage: colorwheel")
    for typo in ["-x", "-e", "-s40", "-svg", "-size 40", "--sise=40", "-ob.ppm", "-o", "-w 0 1"] {
      expect run_command("{formula} -o a.ppm {typo}").exit_code == 2
      expect run_command("{typo} {formula} -o a.ppm").exit_code == 2
    }

    expect run_command("{formula} -s40 -o a.ppm").stderr.contains("Put a space before")
    expect read_file_bytes("a.ppm") is none and read_file_bytes("b.ppm") is none
  })
}

test "a mistake is explained, and nothing is written" with scenarios {
  with_tool(() => {
    expect run_command("z+*2 -o a.ppm")
      == refusal("expected a number, z, a function or (\n  z+*2\n    ^")
    expect run_command("z -w 1 0 0 1 -o a.ppm")
      == refusal("--window: each minimum has to be below its maximum")
    expect run_command("z -o a.png") == refusal("--out: the name has to end in .svg or .ppm")
    expect run_command("z -o ''") == refusal("--out: the path is empty (see --help)")
    expect run_command("z '' a.ppm").exit_code == 2
    expect run_command("z -s 0 -o a.ppm").exit_code == 2
    expect run_command("z -s 8193 -o a.ppm").exit_code == 2
    expect read_file_bytes("a.ppm") is none
  })
}

test "only the last name that's typed for -o is written" with scenarios {
  formula = each("z", "-z", "-sin(z)")
  (out, name) = each(
    ("-o a.ppm", "a.ppm"),
    ("--out a.ppm", "a.ppm"),
    ("--out=-sin.ppm", "-sin.ppm"),
    ("-o other.ppm --out=a.ppm", "a.ppm"),
    ("--out=other.ppm -o a.ppm", "a.ppm"),
  )

  line = each("{formula} {out}", "{out} {formula}")
  bystanders = ["z", "4", "other.ppm", formula]
  with_tool(() => {
    for file in bystanders { write_file(file, "mine") }
    expect run_command("{line} -s 4 -w 1 2 0 0.01").exit_code == 0
    expect read_file_bytes(name) is some(saved) and saved.starts_with("P6\n")
    for file in bystanders { expect read_file(file) == "mine" }
  })
}

test "a name for -o that looks like a formula isn't taken for one" with scenarios {
  line = each("-o -sin.ppm z", "z --out -sin.ppm", "-sin(z) -o -sin.ppm", "-o -sin(z) -o a.ppm")
  with_tool(() => {
    expect run_command(line)
      == refusal("--out: for a file whose name looks like an option, write ./NAME (see --help)")
    for file in ["z", "-sin.ppm", "a.ppm"] { expect read_file_bytes(file) is none }
  })
}

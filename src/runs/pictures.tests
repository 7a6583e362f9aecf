// Whole runs that test the picture that's saved.
import server/scenarios { read_file, read_file_bytes, run_command }
import ../main { with_tool }

test "it saves a PPM of the window" with scenarios {
  with_tool(() => {
    expect run_command("-z^2 -w -4 4 -1 1 -s 40 -o a.ppm").exit_code == 0
    saved = read_file_bytes("a.ppm") else panic("no picture")
    expect saved.starts_with("P6\n40 10\n255\n") and saved.size == 13 + 3 * 40 * 10
  })
}

test "it saves an SVG with a title, and a marker on each point" with scenarios {
  with_tool(() => {
    expect run_command("(z-1)^2/(z-i)^3 -s 40 -o a.SVG").exit_code == 0
    saved = read_file("a.SVG") else panic("no picture")
    expect saved.starts_with("<svg ") and saved.contains("<title>f(z) = (z-1)^2/(z-i)^3</title>")
    expect saved.contains(`href="data:image/png;base64,iVBOR`)
    expect saved.contains(`<g class="zero" transform="translate(600 400)">`)
    expect saved.contains(`<g class="pole" transform="translate(400 200)">`)
  })
}

test "an SVG's ticks have i and -i, with no 1" with scenarios {
  with_tool(() => {
    expect run_command("z -w 0 0.01 -1.5 1.5 -s 8 -o a.svg").exit_code == 0
    saved = read_file("a.svg") else panic("no picture")
    for label in ["-1.2i", "-i", "-0.2i", "0", "i", "1.2i"] {
      expect saved.contains("text-anchor=\"end\">{label}<")
    }
  })
}

test "a picture that can't be saved is an error" with scenarios {
  with_tool(() => {
    result = run_command("z -s 4 -o nowhere/a.ppm")
    expect result.exit_code == 1 and result.stderr.contains("no such file or folder")
  })
}

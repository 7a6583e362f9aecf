#!/usr/bin/env python3
# Runs the built program, $PROGRAM, and checks what it writes with Python's own tools.
# Every function here that has no parameters is a test, and they all run, in order.
import base64
import cmath
import colorsys
import fractions
import inspect
import math
import os
import pathlib
import random
import re
import struct
import subprocess
import tempfile
import xml.etree.ElementTree as tree
import zlib

SVG = "{http://www.w3.org/2000/svg}"
GRAY = bytes([128, 128, 128])
BLACK = bytes([0, 0, 0])
WHITE = bytes([255, 255, 255])


def run(*arguments):
    """Returns the listed points, each as (kind, order, place, within)."""
    command = [os.environ["PROGRAM"], *arguments]
    lines = subprocess.run(command, check=True, stdout=subprocess.PIPE, text=True).stdout.split("\n")
    rows = [line.split() for line in lines if line.startswith(("zero ", "pole "))]
    return [(k, int(n), complex(float(x), float(y)), float(w)) for k, n, _, x, y, w in rows]


def run_alone(*arguments):
    """Runs in an empty folder, and returns the exit code, both outputs and the files left there."""
    with tempfile.TemporaryDirectory(dir=".") as folder:
        command = [os.environ["PROGRAM"], *arguments]
        done = subprocess.run(command, cwd=folder, capture_output=True, text=True)
        files = {file.name: file.read_bytes() for file in pathlib.Path(folder).iterdir()}
        return done.returncode, done.stdout, done.stderr, files


def read_ppm(name):
    magic, size, depth, pixels = open(name, "rb").read().split(b"\n", 3)
    width, height = map(int, size.split())
    assert (magic, depth, len(pixels)) == (b"P6", b"255", 3 * width * height)
    return width, height, pixels


def read_png(file):
    assert file[:8] == b"\x89PNG\r\n\x1a\n"
    chunks, at = {}, 8
    while at < len(file):
        end = at + 8 + int.from_bytes(file[at : at + 4], "big")
        assert zlib.crc32(file[at + 4 : end]) == int.from_bytes(file[end : end + 4], "big")
        chunks[file[at + 4 : at + 8]] = file[at + 8 : end]
        at = end + 4
    width, height = struct.unpack(">II", chunks[b"IHDR"][:8])
    rows, stride = zlib.decompress(chunks[b"IDAT"]), 3 * width + 1
    return width, height, b"".join(rows[y * stride + 1 : (y + 1) * stride] for y in range(height))


def hue_is_the_direction():
    run("exp(z) + 9 exp(z^2/4)", "-w", "-1", "2", "-1", "1", "-s", "90", "-o", "a.ppm")
    width, height, pixels = read_ppm("a.ppm")
    for at in range(width * height):
        z = complex(-1 + (at % width + 0.5) / 30, 1 - (at // width + 0.5) / 30)
        turn = cmath.phase(cmath.exp(z) + 9 * cmath.exp(z * z / 4)) / math.tau
        hue = colorsys.rgb_to_hsv(*pixels[3 * at : 3 * at + 3])[0]
        assert abs((hue - turn + 0.5) % 1 - 0.5) < 0.03, z


def both_formats_have_the_same_pixels():
    # This has a cut and a patch that overflows, and no markers.
    for name in "a.ppm", "a.svg":
        assert run("sqrt(z) exp(exp(4z))", "-s", "300", "-o", name) == []
    address = tree.parse("a.svg").find(f".//{SVG}image").get("href")
    assert read_png(base64.b64decode(address.split(",")[1])) == read_ppm("a.ppm")
    assert GRAY * 20 in read_ppm("a.ppm")[2]


def the_picture_and_the_list_agree():
    points = run("(z^3 - 1)^2 (z + 1.5)/(z^2 + 2i)^3", "-o", "a.svg")
    markers = tree.parse("a.svg").find(f".//{SVG}g[@id='markers']")
    assert len(points) == len(markers) == 6
    for (kind, order, place, _), marker in zip(points, markers):
        x, y = map(float, marker.get("transform")[len("translate(") : -1].split())
        assert abs(complex(x / 200 - 2, 2 - y / 200) - place) < 1e-4
        assert (marker.get("class"), marker.find(f"{SVG}text").text) == (kind, str(order))


def a_ppm_marks_each_listed_point_and_has_no_stray_gray():
    points = run("tan(4z + i)", "-w", "-3", "5", "-1", "3", "-o", "a.ppm")
    width, _, pixels = read_ppm("a.ppm")
    pixels = [pixels[at : at + 3] for at in range(0, len(pixels), 3)]
    assert len(points) == 20 and GRAY not in pixels
    for kind, _, place, _ in points:
        at = int((3 - place.imag) * 100) * width + int((place.real + 3) * 100)
        fill, ink = (WHITE, BLACK) if kind == "zero" else (BLACK, WHITE)
        assert [pixels[at - 6], pixels[at], pixels[at + 6]] == [fill, ink, fill], place


def hundreds_of_points_are_each_within_their_bounds():
    points = run("tan(z)", "-w", "-300", "300", "-10", "10", "-o", "a.svg")
    points.sort(key=lambda point: point[2].real)
    assert len(points) == 381
    for k, (kind, order, place, within) in enumerate(points, -190):
        assert (kind, order) == ("pole" if k % 2 else "zero", 1)
        assert abs(place - k * math.pi / 2) <= within <= 1e-5


def a_formula_may_start_with_a_minus():
    assert run("-z^2+1", "-o", "a.ppm") == [("zero", 1, -1, 1e-8), ("zero", 1, 1, 1e-8)]
    points = run("-s", "40", "-(z-1)/(z+i)^2", "--out", "a.svg")
    assert points == [("zero", 1, 1, 1e-8), ("pole", 2, -1j, 1e-8)]


def paints_as_in_parentheses(formula, options):
    """Tries it in each place among the options, and after --. This needs the built program, whose
    limits can deny a file that the simulated one may write."""
    words = sum(options, [])
    expected = code, _, errors, files = run_alone(f"({formula})", *words)
    assert (code, errors, list(files)) == (0, "", ["a.ppm"]), formula
    assert run_alone(*words, "--", formula) == expected, formula
    for at in range(len(options) + 1):
        arguments = sum(options[:at] + [[formula]] + options[at:], [])
        assert run_alone(*arguments) == expected, arguments


def any_formula_with_a_minus_paints_as_it_does_in_parentheses():
    # The names come from the program's own message, so that a new function is tried too.
    names = run_alone("x", "-o", "a.ppm")[2].split("The names are ")[1].split("\n")[0].split(", ")
    assert "sqrt" in names
    for start in names + ["", "2", ".5", " ", "+", "-", "-sin"]:
        for out in ["-o", "a.ppm"], ["--out=a.ppm"]:
            options = [["-s", "40"], out, ["-w", "-2", "2", "-.1", ".1"], ["--bands", "grid"]]
            paints_as_in_parentheses(f"-{start}(z-1)/z", options)


def a_formula_that_looks_like_the_pi_option_paints_as_it_does_in_parentheses():
    for formula in "-pi", "-pi i", "-pi/4", "--pi*z", "-sin(z)/z^2":
        for flags in [], [["--pi"]]:
            options = [["-s", "40"], ["-o", "a.ppm"], ["--contour", "circle(0, 1)"], *flags]
            paints_as_in_parentheses(formula, options)


def the_bare_word_pi_is_the_option_unless_it_follows_two_dashes():
    options = ["--contour", "circle(0, 1)", "-s", "40", "-o", "a.ppm"]
    refused = code, _, _, files = run_alone(*options)
    assert (code, files) == (2, {})
    for before, after in (["--pi"], []), ([], ["--pi"]), (["--pi"], ["--pi"]), ([], ["--pi", "--"]):
        assert run_alone(*before, *options, *after) == refused, (before, after)
    painted = code, _, _, files = run_alone("(--pi)", *options)
    assert (code, list(files)) == (0, ["a.ppm"]) and run_alone(*options, "--", "--pi") == painted


def the_largest_picture_is_written():
    assert len(run("z^2 - 1", "-s", "8192", "-o", "large.ppm")) == 2
    assert os.path.getsize("large.ppm") == len("P6\n8192 8192\n255\n") + 3 * 8192 * 8192
    os.remove("large.ppm")


def a_formula_as_long_as_a_command_line_does_not_crash():
    assert run("z" * 120_000, "-w", "2", "3", "0", "0.001", "-s", "1", "-o", "a.ppm") == []
    assert read_ppm("a.ppm")[2] == GRAY


def the_deepest_formula_is_painted_and_a_deeper_one_is_refused():
    options = ["-w", "2", "3", "0", "0.001", "-s", "1", "-o", "a.ppm"]
    for opening in "z(", "zsin(":
        code, _, errors, files = run_alone(opening * 999 + "z" + ")" * 999, *options)
        assert (code, errors, list(files)) == (0, "", ["a.ppm"]), opening
        code, _, errors, files = run_alone(opening * 20_000 + "z" + ")" * 20_000, *options)
        assert (code, files) == (2, {}) and "nested too deeply" in errors, opening


def report(formula, shape, *options):
    """Returns the report's first two lines, its integral and the rows of its table."""
    arguments = [formula, "--contour", shape, "-s", "1", "-o", "a.ppm", *options]
    code, output, errors, _ = run_alone(*arguments)
    assert (code, errors) == (0, ""), (formula, shape)
    lines = output[output.index("turns along") :].split("\n")
    along, inside, integral = (line.split(": ")[1] for line in lines[:3])
    return along, inside, integral.split(" within "), [line.split() for line in lines[5:-1]]


def is_within(truth, number, within):
    return abs(complex(number.replace("i", "j")) - truth) <= float(within)


def residues_and_integrals_are_within_their_bounds_however_close_a_pole_is():
    rng = random.Random(1)
    for order, digits in [(1, n) for n in range(1, 8)] + [(2, 2), (2, 4), (2, 6), (3, 1), (3, 4)]:
        for side in -1, 1:
            pole = cmath.rect(1 + side * 10**-digits, rng.uniform(0, math.tau))
            formula = f"exp(z)/(z - ({pole.real} + {pole.imag}i))^{order}"
            along, inside, integral, rows = report(formula, "circle(0, 1)")
            residue = cmath.exp(pole) / math.factorial(order - 1)
            assert len(rows) == (side < 0) and int(along) == int(inside) == -order * len(rows)
            assert is_within(math.tau * 1j * residue * len(rows), *integral), formula
            assert float(integral[1]) <= max(1e-8, 10 ** (order * digits - 12)), formula
            assert all(row[6] == "1e-8" and is_within(residue, *row[5:]) for row in rows), formula


def pi_is_written_for_a_true_multiple_and_never_makes_within_false():
    rng = random.Random(2)
    for digits in range(1, 8):
        for offset in 0, 3e-8, 4e-7, 3e-6:
            # The integral is turns * pi i + offset * i, and its bound grows as the pole nears.
            turns = fractions.Fraction(rng.choice([-7, -5, 5, 7]), rng.choice([2, 3, 4, 6, 12]))
            formula = f"(({turns})/2 + {offset}/(2pi))/(z - {1 - 10**-digits})"
            usual, within = report(formula, "circle(0, 1)")[2]
            shown = report(formula, "circle(0, 1)", "--pi")[2]
            is_near = is_within(turns * math.pi * 1j, usual, 1e-6)
            is_true = offset <= float(within)
            multiple = f"{turns.numerator}pi i/{turns.denominator}"
            assert shown == [multiple if is_near and is_true else usual, within], formula


def both_formats_draw_one_contour_over_the_stripes_and_under_the_markers():
    formula, shape = "log(z + 0.5)/(z - i)", "semicircle(0, 1)"
    run(formula, "-o", "plain.ppm")
    for name in "a.ppm", "a.svg":
        run(formula, "--contour", shape, "-o", name)
    plain, drawn = read_ppm("plain.ppm")[2], read_ppm("a.ppm")[2]
    for at in range(800 * 800):
        z = complex((at % 800 + 0.5) / 200 - 2, 2 - (at // 800 + 0.5) / 200)
        away = abs(z - max(-1, min(z.real, 1)))
        if z.imag > 0:
            away = min(away, abs(abs(z) - 1))
        from_marker = min(abs(z - 0.5), abs(z - 1j))
        before, after = plain[3 * at : 3 * at + 3], drawn[3 * at : 3 * at + 3]
        if away > 11 / 200 or from_marker < 8 / 200:
            assert after == before, z
        elif away < 0.9 / 200 and from_marker > 16 / 200:
            assert after == WHITE, z
    steps = tree.parse("a.svg").find(f".//{SVG}g[@id='contour']//{SVG}path").get("d")
    for x, y in re.findall(r"(\d+)\S* (\d+)", steps.replace("L", " L").replace("M", " M")):
        at = int(y) * 800 + int(x)
        assert drawn[3 * at : 3 * at + 3] == WHITE or math.dist((int(x), int(y)), (400, 200)) < 16


def the_largest_contour_is_measured_and_drawn():
    corners = ", ".join(f"300e^({49 * k} pi i/50)" for k in range(100))
    options = ["-w", "-300", "300", "-300", "300", "-s", "8192"]
    along, inside, integral, rows = report("tan(z)", f"polygon({corners})", *options)
    loops = [int(row[2]) for row in rows if row[0] == "pole" and row[5:] == ["-1", "1e-8"]]
    assert along == inside and (len(loops), max(loops)) == (190, 49)
    assert is_within(-math.tau * 1j * sum(loops), *integral)


def a_formula_as_long_as_a_command_line_is_integrated():
    # This is z^120000, which is near 1 all over so small a window.
    options = ["-w", "0.99999", "1.00001", "0", "0.00000001"]
    found = report("z" * 120_000, "polygon(0.999999, 1.000001, 1 + 1e-8i)", *options)
    assert found == ("0", "0", ["0", "1e-8"], [])


for name, test in list(globals().items()):
    if inspect.isfunction(test) and not inspect.signature(test).parameters:
        print(name, flush=True)
        test()

#!/usr/bin/env python3
"""Checks, from pictures of the page, that lit windows look lit and dark ones look dark.

A page test can see a window's classes, but not the colors that the style sheets give them.
"""
import json
import os
import shlex
import shutil
import struct
import subprocess
import sys
import tempfile
import zlib

# The first night's wiring, from the roof down.
WIRING = "4442131" + "4423131" + "4413213"

WINDOWS = ".glass"
MINIATURE = "li:nth-child(1) rect"

# Each scene has a name, its switches that are off, a last step, and the windows to look at.
SCENES = [
    ("unsolved", "1", 'tab.hover(css("h1"))', WINDOWS),
    ("solved", "2", 'tab.hover(css("h1"))', WINDOWS),
    ("traced-dark", "1", 'tab.hover("Switch 1")', WINDOWS),
    ("traced-lit", "1", 'tab.hover("Switch 3")', WINDOWS),
    ("solved-traced-dark", "24", 'tab.hover("Switch 4")', WINDOWS),
    ("locked", "24", 'tab.click("Lock LET")', WINDOWS),
    ("city-unsolved", "", 'tab.click("Season")', MINIATURE),
    ("city-solved", "24", 'tab.click("Season")', MINIATURE),
]

# Luminance runs from 0 for black to 1 for white. The contrast is WCAG's least for large text.
DIMMEST_LIT = 0.3
BRIGHTEST_DARK = 0.05
LEAST_CONTRAST = 3.0

# The flags that Chromium is started with. A high-contrast theme replaces most of a page's colors.
THEMES = {"plain": "", "high-contrast": "--force-high-contrast"}


def find_chromium():
    names = [os.environ.get("CHROME"), os.environ.get("CHROME_PATH")]
    names += ["chrome-headless-shell", "chromium", "chromium-browser", "google-chrome"]
    for name in filter(None, names):
        if path := shutil.which(name):
            return path
    sys.exit("Chromium wasn't found. Put it on PATH, or set CHROME_PATH.")


def run_in_theme(command, theme):
    """A page test can't choose a theme, so stet is given a Chromium that starts in one."""
    with tempfile.TemporaryDirectory() as folder:
        starter = os.path.join(folder, "chromium")
        with open(starter, "w") as file:
            file.write(f'#!/bin/sh\nexec {shlex.quote(find_chromium())} {THEMES[theme]} "$@"\n')
        os.chmod(starter, 0o700)
        env = os.environ | {"CHROME": starter, "CHROME_PATH": starter}
        return subprocess.run(command, capture_output=True, text=True, env=env)


def photograph(theme):
    """Saves a picture of each scene, and returns the boxes of each one's windows."""
    lines = []
    for name, off, last_step, windows in SCENES:
        steps = ['tab = open_tab("/night/1")']
        steps += [f'tab.click("Switch {number}")' for number in off]
        steps += [last_step, "wait(1s)", f'tab.screenshot("lights-{theme}-{name}")']
        steps += [f'tab.bounding_boxes(css("{windows}")).map(b => [b.x, b.y, b.width, b.height])']
        lines.append("; ".join(steps))

    command = ["stet", "eval", "site/src/app.stet", "--json", "--for", "5m", *lines]
    run = run_in_theme(command, theme)
    try:
        played = json.loads(run.stdout)["lines"]
        return [json.loads(line["cases"][0]["results"][0]) for line in played]
    except (LookupError, ValueError):
        sys.exit(f"The scenes couldn't be played.\n{run.stdout}\n{run.stderr}")


def predicted(method, left, above, corner):
    """A PNG stores each byte as its difference from a prediction, made in one of five ways."""
    if method < 4:
        return (0, left, above, (left + above) // 2)[method]
    guess = left + above - corner
    return min((left, above, corner), key=lambda byte: abs(guess - byte))


def read_png(path):
    """Returns the picture's rows of bytes, and how many bytes a pixel has."""
    with open(path, "rb") as file:
        data = file.read()

    width, height, depth, kind, _, _, interlace = struct.unpack(">IIBBBBB", data[16:29])
    assert depth == 8 and kind in (2, 6) and not interlace, f"{path} isn't plain RGB or RGBA"
    packed, at = b"", 8
    while at < len(data):
        size, tag = struct.unpack(">I4s", data[at : at + 8])
        if tag == b"IDAT":
            packed += data[at + 8 : at + 8 + size]
        at += size + 12

    step = 3 if kind == 2 else 4
    stride = width * step + 1
    raw, rows, above = zlib.decompress(packed), [], bytes(stride - 1)
    for start in range(0, height * stride, stride):
        method, row = raw[start], bytearray(raw[start + 1 : start + stride])
        for i, up in enumerate(above):
            left, corner = (row[i - step], above[i - step]) if i >= step else (0, 0)
            row[i] = (row[i] + predicted(method, left, up, corner)) % 256
        rows.append(row)
        above = row

    return rows, step


def luminance(color):
    shares = [byte / 255 for byte in color]
    linear = [s / 12.92 if s <= 0.04045 else ((s + 0.055) / 1.055) ** 2.4 for s in shares]
    return 0.2126 * linear[0] + 0.7152 * linear[1] + 0.0722 * linear[2]


def shades_in(picture, box):
    """The luminances in a window, from the darkest up, leaving out its frame and its tag."""
    rows, step = picture
    x, y, width, height = box
    return sorted(
        luminance(rows[row][column * step : column * step + 3])
        for row in range(round(y + 0.15 * height), round(y + 0.7 * height))
        for column in range(round(x + 0.15 * width), round(x + 0.85 * width))
    )


def faults_in(scene, theme, boxes):
    name, off, _, windows = scene
    picture = read_png(f"tmp/screenshots/lights-{theme}-{name}.png")
    for i, (number, box) in enumerate(zip(WIRING, boxes, strict=True)):
        shades = shades_in(picture, box)
        glass = shades[len(shades) // 2]
        contrast = (shades[-1] + 0.05) / (shades[0] + 0.05)
        window = f"{theme}, {name}: window {i + 1}"
        if number in off and glass > BRIGHTEST_DARK:
            yield f"{window} is off, but glows with a luminance of {glass:.2f}"
        if number not in off and glass < DIMMEST_LIT:
            yield f"{window} is on, but has a luminance of only {glass:.2f}"
        if windows == WINDOWS and contrast < LEAST_CONTRAST:
            yield f"{window} has a letter with a contrast of only {contrast:.1f}"


faults = []
for theme in THEMES:
    for scene, boxes in zip(SCENES, photograph(theme), strict=True):
        faults += faults_in(scene, theme, boxes)
if faults:
    sys.exit("\n".join(faults + ["The pictures are in tmp/screenshots."]))
print(f"Every window looks as it should in {len(SCENES)} scenes and {len(THEMES)} themes.")

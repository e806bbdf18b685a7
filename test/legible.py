#!/usr/bin/env python3
"""Looks for ink at each of the board's numbers, in a picture of the page.

A page test reads a number even if it's transparent, or the color of what's behind it.
"""
import re
import struct
import subprocess
import sys
import zlib

# This position has 13 contacts, 14 straps, of both books, and 2 clamps. Three straps are red.
NUMBER_COUNT = 13 + 14 + 2
STEPS = "; ".join([
    "tab = open_game([:clamp(16)])",
    "tab.resize(1280, 800)",
    'tab.screenshot("legible")',
    'boxes = tab.bounding_boxes(css("#board {numbers}"))',
    "boxes.map(box => [box.x, box.y, box.width, box.height].map(n => n.to_int_clamped(0, 9999)))",
])

# Brightness runs from 0 to 255.
LEAST_CONTRAST = 110


def predicted(kind, left, up, corner):
    if kind == 4:
        return min((left, up, corner), key=lambda near: abs(left + up - corner - near))
    return (0, left, up, (left + up) // 2)[kind]


def read_brightness(path):
    """Returns a PNG's rows, with a brightness for each pixel."""
    with open(path, "rb") as file:
        png = file.read()
    width, height, bits, color_type = struct.unpack(">IIBB", png[16:26])
    channels = {(8, 2): 3, (8, 6): 4}[bits, color_type]

    packed, at = b"", 8
    while at < len(png):
        size, name = struct.unpack(">I4s", png[at:at + 8])
        if name == b"IDAT":
            packed += png[at + 8:at + 8 + size]
        at += size + 12

    # Each line gets a blank pixel at its left, which is what PNG's filters assume there.
    data, stride = zlib.decompress(packed), width * channels + 1
    rows, above = [], bytearray((width + 1) * channels)
    for start in range(0, height * stride, stride):
        line = bytearray(channels) + data[start + 1:start + stride]
        for at in range(channels, len(line)):
            guess = predicted(data[start], line[at - channels], above[at], above[at - channels])
            line[at] = (line[at] + guess) % 256
        rows.append([sum(line[at:at + 3]) // 3 for at in range(channels, len(line), channels)])
        above = line
    return rows


def contrast(rows, x, y, width, height):
    """Looks only at the middle of a box, so that the edge of a tag can't pass for ink."""
    middle = rows[y + height // 4 + 1:y + height - height // 4]
    pixels = [pixel for row in middle for pixel in row[x + 1:x + width]]
    return max(pixels) - min(pixels)


printed = subprocess.run(
    ["stet", "eval", "-v", "site/src/board.stet", STEPS],
    stdout=subprocess.PIPE, text=True, check=True,
).stdout
boxes = [tuple(map(int, box)) for box in re.findall(r"\[(\d+), (\d+), (\d+), (\d+)\]", printed)]
if len(boxes) != NUMBER_COUNT:
    sys.exit(f"Expected {NUMBER_COUNT} numbers, but found {len(boxes)} in:\n{printed}")

rows = read_brightness("tmp/screenshots/legible.png")
faint = [box for box in boxes if contrast(rows, *box) < LEAST_CONTRAST]
if faint:
    sys.exit(f"The numbers in these boxes of tmp/screenshots/legible.png can't be read: {faint}")

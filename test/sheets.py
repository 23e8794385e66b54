#!/usr/bin/env python3
# Prints the example job at full size, in several ways, and compares each saved sheet with a
# whole-page rendering that's made here from the job's text.
import os
import subprocess
from pathlib import Path

project = Path(__file__).resolve().parent.parent
job = project / "examples/notices.job"
font = (project / "src/font.txt").read_text().split("\n")
WIDTH, HEIGHT = 4960, 7016
THRESHOLDS = [[0, 8, 2, 10], [12, 4, 14, 6], [3, 11, 1, 9], [15, 7, 13, 5]]


def glyph_row(character, row):
    block, place = divmod(ord(character) - 32, 16)
    return font[block * 10 + 1 + row][place * 6 : place * 6 + 5].replace("#", "1").replace(".", "0")


# A page is a list of rows, and each row is one large number.
def draw(page, line):
    kind, x, y, size, rest = line.split(None, 4)
    x, y, size = int(x), int(y), int(size)
    if kind == "fill":
        height, shade = (list(map(int, rest.split())) + [16])[:2]
        box = ((1 << size) - 1) << (WIDTH - x - size)
        for row in range(y, y + height):
            pattern = "".join("01"[limit < shade] for limit in THRESHOLDS[row % 4]) * (WIDTH // 4)
            page[row] = page[row] & ~box | int(pattern, 2) & box
        return

    if kind == "text":
        rows = ["0".join(glyph_row(character, row) for character in rest) for row in range(9)]
    else:
        rows = [format(int(digits, 16), f"0{4 * len(digits)}b") for digits in rest.split()]
    for row in range(len(rows) * size):
        dots = "".join(dot * size for dot in rows[row // size])
        page[y + row] |= int(dots, 2) << (WIDTH - x - len(dots))


forms, pages = {}, []
for line in job.read_text().splitlines():
    keyword, _, rest = line.strip().partition(" ")
    if keyword == "form":
        page = forms[rest] = [0] * HEIGHT
    elif keyword == "page":
        page = list(forms[rest])
        pages.append(page)
    elif keyword in ("fill", "text", "image"):
        draw(page, line)

header = f"P4\n{WIDTH} {HEIGHT}\n".encode()
sheets = [header + b"".join(row.to_bytes(WIDTH // 8, "big") for row in page) for page in pages]

for options, exit_code, sheet_count in [
    ("", 1, 6),
    ("--buffers 15", 1, 6),
    ("--buffers 16", 0, 8),
    ("--buffers 70 --band-rows 37", 0, 8),
    ("--buffers 1 --band-rows 7016", 0, 8),
]:
    command = [os.environ["PROGRAM"], *options.split(), "--out", "sheets.pbm", str(job)]
    assert subprocess.run(command, stdout=subprocess.DEVNULL).returncode == exit_code, options
    assert Path("sheets.pbm").read_bytes() == b"".join(sheets[:sheet_count]), options

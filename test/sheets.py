#!/usr/bin/env python3
# Prints the example job at full size in several ways, and then small random jobs. It compares each
# saved sheet with a whole-page rendering that's made here from the job's text.
from collections import Counter
from pathlib import Path

from common import run, try_seeds
from marks import random_marks

project = Path(__file__).resolve().parent.parent
example = (project / "examples/notices.job").read_text()
font = (project / "src/font.txt").read_text(encoding="utf-8").splitlines()
GLYPHS = {
    name: [line[place * 6 : place * 6 + 5] for line in font[top + 1 : top + 10]]
    for top in range(0, len(font), 10)
    for place, name in enumerate(font[top][2::6])
} | {"\xa0": ["....."] * 9}
THRESHOLDS = [[0, 8, 2, 10], [12, 4, 14, 6], [3, 11, 1, 9], [15, 7, 13, 5]]
seen = Counter()


def glyph_row(character, row):
    return GLYPHS[character][row].replace("#", "1").replace(".", "0")


# A page is a list of rows, and each row is one large number with `width` bits.
def draw(page, width, line):
    kind, x, y, size, rest = line.lstrip(" ").split(" ", 4)
    x, y, size = int(x), int(y), int(size)
    if kind == "fill":
        height, shade = (list(map(int, rest.split())) + [16])[:2]
        box = ((1 << size) - 1) << (width - x - size)
        for row in range(y, y + height):
            pattern = "".join("01"[limit < shade] for limit in THRESHOLDS[row % 4]) * (width // 4)
            page[row] = page[row] & ~box | int(pattern, 2) & box
        return

    if kind == "text":
        rows = ["0".join(glyph_row(character, row) for character in rest) for row in range(9)]
    else:
        rows = [format(int(digits, 16), f"0{4 * len(digits)}b") for digits in rest.split()]
    for row in range(len(rows) * size):
        dots = "".join(dot * size for dot in rows[row // size])
        page[y + row] |= int(dots, 2) << (width - x - len(dots))


# Returns each notice's sheets, as PBM pictures.
def render(job):
    forms, notices = {None: []}, {}
    for line in job.splitlines():
        keyword, _, rest = line.strip().partition(" ")
        if keyword == "paper":
            width, height = map(int, rest.split())
        elif keyword == "form":
            marks = forms[rest] = []
        elif keyword == "notice":
            pages = notices[rest] = []
        elif keyword == "page":
            marks = list(forms[rest or None])
            pages.append(marks)
        elif keyword in ("fill", "text", "image"):
            marks.append(line)

    def picture(marks):
        page, row_bytes = [0] * height, (width + 7) // 8
        for line in marks:
            draw(page, 8 * row_bytes, line)
        return f"P4\n{width} {height}\n".encode() + b"".join(row.to_bytes(row_bytes, "big") for row in page)

    return {name: b"".join(map(picture, pages)) for name, pages in notices.items()}


# Returns the notices that were held back.
def check(job, notices, options):
    held = run(job, f"{options} --out sheets.pbm").held
    printed = b"".join(sheets for name, sheets in notices.items() if name not in held)
    assert Path("sheets.pbm").read_bytes() == printed, (options, job)
    return held


def mark_lines(rng, width, height):
    return [mark.line() for mark in random_marks(rng, rng.randint(0, 4), width, height, scales=[1, 2, 3, 11, 12])]


# New forms arrive between notices, while the buffers still have strips of the earlier ones.
def random_job(rng):
    width, height = rng.randint(1, 220), rng.randint(1, 130)
    lines, forms = [f"paper {width} {height}"], [""]
    for number in range(6):
        if rng.random() < 0.5:
            forms.append(f"f{9 - number}")
            lines += [f"form {forms[-1]}", *mark_lines(rng, width, height), "end"]
        lines.append(f"notice n{number}")
        for _ in range(rng.randint(1, 3)):
            lines += [f"page {rng.choice(forms)}", *mark_lines(rng, width, height)[:2]]
        lines.append("end")
    return rng.choice(["\n", "\r\n"]).join(lines)


def try_random_job(rng):
    job = random_job(rng)
    options = f"-b {rng.randint(1, 8)} --band-rows {rng.randint(1, 20)} --row-time 6"
    seen["held notice"] += len(check(job, render(job), options))


notices = render(example)
for options, held in [
    ("", {"A-1004"}),
    ("--buffers 15", {"A-1004"}),
    ("--buffers 16", set()),
    ("--buffers 70 --band-rows 37", set()),
    ("--buffers 1 --band-rows 7016", set()),
]:
    assert check(example, notices, options) == held, options

try_seeds(400, try_random_job)
assert 200 < seen["held notice"] < 1200, seen

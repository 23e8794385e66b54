#!/usr/bin/env python3
# Builds random jobs out of known pieces, some with mistakes, and follows each notice through a first
# run and a run of what --held saved.
import re
from collections import Counter, namedtuple
from pathlib import Path

from common import run, try_seeds
from marks import random_fill, random_image

# `mistake` is the place of the piece's first bad line, counted from 0, or None.
Piece = namedtuple("Piece", "notice source pages mistake", defaults=[0, None])
HEADER = b"P4\n64 40\n"
SHEET_BYTES = len(HEADER) + 8 * 40
NOISE = [b"", b"  \t", b"# end", b" #notice x \xff"]
MISTAKES = [b"page later", b"page a b", b"fill 1 0 64 1", b"image 0 0 1 g", b"ending", b"text 0 0 1 \xfc", b"\xef\xbb\xbfend"]
STRAY_ENDS = [b" end", b"end\t", b"end of May"]
seen = Counter()


def mark_lines(rng):
    for _ in range(rng.randint(0, 3)):
        y = rng.randint(0, 31)
        fill, image = random_fill(rng, 50, 9).at(3, y), random_image(rng, 4, 2).at(0, y)
        yield rng.choice([fill.line(), f"text 1 {y} 1 \xa0Zoë €{y}", image.line()]).encode()


def with_noise(rng, lines):
    for _ in range(rng.randint(0, 2)):
        lines.insert(rng.randint(1, len(lines) - 1), rng.choice(NOISE))
    return lines


def joined(rng, lines):
    return b"".join(line + rng.choice([b"\n", b"\r\n"]) for line in lines)


# An end before any other lines would end the notice.
def goes_on(lines):
    return next(line for line in lines if line not in NOISE).split()[0] in [b"page", b"fill", b"text", b"image", b"end"]


def random_notice(rng, name, forms):
    lines, pages, mistake = [f"notice {name}".encode()], rng.randint(1, 3), None
    for _ in range(pages):
        lines += [b"page " + rng.choice(forms), *mark_lines(rng)]
    lines = with_noise(rng, [*lines, b"end"])
    if rng.random() < 0.3:
        for _ in range(rng.randint(0, 2)):
            lines.insert(rng.randint(1, len(lines) - 1), rng.choice(MISTAKES))
        for _ in range(rng.randint(0, 2)):
            places = [at for at in range(1, len(lines)) if goes_on(lines[at:])]
            lines.insert(rng.choice(places), rng.choice(STRAY_ENDS))
        if rng.random() < 0.3:
            lines[-1] = b"end now"
        mistake = next((at for at, line in enumerate(lines) if line in [*MISTAKES, *STRAY_ENDS, b"end now"]), None)
    return Piece(name, joined(rng, lines), pages, mistake)


# A piece that's only bytes is outside any form or notice.
def random_job(rng):
    pieces, forms = [Piece(None, joined(rng, [b"paper 64 40"]))], [b""]
    for number in range(8):
        pieces.append(joined(rng, rng.sample(NOISE, rng.randint(0, 2))))
        if rng.random() < 0.4:
            forms.append(b"f%d" % number)
            pieces.append(Piece(None, joined(rng, with_noise(rng, [b"form " + forms[-1], *mark_lines(rng), b"end"]))))
        pieces.append(random_notice(rng, f"n{number}", forms))
    return [*pieces, Piece(None, b"form later\nend")]


def source(pieces):
    return b"".join(getattr(piece, "source", piece) for piece in pieces)


# Returns the report, and the sheets of each notice that was printed.
def print_job(job, buffers, options=""):
    report = run(job, f"--plan -b {buffers} --band-rows 4 --row-time 6 --out sheets {options}")
    sheets, printed = Path("sheets").read_bytes(), {}
    assert len(sheets) == len(report.sheets) * SHEET_BYTES
    for at, sheet in enumerate(report.sheets):
        printed.setdefault(sheet.notice, []).append(sheets[at * SHEET_BYTES :][:SHEET_BYTES])
    return report, printed


def try_random_job(rng):
    job, buffers = random_job(rng), rng.randint(1, 5)
    parts = [piece for piece in job if isinstance(piece, Piece)]
    faulty = [part for part in parts if part.mistake is not None]
    report, printed = print_job(source(job), buffers, "--held held")
    plain_report, plain_printed = print_job(source(job), buffers)
    assert (plain_report.text, plain_printed) == (report.text, printed), "--held changes the report or the sheets"

    saved = Path("held").read_bytes()
    assert saved == source(part for part in parts if part.notice not in printed), "saved or printed, and not both"
    assert all(len(printed[part.notice]) == part.pages for part in parts if part.notice in printed)

    lines = [(part.notice, source(job[: job.index(part)]).count(b"\n") + 1 + part.mistake) for part in faulty]
    assert [(mistake.notice, mistake.line) for mistake in report.mistakes] == lines

    def without_mistakes(text):
        return re.sub(r"(?m)^(  held  \w+: line |Held back ).*\n", "", text)

    clean_report, clean_printed = print_job(source(piece for piece in job if piece not in faulty), buffers)
    assert (without_mistakes(report.text), printed) == (without_mistakes(clean_report.text), clean_printed), "a mistake spread"

    enough, would_print = report.advice or (buffers, 0)
    _, again = print_job(saved, enough, "--held held")
    assert len(again) == would_print and not again.keys() & printed.keys()
    assert printed | again == print_job(source(job), 10)[1], "a saved notice prints other dots"
    assert Path("held").read_bytes() == source(part for part in parts if not part.notice or part in faulty)
    seen.update(printed=len(printed), printed_later=len(again), faulty=len(faulty))


try_seeds(300, try_random_job)
assert min(seen.values()) > 200, seen

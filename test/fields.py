#!/usr/bin/env python3
# Prints random jobs that have fields, and compares each with the same job typed out in full, in which
# every page has a form to itself.
import re
from collections import Counter
from pathlib import Path

from common import run, try_seeds
from marks import random_fill, random_image

WIDTH, HEIGHT, BAND_ROWS = 200, 48, 5
PAPER = f"paper {WIDTH} {HEIGHT}"
FIELD = re.compile(r"\{(id|page|pages)\}")
WORDS = ["{id}", "{page}", "{pages}", "{", "}", "{ID}", "{pag", "e}", "é €"]
IDS = ["A", "B7", "A-1000", "{page}", "{pages}", "page"]
seen = Counter()


def room_after(line):
    _, x, _, scale, words = line.split(" ", 4)
    return WIDTH - int(x) - (6 * len(words) - 1) * int(scale)


def bands_of(line):
    y, scale = map(int, line.split()[2:4])
    return {row // BAND_ROWS for row in range(y, y + 9 * scale)}


# What's filled in may spell a field, so it's typed out as one text for each character.
def by_character(lines):
    for line in lines:
        if line.startswith("text"):
            _, x, y, scale, words = line.split(" ", 4)
            for at, character in enumerate(words.replace(" ", "\xa0")):
                yield f"text {int(x) + 6 * at * int(scale)} {y} {scale} {character}"
        else:
            yield line


def mark_lines(rng, most):
    for _ in range(rng.randint(0, most)):
        y, scale = rng.randint(0, HEIGHT - 18), rng.randint(1, 2)
        rest = f"{y} {scale} {''.join(rng.choices(WORDS, k=rng.randint(1, 3)))}"
        room = room_after(FIELD.sub("?", f"text 0 {rest}"))
        text = f"text {max(room - rng.choice([0, 5, 6, 12, 40, 70, 100, 200]), 0)} {rest}"
        fill, image = random_fill(rng, WIDTH, 17).at(0, y), random_image(rng, 4, 2).at(150, y)
        yield rng.choice([text, text, fill.line(), image.line()])


# Returns the report and the saved sheets.
def print_job(lines):
    options = f"--plan --buffers 12 --band-rows {BAND_ROWS} --text-rate 3 --out sheets --held held"
    return run("".join(line + "\n" for line in lines), options), Path("sheets").read_bytes()


def try_random_job(rng):
    job, kept, typed, typed_on_pages = [PAPER], [PAPER], [PAPER], [PAPER]
    forms, held, field_bands = {"": []}, [], []
    for number in range(6):
        if number == 0 or rng.random() < 0.3:
            forms[f"f{number}"] = list(mark_lines(rng, 5))
            for lines in job, kept:
                lines += [f"form f{number}", *forms[f"f{number}"], "end"]

        name, count, first = rng.choice(IDS), rng.choice([1, 2, 3, 9, 10, 11]), len(job)
        pages, overhangs = [], []
        job.append(f"notice {name}")
        for page in range(1, count + 1):
            form, own = rng.choice(list(forms)), list(mark_lines(rng, 2 if count < 9 else 1))
            written = forms[form] + own
            values = {"id": name, "page": str(page), "pages": str(count)}
            filled = [FIELD.sub(lambda match: values[match[1]], line) for line in written]
            blamed = [len(job) + 1] * len(forms[form]) + [len(job) + 2 + at for at in range(len(own))]
            overhangs += [at for at, line in zip(blamed, filled) if line.startswith("text") and room_after(line) < 0]
            bands = {band for line in written if FIELD.search(line) for band in bands_of(line)}
            pages.append((filled[: len(forms[form])], filled[len(forms[form]) :], bands))
            job += [f"page {form}", *own]
        job.append("end")

        if overhangs:
            held.append((name, min(overhangs), "this mark doesn't fit on the paper"))
            kept += job[first:]
            seen["held at " + job[min(overhangs) - 1].split()[0]] += 1
            continue
        notice = [f"notice {name}"]
        typed_on_pages += notice
        for page, (form_marks, own, bands) in enumerate(pages):
            typed += [f"form t{number}-{page}", *form_marks, "end"]
            notice += [f"page t{number}-{page}", *own]
            typed_on_pages += ["page", *form_marks, *own]
            field_bands.append(bands)
        typed += [*notice, "end"]
        typed_on_pages.append("end")

    report, sheets = print_job(job)
    assert report.mistakes == held and not report.shortages
    assert Path("held").read_text(encoding="utf-8").splitlines() == kept, "--held has the fields as written"

    typed_report, typed_sheets = print_job(by_character(typed))
    assert sheets == typed_sheets, "a filled-in text looks different"

    # With no forms, no band is shared, so this run gives the cost of every one.
    unshared_report, _ = print_job(line.replace("{", "(") for line in typed_on_pages)
    for at, sheet in enumerate(report.sheets):
        assert sheet.bands.keys() == typed_report.sheets[at].bands.keys()
        for number, band in sheet.bands.items():
            typed_kind, unshared = typed_report.sheets[at].bands[number].kind, unshared_report.sheets[at].bands[number]
            assert band.kind == ("own" if number in field_bands[at] else typed_kind)
            if band.begin is None:
                assert band.kind == "form"
                seen["shared band on a sheet with fields"] += bool(field_bands[at])
            else:
                assert band.end - band.begin == unshared.end - unshared.begin
            seen["band with a form's field"] += band.kind != typed_kind


try_seeds(400, try_random_job)
assert len(seen) == 4 and min(seen.values()) > 100, seen

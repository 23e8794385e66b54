#!/usr/bin/env python3
# Prints random jobs that have fields, and compares each with the same job typed out in full, in which
# every page has a form to itself.
import os
import random
import re
import subprocess
from collections import Counter
from pathlib import Path

WIDTH, HEIGHT, BAND_ROWS = 200, 48, 5
PAPER = f"paper {WIDTH} {HEIGHT}"
FIELD = re.compile(r"\{(id|page|pages)\}")
WORDS = ["{id}", "{page}", "{pages}", "{", "}", "{ID}", "{pag", "e}", "é €"]
IDS = ["A", "B7", "A-1000", "{page}", "{pages}", "page"]
BAND = re.compile(r" +band (\d+): (\w+), .*, (?:shared|drawn (.+) to (.+))")
seen = Counter()


def room_after(line):
    _, x, _, scale, words = line.split(" ", 4)
    return WIDTH - int(x) - (6 * len(words) - 1) * int(scale)


def bands_of(line):
    y, scale = map(int, line.split()[2:4])
    return {row // BAND_ROWS for row in range(y, y + 9 * scale)}


# What's filled in may spell a field, so it's typed out as one text for each character.
def by_character(lines):
    for line in lines:
        if line.startswith("text"):
            _, x, y, scale, words = line.split(" ", 4)
            for at, character in enumerate(words.replace(" ", "\xa0")):
                yield f"text {int(x) + 6 * at * int(scale)} {y} {scale} {character}"
        else:
            yield line


def random_marks(rng, most):
    for _ in range(rng.randint(0, most)):
        y, scale = rng.randint(0, HEIGHT - 18), rng.randint(1, 2)
        rest = f"{y} {scale} {''.join(rng.choices(WORDS, k=rng.randint(1, 3)))}"
        room = room_after(FIELD.sub("?", f"text 0 {rest}"))
        text = f"text {max(room - rng.choice([0, 5, 6, 12, 40, 70, 100, 200]), 0)} {rest}"
        yield rng.choice([text, text, f"fill 0 {y} {WIDTH} 17 {rng.randint(0, 16)}", f"image 150 {y} 4 f9 5a"])


# Returns the report, the saved sheets, and each sheet's bands with their kinds and times to draw.
def run(lines):
    options = f"--plan --buffers 12 --band-rows {BAND_ROWS} --text-rate 3 --out sheets --held held"
    job = "".join(line + "\n" for line in lines)
    done = subprocess.run([os.environ["PROGRAM"], *options.split()], input=job, capture_output=True, encoding="utf-8")
    assert done.returncode == ("Held back" in done.stdout) and not done.stderr, done.stderr
    plans = []
    for line in done.stdout.replace(".", "").splitlines():
        if re.search(r"/\d+$", line):
            plans.append({})
        elif match := BAND.fullmatch(line):
            plans[-1][int(match[1])] = (match[2], match[3] and int(match[4]) - int(match[3]))
    return done.stdout, Path("sheets").read_bytes(), plans


def try_random_job(rng):
    job, kept, typed, typed_on_pages = [PAPER], [PAPER], [PAPER], [PAPER]
    forms, held, field_bands = {"": []}, [], []
    for number in range(6):
        if number == 0 or rng.random() < 0.3:
            forms[f"f{number}"] = list(random_marks(rng, 5))
            for lines in job, kept:
                lines += [f"form f{number}", *forms[f"f{number}"], "end"]

        name, count, first = rng.choice(IDS), rng.choice([1, 2, 3, 9, 10, 11]), len(job)
        pages, overhangs = [], []
        job.append(f"notice {name}")
        for page in range(1, count + 1):
            form, own = rng.choice(list(forms)), list(random_marks(rng, 2 if count < 9 else 1))
            written = forms[form] + own
            values = {"id": name, "page": str(page), "pages": str(count)}
            filled = [FIELD.sub(lambda match: values[match[1]], line) for line in written]
            blamed = [len(job) + 1] * len(forms[form]) + [len(job) + 2 + at for at in range(len(own))]
            overhangs += [at for at, line in zip(blamed, filled) if line.startswith("text") and room_after(line) < 0]
            bands = {band for line in written if FIELD.search(line) for band in bands_of(line)}
            pages.append((filled[: len(forms[form])], filled[len(forms[form]) :], bands))
            job += [f"page {form}", *own]
        job.append("end")

        if overhangs:
            held.append(f"  held  {name}: line {min(overhangs)}: this mark doesn't fit on the paper")
            kept += job[first:]
            seen["held at " + job[min(overhangs) - 1].split()[0]] += 1
            continue
        notice = [f"notice {name}"]
        typed_on_pages += notice
        for page, (form_marks, own, bands) in enumerate(pages):
            typed += [f"form t{number}-{page}", *form_marks, "end"]
            notice += [f"page t{number}-{page}", *own]
            typed_on_pages += ["page", *form_marks, *own]
            field_bands.append(bands)
        typed += [*notice, "end"]
        typed_on_pages.append("end")

    report, sheets, plans = run(job)
    assert re.findall(r"  held .*", report) == held
    assert Path("held").read_text(encoding="utf-8").splitlines() == kept, "--held has the fields as written"

    _, typed_sheets, typed_plans = run(by_character(typed))
    assert sheets == typed_sheets, "a filled-in text looks different"

    # With no forms, no band is shared, so this run gives the cost of every one.
    _, _, costs = run(line.replace("{", "(") for line in typed_on_pages)
    for sheet, plan in enumerate(plans):
        assert plan.keys() == typed_plans[sheet].keys()
        for band, (kind, cost) in plan.items():
            assert kind == ("own" if band in field_bands[sheet] else typed_plans[sheet][band][0])
            assert cost == costs[sheet][band][1] or (cost is None and kind == "form")
            seen["band with a form's field"] += kind != typed_plans[sheet][band][0]
            seen["shared band on a sheet with fields"] += cost is None and bool(field_bands[sheet])


for seed in range(200):
    try:
        try_random_job(random.Random(seed))
    except AssertionError as error:
        raise AssertionError(f"seed {seed}") from error

assert len(seen) == 4 and min(seen.values()) > 50, seen

#!/usr/bin/env python3
# Runs random jobs with random settings through the built program, and audits what --plan reports.
# The costs and deadlines are worked out here from the job's text, the options and README.md.
from collections import Counter

from common import run, try_seeds
from marks import random_marks

seen = Counter()


def ceil_div(a, b):
    return -(-a // b)


def costs_in(marks, top, bottom, options):
    for mark in marks:
        rows = min(mark.y + mark.height, bottom) - max(mark.y, top)
        if rows > 0:
            yield options["mark-time"] + ceil_div(rows * mark.width, options[f"{mark.kind}-rate"])


# Returns the number of buffers that each held notice needs.
def audit(report, options, width, height, notices):
    held = {}
    for name, _, buffers in report.shortages:
        held[name] = max(held.get(name, 0), buffers)
    assert not report.mistakes
    assert report.advice == ((max(held.values()), len(held)) if held else None)

    whole = [(name, page + 1) for name in notices if name not in held for page in range(len(notices[name]))]
    printed = [(sheet.notice, sheet.page) for sheet in report.sheets]
    assert printed == whole, "a notice is printed whole and in order, or held"

    band_rows, row_time = options["band-rows"], options["row-time"]
    paper_ready, draws, read_until, kind_in = None, [], {}, {}
    for start, pause, name, page, bands in report.sheets:
        assert pause is None if paper_ready is None else start == paper_ready + pause
        paper_ready = start + height * row_time + options["gap"]
        form, own = notices[name][page - 1]
        for band, top in enumerate(range(0, height, band_rows)):
            bottom = min(top + band_rows, height)
            costs = list(costs_in(form + own, top, bottom, options))
            assert (band in bands) == bool(costs), "only a band with no marks is blank"
            if not costs:
                continue
            kind, buffer, due, begin, end = bands[band]
            assert kind == ("own" if any(costs_in(own, top, bottom, options)) else "form")
            assert buffer < options["buffers"] and due == start + top * row_time
            if begin is not None:
                assert end - begin == ceil_div(width * band_rows, options["wipe-rate"]) + sum(costs)
                assert end <= start + top * row_time, "a band is late"
                assert begin >= read_until.get(buffer, 0), "a buffer is drawn in too soon"
                draws.append((begin, end))
                seen["short band with no time to spare"] += bottom - top < band_rows and end == due
            else:
                assert kind == kind_in[buffer] == "form", "a notice's own band is printed again"
                seen["shared band"] += 1
            read_until[buffer], kind_in[buffer] = start + bottom * row_time, kind

    draws.sort()
    assert all(one[1] <= other[0] for one, other in zip(draws, draws[1:])), "two bands are drawn at once"
    return held


def try_random_job(rng):
    width, height = rng.randint(59, 90), rng.randint(18, 70)
    options = {"buffers": rng.randint(1, 7), "band-rows": rng.randint(2, 16), "gap": rng.choice([0, 9, 50_000])}
    options |= {"row-time": rng.choice([1, 3, 10, 40]), "mark-time": rng.choice([0, 2, 30])}
    options |= {f"{kind}-rate": rng.choice([1, 6, 40, 5000]) for kind in ["wipe", "fill", "text", "image"]}
    forms = [random_marks(rng, rng.randint(0, 4), width, height, scales=[1, 2]) for _ in range(2)]
    lines, notices = [f"paper {width} {height}"], {}
    for index, marks in enumerate(forms):
        lines += [f"form f{index}", *(mark.line() for mark in marks), "end"]
    for name in "abcde":
        lines.append(f"notice {name}")
        for _ in range(rng.randint(1, 3)):
            index, own = rng.randrange(2), random_marks(rng, rng.randint(0, 2), width, height, scales=[1, 2])
            lines += [f"page f{index}", *(mark.line() for mark in own)]
            notices.setdefault(name, []).append((forms[index], own))
        lines.append("end")

    def held_with(buffers):
        given = options | {"buffers": buffers}
        words = " ".join(f"--{name} {value}" for name, value in given.items())
        return audit(run("\n".join(lines), f"--plan {words}"), given, width, height, notices)

    held = held_with(options["buffers"])
    assert not held or not held_with(max(held.values())), "the summary's advice prints them all"
    for name, needed in held.items():
        assert name not in held_with(needed) and held_with(needed - 1)[name] == needed
        seen["held notice"] += 1


try_seeds(600, try_random_job)
assert len(seen) == 3 and min(seen.values()) > 60, seen

#!/usr/bin/env python3
# Runs a long job and the largest pages through the built program. The first argument, if there is
# one, is the number of notices in the long job.
import os
import subprocess
import sys
import time
from pathlib import Path

example = (Path(__file__).resolve().parent.parent / "examples/notices.job").read_text()


def run(name, options, pieces, exit_code, expected):
    began = time.monotonic()
    with open("report", "wb") as report:
        command = [os.environ["PROGRAM"], *options.split()]
        program = subprocess.Popen(command, stdin=subprocess.PIPE, stdout=report, encoding="utf-8")
        program.stdin.writelines(pieces)
        program.stdin.close()
        assert program.wait() == exit_code, name
    ending = Path("report").read_bytes()[-300:].decode()
    assert all(words in ending for words in expected), f"{name}: {ending}"
    print(f"{name}: {time.monotonic() - began:.1f} s")


def long_job(count):
    forms, first = example.split("\nnotice ")[:2]
    yield forms
    for number in range(count):
        yield "\nnotice " + first.replace("A-1001", f"A-{number}")


count = int(sys.argv[1]) if len(sys.argv) > 1 else 10_000
run("long job", "", long_job(count), 0, [f"{count:,} notices on {2 * count:,} sheets", " 0 pauses"])

# The same job with every notice held, for its buffers or for a mistake.
faulty = (piece.replace("Okafor", "Şahin") if number % 2 else piece for number, piece in enumerate(long_job(count)))
run("long job, held", "--buffers 1 --held held", faulty, 1, [f"Held back {count:,} ", f" {count // 2:,} of them"])
run("long job, run again", "held", [], 1, [f"Printed {count // 2:,} notices", f"Held back {count // 2:,} "])

# The same job with a footer in each form.
footer = "\ntext 2400 6670 8 {id} page {page} of {pages}\nend"
with_footers = (piece if number else piece.replace("\nend", footer) for number, piece in enumerate(long_job(count)))
run("long job, with footers", "", with_footers, 0, [f"{count:,} notices on {2 * count:,} sheets", " 0 pauses"])

# The largest paper, in the most bands, with every band too heavy to draw while the paper moves.
black = ["paper 65535 65535\nnotice black\npage\nfill 0 0 65535 65535\nend\n"]
slow = "--band-rows 16 --row-time 1 --fill-rate 1"
run("largest page, held", slow, black, 1, ["needs 4096 buffers"])
run("largest page, printed", f"{slow} --buffers 4096", black, 0, ["on 1 sheet"])

# The planner's hardest case: the most bands, with heavy strips that each come back once.
strips = [f"fill 0 {y} {1 + y % 2048} 1\n" for y in range(4096)]
repeats = ["paper 2048 4096\nform f\n", *strips, "end\n", "notice n\npage f\nend\n" * 2]
slow = "--band-rows 1 --row-time 1 --mark-time 9999"
run("repeated strips, held", f"{slow} --buffers 2047", repeats, 1, ["needs 2048 buffers"])
run("repeated strips, printed", f"{slow} --buffers 2048", repeats, 0, ["on 2 sheets", " 0 pauses"])

# An image as large as the paper, whose equal rows don't line up with the bands.
bars = ["paper 65535 65535\nform f\nimage 0 0 15", f" {'a5c3' * 273}" * 4368, "\nend\nnotice n\npage f\nend\n"]
run("largest bar code", "--band-rows 16 --buffers 1", bars, 0, ["1    4094      1  n/1"])

crowded = ["paper 4960 7016\nnotice crowded\npage\n"]
crowded += [f"text {i * 7 % 4000} {i * 13 % 7000} 1 {i}\n" for i in range(300_000)] + ["end\n"]
run("crowded page", "--buffers 55", crowded, 0, ["on 1 sheet"])

texts = [f"text {i * 7 % 4000} {i * 13 % 7000} 1 {{id}}\n" for i in range(300_000)]
crowded = ["paper 4960 7016\nform f\n", *texts, "end\nnotice crowded\npage f\n", *texts, "end\n"]
run("crowded page, with fields", "--buffers 55", crowded, 0, ["on 1 sheet"])

# Filled in, this text would take 100 GB.
long_id = ["paper 65535 9\nnotice ", "x" * 10_000_000, "\npage\ntext 0 0 1 ", "{id}" * 10_000, "\nend\n"]
run("long id", "", long_id, 1, ["line 4: this mark doesn't fit"])

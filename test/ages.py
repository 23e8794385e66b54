#!/usr/bin/env python3
# Runs jobs that take thousands of years, at settings that the options allow.
import os
import subprocess

MAX_TIME = 2000 * 365 * 24 * 3600 * 10**6


def last_line_of_stopped(options, job):
    command = [os.environ["PROGRAM"], *options.split()]
    done = subprocess.run(command, input=job, capture_output=True, text=True)
    assert done.returncode == 2, done.stderr[:300]
    assert done.stderr == "bandplan: notice late would end more than 2,000 years into the job\n"
    return done.stdout[-200:].splitlines()[-1].split()


# Slow paper gets there a sheet at a time, and every sheet that ends in time is printed.
count = MAX_TIME // (65535 * 10**6)
job = "paper 1 65535\n" + "notice early\npage\nend\n" * count + "notice late\npage\nend\n" * 200_000
last = last_line_of_stopped("--band-rows 65535 --row-time 1000000 --gap 0", job)
assert last[0] == str(count) and last[-1] == "early/1", last

# Slow drawing gets there in one notice, whose times wouldn't even fit in 64 bits.
job = "paper 1 64\nform f\n" + "fill 0 0 1 64\n" * 100_000 + "end\nnotice early\npage\nend\n"
job += "notice late\n" + "page f\nfill 0 0 1 64\n" * 25_000 + "end\n"
last = last_line_of_stopped("--band-rows 1 --buffers 64 --mark-time 60000000 --out sheets", job)
assert last[-1] == "early/1", last
assert open("sheets", "rb").read() == b"P4\n1 64\n" + bytes(64)

#!/usr/bin/env python3
# Times A4 jobs in which F's form has eight heavy bands, and N only keeps up with some of their buffers.
import os
import re
import subprocess

FORM = "paper 4960 7016\nform f\nimage 0 0 128 " + " ".join(digit * 9 for digit in "12345678") + "\nend\n"
F = "notice F\npage f\nend\n"
N = "notice N\npage\nfill 0 0 8 3840\nimage 0 6400 128 fffffffff fffffffff fffffffff\nend\n"


# Returns the milliseconds that the job takes, and those that it loses in pauses.
def times(notices):
    report = subprocess.run([os.environ["PROGRAM"]], input=FORM + notices, capture_output=True, text=True, check=True).stdout
    total, paused = re.search(r"in (\S+) ms, with \S+ pauses?(?: \((\S+) ms\))?", report).groups("0")
    return float(total), float(paused)


assert times(F + N * 40)[1] < 600
assert times((F + N * 30) * 100)[0] < 890_000
assert times((F + N) * 100)[1] == 0

# Runs the built program on random jobs and reads its reports, for the scripts here. What each script
# expects of the program is worked out in that script.
import os
import random
import re
import subprocess
from collections import namedtuple

SHEET = re.compile(r" *\d+ +([\d.]+) +(?:([\d.]+)|-) +\d+ +\d+ +\d+  (\S+)/(\d+)")
BAND = re.compile(r" +band (\d+): (\w+), buffer (\d+), due ([\d.]+), (?:shared|drawn (.+) to (.+))")
SHORTAGE = re.compile(r"  held  (\S+): page (\d+) needs (\d+) buffers")
MISTAKE = re.compile(r"  held  (\S+): line (\d+): (.+)")
ADVICE = re.compile(r"With (\d+) buffers, (\d+) of them would print\.")

# Times are in microseconds. The first sheet's pause is None, as are a shared band's begin and end.
Sheet = namedtuple("Sheet", "start pause notice page bands")
Band = namedtuple("Band", "kind buffer due begin end")
Shortage = namedtuple("Shortage", "notice page buffers")
Mistake = namedtuple("Mistake", "notice line message")
Advice = namedtuple("Advice", "buffers notices")


def micros(milliseconds):
    return milliseconds and int(milliseconds.replace(".", ""))


class Report:
    def __init__(self, text):
        self.text, self.sheets, self.shortages, self.mistakes, self.advice = text, [], [], [], None
        for line in text.splitlines()[1:]:
            if match := SHEET.fullmatch(line):
                self.sheets.append(Sheet(micros(match[1]), micros(match[2]), match[3], int(match[4]), {}))
            elif match := BAND.fullmatch(line):
                self.sheets[-1].bands[int(match[1])] = Band(match[2], int(match[3]), *map(micros, match.groups()[3:]))
            elif match := SHORTAGE.fullmatch(line):
                self.shortages.append(Shortage(match[1], int(match[2]), int(match[3])))
            elif match := MISTAKE.fullmatch(line):
                self.mistakes.append(Mistake(match[1], int(match[2]), match[3]))
            elif (match := ADVICE.fullmatch(line)) and not self.advice:
                self.advice = Advice(int(match[1]), int(match[2]))
            else:
                assert line.startswith(("Printed ", "Held back ")), line
        self.held = {reason.notice for reason in self.shortages + self.mistakes}


# Runs a job, given as text or bytes, that has to reach its end.
def run(job, options):
    command = [os.environ["PROGRAM"], *options.split()]
    done = subprocess.run(command, input=job.encode() if isinstance(job, str) else job, capture_output=True)
    assert not done.stderr, (options, done.stderr)
    report = Report(done.stdout.decode())
    assert done.returncode == bool(report.held) == ("Held back" in report.text), options
    return report


def try_seeds(count, try_random_job):
    for seed in range(count):
        try:
            try_random_job(random.Random(seed))
        except AssertionError as error:
            raise AssertionError(f"seed {seed}") from error

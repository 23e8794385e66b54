#!/usr/bin/env python3
# Changes a job's file while the built program is printing it.
import os
import subprocess
from pathlib import Path


# Every seventh notice is held. The report is too long for a pipe, so a run waits for it to be read.
def notices(letter, amount):
    return [
        f"notice {letter}{n}\npage\ntext 0 0 1 {{id}}\ntext 0 {10 if n % 7 else 99} 1 {letter}{n} owes {amount}\nend\n"
        for n in range(10_000, 20_000)
    ]


PAPER, FIRST, SECOND = "# Today\npaper 96 20\n", notices("A", 100), notices("B", 999)
CHANGED = "bandplan: the job changed while it was being read\n"


# Returns the exit code, the errors, the report's lines and the two saved files.
def run(job, command="bandplan job", change="true"):
    Path("job").write_text(PAPER + "".join(job))
    Path("next").write_text(PAPER + "".join(SECOND))
    os.utime("job", (10**9, 10**9))
    script = f'bandplan() {{ "$PROGRAM" --out sheets --held held "$@"; }}; {command}'
    with subprocess.Popen(script, shell=True, stdout=subprocess.PIPE, stderr=subprocess.PIPE, text=True) as program:
        report = [program.stdout.readline() for _ in range(20)]
        subprocess.run(change, shell=True, check=True)
        report += program.stdout.readlines()
        return program.wait(), program.stderr.read(), report, Path("sheets").read_bytes(), Path("held").read_bytes()


# The run is that of the first job's first few notices, but has no summary.
def check_stops(command, change):
    code, errors, report, *saved = run(FIRST, command, change)
    assert (code, errors) == (2, CHANGED), (command, change, code, errors)
    _, _, short_report, *short_saved = run(FIRST[: len(report) - 1], command)
    assert report == short_report[:-2] and saved == short_saved, (command, change)


COMMANDS = [
    "bandplan job",
    "bandplan < job",
    "bandplan <> job",
    "{ read comment; bandplan; } < job",
    "bandplan /dev/stdin < job",
    "bandplan /dev/fd/3 3< job",
]
WRITES = [
    "dd if=next of=job conv=notrunc 2> /dev/null",
    "cp next job",
    "cp -p next job",
    "printf 'notice C\\npage\\nend\\n' >> job",
    ": > job",
    "mv job moved; cp next moved",
]
HARMLESS = ["mv next job", "mv next job; echo >> job", "rm job", "mv job moved", "chmod 600 job"]

for command in COMMANDS:
    for change in WRITES:
        check_stops(command, change)

    undisturbed = run(FIRST, command)
    assert undisturbed[:2] == (1, ""), command
    for change in HARMLESS:
        assert run(FIRST, command, change) == undisturbed, (command, change)

# A named pipe's time changes with each write, but what it gives is only written once.
os.mkfifo("pipe")
for source in ["pipe", "< pipe"]:
    assert run(FIRST, f"cat job > pipe & bandplan {source}") == run(FIRST), source

#!/usr/bin/env python3
# --out replaces a file, so it mustn't be one that the run has another use for. This gives each such
# use to a file, under each kind of name, and checks that the file survives and any other is saved.
import itertools
import os
import subprocess
import tempfile
from pathlib import Path

JOB = b"paper 8 1\nnotice a\npage\nfill 0 0 4 1\nend\n"
SHEETS = b"P4\n8 1\n\xf0"
USES = ["job", "report", "errors"]
NAMES = ["{}", "./{}", "folder/../{}", "symbolic-{}", "hard-{}"]


def run(out, job_from):
    os.chdir(tempfile.mkdtemp(dir=top))
    os.mkdir("folder")
    for file in [*USES, "unused"]:
        Path(file).write_bytes(JOB)
        os.symlink(file, f"symbolic-{file}")
        os.link(file, f"hard-{file}")
    command = f'"$PROGRAM" --out {out} {job_from} >> report 2>> errors'
    return subprocess.run(command, shell=True, stdin=subprocess.DEVNULL).returncode


top = os.getcwd()
for name, job_from in itertools.product(NAMES, ["job", "symbolic-job", "< job", "/dev/stdin < job"]):
    for use in USES:
        out = name.format(use)
        assert run(out, job_from) == 2, (out, job_from)
        assert Path(out).read_bytes().startswith(JOB), (out, job_from)
        assert b"bandplan: --out is " in Path("errors").read_bytes(), (out, job_from)

    out = name.format("unused")
    assert run(out, job_from) == 0 and Path(out).read_bytes() == SHEETS, (out, job_from)

# Standard input isn't used if the job is named, and nothing in /dev/null can be lost.
assert run("unused", "job < unused") == 0
assert subprocess.run('"$PROGRAM" --out /dev/null job > /dev/null 2>&1', shell=True).returncode == 0

#!/usr/bin/env python3
# --out and --held replace a file, so it mustn't be one that the run has another use for. This gives
# each such use to a file, under each kind of name, and checks that it survives and any other is saved.
import itertools
import os
import subprocess
import tempfile
from pathlib import Path

JOB = b"paper 8 1\nnotice a\npage\nfill 0 0 4 1\nend\n"
SAVED = {"--out": b"P4\n8 1\n\xf0", "--held": b"paper 8 1\n"}
USES = ["job", "report", "errors"]
NAMES = ["{}", "./{}", "folder/../{}", "symbolic-{}", "hard-{}"]


def run(options, job_from):
    os.chdir(tempfile.mkdtemp(dir=top))
    os.mkdir("folder")
    for file in [*USES, "unused"]:
        Path(file).write_bytes(JOB)
        os.symlink(file, f"symbolic-{file}")
        os.link(file, f"hard-{file}")
    os.symlink("new", "symbolic-new")
    os.symlink("../symbolic-new", "folder/chain")
    os.symlink(".", "here")
    command = f'"$PROGRAM" {options} {job_from} >> report 2>> errors'
    return subprocess.run(command, shell=True, stdin=subprocess.DEVNULL).returncode


top = os.getcwd()
for option, name, job_from in itertools.product(SAVED, NAMES, ["job", "symbolic-job", "< job", "/dev/stdin < job"]):
    for use in USES:
        out = name.format(use)
        assert run(f"{option} {out}", job_from) == 2, (option, out, job_from)
        assert Path(out).read_bytes().startswith(JOB), (option, out, job_from)
        assert f"bandplan: {option} is " in Path("errors").read_text(), (option, out, job_from)

    out = name.format("unused")
    assert run(f"{option} {out}", job_from) == 0 and Path(out).read_bytes() == SAVED[option], (option, out, job_from)

# The two can't be one file, whether it exists or not, but either may have any of these names alone.
existing = [name.format("unused") for name in NAMES]
missing = ["new", "./new", "folder/../new", "symbolic-new", "folder/chain", "here/new", '"$PWD/new"']
for names in existing, missing:
    for out, held in itertools.product(names, repeat=2):
        assert run(f"--out {out} --held {held}", "job") == 2, (out, held)
        assert Path("errors").read_bytes() == JOB + b"bandplan: --held is the same file as --out\n", (out, held)
        assert Path("report").read_bytes() == Path("unused").read_bytes() == JOB and not Path("new").exists()
for name, (option, other) in itertools.product(missing, itertools.permutations(SAVED)):
    assert run(f"{option} {name} {other} folder/new", "job") == 0, (option, name)
    assert Path("new").read_bytes() == SAVED[option] and Path("folder/new").read_bytes() == SAVED[other]

# A name that can't be saved to is blamed on its own option.
for name in ["unused/below", "nowhere/file", "folder"]:
    assert run(f"--out {name} --held new", "job") == 3 and "the sheets weren't" in Path("errors").read_text(), name
    assert run(f"--out new --held {name}", "job") == 3 and "the held notices weren't" in Path("errors").read_text(), name

# The job, the report and the errors may be pipes or a terminal, and --held still can't be those.
for stream in ["/dev/stdin", "/dev/stdout", "/dev/stderr"]:
    done = subprocess.run([os.environ["PROGRAM"], "--held", stream], input=JOB, capture_output=True)
    assert done.returncode == 2 and not done.stdout and b"--held is " in done.stderr, done
terminal = os.openpty()[1]
done = subprocess.run([os.environ["PROGRAM"], "--held", "/dev/stdout", "job"], stdout=terminal, stderr=subprocess.PIPE)
assert done.returncode == 2 and b"--held is " in done.stderr, done

# Nor can --out, but that's a failure to save and not a mistake in the options.
for stream in ["/dev/stdin", "/dev/stdout", "/dev/stderr"]:
    done = subprocess.run([os.environ["PROGRAM"], "--out", stream], input=JOB, capture_output=True)
    assert done.returncode == 3 and not done.stdout and b"the sheets weren't" in done.stderr, done

# Standard input isn't used if the job is named, and nothing in /dev/null can be lost.
assert run("--out unused", "job < unused") == run("--held unused", "job < unused") == 0
for options in ["--out /dev/null", "--held /dev/null", "--out /dev/null --held /dev/null"]:
    assert subprocess.run(f'"$PROGRAM" {options} job > /dev/null 2>&1', shell=True).returncode == 0, options

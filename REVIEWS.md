# Reviews

## 2027-01-08, at 46e95a2
Two bugs, neither of them in the new fields.

### Bug 1: a job that's overwritten during the run prints one taxpayer's text on another's sheet

    job() { echo paper 96 20; for i in $(seq 10000 19999); do
      printf 'notice %s\npage\ntext 0 0 1 {id}\ntext 0 10 1 %s owes %s\nend\n' $1$i $1$i $2; done; }
    job A 100 > run.job; job B 999 > next.job
    bandplan run.job --out o.pbm --held h.job | { sleep 1; cp next.job run.job; cat > report; }

**Right:** print the A notices, or stop between notices with an error, as it does when the file gets
shorter. SPEC.md says that nothing of one notice is ever in another's bands, and rule 7 in NOTES.md
that a run that succeeds has printed or saved every notice.

**Seen,** three times of three: exit 0 and "Printed 10,000 notices", with no warning. Sheet 1284 is
reported as `A11283/1`, and reads "A11283" above "B11283 owes 999". Neither job has such a sheet. The
other 8,716 A notices are neither printed nor in h.job, and B's are printed in their place.

The `sleep` only makes it repeatable. At full speed, on 100,000 of the example's first notice, `cp` mixed
the two jobs with exit 0 in one run of five, and `dd conv=notrunc` in all five. The two jobs were laid
out alike, as those from one generator may be. Replacing the job with `mv` is safe.

### Bug 2 (minor): a form that isn't in use keeps its buffers, and 31 sheets pause for it

    paper 4960 7016
    form f
    image 0 0 128 fffffffff fffffffff fffffffff fffffffff fffffffff fffffffff fffffffff fffffffff
    end
    notice F
    page f
    end

and then 40 of these, with the default settings:

    notice N
    page
    fill 0 0 8 3840
    image 0 6400 128 fffffffff fffffffff fffffffff
    end

**Right:** no pauses. README.md says that a form's bands stay in their buffers "as far as the ring can
spare them", and the same sheets print with 0 pauses if F's picture is on its page and not in a form.

**Seen:** "31 pauses (2147.401 ms)", to keep bands that take 475 ms to draw again. With an F before
every 30 Ns it never recovers: 3,100 sheets have 2,900 pauses and take 990 s, against 99 pauses and 828 s
with no form. No band is late.

### For the owner to decide
These follow from what README.md or NOTES.md says, but could hurt a user. Each was tried.
- **A stray `end` splits a notice.** After page 1 of 2, it prints that page as a whole notice, and the
  job then stops at the next line. A wrapped text whose second line is `end of May` holds the notice,
  but also stops the job, and `--held` gets only the notice's first part.
- **A fill can hide part of an id.** With `text 0 0 1 {id}` in the form and `fill 30 0 30 9 0` on the
  page, notice A-1000 prints just the dots of A-100, and isn't held.
- **`cat job | bandplan --held job` replaces the job.** If the job stops early, the notices that it never
  reached are lost.
- **A job's end isn't checked.** Notices that are added to the file during the run are left out, with
  exit 0. If a job is cut off inside a text and more notices follow, as in `text 0 0 1 Annnotice B`,
  B's pages print as part of the notice before.
- **A signal saves neither `--out` nor `--held`,** though the report shows sheets as printed.
- **"Needs N buffers" can be more than one too many.** An A4 page with heavy pictures in bands 0 to 11,
  52 and 53, and a thin rule in 40 to 51, "needs 14". By hand, 12 will do: draw 52 and 53 while the blank
  part goes by.
- **A field over a form's picture makes every sheet draw that part again.** With `page {page}` across a
  picture of eight bands, 100 one-page notices have 99 pauses and take twice as long as with `page 1`.

### Tried, with nothing wrong
- 3,000 random jobs (38,700 sheets) with fields, mistakes, mixed line endings and random settings,
  against a model written for this review. It checked the dots, costs, deadlines, reuse of buffers, held
  lines and `--held` file, and that a notice that needs N buffers prints with N and not with fewer.
- Fields at the paper's edge, inside braces and in ids. Control characters, huge numbers, a byte-order
  mark, the same job twice, and the report piped back in.
- `--out` and `--held` through links, on folders, devices and pipes, with closed streams, and from two
  runs at once.
- A notice of 100,000 pages, 50,000 forms, 5,500 fields in a form, an id of 10 MB, and the largest paper
  and longest text. None took much over a second.

## 2027-01-08, a second review, at b077cd1
Two more bugs, both minor. Neither prints a wrong dot or makes a band late. The code hasn't changed since
the review above, so its two bugs are still open.

### Bug 3 (minor): after a signal, the hidden files lack held notices and the end of the sheets

    (cat examples/notices.job; sleep 3) | timeout 2 bandplan --out o.pbm --held h.job
    wc -c .*.saving~

**Right:** 1,805 bytes beside h.job, with A-1004, and 26,099,598 beside o.pbm. The report shows six
sheets printed and A-1004 held, and NOTES.md says that after a signal, "what they would have had so far
stays in a hidden file beside each".

**Seen,** every time, and with SIGINT and SIGHUP too: the held file is empty. The other has 25,955,758
bytes, so it stops partway through the second sheet of A-1003. Someone who recovers from these files
loses held notices, and gets part of a printed one.

The pipe only makes it repeatable. A run on a file of 200,000 notices, stopped after 3 s, had reported
53 as held, and its hidden file was empty.

### Bug 4 (minor): a form's identical bands aren't shared if they're in one image, so the notice is held
This form has only a bar code, which is 16 bands tall:

    rows() { for i in $(seq $1); do printf ' %s' $2; done; }
    printf 'paper 4960 7016\nform f\nimage 400 1280 128%s\nend\nnotice N\npage f\nend\n' \
      "$(rows 16 a5c3a5c3)" | bandplan

**Right:** it prints, with one band drawn and 15 shared. The 16 bands have the same dots. README.md says
that "a band with only a form's marks is shared by identical neighbors", and SPEC.md that repeated form
bands are shared.

**Seen:** "held  N: page 1 needs 15 buffers". With 15, it draws all 16 and starts at 742 ms. Written as
16 images of one row each, it prints the same dots with one buffer, and starts at 12 ms.

### For the owner to decide
These follow from what README.md or NOTES.md says, but could hurt a user. Each was tried.
- **More buffers can make a job slower.** This one has 1 pause with 18 or 22 buffers, but 40 with 19, 20
  or 21, and takes up to 8% longer. Of 2,000 random jobs, 20 were over 1% slower with more buffers. The
  worst in any search was 15%.

      { printf 'paper 4960 7016\nform f\nimage 0 3840 128%s\nimage 0 5120 128%s\nend\n' \
          "$(rows 11 ffff)" "$(rows 6 f)"
        printf 'form g\nimage 0 0 128%s\nend\n' "$(rows 10 ffff)"
        for i in $(seq 40); do printf 'notice N\npage f\npage g\nend\n'; done; } | bandplan -b 19

- **A notice can end up in neither file.** If `--out` runs out of room in the example's second notice,
  no sheets are saved, but `--held` is still replaced, and has no notices. It exits with 3, and says only
  that the sheets weren't saved.
- **An earlier run's `--held` file survives a job that stops before its first notice.** It exits with 2,
  but a script that goes on to run that file would print the old notices again.
- **A notice that's in the job twice is printed twice,** with no warning, since ids needn't be unique.

### Tried, with nothing wrong
- 11,000 random A4 jobs, each with 12 to 24 different numbers of buffers, without a panic. In the 2,000
  that were checked for it, more buffers never held a notice that fewer had printed.
- Bands of 2 to 128 rows, with up to 4,096 buffers. The slowest took 8 s for 1,000 notices.
- A million notices with footers (84 s, 13 MB), a form that's a full-page scan, a line of 268 MB, a form
  for each of 100,000 notices, and a notice of five million lines with no `end`.
- Options that are empty, repeated, misspelled or `-`. File names that are long or aren't UTF-8, the job
  as /dev/fd/3 or as a partly read standard input, and the mode and owner of a saved file.
- Texts that end in à, Å, a no-break space or a control character.

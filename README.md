# bandplan
bandplan is for printing long runs of tax notices on a fast printer that has only a few band buffers. A
band is a horizontal strip of the page. Moving paper can't wait, so a sheet is spoiled if one of its bands
arrives late. bandplan reads a job of notices, estimates the work in each band, plans the drawing, and runs
that plan on a simulated printer. It reports when each sheet starts, where the paper pauses, and which pages
need more memory.

## Running a job
A job is a text file. This one has a form, which is a letterhead, and one notice that's printed on it:

    paper 4960 7016
    form letter
      text 400 300 18 Revenue Office
      fill 400 500 4160 12
    end
    notice A-1001
    page letter
      text 400 1160 10 Ann Okafor
      image 4000 6000 32 f9 81 a5 ff
    end

examples/notices.job is a larger one, with four notices of two pages each. To build the program and print
that job, run these from the project's top folder:

    $ stet build -o tmp/bandplan
    $ tmp/bandplan examples/notices.job
     sheet      start ms    pause ms  drawn  shared  blank  page
         1         7.543           -     20       9     26  A-1001/1
         2       262.055       0.000      5       0     50  A-1001/2
         3       516.567       0.000     14      15     26  A-1002/1
         4       771.079       0.000      3       2     50  A-1002/2
         5      1025.591       0.000     14      15     26  A-1003/1
         6      1280.103       0.000      5       2     48  A-1003/2
      held  A-1004: page 2 needs 16 buffers
    Printed 3 notices on 6 sheets in 1504.615 ms, with 0 pauses.
    Held back 1 notice.
    With 16 buffers, 1 of them would print.

`drawn`, `shared` and `blank` count a sheet's bands. A pause is a wait beyond the usual gap between
sheets. A notice that's held back isn't printed at all. The printer has 12 buffers by default, and with 16
the last notice prints too, after a pause to draw its picture:

    $ tmp/bandplan --buffers 16 --plan --out tmp/sheets.pbm examples/notices.job

`--plan` shows each band's buffer and times, and `--out` saves the printed sheets as a series of PBM
pictures. With no file, the job is read from standard input. `--help` lists the printer's settings.

`--held FILE` saves the job without its printed notices, to mend and run again: the `paper` line, every
form and every held notice, byte for byte. FILE is replaced at the end, even if nothing was held. If the
job stops early, FILE has only what was finished by then, and is left alone if no notice was. It
can't be the job, `--out`, or where the report or the errors go.

    $ tmp/bandplan --held tmp/held.job examples/notices.job
    $ tmp/bandplan --buffers 16 tmp/held.job

bandplan exits with 0 if every notice was printed, 1 if some were held back, 2 for a mistake in the options
or one that stops the job, and 3 if the report, the sheets or the held notices couldn't be written.

## Writing a job
Sizes are in dots, from the top left corner. Blank lines, and those that begin with `#`, are skipped.

| Line | Meaning |
|-|-|
| `paper WIDTH HEIGHT` | Comes first. Each side is at most 65,535 |
| `form NAME` … `end` | Marks that many pages have in common. Define it before it's used |
| `notice ID` … `end` | One taxpayer's pages |
| `page [FORM]` | Begins a sheet. Its own marks are drawn on top of the form's |
| `fill X Y WIDTH HEIGHT [SHADE]` | A box that hides what's under it, from 0 (white) to 16 (black, the default) |
| `text X Y SCALE WORDS` | A character is 5 by 9 dots, and 6 from the last, times SCALE |
| `image X Y SCALE ROW…` | Each row is hex digits, in which a 1 bit is a black square of side SCALE |

A text's words are UTF-8. The font has printable ASCII, the letters from À to ÿ, and £, § and €. Any
other character is a mistake. Only ordinary spaces and tabs before and after the words are dropped, so
pad an amount with no-break spaces (U+00A0), which are kept. Ids and form names are ASCII.

In a text's words, in a form or on a page, the fields `{id}`, `{page}` and `{pages}` stand for the
notice's id, the page's number in it, from 1, and its number of pages:

    text 400 6670 8 {id} page {page} of {pages}

Any other braces are printed, and what's filled in isn't searched again. The text looks and costs as if
it had been typed out on that line. When the line is read, it has to fit with each field as one
character. If it overhangs once it's filled in, and the notice has no other mistake, the notice is held
for the earliest such line, which for a form's text is the `page` line. `--held` saves fields as written.

A mistake inside a notice holds back just that notice, and the report gives its first:

      held  B: line 8: this mark doesn't fit on the paper

A mistake anywhere else, or in the `notice` line itself, stops the job. So does a notice with no `end`.

In a notice, a line whose first word is `end` doesn't end it if the next line's first word is `page`,
`fill`, `text`, `image` or `end`, skipping blank lines and comments. It's then a mistake like any other:

      held  A: line 5: this end is in the middle of the notice

So a notice waits for the next line, or the job's end, before it prints. A form ends at its first `end`.

## Costs and planning
One processor draws one band at a time. A band costs a wipe of the buffer, and for each mark that
touches it, `--mark-time` plus the area of the mark's box in that band at the rate for its kind. Each
part is rounded up to a microsecond. A band is due when the paper reaches its first row, and its
buffer is free again after its last.

- A blank band takes no buffer and no work.
- A band with only a form's marks is shared by identical neighbors. The costliest such bands stay in
  their buffers, for the rest of the page and for later sheets, as far as the ring can spare them.
- At any scale, a form's image is shared as if it were cut into one image for each band. Rarely, the
  extra bands that could then be kept crowd out others, and the page no longer fits. It's then planned with
  its images uncut, so that their bands are only shared where a whole image is repeated.
- A kept band that a sheet doesn't use is given up once the paper has paused at least four times since
  it was last printed, and for as long in all as it would take to draw all such bands again. What comes
  later can't be known, so a job can lose those pauses, and the drawing too if the form then comes back.
  Pauses count whatever caused them.
- The bands that a form's text with fields touches are drawn for each sheet. The form's other bands
  are still shared.
- A band that's too heavy to draw in its turn gets one of the sheet's first buffers, and is drawn
  ahead of lighter ones above it. Drawing for a sheet begins while the one before it is still printing.

A million two-page A4 notices take about a minute. Only the forms and one notice are in memory, however
many are held back. Each page of that notice takes about 60 bytes for each band, besides its marks and
its form's texts that have fields.

## Limits
**The planner doesn't always find the best plan.**
- More buffers can make a job slower. About one random job in a hundred was over 1% slower with more, and the
  worst that was found was 15% slower.
- "Needs N buffers" can be more than one above a plan made by hand. For example, the planner doesn't use a
  blank stretch of the page to draw heavy bands out of their turn.
- A field over a form's picture makes every sheet draw that part of the picture again.

**Some damage to a job goes unnoticed.**
- A job that's cut off inside a text, with more notices after it, can join two notices. After
  `text 0 0 1 Annnotice B`, B's pages print as part of the notice before.
- If a stray `end` is followed by a misspelled word, such as `pgae`, or the job is cut off just there, what
  came before it is taken for the whole notice, and may print.
- A notice that's in the job twice is printed twice, since ids needn't be unique.
- A later fill can hide part of an id, and the notice isn't held for that.

**Check the exit code before you use the saved files.**
- If `--out` can't be saved, `--held` may still be replaced, so a notice can be in neither file.
- If the job stops before it finishes a notice, an earlier run's `--held` file is still there.
- A signal ends the program at once, and saves neither file, though the report shows sheets as printed.
- bandplan can't tell which file is behind a pipe. So `cat job | bandplan --held job` replaces the job, as
  does `--out job`, and the notices that it never reached are lost.

**Don't change a job's file during a run.** If it's written to before it has all been read, the job stops
between notices with exit 2, and says that it changed. What's printed and saved was all read before the
change. That goes for a file on standard input too. Renaming another file over the job, or deleting it, is
harmless. bandplan goes by the file's size and modification time, so it misses some changes:
- It misses a write of the same size whose time is put back, or that's made through a memory mapping, or in
  the same tick of the disk's clock as the last (a few milliseconds, or 2 s on FAT).
- It misses a change that's under way when the run starts, until that next alters the size or the time.
- It misses a change that a network disk hasn't reported yet.
- It misses any change to a file behind a pipe, as in `cat job | bandplan`.

## What's proved
Most of the proofs begin with a notice as it was read, and end where the simulated printer hands over a
band's rows. Reading the job and writing the files are only tested. So it isn't proved that what was read
is one taxpayer's whole notice, from one version of the job.

These are proved for every job and all settings:
- **The stated costs are used.** The printer gets each setting unchanged, and a band that isn't blank
  is charged just what "Costs and planning" says.
- **No sheet is spoiled.** Every band is drawn by the time the paper reaches its first row, one at a
  time, in one of the buffers that the printer was given. No buffer is drawn in until it has been
  printed, from one sheet to the next too. The simulated printer keeps its own clock and still checks
  all this on every sheet, and it's proved never to find a fault.
- **The dots are right, and nothing is left from another notice.** Each band of a page is printed once,
  in order, with just the dots of that page's filled-in form and its own marks. That covers blank bands,
  shared ones, and those kept from earlier sheets. A band that a filled-in text touches is never shared.
  The shapes of the characters are taken as given.
- **An id or a page number is never cut off at the paper's edge.** The proved part is that filling in a
  text keeps its place and the whole of each value, and holds the notice just when the text would
  overhang. Finding the fields, working out their values, putting each text on its page and blaming the
  earliest line are only tested.
- **A notice is printed whole and in order, or not at all.** A held notice sends nothing to the
  printer. Any other is planned in full before the paper moves, and nothing can panic from its first
  band to its last. A failure to write `--out`, a lack of memory or a signal can still stop it.
- **A notice with no mistake or overhanging text is only held for want of buffers.** The planner can fit
  the page in the N buffers that it's said to need, and can't in N - 1, whatever was printed before it.
  It's only held if it fits neither with its form's images cut into bands nor with them uncut. A plan that
  the planner doesn't try may need fewer.
- **A notice is printed or passed on for `--held`, once, and never both,** unless the job stops there.
- **A mistake stays in its own notice.** No line of a notice changes the paper or the forms, and only a
  `paper`, `form` or `notice` line there stops the job. Once a mistake is found, the notice stays
  held for it, and leaves the planner and the printer just as they were. Finding mistakes is only tested.
- **A notice that goes on after an `end` is held.** The reader closes a notice just when the rule in
  "Writing a job" says, so what follows a stray `end` that the rule misses is outside the notice.
  Finding a line's first word, and giving the reader each line, are only tested.
- **No sheet is printed that would end more than 2,000 years into the job.** A notice is only refused
  on that ground if one of its planned sheets would, and before any of it is printed.
- **A sheet's timetable starts as early as the planner's choices allow.** Those are the order of drawing,
  and when each buffer counts as free. They're only tested, and can cause pauses that a better plan would
  avoid.

The proofs rest on a few definitions, which are the part to read: `src/dots.stet` says which dots are
black, `src/safety.stet` what a safe plan is, `Costs.stated` and `Costs.stated_wipe` what drawing costs,
`Machine.time_past` when the paper reaches a band, and `Values.type_out` and `Library.form_on` what a
text and a form are once they're filled in.

Reading, layout and planning aren't proved to finish, or to be free of panics. Their indexes and sums
are checked at run time, as is that each mark fits its box and the paper, and that a filled-in text has
the rows of the one that it replaces. A fault there would stop the job between notices, and `--out`
would save nothing.

## What's only tested
- **Reading.** Tests cover the options, the job's lines, the font, and which form a page's name refers to.
  They also check that each form and notice that's read is dealt with once.
- **A job that changes.** A simulation writes to the job before each file operation, and `test/changed.py`
  changes real files in several ways. The job has to stop, with nothing of the new version printed or saved.
- **The report.** `test/timetable.py` audits the reports of random jobs against the costs above.
- **The `--out` file.** `test/sheets.py` compares the saved sheets of the example and of random jobs with
  its own rendering. In simulations, failing reads and writes, kills and power cuts leave no part of a
  notice in the file, and the errors say what was printed and saved.
- **The `--held` file.** On random jobs, `test/held.py` checks that it has just the unprinted notices, byte
  for byte, that they print the same dots when run again, and that taking out the notices with mistakes
  changes no other's dots or times. After a failing read or write, it has what was finished, or the error
  says otherwise.
- **Files that clash.** `test/clashes.py` checks that neither saved file can be the job, the report or the
  other one, under any name.
- **Fields.** On random jobs, `test/fields.py` compares the dots, the costs and the shared bands with those
  of the job typed out, and checks the held lines and the `--held` file.
- **The font.** A test checks that no two characters look the same, but for the two spaces. Legibility was
  judged by eye.
- **The buffers that a page needs.** Random pages print with no number of buffers below N, and still print
  with N + 1. Every page of a held notice that doesn't fit is listed. On pages of up to 55 bands, the
  planner's own search finds no plan for one that's held.
- **Sharing.** An image's bands with the same dots are found, on random images, scales and heights of band.
  Examples show that other bands are shared and kept.
- **How good the plans are.** On small pages, the choice of bands to draw ahead matches a search of every
  choice. Random sheets that can keep up alone stop pausing for an idle form when the rule above says, and
  `test/pauses.py` times some A4 jobs.

To run the proofs and the tests, use `stet prove --thorough` and `stet test --thorough --scripts`.

## The code
`src/main.stet` reads the options and runs the job, and `press` takes each notice from layout to the paper.

| Stage | Modules in src/ |
|-|-|
| Reading | `input` gives the job's bytes to `reader`, which makes the parts in `job` with `words`, `marks` and `draft` |
| Layout | `library` keeps the forms, `catalog` finds their identical bands, and `layout` prices a page's bands |
| Fitting | `fitting` and `memory` decide whether a page fits in the buffers |
| Planning | `planner` chooses what to keep, `workload` what to draw, `ahead` in what order, and `timing` when |
| Printing | `printer` follows the plan, and fills its buffers with `drawing` and `raster` |
| Output | `report` words the report, `saving` replaces the two files, and `clashes` checks their names |

A module's tests are beside it, and its longer proofs are in src/proofs/. The tests in src/end_to_end/ run
the whole command on a simulated machine, and the scripts in test/ run the built program.

# bandplan
Feeds a fast printer from a small ring of band buffers. A band is a horizontal strip of the page,
and a sheet is spoiled if one arrives late. bandplan reads a job of notices, estimates the work in
each band, plans the drawing, and runs that plan on a simulated printer. It reports when each sheet
starts, where the paper pauses, and which pages need more memory.

    $ stet build -o tmp/bandplan
    $ tmp/bandplan examples/notices.job
     sheet      start ms    pause ms  drawn  shared  blank  page
         1         7.543           -     20       9     26  A-1001/1
         2       262.055       0.000      5       0     50  A-1001/2
         3       516.567       0.000     14      15     26  A-1002/1
         4       771.079       0.000      3       2     50  A-1002/2
         5      1025.591       0.000     14      15     26  A-1003/1
         6      1280.103       0.000      5       2     48  A-1003/2
      held  A-1004: page 2 needs 16 buffers
    Printed 3 notices on 6 sheets in 1504.615 ms, with 0 pauses.
    Held back 1 notice.

`drawn`, `shared` and `blank` count a sheet's bands. A pause is a wait beyond the usual gap between
sheets. With 16 buffers the last notice prints too, after a pause to draw its picture:

    $ tmp/bandplan --buffers 16 --plan --out tmp/sheets.pbm examples/notices.job

`--plan` shows each band's buffer and times, and `--out` saves the printed sheets as a series of PBM
pictures. With no file, the job is read from standard input. `--help` lists the printer's settings.

It exits with 0 if every notice was printed, 1 if some were held back, 2 for a mistake in the options
or the job, and 3 if the report or the sheets couldn't be written.

## A job

    paper 4960 7016
    form letter
      text 400 300 18 Revenue Office
      fill 400 500 4160 12
    end
    notice A-1001
    page letter
      text 400 1160 10 Ann Okafor
      image 4000 6000 32 f9 81 a5 ff
    end

Sizes are in dots, from the top left corner. Blank lines, and those that begin with `#`, are skipped.

| Line | Meaning |
|-|-|
| `paper WIDTH HEIGHT` | Comes first. Each side is at most 65,535 |
| `form NAME` … `end` | Marks that many pages have in common. Define it before it's used |
| `notice ID` … `end` | One taxpayer's pages |
| `page [FORM]` | Begins a sheet. Its own marks are drawn on top of the form's |
| `fill X Y WIDTH HEIGHT [SHADE]` | A box that hides what's under it, from 0 (white) to 16 (black, the default) |
| `text X Y SCALE WORDS` | Printable ASCII. A character is 5 by 9 dots, and 6 from the last, times SCALE |
| `image X Y SCALE ROW…` | Each row is hex digits, in which a 1 bit is a black square of side SCALE |

## Costs and planning
One processor draws one band at a time. A band costs a wipe of the buffer, and for each mark that
touches it, `--mark-time` plus the area of the mark's box in that band at the rate for its kind. Each
part is rounded up to a microsecond. A band is due when the paper reaches its first row, and its
buffer is free again after its last.

- A blank band takes no buffer and no work.
- A band with only a form's marks is shared by identical neighbors. The costliest such bands stay in
  their buffers, for the rest of the page and for later sheets, as far as the ring can spare them.
- A band that's too heavy to draw in its turn is drawn ahead of those above it, before the sheet
  starts. Drawing for a sheet begins while the one before it is still printing.

A million two-page A4 notices take about a minute. Only the forms and one notice are held in memory.

## What's proved, and what isn't
Proved:
- Given an order of drawing, with each band's cost, deadline and the time its buffer comes free, the
  timetable has every band on time, draws one at a time, and waits for each buffer. No earlier start
  would do for that order. Choosing the order and the buffers is only tested and checked as below.
- Drawing a band gives the same bits as it would in a buffer that had never been used.
- A band that a page's own marks touch is never classed as blank or shareable, and a shareable band
  is drawn from the form's marks alone.
- No page of a notice that's held back goes to the printer.

Checked on every sheet, by the simulated printer, which stops the program if one fails: each band is
ready in time, no buffer is drawn in before it has been printed, and each band comes from a buffer
that holds that band, and never from another sheet's own.

Only tested:
- The printed bands match a whole-page rendering dot for dot, on random jobs and on the example at
  full size. That includes deciding which form bands are identical.
- The choice of bands to draw ahead matches a search of every choice, on small pages.
- A page prints with the number of buffers that it's said to need, and not with fewer.
- Reading jobs, the cost estimates, and the report.

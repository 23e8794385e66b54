# Notes

## Open questions
SPEC.md is a brief, so these were decided here.

- **What is a page description?** A small text format of fills, text and one-bit images, in black
  and white. PDF and PostScript aren't read.
- **What are "the stated costs"?** Options on the command line, with defaults for a 600 dpi printer.
- **What becomes of a page that needs more memory?** Its whole notice is held back, since half a
  notice in an envelope is worse than a late one. The rest of the job is printed.
- **Must "needs N buffers" be the least that any plan could use?** It's the least for this planner,
  which draws in page order once the paper is moving, and keeps form bands costliest first. It tries
  keeping every number of them up to 32, and only some above that. A search of every set of bands
  would sometimes save a buffer, but takes far too long. A cleverer plan might also pause less.
- **What about names outside ASCII?** The built-in font has none, so such text is a mistake in the
  job, and is never printed as something else. It can be sent as an image.
- **Should spaces before a text's words be printed?** They're dropped, so amounts can't be lined up by
  padding, and each needs its own X. Keeping them would move the text of jobs that have extra spaces.
- **Should Ctrl-C finish the notice and save?** A signal ends the program at once and leaves `--out`
  as it was. The sheets so far stay in a hidden file beside it, `.NAME.*.saving~`, until the next save.
- **Should a job have a last line?** It has none, so one that's cut off just after a notice's `end`, as
  when the program that's piping it dies, looks complete. Only the summary's count would show it.

## Rules that must always hold
1. No sheet is spoiled. It starts only when the plan has every band drawn before the paper gets
   there, and no buffer is touched until the printer has finished with it.
2. What's printed is what a rendering of the whole page would give, dot for dot.
3. Nothing of one taxpayer's notice ever shows in another's bands.
4. A notice is printed whole and in order, or not at all, and the report says which.
5. The printer never uses more band buffers than it was given.
6. When the report says that a page needs N buffers, it prints with N, and not with fewer.

## Other rules
- Whether a page fits depends only on that page and the settings, and not on the rest of the job.
- A held notice takes no printer time and no sheet numbers. Each of its pages that doesn't fit is listed.
- A mistake in the job stops it at that line, with no summary. The notices before it have been
  printed and are saved by `--out`, and no page of the unfinished one is.
- If the job can't be read or the report can't be written, it stops between notices, and `--out` saves
  those that were printed. A notice is printed before it's reported, so the report may lack the last.
  The error then says how many sheets were printed.
- "The sheets weren't saved" means that `--out` is untouched. After "may not have been saved", it has
  either its old contents or all the printed sheets.
- A mark that overhangs the paper is a mistake, and isn't cut to fit.
- `--out` replaces its file at the end, in one step, and leaves it alone if the job stops before any
  sheet. It refuses the file that the job is read from, or that the report or the errors go to. It
  can't tell which file is behind a pipe, so `cat job | bandplan --out job` does replace the job.
- A job that runs to its end with nothing printed leaves `--out` empty. `--out` can't be a pipe.
- Times count from when drawing begins, and the first sheet's wait isn't a pause. Reading and planning
  take no simulated time.
- A notice that would end more than 2,000 years into the job stops it, as a mistake in the job does.
- A form band loses its claim to a buffer after 32 sheets that don't use it.
- Notice ids are one word of printable ASCII, and needn't be unique. Form names have to be.
- A page has at most 4,096 bands, and the buffers together take at most 2 GiB.

# Notes

## Open questions
None.

## Rules that must always hold
1. No sheet is spoiled. It starts only when the plan has every band drawn before the paper gets
   there, and no buffer is touched until the printer has finished with it.
2. What's printed is what a rendering of the whole page would give, dot for dot.
3. Nothing of one taxpayer's notice ever shows in another's bands.
4. A notice is printed whole and in order, or not at all, and the report says which.
5. The printer never uses more band buffers than it was given.
6. When the report says that a page needs N buffers, it prints with N, and not with fewer.
7. When a run succeeds or only holds notices, every notice is either printed whole or saved whole by
   `--held`, once, and never both.
8. A saved notice with no mistake, run again with enough buffers, prints just the dots that it would
   have in the original job.
9. A notice with a mistake changes nothing about how any other is printed, in dots or in times.
10. A job with no fields is printed and reported exactly as it would be if there were no such thing, and
    as fast.
11. An id or a page number is never cut off at the paper's edge. It fits, or its notice is held.
12. No sheet ever mixes two versions of a job, within README.md's stated limit.
13. Sharing more bands, or giving them up sooner, never changes a dot, makes a band late, or holds a
    notice that would otherwise print.

## Other rules
- Whether a page fits depends only on that page and the settings, and not on the rest of the job.
- A held notice takes no printer time and no sheet numbers. If it has no mistake, each of its pages that
  doesn't fit is listed.
- "Needs N buffers" is the least for this planner, which draws in page order once the paper is moving,
  and keeps form bands costliest first. A search of every set of bands would sometimes save one.
- A mistake after a `notice` line, up to and including its `end`, holds that notice. An `end` with more
  words after it, or before any page, is reported as that, even in the middle of the notice.
- Any other mistake stops the job at that line, with no summary. The notices before it have been
  printed or held, and `--out` and `--held` save them, but no part of the unfinished one.
- A notice is unfinished until the line after its `end`, or the job's end, has been read. It's printed or
  held even if that line then stops the job.
- A text whose words aren't UTF-8 is reported as that, even if a character before the bad bytes isn't in
  the font. A letter followed by a combining accent is two characters, and the font lacks the second.
- Only spaces and tabs separate words, or an image's rows. A form feed, or a carriage return that isn't
  part of a CR LF, is a mistake anywhere but in a comment.
- A job has no last line, so one that's cut off just after a notice's `end` looks complete.
- A job is read up to 64 KB ahead, so the notices that were read before it changed are still printed.
  Any new modification time counts as a change, even from `touch`.
- If the job can't be read or the report can't be written, it stops between notices, and `--out` saves
  those that were printed. A notice is printed before it's reported, so the report may lack the last.
  The error then says how many sheets were printed.
- "Weren't saved" means that the file, `--out` or `--held`, is untouched. After "may not have been saved",
  it has either its old contents or all the new ones. If one can't be saved, the job stops, and the
  other is saved as after any early stop.
- A mark that overhangs the paper is a mistake, and isn't cut to fit.
- A form's text that has fields keeps its place among the form's marks, so a later fill hides it. It has
  to fit even then. `--plan` calls the bands that it touches `own`.
- A band with a field in it is never shared, even if two sheets fill it in alike.
- There's no way to print `{id}`, `{page}` or `{pages}` as it's spelled in one text, except from an id.
- The buffers in "With 2,048 buffers" have a comma, like every count in the summary, though a held
  page's line and `--buffers` have none.
- A failure of `--held` stops the job between notices, and before any is printed if the file can't be
  begun.
- `--out` replaces its file at the end, in one step, and leaves it alone if the job stops before any
  sheet. It refuses the file that the job is read from, or that the report or the errors go to. It
  can't tell which file is behind a pipe, so `cat job | bandplan --out job` does replace the job.
- A job that runs to its end with nothing printed leaves `--out` empty. `--out` can't be a pipe.
- `--held` can't be a pipe either, and can't tell which file is behind one. It may be /dev/null, whatever
  else goes there.
- For `--held`, a notice is finished once it has been printed or held, even if it couldn't be reported.
  The lines that it saves keep their endings, and the `paper` line keeps a byte-order mark.
- A signal ends the program at once, and leaves `--out` and `--held` as they were. A hidden file,
  `.NAME.*.saving~`, stays beside each until the next save. Don't recover from those: they can lack held
  notices, and stop partway through a printed one.
- Times count from when drawing begins, and the first sheet's wait isn't a pause. Reading and planning
  take no simulated time.
- A notice that would end more than 2,000 years into the job stops it, and is neither printed nor held.
- A form band loses its claim to a buffer after 32 sheets that don't use it.
- Notice ids are one word of printable ASCII, and needn't be unique. Form names have to be.
- A page has at most 4,096 bands, and the buffers together take at most 2 GiB.

# Notes

## Open questions
None.

## Rules that must always hold
1. No sheet is spoiled, however its bands are shared or given up. It starts only when the plan has every
   band drawn before the paper gets there, and no buffer is touched until the printer has finished with it.
2. What's printed is what a rendering of the whole page would give, dot for dot, however its bands are
   shared or given up. So a saved notice with no mistake, run again with enough buffers, prints just the
   dots that it would have in the original job.
3. Nothing of one taxpayer's notice ever shows in another's bands, and no sheet mixes two versions of a
   job, within the limits in README.md.
4. A notice is printed whole and in order, or not at all, and the report says which. When a run succeeds
   or only holds notices, each is either printed or saved whole by `--held`, once, and never both.
5. The printer never uses more band buffers than it was given.
6. When the report says that a page needs N buffers, it prints with N, and not with fewer. Sharing more
   bands, or giving them up sooner, never holds a notice that would otherwise print.
7. A notice with a mistake changes nothing about how any other is printed, in dots or in times.
8. An id or a page number is never cut off at the paper's edge. It fits, or its notice is held.

## Other rules
These are the ones that neither SPEC.md nor README.md gives.

### Reading a job
- Notice ids and form names are one word of printable ASCII. Form names have to be unique.
- Only spaces and tabs separate words, or an image's rows. A form feed, or a carriage return that isn't
  part of a CR LF, is a mistake anywhere but in a comment.
- A mark that overhangs the paper is a mistake, and isn't cut to fit.
- A text whose words aren't UTF-8 is reported as that, even if a character before the bad bytes isn't in
  the font. A letter followed by a combining accent is two characters, and the font lacks the second.
- An `end` with more words after it, or before any page, holds its notice and is reported as that, even in
  the middle of the notice.
- A job has no last line, so one that's cut off just after a notice's `end` looks complete.
- A job is read up to 64 KB ahead, so the notices that were read before it changed are still printed.
  Any new modification time counts as a change, even from `touch`.

### Fields
- A form's text that has fields keeps its place among the form's marks, so a later fill hides it. It has
  to fit even then.
- `--plan` calls a band with a field in it `own`, even if two sheets fill it in alike.
- There's no way to print `{id}`, `{page}` or `{pages}` as it's spelled in one text, except from an id.

### Planning and the report
- Whether a page fits depends only on that page and the settings, and not on the rest of the job.
- "Needs N buffers" is the least for this planner, which draws in page order once the paper is moving,
  and keeps form bands costliest first.
- A form band loses its claim to a buffer after 32 sheets that don't use it.
- A page has at most 4,096 bands, and the buffers together take at most 2 GiB.
- Times count from when drawing begins, and the first sheet's wait isn't a pause. Reading and planning
  take no simulated time.
- A held notice takes no printer time and no sheet numbers. If it has no mistake, each of its pages that
  doesn't fit is listed.
- The buffers in "With 2,048 buffers" have a comma, like every count in the summary, though a held
  page's line and `--buffers` have none.

### A job that stops early
- A mistake that stops the job does so at its line, with no summary. A failure to read the job, or to write
  the report or `--held`, stops it between notices.
- A notice is printed or held once the line after its `end` has been read, even if that line stops the job.
- A notice is finished once it has been printed or held, which is before it's reported. So a report that
  breaks off may lack the last, and the error says how many sheets were printed.
- A notice that would end more than 2,000 years into the job stops it, and is neither printed nor held.

### `--out` and `--held`
- Each file is begun before anything is printed, and replaced at the end, in one step. If the job runs to
  its end with nothing printed, `--out` is empty.
- After an early stop, each has what was finished and no part of anything else. `--out` is left alone if no
  sheet was printed. If one file can't be saved, the job stops, and the other is saved in that way.
- "Weren't saved" means that the file is untouched. After "may not have been saved", it has either its old
  contents or all the new ones.
- Neither can be the job, the other, where the report or the errors go, or a pipe. Either may be /dev/null,
  whatever else goes there.
- The lines that `--held` saves keep their endings, and the `paper` line keeps a byte-order mark.
- After a signal, a hidden file, `.NAME.*.saving~`, stays beside each until the next save. Don't recover
  from those: they can lack held notices, and stop partway through a printed one.

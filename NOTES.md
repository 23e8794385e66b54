# Notes

## Open questions
SPEC.md is a brief, so these were decided here.

- **What is a page description?** A small text format of fills, text and one-bit images, in black
  and white. PDF and PostScript aren't read.
- **What are "the stated costs"?** Options on the command line, with defaults for a 600 dpi printer.
- **What becomes of a page that needs more memory?** Its whole notice is held back, since half a
  notice in an envelope is worse than a late one. The rest of the job is printed.

## Rules that must always hold
1. No sheet is spoiled. It starts only when the plan has every band drawn before the paper gets
   there, and no buffer is touched until the printer has finished with it.
2. What's printed is what a rendering of the whole page would give, dot for dot.
3. Nothing of one taxpayer's notice ever shows in another's bands.
4. A notice is printed whole and in order, or not at all, and the report says which.
5. The printer never uses more band buffers than it was given.
6. When the report says that a page needs N buffers, it prints with N, and not with fewer.

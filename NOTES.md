# Notes

## Open questions about the spec
- **Is the review list only for notices with no event or with dates that disagree?** We assume not.
  Whenever the tool would have to guess at an event, a date or a ratio, the notice goes to review,
  since a wrong row costs more than a second look.

## Rules that must always hold
1. A notice that mentions a reverse split is never classified as a plain split.
2. Every ratio in a row is in lowest terms, with two positive parts.
3. Every date in a row is a real calendar date.
4. A notice that gives two different dates for the same role goes to review, and neither is picked.
5. Every notice in the archive gets one row or one entry in the review list, and never both.
6. The archive is never changed.

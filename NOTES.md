# Notes

## Open questions about the spec
- **Should "the offering may be postponed" keep its row?** We assume not. The catalog's `called_off`
  phrases, such as "postponed" and "termination of the merger", send a notice to review even in
  small print. If that's common, they could be read in their sentence, as the other wordings are.
- **Can an archive have unquoted "From " lines in a body, with no Content-Length?** We assume not,
  since mail programs quote them. A line such as "From 08:00 on 3 March 2027" would be taken for the
  start of a new message. The first half of that notice could then get a row without the rest.

## Rules that must always hold
1. A notice that mentions a reverse split is never classified as a plain split.
2. Every ratio in a row is in lowest terms, with two positive parts.
3. Every date in a row is a real calendar date.
4. A notice that gives two different dates for the same role goes to review, and neither is picked.
5. Every notice in the archive gets one row or one entry in the review list, and never both.
6. The archive is never changed.
7. A notice that's found to call off its event never gets a row.

## Other rules
Mail and output:
- Where the tool sees that it would have to guess at an event, a date or a ratio, the notice goes to
  review, since a wrong row costs more than a second look. The cases are listed below.
- A notice with no dates or no ratio gets a row, with blank cells.
- Each message is judged alone, so duplicates and amendments get rows of their own.
- The subject, all plain and HTML parts, quoted replies and attached messages are searched.
- A damaged message goes to review. So does one with any other attachment, such as a PDF, whatever
  its covering mail says. A signature, a contact card or an embedded picture doesn't count.
- Text that's garbled by a mix-up over UTF-16, or that holds a NUL, counts as damaged.
- So does a message with a Content-Length whose body holds what looks like the archive's next
  message. The two are listed as one, in the review list.
- The first message is skipped if it's a mail program's record of the folder. It must have both an
  X-IMAP field and the subject "DON'T DELETE THIS MESSAGE -- FOLDER INTERNAL DATA".
- The review list gives the first reason that was found, and replaces the last run's list. No rows
  are printed unless it was saved.
- A cell that a spreadsheet would run as a formula begins with an added `'`.

Events:
- A notice that mentions two kinds of event goes to review, except that a reverse split outranks a
  split, and a stock dividend gives way to the split or spinoff that it delivers.
- A share consolidation is a reverse split, and so are "R/S" and "Rev. Split". A bonus issue is a
  dividend.
- A split goes to review if "reverse" or "consolidation" appears anywhere in it, even in "see
  reverse side".
- A notice goes to review as called off if a subject has any form of cancel, withdraw, terminate,
  suspend, abandon, rescind or postpone. A forwarded or quoted subject counts.
- So does one whose text says, with one of those verbs, that its event has been, is being or will be
  stopped, or that a dividend of any kind isn't recommended, declared or paid.
- Small print keeps its row: what may happen, what depends on an "if", and what's done to something
  else, such as shares or trading. The exception is in the open question above.

Dates:
- The mail's own date isn't the announcement date, since agents forward notices later. A declaration
  date and a press release's dateline do count.
- A date that's given for a role sends its notice to review if it doesn't exist or can't be read.
- So does a date with no year, or one that's only near a role's label, unless the notice also states
  that date for that role plainly and in full.
- A label for two roles, such as "Ex/Record Date", gives its date to both.
- A payment date before the record date goes to review.
- A two-digit year is in the 2000s. In a date that's all digits, it needs `--date-order`.
- Effective dates, deadlines and meeting dates aren't reported. The day that trading begins on a
  split-adjusted basis is the ex date.

Ratios:
- A notice goes to review if it gives two different ratios, one with a part that's zero or can't be
  read, a split that doesn't add shares, or a reverse split that doesn't remove any.
- A ratio such as 1:10 doesn't say which part is new. For a reverse split, either order will do. A
  split needs the larger part first, a dividend, spinoff or rights issue the smaller, and a merger
  1:1. Any other goes to review.
- Counts of old and new shares are a ratio, whether in a sentence, in two captions or beside a
  legend such as "(old:new)". Two counts that are both over 1,000, even in lowest terms, are taken
  for totals or codes.
- A 5% stock dividend is 1 for 20. In a split, "three additional shares for each" is 4 for 1.
- Cash amounts, counts of rights and other percentages aren't ratios.
- A dividend is paid only in cash if its notice mentions cash or an amount, and offers no shares
  outside a reinvestment plan. It gets its row with both ratio cells blank, whatever ratios it has.
- The ratio of depositary shares to ordinary ones is never a dividend's ratio.

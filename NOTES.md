# Notes

## Rules that must always hold
1. A notice that mentions a reverse split, even in boilerplate, is never classified as a plain
   split.
2. Every ratio in a row is in lowest terms, with two positive parts. None is made from part of a
   number.
3. Every date in a row is a real calendar date in the years 2000 to 2099, and its ex and record
   dates are at most 180 days apart.
4. A notice that gives two different dates for the same role goes to review, and neither is picked.
5. Every notice in the archive gets one row or one entry in the review list, and never both. With
   `--holdings`, the worklist is printed in place of the rows.
6. Neither the archive nor the holdings file is ever changed. A run that would write to either exits
   with 2.
7. A notice that's found to call off its event never gets a row.
8. No row takes its event, its ratio or a date from boilerplate alone.
9. No line of the worklist is `ready` if its notices disagree, or a notice in the review list names
   its holding.
10. Every classified notice is on the worklist, and every notice is on exactly one line for each
    holding that it names.

## Other rules
Mail and output:
- Each message is judged alone, so duplicates and amendments get rows of their own. Only the
  worklist puts them together.
- The subject, all plain and HTML parts, quoted replies and attached messages are searched. So are
  alt text, CDATA, comments that Outlook shows, and the text before and after a multipart's parts.
- A message goes to review if it's damaged, or has struck-out text or a uuencoded file, even in
  boilerplate. So does one with any other attachment, such as a PDF, whatever its covering mail
  says. A signature, a contact card or a picture that the HTML shows doesn't count.
- A message counts as damaged if a part has two different Content-Transfer-Encoding fields or
  content types, if its text holds a NUL or is garbled by a mix-up over UTF-16 or EBCDIC, or if its
  HTML leaves a style, a script or a comment open.
- So does a message with a Content-Length whose body holds what looks like the archive's next
  message. The two are listed as one, in the review list.
- With `format=flowed; delsp=yes`, a line that ends in a space is joined to the next.
- A message with no From or Subject field, and no date on its separator, may be the rest of the one
  before it, cut off by a line such as "From 08:00 on 3 March 2027". Both go to review.
- Text that's valid UTF-8 is read as that, whatever its label. Stray bytes are read as Windows-1252.
- The first message is skipped if it's a mail program's record of the folder. It must have both an
  X-IMAP field and the subject "DON'T DELETE THIS MESSAGE -- FOLDER INTERNAL DATA".
- The review list gives the first reason that was found, and replaces the last run's list.
- If standard error goes to the archive or the holdings file, the run exits with 2 and prints no
  message. So does a wrong command line, or `--help`, whose text would go into any file that it
  names.
- A cell that a spreadsheet would run as a formula begins with an added `'`.

Boilerplate:
- A paragraph is boilerplate if it begins with one of two headings. One is "About" and a name of one
  to five words, as in "About Acme Corp." The name starts with a capital letter, but not with the
  word "The", and has no event phrase. The other is eight words at most, ending in "Forward-Looking
  Statements" or "Safe Harbor Statement". Letter case matters only for that capital.
- A heading ends at its line's end or first colon, so "Note: Forward-Looking Statements" isn't one.
  Spaces part its words, so "Forward-Looking" is one word and "&" is another.
- If the heading is a paragraph by itself, the next paragraph is boilerplate too, unless other text
  comes first in HTML. Later paragraphs aren't, and nor is a subject or alt text.
- In plain text a blank line ends a paragraph. Indentation and a reply's `>` are ignored, and a
  header that's quoted in a body is text like any other, even its subject. In HTML, only `<p>` and
  `<h1>` to `<h6>` are paragraphs, and empty ones are skipped.
- Boilerplate gives the worklist no `due`, but a holding that it names counts. A notice whose only
  event phrase is in boilerplate goes to review as unclassified.
- The rules for events, dates and ratios below are about the rest of a notice. If that would get a
  row, its boilerplate can send it to review in just these four ways:
  - It's a plain split, and the boilerplate has anything that would stop one elsewhere as a possible
    reverse split. That's a phrase or a word for one, even in "industry consolidation", or a ratio
    that removes shares or can't be read, even another event's. It's also a number after "factor" or
    "ratio", if the notice has no ratio that adds shares.
  - The boilerplate gives a role a date that differs, or may differ, from another that the notice
    gives it. The role has to be named in that paragraph.
  - The boilerplate calls off the event. Calling off what's plainly another kind of event doesn't
    count, as in a dividend's "Acme terminated its merger in 2020". "There is no guarantee that
    dividends will be paid" does count.
  - The boilerplate has a correction that names no role, as under "Dates".

Events:
- A notice that mentions two kinds of event goes to review, except that a reverse split outranks a
  split, and a stock dividend gives way to the split or spinoff that it delivers.
- A share consolidation is a reverse split, and so are "R/S" and "Rev. Split". A bonus issue is a
  dividend, and a split into companies or businesses is a spinoff.
- A split goes to review if "reverse" or "consolidation" appears anywhere in it, even in "see
  reverse side". So does one that speaks of consolidating, combining, regrouping or merging shares,
  or that has a short form such as "R-S".
- "Not a" before any name for a reverse split means review. So do "nor a", "rather than a" and
  "there is no reverse split".
- Where a bare "split" is the only event phrase, a row needs a record, ex or payment date, or a
  ratio that's written without a colon.
- A notice goes to review as called off if a subject has any form of cancel, withdraw, terminate,
  suspend, abandon, rescind, postpone, reject, lapse, scrap, revoke, call off or decide against, or
  says that something won't go ahead. A forwarded or quoted subject counts.
- So does one whose text says, with one of those verbs, that its event has been, is being or will be
  stopped, or that a dividend of any kind isn't recommended, declared or paid.
- So does a SWIFT message whose `:23G:` is CANC, or WITH for an event that's withdrawn.
- Small print in a body keeps its row: what may happen, what depends on an "if", and what's done to
  something else, such as shares, trading or a buyback. But the catalog's called-off phrases, such
  as "postponed" and "has been withdrawn", count unless their sentence is plainly small print. So a
  postponed meeting or record date goes to review, and so does a noun that the tool doesn't know.
- What's stopped doesn't depend on how the shares are named. "Class A", "$0.24 a share", "Acme,
  Inc.", "(NYSE: ACM)" and a list of classes are read as part of the event that they follow.

Dates:
- The mail's own date isn't the announcement date, since agents forward notices later. A declaration
  date and a press release's dateline do count.
- A role's date sends its notice to review if it doesn't exist, can't be read, or is followed by
  digits that may change it, as in "March 5, 2027/2028". Digits with spaces, such as "8 3 2027",
  can't be read, even with `--date-order`.
- So does a date with no year, or one that's only near a role's label, unless the notice also states
  that date for that role plainly and in full.
- So does a "previous" or "last year's" date, or one on which a dividend "will not be paid".
- A correction that names no role goes to review unless its date is one of the row's, wherever it
  stands, even in a subject. That's a date in a paragraph marked "Correction", one after "should
  be", "is now", "changed to", "the new date is" or the like, or a sentence that's only "It is" and
  a date. A date that's plainly for something else, such as a meeting or the notice that's
  corrected, doesn't count. But if an earlier sentence named a role, a date after most such words,
  or after looser ones such as "amended on", is a second date for the last role that was named, even
  where the row has it for another.
- "Dt" means "date" in any label, and "on the books on" gives a record date.
- SWIFT's ANOU, RDTE, XDTE and PAYD give the four dates. Its other dates are passed over.
- A label for two roles, such as "Ex/Record Date", gives its date to both.
- In a timetable whose lines begin with dates, each date has its own line's role, and one word such
  as "Record" or "Paid" can give it. A line that says more, as in "Last day before ex-dividend",
  goes to review. So do dates under column headings if an unknown one, such as "Announced", comes
  first.
- A payment date before the record date goes to review, and so do dates that would break rule 3.
  The reason names the dates.
- A two-digit year is in the 2000s. In a date that's all digits, it needs `--date-order`.
- Deadlines and meeting dates aren't reported, and an effective date only counts toward the
  worklist's `due`. The day that trading begins on a split-adjusted basis is the ex date.

Ratios:
- A notice goes to review if it gives two different ratios, one with a part that's zero or can't be
  read, a split that doesn't add shares, or a reverse split that doesn't remove any.
- A plain split goes to review if no ratio was read, but a number follows "factor" or "ratio", as in
  "Factor: ½" or "the ratio was 1:10". A fraction counts anywhere in the rest of that clause.
- A ratio such as 1:10 doesn't say which part is new. For a reverse split, either order will do. A
  split needs the larger part first, a dividend, spinoff or rights issue the smaller, and a merger
  1:1. Any other goes to review.
- Counts of old and new shares are a ratio, whether in a sentence, in two captions or beside a
  legend such as "(old:new)". Two counts that are both over 1,000, even in lowest terms, are taken
  for totals or codes.
- A range, a limit such as "up to 1-for-50", or shares of two kinds for each one held, goes to
  review. So does a count that may be part of a company's name, as in "3M shares" or "2 new Phillips
  66 shares", and a bare "N for Y", without hyphens, with Y from 2001 to 2099.
- A number is read whole, or its ratio goes to review. "Every hundred", "per thousand", "per 1,000
  held", "a thousand", "two-hundred", "(.25" and "1/2 of 1%" are read. "Two-and-a-half", "½", "half
  a share", "a dozen", "5k" and a point that touches the word before it aren't.
- A 5% stock dividend is 1 for 20. In a split, "three additional shares for each" is 4 for 1, and so
  is "a stock dividend of three shares for each".
- Cash amounts, counts of rights, times of day and other percentages aren't ratios, and nor is a
  number that labels something, as in "Series 3", "No. 145" or "Q3". A stock dividend's percentage
  isn't one if it's a rise or a cut, or is "payable in cash".
- A dividend is paid only in cash if its notice mentions cash or an amount, and offers no shares
  outside a reinvestment plan. Then its other ratios are ignored, even those that can't be read. A
  ratio beside "share distribution", "issue of shares", "bonus" or the like is of shares that are
  paid, even if the notice also pays cash.
- The ratio of depositary shares to ordinary ones is never a dividend's ratio.
- SWIFT's `:92D:` ratios aren't read. A message that's wrongly coded SPLF, and not SPLR, gets a
  plain split's row with no ratio.

The holdings file:
- A byte-order mark, quotes, any line ending, empty rows and spaces around a cell are accepted.
  Shares are a whole number from 1 to 999999999999 in digits alone, so `1,000` and `1E+12` are
  refused. A ticker may be blank.
- A bad heading, value or check digit, or a repeated ISIN or ticker, is refused with its line's
  number.
- An ISIN or a ticker may be in either case. A ticker's exchange may be several words, as in
  `NYSE American:ACM`, but its symbol is one. A dot at its end, as in `LSE:BP.`, is ignored.

Naming a holding:
- The subject or the text has to have the whole ISIN, CUSIP or ticker, in any letter case.
- A symbol goes on through `.`, `-`, `/`, `&` or `_` if a letter or digit is next. So "NYSE: ACM-B"
  and "NYSE:ACM-listed" aren't `NYSE:ACM`, but "NYSE: ACM/TSX: ACM" has both tickers.
- A line break or the edge of a table's cell beside the colon counts as a space.
- An ISIN or a CUSIP with spaces in it isn't found, and nor is a symbol without its own exchange.
- In a damaged message, or one with an attachment, whatever can be read counts. That includes
  struck-out text, a broken header, attachments' names, and attachments that are text, such as CSV
  or XML, but not a uuencoded file.

The worklist:
- Classified notices with the same holding and event are one action. Splits and reverse splits go
  together, and a mix is a `reverse split`. Two dividends go together only if their record dates, ex
  dates or payment dates are at most 20 days apart, if one's ex date is that close to the other's
  record date, or if a chain of such pairs joins them.
- A line has its first notice's subject, and its terms from whichever notices give them.
- Lines are sorted by `due`, blanks first, then by ISIN and first notice. Unmatched lines come last,
  in the archive's order, each with its own terms.
- The review list is the same with or without holdings.
- Every cell below the headings is in quotes, as in a row that has a mail address.
- Notices don't differ where one gives a ratio or a date and the other gives none. Announcement
  dates aren't compared.
- An effective date may follow whatever can lead to a role's date, such as "is expected to be" after
  "effective date", or a time such as "after the market closes on". SWIFT's EFFD isn't read.

# Reviews

## 2027-01-07, of 56b982f

I ran the built program on about 350 hand-written notices: boilerplate in plain text and HTML,
ratios, timetables, cancellations, replies, repeats and digests. I also tried nested, encoded and
cut-off mail, links and pipes for the inputs and outputs, and a full disk. 300,000 random messages
caused no panic. Repetitive notices of up to 3.5 MB each took under a second, as did 100,000 notices
for one holding.

Below, each input is a plain-text body under the subject `Acme (NYSE: ACM)`, and the holding is
`US00462K1060,NYSE:ACM,1000`. "+ record" adds the line `Record date: March 5, 2027`.

### Bugs, worst first

**1. A cancelled event gets a live row.**

    The 1-for-10 reverse split of the Class A shares has been cancelled.   + record

It should go to review as called off, since NOTES.md lists this verb, and "has been" with it. With
"Class B" it does. With "Class A" it gets a 1-for-10 row, and a `ready` line with an entitlement of
100. These get rows too:

    The dividend of $0.24 a share has been cancelled.                      + record
    The dividend on Series A Preferred Stock has been suspended.           + record

**2. A timetable's dates go to the wrong roles.**

    Dividend timetable

    4 March 2027 - Ex-dividend
    5 March 2027 - Record date
    19 March 2027 - Payment date

The row should have those three dates, as it does with "Ex-dividend date", or else the notice should
go to review. It has ex 2027-03-05, record 2027-03-19 and no payment date. Its line is `ready`, and
is due a day after the real ex date. This one gets record 2027-02-15 and payment 2027-03-05:

    Dividend timetable

    Announced      Record Date    Payment Date
    Feb 15, 2027   Mar 5, 2027    To be confirmed

**3. A ratio is 100 or 1,000 times too large.**

    Bonus issue of one new share for every hundred shares held.            + record
    Stock dividend of 50 shares per thousand shares held.                  + record

These say 1 for 100 and 1 for 20, so the entitlements are 10 and 50. The program gives 1 for 1 and
50 for 1, on `ready` lines with entitlements of 1000 and 50000. "Every one hundred" is read rightly.

**4. A cash dividend gets a share ratio.**

    Cash dividend on the Series 3 Preferred Shares of $0.31 for each share.         + record
    Dividend No. 145 on common shares of $0.24 for each share.                      + record
    Acme raises its Class A stock dividend 5% to $0.21 per share, payable in cash.  + record

README.md says that a dividend that's paid only in cash has no ratio. These get 3 for 1, 145 for 1
and 1 for 20, on `ready` lines with entitlements of 3000, 145000 and 50.

**5. A number word in a company's name is taken for a count.**

    In the spin-off, holders will receive 0.5 Six Flags shares for each share.      + record
    In the merger, holders will receive 0.58 shares of Bolt for each Six Flags share.

The ratios are 1 for 2 and 29 for 50, and NOTES.md sends a count that may be part of a name to
review. The first gets 6 for 1, on a `ready` line with an entitlement of 6000. The second gets a row
with 29 for 300.

**6. A reply's correction is lost, and the old date is booked.**

    Correction: it should be March 8, 2027.

    > Acme declared a cash dividend.
    > Record date: March 5, 2027.

That's two record dates, so SPEC.md sends it to review. It does go there if the reply is below the
quote. With the reply on top, as most mail programs put it, it gets a row and a `ready` line with
2027-03-05. So does `Correction: March 8, 2027.` below an unquoted record date, though NOTES.md says
that a correction in a later sentence is a second date.

**7. Ordinary boilerplate sends a clear dividend to review.**

    Acme declared a cash dividend of $0.24 per share.
    Record date: March 5, 2027

    Forward-Looking Statements
    There is no guarantee that dividends will be paid.

It should get its row. The boilerplate calls nothing off, and NOTES.md says that small print keeps
its row. It goes to review as "called off or postponed". So does "There is no assurance that future
dividends will be paid."

**8. Messages on standard error change the inputs.** NOTES.md says that neither input is ever
changed (rules 6 and 11), so both of these should exit with 2 and write nothing.

    notice-terms a.mbox --review r.csv 2>> a.mbox
    notice-terms a.mbox --holdings h.csv 2>> h.csv

The first exits with 0, and adds "8 notices: 6 classified, 2 for review" to the archive. The second
adds "--review is needed" to the holdings, and the next run refuses that file.

### For the owner to decide

These follow the tickets, or are limits that the documents give. I saw each, and each could hurt.

- **May one entitlement be `ready` twice?** Two copies of "5% stock dividend, effective March 19,
  2027" make two lines of 50 shares each. So do one notice with only the record date and another
  with only the payment date. A "2-for-1 stock split" and a "100% stock dividend" with one record
  date also make two `ready` lines.
- **May another company's action be `ready` for our holding?** Zed's split gives Acme an entitlement
  of 2000 if "About Zed" says "a former unit of Acme (NYSE: ACM)". A digest of Acme's cash dividend
  and Zed's stock dividend gives Acme Zed's ratio.
- **Should a cancellation that names only the company stop its line?** After "Acme has cancelled its
  reverse split", with no ticker, the earlier notice's line stays `ready`.
- **Should a notice's own terms be dropped as boilerplate without a warning?** Under "About Your
  Shares", a record date is lost, and the line is `ready` and due on the payment date. A paragraph
  whose first line is "About USD 5 million will be" is dropped too.
- **Should more boilerplate be passed over?** A results release still gets a dividend row from "has
  paid a quarterly dividend" in the paragraph after "About Acme (NYSE: ACM)", or after an "About
  Acme" that's underlined with dashes. It does too if its HTML version has only `<div>`s, even when
  its plain version's boilerplate is found.
- **Should effective dates be compared?** Notices of a reverse split that's effective on March 5 and
  on April 5 make one `ready` line. "Effective 03/04/2027" is ignored without `--date-order`, so
  `due` can be weeks late. Under a table's "Effective Date" heading, `due` can be too early.
- **Should a date count when its sentence is about something else?** "Interest on the notes is
  payable on June 1, 2027" gives a dividend its payment date, and "There were 250 holders of record
  as of February 1, 2027" gives it its record date.
- **Are these missed wordings acceptable?** "Will no longer take place" and "has eliminated the
  quarterly dividend" get live rows. "Stock split 10 into 1" and "Stock split of 0.1" get plain
  splits' rows. "Two new shares for each share" is `ready` as 2 for 1. A cancellation that's only in
  a picture or an HTML comment is missed.
- **Should cash and shares share a line?** A cash and a stock dividend with one record date make one
  `ready` line that shows only the shares. An optional scrip alternative gets an entitlement too.
- **Should an archive that ends in mid-line be doubted?** One whose last plain-text notice is cut
  off inside "1-for-100" gets a row with 1 for 10.

## 2027-01-07, a second review, of 7f21912

The code is the same as above, so bugs 1 to 8 stand, and the numbers here go on from them. I ran the
built program on about 550 more inputs, mostly where that review didn't look: ways to write a
number, footnotes, ratios' captions and limits, effective times, dates that a notice disowns, HTML
tables and styles, forwarded headers, SWIFT messages, charsets, tickers and holdings files. I found
no fault in decoding charsets, in refusing bad holdings or in the largest entitlement, and no panic.
Fifteen large inputs of up to 20 MB, such as long tables and style sheets, each took under 3
seconds.

The subject, the holding and "+ record" are as above. A body with tags is sent as `text/html`. Each
wrong row below also gets a `ready` line.

### Bugs, worst first

**9. A cancelled event gets a live row, in two more ways.** NOTES.md says that a forwarded or quoted
subject counts, so this should go to review as called off. It does if the header isn't in a table.

    <table><tr><th>Subject:</th><td>Cancellation of Acme's cash dividend</td></tr></table>
    <p>Cash dividend of $0.24.</p>                                         + record

It gets a row. So does plain text with `*Subject:* Cancellation of Acme's cash dividend`, or with a
quoted subject that's wrapped before its last word, "withdrawal". Second, these should go to review
as bug 1's should, and get rows. The first does go there without its comma.

    The 1-for-10 reverse split of Acme, Inc. common stock has been cancelled.       + record
    Acme has cancelled its bonus shares.                                            + record

**10. Only part of a number is read.** Each of these, + record, should get the right ratio or go to
review. Entitlements are in brackets.

| Input | Right | The program |
|-|-|-|
| `A one-for-two-hundred reverse split.` | 1 for 200 (5) | 1 for 2 (500) |
| `Stock dividend of one share for every one-hundred shares.` | 1 for 100 (10) | 1 for 1 (1000) |
| `Spin-off (.25 shares of Bolt for each share).` | 1 for 4 (250) | 25 for 1 (25000) |
| `A one-for-two-and-a-half reverse split.` | 2 for 5 (400) | 1 for 2 (500) |
| `Spin-off: holders receive half of one share of Bolt for each share.` | 1 for 2 (500) | 1 for 1 (1000) |
| `A 1/2 of 1% stock dividend.` | 1 for 200 (5) | 1 for 100 (10) |

"Two hundred", "one hundred" and "(0.25" are read rightly.

**11. A footnote's mark, a CUSIP or a total becomes the ratio.** Each of these, + record, says 1 for
4, or 250 shares.

    <p>Spin-off of 0.25<sup>2</sup> shares for each share.</p>

    <p>Spin-off</p><table><tr><td>Distribution ratio<sup>1</sup></td><td>0.25</td></tr></table>

    Spin-off
    CUSIP        Distribution ratio
    00462K106    0.25

    Spin-off. Acme will distribute 25,000,000 Bolt shares, or 0.25 for each share.

The program gives 2, 1, 462 and 25000000 for 1, with entitlements to match. The third does the same
as an HTML table. This one has no ratio, and gets none with "45 cents", but it gets 25000000 for 1:

    Rights issue of 25,000,000 new shares at 45c for each share.           + record

**12. A ratio's second count is dropped.** Each says 1 for 4, or 250 shares. The program gives 1 for
1, 1 for 1 and 4 for 1, with entitlements of 1000, 1000 and 4000.

    Spin-off. Distribution ratio: 1 Bolt share to every 4 Acme shares.     + record
    Spin-off. Distribution ratio: 1 in 4.                                  + record
    Spin-off. Distribution ratio: 4 Acme shares give 1 Bolt share.         + record

**13. An effective date is lost after a time of day, so `due` is weeks late.**

    A 1-for-10 reverse split, effective at 17:00 CET on March 5, 2027.
    Payment date: April 20, 2027

The worklist's ticket and NOTES.md allow a time there, so `due` should be 2027-03-05. It's
2027-04-20. The same happens with "17.00 CET", "5:00 p.m. E.T.", "8 a.m. Hong Kong time" and "9:00
a.m. IST", but not with "5 p.m. (EST)".

**14. An HTML table's dates shift if its cells hold paragraphs,** as they do in mail from Word.

    <p>Cash dividend</p><table>
    <tr><td><p>Declared</p></td><td><p>Record date</p></td><td><p>Payment date</p></td></tr>
    <tr><td><p>Feb 4, 2027</p></td><td><p>March 5, 2027</p></td><td><p>TBC</p></td></tr>
    </table>

It should have record 2027-03-05 and no payment date, or go to review, as it does without the inner
`<p>`s. It gets record 2027-02-04 and payment 2027-03-05. Bug 2 saw this only in plain text.

**15. A date that the notice disowns is booked.** NOTES.md sends a notice to review for a "previous"
or "last year's" date, or one on which a dividend will not be paid. Each of these gets that date as
its payment date:

    Cash dividend. It will not now be paid on March 19, 2027.              + record
    Cash dividend. It cannot be paid on March 19, 2027.                    + record
    Cash dividend. Last year's final dividend was paid on March 20, 2026.
    Cash dividend. The previous quarterly dividend was paid on December 5, 2026.

The first goes to review without "now", and the third without "final". This one gives no ex date,
but its row has ex 2027-03-03:

    Cash dividend. The last day to buy before the ex-date is March 3, 2027.         + record

**16. A limit is booked as the ratio.** NOTES.md sends a limit to review, and "a ratio of up to
1-for-50" goes there. These get 1 for 50, and an entitlement of 20:

    A reverse split at a ratio not to exceed 1-for-50.                     + record
    A reverse split at a maximum ratio of 1-for-50.                        + record
    A reverse split of up to a 1-for-50 ratio.                             + record

**17. A struck-out date is booked.** NOTES.md sends struck-out text to review. This gets a row with
record 2027-03-05:

    <style>p .old { text-decoration: line-through }</style>
    <p>Cash dividend. Record date: <span class="old">March 5, 2027</span></p>

It does go to review if the selector is just `.old`. It's also missed if it's struck out by its id,
or by a style sheet that comes after it.

### For the owner to decide

These follow the tickets, or are limits that the documents give. I saw each, and each could hurt.

- **Should a correction that moves a dividend by over 20 days be a conflict?** "5% stock dividend"
  + record, and then "Correction: the record date for the 5% stock dividend is now April 5, 2027",
  make two `ready` lines of 50 shares each.
- **Should more forms of a ticker name a holding?** A cancellation that has `(NYSE: "ACM")`,
  `(NYSE/TSX: ACM)` or `(NYSE: ACM.B, ACM)` names none, so the earlier notice's line stays `ready`.
  On the other hand, the preferred share `NYSE: ACM PR A` is taken for `NYSE:ACM`.
- **May the company that's spun off get an entitlement?** If we hold Bolt and not Acme, Acme's
  spinoff of "Bolt (NYSE: BLT)" gives our Bolt shares a `ready` line with 250 more. A merger has no
  entitlement for a like reason.
- **Should two spinoffs of one holding be one action?** One notice with Bolt's ratio and another
  with Cole's record date make one `ready` line.
- **Are these missed cancellations acceptable?** A body that's headed "Cancellation of rights issue"
  or "CANCELLATION" gets a live row. So do "Shareholders did not approve the reverse split", "has
  been deferred indefinitely", "was sent in error" and "has no plans for a stock split".
- **Should a date that's taken back without a new one be booked?** "The record date of March 5, 2027
  was incorrect. A new one will follow" gets that record date.
- **Should more wordings give an effective date?** "Effective date of the reverse split: March 5,
  2027" and "will take effect on March 5, 2027" don't, so a line can be `ready` and due weeks late.
- **Should numbers in the European style be doubted?** "3 new shares for every 1.000 shares" is
  `ready` as 3 for 1, and "1,125 shares for each share" as 1125 for 1, even in a SWIFT message,
  where a comma marks the decimals.
- **Should an estimate be `ready`?** "Approximately 0.25 shares for each share" gets an entitlement.

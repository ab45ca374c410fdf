# Reviews

## 2027-01-07, of 56b982f

I ran the built program on about 350 hand-written notices: boilerplate in plain text and HTML,
ratios, timetables, cancellations, replies, repeats and digests. I also tried nested, encoded and
cut-off mail, links and pipes for the inputs and outputs, and a full disk. 300,000 random messages
caused no panic. Repetitive notices of up to 3.5 MB each took under a second, as did 100,000 notices
for one holding.

Below, each input is a plain-text body under the subject `Acme (NYSE: ACM)`, and the holding is
`US00462K1060,NYSE:ACM,1000`. "+ record" adds the line `Record date: March 5, 2027`.

### Bugs, worst first

**1. A cancelled event gets a live row.**

    The 1-for-10 reverse split of the Class A shares has been cancelled.   + record

It should go to review as called off, since NOTES.md lists this verb, and "has been" with it. With
"Class B" it does. With "Class A" it gets a 1-for-10 row, and a `ready` line with an entitlement of
100. These get rows too:

    The dividend of $0.24 a share has been cancelled.                      + record
    The dividend on Series A Preferred Stock has been suspended.           + record

**2. A timetable's dates go to the wrong roles.**

    Dividend timetable

    4 March 2027 - Ex-dividend
    5 March 2027 - Record date
    19 March 2027 - Payment date

The row should have those three dates, as it does with "Ex-dividend date", or else the notice should
go to review. It has ex 2027-03-05, record 2027-03-19 and no payment date. Its line is `ready`, and
is due a day after the real ex date. This one gets record 2027-02-15 and payment 2027-03-05:

    Dividend timetable

    Announced      Record Date    Payment Date
    Feb 15, 2027   Mar 5, 2027    To be confirmed

**3. A ratio is 100 or 1,000 times too large.**

    Bonus issue of one new share for every hundred shares held.            + record
    Stock dividend of 50 shares per thousand shares held.                  + record

These say 1 for 100 and 1 for 20, so the entitlements are 10 and 50. The program gives 1 for 1 and
50 for 1, on `ready` lines with entitlements of 1000 and 50000. "Every one hundred" is read rightly.

**4. A cash dividend gets a share ratio.**

    Cash dividend on the Series 3 Preferred Shares of $0.31 for each share.         + record
    Dividend No. 145 on common shares of $0.24 for each share.                      + record
    Acme raises its Class A stock dividend 5% to $0.21 per share, payable in cash.  + record

README.md says that a dividend that's paid only in cash has no ratio. These get 3 for 1, 145 for 1
and 1 for 20, on `ready` lines with entitlements of 3000, 145000 and 50.

**5. A number word in a company's name is taken for a count.**

    In the spin-off, holders will receive 0.5 Six Flags shares for each share.      + record
    In the merger, holders will receive 0.58 shares of Bolt for each Six Flags share.

The ratios are 1 for 2 and 29 for 50, and NOTES.md sends a count that may be part of a name to
review. The first gets 6 for 1, on a `ready` line with an entitlement of 6000. The second gets a row
with 29 for 300.

**6. A reply's correction is lost, and the old date is booked.**

    Correction: it should be March 8, 2027.

    > Acme declared a cash dividend.
    > Record date: March 5, 2027.

That's two record dates, so SPEC.md sends it to review. It does go there if the reply is below the
quote. With the reply on top, as most mail programs put it, it gets a row and a `ready` line with
2027-03-05. So does `Correction: March 8, 2027.` below an unquoted record date, though NOTES.md says
that a correction in a later sentence is a second date.

**7. Ordinary boilerplate sends a clear dividend to review.**

    Acme declared a cash dividend of $0.24 per share.
    Record date: March 5, 2027

    Forward-Looking Statements
    There is no guarantee that dividends will be paid.

It should get its row. The boilerplate calls nothing off, and NOTES.md says that small print keeps
its row. It goes to review as "called off or postponed". So does "There is no assurance that future
dividends will be paid."

**8. Messages on standard error change the inputs.** NOTES.md says that neither input is ever
changed (rules 6 and 11), so both of these should exit with 2 and write nothing.

    notice-terms a.mbox --review r.csv 2>> a.mbox
    notice-terms a.mbox --holdings h.csv 2>> h.csv

The first exits with 0, and adds "8 notices: 6 classified, 2 for review" to the archive. The second
adds "--review is needed" to the holdings, and the next run refuses that file.

### For the owner to decide

These follow the tickets, or are limits that the documents give. I saw each, and each could hurt.

- **May one entitlement be `ready` twice?** Two copies of "5% stock dividend, effective March 19,
  2027" make two lines of 50 shares each. So do one notice with only the record date and another
  with only the payment date. A "2-for-1 stock split" and a "100% stock dividend" with one record
  date also make two `ready` lines.
- **May another company's action be `ready` for our holding?** Zed's split gives Acme an entitlement
  of 2000 if "About Zed" says "a former unit of Acme (NYSE: ACM)". A digest of Acme's cash dividend
  and Zed's stock dividend gives Acme Zed's ratio.
- **Should a cancellation that names only the company stop its line?** After "Acme has cancelled its
  reverse split", with no ticker, the earlier notice's line stays `ready`.
- **Should a notice's own terms be dropped as boilerplate without a warning?** Under "About Your
  Shares", a record date is lost, and the line is `ready` and due on the payment date. A paragraph
  whose first line is "About USD 5 million will be" is dropped too.
- **Should more boilerplate be passed over?** A results release still gets a dividend row from "has
  paid a quarterly dividend" in the paragraph after "About Acme (NYSE: ACM)", or after an "About
  Acme" that's underlined with dashes. It does too if its HTML version has only `<div>`s, even when
  its plain version's boilerplate is found.
- **Should effective dates be compared?** Notices of a reverse split that's effective on March 5 and
  on April 5 make one `ready` line. "Effective 03/04/2027" is ignored without `--date-order`, so
  `due` can be weeks late. Under a table's "Effective Date" heading, `due` can be too early.
- **Should a date count when its sentence is about something else?** "Interest on the notes is
  payable on June 1, 2027" gives a dividend its payment date, and "There were 250 holders of record
  as of February 1, 2027" gives it its record date.
- **Are these missed wordings acceptable?** "Will no longer take place" and "has eliminated the
  quarterly dividend" get live rows. "Stock split 10 into 1" and "Stock split of 0.1" get plain
  splits' rows. "Two new shares for each share" is `ready` as 2 for 1. A cancellation that's only in
  a picture or an HTML comment is missed.
- **Should cash and shares share a line?** A cash and a stock dividend with one record date make one
  `ready` line that shows only the shares. An optional scrip alternative gets an entitlement too.
- **Should an archive that ends in mid-line be doubted?** One whose last plain-text notice is cut
  off inside "1-for-100" gets a row with 1 for 10.

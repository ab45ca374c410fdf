From ir@acme.example Mon Feb  1 09:01:00 2027
From: ir@acme.example
Message-ID: <1@example.com>
Subject: Acme declares quarterly dividend

NEW YORK, Feb. 1, 2027 /Newswire/ -- Acme Corp. (NYSE: ACM) today announced that its Board of
Directors has declared a quarterly cash dividend of $0.24 per share, payable on March 19, 2027, to
shareholders of record at the close of business on March 5, 2027. The shares will trade
ex-dividend on March 4, 2027.

From ir@bolt.example Mon Feb  1 09:02:00 2027
From: ir@bolt.example
Message-ID: <2@example.com>
Subject: Bolt (Nasdaq: BLT) announces four-for-one stock split

The Board has approved a four-for-one stock split in the form of a stock dividend. Each shareholder
of record at the close of business on April 12, 2027 will receive three additional shares for every
share held on the record date. The shares will be distributed on April 16, 2027, and trading will
begin on a split-adjusted basis on April 19, 2027.

From agent@transfer.example Mon Feb  1 09:03:00 2027
From: agent@transfer.example
Message-ID: <3@example.com>
Subject: Stock split: Cobalt Mining
Content-Transfer-Encoding: base64

Q29iYWx0IE1pbmluZyB3aWxsIGVmZmVjdCBhIDItZm9yLTMwIHJldmVyc2UKc3RvY2sgc3BsaXQu
IEV2ZXJ5IGZpZnRlZW4gKDE1KSBzaGFyZXMgd2lsbCBiZSBjb21iaW5lZCBpbnRvIG9uZSBzaGFy
ZS4KClJlY29yZCBkYXRlOiAxMC1NQVktMjAyNwpFeC1kYXRlOiAxMS1NQVktMjAyNwo=

From actions@custody.example Mon Feb  1 09:04:00 2027
From: actions@custody.example
Message-ID: <4@example.com>
Subject: =?utf-8?Q?Merger:_Soci=C3=A9t=C3=A9_Delta?=
Content-Type: text/html; charset=utf-8

<html><body><p>Each Delta share will be converted into the right to receive
0.625 shares of Echo&nbsp;plc.</p>
<table>
<tr><th>Announcement Date</th><th>Record Date</th><th>Payment Date</th></tr>
<tr><td>2027-01-28</td><td>2027-06-01</td><td>2027-06-03</td></tr>
</table></body></html>

From ir@fjord.example Mon Feb  1 09:05:00 2027
From: ir@fjord.example
Message-ID: <5@example.com>
Subject: Fjord sets dates for spin-off of Gale

On February 1, 2027, the Board declared a pro rata dividend of one share of Gale common stock for
every four shares of Fjord common stock held as of the close of business on June 14, 2027 (the
"Record Date"). The distribution date is expected to be June 28, 2027.

From registrar@heath.example Mon Feb  1 09:06:00 2027
From: registrar@heath.example
Message-ID: <6@example.com>
Subject: Heath plc: 2 for 7 rights issue

Heath plc will offer 2 new ordinary shares at 150 pence per share for every 7 existing shares.

Record date for entitlements ....... close of business on 15 March 2027
Ex-rights date ..................... 8.00 a.m. on 18 March 2027
Acceptance deadline ................ 11.00 a.m. on 1 April 2027

From agent@transfer.example Mon Feb  1 09:07:00 2027
From: agent@transfer.example
Message-ID: <7@example.com>
Subject: Iris (NYSE: IRS) special dividend

Record date: March 5, 2027

The dividend is payable on March 22, 2027 to holders of record on March 8, 2027.

From ir@jade.example Mon Feb  1 09:08:00 2027
From: ir@jade.example
Message-ID: <8@example.com>
Subject: Annual report

Our annual report is now available.


const heading = "isin,ticker,shares\n"
const acme = "US00462K1060,NYSE:ACM,1001\n"

test "a file is read however a spreadsheet saves it" {
  ending = each("\n", "\r\n", "\r")
  lines = each(
    "{heading}{acme}GB00B4X7QT25,,999999999999\n",
    "\"isin\",\"ticker\",\"shares\"\n\"US00462K1060\",\"NYSE:ACM\",1001\nGB00B4X7QT25,\"\",999999999999",
    "{heading}\nus00462k1060 ,Nyse : acm, 1001\n,,\nGB00B4X7QT25, ,999999999999\n,,\n\n",
  )
  holdings = Holdings.parse(each("", "\u{feff}") + lines.replace("\n", ending))
  expect holdings.named_in([Passage { text: "NYSE:ACM and GB00B4X7QT25" }]) == Set.of([
    Holding { isin: "US00462K1060", shares: 1001 },
    Holding { isin: "GB00B4X7QT25", shares: 999_999_999_999 },
  ])
}

test "a file needs its heading, and nothing else" {
  expect Holdings.parse(heading).by_code.is_empty()
  file = each("", acme, "isin,shares,ticker\n", "isin;ticker;shares\n", "isin,ticker,shares,name\n")
  expect Holdings.parse(file) fails BadLine { number: 1, flaw: :heading }
}

test "a bad line is refused with its number" {
  (line, flaw) = each(
    ("GB00B4X7QT25,5", Flaw.cell_count),
    ("GB00B4X7QT25,,1,000", Flaw.cell_count),
    ("GB00B4X7QT25,\"LSE:GAL,5", Flaw.not_csv),
    (",LSE:GAL,5", Flaw.isin),
    ("GB00B4X7QT2,,5", Flaw.isin),
    ("GB00B4X7QT255,,5", Flaw.isin),
    ("000000000000,,5", Flaw.isin),
    ("GB00B4X7QTé,,5", Flaw.isin),
    ("GB00B4X7QT26,,5", Flaw.check_digit),
    ("GB00B4X7QT25,GAL,5", Flaw.ticker),
    ("GB00B4X7QT25,LSE:,5", Flaw.ticker),
    ("GB00B4X7QT25,:GAL,5", Flaw.ticker),
    ("GB00B4X7QT25,LSE:GAL:B,5", Flaw.ticker),
    ("GB00B4X7QT25,LSE:GAL B,5", Flaw.ticker),
    ("GB00B4X7QT25,,", Flaw.shares),
    ("GB00B4X7QT25,,0", Flaw.shares),
    ("GB00B4X7QT25,,-5", Flaw.shares),
    ("GB00B4X7QT25,,+5", Flaw.shares),
    ("GB00B4X7QT25,,1.5", Flaw.shares),
    ("GB00B4X7QT25,,\"1,000\"", Flaw.shares),
    ("GB00B4X7QT25,,1E+11", Flaw.shares),
    ("GB00B4X7QT25,,1000000000000", Flaw.shares),
    ("GB00B4X7QT25,,18446744073709551617", Flaw.shares),
    ("us00462k1060,,5", Flaw.repeated_isin),
    ("GB00B4X7QT25,nyse: acm,5", Flaw.repeated_ticker),
  )
  file = "{heading}{acme}\n,,\n{line}\n".replace("\n", each("\n", "\r\n", "\r"))
  expect Holdings.parse(file) fails BadLine { number: 5, flaw }
}

test "a byte that isn't UTF-8 is a bad value on its line" {
  expect Holdings.parse(concat([heading, "GB00B4X7QT25,LSE:G", [0xc9], ",5"])) fails BadLine {
    number: 2,
    flaw: :ticker,
  }
}

test "a real ISIN is accepted, and with no other check digit" {
  isin = each("US0378331005", "AU0000XVGZA3", "GB0002634946", "DE000BAY0017", "CA19325R1082")
  for digit in 0..10 {
    tried = "{isin[..11]}{digit}"
    expect identifiers.has_right_check_digit(tried) == (tried == isin)
  }
}

const fund = heading
  + acme
  + "CA19325R1082,TSX-V:COL,700\nGB00B4X7QT25,LSE:GA.,5\nUS09771M2089,NYSE American:BLT.B,9\n"

// Returns the ISINs that a text names, with spaces between.
fn named(text: Str, file: Str = fund) -> Text {
  Holdings.parse(file).named_in([Passage { text }]).map(holding => holding.isin).sorted().join(" ")
}

test "an ISIN, a CUSIP or a ticker names its holding, in any case and beside any mark" {
  (name, isin) = each(
    ("US00462K1060", "US00462K1060"),
    ("00462K106", "US00462K1060"),
    ("19325R108", "CA19325R1082"),
    ("NYSE:ACM", "US00462K1060"),
    ("TSX-V: COL", "CA19325R1082"),
    ("LSE: GA", "GB00B4X7QT25"),
    ("NYSE\nAmerican: BLT.B", "US09771M2089"),
  )
  for (before, after) in [
    ("", ""),
    ("(", ")"),
    ("Acme/", ". The"),
    ("ref:", ", and"),
    ("Acme-", " - more"),
    ("\u{201c}", "\u{201d}"),
    ("Acme\u{2014}", "\u{2014}the"),
    ("代码", "的"),
  ] {
    expect named("{before}{name}{after}") == isin
    expect named("{before}{name.lower_ascii()}{after}") == isin
  }
}

test "spaces of any kind may be around a ticker's colon" {
  gaps = ["", " ", "  \t", "\u{a0}", "\r\n", "\n> > ", " |  | "]
  expect named("NYSE{each(gaps)}:{each(gaps)}ACM") == "US00462K1060"
}

test "only whole names count" {
  name = each("US00462K1060", "00462K106", "NYSE: ACM")
  extra = each("E", "1", "É")
  expect named("{name}{extra}") == "" and named("{extra}{name}") == ""
}

test "another class, another exchange or half a ticker names nothing" {
  text = each(
    "NYSE: ACM.B",
    "NYSE: ACM-B",
    "NYSE: ACM/WS",
    "NYSE: ACM.B: stock split",
    "NYSE: AC",
    "NYSE American: BLT",
    "NYSE American: ACM",
    "NYSEAmerican: BLT.B",
    "American: BLT.B",
    "TSX: COL",
    "NASDAQ: ACM",
    "NYSE ACM",
    ": ACM",
    "NYSE:",
    "00B4X7QT2",
  )
  expect named(text) == ""
}

test "a text names each of its holdings once" {
  expect named("(NYSE: ACM/TSX-V: COL) US00462K1060 00462K106") == "CA19325R1082 US00462K1060"
}

test "two holdings may share a CUSIP or a symbol" {
  file = "{heading}{acme}CA00462K1066,TSX:ACM,5\n"
  expect named("00462K106", file) == "CA00462K1066 US00462K1060"
  expect named(each("CA00462K1066", "TSX:ACM"), file) == "CA00462K1066"
}

test "no text on other lines hides a name" (before: Text, after: Text) {
  for name in ["US00462K1060", "00462K106", "NYSE: ACM"] {
    expect named("{before}\n{name}\n{after}").contains("US00462K1060")
  }
}

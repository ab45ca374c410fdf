const heading = "isin,ticker,shares\n"
const acme = "US00462K1060,NYSE:ACM,1001\n"

test "a file is read however a spreadsheet saves it" {
  ending = each("\n", "\r\n", "\r")
  lines = each(
    "{heading}{acme}GB00B4X7QT25,,999999999999\n",
    "\"isin\",\"ticker\",\"shares\"\n\"US00462K1060\",\"NYSE:ACM\",1001\nGB00B4X7QT25,\"\",999999999999",
    "{heading}\nus00462k1060 ,Nyse : acm, 1001\n,,\nGB00B4X7QT25, ,999999999999\n,,\n\n",
  )
  holdings = Holdings.parse(each("", "\u{feff}") + lines.replace("\n", ending))
  expect holdings.by_isin.values() == [
    Holding { isin: "US00462K1060", shares: 1001 },
    Holding { isin: "GB00B4X7QT25", shares: 999_999_999_999 },
  ]
  expect holdings.by_ticker.keys() == [Ticker { exchange: "NYSE", symbol: "ACM" }]
}

test "a file needs its heading, and nothing else" {
  expect Holdings.parse(heading).by_isin.is_empty()
  file = each("", acme, "isin,shares,ticker\n", "isin;ticker;shares\n", "isin,ticker,shares,name\n")
  expect Holdings.parse(file) fails BadLine { number: 1, flaw: :heading }
}

test "a bad line is refused with its number" {
  (line, flaw) = each(
    ("GB00B4X7QT25,5", Flaw.cell_count),
    ("GB00B4X7QT25,,1,000", Flaw.cell_count),
    ("GB00B4X7QT25,\"LSE:GAL,5", Flaw.not_csv),
    (",LSE:GAL,5", Flaw.isin),
    ("GB00B4X7QT2,,5", Flaw.isin),
    ("GB00B4X7QT255,,5", Flaw.isin),
    ("000000000000,,5", Flaw.isin),
    ("GB00B4X7QTé,,5", Flaw.isin),
    ("GB00B4X7QT26,,5", Flaw.check_digit),
    ("GB00B4X7QT25,GAL,5", Flaw.ticker),
    ("GB00B4X7QT25,LSE:,5", Flaw.ticker),
    ("GB00B4X7QT25,:GAL,5", Flaw.ticker),
    ("GB00B4X7QT25,LSE:GAL:B,5", Flaw.ticker),
    ("GB00B4X7QT25,LSE:GAL B,5", Flaw.ticker),
    ("GB00B4X7QT25,,", Flaw.shares),
    ("GB00B4X7QT25,,0", Flaw.shares),
    ("GB00B4X7QT25,,-5", Flaw.shares),
    ("GB00B4X7QT25,,+5", Flaw.shares),
    ("GB00B4X7QT25,,1.5", Flaw.shares),
    ("GB00B4X7QT25,,\"1,000\"", Flaw.shares),
    ("GB00B4X7QT25,,1E+11", Flaw.shares),
    ("GB00B4X7QT25,,1000000000000", Flaw.shares),
    ("GB00B4X7QT25,,18446744073709551617", Flaw.shares),
    ("us00462k1060,,5", Flaw.repeated_isin),
    ("GB00B4X7QT25,nyse: acm,5", Flaw.repeated_ticker),
  )
  file = "{heading}{acme}\n,,\n{line}\n".replace("\n", each("\n", "\r\n", "\r"))
  expect Holdings.parse(file) fails BadLine { number: 5, flaw }
}

test "a byte that isn't UTF-8 is a bad value on its line" {
  expect Holdings.parse(concat([heading, "GB00B4X7QT25,LSE:G", [0xc9], ",5"])) fails BadLine {
    number: 2,
    flaw: :ticker,
  }
}

test "a real ISIN is accepted, and with no other check digit" {
  isin = each("US0378331005", "AU0000XVGZA3", "GB0002634946", "DE000BAY0017", "CA19325R1082")
  for digit in 0..10 {
    tried = "{isin[..11]}{digit}"
    expect identifiers.has_right_check_digit(tried) == (tried == isin)
  }
}

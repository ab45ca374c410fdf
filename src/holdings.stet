// Reads the file of the fund's holdings, and finds the ones that a notice names.
import csv
import ./identifiers { Ticker }
import ./mail { Passage }

pub type Shares = Int where 1 <= it <= 999_999_999_999

// `isin` is in capitals.
pub data Holding { isin: Text, shares: Shares }

// A code is an ISIN or a CUSIP. A US and a CA ISIN can share a CUSIP, and two exchanges a symbol.
pub type Holdings {
  by_code: Map<Text, List<Holding>> = Map(),
  by_symbol: Map<Text, List<Listing>> = Map(),
}

type Listing { ticker: Ticker, holding: Holding }

pub data BadLine { number: Int, flaw: Flaw }

pub table Flaw    | complaint: Str {
  heading         | "the heading isn't isin,ticker,shares"
  not_csv         | "a quote or a line break is out of place"
  cell_count      | "there aren't three cells"
  isin            | "the ISIN isn't two letters, nine letters or digits, and a digit"
  check_digit     | "the ISIN's check digit is wrong"
  ticker          | "the ticker isn't blank or like NYSE:ACM"
  shares          | "the shares aren't a whole number from 1 to 999999999999"
  repeated_isin   | "the ISIN is on an earlier line"
  repeated_ticker | "the ticker is on an earlier line"
}

const headings: List<Text> = ["isin", "ticker", "shares"]

pub fn Holdings.parse(file: [u8]) -> Holdings {
  // A byte that isn't UTF-8 becomes a character that no cell may have.
  text = csv.repair(file.utf8_lossy(), ',', csv.Leniency { allow_lone_cr: true })
  var reader = csv.reader(text, ','), holdings = Holdings {}
  if next_cells(edit reader) != headings { fail BadLine { number: reader.line, flaw: :heading } }

  while next_cells(edit reader) is some(cells) {
    holdings.add(cells) catch flaw { fail BadLine { number: reader.line, flaw } }
  }

  holdings
}

// Skips empty rows, which a spreadsheet saves as commas.
fn next_cells(edit reader: csv.Reader) -> List<Text>? {
  loop {
    has_row = reader.next() catch e { fail BadLine { number: e.line, flaw: :not_csv } }
    if not has_row { return none }

    cells: List<Text> = reader.row.map(cell => copy cell.trim())
    if cells.any(cell => not cell.is_empty()) { return cells }
  }
}

fn Holdings.add(edit self, cells: [Text]) {
  [isin_cell, ticker_cell, shares_cell] = cells else fail Flaw.cell_count
  isin = isin_cell.upper_ascii()
  if not identifiers.has_isin_form(isin) { fail Flaw.isin }
  if not identifiers.has_right_check_digit(isin) { fail Flaw.check_digit }
  if @by_code.has(isin.lower_ascii()) { fail Flaw.repeated_isin }

  number = shares_cell.parse_digits(10) else fail Flaw.shares
  holding = Holding { isin, shares: Shares.of(number) else fail Flaw.shares }
  if not ticker_cell.is_empty() {
    ticker = Ticker.parse(ticker_cell) else fail Flaw.ticker
    edit listings = @by_symbol.get_or_insert(ticker.symbol, [])
    if listings.any(listing => listing.ticker == ticker) { fail Flaw.repeated_ticker }
    listings.push(Listing { ticker, holding })
  }

  for code in identifiers.codes_of(isin) { @by_code.get_or_insert(code, []).push(holding) }
}

// Returns the holdings whose ISIN, CUSIP or ticker is in any of the passages.
pub fn Holdings.named_in(self, passages: [Passage]) -> Set<Holding> {
  var named = Set<Holding>()
  for passage in passages {
    folded = identifiers.fold(passage.text)
    for code in identifiers.codes_in(folded) {
      if @by_code.get(code) is some(holdings) { named.extend(holdings) }
    }

    for quoted in identifiers.symbols_in(folded) {
      listings = @by_symbol.get(quoted.symbol) else continue
      for listing in listings {
        if listing.ticker.has_exchange_in(quoted.before) { named.add(listing.holding) }
      }
    }
  }

  named
}

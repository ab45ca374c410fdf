// The words that make a number an amount of money.

pub const currencies: [Str] = [
  "$", "£", "€", "¥", "₹", "usd", "eur", "gbp", "cad", "aud", "chf", "jpy", "sek", "rs",
  "nok", "dkk", "hkd", "sgd", "nzd", "zar", "inr", "cny", "rmb", "krw", "brl", "mxn", "pln", "gbx",
]

pub const money_units: [Str] = [
  "p", "pence", "cent", "cents", "dollar", "dollars", "euro", "euros", "pounds", "francs", "kronor",
  "kroner", "rupees", "yen",
]

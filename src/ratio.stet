// A ratio of shares, which can only be made in lowest terms.

pub spec fn has_no_common_factor(a: Int, b: Int) -> Bool {
  every factor: Int {
    if factor > 1 { a % factor != 0 or b % factor != 0 }
  }
}

// A holder gets `new_shares` for every `old_shares`.
pub type Ratio { pub readonly new_shares: Int, pub readonly old_shares: Int }
  claim @new_shares > 0 and @old_shares > 0
  claim has_no_common_factor(@new_shares, @old_shares)

// Returns none unless both parts are positive.
pub fn Ratio.of(new_shares: Int, old_shares: Int) -> Ratio? {
  claim (result is not none) == (new_shares > 0 and old_shares > 0)

  // Reducing a ratio doesn't change what a holder gets.
  claim if result is some(ratio) {
    ratio.new_shares * old_shares == ratio.old_shares * new_shares
  }

  if new_shares <= 0 or old_shares <= 0 { return none }
  divisor = new_shares.gcd(old_shares)
  proof quotients_have_no_common_factor(new_shares, old_shares, divisor)
  Ratio { new_shares: new_shares / divisor, old_shares: old_shares / divisor }
}

Ratio is Shown {
  fn text(self) -> Text { "{@new_shares}-for-{@old_shares}" }
}

// A factor of both quotients, times the divisor, would be a larger common divisor.
proof fn quotients_have_no_common_factor(a: Int, b: Int, divisor: Int) {
  require a > 0, b > 0, divisor > 0, a % divisor == 0, b % divisor == 0
  require every d: Int {
    if d > 0 and a % d == 0 and b % d == 0 { divisor % d == 0 }
  }

  claim has_no_common_factor(a / divisor, b / divisor)

  prove every factor: Int {
    if factor > 1 and (a / divisor) % factor == 0 and (b / divisor) % factor == 0 { false }
  } by {
    product_divides(a, divisor, factor)  // The product divides a,
    product_divides(b, divisor, factor)  // and b too.
  }
}

proof fn product_divides(n: Int, first: Int, second: Int) {
  require n > 0, first > 0, second > 0, n % first == 0, (n / first) % second == 0
  claim n % (first * second) == 0 and first * second <= n
}

// Numbers after "factor" or "ratio". One that can't be read as a ratio may hide a reverse split.
part of ratio_wording

// Whether a number follows "factor" or "ratio", whether or not it can be read as a ratio.
pub fn has_factor(tokens: [Token], phrases: [Found], numbers: [Number]) -> Bool {
  text = Wording { tokens, phrases, numbers }
  for at, token in tokens {
    if token.text is "factor" | "ratio" and text.leads_to_number(at + 1) { return true }
  }

  false
}

const value_leads: [Str] = [
  "was", "to", "equals", "about", "approximately", "x", "factor", "ratio", ".", ")", "\"", "~",
]

// "of 2", "for the split will be 2", a table's next row or any fraction, but not "will be set in 2
// weeks"
fn Wording.leads_to_number(self, start: Int) -> Bool {
  near = @tokens[start..].first_items(reach)
  for offset, token in near {
    at = start + offset
    follows_lead = @has(at - 1, openers) or @has(at - 1, value_leads)
    is_next_caption = token.starts_line() and token.kind is :word and not follows_lead
    if @number_at(at) is some(number) and not @is_in_time_of_day(number, follows_lead) {
      is_fraction = (number.value?.denominator != 1 or is_clock_part(@tokens, at))
        and not @is_money(number)
        and @percent_end(number) is none
      if follows_lead or (is_fraction and not is_next_caption) { return true }
    }

    if token.kind is :stop or token.is_one_of([",", ";"]) or is_next_caption { break }
  }

  false
}

// Finds all the catalog's phrases in a text, in one pass.
import extra/multi_search
import ./catalog { Meaning, Phrase }
import ./tokens { Token, has_at, is_joined_at }

// A phrase that covers `tokens[start..end]`.
pub data Found { start: Size, end: Size, meaning: Meaning }

// Returns the phrase that covers the token at `at`, among those that `find_all` returned.
pub fn covering(found: [Found], at: Int) -> Found? {
  phrase = try found.get(found.partition_point(each => each.end <= at))
  if phrase.start <= at { phrase } else { none }
}

// Whether there's an event phrase other than a bare "split", which has many everyday senses.
pub fn names_event_in_full(tokens: [Token], found: [Found]) -> Bool {
  found.any(phrase => {
    is_bare_split = phrase.end == phrase.start + 1 and tokens[phrase.start].text == "split"
    phrase.meaning is :event(_) | :share_dividend and not is_bare_split
  })
}

pub type Finder { phrases: List<Phrase>, searcher: multi_search.Searcher }

pub fn Finder.new() -> Finder {
  phrases = catalog.phrases()

  // The spaces keep a phrase from matching part of a word.
  needles = phrases.map(phrase => " {phrase.text} ")
  searcher = multi_search.compile(needles.map(needle => needle.bytes), :longest, ignore_case: false)
    else panic("the catalog is small, and has no empty needle")
  Finder { phrases, searcher }
}

// Returns the phrases in order, leaving out any that lies inside another. Two may overlap.
pub fn Finder.find_all(self, tokens: [Token]) -> List<Found> {
  haystack = Haystack.of(tokens)
  var found = List<Found>(), from = 0, covered = 0
  while @searcher.find(haystack.text, from) is some(hit) {
    from = hit.start + 1
    if hit.end <= covered { continue }

    covered = hit.end
    found.push(Found {
      start: haystack.token_at(hit.start + 1),
      end: haystack.token_at(hit.end - 1) + 1,
      meaning: @phrases[hit.index].meaning,
    })
  }

  found
}

// The tokens without their marks, with a space around each. Stops are kept, so that a phrase
// doesn't run from one sentence into the next.
type Haystack { text: Text, places: List<Place> }
type Place { offset: Size, token: Size }

fn Haystack.of(tokens: [Token]) -> Haystack {
  var text = " ", places = List<Place>(), is_in_subject = false
  for at, token in tokens {
    if token.starts_line() {
      // In a quoted header, "Subject: Dividend payment" above "Date:" isn't a payment date.
      if is_in_subject and token.text == "date" { text.add(". ") }
      is_in_subject = token.text == "subject"
    }

    if token.kind is :mark and not is_slash_of_r_s(tokens, at) { continue }
    places.push(Place { offset: text.size, token: at })
    text.add(token.text)
    text.push(' ')
  }

  Haystack { text, places }
}

// This one mark is kept, to tell "R/S" from "I.R.S." and from part of a web address.
fn is_slash_of_r_s(tokens: [Token], at: Int) -> Bool {
  tokens[at].text == "/"
    and has_at(tokens, at - 1, ["r"])
    and has_at(tokens, at + 1, ["s", "split"])
    and not (has_at(tokens, at - 2, ["/"]) and is_joined_at(tokens, at - 1))
}

// Returns the index of the last token that begins at or before `offset`.
fn Haystack.token_at(self, offset: Int) -> Size {
  @places[@places.partition_point(place => place.offset <= offset) - 1].token
}

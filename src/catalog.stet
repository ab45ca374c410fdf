// The phrases that the tool looks for, and what each one means.
//
// Write a phrase in lower case, with one space between its words and no punctuation: "spin off"
// also finds "Spin-Off". The slash of R/S is the one exception. A phrase that lies inside a longer
// one doesn't count there, so a longer phrase can overrule a shorter one.
import ./events { Event, Role }

pub type Meaning =
  | event(Event)
  | share_dividend  // a dividend, unless it's how a split or a spinoff is delivered
  | stop_phrase     // says that the event is called off, unless it's in small print
  | called_off      // what cancellations.stet concludes, and no phrase's own meaning
  | label(Role?)    // what a nearby date is for, or none if it's for something else
  | caption(Role?)  // a label, but only before a colon
  | lead(Role)      // a caption, or a label before words such as "on" and "as of"
  | nothing

pub data Phrase { text: Text, meaning: Meaning }

pub fn phrases() -> List<Phrase> {
  all_meaning(:event(:dividend), dividend)
    + all_meaning(:event(:split), split)
    + all_meaning(:event(:reverse_split), reverse_split)
    + all_meaning(:event(:merger), merger)
    + all_meaning(:event(:spinoff), spinoff)
    + break_ups()
    + all_meaning(:event(:rights_issue), rights_issue)
    + all_meaning(:share_dividend, share_dividend)
    + all_meaning(:stop_phrase, stop_phrases)
    + all_meaning(:nothing, false_friends)
    + all_meaning(:label(:announcement), announcement_labels)
    + all_meaning(:label(:record), record_labels)
    + all_meaning(:label(:ex), ex_labels)
    + all_meaning(:label(:payment), payment_labels)
    + all_meaning(:label(none), other_labels)
    + all_meaning(:nothing, restated_dates)
    + all_meaning(:lead(:record), record_leads)
    + all_meaning(:lead(:ex), ex_leads)
    + all_meaning(:lead(:payment), payment_leads)
    + all_meaning(:caption(:announcement), "announcement, declaration")
    + all_meaning(:caption(:record), "record")
    + all_meaning(:caption(:ex), "ex")
    + all_meaning(:caption(:payment), "payment, paid")
    + all_meaning(:caption(none), "effective, expiration, expiry")
}

fn all_meaning(meaning: Meaning, list: Str) -> List<Phrase> {
  texts = list.split(',').map(text => text.trim())
  texts.flat_map(spellings).map(text => Phrase { text, meaning })
}

// "Dt" means "date" in any label.
fn spellings(text: Str) -> List<Text> {
  words = text.words().map(word => match word {
    "date" => "dt"
    "dates" => "dts"
    "exdate" => "exdt"
    "paydate" => "paydt"
    else => word
  })

  short = words.join(" ")
  if short == text { [text] } else { [text, short] }
}

// "split into two separate companies" and the like, which would otherwise be a split of shares
fn break_ups() -> List<Phrase> {
  var found = List<Phrase>()
  for count in ["two", "three", "four", "2", "3", "4"] {
    for kind in ["", "separate ", "independent ", "public ", "listed ", "publicly traded "] {
      for noun in ["companies", "businesses", "entities"] {
        found.push(Phrase { text: "split into {count} {kind}{noun}", meaning: :event(:spinoff) })
      }
    }
  }

  found
}

const dividend = """
  dividend, cash dividend, cash dividends, quarterly dividend, quarterly dividends,
  quarterly cash dividend, monthly dividend, monthly dividends, monthly cash dividend,
  annual dividend, annual cash dividend, semiannual dividend, semi annual dividend,
  half year dividend, year end dividend, interim dividend, interim dividends, final dividend,
  special dividend, special dividends, special cash dividend, extra dividend,
  extraordinary dividend, supplemental dividend, regular dividend, ordinary dividend,
  variable dividend, base dividend, initial dividend, inaugural dividend, preferred dividend,
  preferred dividends, preferred stock dividend, preferred share dividend, preference dividend,
  preference share dividend, common stock dividend, common share dividend, ordinary share dividend,
  per share dividend, cumulative dividend, eligible dividend, qualified dividend, franked dividend,
  unfranked dividend, liquidating dividend, optional dividend, elective dividend, scrip dividend,
  scrip alternative, dividend option, dividend declaration, dividend announcement,
  dividend increase, declares dividends, declared dividends, declaration of dividends,
  cash distribution, cash distributions, quarterly distribution, quarterly distributions,
  monthly distribution, monthly distributions, annual distribution, interim distribution,
  final distribution, regular distribution, income distribution, income distributions,
  capital gain distribution, capital gains distribution, capital gains distributions,
  property income distribution, distribution of income, distribution of profits,
  distribution per unit, distribution to unitholders, dvca, dvop, dvsc
  """

const share_dividend = """
  stock dividend, share dividend, dividend in kind, dividend in specie, dividend in shares,
  dividend of shares, in kind dividend, in specie dividend, pro rata dividend, tax free dividend,
  special stock dividend, form of a dividend, way of a dividend, way of dividend,
  means of a dividend, bonus issue, bonus shares, bonus share issue, capitalisation issue,
  capitalization issue, scrip issue, dvse, bonu
  """

const split = """
  split, stock split, stock splits, share split, share splits, unit split, forward split,
  forward splits, forward stock split, forward share split, forward unit split, common stock split,
  ordinary share split, ads split, adr split, etf split, equity split, split of shares,
  split of the shares, split of stock, split of its common stock, split of the common stock,
  split ratio, split factor, split shares, stocksplit, splitting of shares, splitting of the shares,
  share splitting, stock splitting, subdivision of shares, subdivision of the shares,
  subdivision of its shares, subdivision of ordinary shares, subdivision of common shares,
  subdivision of equity shares, subdivision of units, sub division of shares,
  sub division of ordinary shares, sub division of equity shares, share subdivision,
  share sub division, stock subdivision, unit subdivision, subdivided into, sub divided into,
  subdivide its shares, subdivide each share, division of shares, share division, face value split,
  par value split, splf
  """

const reverse_split = """
  reverse split, reverse splits, reversesplit, reverse splitting, reverse stock split,
  reverse stock splits, reverse stocksplit, reverse share split, reverse share splits,
  reverse unit split, reverse unit splits, reverse common stock split, reverse ordinary share split,
  reverse ads split, reverse adr split, reverse etf split, reverse equity split, rev split,
  rev stock split, rvs split, inverse split, inverse stock split, backward split, split down,
  stock merge, share consolidation, share consolidations, shares consolidation, stock consolidation,
  unit consolidation, capital consolidation, security consolidation, share capital consolidation,
  consolidation of shares, consolidation of the shares, consolidation of its shares,
  consolidation of ordinary shares, consolidation of its ordinary shares,
  consolidation of common shares, consolidation of its common shares,
  consolidation of equity shares, consolidation of stock, consolidation of units,
  consolidation of capital, consolidation of share capital, consolidation of securities,
  consolidation ratio, consolidate its shares, consolidate its common shares,
  consolidate its ordinary shares, consolidate the shares, shares will be consolidated,
  shares will be combined, post consolidation, pre consolidation, share combination,
  combination of shares, share rollback, share roll back, stock rollback, share regrouping,
  regrouping of shares, grouping of shares, revsplit, splr, r / s, r / split
  """

const merger = """
  merger, cash merger, stock merger, all stock merger, all cash merger, all share merger,
  stock for stock merger, cash and stock merger, statutory merger, short form merger,
  triangular merger, reverse merger, reverse triangular merger, forward triangular merger,
  cross border merger, fund merger, merger agreement, merger consideration, merger of equals,
  merger by absorption, merger sub, plan of merger, agreement and plan of merger,
  certificate of merger, articles of merger, merge with, merge into, merges with, merges into,
  merged with, merged into, merging with, merging into, will merge, to merge, business combination,
  combination agreement, amalgamation, amalgamate with, amalgamated with, scheme of amalgamation,
  takeover, take over bid, reverse takeover, recommended cash offer, recommended cash acquisition,
  recommended all share offer, to be acquired by, will be acquired by, has been acquired by,
  acquisition agreement, definitive agreement to acquire, acquire all of the outstanding,
  acquire all outstanding, compulsory acquisition, squeeze out, going private transaction,
  take private, surviving corporation, surviving company, surviving entity, mrgr
  """

const spinoff = """
  spinoff, spinoffs, spin off, spin offs, spins off, spinning off, spun off, spinout, spin out,
  spins out, spinning out, spun out, spinco, tax free spinoff, tax free spin off, taxable spinoff,
  taxable spin off, partial spinoff, partial spin off, reverse spinoff, reverse spin off,
  spinoff distribution, spin off distribution, spinoff ratio, spin off ratio, demerger, de merger,
  demerge, demerges, demerged, de merged, demerging, partial demerger, statutory demerger,
  demerger dividend, hive off, hived off, unbundling, unbundled shares, planned separation,
  proposed separation, tax free separation, business separation, separation and distribution,
  separation and distribution agreement, separate into two, separation into two,
  separation into three, split into two independent,
  distribution of subsidiary shares, distribution of subsidiary stock, section 355 distribution,
  soff
  """

const rights_issue = """
  rights issue, rights issues, right issue, rights issuance, rights offer, rights offering,
  rights offerings, rights distribution, rights subscription, rights entitlement,
  rights entitlements, rights shares, rights certificate, rights certificates, rights trading,
  trading in rights, issue of rights, offering of rights, distribution of rights,
  subscription right, subscription rights, subscription rights offering,
  preferential subscription rights, preemptive offer, pre emptive offer, preemptive offering,
  pre emptive offering, with preemptive rights, with pre emptive rights, transferable rights,
  non transferable rights, nontransferable rights, tradable rights, tradeable rights,
  renounceable rights, non renounceable rights, renounceable offer, renounceable rights issue,
  underwritten rights issue, discounted rights issue, nil paid, nil paid rights, fully paid rights,
  provisional allotment letter, provisional allotment letters, entitlement offer, entitlement issue,
  pro rata entitlement, open offer, oversubscription privilege, over subscription privilege,
  basic subscription privilege, rights to subscribe, right to subscribe,
  theoretical ex rights price, rhts, rhdi, exri
  """

// These say that the event isn't going ahead as it was announced, even where it isn't named.
// cancellations.stet also reads the wordings that need the event in their sentence.
const stop_phrases = """
  called off, postponed, postpones, postponement, rescinded, rescinds, has been abandoned,
  has been withdrawn, has been cancelled, has been canceled, has been terminated,
  has been suspended, has been rejected, has been lapsed, has been scrapped, has been revoked,
  notice of cancellation, notice of revocation, notice of lapse, cancellation notice,
  will not proceed, not to proceed, no longer proceed, not go ahead, not to go ahead,
  not going ahead, not be going ahead, not now go ahead, won t go ahead, won t be going ahead,
  didn t go ahead, doesn t go ahead, can t go ahead, isn t going ahead, aren t going ahead,
  cannot go ahead, no longer go ahead, no longer going ahead, no dividend,
  no final dividend, no interim dividend, not pay a dividend, not to pay a dividend,
  not declare a dividend, not to declare a dividend, dividend cancelled, dividend canceled,
  dividend suspended, dividend suspension, dividend omitted, suspends dividend, cancels dividend,
  suspension of the dividend, cancellation of the dividend, split cancelled, split canceled,
  merger terminated, merger cancelled, merger canceled, termination of the merger,
  termination of merger, spinoff cancelled, spin off cancelled, issue cancelled, offering cancelled,
  offering canceled, offer withdrawn, offering withdrawn, revocation of the dividend,
  scrapping of the dividend, rejection of the merger, lapse of the offer, lapse of the rights issue
  """

// These contain an event's word, but don't announce that event.
const false_friends = """
  split adjusted, post split, pre split, split off, split between, split equally, split evenly,
  dividend reinvestment, dividend yield, dividend policy, dividend history,
  dividend disbursing agent, dividend equivalent, dividend equivalents, anti takeover,
  takeover panel, takeover code
  """

// ANOU, RDTE, XDTE and PAYD are SWIFT's names for the four dates.
const announcement_labels = """
  announcement date, announce date, announced date, date of announcement, date announced,
  declaration date, declared date, date of declaration, date declared, anou
  """

const record_labels = """
  record date, record dates, record day, rec date, date of record, of record, holders on record,
  shareholders on record, on the register, on the register of members, on the share register,
  of record holders, rdte
  """

const record_leads = """
  record holder, record holders, record holder s, holder registered, holders registered,
  holder s registered, shareholder registered, shareholders registered, stockholder registered,
  stockholders registered, unitholders registered, on the books, on our books, on its books,
  on the company s books
  """

const ex_labels = """
  ex date, ex dates, exdate, ex day, ex dividend, ex dividend date, ex dividend dates, ex div,
  ex div date, ex distribution, ex distribution date, ex rights, ex rights date, ex entitlement,
  ex entitlement date, ex bonus, ex bonus date, ex split, ex split date,
  trade on a split adjusted basis, trading on a split adjusted basis, trade on a post split basis,
  trading on a post split basis, begin on a split adjusted basis, begin on a post split basis,
  commence on a split adjusted basis, commence on a post split basis, xdte
  """

const ex_leads = "go ex, goes ex, going ex, went ex, trade ex, trades ex, trading ex, traded ex"

const payment_labels = """
  payment date, payment dates, payment day, pay date, paydate, payable date, payout date,
  date payable, date of payment, distribution date, date of distribution, payable, be paid,
  is paid, was paid, will pay, be distributed, distributed on, for payment, payment will be made,
  payd
  """

const payment_leads = """
  payment will occur, payment is expected to occur, payment will take place,
  payment is expected to take place, distribution will occur, distribution is expected to occur,
  distribution will take place, distribution is expected to take place
  """

// A date with one of these labels isn't mistaken for a second date of a role nearby.
const other_labels = """
  date, effective date, effective time, be effective, is effective, become effective,
  becomes effective, became effective, take effect, expiration date, expiry date, expire, expires,
  closing date, meeting date, meeting, held on, settlement date, election date, deadline,
  deadline date, ended, ending, dated, sent
  """

// These have no role of their own, so their date may be a second one for the role before them.
const restated_dates = """
  new date, revised date, amended date, corrected date, correct date, updated date, original date,
  previous date, old date, later date, earlier date, following date
  """

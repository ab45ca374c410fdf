import ./findings { Findings }
import ./mail { Passage }
import ./phrases { Finder }

fn notices_of(texts: [Str]) -> List<Notice> {
  finder = Finder.new()
  var notices = List<Notice>()
  for at, text in texts {
    findings = Findings.of([Passage { text }], finder, none)
    notices.push(Notice {
      number: at + 1,
      subject: "",
      terms: Terms.of(findings),
      effective: findings.effective_dates.min(),
      names_several: false,
    })
  }

  notices
}

fn grouped(texts: [Str]) -> List<List<Int>> {
  group(notices_of(texts)).map(action => action.map(notice => notice.number))
}

test "notices of one event are one action whatever their dates, and both kinds of split are one" {
  expect grouped([
    "Merger. Record date: 1 Mar 2027",
    "Stock split",
    "Spin-off",
    "Reverse split",
    "Merger. Record date: 1 Mar 2029",
    "Rights issue",
  ]) == [[1, 5], [2, 4], [3], [6]]
}

test "two dividends go together by ex or record dates, or payment dates, within 20 days" {
  (first, second) = (each("Record", "Ex", "Payment"), each("Record", "Ex", "Payment"))
  (date, is_close) = each(("10 Feb", true), ("9 Feb", false), ("22 Mar", true), ("23 Mar", false))
  actions = grouped(["Dividend. {first} date: 2 Mar 2027", "Dividend. {second} date: {date} 2027"])
  are_compared = (first == "Payment") == (second == "Payment")
  expect actions.size == if are_compared and is_close { 1 } else { 2 }
}

test "a chain can go through ex and record dates in turn" {
  expect grouped([
    "Dividend. Ex date: 1 Mar 2027",
    "Dividend. Ex date: 10 Apr 2027",
    "Dividend. Record date: 21 Mar 2027",
    "Dividend. Record date: 1 May 2027",
  ]) == [[1, 2, 3], [4]]
}

test "a chain joins dividends, but no other event or date does" {
  expect grouped([
    "Dividend. Record date: 1 Mar 2027",
    "Dividend. Pay date: 30 May 2027",
    "Dividend. Record date: 21 Mar 2027. Pay date: 10 May 2027",
    "Merger. Record date: 5 Apr 2027",
    "Dividend. Record date: 20 Apr 2027",
    "Dividend declared on 1 Mar 2027, effective 1 Mar 2027",
    "Dividend declared on 1 Mar 2027, effective 1 Mar 2027",
  ]) == [[1, 2, 3], [4], [5], [6], [7]]
}

test "the terms come from whichever notices give them" {
  notices = notices_of([
    "Stock split announced on 1 Feb 2027. Ex date: 1 Sep 2027",
    "6-for-4 split announced on 2 Feb 2027, effective 4 Mar 2027",
    "3-for-2 split, effective 3 Mar 2027. Record date: 5 Mar 2027",
  ])
  agreed = agreed_terms(notices) else panic("they agree")
  expect agreed.ratio == Ratio.of(3, 2) and agreed.schedule.payment is none
  expect agreed.schedule.record == Date.of(2027, 3, 5) and agreed.schedule.ex == Date.of(2027, 9, 1)
  expect event_of(notices) == :split and due_date(notices) == Date.of(2027, 3, 3)
}

test "notices conflict if they differ, or give dates that no row may have" {
  (one, other) = each(
    ("Stock split", "Reverse split"),
    ("2-for-1 split", "3-for-1 split"),
    ("Stock split. Record date: 5 Mar 2027", "Stock split. Record date: 6 Mar 2027"),
    ("Stock split. Ex date: 5 Mar 2027", "Stock split. Ex date: 6 Mar 2027"),
    ("Stock split. Pay date: 5 Mar 2027", "Stock split. Pay date: 6 Mar 2027"),
    ("Stock split. Record date: 5 Mar 2027", "Stock split. Pay date: 4 Mar 2027"),
    ("Stock split. Record date: 5 Mar 2027", "Stock split. Ex date: 2 Sep 2027"),
    ("Stock split. Ex date: 5 Mar 2027", "Stock split. Record date: 2 Sep 2027"),
  )
  notices = notices_of(each([one, "Stock split", other], ["Stock split", other, one]))
  expect agreed_terms(notices) is none
  expect (event_of(notices) is :reverse_split) == (other == "Reverse split")
}

import ./numbers { Span }
import ./sweep { Ranged }
import ./verdict { Agreement }

const main_street = StreetSide { town: "MILLTON", street: "MAIN ST", side: :odd }
const span = Span { start: 50, end: 100 }

test "a finding names the segments and agreements behind it" {
  claims: List<Ranged<Claim>> = [
    Ranged { span, value: Claim { county: "alder", segment: "17", station: "alder/1" } },
    Ranged { span, value: Claim { county: "birch", segment: "9", station: none } },
  ]
  agreement = Ranged { span, value: Agreement { id: "BA-1", station: "birch/3", instead_of: [] } }
  finding = Finding { kind: :against_agreement, span, claims, agreements: [agreement] }
  expect finding_line(main_street, finding)
    == "against_agreement: MILLTON, MAIN ST, odd 101-199: alder segment 17 names alder/1; "
      + "birch segment 9 names no station; agreement BA-1 names birch/3"
}

test "a filled gap names its station" {
  expect finding_line(main_street, Finding { kind: :filled, span, filled_by: "alder/1" })
    == "filled: MILLTON, MAIN ST, odd 101-199: alder/1"
}

test "a change shows both stations, and losses are counted" {
  lost = Change { span, before: "alder/1", after: none }
  gained = Change { span, before: none, after: "alder/1" }
  expect change_line(main_street, lost) == "change: MILLTON, MAIN ST, odd 101-199: alder/1 -> none"
  expect changes_summary([(main_street, lost), (main_street, gained)])
    == "changes: 2 ranges, 1 left with no station"
}

test "a county's text can't start a line or move the cursor" {
  printed = printable(["7\nchanges: 0\r\u{1b}[2K"])
  expect printed.lines().size == 1 and not printed.contains("\r") and not printed.contains("\u{1b}")
}

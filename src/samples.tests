// For the tests of one side of a street: its claims and agreements, and its survey as text.
import ./coverage { Station }
import ./numbers { Lot, Span }
import ./survey { Survey }
import ./sweep { Ranged }
import ./verdict { Agreement, Claim }

pub fn listed(start: Lot, end: Lot, station: Station?) -> Ranged<Claim> {
  Ranged { span: Span { start, end }, value: Claim { county: "alder", segment: "1", station } }
}

pub fn agreed(start: Lot, end: Lot, station: Station, instead_of: Station) -> Ranged<Agreement> {
  Ranged {
    span: Span { start, end },
    value: Agreement { id: "BA-1", station, instead_of: [instead_of] },
  }
}

pub fn row_lines(side: Survey) -> List<Text> {
  side.coverage.rows.map(row => "{row.span.start}..{row.span.end} {row.value}")
}

pub fn finding_lines(side: Survey) -> List<Text> {
  side.findings.map(finding => "{finding.span.start}..{finding.span.end} {finding.kind.name}")
}

// The lines that a reviewer reads. Each starts with a word that says what it is, to search by.
import printf
import ./assemble { Candidate }
import ./changes { Change }
import ./county { Listing }
import ./dispatch { StreetSide }
import ./findings { Finding, Kind }
import ./lookalikes { Lookalike }
import ./unlisted { UnlistedName }
import ./verdict { Claim }

pub fn listing_line(listing: Listing) -> Text {
  size = listing.entries.size.with_noun("segment", "segments")
  "listing: {listing.county}, edition {listing.edition}, {size}"
}

pub fn finding_line(place: StreetSide, finding: Finding) -> Text {
  details = finding.claims.map(item => claim_text(item.value))
    + finding.agreements.map(item => "agreement {item.value.id} names {item.value.station}")
  heading = "{finding.kind.name}: {place.describe(finding.span)}"
  if finding.filled_by is some(station) { return "{heading}: {station}" }
  if details.is_empty() { heading } else { "{heading}: {details.join("; ")}" }
}

fn claim_text(made: Claim) -> Text {
  "{made.county} segment {made.segment} names {made.station else "no station"}"
}

pub fn unlisted_line(name: UnlistedName) -> Text {
  heading = "unlisted_name: {name.town}, {name.street}"
  match name.source {
    :rename => heading
    :stretch(id) => "{heading}: stretch {id}"
    :agreement(id) => "{heading}: agreement {id}"
  }
}

pub fn lookalike_line(found: Lookalike) -> Text {
  stations = "{found.station}, but {found.other_station} in {found.other_town}"
  "lookalike: {found.place.describe(found.span)}: {stations}"
}

pub fn change_line(place: StreetSide, change: Change) -> Text {
  "change: {place.describe(change.span)}: {change.before else "none"} -> {change.after else "none"}"
}

pub fn findings_summary(candidate: Candidate, is_filling: Bool) -> Text {
  counts = Kind.all.filter(kind => kind is not :filled).map(kind => count_text(candidate, kind))
  summary = "findings: {counts.join(", ")}, {candidate.unlisted_names.size} unlisted_name"
  if is_filling { "{summary}, {count_text(candidate, :filled)}" } else { summary }
}

fn count_text(candidate: Candidate, kind: Kind) -> Text {
  "{candidate.findings.count(((_, finding)) => finding.kind == kind)} {kind.name}"
}

pub fn changes_summary(found: [(StreetSide, Change)]) -> Text {
  losses = found.count(((_, change)) => change.is_loss())
  "changes: {found.size.with_noun("range", "ranges")}, {losses} left with no station"
}

// Ids and station codes are the counties' text, which mustn't be able to forge or hide a line.
pub fn printable(lines: [Text]) -> Text {
  lines.map(line => printf.replace_control_chars(line) + "\n").join("")
}

// street-ranges refresh --tables FOLDER --config FILE
// street-ranges promote --tables FOLDER --candidate ID [--allow-losses]
//
// Assembles two counties' street listings into one dispatch table. README.md has the formats.
import cli
import error
import io
import settings
import system
import ./assemble
import ./changes
import ./config { Config, Declared }
import ./county { County, Listing }
import ./coverage { Station }
import ./dispatch { StreetSide }
import ./lookalikes
import ./report
import ./rules { Given }
import ./sweep { Ranged }
import ./tables
import ./unlisted
import ./verdict { Claim }

// A candidate is only saved once both counties' downloads have succeeded.
claim before tables.Tables.save_candidate(_, _, _) {
  County.download.calls.size == 2 and County.download never failed
}

// The candidate is assembled from all the claims of two different counties, and no others, with the
// config's agreements, former names, stretches, stations and longest gap to fill.
claim before tables.Tables.save_candidate(_, lookup, _) {
  last load_config returned config
    and last assemble.assemble(given) returned candidate
    and identical(lookup, candidate.lookup)
    and follows(given, config)
    and any claims_of(first) returned firsts {
      any claims_of(second) returned seconds {
        given.claims == firsts + seconds
          and first.county == config.counties.0.name
          and second.county == config.counties.1.name
          and first.county != second.county
      }
    }
}

// If the config lists the stations, the candidate sends no other to any address.
claim before tables.Tables.save_candidate(_, lookup, _) {
  last load_config returned config and every place: StreetSide {
    every lot: Int {
      every station: Station {
        if lookup.coverage_of(place).sends(station, lot) { config.roster.has(station) }
      }
    }
  }
}

// Those claims are read from the listings just as they were downloaded.
claim before claims_of(listing) {
  any County.download(_) returned whole { identical(whole, listing) }
}

// Only the candidate whose id is on the command line is promoted. Unless the command line allows
// losses, it leaves a station to every address that has one in the table in use.
claim before tables.Tables.promote(_, candidate) {
  any cli.read<Options>(_, _, _, _, _) returned options {
    options.command is :promote(asked)
      and candidate.has_id(asked.candidate)
      and (asked.allow_losses
        or (last tables.Tables.current returned current
          and not changes.takes_a_station_away(current, candidate.lookup)))
  }
}

// Unless it changes nothing, it replaces the table that it was reviewed against.
claim before tables.Tables.promote(_, candidate) {
  any cli.read<Options>(_, _, _, _, _) returned options {
    options.command is :promote(asked)
      and last tables.Tables.current returned current
      and (tables.names_table(asked.candidate, current) or current == candidate.lookup)
  }
}

// The command gets the id and the flag as they were given, so it can't refuse by a mix-up either.
claim before promote(_, id, allow_losses) {
  any cli.read<Options>(_, _, _, _, _) returned options {
    options.command is :promote(asked)
      and id == asked.candidate
      and allow_losses == asked.allow_losses
  }
}

// A run has one folder, so the table that it compares is the one that would be replaced.
claim before tables.open(_) { tables.open never called }

// There's no other way to change a file.
claim never uses files except [
  files.read,
  tables.open,
  tables.Tables.save_candidate,
  tables.Tables.promote,
]

// Assembles two counties' street listings into one dispatch table.
data Options { command: Command }

type Command =
  | refresh(Refresh)  // download the listings, write a candidate table and list what would change
  | promote(Promote)  // make the reviewed candidate the table in use

data Refresh {
  tables: cli.File,  // the folder that holds table.csv and candidate.csv
  config: cli.File,  // the counties, stations, former names, stretches, agreements and border towns
}

data Promote {
  tables: cli.File,    // the folder that holds table.csv and candidate.csv
  candidate: Text,     // the id on the last line of the refresh's report
  allow_losses: Bool,  // go ahead even if some addresses would lose their station
}

Options is cli.Cli { command as "COMMAND" }
Refresh is cli.Cli { tables as "--tables FOLDER" }
Promote is cli.Cli { tables as "--tables FOLDER", candidate as "--candidate ID" }

table Exit        | code: u8 {
  done            | 0
  needs_attention | 1
  bad_config      | 2
  bad_listing     | 3
  bad_files       | 4
  refused         | 5
}

type Failure { exit: Exit, message: LogLine }

fn refresh(folder: Path) -> Exit {
  claim tables.Tables.promote never called
  claim before County.download(_) { tables.open returned _ }

  // The changes are those from the table in use to the candidate.
  claim before changes.between(from, to) {
    last tables.Tables.current returned current
      and last assemble.assemble returned candidate
      and identical(from, current)
      and identical(to, candidate.lookup)
  }

  // The id names those same two tables.
  claim before tables.Tables.save_candidate(_, _, in_use) {
    last tables.Tables.current returned current and identical(in_use, current)
  }

  // The lookalikes are the candidate's, across the config's borders.
  claim before lookalikes.find(lookup, borders) {
    last load_config returned config
      and last assemble.assemble returned candidate
      and identical(lookup, candidate.lookup)
      and identical(borders, config.borders)
  }

  // The report has a line for each finding, lookalike and change, and it's printed.
  claim before report.printable(lines) {
    last assemble.assemble returned candidate
      and last lookalikes.find returned hints
      and last changes.between returned found
      and (every (place, finding) in candidate.findings {
        lines.has(report.finding_line(place, finding))
      })
      and (every name in candidate.unlisted_names { lines.has(report.unlisted_line(name)) })
      and (every hint in hints { lines.has(report.lookalike_line(hint)) })
      and every (place, change) in found { lines.has(report.change_line(place, change)) }
  }

  claim if succeeds {
    last report.printable returned text and io.printed() == text.bytes
  }

  // It only exits with 0 if there's nothing for a person to mend.
  claim if succeeds {
    last assemble.assemble returned candidate
      and result
        == if candidate.unlisted_names.is_empty()
            and (every (_, finding) in candidate.findings { finding.kind is :settled | :filled }) {
              :done
            } else {
              :needs_attention
            }
  }

  // A name in the config that nobody lists may be mistyped, and hide a conflict or guard nothing.
  claim if succeeds and result is :done {
    last load_config returned config
      and last assemble.assemble(given) returned _
      and follows(given, config)
      and unlisted.none_is_missing(given)
  }

  config = load_config() catch e { fail Failure { exit: :bad_config, message: "{e}" } }

  // The folder is held during the downloads, or a slow run could overwrite a newer candidate.
  saved = tables.open(folder)
  current = saved.current()
  first = download(config.counties.0)
  second = download(config.counties.1)
  candidate = assemble.assemble(Given {
    claims: claims_of(first) + claims_of(second),
    agreements: config.agreements,
    renames: config.renames,
    stretches: config.stretches,
    roster: config.roster,
    fill_gaps: config.fill_gaps,
  })

  hints = lookalikes.find(candidate.lookup, config.borders)
  found = changes.between(current, candidate.lookup)
  id = saved.save_candidate(candidate.lookup, current)

  var lines: List<Text> = [report.listing_line(first), report.listing_line(second)]
  lines.append(candidate.findings.map(((place, finding)) => report.finding_line(place, finding)))
  lines.append(candidate.unlisted_names.map(name => report.unlisted_line(name)))
  lines.append(hints.map(hint => report.lookalike_line(hint)))
  lines.append(found.map(((place, change)) => report.change_line(place, change)))
  lines.append([
    report.findings_summary(candidate, config.fill_gaps > 0),
    report.changes_summary(found),
    "candidate: {id}",
  ])
  io.write_stdout(report.printable(lines))

  is_settled = candidate.findings.all(((_, finding)) => finding.kind is :settled | :filled)
  if is_settled and candidate.unlisted_names.is_empty() { :done } else { :needs_attention }
}

fn load_config() -> Config {
  claim if succeeds { result.counties.0.name != result.counties.1.name }
  claim if succeeds {
    last Declared.checked returned checked and identical(result, checked)
  }

  declared = settings.load(() => {
    :refresh(options) = cli.given<Options>().command else panic("only refresh has a config")
    settings.read_json<Declared>(options.config.path())
  })

  declared.checked()
}

fn download(source: County) -> Listing fails Failure {
  claim if succeeds { result.county == source.name }

  source.download() catch e {
    fail Failure { exit: :bad_listing, message: "can't download {source.name}: {e}" }
  }
}

// Logs every segment that can't be read before it fails, so that the county can mend them together.
fn claims_of(listing: Listing) -> List<(StreetSide, Ranged<Claim>)> fails Failure {
  // No segment is skipped, and nothing is added.
  claim if succeeds {
    every entry in listing.entries {
      entry.segment.claims(listing.county) returns made and every item in made { result.has(item) }
    }
  }

  claim if succeeds {
    every item in result {
      any entry in listing.entries {
        entry.segment.claims(listing.county) returns made and made.has(item)
      }
    }
  }

  claim if succeeds { not result.is_empty() }
  claim if succeeds {
    every entry in listing.entries { entry.misspelled.is_empty() }
  }

  name = system.unquoted_line(listing.county)
  var claims = List<(StreetSide, Ranged<Claim>)>(), is_readable = true
  for at, entry in listing.entries {
    invariant if is_readable {
      every earlier in listing.entries[..at] {
        earlier.misspelled.is_empty()
          and earlier.segment.claims(listing.county) returns made
          and every item in made { claims.has(item) }
      }
    }

    claims.append(entry.claims(listing.county) catch unreadable {
      for problem in unreadable.problems {
        Log.line("{name} segment {entry.segment.id}: {problem.message()}")
      }

      is_readable = false
      continue
    })
  }

  if not is_readable {
    fail Failure { exit: :bad_listing, message: "{name} has segments that can't be read" }
  }

  if claims.is_empty() {
    fail Failure { exit: :bad_listing, message: "{name} lists no house numbers" }
  }

  claims
}

fn promote(folder: Path, id: Str, allow_losses: Bool) -> Exit {
  // A promotion is only refused for a changed candidate or table, or for a loss that isn't allowed.
  claim if fails Failure(_) {
    tables.Tables.reviewed(_, id) returned none
      or (last tables.Tables.reviewed returned some(candidate)
        and last tables.Tables.current returned current
        and ((not tables.names_table(id, current) and current != candidate.lookup)
          or (not allow_losses and changes.takes_a_station_away(current, candidate.lookup))))
  }

  claim if succeeds { tables.Tables.promote returned _ }

  saved = tables.open(folder)
  candidate = saved.reviewed(id) else fail Failure {
    exit: :refused,
    message: "the candidate isn't {id}, so refresh and review again",
  }

  // A promotion that got as far as replacing the table can be run again.
  current = saved.current()
  if not tables.names_table(id, current) and current != candidate.lookup {
    fail Failure {
      exit: :refused,
      message: "table.csv has changed since {id} was made, so refresh and review again",
    }
  }

  found = changes.between(current, candidate.lookup)
  losses = found.filter(((_, change)) => change.is_loss())
  if not losses.is_empty() and not allow_losses {
    io.write_stdout(
      report.printable(losses.map(((place, loss)) => report.change_line(place, loss)))
    )
    fail Failure {
      exit: :refused,
      message: "some addresses would lose their station, which needs --allow-losses",
    }
  }

  saved.promote(candidate)
  io.write_stdout(report.printable([report.changes_summary(found), "promoted: {id}"]))
  :done
}

fn main() -> u8 {
  options = cli.read<Options>("street-ranges") catch e { return cli.report(e) }
  exit = match options.command {
    :refresh(asked) => refresh(asked.tables.path())
    :promote(asked) => promote(asked.tables.path(), asked.candidate, asked.allow_losses)
  } catch e {
    return match e {
      Failure(failure) => io.report(failure.exit.code, "street-ranges: {failure.message}")
      io.Error(reason) => io.report(Exit.bad_files.code, "street-ranges: {reason}")
      error.Error(reason) => io.report(Exit.bad_files.code, "street-ranges: {reason}")
    }
  }

  exit.code
}

// Whether the inputs have just the config's declarations.
spec fn follows(given: Given, config: Config) -> Bool {
  given.agreements == config.agreements
    and identical(given.renames, config.renames)
    and given.stretches == config.stretches
    and identical(given.roster, config.roster)
    and given.fill_gaps == config.fill_gaps
}

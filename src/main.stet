// street-ranges refresh --tables FOLDER --config FILE
//
// Assembles two counties' street listings into one dispatch table. README.md has the formats.
import cli
import error
import io
import settings
import system
import ./assemble
import ./changes
import ./config { Config }
import ./county { County, Listing }
import ./dispatch { StreetSide }
import ./report
import ./sweep { Ranged }
import ./tables
import ./verdict { Claim }

// A candidate is only saved once both counties' downloads have succeeded.
claim before tables.Tables.save_candidate(_, _) {
  County.download.calls.size == 2 and County.download never failed
}

// Assembles two counties' street listings into one dispatch table.
data Options { command: Command }

type Command =
  | refresh(Refresh)  // download the listings, write a candidate table and list what would change

data Refresh {
  tables: cli.File,  // the folder that holds table.csv and candidate.csv
  config: cli.File,  // the counties, former street names and boundary agreements
}

Options is cli.Cli { command as "COMMAND" }
Refresh is cli.Cli { tables as "--tables FOLDER" }

table Exit        | code: u8 {
  done            | 0
  needs_attention | 1
  bad_config      | 2
  bad_listing     | 3
  bad_files       | 4
}

type Failure { exit: Exit, message: LogLine }

fn refresh(folder: Path) -> Exit {
  declared = load_config() catch e { fail Failure { exit: :bad_config, message: "{e}" } }

  // The folder is held during the downloads, or a slow run could overwrite a newer candidate.
  saved = tables.open(folder)
  current = saved.current()
  first = download(declared.counties.0)
  second = download(declared.counties.1)
  candidate =
    assemble.assemble(claims_of(first) + claims_of(second), declared.agreements, declared.renames)
  found = changes.between(current, candidate.lookup)
  id = saved.save_candidate(candidate.lookup)

  var lines: List<Text> = [report.listing_line(first), report.listing_line(second)]
  for (place, finding) in candidate.findings { lines.push(report.finding_line(place, finding)) }
  for (place, change) in found { lines.push(report.change_line(place, change)) }
  lines.append([
    report.findings_summary(candidate.findings),
    report.changes_summary(found),
    "candidate: {id}",
  ])
  io.write_stdout(report.printable(lines))

  if candidate.findings.all(((_, finding)) => finding.kind is :settled) {
    :done
  } else {
    :needs_attention
  }
}

fn load_config() -> Config {
  declared = settings.load(() => {
    :refresh(options) = cli.given<Options>().command
    settings.read_json<config.Declared>(options.config.path())
  })

  declared.checked()
}

fn download(source: County) -> Listing fails Failure {
  source.download() catch e {
    fail Failure { exit: :bad_listing, message: "can't download {source.name}: {e}" }
  }
}

// Logs every segment that can't be read before it fails, so that the county can mend them together.
fn claims_of(listing: Listing) -> List<(StreetSide, Ranged<Claim>)> fails Failure {
  name = system.unquoted_line(listing.county)
  var claims = List<(StreetSide, Ranged<Claim>)>(), is_readable = true
  for segment in listing.segments {
    claims.append(segment.claims(listing.county) catch problem {
      Log.line("{name} segment {segment.id}: {system.unquoted_line(problem.message)}")
      is_readable = false
      continue
    })
  }

  if not is_readable {
    fail Failure { exit: :bad_listing, message: "{name} has segments that can't be read" }
  }

  if claims.is_empty() {
    fail Failure { exit: :bad_listing, message: "{name} lists no house numbers" }
  }

  claims
}

fn main() -> u8 {
  options = cli.read<Options>("street-ranges") catch e { return cli.report(e) }
  exit = match options.command {
    :refresh(given) => refresh(given.tables.path())
  } catch e {
    return match e {
      Failure(failure) => io.report(failure.exit.code, "street-ranges: {failure.message}")
      io.Error(reason) => io.report(Exit.bad_files.code, "street-ranges: {reason}")
      error.Error(reason) => io.report(Exit.bad_files.code, "street-ranges: {reason}")
    }
  }

  exit.code
}

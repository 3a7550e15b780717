// The folder that holds the table in use, and the candidate to replace it.
import codec
import error
import io
import sha256
import ./dispatch { Table }

// Other runs wait for as long as one of these exists.
pub unique type Tables { folder: Path, lock: io.Lock }

pub fn open(folder: Path) -> Tables fails io.Error { Tables { folder, lock: io.lock("{folder}/") } }

// Returns the table in use, which is empty until a candidate has been promoted.
pub fn Tables.current(self) -> Table fails io.Error | error.Error {
  text = io.read_text("{@folder}/table.csv") catch io.Error { reason: :missing, .. } {
    return Table {}
  }

  dispatch.from_csv(text) catch e { fail error.other("table.csv is damaged: {e}") }
}

// Returns the candidate's id.
pub fn Tables.save_candidate(self, candidate: Table) -> Text fails io.Error {
  text = candidate.to_csv()
  io.save("{@folder}/candidate.csv", text)
  id_of(text)
}

// The candidate that was reviewed under some id. Only `Tables.reviewed` can make one.
pub type Reviewed { pub readonly lookup: Table, text: Text }

// Returns none if the candidate has been replaced, edited or damaged since it was given this id.
pub fn Tables.reviewed(self, id: Str) -> Reviewed? fails io.Error | error.Error {
  text = io.read_text("{@folder}/candidate.csv")
  if id_of(text) != id { return none }
  lookup = dispatch.from_csv(text) catch e { fail error.other("candidate.csv is damaged: {e}") }
  Reviewed { lookup, text }
}

// The candidate stays where it is, so a promotion that was interrupted can simply be run again.
pub fn Tables.promote(self, candidate: Reviewed) fails io.Error {
  io.save("{@folder}/table.csv", candidate.text)
}

// An id is a hash of the file, so it names exactly what was reviewed.
fn id_of(text: Str) -> Text { codec.hex(sha256.sha256(text)[..8]) }

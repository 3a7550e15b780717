// The folder that holds the table in use, and the candidate to replace it.
import codec
import error
import io
import sha256
import ./dispatch { Table }

// Other runs wait for as long as one of these exists.
pub unique type Tables { folder: Path, lock: io.Lock }

pub fn open(folder: Path) -> Tables fails io.Error { Tables { folder, lock: io.lock("{folder}/") } }

// Returns the table in use, which is empty until a candidate has been promoted.
pub fn Tables.current(self) -> Table fails io.Error | error.Error {
  text = io.read_text("{@folder}/table.csv") catch io.Error { reason: :missing, .. } {
    return Table {}
  }

  dispatch.from_csv(text) catch e { fail error.other("table.csv is damaged: {e}") }
}

// Returns the candidate's id.
pub fn Tables.save_candidate(self, candidate: Table) -> Text fails io.Error {
  text = candidate.to_csv()
  io.save("{@folder}/candidate.csv", text)
  id_of(text)
}

// An id is a hash of the file, so it names exactly what was reviewed.
fn id_of(text: Str) -> Text { codec.hex(sha256.sha256(text)[..8]) }

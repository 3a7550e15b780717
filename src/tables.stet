// The folder that holds the table in use, and the candidate to replace it.
import codec
import error
import file_details
import io
import sha256
import ./dispatch { Table }

// Other runs wait for as long as one of these exists.
pub unique type Tables { folder: Path, lock: io.Lock }

pub fn open(folder: Path) -> Tables fails io.Error | error.Error {
  claim never uses files except [io.Folder.open_to_edit, io.Folder.lock, files.read]

  lock = io.Folder.open_to_edit(folder).lock()

  // A save follows links, so saving the candidate would replace the table in use.
  if real_name(folder, "table.csv") == real_name(folder, "candidate.csv") {
    fail error.other("table.csv and candidate.csv lead to the same file")
  }

  Tables { folder, lock }
}

// Returns the name that a file has once its links are followed. The file needn't exist, but a link
// to nothing is refused, since a table that has gone would look like a first run.
fn real_name(folder: Path, name: Str) -> Text fails io.Error | error.Error {
  file_details.resolve_inside_text(folder, name, :follow) catch io.Error { reason: :missing, .. } {
    fail error.other("{name} is a link to nothing")
  }
}

fn Tables.table_path(self) -> Path { "{@folder}/table.csv" }
fn Tables.candidate_path(self) -> Path { "{@folder}/candidate.csv" }

// Returns the table in use, which is empty until a candidate has been promoted.
pub fn Tables.current(self) -> Table fails io.Error | error.Error {
  claim before io.read_text(path, _) { path == @table_path() }

  // Only a missing file counts as an empty table, or losses could go unnoticed.
  claim if succeeds {
    (any io.read_text(_, _) returned text { spells(text, result) })
      or (result.sides.is_empty()
        and any io.read_text(_, _) failed problem { problem.reason is :missing })
  }

  text = io.read_text(@table_path()) catch io.Error { reason: :missing, .. } { return Table {} }
  dispatch.from_csv(text) catch e { fail error.other("table.csv is damaged: {e}") }
}

// Returns the candidate's id. `in_use` is the table that its changes are listed against.
pub fn Tables.save_candidate(self, candidate: Table, in_use: Table) -> Text fails io.Error {
  claim never uses files except [io.save]
  claim before io.save(path, saved, _) {
    path == @candidate_path() and saved == candidate.to_csv().bytes
  }

  claim if succeeds {
    io.save returned _ and result == id_of(candidate.to_csv(), in_use)
  }

  text = candidate.to_csv()
  io.save(@candidate_path(), text)
  id_of(text, in_use)
}

// The candidate that was reviewed under some id. Only `Tables.reviewed` can make one.
pub type Reviewed { pub readonly lookup: Table, text: Text }
  claim spells(@text, @lookup)

pub spec fn Reviewed.has_id(self, id: Str) -> Bool { names_candidate(id, @text) }

// Returns none if the candidate has been replaced, edited or damaged since it was given this id.
pub fn Tables.reviewed(self, id: Str) -> Reviewed? fails io.Error | error.Error {
  claim before io.read_text(path, _) { path == @candidate_path() }
  claim if succeeds {
    any io.read_text(_, _) returned text {
      if result is some(candidate) {
        candidate.text == text and candidate.has_id(id)
      } else {
        not names_candidate(id, text)
      }
    }
  }

  text = io.read_text(@candidate_path())
  if not names_candidate(id, text) { return none }
  lookup = dispatch.from_csv(text) catch e { fail error.other("candidate.csv is damaged: {e}") }
  Reviewed { lookup, text }
}

// The candidate stays where it is, so a promotion that was interrupted can simply be run again.
pub fn Tables.promote(self, candidate: Reviewed) fails io.Error {
  claim never uses files except [io.save]
  claim before io.save(path, saved, _) { path == @table_path() and saved == candidate.text.bytes }
  claim if succeeds { io.save returned _ }

  io.save(@table_path(), candidate.text)
}

// An id names both sides of the changes that were reviewed. It hashes the rows of the table in use
// and not its file, so it doesn't depend on their order or on line endings.
fn id_of(candidate: Str, in_use: Table) -> Text { "{hash(candidate)}-{hash(in_use.to_csv())}" }

fn names_candidate(id: Str, candidate: Str) -> Bool { id.starts_with("{hash(candidate)}-") }
pub fn names_table(id: Str, in_use: Table) -> Bool { id.ends_with("-{hash(in_use.to_csv())}") }

fn hash(text: Str) -> Text { codec.hex(sha256.sha256(text)[..8]) }

// Whether the text reads as just this table.
spec fn spells(text: Str, lookup: Table) -> Bool {
  dispatch.from_csv(text) returns parsed and identical(parsed, lookup)
}

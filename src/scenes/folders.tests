// The tables' folder, and what can be wrong with it.
import file_details
import server/scenarios { Peers, check_concurrent, read_file, remove_file, run_command, write_file }
import ../helpers/counties { Counties }
import ../helpers/runs {
  example_table, id_in, main_street_candidate, main_street_table, old_table, promote_command,
  refresh_command,
}
import ../main { with_example }

with scenarios
with Peers = Counties.new()

// ## Damaged tables

test "a damaged table or a mistyped folder isn't taken for a first run" {
  with_example(() => {
    expect run_command("refresh --tables tabels --config config.json").exit_code == 4

    write_file("tables/table.csv", old_table + "MILLTON,CO LINE RD,odd,299,301,birch/1\n")
    run = run_command(refresh_command)
    expect run.exit_code == 4 and run.stderr.contains("table.csv is damaged")
    expect read_file("tables/candidate.csv") == old_table
  })
}

test "a table with two rows for one address stops a refresh, and both files stay as they were" {
  damaged = main_street_table + "MILLTON,MAIN ST,odd,99,101,birch/3\n"
  with_example(() => {
    write_file("tables/table.csv", damaged)
    write_file("tables/candidate.csv", main_street_candidate)
    run = run_command(refresh_command)
    expect run.exit_code == 4 and run.stdout == "" and run.stderr.contains("damaged")
    expect read_file("tables/table.csv") == damaged
    expect read_file("tables/candidate.csv") == main_street_candidate
  })
}

// ## The folder's name

test "a folder works the same however its path ends" {
  folder = each("tables/.", "tables/./.", "tables//.", "./tables/.", "tables/./", "tables/")
  with_example(() => {
    review = run_command(refresh_command.replace(" tables ", " {folder} "))
    expect read_file("tables/candidate.csv") == example_table
    expect review == run_command(refresh_command)

    expect run_command(promote_command().replace(" tables ", " {folder} ")).exit_code == 0
    expect read_file("tables/table.csv") == example_table
  })
}

test "a missing folder is named however its path ends, and isn't made" {
  folder = each("missing", "missing/", "missing/.")
  command = each(copy refresh_command, promote_command())
  with_example(() => {
    run = run_command(command.replace(" tables ", " {folder} "))
    expect run.exit_code == 4 and run.stdout == "" and run.stderr.contains("missing")
    expect read_file("missing") is none and read_file("missing/candidate.csv") is none
  })
}

test "runs take turns however they name the folder" {
  with_example(() => {
    write_file("tables/candidate.csv", example_table)
    Peers.edit_birch(`"station": "3"`, `"station": "4"`)
    check_concurrent(refresh_command.replace(" tables ", " tables/. "), promote_command())
  })
}

// ## Links in the tables' folder

fn link(name: Str, target: Path) {
  remove_file("tables/{name}")
  scenarios.main_host().edit_disk(disk => {
    with Fs, Disk, FileInfo, FileControl = edit disk {
      file_details.make_symlink(target, "tables/{name}") catch e { panic("can't link: {e}") }
    }
  })
}

// Unlike `read_file`, this follows links, as the dispatch system would.
fn table_in_use() -> Text? {
  name = scenarios.main_host().edit_disk(disk => {
    with Fs, Disk, FileInfo, FileControl = edit disk {
      file_details.resolve_inside_text("tables", "table.csv", :follow) catch _ { none }
    }
  })

  read_file("tables/{try name}")
}

test "a refresh doesn't replace the table in use through a link" {
  is_table_the_link = each(true, false)
  with_example(() => {
    if is_table_the_link {
      link("table.csv", "candidate.csv")
    } else {
      link("candidate.csv", "table.csv")
    }

    run = run_command(refresh_command)
    expect table_in_use() == old_table
    expect run.exit_code == 4 and run.stderr.contains("lead to the same file")
  })
}

test "a table that's a link to nothing isn't taken for a first run" {
  with_example(() => {
    link("table.csv", "moved.csv")
    run = run_command(refresh_command)
    expect run.exit_code == 4 and run.stdout == "" and run.stderr.contains("table.csv")
  })
}

const file_names: List<Path> = ["table.csv", "candidate.csv", "other.csv"]

// What's at one of those names. A link holds its target's position among them.
type Entry = nothing | file | link(Int)

// Returns the position of the name that this one leads to, or none for a link to nothing.
fn end_of(entries: [Entry], start: Int) -> Int? {
  var at = start
  for _ in entries {
    match entries[at] {
      :link(target) => at = target
      :file => return at
      :nothing => return if at == start { at } else { none }
    }
  }

  none
}

test "however the files are linked, only a promotion changes the table in use" {
  choices: List<Entry> = [:nothing, :file, :link(0), :link(1), :link(2)]
  entries = [each(choices), each(choices), each(choices)]
  with_example(() => {
    for at, name in ["table.csv", "candidate.csv", "other.csv"] {
      match entries[at] {
        :nothing => remove_file("tables/{name}")
        :file => write_file("tables/{name}", old_table)
        :link(target) => link(name, file_names[target])
      }
    }

    before = table_in_use()
    run = run_command(refresh_command)
    expect table_in_use() == before

    (table_end, candidate_end) = (end_of(entries, 0), end_of(entries, 1))
    if table_end is none or candidate_end is none or table_end == candidate_end {
      expect run.exit_code == 4 and run.stdout == ""
    } else {
      expect run.exit_code == 1 and run_command(promote_command(id_in(run))).exit_code == 0
      expect table_in_use() == example_table
    }
  })
}

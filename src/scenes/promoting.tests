// Making the reviewed candidate the table in use.
import codec
import sha256
import tasks
import server/scenarios {
  CommandResult, Peers, check_all_or_nothing, check_concurrent, read_file, remove_file, run_command,
  write_file,
}
import ../helpers/configs { config_text }
import ../helpers/counties { Counties }
import ../helpers/runs {
  example_id, example_table, first_id, header, main_street_candidate, main_street_id,
  main_street_table, old_table, promote_command, refresh_command, refreshed,
}
import ../main { with_example }

with scenarios
with Peers = Counties.new()

test "the first candidate becomes the table, and then nothing would change" {
  with_example(() => {
    remove_file("tables/table.csv")
    expect run_command(promote_command(refreshed())) == CommandResult {
      stdout: "changes: 11 ranges, 0 left with no station\npromoted: {first_id}\n",
    }

    expect read_file("tables/table.csv") == example_table
    expect run_command(refresh_command).stdout.contains("\nchanges: 0 ranges,")
  })
}

test "a candidate that was replaced after its review isn't promoted" {
  with_example(() => {
    reviewed = refreshed()
    Peers.edit_birch(`"station": "3"`, `"station": "4"`)
    expect refreshed() != reviewed
    expect run_command(promote_command(reviewed)).exit_code == 5
    expect read_file("tables/table.csv") == old_table
  })
}

test "a candidate that has been cut short isn't promoted" {
  with_example(() => {
    write_file(
      "tables/candidate.csv",
      example_table.trim_suffix("MILLTON,N MAIN ST,odd,61,99,birch/3\n"),
    )
    expect run_command(promote_command() + " --allow-losses").exit_code == 5
    expect read_file("tables/table.csv") == old_table
  })
}

test "a new conflict only takes an address's station away if that's allowed" {
  with_example(() => {
    Peers.edit_birch(`"to": 251`, `"to": 241`)
    command = promote_command(refreshed())
    run = run_command(command)
    expect run.exit_code == 5 and read_file("tables/table.csv") == old_table
    expect run.stdout == "change: MILLTON, CO LINE RD, odd 241-249: alder/1 -> none\n"

    expect run_command(command + " --allow-losses").exit_code == 0
    expect read_file("tables/table.csv") == read_file("tables/candidate.csv")
  })
}

test "a street that was added to the table after the review isn't lost unnoticed" {
  with_example(() => {
    command = promote_command(refreshed())
    edited = old_table + "MILLTON,OAK ST,even,2,2,alder/1\n"
    write_file("tables/table.csv", edited)
    run = run_command(command)
    expect run.exit_code == 5 and read_file("tables/table.csv") == edited
    expect run.stdout == "" and run.stderr.contains("table.csv has changed")
    expect run_command(refresh_command).stdout
      .contains("\nchange: MILLTON, OAK ST, even 2-2: alder/1 -> none\n")
  })
}

test "a station that was changed in the table after the review isn't changed back unlisted" {
  with_example(() => {
    command = promote_command(refreshed())
    edited = old_table.replace("alder/1", "alder/7")
    write_file("tables/table.csv", edited)
    run = run_command(command + each("", " --allow-losses"))
    expect read_file("tables/table.csv") == edited
    expect run.exit_code == 5 and run.stderr.contains("table.csv has changed")
  })
}

test "a table that was only saved again since the review can still be replaced" {
  with_example(() => {
    command = promote_command(refreshed())
    write_file("tables/table.csv", old_table.replace("\n", "\r\n"))
    expect run_command(command).exit_code == 0 and read_file("tables/table.csv") == example_table
  })
}

test "a table whose rows were only split and reordered can be replaced, and then again" {
  reordered = header
    + "MILLTON,MAIN ST,even,2,98,alder/1\n"
    + "MILLTON,MAIN ST,odd,41,99,alder/1\n"
    + "MILLTON,MAIN ST,odd,1,39,alder/1\n"
  with_example(() => {
    write_file("tables/table.csv", reordered.replace("\n", "\r\n"))
    write_file("tables/candidate.csv", main_street_candidate)
    for ranges in [2, 0] {
      expect run_command(promote_command(main_street_id)) == CommandResult {
        stdout: "changes: {ranges} ranges, 0 left with no station\npromoted: {main_street_id}\n",
      }

      expect read_file("tables/table.csv") == main_street_candidate
      expect read_file("tables/candidate.csv") == main_street_candidate
    }
  })
}

test "allowing losses doesn't allow an edit to either file, and both stay as they were" {
  (in_use, candidate, message): (Text, Text, Str) = each(
    (main_street_table.replace("98,alder/1", "98,alder/7"), main_street_candidate, "changed"),
    (
      main_street_table,
      main_street_candidate.replace("1,9,birch/3", "1,9,birch/4"),
      main_street_id,
    ),
  )
  with_example(() => {
    write_file("tables/table.csv", in_use)
    write_file("tables/candidate.csv", candidate)
    run = run_command(promote_command(main_street_id) + " --allow-losses")
    expect run.exit_code == 5 and run.stdout == "" and run.stderr.contains(message)
    expect read_file("tables/table.csv") == in_use
      and read_file("tables/candidate.csv") == candidate
  })
}

test "an address that only moves to another station isn't a loss" {
  with_example(() => {
    expect run_command(promote_command(refreshed())) == CommandResult {
      stdout: "changes: 10 ranges, 0 left with no station\npromoted: {example_id}\n",
    }

    expect read_file("tables/table.csv") == example_table
  })
}

test "a candidate that gives an address two stations isn't promoted, even by its own id" {
  forged = example_table + "MILLTON,N MAIN ST,odd,49,49,birch/3\n"
  id = [forged, old_table].map(text => codec.hex(sha256.sha256(text)[..8])).join("-")
  with_example(() => {
    write_file("tables/candidate.csv", forged)
    run = run_command(promote_command(id) + " --allow-losses")
    expect run.exit_code == 4 and run.stderr.contains("candidate.csv is damaged")
    expect read_file("tables/table.csv") == old_table
  })
}

test "a kill, a power cut or a failing disk leaves the old table or the whole new one" {
  with_example(() => {
    write_file("tables/candidate.csv", example_table)
    check_all_or_nothing(promote_command())
  })
}

test "a refresh and a promotion at once act as if one ran after the other" {
  commands: [Text] = [refresh_command, promote_command()]
  first = each(0, 1)
  with_example(() => {
    write_file("tables/candidate.csv", example_table)
    Peers.edit_birch(`"station": "3"`, `"station": "4"`)
    check_concurrent(commands[first], commands[1 - first])
  })
}

test "two refreshes at once act as if one ran after the other" {
  with_example(() => {
    write_file("other.json", config_text().replace("Mill Road", "Old Mill Road"))
    check_concurrent(refresh_command, "refresh --tables tables --config other.json")
  })
}

test "a slow refresh doesn't overwrite the candidate of one that started later" {
  with_example(() => {
    Peers.set_delay(10_000)
    (slow_id, later_id) = tasks.all(
      () => refreshed(),
      () => {
        _ = tasks.sleep(35s)  // The slow run is waiting for the last of its four pages.
        Peers.set_delay(0)
        Peers.edit_birch(`"station": "3"`, `"station": "4"`)
        refreshed()
      },
    )

    expect slow_id == example_id and later_id != example_id
    expect read_file("tables/candidate.csv") == example_table.replace("birch/3", "birch/4")
  })
}

// What a run may replace in --out, and that it replaces all of that or none.
import server/scenarios {
  check_all_or_nothing, check_concurrent, read_file, run_command, write_file,
}
import ../main {
  command, expect_refused, gap_rows, inputs, maybe_run_earlier, read_reports, report_lines,
  report_names, with_map,
}
import ./maps { disputed_code, false_pocket, west_and_east }

fn contents_of(path: Str) -> Text { read_file(path) else panic("{path} wasn't written") }

// Earlier reports

test "a second run replaces the reports, unless its input has a mistake" with scenarios {
  with_map(west_and_east(), () => {
    expect run_command(command).exit_code == 0
    write_file("depots", "depot,trade,capacity\nWest,plumbing,\nEast,,\n")
    expect run_command(command).exit_code == 0
    expect report_lines("plumbing.csv") == ["postal_code,depot", "01,West", "02,West"]

    write_file("depots", "depot,trade,capacity\n,plumbing,\n")
    expect_refused(command, 1, "depots: line 2: depot is blank")
  })
}

test "a later run replaces gaps.csv, or removes it if it has no --fill-gaps" with scenarios {
  with_map(west_and_east(), () => {
    expect run_command(command).exit_code == 0
    unfilled = read_reports()
    expect run_command("{command} --fill-gaps 0").exit_code == 0
    expect run_command("{command} --fill-gaps 1").exit_code == 0
    expect gap_rows("plumbing") == ["03,1,1,,no neighboring depot has room"]
    expect run_command(command).exit_code == 0
    expect read_file("out/gaps.csv") is none and read_reports() == unfilled
  })
}

// Other people's files

fn holds(name: Str, folder: Str = "out") -> Text {
  "{folder} holds {name}, so give --out a folder of its own"
}

test "a folder that holds something else is left alone" with scenarios {
  with_map(west_and_east(), () => {
    maybe_run_earlier()
    write_file("out/notes.txt", "mine")
    expect_refused(command, 2, holds("notes.txt"))
  })
}

test "someone's own file isn't overwritten just because it's named like a report" with scenarios {
  with_map(west_and_east(), () => {
    write_file("out/plumbing.csv", "part,price\ntap,12\n")
    expect_refused(command, 2, holds("plumbing.csv"))
  })
}

test "someone's own gaps.csv is left alone, with or without --fill-gaps" with scenarios {
  with_map(west_and_east(), () => {
    maybe_run_earlier()
    write_file("out/gaps.csv", each("", "postal_code,depot\r\n03,East\r\n"))
    expect_refused("{command}{each("", " --fill-gaps 1")}", 2, holds("gaps.csv"))
  })
}

test "nothing is replaced if any report's name is on a file that isn't that report" with scenarios {
  with_map(west_and_east(), () => {
    expect run_command(command).exit_code == 0
    name = "{each(report_names)}.csv"
    other = contents_of(if name == "codes.csv" { "out/loads.csv" } else { "out/codes.csv" })
    with_notes = contents_of("out/{name}").replace("\r\n", ",note\r\n")
    write_file("out/{name}", each("", "mine", contents_of("customers"), other, with_notes))
    expect_refused(command, 2, holds(name))
  })
}

// Inputs

test "an input isn't overwritten, even if it's named like a report" with scenarios {
  with_map(west_and_east(), () => {
    expect run_command(command).exit_code == 0
    input = each("shapes", "depots", "customers", "neighbors")
    write_file("out/heating.csv", contents_of(input))
    arguments = command.replace("--{input} {input}", "--{input} out/heating.csv")
    expect_refused(arguments, 2, holds("out/heating.csv"))
    expect_refused("{inputs} --out depots", 2, holds("depots", folder: "depots"))
  })
}

// It has the right columns, and its header still makes it look like a report.
test "an edited codes.csv isn't replaced while it's the file of overrides" with scenarios {
  with_map(disputed_code(), () => {
    maybe_run_earlier()
    header = "\u{feff}trade,postal_code,depot,basis,customers,served_today"
    write_file("out/codes.csv", "{header}\r\nplumbing,02,B,,,\r\n")
    expect_refused("{command} --overrides out/codes.csv", 2, holds("out/codes.csv"))

    // The header alone wouldn't have saved it.
    expect run_command(command).exit_code == 0
  })
}

// Failures, and runs at the same time

test "reports that can't be saved exit with 3" with scenarios {
  with_map(west_and_east(), () => {
    message = "the reports couldn't be saved in a/b: no such file or folder"
    expect_refused("{inputs} --out a/b", 3, message)
  })
}

const east_alone = "depot,trade,capacity\nEast,plumbing,\nEast,heating,\nWest,,\n"

test "whatever fails, the reports are all old or all new" with scenarios {
  set_time_limit(120s)
  with_map(west_and_east(), () => {
    maybe_run_earlier()
    write_file("depots", east_alone)
    check_all_or_nothing(command)
  })
}

test "whatever fails, gaps.csv stays with its own run's reports" with scenarios {
  set_time_limit(120s)
  with_map(false_pocket(), () => {
    expect run_command("{command} --fill-gaps 2").exit_code == 0
    check_all_or_nothing(command)
  })
}

// A run refuses to save while another is saving to the same folder.
const busy: [Text] = ["it's busy"]

test "two runs at once don't mix their reports" with scenarios {
  with_map(west_and_east(), () => {
    write_file("other", east_alone)
    check_concurrent(command, command.replace("--depots depots", "--depots other"), busy: busy)
  })
}

test "a run with --fill-gaps and one without don't mix their reports" with scenarios {
  with_map(false_pocket(), () => check_concurrent(command, "{command} --fill-gaps 2", busy: busy))
}

// Runs the real main on a simulated machine. The tests that do so are in command/, by subject.
import server/scenarios { CommandResult, main_host, read_file, run_command }
import ./input_files { InputRows }

pub const inputs = "--shapes shapes --depots depots --customers customers --neighbors neighbors"
pub const command = "{inputs} --out out"

// Plays the scene on a machine that has the map's files, each named after its option.
pub fn with_map(map: InputRows, scene: fn()) {
  files = map.files()
  scenarios.run(
    main,
    autostart: false,
    files: [
      ("shapes", files.shapes),
      ("depots", files.depots),
      ("customers", files.customers),
      ("neighbors", files.neighbors),
      ("overrides", files.overrides),
    ],
    scene,
  )
}

// The test goes on twice from here: with no `out`, and with an earlier run's reports in it.
pub fn maybe_run_earlier() {
  if each(false, true) { expect run_command(command).exit_code == 0 }
}

// Checks that a run prints just this message, and makes, changes or removes no file or folder.
pub fn expect_refused(arguments: Str, exit_code: Int, message: Str) {
  before = whole_disk()
  expect run_command(arguments) == CommandResult { exit_code, stderr: "postalize: {message}\n" }
  expect whole_disk() == before
}

// Each file's contents, and the names in the working folder, since `out` may be there and be empty.
fn whole_disk() -> (Map<Text, List<u8>>, List<Text>) {
  (main_host().edit_disk(disk => copy disk.files), io.list_names("."))
}

// The reports that every run writes.
pub const report_names: [Str] = [
  "plumbing", "heating", "electrical", "changes", "exceptions", "pockets", "codes", "loads",
]

pub fn read_reports() -> List<Text?> { report_names.map(name => read_file("out/{name}.csv")) }

pub fn report_lines(name: Str) -> List<Text> {
  text = read_file("out/{name}") else panic("{name} wasn't written")
  text.trim_prefix("\u{feff}").lines().map(line => copy line)
}

// One trade's rows of gaps.csv, without their first cell.
pub fn gap_rows(trade: Str) -> List<Text> {
  report_lines("gaps.csv").filter_map(line => copy try line.strip_prefix("{trade},"))
}

// The overview's rows that aren't all zeros, with single spaces.
pub fn figures_in(overview: Str) -> List<Text> {
  rows = overview.lines()[1..].map(line => line.words().list().join(" "))
  rows.filter(row => not row.ends_with(" 0 0 0"))
}

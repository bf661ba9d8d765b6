// Helpers for the tests in end_to_end/, which run the real main on a simulated machine. That folder
// has a file for each subject.
import file_details
import server/scenarios { CommandResult, main_host, run_command, read_file, write_file }
import ./mapping { Mapping }

pub fn with_tool(scene: fn()) { scenarios.run(main, autostart: false, scene) }

const reports = embed "golden/"

pub fn golden(file: Str) -> Text {
  (_, bytes) = reports.first_where(((name, _)) => name == file) else panic("it's in golden/")
  bytes.utf8_lossy()
}

pub fn check_report(arguments: Str, file: Str) {
  expect run_command(arguments) == CommandResult { exit_code: 0, stdout: golden(file) }
}

// The option that names this mapping, if there is one.
pub fn naming(named: Mapping?) -> Text { named.map(each => "--mapping '{each}'") else "" }

// The mapping's name on a line of the printed comparison.
pub fn name_on(mapping_line: Str) -> Str { mapping_line.cut_text("  ").0 }

// The draft and the cloth in the default folder.
pub fn pictures() -> (Text?, Text?) {
  (read_file("coverlet/draft.svg"), read_file("coverlet/cloth.svg"))
}

// Runs the command over two old pictures, and expects it to leave both as they were.
pub fn run_over_old_pictures(arguments: Str) -> CommandResult {
  write_file("coverlet/draft.svg", "old draft")
  write_file("coverlet/cloth.svg", "old cloth")
  result = run_command(arguments)
  expect pictures() == ("old draft", "old cloth")
  result
}

pub fn mode_of(path: Path) -> Int? {
  main_host().run_function(() => file_details.metadata(path, follow: false)?.mode)
}

// Every name on the disk, with its identity, size, time, mode and contents.
pub fn all_files() -> List<(Text, io.Stat?, Int?, Text?)> {
  main_host().run_function(() => io.walk(".", _ => true)).map(entry => {
    // A folder's time changes when a temporary file comes and goes.
    stat = if entry.stat.kind == :folder { none } else { some(entry.stat) }
    (entry.name, stat, mode_of(entry.path), read_file(entry.name))
  })
}

// These tests run the real main on a simulated machine. So do those in commands/, which are
// grouped by subject and share the helpers here.
import clock { FakeClock }
import file_details
import system { FakeDisk, FakeEnv, FakeStdout }
import time
import server/scenarios { CommandResult, move_clock, run_command }

const launch = """
  begin launch by ann
    write front Tonight
    write storm Two hurt
    link front:lead storm
  commit
  begin morning by ann at 2030-01-01T06:00:00Z
    write storm The storm has passed
    write vote The budget passed
    | by one vote
    link front:lead vote
  commit
  """

pub const tonight = "front\n  | Tonight\n  lead -> storm\nstorm\n  | Two hurt\n"
pub const tomorrow = """
  front
    | Tonight
    lead -> vote
  storm
    | The storm has passed
  vote
    | The budget passed
    | by one vote

  """

// These commands show the site before and after morning's time.
pub const both_editions: List<Text> = ["read news", "preview news 2030-01-02T00:00:00Z"]

pub fn set_clock(since_midnight: Duration) {
  midnight = time.Date { year: 2030, month: 1, day: 1 }.start_of_day()
  move_clock(midnight + since_midnight - Clock.now())
}

// Runs the scene at midnight, with an empty store named "news" and the launch script in a file.
pub fn with_empty_store(scene: fn()) {
  scenarios.run(main, autostart: false, files: [("launch", launch)], () => {
    set_clock(0h)
    expect run_command("init news") == CommandResult {}
    scene()
  })
}

// The same, once the launch script has been committed.
pub fn with_newsroom(scene: fn()) {
  with_empty_store(() => {
    expect run_command("run news launch") == printed([
      "launch: committed as version 1",
      "morning: committed as version 2, waiting until 2030-01-01T06:00:00Z",
    ])
    scene()
  })
}

pub fn printed(lines: [Str]) -> CommandResult { CommandResult { stdout: lines.join("\n") + "\n" } }
pub fn refused(lines: [Str]) -> CommandResult { CommandResult { ..printed(lines), exit_code: 1 } }

pub fn complaint(exit_code: u8, message: Str) -> CommandResult {
  CommandResult { exit_code, stderr: "embargo: {message}\n" }
}

// A semicolon stands for a line break.
pub fn script_of(lines: Str) -> Text { lines.replace("; ", "\n") }
pub fn submit(lines: Str) -> CommandResult { run_command("run news", input: script_of(lines)) }

// Drops the fraction from the time that starts each line, since commands take a few milliseconds.
pub fn lines_of(command: Str) -> List<Text> {
  run_command(command).stdout.lines().map(line => {
    if line.cut('.') is (seconds, some(rest)) and rest.cut('Z') is (_, some(words)) {
      "{seconds}Z{words}"
    } else {
      "{line}"
    }
  })
}

// The lines of a refusal that ask for one confirmation.
pub fn asks(bundle: Str, correction: Str, field: Str = "storm") -> Text {
  "  {bundle} would overwrite the correction of {field} that {correction} made after it\n"
    + "    to allow that, add: confirm {bundle} over {correction} on {field}"
}

// This is what `cp -al news snap` does.
pub fn take_snapshot() {
  io.make_folders("snap")
  file_details.make_hard_link("news/head", "snap/head")
  file_details.make_hard_link("news/journal", "snap/journal")
}

// A scenario's clock runs on while a command works, so this calls main with one that stands still.
test "a read shows none of a bundle a microsecond before its time, and all of it on time"
    with Fs, Disk, FileInfo, FileControl = FakeDisk.new(),
      Clock = FakeClock { ms: 0, frozen: true },
      Env = FakeEnv { arguments: ["read", "news"], trusts_arguments: true },
      Stdout, Console = FakeStdout.new() {
  (due, shown) = each(("06:00:00.000001Z", tonight), ("06:00:00Z", tomorrow))
  transactions = script.parse(launch.replace("06:00:00Z", due))
  journal.create("news")
  _ = store.change("news", (edit current) => {
    for transaction in transactions { _ = current.commit(transaction) }
  })

  Clock.ms = (time.Date { year: 2030, month: 1, day: 1 }.start_of_day() + 6h).ms()
  expect main() == 0
  expect Stdout.out.utf8() == shown
}

test "bad input commits nothing" with scenarios {
  with_newsroom(() => {
    expect submit("begin a by bob; write a A; commit; begin b")
      == complaint(2, "line 4: expected begin NAME by AUTHOR [at TIME]")
    expect run_command("run news lost") == complaint(2, "\"lost\": no such file or folder")
    expect run_command("run news -", input: [0xff]).exit_code == 2
    expect run_command("preview news soon").exit_code == 2
    expect run_command("run typo launch")
      == complaint(2, "there's no store there; make one with init")
    expect run_command("read news") == CommandResult { stdout: tonight }
  })
}

test "a reader that goes away ends the tool with 141" with scenarios {
  with_newsroom(() => {
    process = scenarios.start_command("read news")
    process.close_output()
    expect process.wait_for_exit(1m) == 141
  })
}

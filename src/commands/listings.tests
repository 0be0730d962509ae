// What `read`, `preview`, `timeline` and `log` print.
import server/scenarios { CommandResult, run_command }
import ../main { complaint, lines_of, printed, set_clock, submit, tomorrow, tonight, with_newsroom }
import ../report { Lines }

test "readers see none of a bundle before its time, and then all of it" with scenarios {
  with_newsroom(() => {
    expect run_command("preview news +6h") == CommandResult { stdout: tomorrow }
    set_clock(6h - 100ms)  // The command takes a few simulated milliseconds to get its lock.
    expect run_command("read news") == CommandResult { stdout: tonight }
    expect run_command("read news vote") == complaint(1, "vote isn't published")
    set_clock(6h)
    expect run_command("read news") == CommandResult { stdout: tomorrow }
    expect run_command("preview news 2030-01-01T05:00:00Z storm")
      == printed(["storm", "  | Two hurt"])
    set_clock(5h)
    expect run_command("read news") == CommandResult { stdout: tomorrow }
  })
}

test "a large bundle is printed with all of its pages, lines and links" with scenarios {
  with_newsroom(() => {
    names = List.filled_by(120, number => "x{number.zero_pad(3)}")
    story = names.map(name => "  | {name}")
    edits = names.reversed().map(name => "write {name} News; link wire:{name} {name}")
    lines = ["begin all by bob at +1h; write wire Today"] + story + edits + ["commit"]
    expect submit(lines.join("; ")).exit_code == 0

    wire = "wire\n  | Today\n" + (story + names.map(name => "  {name} -> {name}")).join("\n") + "\n"
    everything = tonight + wire + names.map(name => "{name}\n  | News\n").join("")
    expect run_command("preview news +1h") == CommandResult { stdout: everything }
    set_clock(2h)
    expect run_command("read news wire") == CommandResult { stdout: wire }
    expect run_command("read news") == CommandResult { stdout: everything }
    for listing in ["timeline news", "timeline news wire", "log news"] {
      expect run_command(listing).stdout.count("link wire:") == names.size
    }
  })
}

test "the timeline is in order of effect, and the log in the order made" with scenarios {
  with_newsroom(() => {
    set_clock(1h)
    _ = submit(
      "begin fix by bob; withdraw storm; unlink front:lead; move morning to 2030-01-01T07:00:00Z; "
        + "confirm morning over fix on storm; confirm morning over fix on front:lead; commit"
    )
    launch_edits: Lines = [
      "  write front Tonight",
      "  write storm Two hurt",
      "  link front:lead storm",
    ]
    fix_edits: Lines = ["  withdraw storm", "  unlink front:lead"]
    vote: Lines = ["  write vote The budget passed", "  | by one vote"]
    morning_edits: Lines =
      ["  write storm The storm has passed"] + vote + ["  link front:lead vote"]

    waiting: Lines = ["2030-01-01T07:00:00Z waiting morning (version 2, by ann)"]
    expect lines_of("timeline news vote") == waiting + vote
    expect lines_of("timeline news")
      == ["2030-01-01T00:00:00Z released launch (version 1, by ann)"]
        + launch_edits
        + ["2030-01-01T01:00:00Z released fix (version 3, by bob)"]
        + fix_edits
        + waiting
        + morning_edits

    expect lines_of("log news")
      == ["2030-01-01T00:00:00Z launch (version 1, by ann)"]
        + launch_edits
        + ["2030-01-01T00:00:00Z morning (version 2, by ann) for 2030-01-01T06:00:00Z"]
        + morning_edits
        + [
          "2030-01-01T01:00:00Z fix (version 3, by bob)",
          "  move morning to 2030-01-01T07:00:00Z",
          "  confirm morning over fix on storm",
          "  confirm morning over fix on front:lead",
        ]
        + fix_edits
  })
}

test "the timeline shows a released bundle as amended, and the log as it was made" with scenarios {
  with_newsroom(() => {
    made = lines_of("log news")
    steps: Lines = [
      "  amend morning write vote It failed",
      "  | by two",
      "  amend morning replace vote two => two => three",
      "  move morning to 2030-01-01T07:00:00Z",
      "  amend morning unlink front:lead",
      "  amend morning link front:top vote",
      "  amend morning drop storm",
      "  amend morning withdraw storm",
    ]
    expect submit("begin fix by bob; {steps.join("; ")}; commit").exit_code == 0
    scenarios.power_loss()
    set_clock(8h)
    expect lines_of("log news") == made + ["2030-01-01T00:00:00Z fix (version 3, by bob)"] + steps
    expect lines_of("timeline news")[4..] == [
      "2030-01-01T07:00:00Z released morning (version 2, by ann, amended in fix)",
      "  write vote It failed",
      "  | by two => three",
      "  unlink front:lead",
      "  link front:top vote",
      "  withdraw storm",
    ]
  })
}

test "the log has a page's replace lines in the first one's place, and a rerun repeats none"
    with scenarios {
  with_newsroom(() => {
    made = lines_of("log news")
    lines: Lines = [
      "  write sport Won",
      "  replace vote one => twenty-one",
      "  link vote:home front",
      "  replace vote vote => votes => law",
    ]
    fix = "begin fix by bob at 2030-01-01T07:00:00Z; {lines.join("; ")}; commit"
    expect submit(fix).exit_code == 0
    scenarios.power_loss()
    set_clock(8h)
    expect submit(fix) == printed(["fix: already committed as version 3"])
    heading = "2030-01-01T00:00:00Z fix (version 3, by bob) for 2030-01-01T07:00:00Z"
    expect lines_of("log news") == made + [heading, lines[0], lines[1], lines[3], lines[2]]
    expect run_command("read news vote") == printed([
      "vote",
      "  | The budget passed",
      "  | by twenty-one votes => law",
      "  home -> front",
    ])
  })
}

test "a story can't send escapes to a terminal, and reaches a pipe unchanged" with scenarios {
  with_newsroom(() => {
    _ = submit("begin a by bob; write a x\u{1b}[2J\ty; commit")
    expect run_command("read news a", has_terminal: true) == printed(["a", "  | x\u{fffd}[2J\ty"])
    expect run_command("read news a") == printed(["a", "  | x\u{1b}[2J\ty"])
  })
}

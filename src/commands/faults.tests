// Damage, full disks, kills and power cuts.
import io
import sim
import server/scenarios {
  CommandResult, check_all_or_nothing, move_clock, run_command, set_disk_fault, write_file,
}
import ../main {
  both_editions, complaint, set_clock, submit, take_snapshot, tomorrow, with_newsroom,
}

const replace_morning = """
  begin morning-2 by bob at 2030-01-01T06:00:00Z
    cancel morning
    write vote The budget failed
  commit
  begin fix by bob
    write storm Three hurt
  commit
  """

test "a damaged store shows nothing" with scenarios {
  with_newsroom(() => {
    write_file(
      "news/head",
      each("", `{"size":0,"checksum":1}`, `{"size":99999999999999,"checksum":1}`),
    )
    expect run_command("read news") == complaint(3, "the store's files are damaged")
  })
}

test "a journal that's been written over is damage" with scenarios {
  with_newsroom(() => {
    write_file("news/journal", "A journal whose head is lost\n")
    if each(false, true) { io.remove("news/head") }
    expect run_command("read news") == complaint(3, "the store's files are damaged")
  })
}

test "a full disk refuses commits, but doesn't delay a release" with scenarios {
  with_newsroom(() => {
    set_disk_fault(:full)
    expect submit("begin kill by cy; cancel morning; commit")
      is CommandResult { exit_code: 3, stdout: "", .. }
    move_clock(6h)
    reader = run_command("read news")
    expect reader.exit_code == 0 and reader.stdout == tomorrow and reader.stderr.contains("warning")
  })
}

test "whatever fails, a script is saved whole or not at all, and a rerun finishes it"
    with scenarios {
  with_newsroom(() => {
    if each(false, true) { take_snapshot() }
    check_all_or_nothing(
      "run news",
      input: replace_morning,
      reads: both_editions,
      ignored_files: ["news/journal", "news/head"],  // These depend on when the commit was made.
    )
  })
}

test "whatever fails, making a store can be tried again" with scenarios {
  with_newsroom(() => check_all_or_nothing("init sport", reads: ["read sport"]))
}

test "a reader that's killed while catching up loses no release, and repeats none" with scenarios {
  with_newsroom(() => {
    set_clock(30h)
    first = simulate(() => run_command("read news"))
    expect first.stdout == tomorrow or (first.stdout == "" and first.exit_code != 0)

    // A release that was shown without a warning has to outlast the power and the clock.
    scenarios.power_loss()
    set_clock(if first == CommandResult { stdout: tomorrow } { 1h } else { 30h })
    expect run_command("read news") == CommandResult { stdout: tomorrow }
    expect run_command("timeline news").stdout.count("released morning") == 1
  })
}

test "a release that a second reader shows lasts, wherever the first reader was killed"
    with scenarios {
  with_newsroom(() => {
    set_clock(7h)
    operation = each(1..=60)
    (_, killed) = sim.pause_at_file_operation(
      operation,
      1m,
      () => run_command("read news"),
      reader => sim.kill(reader),
    )

    if operation == 60 { expect killed is none }  // So no operation was left out.
    expect run_command("read news") == CommandResult { stdout: tomorrow }
    scenarios.power_loss()
    set_clock(1h)
    expect run_command("read news") == CommandResult { stdout: tomorrow }
  })
}

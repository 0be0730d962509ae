// Commands that run at once, and folders that share a name or a journal.
import file_details
import io
import sim
import tasks
import server/scenarios { CommandResult, check_concurrent, run_command, set_disk_fault }
import ../main {
  both_editions, printed, script_of, set_clock, submit, take_snapshot, tomorrow, tonight,
  with_newsroom,
}
import ../script
import ../store

table Rival | arguments: Str | lines: Str {
  reader    | "read news"    | ""
  creator   | "init news"    | ""
  canceler  | "run news"     | "begin kill by cy; cancel morning; commit"
  linker    | "run news"     | "begin more by bob at 2030-01-01T09:00:00Z; link storm:also vote; commit"
  amender   | "run news"     | "begin tie by cy; amend morning replace vote passed => tied; commit"
  rewriter  | "run news"     | "begin no by bob; amend morning replace vote passed => fell; commit"
  replacer  | "run news"     | "begin up by cy at 2030-01-01T09:00:00Z; replace vote passed => won; commit"
}

// This needs no process, so it works while a command is paused.
fn write_page(folder: Path, page: Str) {
  transactions = script.parse(script_of("begin {page} by cy; write {page} News; commit"))
  _ = store.change(folder, (edit current) => { _ = current.commit(transactions[0]) })
}

test "two editors who replace different phrases at once both get their way" with scenarios {
  with_newsroom(() => {
    set_clock(7h)
    changes = ["passed => failed", "one vote => two votes"]
    results = tasks.map_index(2, index => {
      submit("begin fix-{index} by bob; replace vote {changes[index]}; commit")
    })

    expect results.all(outcome => outcome.exit_code == 0)
    expect run_command("read news vote")
      == printed(["vote", "  | The budget failed", "  | by two votes"])
  })
}

test "two commands at once act as if one ran after the other" (
  first: Rival,
  second: Rival,
  is_due: Bool,
) with scenarios {
  with_newsroom(() => {
    if is_due { set_clock(7h) }
    check_concurrent(
      first.arguments,
      second.arguments,
      reads: both_editions,
      first_input: script_of(first.lines),
      second_input: script_of(second.lines),
    )
  })
}

test "a bundle that's canceled at the last moment is never seen" with scenarios {
  with_newsroom(() => {
    set_disk_fault(:slow(1s), optional: true)
    set_clock(6h - 1ms * each(0..12))
    results = tasks.map_index(2, index => {
      if index == 0 { return submit(Rival.canceler.lines) }
      _ = tasks.sleep(20ms)
      run_command("read news")
    })

    expect results[1].stdout == if results[0].exit_code == 0 { tonight } else { tomorrow }
  })
}

test "a cancel that's still waiting for the lock at its bundle's time is refused" with scenarios {
  with_newsroom(() => {
    set_clock(6h - 1s)
    lock = io.lock("news/")
    canceler =
      scenarios.start_command("run news", piped_input: script_of(Rival.canceler.lines).bytes)
    scenarios.wait(2s)
    expect canceler.exit_code() is none
    _ = take lock

    expect canceler.wait_for_exit(1m) == 1
    expect canceler.stdout() == "kill: refused\n  no bundle named morning is waiting\n"
    expect run_command("read news") == CommandResult { stdout: tomorrow }
  })
}

test "a command works on one store, whenever another is moved into its place" with scenarios {
  with_newsroom(() => {
    expect run_command("init other") == CommandResult {}
    expect run_command("run other", input: script_of("begin a by cy; write a A; commit")).exit_code
      == 0
    set_clock(7h)

    command = each("run news", "read news", "init news")
    operation = each(1..=60)
    late = script_of("begin late by bob; write late Late; commit")
    (result, swap) = sim.pause_at_file_operation(
      operation,
      1m,
      () => run_command(command, input: late),
      _ => {
        io.rename("news", "archive")
        io.rename("other", "news")
      },
    )

    if operation == 60 { expect swap is none }  // So no operation was left out.
    if swap is none { return }
    expect result.exit_code == 0 and result.stderr == ""

    first = run_command("read archive").stdout
    second = run_command("read news").stdout
    added = "late\n  | Late\n"
    expect first.replace(added, "") == tomorrow and second.replace(added, "") == "a\n  | A\n"
    expect (first + second).count(added) == if command == "run news" { 1 } else { 0 }
    if command == "read news" { expect result.stdout == first or result.stdout == second }
  })
}

test "a command on a hard-linked snapshot leaves the live store its correction" with scenarios {
  with_newsroom(() => {
    take_snapshot()
    expect submit("begin fix by bob; write front Corrected; commit").exit_code == 0
    set_clock(7h)
    trial = script_of("begin trial by cy at +1h; write front Trial; commit")
    expect run_command(each("read snap", "run snap"), input: trial).exit_code == 0

    expect run_command("read snap") == CommandResult { stdout: tomorrow }
    expect run_command("read news")
      == CommandResult { stdout: tomorrow.replace("Tonight", "Corrected") }
  })
}

test "a store and its snapshot stay apart when they're used at once, even if the power fails"
    with scenarios {
  with_newsroom(() => {
    take_snapshot()

    // An earlier version left the store ahead of its snapshot, in one journal.
    write_page("news", "x")
    io.remove("snap/journal")
    file_details.make_hard_link("news/journal", "snap/journal")

    (command, loses_power) = each(("read news x", false), ("run news", false), ("run news", true))
    operation = each(1..=80)
    y = script_of("begin y by cy; write y News; commit")
    (result, rival) = sim.pause_at_file_operation(
      operation,
      1s,  // If the command has the lock, it has to go on before its file operation times out.
      () => run_command(command, input: y),
      _ => {
        if command != "run news" { write_page("news", "y") }
        write_page("snap", "z")
        if loses_power { scenarios.power_loss() }
      },
    )

    if operation == 80 { expect rival is none }  // So no operation was left out.
    if rival is none { return }
    if not loses_power { expect result.exit_code == 0 and result.stderr == "" }
    if loses_power { expect run_command(command, input: y).exit_code == 0 }
    expect run_command("read news")
      == CommandResult { stdout: "{tonight}x\n  | News\ny\n  | News\n" }
    expect run_command("read snap") == CommandResult { stdout: "{tonight}z\n  | News\n" }
  })
}

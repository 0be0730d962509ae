// These tests run the real main on a simulated machine.
import clock { FakeClock }
import file_details
import sim
import system { FakeDisk, FakeEnv, FakeStdout }
import tasks
import time
import server/scenarios {
  CommandResult, check_all_or_nothing, check_concurrent, move_clock, run_command, set_disk_fault,
  write_file,
}

const launch = """
  begin launch by ann
    write front Tonight
    write storm Two hurt
    link front:lead storm
  commit
  begin morning by ann at 2030-01-01T06:00:00Z
    write storm The storm has passed
    write vote The budget passed
    | by one vote
    link front:lead vote
  commit
  """

const tonight = "front\n  | Tonight\n  lead -> storm\nstorm\n  | Two hurt\n"
const tomorrow = """
  front
    | Tonight
    lead -> vote
  storm
    | The storm has passed
  vote
    | The budget passed
    | by one vote

  """

// These commands show the site before and after morning's time.
const both_editions: List<Text> = ["read news", "preview news 2030-01-02T00:00:00Z"]

fn set_clock(since_midnight: Duration) {
  midnight = time.Date { year: 2030, month: 1, day: 1 }.start_of_day()
  move_clock(midnight + since_midnight - Clock.now())
}

// Runs the scene at midnight, with an empty store named "news".
fn with_empty_store(scene: fn()) {
  scenarios.run(main, autostart: false, files: [("launch", launch)], () => {
    set_clock(0h)
    expect run_command("init news") == CommandResult {}
    scene()
  })
}

// The same, once the launch script has been committed.
fn with_newsroom(scene: fn()) {
  with_empty_store(() => {
    expect run_command("run news launch") == printed([
      "launch: committed as version 1",
      "morning: committed as version 2, waiting until 2030-01-01T06:00:00Z",
    ])
    scene()
  })
}

fn printed(lines: [Str]) -> CommandResult { CommandResult { stdout: lines.join("\n") + "\n" } }
fn refused(lines: [Str]) -> CommandResult { CommandResult { ..printed(lines), exit_code: 1 } }

fn complaint(exit_code: u8, message: Str) -> CommandResult {
  CommandResult { exit_code, stderr: "embargo: {message}\n" }
}

// A semicolon stands for a line break.
fn script_of(lines: Str) -> Text { lines.replace("; ", "\n") }
fn submit(lines: Str) -> CommandResult { run_command("run news", input: script_of(lines)) }

// Drops the fraction from the time that starts each line, since commands take a few milliseconds.
fn lines_of(command: Str) -> List<Text> {
  run_command(command).stdout.lines().map(line => {
    if line.cut('.') is (seconds, some(rest)) and rest.cut('Z') is (_, some(words)) {
      "{seconds}Z{words}"
    } else {
      "{line}"
    }
  })
}

// The lines of a refusal that ask for one confirmation.
fn asks(bundle: Str, correction: Str, field: Str = "storm") -> Text {
  "  {bundle} would overwrite the correction of {field} that {correction} made after it\n"
    + "    to allow that, add: confirm {bundle} over {correction} on {field}"
}

// This is what `cp -al news snap` does.
fn take_snapshot() {
  io.make_folders("snap")
  file_details.make_hard_link("news/head", "snap/head")
  file_details.make_hard_link("news/journal", "snap/journal")
}

test "readers see none of a bundle before its time, and then all of it" with scenarios {
  with_newsroom(() => {
    expect run_command("preview news +6h") == CommandResult { stdout: tomorrow }
    set_clock(6h - 100ms)  // The command takes a few simulated milliseconds to get its lock.
    expect run_command("read news") == CommandResult { stdout: tonight }
    expect run_command("read news vote") == complaint(1, "vote isn't published")
    set_clock(6h)
    expect run_command("read news") == CommandResult { stdout: tomorrow }
    expect run_command("preview news 2030-01-01T05:00:00Z storm")
      == printed(["storm", "  | Two hurt"])
    set_clock(5h)
    expect run_command("read news") == CommandResult { stdout: tomorrow }
  })
}

// A scenario's clock runs on while a command works, so this calls main with one that stands still.
test "a read shows none of a bundle a microsecond before its time, and all of it on time"
    with Fs, Disk, FileInfo, FileControl = FakeDisk.new(),
      Clock = FakeClock { ms: 0, frozen: true },
      Env = FakeEnv { arguments: ["read", "news"], trusts_arguments: true },
      Stdout, Console = FakeStdout.new() {
  (due, shown) = each(("06:00:00.000001Z", tonight), ("06:00:00Z", tomorrow))
  transactions = script.parse(launch.replace("06:00:00Z", due))
  journal.create("news")
  _ = store.change("news", (edit current) => {
    for transaction in transactions { _ = current.commit(transaction) }
  })

  Clock.ms = (time.Date { year: 2030, month: 1, day: 1 }.start_of_day() + 6h).ms()
  expect main() == 0
  expect Stdout.out.utf8() == shown
}

test "a large bundle is printed with all of its pages, lines and links" with scenarios {
  with_newsroom(() => {
    names = List.filled_by(120, number => "x{number.zero_pad(3)}")
    story = names.map(name => "  | {name}")
    edits = names.reversed().map(name => "write {name} News; link wire:{name} {name}")
    lines = ["begin all by bob at +1h; write wire Today"] + story + edits + ["commit"]
    expect submit(lines.join("; ")).exit_code == 0

    wire = "wire\n  | Today\n" + (story + names.map(name => "  {name} -> {name}")).join("\n") + "\n"
    everything = tonight + wire + names.map(name => "{name}\n  | News\n").join("")
    expect run_command("preview news +1h") == CommandResult { stdout: everything }
    set_clock(2h)
    expect run_command("read news wire") == CommandResult { stdout: wire }
    expect run_command("read news") == CommandResult { stdout: everything }
    for listing in ["timeline news", "timeline news wire", "log news"] {
      expect run_command(listing).stdout.count("link wire:") == names.size
    }
  })
}

test "every step of a long transaction is saved and takes effect" with scenarios {
  with_newsroom(() => {
    names = List.filled_by(40, number => "x{number.zero_pad(2)}")
    bundles = names.flat_map(name => ["drop", "keep"].map(kind => {
      "begin {kind}-{name} by bob at +1h; write {name}-{kind} Scheduled; commit"
    }))

    expect submit(bundles.join("; ")).exit_code == 0

    steps = names.map(name => {
      "cancel drop-{name}; move keep-{name} to +3h; write {name}-keep Corrected; "
        + "confirm keep-{name} over shuffle on {name}-keep"
    })

    shuffle = "begin shuffle by cy; {steps.join("; ")}; commit"
    expect submit(shuffle) == printed(["shuffle: committed as version 83"])
    scenarios.power_loss()

    for (hour, text) in [(2h, "Corrected"), (4h, "Scheduled")] {
      set_clock(hour)
      kept = names.map(name => "{name}-keep\n  | {text}\n").join("")
      expect run_command("read news") == CommandResult { stdout: tonight + kept }
    }

    expect submit(shuffle) == printed(["shuffle: already committed as version 83"])
    log = run_command("log news").stdout
    for verb in ["cancel", "move", "confirm"] { expect log.count("  {verb} ") == names.size }
  })
}

test "a refusal says how to confirm the overwrite" with scenarios {
  with_newsroom(() => {
    expect submit("begin fix by bob; write storm Three hurt; commit") == refused([
      "fix: refused",
      "  morning would overwrite the correction of storm that fix made after it",
      "    to allow that, add: confirm morning over fix on storm",
    ])
    confirmed =
      "begin fix by bob; write storm Three hurt; confirm morning over fix on storm; commit"
    expect submit(confirmed) == printed(["fix: committed as version 3"])
    expect run_command("read news storm") == printed(["storm", "  | Three hurt"])
  })
}

const old_bundles = """
  begin launch by ann; write storm Two hurt; commit
  begin morning by ann at 2040-03-01T06:00:00Z; write storm Storm passes; commit
  begin noon by ann at 2040-03-01T12:00:00Z; write storm Two hurt, roads open; commit
  begin evening by ann at 2040-03-01T18:00:00Z; write storm Two hurt, roads open; commit
  begin night by ann at 2040-03-01T23:00:00Z; write storm Three hurt; commit
  """

const old_links = """
  begin desk by ann; write front The Daily; write vote Passed; write budget Out; commit
  begin early by ann at 2040-03-02T01:00:00Z; link front:lead vote; commit
  begin later by ann at 2040-03-02T06:00:00Z; link front:lead budget; commit
  """

test "each old bundle that would undo a correction needs confirming" with scenarios {
  with_empty_store(() => {
    toll = "begin toll by bob; write storm Three hurt"
    morning = "confirm morning over toll on storm"
    noon = "confirm noon over toll on storm"
    expect submit("{old_bundles}; {toll}; {morning}; commit") == refused([
      "launch: committed as version 1",
      "morning: committed as version 2, waiting until 2040-03-01T06:00:00Z",
      "noon: committed as version 3, waiting until 2040-03-01T12:00:00Z",
      "evening: committed as version 4, waiting until 2040-03-01T18:00:00Z",
      "night: committed as version 5, waiting until 2040-03-01T23:00:00Z",
      "toll: refused",
      asks("noon", "toll"),
    ])
    expect submit("{toll}; commit")
      == refused(["toll: refused", asks("morning", "toll"), asks("noon", "toll")])
    expect submit("{toll}; {morning}; {noon}; confirm night over toll on storm; commit")
      == refused(["toll: refused", "  nothing to confirm: night wouldn't overwrite toll on storm"])

    // Evening only repeats noon, until a move or a cancel parts them.
    sooner = "begin sooner by cy; move evening to 2040-03-01T09:00:00Z; commit"
    expect submit("{toll}; {morning}; {noon}; commit; {sooner}")
      == refused(["toll: committed as version 6", "sooner: refused", asks("evening", "toll")])
    hurry = "begin hurry by cy; move morning to now; commit"
    expect submit("{hurry}; begin drop by cy; cancel noon; commit")
      == refused(["hurry: committed as version 7", "drop: refused", asks("evening", "toll")])

    lead = "begin lead by bob; link front:lead storm; move early to 2040-03-02T12:00:00Z"
    expect submit("{old_links}; {lead}; commit") == refused([
      "desk: committed as version 8",
      "early: committed as version 9, waiting until 2040-03-02T01:00:00Z",
      "later: committed as version 10, waiting until 2040-03-02T06:00:00Z",
      "lead: refused",
      asks("later", "lead", "front:lead"),
      asks("early", "later", "front:lead"),
      asks("early", "lead", "front:lead"),
    ])

    confirmations = ["later over lead", "early over later", "early over lead"].map(
      pair => "confirm {pair} on front:lead"
    )
    pull = "begin pull by bob; withdraw storm; unlink front:lead; commit"
    expect submit("{lead}; {confirmations.join("; ")}; commit; {pull}") == refused([
      "lead: committed as version 11",
      "pull: refused",
      asks("noon", "pull"),
      asks("night", "pull"),
      asks("later", "pull", "front:lead"),
      asks("early", "pull", "front:lead"),
    ])
  })
}

test "a script keeps what came before a refusal, and tries nothing after it" with scenarios {
  with_newsroom(() => {
    noon = "begin noon by bob at 2030-01-01T12:00:00Z; link storm:also vote; commit"
    rest = "begin kill by cy; cancel morning; commit; begin z by cy; write z Z; commit"
    expect submit("{noon}; {rest}") == refused([
      "noon: committed as version 3, waiting until 2030-01-01T12:00:00Z",
      "kill: refused",
      "  at 2030-01-01T12:00:00Z, storm:also would link to vote, which wouldn't be published",
      "z: not tried",
    ])
    set_clock(1h)
    expect submit(noon) == printed(["noon: already committed as version 3"])
    expect run_command("read news") == CommandResult { stdout: tonight }
  })
}

test "a page's broken links are listed in the order in which they were first made" with scenarios {
  with_newsroom(() => {
    links = ["d", "c", "b", "a"].map(slot => "link front:{slot} sport").join("; ")
    expect submit("begin one by cy; write sport Won; {links}; commit").exit_code == 0
    expect submit("begin two by cy; unlink front:d; unlink front:c; commit").exit_code == 0
    expect submit("begin three by cy; link front:c sport; commit").exit_code == 0
    broken = ["c", "b", "a"].map(slot => {
      "  at 2030-01-01T01:00:00Z, front:{slot} would link to sport, which wouldn't be published"
    })

    expect submit("begin x by cy at 2030-01-01T01:00:00Z; withdraw sport; commit")
      == refused(["x: refused", broken.join("\n")])
  })
}

test "each other refusal gives its reason" with scenarios {
  with_newsroom(() => {
    for (name, line, reason) in [
      ("launch", "write a A", "a different transaction already has this name"),
      ("x", "move morning to 2029-12-31T23:59:59Z", "2029-12-31T23:59:59Z has already passed"),
      ("x", "cancel launch", "no bundle named launch is waiting"),
      ("x", "withdraw vote", "vote isn't published at that time"),
      ("x", "unlink front:top", "there's no link front:top at that time"),
      ("x", "confirm a over b on c", "nothing to confirm: a wouldn't overwrite b on c"),
      ("x", "confirm a over b in c on d", "nothing to confirm: a wouldn't overwrite b in c on d"),
      ("x", "amend launch drop storm", "no bundle named launch is waiting"),
      ("x", "amend morning drop a:b; cancel c", "morning has no edit of a:b"),
      ("x", "amend morning replace storm as => is", `"as" occurs 2 times in morning's storm`),
      ("x", "amend morning withdraw a; confirm a over b on c", "a isn't published at that time"),
      ("x", "replace storm z => y; cancel c", "no bundle named c is waiting"),
      ("x", "replace storm z => y; amend morning withdraw a", "a isn't published at that time"),
      ("x", "withdraw a; replace storm z => y", "a isn't published at that time"),
      ("x", "replace a z => y; confirm a over b on c", "a isn't published at that time"),
      (
        "x",
        "replace storm Two => Ten; withdraw a; replace storm Two => Six",
        `"Two" occurs 0 times in storm at that time`,
      ),
      (
        "x",
        "amend morning withdraw a; amend morning link front:lead vote",
        "nothing to amend: front:lead would be unchanged in morning",
      ),
      (
        "x",
        "amend morning drop storm; amend morning drop vote; amend morning drop front:lead",
        "morning would be empty, so cancel it instead",
      ),
    ] {
      expect submit("begin {name} by bob; {line}; commit")
        == refused(["{name}: refused", "  {reason}"])
    }

    expect submit("begin x by bob at 2029-12-31T23:59:59Z; replace storm z => y; commit")
      == refused(["x: refused", "  2029-12-31T23:59:59Z has already passed"])
  })
}

test "the timeline is in order of effect, and the log in the order made" with scenarios {
  with_newsroom(() => {
    set_clock(1h)
    _ = submit(
      "begin fix by bob; withdraw storm; unlink front:lead; move morning to 2030-01-01T07:00:00Z; "
        + "confirm morning over fix on storm; confirm morning over fix on front:lead; commit"
    )
    launch_edits: Lines = [
      "  write front Tonight",
      "  write storm Two hurt",
      "  link front:lead storm",
    ]
    fix_edits: Lines = ["  withdraw storm", "  unlink front:lead"]
    vote: Lines = ["  write vote The budget passed", "  | by one vote"]
    morning_edits: Lines =
      ["  write storm The storm has passed"] + vote + ["  link front:lead vote"]

    waiting: Lines = ["2030-01-01T07:00:00Z waiting morning (version 2, by ann)"]
    expect lines_of("timeline news vote") == waiting + vote
    expect lines_of("timeline news")
      == ["2030-01-01T00:00:00Z released launch (version 1, by ann)"]
        + launch_edits
        + ["2030-01-01T01:00:00Z released fix (version 3, by bob)"]
        + fix_edits
        + waiting
        + morning_edits

    expect lines_of("log news")
      == ["2030-01-01T00:00:00Z launch (version 1, by ann)"]
        + launch_edits
        + ["2030-01-01T00:00:00Z morning (version 2, by ann) for 2030-01-01T06:00:00Z"]
        + morning_edits
        + [
          "2030-01-01T01:00:00Z fix (version 3, by bob)",
          "  move morning to 2030-01-01T07:00:00Z",
          "  confirm morning over fix on storm",
          "  confirm morning over fix on front:lead",
        ]
        + fix_edits
  })
}

const drafts = """
  begin launch by ann; write front The Daily; write storm Two hurt; link front:lead storm; commit
  begin morning by ann at 2040-03-01T06:00:00Z
    write storm Storm passes
    | Two hurt
    write budget The budgte is out
    link budget:see storm
    write rumor Mayor to quit
    link front:lead budget
  commit
  begin noon by ann at 2040-03-01T12:00:00Z; write storm Roads open; | Two hurt; commit
  """

const extra = """
  begin extra by cy
    amend morning write tax Tax rises
    | in May
    amend morning replace tax May => June
    amend morning link budget:also tax
    amend morning write budget The budget is in
    amend morning drop rumor
    amend morning replace storm passes => is over
    confirm noon over extra in morning on storm
  commit
  """

test "a waiting bundle is amended, and each amendment is protected" with scenarios {
  with_empty_store(() => {
    typo = "by cy; amend morning replace budget budgte => budget; commit"
    toll = "begin toll by bob; write storm Three hurt"
    three = "replace storm Two hurt => Three hurt"
    expect submit("{drafts}; begin typo {typo}; {toll}; amend morning {three}; commit") == refused([
      "launch: committed as version 1",
      "morning: committed as version 2, waiting until 2040-03-01T06:00:00Z",
      "noon: committed as version 3, waiting until 2040-03-01T12:00:00Z",
      "typo: committed as version 4",
      "toll: refused",
      "  noon would overwrite the correction of storm that toll made in morning after it",
      "    to allow that, add: confirm noon over toll in morning on storm",
    ])

    delay = "begin delay by cy; move morning to 2040-03-01T13:00:00Z; commit"
    expect submit("{toll}; amend noon {three}; amend morning {three}; commit; {delay}") == refused([
      "toll: committed as version 5",
      "delay: refused",
      "  morning would overwrite the correction of storm that toll made in noon after it",
      "    to allow that, add: confirm morning over toll in noon on storm",
    ])

    lead = "begin lead by bob; write vote Passed; link front:lead vote"
    expect submit("{lead}; amend morning write vote Passed by one; commit")
      == refused(["lead: refused", asks("morning", "lead", "front:lead")])
    expect submit("{extra}; begin spike by bob; amend morning drop tax; commit") == refused([
      "extra: committed as version 6",
      "spike: refused",
      "  at 2040-03-01T06:00:00Z, budget:also would link to tax, which wouldn't be published",
    ])
    expect submit("begin typo {typo}; begin typo-2 {typo}") == refused([
      "typo: already committed as version 4",
      "typo-2: refused",
      `  "budgte" occurs 0 times in morning's budget`,
    ])

    expect run_command("timeline news budget") == printed([
      "2040-03-01T06:00:00Z waiting morning (version 2, by ann, amended in typo, toll, extra)",
      "  write budget The budget is in",
      "  link budget:see storm",
      "  link budget:also tax",
    ])
    expect run_command("preview news 2040-03-01T06:00:00Z") == printed([
      "budget\n  | The budget is in\n  also -> tax\n  see -> storm",
      "front\n  | The Daily\n  lead -> budget",
      "storm\n  | Storm is over\n  | Three hurt",
      "tax\n  | Tax rises\n  | in June",
    ])
  })
}

test "the timeline shows a released bundle as amended, and the log as it was made" with scenarios {
  with_newsroom(() => {
    made = lines_of("log news")
    steps: Lines = [
      "  amend morning write vote It failed",
      "  | by two",
      "  amend morning replace vote two => two => three",
      "  move morning to 2030-01-01T07:00:00Z",
      "  amend morning unlink front:lead",
      "  amend morning link front:top vote",
      "  amend morning drop storm",
      "  amend morning withdraw storm",
    ]
    expect submit("begin fix by bob; {steps.join("; ")}; commit").exit_code == 0
    scenarios.power_loss()
    set_clock(8h)
    expect lines_of("log news") == made + ["2030-01-01T00:00:00Z fix (version 3, by bob)"] + steps
    expect lines_of("timeline news")[4..] == [
      "2030-01-01T07:00:00Z released morning (version 2, by ann, amended in fix)",
      "  write vote It failed",
      "  | by two => three",
      "  unlink front:lead",
      "  link front:top vote",
      "  withdraw storm",
    ]
  })
}

const corrections = """
  begin launch by ann
    write front The Daily
    write storm Two hurt in storm
    | Police said that two people were hurt.
    | The bridge is shut.
    link front:lead storm
    link storm:home front
  commit
  begin toll by bob
    replace storm Two hurt => Three hurt
    replace storm   two people   =>   three persons
    replace storm persons were => people were badly
  commit
  begin morning by ann at 2040-03-01T06:00:00Z
    write vote Polls open at noon
    | Turnout was 61% last time.
  commit
  begin noon by cy at 2040-03-01T12:00:00Z
    replace vote open at noon => are open
    link vote:home front
    replace vote last time => in 2036
  commit
  """

const titles = """
  begin evening by ann at 2040-03-01T18:00:00Z; write front The Daily, late edition; commit
  begin title by bob
    replace front Daily => Daily Post
    amend evening replace front Daily => Daily Post
  commit
  begin fix by bob; replace front Post => News; commit
  """

test "a phrase is replaced now or at a stated time, as a write would be" with scenarios {
  with_empty_store(() => {
    expect submit(corrections) == printed([
      "launch: committed as version 1",
      "toll: committed as version 2",
      "morning: committed as version 3, waiting until 2040-03-01T06:00:00Z",
      "noon: committed as version 4, waiting until 2040-03-01T12:00:00Z",
    ])
    expect run_command("read news") == printed([
      "front\n  | The Daily\n  lead -> storm",
      "storm",
      "  | Three hurt in storm",
      "  | Police said that three people were badly hurt.",
      "  | The bridge is shut.",
      "  home -> front",
    ])
    expect run_command("timeline news vote") == printed([
      "2040-03-01T06:00:00Z waiting morning (version 3, by ann)",
      "  write vote Polls open at noon",
      "  | Turnout was 61% last time.",
      "2040-03-01T12:00:00Z waiting noon (version 4, by cy)",
      "  write vote Polls are open",
      "  | Turnout was 61% in 2036.",
      "  link vote:home front",
    ])

    (vague, typo) = ("replace storm hurt => injured", "replace strom shut => open")
    expect submit("begin fix by bob; {vague}; {typo}; commit")
      == refused(["fix: refused", `  "hurt" occurs 2 times in storm at that time`])
    expect submit("begin fix by bob; {typo}; {vague}; commit")
      == refused(["fix: refused", "  strom isn't published at that time"])
    expect submit("begin fix by bob; replace storm shut => open; write storm All clear; commit")
      == complaint(2, "line 3: this transaction already changes that")
    expect submit(titles) == refused([
      "evening: committed as version 5, waiting until 2040-03-01T18:00:00Z",
      "title: committed as version 6",
      "fix: refused",
      asks("evening", "fix", "front"),
    ])
  })
}

test "the log has a page's replace lines in the first one's place, and a rerun repeats none"
    with scenarios {
  with_newsroom(() => {
    made = lines_of("log news")
    lines: Lines = [
      "  write sport Won",
      "  replace vote one => twenty-one",
      "  link vote:home front",
      "  replace vote vote => votes => law",
    ]
    fix = "begin fix by bob at 2030-01-01T07:00:00Z; {lines.join("; ")}; commit"
    expect submit(fix).exit_code == 0
    scenarios.power_loss()
    set_clock(8h)
    expect submit(fix) == printed(["fix: already committed as version 3"])
    heading = "2030-01-01T00:00:00Z fix (version 3, by bob) for 2030-01-01T07:00:00Z"
    expect lines_of("log news") == made + [heading, lines[0], lines[1], lines[3], lines[2]]
    expect run_command("read news vote") == printed([
      "vote",
      "  | The budget passed",
      "  | by twenty-one votes => law",
      "  home -> front",
    ])
  })
}

const raid = """
  begin morning by ann at 2040-03-01T06:00:00Z
    write raid Secret raid planned for noon
    write budget Secret budget, draft
    write weather Fine
  commit
  begin noon by bob at 2040-03-01T12:00:00Z
    replace raid planned for noon => under way
    replace budget draft => final
  commit
  begin evening by bob at 2040-03-01T18:00:00Z; replace raid under way => over; commit
  """

const raid_delayed = """
  begin delay by ann
    move morning to 2040-03-02T06:00:00Z
    move noon to 2040-03-02T12:00:00Z
    move evening to 2040-03-02T18:00:00Z
  commit
  begin word by cy
    amend morning replace raid raid => search
    amend noon replace raid raid => search
    amend evening replace raid raid => search
  commit
  """

fn carries(carrier: Str, source: Str, page: Str) -> Text {
  "  {carrier} carries {source}'s text of {page}; cancel {carrier}, or rewrite or drop that edit"
}

test "a story can't be canceled, dropped or postponed while a replace carries it" with scenarios {
  with_empty_store(() => {
    expect submit("{raid}; begin spike by ann; cancel morning; commit") == refused([
      "morning: committed as version 1, waiting until 2040-03-01T06:00:00Z",
      "noon: committed as version 2, waiting until 2040-03-01T12:00:00Z",
      "evening: committed as version 3, waiting until 2040-03-01T18:00:00Z",
      "spike: refused",
      carries("noon", "morning", "budget"),
      carries("noon", "morning", "raid"),
    ])

    delay = "move morning to 2040-03-01T13:00:00Z; confirm morning over noon on raid"
    expect submit("begin delay by ann; amend noon drop budget; {delay}; commit")
      == refused(["delay: refused", carries("noon", "morning", "raid")])

    nothing = "amend noon write raid Nothing to report"
    expect submit("{raid_delayed}; begin spike by ann; amend morning drop raid; {nothing}; commit")
      == refused([
        "delay: committed as version 4",
        "word: committed as version 5",
        "spike: refused",
        carries("evening", "noon", "raid"),
      ])

    spike = "cancel morning; {nothing}; amend noon drop budget; cancel evening"
    expect submit("begin spike by ann; {spike}; commit")
      == printed(["spike: committed as version 6"])
    expect run_command("preview news 2040-03-04T00:00:00Z")
      == printed(["raid", "  | Nothing to report"])
  })
}

const offer = """
  begin promo by ann at 2040-03-01T01:00:00Z; write offer Half prce; commit
  begin end by ann at 2040-03-01T05:00:00Z; withdraw offer; commit
  begin typo by bob
    amend promo replace offer prce => price
    confirm end over typo in promo on offer
  commit
  """

const roads = """
  begin launch by ann; write storm Two hurt, roads shut; write rumor Mayor to quit at noon; commit
  begin toll by ann at 2040-03-03T00:00:00Z; replace storm Two => Three; commit
  begin roads by bob at 2040-03-01T12:00:00Z
    replace storm shut => open
    amend toll replace storm shut => open
  commit
  """

const rumor = """
  begin pull by ann at 2040-03-03T00:00:00Z; withdraw rumor; commit
  begin update by bob at 2040-03-01T12:00:00Z
    replace rumor at noon => today
    confirm pull over update on rumor
  commit
  """

test "a move that would undo an expiry or a correction needs confirming" with scenarios {
  with_empty_store(() => {
    late = "begin late by ann; move promo to 2040-03-01T06:00:00Z"
    expect submit("{offer}; {late}; commit") == refused([
      "promo: committed as version 1, waiting until 2040-03-01T01:00:00Z",
      "end: committed as version 2, waiting until 2040-03-01T05:00:00Z",
      "typo: committed as version 3",
      "late: refused",
      "  promo would now come after end, and overwrite offer",
      "    to allow that, add: confirm promo over end on offer",
    ])

    hurry = "begin hurry by ann; move toll to now"
    expect submit("{late}; confirm promo over end on offer; commit; {roads}; {hurry}; commit")
      == refused([
        "late: committed as version 4",
        "launch: committed as version 5",
        "toll: committed as version 6, waiting until 2040-03-03T00:00:00Z",
        "roads: committed as version 7, waiting until 2040-03-01T12:00:00Z",
        "hurry: refused",
        "  roads would now come after toll, and overwrite storm",
        "    to allow that, add: confirm roads over roads in toll on storm",
      ])

    three = "amend roads replace storm Two => Three"
    legal = "begin legal by ann; move pull to now; commit"
    expect submit("{hurry}; {three}; commit; {rumor}; {legal}") == refused([
      "hurry: committed as version 8",
      "pull: committed as version 9, waiting until 2040-03-03T00:00:00Z",
      "update: committed as version 10, waiting until 2040-03-01T12:00:00Z",
      "legal: refused",
      "  update would now come after pull, and overwrite rumor",
      "    to allow that, add: confirm update over pull on rumor",
    ])
    expect run_command("preview news 2040-03-04T00:00:00Z")
      == printed(["offer", "  | Half price", "storm", "  | Three hurt, roads open"])
  })
}

test "two editors who replace different phrases at once both get their way" with scenarios {
  with_newsroom(() => {
    set_clock(7h)
    changes = ["passed => failed", "one vote => two votes"]
    results = tasks.map_index(2, index => {
      submit("begin fix-{index} by bob; replace vote {changes[index]}; commit")
    })

    expect results.all(outcome => outcome.exit_code == 0)
    expect run_command("read news vote")
      == printed(["vote", "  | The budget failed", "  | by two votes"])
  })
}

test "bad input commits nothing" with scenarios {
  with_newsroom(() => {
    expect submit("begin a by bob; write a A; commit; begin b")
      == complaint(2, "line 4: expected begin NAME by AUTHOR [at TIME]")
    expect run_command("run news lost") == complaint(2, "\"lost\": no such file or folder")
    expect run_command("run news -", input: [0xff]).exit_code == 2
    expect run_command("preview news soon").exit_code == 2
    expect run_command("run typo launch")
      == complaint(2, "there's no store there; make one with init")
    expect run_command("read news") == CommandResult { stdout: tonight }
  })
}

test "a damaged store shows nothing" with scenarios {
  with_newsroom(() => {
    write_file(
      "news/head",
      each("", `{"size":0,"checksum":1}`, `{"size":99999999999999,"checksum":1}`),
    )
    expect run_command("read news") == complaint(3, "the store's files are damaged")
  })
}

test "a full disk refuses commits, but doesn't delay a release" with scenarios {
  with_newsroom(() => {
    set_disk_fault(:full)
    expect submit("begin kill by cy; cancel morning; commit")
      is CommandResult { exit_code: 3, stdout: "", .. }
    move_clock(6h)
    reader = run_command("read news")
    expect reader.exit_code == 0 and reader.stdout == tomorrow and reader.stderr.contains("warning")
  })
}

test "a story can't send escapes to a terminal, and reaches a pipe unchanged" with scenarios {
  with_newsroom(() => {
    _ = submit("begin a by bob; write a x\u{1b}[2J\ty; commit")
    expect run_command("read news a", has_terminal: true) == printed(["a", "  | x\u{fffd}[2J\ty"])
    expect run_command("read news a") == printed(["a", "  | x\u{1b}[2J\ty"])
  })
}

test "a reader that goes away ends the tool with 141" with scenarios {
  with_newsroom(() => {
    process = scenarios.start_command("read news")
    process.close_output()
    expect process.wait_for_exit(1m) == 141
  })
}

const replace_morning = """
  begin morning-2 by bob at 2030-01-01T06:00:00Z
    cancel morning
    write vote The budget failed
  commit
  begin fix by bob
    write storm Three hurt
  commit
  """

test "whatever fails, a script is saved whole or not at all, and a rerun finishes it"
    with scenarios {
  with_newsroom(() => {
    if each(false, true) { take_snapshot() }
    check_all_or_nothing(
      "run news",
      input: replace_morning,
      reads: both_editions,
      ignored_files: ["news/journal", "news/head"],  // These depend on when the commit was made.
    )
  })
}

test "whatever fails, making a store can be tried again" with scenarios {
  with_newsroom(() => check_all_or_nothing("init sport", reads: ["read sport"]))
}

test "a reader that's killed while catching up loses no release, and repeats none" with scenarios {
  with_newsroom(() => {
    set_clock(30h)
    first = simulate(() => run_command("read news"))
    expect first.stdout == tomorrow or (first.stdout == "" and first.exit_code != 0)

    // A release that was shown without a warning has to outlast the power and the clock.
    scenarios.power_loss()
    set_clock(if first == CommandResult { stdout: tomorrow } { 1h } else { 30h })
    expect run_command("read news") == CommandResult { stdout: tomorrow }
    expect run_command("timeline news").stdout.count("released morning") == 1
  })
}

test "a release that a second reader shows lasts, wherever the first reader was killed"
    with scenarios {
  with_newsroom(() => {
    set_clock(7h)
    operation = each(1..=60)
    (_, killed) = sim.pause_at_file_operation(
      operation,
      1m,
      () => run_command("read news"),
      reader => sim.kill(reader),
    )

    if operation == 60 { expect killed is none }  // So no operation was left out.
    expect run_command("read news") == CommandResult { stdout: tomorrow }
    scenarios.power_loss()
    set_clock(1h)
    expect run_command("read news") == CommandResult { stdout: tomorrow }
  })
}

table Rival | arguments: Str | lines: Str {
  reader    | "read news"    | ""
  creator   | "init news"    | ""
  canceler  | "run news"     | "begin kill by cy; cancel morning; commit"
  linker    | "run news"     | "begin more by bob at 2030-01-01T09:00:00Z; link storm:also vote; commit"
  amender   | "run news"     | "begin tie by cy; amend morning replace vote passed => tied; commit"
  rewriter  | "run news"     | "begin no by bob; amend morning replace vote passed => fell; commit"
  replacer  | "run news"     | "begin up by cy at 2030-01-01T09:00:00Z; replace vote passed => won; commit"
}

test "two commands at once act as if one ran after the other" (
  first: Rival,
  second: Rival,
  is_due: Bool,
) with scenarios {
  with_newsroom(() => {
    if is_due { set_clock(7h) }
    check_concurrent(
      first.arguments,
      second.arguments,
      reads: both_editions,
      first_input: script_of(first.lines),
      second_input: script_of(second.lines),
    )
  })
}

test "a bundle that's canceled at the last moment is never seen" with scenarios {
  with_newsroom(() => {
    set_disk_fault(:slow(1s), optional: true)
    set_clock(6h - 1ms * each(0..12))
    results = tasks.map_index(2, index => {
      if index == 0 { return submit(Rival.canceler.lines) }
      _ = tasks.sleep(20ms)
      run_command("read news")
    })

    expect results[1].stdout == if results[0].exit_code == 0 { tonight } else { tomorrow }
  })
}

test "a cancel that's still waiting for the lock at its bundle's time is refused" with scenarios {
  with_newsroom(() => {
    set_clock(6h - 1s)
    lock = io.lock("news/")
    canceler =
      scenarios.start_command("run news", piped_input: script_of(Rival.canceler.lines).bytes)
    scenarios.wait(2s)
    expect canceler.exit_code() is none
    _ = take lock

    expect canceler.wait_for_exit(1m) == 1
    expect canceler.stdout() == "kill: refused\n  no bundle named morning is waiting\n"
    expect run_command("read news") == CommandResult { stdout: tomorrow }
  })
}

test "a command works on one store, whenever another is moved into its place" with scenarios {
  with_newsroom(() => {
    expect run_command("init other") == CommandResult {}
    expect run_command("run other", input: script_of("begin a by cy; write a A; commit")).exit_code
      == 0
    set_clock(7h)

    command = each("run news", "read news", "init news")
    operation = each(1..=60)
    late = script_of("begin late by bob; write late Late; commit")
    (result, swap) = sim.pause_at_file_operation(
      operation,
      1m,
      () => run_command(command, input: late),
      _ => {
        io.rename("news", "archive")
        io.rename("other", "news")
      },
    )

    if operation == 60 { expect swap is none }  // So no operation was left out.
    if swap is none { return }
    expect result.exit_code == 0 and result.stderr == ""

    first = run_command("read archive").stdout
    second = run_command("read news").stdout
    added = "late\n  | Late\n"
    expect first.replace(added, "") == tomorrow and second.replace(added, "") == "a\n  | A\n"
    expect (first + second).count(added) == if command == "run news" { 1 } else { 0 }
    if command == "read news" { expect result.stdout == first or result.stdout == second }
  })
}

test "a command on a hard-linked snapshot leaves the live store its correction" with scenarios {
  with_newsroom(() => {
    take_snapshot()
    expect submit("begin fix by bob; write front Corrected; commit").exit_code == 0
    set_clock(7h)
    trial = script_of("begin trial by cy at +1h; write front Trial; commit")
    expect run_command(each("read snap", "run snap"), input: trial).exit_code == 0

    expect run_command("read snap") == CommandResult { stdout: tomorrow }
    expect run_command("read news")
      == CommandResult { stdout: tomorrow.replace("Tonight", "Corrected") }
  })
}

// This needs no process, so it works while a command is paused.
fn write_page(folder: Path, page: Str) {
  transactions = script.parse(script_of("begin {page} by cy; write {page} News; commit"))
  _ = store.change(folder, (edit current) => { _ = current.commit(transactions[0]) })
}

test "a store and its snapshot stay apart when they're used at once, even if the power fails"
    with scenarios {
  with_newsroom(() => {
    take_snapshot()

    // An earlier version left the store ahead of its snapshot, in one journal.
    write_page("news", "x")
    io.remove("snap/journal")
    file_details.make_hard_link("news/journal", "snap/journal")

    (command, loses_power) = each(("read news x", false), ("run news", false), ("run news", true))
    operation = each(1..=80)
    y = script_of("begin y by cy; write y News; commit")
    (result, rival) = sim.pause_at_file_operation(
      operation,
      1s,  // If the command has the lock, it has to go on before its file operation times out.
      () => run_command(command, input: y),
      _ => {
        if command != "run news" { write_page("news", "y") }
        write_page("snap", "z")
        if loses_power { scenarios.power_loss() }
      },
    )

    if operation == 80 { expect rival is none }  // So no operation was left out.
    if rival is none { return }
    if not loses_power { expect result.exit_code == 0 and result.stderr == "" }
    if loses_power { expect run_command(command, input: y).exit_code == 0 }
    expect run_command("read news")
      == CommandResult { stdout: "{tonight}x\n  | News\ny\n  | News\n" }
    expect run_command("read snap") == CommandResult { stdout: "{tonight}z\n  | News\n" }
  })
}

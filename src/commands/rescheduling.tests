// Scripts that cancel and move bundles, with the ties and swaps that they meet.
import server/scenarios { CommandResult, run_command }
import ../main { printed, refused, set_clock, submit, tonight, with_empty_store, with_newsroom }

const raid = """
  begin morning by ann at 2040-03-01T06:00:00Z
    write raid Secret raid planned for noon
    write budget Secret budget, draft
    write weather Fine
  commit
  begin noon by bob at 2040-03-01T12:00:00Z
    replace raid planned for noon => under way
    replace budget draft => final
  commit
  begin evening by bob at 2040-03-01T18:00:00Z; replace raid under way => over; commit
  """

const raid_delayed = """
  begin delay by ann
    move morning to 2040-03-02T06:00:00Z
    move noon to 2040-03-02T12:00:00Z
    move evening to 2040-03-02T18:00:00Z
  commit
  begin word by cy
    amend morning replace raid raid => search
    amend noon replace raid raid => search
    amend evening replace raid raid => search
  commit
  """

const offer = """
  begin promo by ann at 2040-03-01T01:00:00Z; write offer Half prce; commit
  begin end by ann at 2040-03-01T05:00:00Z; withdraw offer; commit
  begin typo by bob
    amend promo replace offer prce => price
    confirm end over typo in promo on offer
  commit
  """

const roads = """
  begin launch by ann; write storm Two hurt, roads shut; write rumor Mayor to quit at noon; commit
  begin toll by ann at 2040-03-03T00:00:00Z; replace storm Two => Three; commit
  begin roads by bob at 2040-03-01T12:00:00Z
    replace storm shut => open
    amend toll replace storm shut => open
  commit
  """

const rumor = """
  begin pull by ann at 2040-03-03T00:00:00Z; withdraw rumor; commit
  begin update by bob at 2040-03-01T12:00:00Z
    replace rumor at noon => today
    confirm pull over update on rumor
  commit
  """

fn carries(carrier: Str, source: Str, page: Str) -> Text {
  "  {carrier} carries {source}'s text of {page}; cancel {carrier}, or rewrite or drop that edit"
}

test "every step of a long transaction is saved and takes effect" with scenarios {
  with_newsroom(() => {
    names = List.filled_by(40, number => "x{number.zero_pad(2)}")
    bundles = names.flat_map(name => ["drop", "keep"].map(kind => {
      "begin {kind}-{name} by bob at +1h; write {name}-{kind} Scheduled; commit"
    }))

    expect submit(bundles.join("; ")).exit_code == 0

    steps = names.map(name => {
      "cancel drop-{name}; move keep-{name} to +3h; write {name}-keep Corrected; "
        + "confirm keep-{name} over shuffle on {name}-keep"
    })

    shuffle = "begin shuffle by cy; {steps.join("; ")}; commit"
    expect submit(shuffle) == printed(["shuffle: committed as version 83"])
    scenarios.power_loss()

    for (hour, text) in [(2h, "Corrected"), (4h, "Scheduled")] {
      set_clock(hour)
      kept = names.map(name => "{name}-keep\n  | {text}\n").join("")
      expect run_command("read news") == CommandResult { stdout: tonight + kept }
    }

    expect submit(shuffle) == printed(["shuffle: already committed as version 83"])
    log = run_command("log news").stdout
    for verb in ["cancel", "move", "confirm"] { expect log.count("  {verb} ") == names.size }
  })
}

test "a story can't be canceled, dropped or postponed while a replace carries it" with scenarios {
  with_empty_store(() => {
    expect submit("{raid}; begin spike by ann; cancel morning; commit") == refused([
      "morning: committed as version 1, waiting until 2040-03-01T06:00:00Z",
      "noon: committed as version 2, waiting until 2040-03-01T12:00:00Z",
      "evening: committed as version 3, waiting until 2040-03-01T18:00:00Z",
      "spike: refused",
      carries("noon", "morning", "budget"),
      carries("noon", "morning", "raid"),
    ])

    delay = "move morning to 2040-03-01T13:00:00Z; confirm morning over noon on raid"
    expect submit("begin delay by ann; amend noon drop budget; {delay}; commit")
      == refused(["delay: refused", carries("noon", "morning", "raid")])

    nothing = "amend noon write raid Nothing to report"
    expect submit("{raid_delayed}; begin spike by ann; amend morning drop raid; {nothing}; commit")
      == refused([
        "delay: committed as version 4",
        "word: committed as version 5",
        "spike: refused",
        carries("evening", "noon", "raid"),
      ])

    spike = "cancel morning; {nothing}; amend noon drop budget; cancel evening"
    expect submit("begin spike by ann; {spike}; commit")
      == printed(["spike: committed as version 6"])
    expect run_command("preview news 2040-03-04T00:00:00Z")
      == printed(["raid", "  | Nothing to report"])
  })
}

test "a move that would undo an expiry or a correction needs confirming" with scenarios {
  with_empty_store(() => {
    late = "begin late by ann; move promo to 2040-03-01T06:00:00Z"
    expect submit("{offer}; {late}; commit") == refused([
      "promo: committed as version 1, waiting until 2040-03-01T01:00:00Z",
      "end: committed as version 2, waiting until 2040-03-01T05:00:00Z",
      "typo: committed as version 3",
      "late: refused",
      "  promo would now come after end, and overwrite offer",
      "    to allow that, add: confirm promo over end on offer",
    ])

    hurry = "begin hurry by ann; move toll to now"
    expect submit("{late}; confirm promo over end on offer; commit; {roads}; {hurry}; commit")
      == refused([
        "late: committed as version 4",
        "launch: committed as version 5",
        "toll: committed as version 6, waiting until 2040-03-03T00:00:00Z",
        "roads: committed as version 7, waiting until 2040-03-01T12:00:00Z",
        "hurry: refused",
        "  roads would now come after toll, and overwrite storm",
        "    to allow that, add: confirm roads over roads in toll on storm",
      ])

    three = "amend roads replace storm Two => Three"
    legal = "begin legal by ann; move pull to now; commit"
    expect submit("{hurry}; {three}; commit; {rumor}; {legal}") == refused([
      "hurry: committed as version 8",
      "pull: committed as version 9, waiting until 2040-03-03T00:00:00Z",
      "update: committed as version 10, waiting until 2040-03-01T12:00:00Z",
      "legal: refused",
      "  update would now come after pull, and overwrite rumor",
      "    to allow that, add: confirm update over pull on rumor",
    ])
    expect run_command("preview news 2040-03-04T00:00:00Z")
      == printed(["offer", "  | Half price", "storm", "  | Three hurt, roads open"])
  })
}

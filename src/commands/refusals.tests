// What `run` says when it refuses a transaction, and what it keeps.
import server/scenarios { CommandResult, run_command, write_file }
import ../main {
  asks, complaint, printed, refused, script_of, set_clock, submit, tonight, with_empty_store,
  with_newsroom,
}

const old_bundles = """
  begin launch by ann; write storm Two hurt; commit
  begin morning by ann at 2040-03-01T06:00:00Z; write storm Storm passes; commit
  begin noon by ann at 2040-03-01T12:00:00Z; write storm Two hurt, roads open; commit
  begin evening by ann at 2040-03-01T18:00:00Z; write storm Two hurt, roads open; commit
  begin night by ann at 2040-03-01T23:00:00Z; write storm Three hurt; commit
  """

const old_links = """
  begin desk by ann; write front The Daily; write vote Passed; write budget Out; commit
  begin early by ann at 2040-03-02T01:00:00Z; link front:lead vote; commit
  begin later by ann at 2040-03-02T06:00:00Z; link front:lead budget; commit
  """

const pulled_stories = """
  # Tonight, and tomorrow morning
  begin launch by ann
    write front The Daily
    write storm Two hurt
    write map Flooded roads
    link storm:see map
  commit
  begin pull by bob; withdraw storm; withdraw map; commit
  begin result by ann at 2040-03-01T05:00:00Z; write vote Passed; commit
  begin lead by ann at 2040-03-01T07:00:00+01:00; link front:lead vote; commit
  begin hold by cy; move result to 2040-03-01T06:00:00Z; commit
  """

test "a refusal says how to confirm the overwrite" with scenarios {
  with_newsroom(() => {
    expect submit("begin fix by bob; write storm Three hurt; commit") == refused([
      "fix: refused",
      "  morning would overwrite the correction of storm that fix made after it",
      "    to allow that, add: confirm morning over fix on storm",
    ])
    confirmed =
      "begin fix by bob; write storm Three hurt; confirm morning over fix on storm; commit"
    expect submit(confirmed) == printed(["fix: committed as version 3"])
    expect run_command("read news storm") == printed(["storm", "  | Three hurt"])
  })
}

test "each old bundle that would undo a correction needs confirming" with scenarios {
  with_empty_store(() => {
    toll = "begin toll by bob; write storm Three hurt"
    morning = "confirm morning over toll on storm"
    noon = "confirm noon over toll on storm"
    expect submit("{old_bundles}; {toll}; {morning}; commit") == refused([
      "launch: committed as version 1",
      "morning: committed as version 2, waiting until 2040-03-01T06:00:00Z",
      "noon: committed as version 3, waiting until 2040-03-01T12:00:00Z",
      "evening: committed as version 4, waiting until 2040-03-01T18:00:00Z",
      "night: committed as version 5, waiting until 2040-03-01T23:00:00Z",
      "toll: refused",
      asks("noon", "toll"),
    ])
    expect submit("{toll}; commit")
      == refused(["toll: refused", asks("morning", "toll"), asks("noon", "toll")])
    expect submit("{toll}; {morning}; {noon}; confirm night over toll on storm; commit")
      == refused(["toll: refused", "  nothing to confirm: night wouldn't overwrite toll on storm"])

    // Evening only repeats noon, until a move or a cancel parts them.
    sooner = "begin sooner by cy; move evening to 2040-03-01T09:00:00Z; commit"
    expect submit("{toll}; {morning}; {noon}; commit; {sooner}")
      == refused(["toll: committed as version 6", "sooner: refused", asks("evening", "toll")])
    hurry = "begin hurry by cy; move morning to now; commit"
    expect submit("{hurry}; begin drop by cy; cancel noon; commit")
      == refused(["hurry: committed as version 7", "drop: refused", asks("evening", "toll")])

    lead = "begin lead by bob; link front:lead storm; move early to 2040-03-02T12:00:00Z"
    expect submit("{old_links}; {lead}; commit") == refused([
      "desk: committed as version 8",
      "early: committed as version 9, waiting until 2040-03-02T01:00:00Z",
      "later: committed as version 10, waiting until 2040-03-02T06:00:00Z",
      "lead: refused",
      asks("later", "lead", "front:lead"),
      asks("early", "later", "front:lead"),
      asks("early", "lead", "front:lead"),
    ])

    confirmations = ["later over lead", "early over later", "early over lead"].map(
      pair => "confirm {pair} on front:lead"
    )
    pull = "begin pull by bob; withdraw storm; unlink front:lead; commit"
    expect submit("{lead}; {confirmations.join("; ")}; commit; {pull}") == refused([
      "lead: committed as version 11",
      "pull: refused",
      asks("noon", "pull"),
      asks("night", "pull"),
      asks("later", "pull", "front:lead"),
      asks("early", "pull", "front:lead"),
    ])
  })
}

test "a script keeps what came before a refusal, and tries nothing after it" with scenarios {
  with_newsroom(() => {
    noon = "begin noon by bob at 2030-01-01T12:00:00Z; link storm:also vote; commit"
    rest = "begin kill by cy; cancel morning; commit; begin z by cy; write z Z; commit"
    expect submit("{noon}; {rest}") == refused([
      "noon: committed as version 3, waiting until 2030-01-01T12:00:00Z",
      "kill: refused",
      "  at 2030-01-01T12:00:00Z, storm:also would link to vote, which wouldn't be published",
      "z: not tried",
    ])
    set_clock(1h)
    expect submit(noon) == printed(["noon: already committed as version 3"])
    expect run_command("read news") == CommandResult { stdout: tonight }
  })
}

test "a withdrawn story can come back only with the story that it links to" with scenarios {
  with_empty_store(() => {
    back = "begin back by bob at 2040-03-01T08:00:00Z; write storm Three hurt"
    sport = "begin sport by cy; write sport Won; commit"
    write_file("plan", script_of("{pulled_stories}; {back}; commit; {sport}"))
    expect run_command("run news plan") == refused([
      "launch: committed as version 1",
      "pull: committed as version 2",
      "result: committed as version 3, waiting until 2040-03-01T05:00:00Z",
      "lead: committed as version 4, waiting until 2040-03-01T06:00:00Z",
      "hold: committed as version 5",
      "back: refused",
      "  at 2040-03-01T08:00:00Z, storm:see would link to map, which wouldn't be published",
      "sport: not tried",
    ])

    trim = "begin trim by cy; amend result drop vote; commit"
    expect submit("{back}; |; | The bridge is shut.; write map Open roads; commit; {trim}")
      == refused([
        "back: committed as version 6, waiting until 2040-03-01T08:00:00Z",
        "trim: refused",
        "  result would be empty, so cancel it instead",
      ])
    expect run_command("preview news 2040-03-01T05:59:59.999999Z vote")
      == complaint(1, "vote isn't published")
    expect run_command("preview news 2040-03-01T03:00:00-05:00") == printed([
      "front\n  | The Daily\n  lead -> vote",
      "map\n  | Open roads",
      "storm\n  | Three hurt\n  |\n  | The bridge is shut.\n  see -> map",
      "vote\n  | Passed",
    ])
  })
}

test "a canceled bundle keeps its name, and sending it again schedules nothing" with scenarios {
  with_empty_store(() => {
    sport = "begin sport by cy at 2040-03-01T07:00:00Z; write sport"
    spike = "begin spike by ann; cancel sport; commit"
    expect submit("{sport} Won; commit; {spike}; {sport} Won; commit; {sport} Lost; commit")
      == refused([
        "sport: committed as version 1, waiting until 2040-03-01T07:00:00Z",
        "spike: committed as version 2",
        "sport: already committed as version 1",
        "sport: refused",
        "  a different transaction already has this name",
      ])
    expect run_command("timeline news") == CommandResult {}
  })
}

test "a page's broken links are listed in the order in which they were first made" with scenarios {
  with_newsroom(() => {
    links = ["d", "c", "b", "a"].map(slot => "link front:{slot} sport").join("; ")
    expect submit("begin one by cy; write sport Won; {links}; commit").exit_code == 0
    expect submit("begin two by cy; unlink front:d; unlink front:c; commit").exit_code == 0
    expect submit("begin three by cy; link front:c sport; commit").exit_code == 0
    broken = ["c", "b", "a"].map(slot => {
      "  at 2030-01-01T01:00:00Z, front:{slot} would link to sport, which wouldn't be published"
    })

    expect submit("begin x by cy at 2030-01-01T01:00:00Z; withdraw sport; commit")
      == refused(["x: refused", broken.join("\n")])
  })
}

test "each other refusal gives its reason" with scenarios {
  with_newsroom(() => {
    for (name, line, reason) in [
      ("launch", "write a A", "a different transaction already has this name"),
      ("x", "move morning to 2029-12-31T23:59:59Z", "2029-12-31T23:59:59Z has already passed"),
      ("x", "cancel launch", "no bundle named launch is waiting"),
      ("x", "withdraw vote", "vote isn't published at that time"),
      ("x", "unlink front:top", "there's no link front:top at that time"),
      ("x", "confirm a over b on c", "nothing to confirm: a wouldn't overwrite b on c"),
      ("x", "confirm a over b in c on d", "nothing to confirm: a wouldn't overwrite b in c on d"),
      ("x", "amend launch drop storm", "no bundle named launch is waiting"),
      ("x", "amend morning drop a:b; cancel c", "morning has no edit of a:b"),
      ("x", "amend morning replace storm as => is", `"as" occurs 2 times in morning's storm`),
      ("x", "amend morning withdraw a; confirm a over b on c", "a isn't published at that time"),
      ("x", "replace storm z => y; cancel c", "no bundle named c is waiting"),
      ("x", "replace storm z => y; amend morning withdraw a", "a isn't published at that time"),
      ("x", "withdraw a; replace storm z => y", "a isn't published at that time"),
      ("x", "replace a z => y; confirm a over b on c", "a isn't published at that time"),
      (
        "x",
        "replace storm Two => Ten; withdraw a; replace storm Two => Six",
        `"Two" occurs 0 times in storm at that time`,
      ),
      (
        "x",
        "amend morning withdraw a; amend morning link front:lead vote",
        "nothing to amend: front:lead would be unchanged in morning",
      ),
      (
        "x",
        "amend morning drop storm; amend morning drop vote; amend morning drop front:lead",
        "morning would be empty, so cancel it instead",
      ),
    ] {
      expect submit("begin {name} by bob; {line}; commit")
        == refused(["{name}: refused", "  {reason}"])
    }

    expect submit("begin x by bob at 2029-12-31T23:59:59Z; replace storm z => y; commit")
      == refused(["x: refused", "  2029-12-31T23:59:59Z has already passed"])
  })
}

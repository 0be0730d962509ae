// Scripts that amend bundles and replace phrases.
import server/scenarios { run_command }
import ../main { asks, complaint, printed, refused, submit, with_empty_store }

const drafts = """
  begin launch by ann; write front The Daily; write storm Two hurt; link front:lead storm; commit
  begin morning by ann at 2040-03-01T06:00:00Z
    write storm Storm passes
    | Two hurt
    write budget The budgte is out
    link budget:see storm
    write rumor Mayor to quit
    link front:lead budget
  commit
  begin noon by ann at 2040-03-01T12:00:00Z; write storm Roads open; | Two hurt; commit
  """

const extra = """
  begin extra by cy
    amend morning write tax Tax rises
    | in May
    amend morning replace tax May => June
    amend morning link budget:also tax
    amend morning write budget The budget is in
    amend morning drop rumor
    amend morning replace storm passes => is over
    confirm noon over extra in morning on storm
  commit
  """

const corrections = """
  begin launch by ann
    write front The Daily
    write storm Two hurt in storm
    | Police said that two people were hurt.
    | The bridge is shut.
    link front:lead storm
    link storm:home front
  commit
  begin toll by bob
    replace storm Two hurt => Three hurt
    replace storm   two people   =>   three persons
    replace storm persons were => people were badly
  commit
  begin morning by ann at 2040-03-01T06:00:00Z
    write vote Polls open at noon
    | Turnout was 61% last time.
  commit
  begin noon by cy at 2040-03-01T12:00:00Z
    replace vote open at noon => are open
    link vote:home front
    replace vote last time => in 2036
  commit
  """

const titles = """
  begin evening by ann at 2040-03-01T18:00:00Z; write front The Daily, late edition; commit
  begin title by bob
    replace front Daily => Daily Post
    amend evening replace front Daily => Daily Post
  commit
  begin fix by bob; replace front Post => News; commit
  """

test "a waiting bundle is amended, and each amendment is protected" with scenarios {
  with_empty_store(() => {
    typo = "by cy; amend morning replace budget budgte => budget; commit"
    toll = "begin toll by bob; write storm Three hurt"
    three = "replace storm Two hurt => Three hurt"
    expect submit("{drafts}; begin typo {typo}; {toll}; amend morning {three}; commit") == refused([
      "launch: committed as version 1",
      "morning: committed as version 2, waiting until 2040-03-01T06:00:00Z",
      "noon: committed as version 3, waiting until 2040-03-01T12:00:00Z",
      "typo: committed as version 4",
      "toll: refused",
      "  noon would overwrite the correction of storm that toll made in morning after it",
      "    to allow that, add: confirm noon over toll in morning on storm",
    ])

    delay = "begin delay by cy; move morning to 2040-03-01T13:00:00Z; commit"
    expect submit("{toll}; amend noon {three}; amend morning {three}; commit; {delay}") == refused([
      "toll: committed as version 5",
      "delay: refused",
      "  morning would overwrite the correction of storm that toll made in noon after it",
      "    to allow that, add: confirm morning over toll in noon on storm",
    ])

    lead = "begin lead by bob; write vote Passed; link front:lead vote"
    expect submit("{lead}; amend morning write vote Passed by one; commit")
      == refused(["lead: refused", asks("morning", "lead", "front:lead")])
    expect submit("{extra}; begin spike by bob; amend morning drop tax; commit") == refused([
      "extra: committed as version 6",
      "spike: refused",
      "  at 2040-03-01T06:00:00Z, budget:also would link to tax, which wouldn't be published",
    ])
    expect submit("begin typo {typo}; begin typo-2 {typo}") == refused([
      "typo: already committed as version 4",
      "typo-2: refused",
      `  "budgte" occurs 0 times in morning's budget`,
    ])

    expect run_command("timeline news budget") == printed([
      "2040-03-01T06:00:00Z waiting morning (version 2, by ann, amended in typo, toll, extra)",
      "  write budget The budget is in",
      "  link budget:see storm",
      "  link budget:also tax",
    ])
    expect run_command("preview news 2040-03-01T06:00:00Z") == printed([
      "budget\n  | The budget is in\n  also -> tax\n  see -> storm",
      "front\n  | The Daily\n  lead -> budget",
      "storm\n  | Storm is over\n  | Three hurt",
      "tax\n  | Tax rises\n  | in June",
    ])
  })
}

test "a phrase is replaced now or at a stated time, as a write would be" with scenarios {
  with_empty_store(() => {
    expect submit(corrections) == printed([
      "launch: committed as version 1",
      "toll: committed as version 2",
      "morning: committed as version 3, waiting until 2040-03-01T06:00:00Z",
      "noon: committed as version 4, waiting until 2040-03-01T12:00:00Z",
    ])
    expect run_command("read news") == printed([
      "front\n  | The Daily\n  lead -> storm",
      "storm",
      "  | Three hurt in storm",
      "  | Police said that three people were badly hurt.",
      "  | The bridge is shut.",
      "  home -> front",
    ])
    expect run_command("timeline news vote") == printed([
      "2040-03-01T06:00:00Z waiting morning (version 3, by ann)",
      "  write vote Polls open at noon",
      "  | Turnout was 61% last time.",
      "2040-03-01T12:00:00Z waiting noon (version 4, by cy)",
      "  write vote Polls are open",
      "  | Turnout was 61% in 2036.",
      "  link vote:home front",
    ])

    (vague, typo) = ("replace storm hurt => injured", "replace strom shut => open")
    expect submit("begin fix by bob; {vague}; {typo}; commit")
      == refused(["fix: refused", `  "hurt" occurs 2 times in storm at that time`])
    expect submit("begin fix by bob; {typo}; {vague}; commit")
      == refused(["fix: refused", "  strom isn't published at that time"])
    expect submit("begin fix by bob; replace storm shut => open; write storm All clear; commit")
      == complaint(2, "line 3: this transaction already changes that")
    expect submit(titles) == refused([
      "evening: committed as version 5, waiting until 2040-03-01T18:00:00Z",
      "title: committed as version 6",
      "fix: refused",
      asks("evening", "fix", "front"),
    ])
  })
}

import unicode
import ./samples {
  amend, at_second, drop, edits, link, rearrange, reword, unlink, with_replace, withdraw, write,
}

const whole_language = """
  # A comment
  begin morning by ann at 1970-01-01T01:00:10+01:00
    write   write   write  #1: café
    |
    |   commit
    link front:lead write
    unlink front:old
    withdraw storm
  commit

  begin shuffle by ann
    cancel noon
    move morning to +1h30m
    move night to now
    confirm morning over fix on front:lead
    confirm night over fix in morning on front:lead
    amend  write  write  amend  write  #2
    |  more
    amend night withdraw storm
    amend night link front:lead vote
    amend night unlink front:lead
    amend night drop front:lead
    amend night drop storm
    amend night replace =>  a=>b  c   =>   d => e
  commit

  begin fix by ann at +1h
    replace  replace  a=>b  c   =>   d => e
    replace storm Two => Three
    replace replace d => f
  commit
  """

test "every kind of line" {
  lead = Field { page: "front", slot: "lead" }
  var fix = with_replace(edits("fix", :after(1h), []), "replace", "a=>b  c", "d => e")
  fix = with_replace(fix, "storm", "Two", "Three")
  fix = with_replace(fix, "replace", "d", "f")
  expect parse(whole_language) == [
    edits("morning", at_second(10), [
      write("write", "write  #1: café\n\n  commit"),
      link("front", "lead", "write"),
      unlink("front", "old"),
      withdraw("storm"),
    ]),
    rearrange("shuffle", [
      :cancel("noon"),
      :move("morning", :after(90m)),
      :move("night", :now),
      :confirm(Overwrite { bundle: "morning", correction: "fix", field: lead }),
      :confirm(Overwrite { bundle: "night", correction: "fix", field: lead, host: "morning" }),
      amend("write", write("amend", "write  #2\n more")),
      amend("night", withdraw("storm")),
      amend("night", link("front", "lead", "vote")),
      amend("night", unlink("front", "lead")),
      drop("night", "front", "lead"),
      drop("night", "storm"),
      reword("night", "=>", "a=>b  c", "d => e"),
    ]),
    fix,
  ]
}

// A semicolon stands for a line break.
fn error_in(script: Str) -> (Int, Problem)? {
  _ = parse(script.replace("; ", "\n")) catch e { return (e.line_number, e.problem) }
  none
}

expect error_in("") is none
expect error_in("publish a") == (1, :mistake(:unknown_verb))
expect error_in("write a b") == (1, :mistake(:not_begun))
expect error_in("begin t at +1h") == (1, :usage(:begin))
expect error_in("begin t by ann at 2030-01-31T06:00:00") == (1, :mistake(:bad_time))
expect error_in("begin t by ann at +99999y") == (1, :mistake(:bad_time))
expect error_in("begin t by ann; write a") == (2, :usage(:write))
expect error_in("begin t by ann; write a:b c") == (2, :mistake(:bad_page))
expect error_in("begin t by ann; link a b") == (2, :mistake(:bad_link))
expect error_in("begin t by ann; write a b; withdraw a") == (3, :mistake(:written_twice))
expect error_in("begin t by ann; write a b; withdraw c; | d") == (4, :mistake(:stray_text))
expect error_in("begin t by ann; write a b") == (1, :mistake(:not_committed))
expect error_in("begin t by ann; write a b; begin u by bob") == (1, :mistake(:not_committed))
expect error_in("begin t by ann; write a b; commit at +1h") == (3, :usage(:commit))
expect error_in("begin t by ann; commit") == (2, :mistake(:empty))
expect error_in("begin t by ann at +1h; cancel u; commit") == (3, :mistake(:timed_steps))
expect error_in("begin t by ann at +1h; amend u drop a; commit") == (3, :mistake(:timed_steps))
expect error_in("begin t by ann; amend u write a\u{a0}b c") == (2, :mistake(:odd_space))

test "an amendment has to be whole, and only its write takes more lines" {
  for rest in ["", "u", "u write a", "u drop", "u drop a b", "u cancel v", "u amend v drop a"] {
    expect error_in("begin t by ann; amend {rest}") == (2, :usage(:amend))
  }

  for rest in ["link a:b c", "withdraw a", "drop a", "replace a b => c"] {
    expect error_in("begin t by ann; write a b; amend u {rest}; | c") == (4, :mistake(:stray_text))
  }
}

test "a replace needs a page, and both of its texts" {
  verb = each("replace", "amend u replace")
  for rest in ["", "b", "b=>c", "=> c", "=> b => c", "b =>", "b =>  ", "=>"] {
    expect error_in("begin t by ann; {verb} a {rest}") == (2, :mistake(:bad_replace))
  }

  expect error_in("begin t by ann; {verb} a:b c => d") == (2, :mistake(:bad_page))
  expect error_in("begin t by ann; {verb} a \u{a0} => -; commit") is none
}

expect error_in("begin t by ann; replace") == (2, :usage(:replace))
expect error_in("begin t by ann; write a b; replace c d => e; | f") == (4, :mistake(:stray_text))

test "a replaced page can't be written or withdrawn too, though its links can change" {
  lines: List<Text> = ["replace a b => c", each("write a b", "withdraw a")]
  both = (if each(true, false) { lines } else { lines.reversed() }).join("; ")
  expect error_in("begin t by ann; {both}") == (3, :mistake(:written_twice))
  expect error_in("begin t by ann; link a:b c; replace a b => c; unlink a:d; commit") is none
}

test "a script that's cut short never gives part of a transaction" {
  whole = parse(whole_language)
  for size in 0..whole_language.size {
    found = parse(whole_language.first_bytes(size)) catch _ { continue }
    expect found == whole[..found.size]
  }
}

test "a damaged script doesn't panic" (position: u16, byte: u8) {
  var damaged = copy whole_language.bytes
  damaged[Int(position) % damaged.size] = byte
  _ = error_in(damaged.utf8_lossy())
}

test "a no-break space after a page's name doesn't send a correction to a new page" {
  for line in ["write storm\u{a0}Three hurt", "write storm\u{a0} Three hurt"] {
    expect error_in("begin fix by bob; {line}; commit") == (2, :mistake(:odd_space))
  }
}

expect error_in("begin t by ann; write a 5\u{a0}km; withdraw b\u{a0}c; commit") is none

test "a zero-width space is part of a name, and a bare CR is part of a line" {
  expect parse("begin t by ann\r\nwrite a\u{200b} b\rwrite c d\r\ncommit")
    == [edits("t", :now, [write("a\u{200b}", "b\rwrite c d")])]
}

// The names that would be added to a store, and not those that have to be in it already.
fn new_names(made: Transaction) -> List<Text> {
  var names: List<Text> = [made.name, made.author]
  for field, value in made.writes {
    if value is not none and not made.replacements.has(field) {
      names += [field.page, field.slot else field.page]
    }
  }

  for step in made.steps {
    if step is :amend(Amendment { field, change: :set(some(_)), .. }) {
      names += [field.page, field.slot else field.page]
    }
  }

  names
}

test "whatever kind of space is put anywhere in a script, each new name is one word" {
  for code in 0..0x110000 {
    space = Char.of(u32(code)) else continue
    if not space.is_space() { continue }
    for size in 0..whole_language.size {
      start = whole_language.first_bytes(size)
      found = parse("{start}{space}{whole_language[start.size..]}") catch _ { continue }
      for name in found.flat_map(new_names) { expect unicode.words(name) == [name] }
    }
  }
}

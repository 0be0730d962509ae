// Reads the scripts that README.md describes.
import time
import ./amendment { Amendment, Change }
import ./overwrites { Overwrite }
import ./replacement { Replacement }
import ./site { Field, Writes }
import ./transaction { Step, Transaction, When, unresolved_text }

pub table Mistake | message: Str {
  unknown_verb    | "expected begin, write, |, replace, withdraw, link, unlink, amend, cancel, move, confirm or commit"
  bad_time        | "a time is now, a delay such as +90m, or a date such as 2030-01-31T06:00:00Z"
  bad_page        | "a page's name can't be empty or have a colon"
  bad_link        | "a link is named PAGE:SLOT"
  odd_space       | "a name has an unusual space in it or beside it, such as a no-break space"
  bad_replace     | "a replace needs some text on each side of =>"
  written_twice   | "this transaction already changes that"
  stray_text      | "a line that starts with | has to follow a write"
  not_begun       | "this line has to come between begin and commit"
  not_committed   | "this transaction has no commit"
  empty           | "this transaction does nothing"
  timed_steps     | "only edits can be scheduled, and this transaction has none"
}

pub table Verb | usage: Str {
  begin        | "begin NAME by AUTHOR [at TIME]"
  write        | "write PAGE TEXT"
  replace      | "replace PAGE OLD => NEW"
  withdraw     | "withdraw PAGE"
  link         | "link PAGE:SLOT TARGET"
  unlink       | "unlink PAGE:SLOT"
  amend        | "amend BUNDLE, and then a write, withdraw, link or unlink, replace PAGE OLD => NEW, or drop PAGE[:SLOT]"
  cancel       | "cancel BUNDLE"
  move         | "move BUNDLE to TIME"
  confirm      | "confirm BUNDLE over CORRECTION [in BUNDLE] on PAGE[:SLOT]"
  commit       | "commit"
}

pub type Problem = mistake(Mistake) | usage(Verb)
pub data ScriptError { line_number: Int, problem: Problem }

pub fn ScriptError.message(self) -> Text {
  match @problem {
    :mistake(mistake) => "line {@line_number}: {mistake.message}"
    :usage(verb) => "line {@line_number}: expected {verb.usage}"
  }
}

pub fn parse_when(word: Str) -> When {
  if word == "now" { return :now }
  if word.starts_with("+") {
    return :after(time.parse_duration(word) else fail Mistake.bad_time)
  }

  :at(time.parse(word) else fail Mistake.bad_time)
}

fn parse_page(word: Str) -> Field {
  if word.is_empty() or word.has(':') { fail Mistake.bad_page }
  Field { page: word }
}

fn parse_link(word: Str) -> Field {
  (page, some(slot)) = word.cut(':') else fail Mistake.bad_link
  if slot.is_empty() or slot.has(':') { fail Mistake.bad_link }
  Field { ..parse_page(page), slot }
}

fn parse_field(word: Str) -> Field {
  if word.has(':') { parse_link(word) } else { parse_page(word) }
}

// Words are split at ASCII spaces, so any other kind would end up unseen in a name. This is only
// for new names, so that a store that has such a name can still be rid of it.
fn check_new_name(name: Str) {
  if name.char_list().any(c => c.is_space()) { fail Mistake.odd_space }
}

// Returns what follows the line's first words, with the spaces in front of it.
fn after_words(line: Str, words: [Str]) -> Str {
  var rest = line
  for word in words { rest = rest.trim_start().trim_prefix(word) }
  rest
}

// Reads a write, a withdrawal, a link or an unlink. Anything else fails with the verb's usage.
fn parse_edit(verb: Verb, words: [Str], line: Str) -> (Field, Text?) {
  parsed: (Field, Text?) = match words {
    ["write", page, _, ..] => (parse_page(page), after_words(line, words[..2]).trim_start())
    ["withdraw", page] => (parse_page(page), none)
    ["link", link, target] => (parse_link(link), parse_page(target).page)
    ["unlink", link] => (parse_link(link), none)
    else => fail verb
  }

  if parsed is (field, some(_)) { check_new_name("{field}") }
  parsed
}

// Reads `replace PAGE OLD => NEW`.
fn parse_replace(words: [Str], line: Str) -> (Field, Replacement) {
  page = parse_page(words[1])
  rest = after_words(line, words[..2])
  (phrase, some(new_phrase)) = rest.cut_text(" => ") else fail Mistake.bad_replace
  if phrase.trim().is_empty() or new_phrase.trim().is_empty() { fail Mistake.bad_replace }
  (page, Replacement { phrase: phrase.trim(), new_phrase: new_phrase.trim() })
}

// Reads what follows `amend BUNDLE`.
fn parse_change(words: [Str], line: Str) -> (Field, Change) {
  match words {
    ["replace", _, ..] => {
      (page, asked) = parse_replace(words, line)
      (page, :replace(asked))
    }
    ["drop", name] => (parse_field(name), :drop)
    else => {
      (field, value) = parse_edit(:amend, words, line)
      (field, :set(value))
    }
  }
}

// What a `|` line adds to.
type Continued = write(Field) | last_step

// A transaction whose commit hasn't been read yet.
type Draft {
  first_line: Int,
  name: Text,
  author: Text,
  when: When,
  writes: Writes = Map(),
  steps: List<Step> = [],
  replacements: Map<Field, List<Replacement>> = Map(),
  continued: Continued? = none,
}

fn Draft.begin(words: [Str], first_line: Int) -> Draft {
  for word in words { check_new_name(word) }
  match words {
    [_, name, "by", author] => Draft { first_line, name, author, when: :now }
    [_, name, "by", author, "at", when] => Draft {
      first_line,
      name,
      author,
      when: parse_when(when),
    }
    else => fail Verb.begin
  }
}

fn Draft.add(edit self, verb: Verb, words: [Str], line: Str) {
  @continued = none
  match words {
    ["amend", bundle, _, ..] => {
      (field, change) = parse_change(words[2..], after_words(line, words[..2]))
      @steps.push(:amend(Amendment { bundle, field, change }))
      if words[2] == "write" { @continued = :last_step }
    }
    ["replace", _, ..] => {
      (page, asked) = parse_replace(words, line)
      if @writes.has(page) and not @replacements.has(page) { fail Mistake.written_twice }
      @replacements.get_or_insert(page, []).push(asked)
      @writes[page] = unresolved_text
    }
    ["cancel", bundle] => @steps.push(:cancel(bundle))
    ["move", bundle, "to", when] => @steps.push(:move(bundle, parse_when(when)))
    ["confirm", bundle, "over", correction, "on", name] =>
      @steps.push(:confirm(Overwrite { bundle, correction, field: parse_field(name) }))
    ["confirm", bundle, "over", correction, "in", host, "on", name] =>
      @steps.push(:confirm(Overwrite { bundle, correction, field: parse_field(name), host }))
    else => {
      (field, value) = parse_edit(verb, words, line)
      if @writes.has(field) { fail Mistake.written_twice }
      if verb is :write { @continued = :write(field) }
      @writes[field] = value
    }
  }
}

fn Draft.continue_text(edit self, more: Str) {
  continued = @continued else fail Mistake.stray_text
  match continued {
    :write(field) => {
      edit text = @writes[field] else panic("only a write is continued")
      text += "\n{more}"
    }
    :last_step => {
      :amend(Amendment { change: :set(some(text)), .. }) =
        edit @steps[@steps.size - 1] else panic("only a write is continued")
      text += "\n{more}"
    }
  }
}

fn Draft.finish(take self) -> Transaction {
  Draft { name, author, when, writes, steps, replacements, .. } = take self
  if writes.is_empty() and steps.is_empty() { fail Mistake.empty }
  if writes.is_empty() and when is not :now { fail Mistake.timed_steps }
  Transaction { name, author, when, writes: Frozen.of(writes), steps, replacements }
}

type Parser { transactions: List<Transaction> = [], draft: Draft? = none }

fn Parser.expect_no_draft(self) {
  if @draft is some(draft) {
    fail ScriptError { line_number: draft.first_line, problem: :mistake(:not_committed) }
  }
}

fn Parser.read_line(edit self, line: Str, line_number: Int) {
  if line.is_empty() or line.starts_with("#") { return }
  if line.strip_prefix("|") is some(more) {
    edit draft = @draft else fail Mistake.stray_text
    return draft.continue_text(more.trim_prefix(" "))
  }

  words = line.words().list()
  verb = Verb.from_name(words[0]) else fail Mistake.unknown_verb
  if verb is :begin {
    @expect_no_draft()
    @draft = Draft.begin(words, line_number)
  } else if words is ["commit"] {
    finished = @draft.take() else fail Mistake.not_begun
    @transactions.push(finished.finish())
  } else {
    edit draft = @draft else fail Mistake.not_begun
    draft.add(verb, words, line)
  }
}

pub fn parse(script: Str) -> List<Transaction> {
  var parser = Parser {}
  for index, line in script.lines() {
    line_number = index + 1
    parser.read_line(line.trim(), line_number) catch e {
      fail match e {
        Mistake(mistake) => ScriptError { line_number, problem: :mistake(mistake) }
        Verb(verb) => ScriptError { line_number, problem: :usage(verb) }
        ScriptError(error) => error
      }
    }
  }

  parser.expect_no_draft()
  parser.transactions
}

// The command line.
import cli
import io
import printf
import ./engine { Engine, InvalidHistory }
import ./journal { Journal, OpenError }
import ./preview
import ./report { Lines }
import ./script { Mistake, ScriptError }
import ./site { Site }
import ./store
import ./timeline { Event }
import ./transaction { Transaction }

// Keeps a newsroom's pages, and the bundles of changes that are scheduled for them.
type Command =
  | init(store: cli.File)                              // make an empty store
  | run(store: cli.File, script: cli.FileOrDash?)      // commit a script, or standard input
  | read(store: cli.File, page: Text?)                 // print what readers see now
  | preview(store: cli.File, time: Text, page: Text?)  // print any future or past moment
  | timeline(store: cli.File, page: Text?)             // list the bundles, in order of effect
  | log(store: cli.File)                               // list the transactions, in the order made

Command is cli.Cli

// Every command works from the whole journal and the real time.
claim before Engine.open(events, now) {
  last Clock.now returned reading
    and reading == now
    and last Journal.events returned saved
    and identical(saved, events)
}

const exit_refused: u8 = 1
const exit_bad_input: u8 = 2
const exit_failed: u8 = 3

data NotPublished { page: Text }
data UnreadableScript { cause: io.Error }

fn safe_for_terminal(line: Str) -> Text {
  line.split('\t').map(printf.replace_control_chars).join("\t")
}

// A file or a pipe gets each story exactly as it was written, direction marks included.
fn print(lines: Lines) {
  is_terminal = Terminal.is_terminal(:output)
  var text = ""
  for line in lines {
    if is_terminal { text.add(safe_for_terminal(line)) } else { text.add(line) }
    text.add("\n")
  }

  io.with_stdout(add => add(text))
}

spec fn has_every_reported_commit(events: [Event]) -> Bool {
  every report.outcome(reported, verdict, _) returned _ {
    if verdict is :committed(_) {
      any event in events {
        event is :committed(commit) and commit.transaction.fills_in(reported)
      }
    }
  }
}

// Stops at the first refusal, since the transactions after it may depend on the refused one.
fn commit_each(edit current: Engine, transactions: [Transaction], edit lines: Lines) -> u8 {
  claim has_every_reported_commit(current.unsaved)

  var exit_code: u8 = 0
  for transaction in transactions {
    if exit_code != 0 {
      lines.push("{transaction.name}: not tried")
      continue
    }

    outcome = current.commit(transaction) catch refusal {
      lines += report.refusal(transaction.name, refusal)
      exit_code = exit_refused
      continue
    }

    lines.push(report.outcome(transaction, outcome, current.now))
  }

  exit_code
}

fn run_script(folder: Path, source: Path?) -> u8 {
  // Nothing is printed until every transaction that it calls committed has been saved.
  claim before print(_) {
    any Journal.append(_, saved) returned _ { has_every_reported_commit(saved) }
  }

  text = read_script(source) catch cause { fail UnreadableScript { cause } }
  transactions = script.parse(text)
  var lines = Lines(), exit_code: u8 = 0
  _ = store.change(folder, (edit current) => {
    exit_code = commit_each(edit current, transactions, edit lines)
  })

  print(lines)
  exit_code
}

fn read_script(source: Path?) -> Text {
  if source is some(path) { return io.read_text(path) }
  io.read_stdin().into_text() else fail io.error("standard input", :not_utf8)
}

fn print_pages(pages: Site, only: Text?) {
  name = only else return print(pages.pages().flat_map(report.page))
  print(report.page(pages.page(name) else fail NotPublished { page: name }))
}

fn run(command: Command) -> u8 {
  // A reader is shown the present site, and never a preview.
  claim before print_pages(pages, _) {
    command is :preview(_, _, _)
      or any store.read(_) returned current { identical(pages, current.timeline.present) }
  }

  match command {
    :init(folder) => journal.create(folder.path())
    :run(folder, source) => return run_script(folder.path(), source?.path())
    :read(folder, page) => print_pages(store.read(folder.path()).timeline.present, page)
    :preview(folder, time, page) => {
      when = script.parse_when(time)
      current = store.read(folder.path())
      print_pages(preview.site_at(current, when.moment(current.now)), page)
    }
    :timeline(folder, page) => print(report.bundles(store.read(folder.path()).timeline, page))
    :log(folder) => print(report.log(store.read(folder.path()).timeline))
  }

  0
}

fn complain(exit_code: u8, message: Str) -> u8 {
  io.print_error("embargo: {message}")
  exit_code
}

fn main() -> u8 {
  command = cli.read<Command>("embargo") catch e { return cli.report(e) }
  run(command) catch e {
    match e {
      NotPublished(missing) => complain(exit_refused, "{missing.page} isn't published")
      UnreadableScript(unreadable) => complain(exit_bad_input, "{unreadable.cause}")
      ScriptError(error) => complain(exit_bad_input, error.message())
      Mistake(mistake) => complain(exit_bad_input, mistake.message)
      OpenError(:no_store) => complain(exit_bad_input, "there's no store there; make one with init")
      OpenError(:damaged) => complain(exit_failed, "the store's files are damaged")
      InvalidHistory(_) => complain(exit_failed, "the store's journal breaks its rules")
      io.Error(error) => complain(exit_failed, "{error}")
    }
  }
}

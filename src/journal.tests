import file_details
import system { FakeDisk }
import ./samples { edits, second, write }
import ./transaction { Commit }

with Fs, Disk, FileInfo, FileControl = FakeDisk.new()

fn event(name: Str) -> Event {
  :committed(Commit { made_at: second(1), transaction: edits(name, :now, [write("storm", "Two")]) })
}

fn add(events: [Event], folder: Path = "news") {
  var journal = Journal.open(folder, :writer)
  journal.append(events)
}

fn saved_events() -> List<Event> { Journal.open("news", :reader).events() }

fn create_with_one_event() {
  create("news")
  add([event("a")])
}

test "events read back, and creating the store again keeps them" {
  expect saved_events() fails OpenError.no_store
  create_with_one_event()
  add([:released(second(2)), event("b")])
  create("news")
  expect saved_events() == [event("a"), :released(second(2)), event("b")]
}

test "any events read back, however they're split among appends" (batches: List<List<Event>>) {
  create("news")
  for batch in batches { add(batch) }
  expect saved_events() == batches.join([])
}

test "what a crash left past the head is ignored, and then written over" {
  create_with_one_event()
  io.save("news/journal", io.read("news/journal") + bytes.encode(event("never acknowledged")))
  expect saved_events() == [event("a")]
  add([event("b")])
  expect saved_events() == [event("a"), event("b")]
}

test "a changed or missing byte anywhere in the journal is damage" {
  create_with_one_event()
  whole = io.read("news/journal")
  for index in 0..whole.size {
    var changed = copy whole
    changed[index] ^= 1
    for damaged in [changed, copy whole[..index]] {
      io.save("news/journal", damaged)
      expect saved_events() fails OpenError.damaged
    }
  }
}

test "a store that has lost a file isn't taken for an empty one" {
  create_with_one_event()
  io.remove("news/{each("head", "journal")}")
  create("news") catch OpenError.damaged {}
  expect saved_events() fails OpenError.damaged
}

test "a power cut leaves all of an append or none, and all if it had returned" {
  create_with_one_event()
  if each(false, true) { file_details.make_hard_link("news/journal", "snapshot") }
  Disk.power_loss_after = each(0..22)
  var has_returned = true
  add([event("b"), event("c")]) catch _ { has_returned = false }
  Disk.restart(each(0..10))

  found = saved_events()
  expect found == [event("a"), event("b"), event("c")]
    or (not has_returned and found == [event("a")])
}

test "a writer leaves alone a store that has taken its own store's name" {
  create_with_one_event()
  var writer = Journal.open("news", :writer)
  io.rename("news", "archive")
  create("news")
  add([event("b"), event("c")])

  writer.append([event("d")])
  _ = take writer
  expect saved_events() == [event("b"), event("c")]
  expect Journal.open("archive", :reader).events() == [event("a"), event("d")]
}

test "a writer leaves alone a backup that was copied over its store's files" {
  create_with_one_event()
  (head, journal) = (io.read("news/head"), io.read("news/journal"))
  add([event("b")])
  var writer = Journal.open("news", :writer)
  io.save("news/head", head)
  io.save("news/journal", journal)

  expect writer.append([event("c")]) fails io.Error { reason: :changed, .. }
  _ = take writer
  expect saved_events() == [event("a")]
}

type Action = commit | crash_in_commit | link_snapshot

test "however snapshots are made and used, each folder has just its own events" (
  actions: List<(u8, Action)>,
) {
  create("0")
  add([event("first")], "0")
  var stores: List<List<Event>> = [[event("first")]]
  for number, (choice, action) in actions {
    index = Int(choice) % stores.size
    match action {
      :commit => {
        add([event("{number}")], "./{index}")
        stores[index].push(event("{number}"))
      }
      :crash_in_commit => io.open_to_write("./{index}/journal").add("never acknowledged")
      :link_snapshot => {
        io.make_folders("./{stores.size}")
        for name in io.list_names("./{index}") {
          file_details.make_hard_link("./{index}/{name}", "./{stores.size}/{name}")
        }

        stores.push(stores[index])
      }
    }

    for other, events in stores { expect Journal.open("./{other}", :reader).events() == events }
  }
}

test "with no room for a copy, what a crash left is cut off, unless a snapshot shares it" {
  create("news")
  events = List.filled_by(1000, number => event("{number}"))
  add(events)
  io.open_to_write("news/journal").add("never acknowledged")
  file_details.make_hard_link("news/journal", "snapshot")
  before = io.read("snapshot")
  Fs.free_bytes = before.size / 2

  expect add([event("last")]) fails io.Error { reason: :full, .. }
  expect io.read("snapshot") == before
  io.remove("snapshot")
  add([event("last")])
  expect saved_events() == events + [event("last")]
}

// A store's two files. `journal` holds every event, one after another, and only grows. `head` says
// how many of its bytes are committed, and has their checksum.
//
// New events are synced to the journal first, and then the head is replaced in one step. So bytes
// past the head are just what a crash left, and any fault before it is damage. A log that judged
// its own last record couldn't tell the two apart, and might quietly drop a cancellation.
import bytes
import crc
import io
import json { Json }
import ./timeline { Event }

data Head { size: Size, checksum: u32 }
Head is Json { is_saved = true }

const empty_head = Head { size: 0, checksum: 0 }

spec fn Head.covers(self, committed: [u8]) -> Bool {
  @size == committed.size and @checksum == crc.crc32c_of(0, committed)
}

pub type OpenError = no_store | damaged

// Makes an empty store, unless the folder has a store already.
pub fn create(folder: Path) {
  io.make_folders(folder)
  _lock = io.lock("{folder}/")
  save_head(folder, read_head(folder) else empty_head)
}

fn save_head(folder: Path, head: Head) { io.save("{folder}/head", "{json.encode(head)}\n") }

// Returns none if no store was ever made here.
fn read_head(folder: Path) -> Head? {
  saved = io.read("{folder}/head") catch io.Error { reason: :missing, .. } {
    if io.exists("{folder}/journal") { fail OpenError.damaged }
    return none
  }

  json.decode_saved<Head>(saved) catch _ { fail OpenError.damaged }
}

// Readers share a store with each other, and a writer has it alone.
pub type Access = reader | writer

// It holds the store's lock until it's dropped or unlocked.
pub unique type Journal { folder: Path, head: Head, access: Access, lock: io.Lock? }

pub fn Journal.open(folder: Path, access: Access) -> Journal {
  lock = io.lock("{folder}/", shared: access is :reader) catch io.Error { reason: :missing, .. } {
    fail OpenError.no_store
  }

  head = read_head(folder) else fail OpenError.no_store
  Journal { folder, head, access, lock }
}

// Committed bytes never change, so `events` gives the same answer after this as before it.
pub fn Journal.unlock(edit self) { @lock = none }

pub fn Journal.events(self) -> List<Event> {
  claim never uses files except [files.read]

  // If the disk gives back the bytes that were written, no event is lost, added or changed.
  claim every contents: List<u8> {
    every saved: List<Event> {
      if succeeds
          and @head.covers(contents)
          and spells(contents, saved)
          and every io.File.read_exact(_, at, size) returned got {
            got == contents.slice(at, at + size)
          } {
        are_copies(result, saved)
      }
    }
  }

  if @head == empty_head { return [] }
  file = io.open("{@folder}/journal") catch io.Error { reason: :missing, .. } {
    fail OpenError.damaged
  }

  committed = file.read_exact(0, @head.size) else fail OpenError.damaged
  if crc.crc32c(0, committed) != @head.checksum { fail OpenError.damaged }
  decode(committed)
}

spec fn encoding(events: [Event]) -> [u8] { events.flat_map(event => bytes.written(event)) }

spec fn spells(encoded: [u8], events: [Event]) -> Bool {
  encoded == encoding(events) and every event in events { bytes.fits(event) }
}

spec fn are_copies(found: [Event], saved: [Event]) -> Bool {
  found.size == saved.size and every index, event in found { bytes.is_copy(event, saved[index]) }
}

fn encode(events: [Event]) -> List<u8> {
  claim spells(result, events)

  var encoded = List<u8>()
  for event in events { bytes.encode_to(event, edit encoded) }
  encoded
}

fn decode(committed: [u8]) -> List<Event> {
  claim every saved: List<Event> {
    if spells(committed, saved) { succeeds and are_copies(result, saved) }
  }

  var events = List<Event>(), offset = 0
  while offset < committed.size {
    invariant every saved: List<Event> {
      if spells(committed, saved) {
        events.size <= saved.size
          and 0 <= offset <= committed.size
          and are_copies(events, saved[..events.size])
          and committed[offset..] == encoding(saved[events.size..])
      }
    }

    events.push(bytes.try_decode_at<Event>(committed, edit offset) else fail OpenError.damaged)
  }

  events
}

// Saves all of the events or none. When it returns, they and all those before them are durable.
pub fn Journal.append(edit self, events: [Event]) {
  require @access is :writer and @lock is not none

  // The head is replaced only once all of the events are on the disk, after the committed ones.
  claim before save_head(_, head) {
    io.File.sync returned _ and any io.File.write_at(_, at, added) returned _ {
      spells(added, events)
        and at == old @head.size
        and head.size == at + added.size
        and head.checksum == crc.crc32c_of(old @head.checksum, added)
    }
  }

  claim before io.File.write_at(_, at, _) { at == old @head.size and io.File.sync never called }
  claim before io.File.resize(_, size) { size == old @head.size and io.File.write_at never called }
  claim if succeeds and not events.is_empty() {
    any save_head(folder, head) returned _ { folder == @folder and head == @head }
  }

  if events.is_empty() { return sync(@folder) }
  encoded = encode(events)

  file = io.open_to_write("{@folder}/journal")
  file.resize(@head.size)
  file.write_at(@head.size, encoded)
  file.sync()

  head = Head { size: @head.size + encoded.size, checksum: crc.crc32c(@head.checksum, encoded) }
  save_head(@folder, head)
  @head = head
}

// Makes the current head durable, in case its writer was killed just after putting it in place.
pub fn sync(folder: Path) { io.sync(folder) }

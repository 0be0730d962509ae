// A store's two files. `journal` holds every event, one after another, and only grows. `head` says
// how many of its bytes are committed, and has their checksum.
//
// New events are synced to the journal first, and then the head is replaced in one step. So bytes
// past the head are just what a crash left, and any fault before it is damage. A log that judged
// its own last record couldn't tell the two apart, and might quietly drop a cancellation.
import bytes
import crc
import io
import json { Json }
import ./timeline { Event }

data Head { size: Size, checksum: u32 }
Head is Json { is_saved = true }

const empty_head = Head { size: 0, checksum: 0 }

pub type OpenError = no_store | damaged

// Makes an empty store, unless the folder has a store already.
pub fn create(folder: Path) {
  io.make_folders(folder)
  _lock = io.lock("{folder}/")
  save_head(folder, read_head(folder) else empty_head)
}

fn save_head(folder: Path, head: Head) { io.save("{folder}/head", "{json.encode(head)}\n") }

// Returns none if no store was ever made here.
fn read_head(folder: Path) -> Head? {
  saved = io.read("{folder}/head") catch io.Error { reason: :missing, .. } {
    if io.exists("{folder}/journal") { fail OpenError.damaged }
    return none
  }

  json.decode_saved<Head>(saved) catch _ { fail OpenError.damaged }
}

// Readers share a store with each other, and a writer has it alone.
pub type Access = reader | writer

// It holds the store's lock until it's dropped or unlocked.
pub unique type Journal { folder: Path, head: Head, access: Access, lock: io.Lock? }

pub fn Journal.open(folder: Path, access: Access) -> Journal {
  lock = io.lock("{folder}/", shared: access is :reader) catch io.Error { reason: :missing, .. } {
    fail OpenError.no_store
  }

  head = read_head(folder) else fail OpenError.no_store
  Journal { folder, head, access, lock }
}

// Committed bytes never change, so `events` gives the same answer after this as before it.
pub fn Journal.unlock(edit self) { @lock = none }

pub fn Journal.events(self) -> List<Event> {
  if @head == empty_head { return [] }
  file = io.open("{@folder}/journal") catch io.Error { reason: :missing, .. } {
    fail OpenError.damaged
  }

  committed = file.read_exact(0, @head.size) else fail OpenError.damaged
  if crc.crc32c(0, committed) != @head.checksum { fail OpenError.damaged }

  var events = List<Event>(), offset = 0
  while offset < committed.size {
    events.push(bytes.try_decode_at<Event>(committed, edit offset) else fail OpenError.damaged)
  }

  events
}

// Saves all of the events or none. When it returns, they and all those before them are durable.
pub fn Journal.append(edit self, events: [Event]) {
  require @access is :writer and @lock is not none

  if events.is_empty() { return sync(@folder) }
  var encoded = List<u8>()
  for event in events { bytes.encode_to(event, edit encoded) }

  file = io.open_to_write("{@folder}/journal")
  file.resize(@head.size)
  file.write_at(@head.size, encoded)
  file.sync()

  head = Head { size: @head.size + encoded.size, checksum: crc.crc32c(@head.checksum, encoded) }
  save_head(@folder, head)
  @head = head
}

// Makes the current head durable, in case its writer was killed just after putting it in place.
pub fn sync(folder: Path) { io.sync(folder) }

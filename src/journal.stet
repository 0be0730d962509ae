// A store's two files. `journal` holds every event, one after another, and only grows. `head` says
// how many of its bytes are committed, and has their checksum.
//
// New events are synced to the journal first, and then the head is replaced in one step. So bytes
// past the head are just what a crash left, and any fault before it is damage. A log that judged
// its own last record couldn't tell the two apart, and might quietly drop a cancellation.
import bytes
import crc
import file_details
import io
import json { Json }
import ./timeline { Event }

data Head { size: Size, checksum: u32 }
Head is Json { is_saved = true }

const empty_head = Head { size: 0, checksum: 0 }

spec fn Head.covers(self, committed: [u8]) -> Bool {
  @size == committed.size and @checksum == crc.crc32c_of(0, committed)
}

pub type OpenError = no_store | damaged

// Makes an empty store, unless the folder has a store already.
pub fn create(path: Path) {
  io.make_folders(path)
  folder = io.Folder.open_to_edit(path)
  _lock = folder.lock()
  save_head(folder, read_head(folder) else empty_head)
}

fn save_head(folder: io.Folder, head: Head) { folder.save("head", "{json.encode(head)}\n") }

// Returns none if no store was ever made here.
fn read_head(folder: io.Folder) -> Head? {
  saved = folder.read("head") catch io.Error { reason: :missing, .. } {
    if folder.exists("journal") { fail OpenError.damaged }
    return none
  }

  json.decode_saved<Head>(saved) catch _ { fail OpenError.damaged }
}

// Readers share a store with each other, and a writer has it alone.
pub type Access = reader | writer

fn open_folder(path: Path, access: Access) -> io.Folder {
  if access is :reader { io.Folder.open_to_read(path) } else { io.Folder.open_to_edit(path) }
}

// It holds the store's lock until it's dropped or unlocked. It keeps the folder open, and not its
// path, since another store may be moved there.
pub unique type Journal { folder: io.Folder, head: Head, access: Access, lock: io.Lock? }

pub fn Journal.open(path: Path, access: Access) -> Journal {
  folder = open_folder(path, access) catch io.Error { reason: :missing, .. } {
    fail OpenError.no_store
  }

  lock = folder.lock(shared: access is :reader)
  head = read_head(folder) else fail OpenError.no_store
  Journal { folder, head, access, lock }
}

// Committed bytes never change, so `events` gives the same answer after this as before it.
pub fn Journal.unlock(edit self) { @lock = none }

pub fn Journal.events(self) -> List<Event> {
  claim never uses files except [files.read]

  // If the disk gives back the bytes that were written, no event is lost, added or changed.
  claim every contents: List<u8> {
    every saved: List<Event> {
      if succeeds
          and @head.covers(contents)
          and spells(contents, saved)
          and every io.File.read_exact(_, at, size) returned got {
            got == contents.slice(at, at + size)
          } {
        are_copies(result, saved)
      }
    }
  }

  decode(@committed_bytes())
}

fn Journal.committed_bytes(self) -> List<u8> {
  if @head == empty_head { return [] }
  file = @folder.open("journal") catch io.Error { reason: :missing, .. } { fail OpenError.damaged }

  committed = file.read_exact(0, @head.size) else fail OpenError.damaged
  if crc.crc32c(0, committed) != @head.checksum { fail OpenError.damaged }
  committed
}

spec fn encoding(events: [Event]) -> [u8] { events.flat_map(event => bytes.written(event)) }

spec fn spells(encoded: [u8], events: [Event]) -> Bool {
  encoded == encoding(events) and every event in events { bytes.fits(event) }
}

spec fn are_copies(found: [Event], saved: [Event]) -> Bool {
  found.size == saved.size and every index, event in found { bytes.is_copy(event, saved[index]) }
}

fn encode(events: [Event]) -> List<u8> {
  claim spells(result, events)

  var encoded = List<u8>()
  for event in events { bytes.encode_to(event, edit encoded) }
  encoded
}

fn decode(committed: [u8]) -> List<Event> {
  claim every saved: List<Event> {
    if spells(committed, saved) { succeeds and are_copies(result, saved) }
  }

  var events = List<Event>(), offset = 0
  while offset < committed.size {
    invariant every saved: List<Event> {
      if spells(committed, saved) {
        events.size <= saved.size
          and 0 <= offset <= committed.size
          and are_copies(events, saved[..events.size])
          and committed[offset..] == encoding(saved[events.size..])
      }
    }

    events.push(bytes.try_decode_at<Event>(committed, edit offset) else fail OpenError.damaged)
  }

  events
}

// Saves all of the events or none. When it returns, they and all those before them are durable.
pub fn Journal.append(edit self, events: [Event]) {
  require @access is :writer and @lock is not none

  // The head is replaced only once all of the events are on the disk, after the committed ones.
  claim before save_head(_, head) {
    io.File.sync returned _ and any io.File.write_at(_, at, added) returned _ {
      spells(added, events)
        and at == old @head.size
        and head.size == at + added.size
        and head.checksum == crc.crc32c_of(old @head.checksum, added)
    }
  }

  claim before io.File.write_at(_, at, _) { at == old @head.size and io.File.sync never called }
  claim before io.File.resize(_, size) { size == old @head.size and io.File.write_at never called }
  claim if succeeds and not events.is_empty() {
    any save_head(folder, head) returned _ { identical(folder, @folder) and head == @head }
  }

  claim if succeeds and events.is_empty() { Journal.sync returned _ }

  if events.is_empty() { return @sync() }
  encoded = encode(events)

  // A backup that's copied over the files doesn't wait for the lock.
  if read_head(@folder) != @head { fail @folder.error("head", :changed) }

  file = @open_own_file()
  file.write_at(@head.size, encoded)
  file.sync()

  head = Head { size: @head.size + encoded.size, checksum: crc.crc32c(@head.checksum, encoded) }
  save_head(@folder, head)
  @head = head
}

// Returns the journal as a file that no other folder has, and that ends at the head. A snapshot
// made of hard links shares the file but not the lock, so whichever folder writes first takes a
// copy.
//
// Bytes past the head are left behind in the same way. They may be the commits of a folder that has
// only just taken its copy, which a reader or a power cut could still need.
fn Journal.open_own_file(self) -> io.File {
  file = @folder.open_to_write("journal")
  found = file_details.metadata_of(file)
  if found.links == 1 and found.size == @head.size { return file }

  @folder.save("journal", @committed_bytes()) catch io.Error(error) {
    if error.reason is not :full or found.links != 1 { fail error }

    // Recovering from a full disk mustn't take room for a second journal.
    file.resize(@head.size)
  }

  @folder.open_to_write("journal")
}

// Makes the current head durable, in case its writer was killed just after putting it in place.
pub fn Journal.sync(self) {
  claim if succeeds { io.Folder.sync returned _ }

  @folder.sync()
}

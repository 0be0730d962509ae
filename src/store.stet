// Joins the engine to the clock and the files. The clock is always read under the store's lock, so
// no reader can see a bundle while a cancellation that came in time is still being saved.
import io
import ./engine { Engine }
import ./journal { Journal }

// Catches up, lets `action` commit, and saves all of that in one step.
pub fn change(folder: Path, action: fn(edit Engine)) -> Engine {
  claim before Clock.now() {
    Journal.open(_, :writer) returned _ and Journal.unlock never called
  }

  claim if succeeds {
    any Journal.append(_, saved) returned _ { identical(saved, result.unsaved) }
  }

  var files = Journal.open(folder, :writer)
  var current = Engine.open(files.events(), Clock.now())
  action(edit current)
  files.append(current.unsaved)
  current
}

// Returns the store as of now, having recorded any release before a reader can see it. What's due
// follows from the journal and the clock alone, so a disk that can't be written delays nothing.
pub fn read(folder: Path) -> Engine {
  claim before Clock.now() {
    Journal.open returned _ and Journal.open.calls.size > Journal.unlock.calls.size
  }

  // Unless it warns, it makes what it shows durable, even if another command recorded that.
  claim if succeeds {
    Journal.sync returned _ or Journal.append returned _ or Log.line called
  }

  var files = Journal.open(folder, :reader)
  now = Clock.now()
  files.unlock()

  current = Engine.open(files.events(), now)
  {
    if not current.unsaved.is_empty() {
      return change(folder, (edit _) => {})
    }

    files.sync()
  } catch io.Error(e) {
    Log.line("embargo: warning: couldn't record what has been released: {e}")
  }

  current
}

// Everything that a store knows, and how to rebuild it from the events that were saved. Nothing
// here checks links or corrections. That's the engine's job.
import bytes { Bytes }
import ./forecast { Overwrite }
import ./schedule { Schedule }
import ./site { Bundle, Site }
import ./transaction { Commit }

// `released` records that the clock reached a moment, so that a bundle which readers may have seen
// stays released even if the clock is set back.
pub type Event = committed(Commit) | released(through: Moment)
pub Event is Bytes { is_saved = true }

pub data Timeline {
  released: List<Bundle> = [],  // These are in the order in which they took effect.
  present: Site = Site.new(),   // This is the outcome of those.
  waiting: Schedule = Schedule.new(),
  confirmed: Set<Overwrite> = Set(),
  commits: Map<Text, Commit> = Map(),  // These are keyed by name, in order of version.
}

pub fn Timeline.next_version(self) -> Int { @commits.size + 1 }

pub fn Timeline.release_due(edit self, now: Moment) {
  due = @waiting.take_due(now)
  @present.apply_all(due)
  @released += due
}

// Remembers a commit that has been applied to `waiting`, and releases what it made due.
pub fn Timeline.record(edit self, commit: Commit) {
  @confirmed.extend(commit.transaction.confirmations())
  @commits[commit.transaction.name] = commit
  @release_due(commit.made_at)
}

pub fn Timeline.replay(events: [Event]) -> Timeline {
  var timeline = Timeline {}
  for event in events {
    match event {
      :released(through) => timeline.release_due(through)
      :committed(commit) => {
        timeline.waiting.apply(commit, timeline.next_version())
        timeline.record(commit)
      }
    }
  }

  timeline
}

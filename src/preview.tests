import ./newsrooms { newsroom }
import ./samples { at_second, edits, link, second, write }

test "a preview reads the past or the future, and releases nothing" {
  var room = newsroom()
  expect site_at(room.open(), second(10)).page("storm")?.text == "Over"
  expect room.read_at(0, "storm") == "Two"
  room.clock = 20
  expect site_at(room.open(), second(9)).page("storm")?.text == "Two"
  expect site_at(room.open(), second(-1)).pages().is_empty()
}

test "a preview of the past has all the bundles of its moment, however long the history" {
  var engine = Engine.open([], second(0))
  for at in 1..=100 {
    _ = engine.commit(edits("front-{at}", at_second(at), [write("front", "{at}")]))
    _ = engine.commit(edits("story-{at}", at_second(at), [write("story-{at}", "News")]))
  }

  later = Engine.open(engine.unsaved, second(200))
  for at in 1..=100 {
    for moment in [second(at), second(at + 1) - 1us] {
      past = site_at(later, moment)
      expect past.page("front")?.text == "{at}" and past.pages().size == at + 1
    }
  }
}

test "after the clock is set back, a preview of the past keeps the stories that it links to" {
  var room = newsroom()
  expect room.read_at(10, "vote") == "Yes"
  room.clock = 5
  room.commit(edits("more", :now, [link("storm", "next", "vote")]))
  seen = room.open().timeline.present.pages()
  room.clock = 20
  expect site_at(room.open(), second(5)).pages() == seen
  expect site_at(room.open(), second(4)).page("vote") is none
}

// The album.
import test_tabs { BrowserTab, css, wait }
import ./helpers/acting { album_tab, drag, tap }
import ./helpers/drawing { has_shape, marked, middle, number_in, paving }
import ./helpers/opening { open_album }
import ./rules/spot { Spot }

with test_tabs

fn collect(tab: BrowserTab, name: Str) {
  tab.click("Find a {name}")
  tap(tab, middle)
}

fn found(tab: BrowserTab) -> List<Text> { tab.texts(css(".found")) }

test "a tap collects the corner that's drawn there, and only once" {
  set_time_limit(120s)
  tab = open_album()
  stones = paving(tab, ".paving")
  corner = stones
      .flat_map(shape => shape.filter(spot => spot.distance_to(middle) < 200.0))
      .first_where(spot => stones.count(shape => has_shape([shape], [spot])) == 7)
    else panic("seven stones meet somewhere")
  tap(tab, corner + Spot { x: 5.0, y: -4.0 })
  expect tab.texts(css("#sighting")) == ["New: Burst! 3 thick and 4 thin meet here."]
  lit = marked(tab, ".sighted")
  expect lit.size == 7 and lit.all(shape => has_shape([shape], [corner]))
  tap(tab, corner)
  expect tab.has_text(css("#sighting"), "You have the Burst.")
  expect found(tab) == ["Burst"] and tab.texts(css("#tally")) == ["1/13"]
}

test "hints lead to every motif, and the album is complete only after the last" {
  set_time_limit(120s)
  tab = open_album()
  names = [
    "Box", "Lily", "Boat", "Crown", "Burst", "Maple", "Bud", "Daisy", "Rose", "Dahlia", "Sunflower",
    "Sun",
  ]
  for index, size in [3, 5, 3, 4, 7, 6, 10, 30, 70, 250, 690, 1900] {
    expect not tab.is_visible("Your album is complete.")
    collect(tab, names[index])
    expect marked(tab, ".sighted").size == size
  }

  expect tab.texts(css("#tally")) == ["13/13"] and tab.is_visible("Your album is complete.")
}

test "a hint collects nothing by itself, and its ring still works from higher up" {
  set_time_limit(120s)
  tab = open_album()
  tab.click("Find a Rose")
  expect found(tab).is_empty()
  tab.type("Height", "3")
  tap(tab, middle + Spot { x: 18.0 })
  expect tab.texts(css("#sighting"))
    == ["New: Star and Rose! These 70 stones look the same after a fifth of a turn."]
}

test "the album outlasts a reload, and leads back to each find on its own level" {
  set_time_limit(120s)
  tab = open_album()
  tab.type("Height", "3")
  drag(tab, [(20.0, 20.0), (780.0, 500.0)])
  collect(tab, "Maple")
  before = paving(tab, ".level-3")
  tab.reload()
  tab.click(album_tab())
  tab.click("Revisit your Maple")
  expect tab.is_visible("Level 3") and paving(tab, ".level-3") == before
}

test "the album leads back to a find that's nearly a trillion paces out" {
  set_time_limit(120s)
  tab = open_album("/?at=A399000000000,B-250000000000")
  collect(tab, "Daisy")
  before = paving(tab, ".paving")
  tab.visit("/")
  tab.click(album_tab())
  expect paving(tab, ".paving") != before
  tab.click("Revisit your Daisy")
  expect paving(tab, ".paving") == before and marked(tab, ".sighted").size == 30
}

test "a hint at the plaza's edge leads to a rosette that can be tapped" {
  set_time_limit(120s)
  tab = open_album("/?at=A399999999999,B123606797750")
  drag(tab, [(20.0, 20.0), (780.0, 500.0)])
  tab.click("Find a Sun")
  expect number_in(tab, ".ring", "cy").is_near(300.0, 0.01)
  tap(tab, middle)
  expect found(tab) == ["Star", "Sun"]
}

// Visitors' browsers hold entries in this form.
const saved_rose =
  `{"motif":{"rosette":"rose"},"level":0,"x":-3.8354103242994886,"y":2.7865887129544116}`

test "an album that was saved on an earlier visit still opens" {
  set_time_limit(120s)
  tab = open_album()
  tab.store(:local, "album", `{"entries":[` + saved_rose + "]}")
  tab.reload()
  tab.click(album_tab())
  tab.click("Revisit your Rose")
  expect found(tab) == ["Rose"] and marked(tab, ".sighted").size == 70
}

test "two tabs fill one album" {
  set_time_limit(120s)
  (one, other) = (open_album(), open_album())
  one.click("Find a Boat")
  collect(other, "Crown")
  tap(one, middle)
  wait(100ms)
  expect found(one) == ["Boat", "Crown"] and found(other) == ["Boat", "Crown"]
}

test "an album that can't be read, or has a kind twice, starts afresh" {
  set_time_limit(120s)
  tab = open_album()
  tab.store(:local, "album", each("[oops", `{"entries":[` + "{saved_rose},{saved_rose}]}"))
  tab.reload()
  tab.click(album_tab())
  collect(tab, "Box")
  expect found(tab) == ["Box"]
}

const starts_afresh = "Your saved album couldn’t be read, so it starts afresh."

fn reopen(tab: BrowserTab) {
  tab.reload()
  tab.click(album_tab())
}

test "the page says that an album couldn't be read until the next find, and puts its text aside" {
  set_time_limit(120s)
  tab = open_album()
  tab.store(:local, "album", "[oops")
  reopen(tab)
  expect tab.texts(css("#tally")) == ["0/13"] and tab.is_visible(starts_afresh)
  collect(tab, "Box")
  expect not tab.is_visible(starts_afresh)
  reopen(tab)
  expect found(tab) == ["Box"] and not tab.is_visible(starts_afresh)
  expect tab.stored(:local, "album.unread") == "[oops"
}

fn album_of(entries: Str) -> Text { `{"entries":[` + entries + "]}" }

test "the message shows just when something was saved that can't be opened, until a find" {
  set_time_limit(120s)
  tab = open_album()
  expect not tab.is_visible(starts_afresh)
  rose = album_of(saved_rose)
  damaged = [
    "",
    "null",
    "7",
    rose.first_bytes(40),
    album_of("{saved_rose},{saved_rose}"),
    rose.replace(`"rose"`, `"tulip"`),
    rose.replace(`"level":0`, `"level":25`),
    rose.replace("-3.8354103242994886", "1e13"),
  ].map(text => copy text)
  for text in [rose, album_of("")].list() + damaged.list() {
    tab.store(:local, "album", text)
    reopen(tab)
    expect tab.is_visible(starts_afresh) == damaged.has(text)
    expect found(tab).size == if text == rose { 1 } else { 0 }
  }

  // A hint and a reload aren't finds. One that can't be saved is.
  tab.click("Find a Box")
  expect tab.is_visible(starts_afresh)
  reopen(tab)
  expect tab.is_visible(starts_afresh)
  tab.set_storage_full(true)
  collect(tab, "Box")
  expect found(tab) == ["Box"] and not tab.is_visible(starts_afresh)
}

import json
import test_tabs { BrowserTab, becomes_true, css, wait }
import ./helpers { canvas, color_of, open_figure, open_figure_with }
import ./picture/viewing { Screen }
import ./rules/almanac { Almanac }
import ./rules/geometry { Point }
import ./rules/years

with test_tabs

const how_to_earn =
  "No crossings are recorded. Lead either lover, and theirs will be entered when they meet."

fn listed(tab: BrowserTab) -> List<Text> { tab.texts(css(".almanac li > p")) }
fn receipt(tab: BrowserTab) -> Text { tab.texts(css(".receipt p")).join(" ") }

fn open_with(saved: Str) -> BrowserTab {
  open_figure_with(tab => tab.store(:local, "almanac", saved))
}

// The entries are the spiral and the crossing after it, by turns.
fn almanac_of(count: Int) -> Text {
  records = [Record(years.spiral()), Record(years.after_spiral())]
  var almanac = Almanac()
  for n in 0..count { expect almanac.enter(records[n % 2]) }
  json.encode(almanac)
}

fn lead(tab: BrowserTab) {
  for key in ["w", "up", "w"] { tab.press(key) }
}

fn await_festival(tab: BrowserTab, time: Duration) {
  expect becomes_true(time, () => tab.is_visible("Part them for another year"))
}

// In a fresh figure, they then go straight across, which takes 30 steps.
fn lead_and_meet(tab: BrowserTab) {
  lead(tab)
  tab.click("Let them meet")
  await_festival(tab, 25s)
}

fn part(tab: BrowserTab) {
  tab.click("Part them for another year")
  wait(3s)
}

test "a crossing that nobody led isn't entered, and the empty almanac says how to earn an entry" {
  set_time_limit(120s)
  tab = open_figure()
  await_festival(tab, 35s)
  expect tab.is_visible(how_to_earn) and tab.is_visible("0 of 12 entered")
  expect receipt(tab) == "" and tab.stored(:local, "almanac") is none
}

test "led crossings are entered newest first, with their own steps, and outlast a reload" {
  set_time_limit(120s)
  tab = open_figure()
  lead_and_meet(tab)
  expect listed(tab) == ["Year 1: 30 steps"] and not tab.is_visible(how_to_earn)
  expect receipt(tab) == "Entered in the almanac as Year 1."
  part(tab)
  expect receipt(tab) == ""
  lead_and_meet(tab)
  total = tab.texts(css(".correction"))[0].cut_text("times in ").1?.cut(' ').0.to_int() else 0
  entries = ["Year 2: {total - 30} steps", "Year 1: 30 steps"]
  expect total > 30 and listed(tab) == entries

  saved = tab.stored(:local, "almanac")
  tab.reload()
  expect listed(tab) == entries and tab.stored(:local, "almanac") == saved
  expect tab.count(css(".correction")) == 0 and tab.is_visible("0 of 7 answered")
}

test "an entry is saved in hundredths of a pace, with her route and then his" {
  set_time_limit(120s)
  tab = open_figure()
  lead_and_meet(tab)
  saved = tab.stored(:local, "almanac") else panic("nothing is saved")
  expect saved.starts_with(
    `{"entries":[{"year":1,"record":{"steps":30,"routes":[[[-1550,0,0],[-1450,0,0],`
  )
  expect saved.ends_with(`"met_at":[0,0,0]}}],"last_year":1}`)
  record = stored_almanac(tab).entries[0].record
  expect Lover.all.all(lover => record.route(lover).size == 15)
}

test "each plate draws both of its own routes, inside its frame" {
  tab = open_with(almanac_of(2))
  expect listed(tab) == ["Year 2: 75 steps", "Year 1: 124 steps"]
  for lover in Lover.all {
    points = tab.attribute(css("li:last-child .route-{lover.name}"), "points") else ""
    spots =
      points.split(' ').list().map(pair => pair.split(',').list().map(n => n.to_float() else -1.0))
    expect spots.size == 62 and spots.all(at => 0.0 < at[0] < 120.0 and 0.0 < at[1] < 98.0)

    // She sets out from the left, and he from the right.
    expect if lover == :weaver { spots[0][0] < 20.0 } else { spots[0][0] > 100.0 }
    expect tab.attribute(css("li:first-child .route-{lover.name}"), "points") != points
  }
}

test "twelve of the longest entries outlast a reload" {
  set_time_limit(4m)
  record = Record(years.longest())
  var almanac = Almanac()
  for _ in 0..12 { expect almanac.enter(record) }
  tab = open_with(json.encode(almanac))
  tab.reload()
  expect listed(tab) == List.filled_by(12, n => "Year {12 - n}: 3,225 steps")
}

test "two tabs share one almanac, and neither figure is disturbed by the other's entry" {
  set_time_limit(120s)
  (first, second) = (open_figure(), open_figure())
  second.click("Pause")
  lead_and_meet(first)
  expect listed(second) == ["Year 1: 30 steps"] and receipt(second) == ""
  expect second.is_visible("Play") and second.count(css(".correction")) == 0
  lead_and_meet(second)
  for tab in [first, second] {
    expect listed(tab) == ["Year 2: 30 steps", "Year 1: 30 steps"]
  }

  expect first.is_visible("Part them for another year")
  expect receipt(first) == "Entered in the almanac as Year 1."
}

test "tabs whose lovers meet in the same frame get a year each" {
  set_time_limit(120s)
  tabs = [open_figure(), open_figure(), open_figure()]
  for tab in tabs {
    tab.reload()
    lead(tab)
    tab.click("Let them meet")
  }

  wait(12s)
  expect tabs.map(receipt).sorted() == [1, 2, 3].map(n => "Entered in the almanac as Year {n}.")
  expect tabs.all(tab => listed(tab).size == 3)
}

test "an entry that the browser won't save isn't listed, and takes no year from another tab" {
  set_time_limit(120s)
  tab = open_with(almanac_of(1))
  tab.set_storage_full(true)
  lead_and_meet(tab)
  expect receipt(tab).starts_with("This crossing's entry couldn't be saved.")
  expect listed(tab) == ["Year 1: 124 steps"]

  part(tab)
  tab.set_storage_full(false)
  tab.store(:local, "almanac", almanac_of(2))
  lead_and_meet(tab)
  expect receipt(tab) == "Entered in the almanac as Year 3."
    and listed(tab)[1] == "Year 2: 75 steps"
}

test "with nonsense saved, the page says so, the lovers set out, and the nonsense is kept aside" {
  set_time_limit(120s)
  nonsense = each("magpies!", "", "\{}", `{"entries":[{"year":1}],"last_year":1}`)
  tab = open_with(nonsense)
  expect tab.has_text(css(".almanac .notice"), "couldn't be read")
  lead_and_meet(tab)
  expect listed(tab) == ["Year 1: 30 steps"] and tab.count(css(".notice")) == 0
  expect tab.stored(:local, "almanac.unread") == nonsense
}

fn press_on(tab: BrowserTab, year: Int, button: Str) {
  tab.press_in(css("[aria-labelledby=year-{year}] button", text: button), "enter")
}

fn remove(tab: BrowserTab, year: Int) {
  press_on(tab, year, "Remove")
  tab.click("Remove it")
}

test "a full almanac enters a crossing once an entry is removed, and no number is used twice" {
  set_time_limit(120s)
  twelve = almanac_of(12)
  tab = open_with(twelve)
  before = listed(tab)
  lead_and_meet(tab)
  expect receipt(tab).starts_with("The almanac is full, so this crossing wasn't entered.")
  press_on(tab, 12, "Remove")
  expect tab.is_visible("Remove Year 12?")
  if each(false, true) { tab.click("Keep it") } else { tab.press("escape") }
  wait(1s)
  expect listed(tab) == before and tab.stored(:local, "almanac") == twelve

  remove(tab, 12)
  expect listed(tab) == ["Year 13: 30 steps"] + before[1..]
  expect receipt(tab) == "Entered in the almanac as Year 13."
  for year in [13] + List.filled_by(11, n => n + 1) { remove(tab, year) }
  wait(1s)
  expect tab.is_visible(how_to_earn) and receipt(tab) == ""
  tab.reload()
  lead_and_meet(tab)
  expect listed(tab) == ["Year 14: 30 steps"]
}

test "room that's made in another tab is used, but not once the festival is over" {
  set_time_limit(120s)
  (tab, other) = (open_with(almanac_of(12)), open_figure())
  other.click("Pause")
  lead_and_meet(tab)
  has_parted = each(false, true)
  if has_parted { tab.click("Part them for another year") }
  remove(other, 3)
  wait(1s)
  expect listed(tab) == listed(other) and not listed(tab).has("Year 3: 124 steps")
  expect listed(tab)[0] == if has_parted { "Year 12: 75 steps" } else { "Year 13: 30 steps" }
}

test "a removal that the browser won't save is refused, and one that it will makes room" {
  set_time_limit(120s)
  tab = open_with(almanac_of(2))
  tab.set_storage_full(true)
  lead_and_meet(tab)
  remove(tab, 1)
  expect tab.is_visible("The browser wouldn't save that, so this entry stays.")
  expect listed(tab) == ["Year 2: 75 steps", "Year 1: 124 steps"]
  tab.set_storage_full(false)
  remove(tab, 1)
  expect listed(tab) == ["Year 3: 30 steps", "Year 2: 75 steps"]
}

test "a crossing that the browser wouldn't save is entered when another tab makes room in time" {
  set_time_limit(120s)
  tab = open_figure()
  lead_and_meet(tab)
  tab.set_storage_full(true)
  tab.reload()
  lead_and_meet(tab)
  expect receipt(tab).starts_with("This crossing's entry couldn't be saved.")
  has_parted = each(false, true)
  if has_parted { tab.click("Part them for another year") }

  other = open_figure()
  tab.set_storage_full(false)
  remove(other, 1)
  wait(2s)
  entries: List<Text> = if has_parted { [] } else { ["Year 2: 30 steps"] }
  expect listed(tab) == entries and listed(other) == entries
  expect receipt(tab) == if has_parted { "" } else { "Entered in the almanac as Year 2." }
  wait(10s)
  tab.reload()
  expect listed(tab) == entries and listed(other) == entries
}

type Obstacle = twelve_entries | full_storage | both

type Errand = remove_here | remove_elsewhere | remove_too_little | clear_other_data | part

// Each removal takes the oldest entry. It frees the storage, unless it's too little.
test "a waiting crossing is entered once, as soon as there's room, however and wherever that's made" {
  set_time_limit(5m)
  (obstacle, first, is_hidden) = (each(Obstacle.all), each(Errand.all), each(false, true))
  saved = almanac_of(if obstacle == :full_storage { 5 } else { 12 })
  (tab, other) = (open_with(saved), open_figure())
  other.click("Pause")
  tab.store(:local, "other data", "magpies")
  var is_full = obstacle != :twelve_entries, is_waiting = true
  tab.set_storage_full(is_full)
  lead_and_meet(tab)

  var kept = json.decode<Almanac>(saved), added = List<Text>()
  new_entry = "Year {kept.last_year + 1}: 30 steps"
  for errand in [first, :remove_elsewhere, :remove_here] {
    oldest = kept.entries[kept.entries.size - 1].year
    if errand is :remove_here | :remove_elsewhere | :clear_other_data { is_full = false }
    if errand is :remove_here | :remove_elsewhere | :remove_too_little { kept.remove(oldest) }
    if is_hidden and errand is not :remove_here | :part { tab.hide() } else { tab.show() }
    tab.set_storage_full(is_full)
    match errand {
      :remove_here => remove(tab, oldest)
      :remove_elsewhere => remove(other, oldest)
      :remove_too_little => {
        var almanac = stored_almanac(tab)
        almanac.remove(oldest)
        tab.store(:local, "almanac", json.encode(almanac))
      }
      :clear_other_data => tab.store(:local, "other data", none)
      :part => {
        tab.click("Part them for another year")
        is_waiting = false
      }
    }

    if is_waiting and not is_full and kept.has_room() {
      added.push(new_entry)
      is_waiting = false
    }

    wait(2s)
    entries = added + kept.entries.map(entry => "Year {entry.year}: {entry.record.steps} steps")
    expect listed(tab) == entries and listed(other) == entries
    expect stored_almanac(tab).entries[added.size..] == kept.entries
    expect tab.count(css(".receipt .notice")) == if is_waiting { 1 } else { 0 }
  }
}

test "tabs that are both waiting take the room by turns, and one that's still refused says so" {
  set_time_limit(120s)
  tabs = [open_with(almanac_of(12)), open_figure()]
  other = open_figure()
  other.click("Pause")
  other.set_storage_full(true)
  for tab in tabs { lead(tab) }
  for tab in tabs { tab.click("Let them meet") }
  for tab in tabs { await_festival(tab, 25s) }
  for tab in tabs { tab.hide() }

  other.set_storage_full(false)
  for (year, notices) in [(1, 1), (2, 0), (3, 0)] {
    remove(other, year)
    wait(2s)
    expect tabs.sum(tab => tab.count(css(".receipt .notice"))) == notices
  }

  expect tabs.map(receipt).sorted() == [13, 14].map(n => "Entered in the almanac as Year {n}.")
  expect stored_almanac(other).entries.map(entry => entry.year) == List.filled_by(11, n => 14 - n)
}

fn stored_almanac(tab: BrowserTab) -> Almanac {
  json.decode<Almanac>(tab.stored(:local, "almanac") else panic("nothing is saved"))
}

// The share of the way along the middle of a route that's drawn in its lover's own ink.
fn inked_share(tab: BrowserTab, route: [Point], lover: Lover) -> F64 {
  ink = if lover == :weaver { [168, 106, 20] } else { [23, 102, 106] }
  inked = List.filled_by(40, n => {
    color = color_of(tab, route[20 + n / 4].mix(route[21 + n / 4], F64(n % 4) / 4.0))
    max((color.r - ink[0]).abs(), max((color.g - ink[1]).abs(), (color.b - ink[2]).abs())) < 25
  })

  F64(inked.count(is_inked => is_inked)) / 40.0
}

fn is_dashed(tab: BrowserTab, record: Record) -> Bool {
  wait(500ms)
  shares = Lover.all.map(lover => inked_share(tab, record.route(lover), lover))
  expect shares.all(share => share < 0.15) or shares.all(share => 0.25 < share < 0.8)
  shares[0] > 0.25
}

test "Show draws one entry's routes dashed, until it's pressed again or the entry is removed" {
  set_time_limit(120s)
  (first, second) = (Record(years.spiral()), Record(years.after_spiral()))
  tab = open_with(almanac_of(2))
  tab.click("Pause")
  expect not is_dashed(tab, first)
  press_on(tab, 1, "Show")
  expect is_dashed(tab, first) and not is_dashed(tab, second)
  press_on(tab, 2, "Show")
  expect is_dashed(tab, second) and not is_dashed(tab, first)
  expect tab.texts(css("li:has([aria-pressed=true]) > p")) == ["Year 2: 75 steps"]
  if each(false, true) { press_on(tab, 2, "Show") } else { remove(tab, 2) }
  expect not is_dashed(tab, second) and tab.count(css("[aria-pressed=true]")) == 0
}

fn walked_year(tab: BrowserTab) -> Text { tab.texts(css(".retracing")).join("") }

test "walking a year again shows it, unpauses the figure, earns nothing and leaves it as it was" {
  set_time_limit(4m)
  two = almanac_of(2)
  tab = open_with(two)
  wait(9500ms)
  for key in ["p", "w"] { tab.press(key) }
  press_on(tab, 1, "Walk it again")
  expect walked_year(tab) == "They are walking Year 1 again." and tab.is_visible("Pause")
  expect tab.texts(css("li:has([aria-pressed=true]) > p")) == ["Year 1: 124 steps"]

  // None of this is leading, though she had been chosen.
  tab.press("left")
  tab.type("Send magpies off to rest", "18")
  tab.type("Ride along with", "7. Basket")
  tab.click("Pause")
  wait(2s)
  tab.click("Play")
  wait(35s)
  expect walked_year(tab) == "They are walking Year 1 again." and tab.is_enabled("Let them meet")
  await_festival(tab, 56s)
  expect walked_year(tab) == "" and tab.count(css(".correction")) == 1

  press_on(tab, 2, "Walk it again")
  expect tab.is_visible("They are saying goodbye") and tab.count(css(".again:disabled")) == 2
  expect walked_year(tab) == "They are walking Year 2 again."
  await_festival(tab, 79s)
  expect tab.stored(:local, "almanac") == two and receipt(tab) == ""
  expect tab.count(css(".questions li:nth-child(-n + 4) .answer")) == 0
  expect tab.count(css(".questions li:nth-child(n + 5) .answer")) == 3
}

test "giving the last racer a rest doesn't end a retracing, or earn an entry" {
  set_time_limit(4m)
  tab = open_with(almanac_of(1))
  press_on(tab, 1, "Walk it again")
  wait(10s)
  tab.click("Pause")

  // Wall comes just before Horn, so it's the last in her queue.
  tab.type("Ride along with", "1. Horn")
  expect tab.texts(css(".commentary i")) == ["Bearing the Weaver Girl."]
  tab.type("Ride along with", "14. Wall")
  expect tab.texts(css(".commentary i")) == ["Racing underneath, with 5 ahead."]
  tab.click("Give it a rest")
  tab.click("Play")
  wait(10s)
  expect tab.texts(css(".commentary i")) == ["Off duty, with a seat on the Dipper."]
  expect walked_year(tab) == "They are walking Year 1 again."
  tab.click("Hop off")
  await_festival(tab, 70s)
  expect listed(tab) == ["Year 1: 124 steps"] and receipt(tab) == ""
}

type Ending = lead | meet | remove | remove_elsewhere

test "leading, letting them meet or removing the entry ends a retracing, and only leading earns one" {
  set_time_limit(4m)
  tab = open_with(almanac_of(3))
  press_on(tab, 2, "Walk it again")
  wait(5s)
  press_on(tab, 1, "Walk it again")
  remove(tab, 3)
  wait(20s)
  expect walked_year(tab) == "They are walking Year 1 again."
  ending = Ending.all[each(0..4)]
  match ending {
    :lead => lead(tab)
    :meet => tab.click("Let them meet")
    :remove => remove(tab, 1)
    :remove_elsewhere => remove(open_figure(), 1)
  }

  expect walked_year(tab) == ""
  await_festival(tab, if ending == :meet { 25s } else { 45s })
  expect (receipt(tab) != "") == (ending == :lead)
  if ending == :lead {
    steps = tab.texts(css(".correction"))[0].cut_text("met after ").1 else ""
    expect "{listed(tab)[0]}." == "Year 4: {steps}"
  }
}

test "with a full almanac the figure keeps its size, and is in view when a retracing starts" {
  set_time_limit(120s)
  tab = open_with(almanac_of(12))
  tab.click("Pause")
  (width, height, size) = each((1280, 800, Screen.laptop.size), (390, 800, Screen.phone.size))
  tab.resize(width, height)
  press_on(tab, 1, "Walk it again")
  wait(1s)
  sky = tab.bounding_box(canvas())
  expect sky.width.is_near(size.x, 1.0) and sky.height.is_near(size.y, 1.0)
  for box in [sky, tab.bounding_box(css(".retracing"))] {
    expect 0.0 <= box.y and box.y + box.height <= F64(height)
  }

  expect not tab.overflows_horizontally(css("html, aside, .back-matter"))
}

test "the question about removing is legible, and the focus stays in the almanac afterward" {
  tab = open_with(almanac_of(2))
  press_on(tab, 2, "Remove")
  wait(1s)
  expect not tab.bounding_box(css("dialog h2")).overlaps(tab.bounding_box(css("dialog p")))
  tab.press_in("Remove it", "enter")
  wait(1s)
  expect listed(tab) == ["Year 1: 124 steps"] and tab.count(css(".almanac:focus-within")) == 1
}

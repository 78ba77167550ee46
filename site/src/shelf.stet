// The almanac that the browser keeps, and the entering of crossings in it.
//
// This doesn't use `storage.slot`, which goes on showing a change that it couldn't save, and stops
// hearing other tabs meanwhile. Two tabs could then give out the same year.
import json
import storage
import ./rules/almanac { Almanac, Record }
import ./story

const key = "almanac"

// This is none if what's saved can't be read.
var saved: Almanac? = read(Storage.get(:local, key))

pub live almanac = @saved else Almanac()
pub live is_unreadable = @saved is none

// All of the site's keys share the storage, so a change to any of them may have made room.
live other_tabs = storage.watch("", on.outside_change: hear_other_tab())

// What has become of the crossing whose festival this is.
pub type Fate = entered(year: Int) | no_room | not_saved

pub var fate: Fate? = none

fn read(text: Str?) -> Almanac? { json.try_decode<Almanac>(text else return Almanac()) }

fn is_waiting() -> Bool {
  @fate is some(:no_room | :not_saved) and story.crossing.act == :festival
}

// This can't be left to the next frame, since a tab that's behind another gets none.
fn hear_other_tab() {
  @saved = read(Storage.get(:local, key))
  if is_waiting() { try_to_enter() }
}

// This is called for each frame.
pub fn keep_up() {
  if story.crossing.act != :festival or not story.crossing.was_led {
    @fate = none
  } else if @fate is none {
    try_to_enter()
  }
}

fn try_to_enter() { @fate = change(enter_crossing) else :not_saved }

fn enter_crossing(edit almanac: Almanac) -> Fate {
  if almanac.enter(Record(story.crossing)) { :entered(almanac.last_year) } else { :no_room }
}

// Returns false if the browser wouldn't save.
pub fn remove(year: Int) -> Bool {
  // A crossing that's waiting is entered in the same save, so that no other tab takes its place.
  if is_waiting() {
    outcome = change((edit almanac) => {
      almanac.remove(year)
      enter_crossing(edit almanac)
    })

    @fate = outcome else :not_saved
    if outcome is not none { return true }
  }

  // A browser that had no room for that may still save the removal by itself.
  change((edit almanac) => almanac.remove(year)) is not none
}

// Changes the newest almanac that any tab has saved, and returns what `make_change` did for that
// one. If the browser won't save the change, it isn't made, and this is none.
fn change<T>(make_change: fn(edit Almanac) -> T) -> T? {
  loop {
    text = Storage.get(:local, key)
    @saved = read(text)
    var changed = copy @almanac
    outcome = make_change(edit changed)
    if changed == @almanac { return outcome }
    if @is_unreadable and not Storage.set(:local, "{key}.unread", text) { return none }
    if Storage.set_if_unchanged(:local, key, text, json.encode(changed)) {
      @saved = changed
      return outcome
    }

    // A save fails in the same way if the browser refuses it, and if another tab got in first. Only
    // the other tab would have changed the text, and only then is it worth starting again.
    was_refused = Storage.get(:local, key) == text
    if was_refused { return none }
  }
}

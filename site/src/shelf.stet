// The almanac that the browser keeps, and the entering of crossings in it.
//
// This doesn't use `storage.slot`, which goes on showing a change that it couldn't save, and stops
// hearing other tabs meanwhile. Two tabs could then give out the same year.
import json
import storage
import ./rules/almanac { Almanac, Record }
import ./story

const key = "almanac"

// This is none if what's saved can't be read.
var saved: Almanac? = read(Storage.get(:local, key))

pub live almanac = @saved else Almanac()
pub live is_unreadable = @saved is none

// All of the site's keys share the storage, so a change to any of them may have made room.
live other_tabs = storage.watch("", on.outside_change: hear_other_tab())

// What has become of the crossing whose festival this is.
pub type Fate = entered(year: Int) | no_room | not_saved

pub var fate: Fate? = none

fn read(text: Str?) -> Almanac? { json.try_decode<Almanac>(text else return Almanac()) }

fn is_waiting() -> Bool {
  @fate is some(:no_room | :not_saved) and story.crossing.act == :festival
}

// This can't be left to the next frame, since a tab that's behind another gets none.
fn hear_other_tab() {
  @saved = read(Storage.get(:local, key))
  if is_waiting() {
    _ = enter_after(_ => {})
  }
}

// Changes the newest almanac that any tab has saved. If the browser won't save the change, it isn't
// made, and this returns false.
fn change(make_change: fn(edit Almanac)) -> Bool {
  loop {
    text = Storage.get(:local, key)
    @saved = read(text)
    var changed = copy @almanac
    make_change(edit changed)
    if changed == @almanac { return true }
    if @is_unreadable and not Storage.set(:local, "{key}.unread", text) { return false }
    if Storage.set_if_unchanged(:local, key, text, json.encode(changed)) {
      @saved = changed
      return true
    }

    if Storage.get(:local, key) == text { return false }
  }
}

// This is called for each frame.
pub fn keep_up() {
  if story.crossing.act != :festival or not story.crossing.was_led {
    @fate = none
  } else if @fate is none {
    _ = enter_after(_ => {})
  }
}

// Returns false if the browser wouldn't save.
fn enter_after(make_room: fn(edit Almanac)) -> Bool {
  var has_room = false
  is_saved = change((edit almanac) => {
    make_room(edit almanac)
    has_room = almanac.enter(Record(story.crossing))
  })

  @fate = if not is_saved {
    :not_saved
  } else if has_room {
    :entered(@almanac.last_year)
  } else {
    :no_room
  }

  is_saved
}

// Returns false if the browser wouldn't save. A crossing that's waiting is entered in the same
// save, so that no other tab takes its place.
pub fn remove(year: Int) -> Bool {
  (is_waiting() and enter_after((edit almanac) => almanac.remove(year)))
    or change((edit almanac) => almanac.remove(year))
}

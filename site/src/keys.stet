// The keyboard's shortcuts, and the sheet that lists them.
import widgets/dialog
import widgets/shortcuts { Command }
import ./hand
import ./story
import ./viewpoint

// A key that's held down acts again and again only if it `repeats`.
table Shortcut | keys: Str     | repeats: Bool | label: Str {
  left         | "left"        | true          | "Turn or lead left"
  right        | "right"       | true          | "Turn or lead right"
  up           | "up"          | true          | "Turn or lead up"
  down         | "down"        | true          | "Turn or lead down"
  weaver       | "w"           | false         | "Lead the Weaver Girl, or let her go"
  cowherd      | "c"           | false         | "Lead the Cowherd, or let him go"
  hop_off      | "escape"      | false         | "Hop off a magpie"
  zoom_in      | "plus"        | true          | "Look closer"
  zoom_left    | "shift+left"  | true          | "Look closer at the left"
  zoom_right   | "shift+right" | true          | "Look closer at the right"
  zoom_up      | "shift+up"    | true          | "Look closer at the top"
  zoom_down    | "shift+down"  | true          | "Look closer at the bottom"
  zoom_out     | "-"           | true          | "Stand back"
  reset        | "0"           | false         | "Reset the view"
  pause        | "p"           | false         | "Pause or play"
}

const commands: List<Command<Shortcut>> =
  Shortcut.all.map(id => Command { id, label: id.label, keys: id.keys })

// Most keyboards need Shift for a plus, and the listener takes that for a different shortcut.
const heard: List<Command<Shortcut>> =
  commands + [Command { id: Shortcut.zoom_in, label: Shortcut.zoom_in.label, keys: "shift+plus" }]

var listener = shortcuts.Listener()

pub fn press(event: KeyEvent) {
  shortcut = @listener.press(event, heard) else return
  if event.repeat and not shortcut.repeats { return }
  match shortcut {
    :left => hand.push(-1.0, 0.0)
    :right => hand.push(1.0, 0.0)
    :up => hand.push(0.0, -1.0)
    :down => hand.push(0.0, 1.0)
    :weaver => hand.choose(:weaver)
    :cowherd => hand.choose(:cowherd)
    :hop_off => viewpoint.ride(none)
    :zoom_in => viewpoint.zoom_toward(1.25, 0.5, 0.5)
    :zoom_left => viewpoint.zoom_toward(1.25, 0.0, 0.5)
    :zoom_right => viewpoint.zoom_toward(1.25, 1.0, 0.5)
    :zoom_up => viewpoint.zoom_toward(1.25, 0.5, 0.0)
    :zoom_down => viewpoint.zoom_toward(1.25, 0.5, 1.0)
    :zoom_out => viewpoint.zoom_toward(0.8, 0.5, 0.5)
    :reset => viewpoint.reset()
    :pause => story.toggle_pause()
  }
}

pub view KeysButton() {
  var is_open = false

  <button class="wide-only" on.click={@is_open = true}>"Keys"</button>
  if @is_open {
    <dialog.Dialog aria-label="Keyboard shortcuts" on.close={@is_open = false}>
      <h2>"Appendix: the keyboard"</h2>
      <shortcuts.Sheet commands={commands}/>
      <button on.click={@is_open = false}>"Close"</button>
    </dialog.Dialog>
  }
}

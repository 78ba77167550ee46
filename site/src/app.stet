// A page of a textbook, whose figure has got away from it.
import widgets/dialog
import ./apparatus { Apparatus }
import ./caption { Caption }
import ./entries { Entries }
import ./figure
import ./keys
import ./questions { Questions }
import ./rules/almanac
import ./rules/crossing
import ./rules/flock
import ./shelf
import ./story

// The flock flies only when the story's time is run on.
claim never uses flock.Flock.fly except [crossing.Crossing.run]
claim never uses crossing.Crossing.run except [story.run]
claim never uses story.run except [figure.animate]

// An entry goes only when the reader has agreed to remove one, and nothing else writes the almanac.
claim before shelf.remove(_) { dialog.confirm returned true }
claim never uses almanac.Almanac.remove except [shelf.remove]
claim never uses Storage.set except [shelf.change]

view Page() {
  <main class="leaf light" on.keydown={keys.press(event)}>
    <header>
      <p>"Chapter VII · Spans and Shortfalls"</p>
      <h1>"Not Quite Enough Magpies"</h1>
      <p>"Celestial Engineering · 77"</p>
    </header>
    <figure>
      <figure.Plate/>
      <Caption/>
    </figure>
    <aside>
      <Apparatus/>
      <div class="back-matter">
        <Questions/>
        <Entries/>
      </div>
    </aside>
    <dialog.ConfirmDialog/>
  </main>
}

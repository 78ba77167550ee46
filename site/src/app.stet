// A page of a textbook, whose figure has got away from it.
import ./figure

view Page() {
  <main class="leaf light">
    <header>
      <p>"Chapter VII · Spans and Shortfalls"</p>
      <h1>"Not Quite Enough Magpies"</h1>
      <p>"Celestial Engineering · 77"</p>
    </header>
    <figure>
      <div class="plate"><figure.Sky/></div>
    </figure>
  </main>
}

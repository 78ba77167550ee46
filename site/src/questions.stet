// The end-of-chapter questions, with each answer written in once the reader has earned it.
import ./rules/roster { Lover, flock_size, most_resting }
import ./rules/workbook { Question, Workbook }
import ./story
import ./viewpoint

var workbook = Workbook()

pub live has_led = @workbook.answered.has(:lead)

pub fn mark(on_labels: [Lover]) { @workbook.watch(story.crossing, viewpoint.ridden, on_labels) }

table wording(question: Question) -> Str {
  :lead    => "Lead either lover astray. Does the bridge get any longer?"
  :spiral  => "Hold a ring high above its walker, and wait. What have you built?"
  :cluster => "Hold a ring on a star cluster for one full turn. Was this necessary?"
  :label   => "Walk someone over a label."
  :rest    => "Rest every magpie that will go. How many are enough?"
  :ride    => "Click a magpie and ride one whole lap. Describe its prospects."
  :meet    => "Find the error in the caption."
}

table answer(question: Question) -> Text {
  :lead    => "No. It only gets elsewhere."
  :spiral  => "A staircase, less most of the stairs."
  :cluster => "Yes."
  :label   => "Labels are not load-bearing."
  :rest    => "{flock_size - most_resting}, if they hurry."
  :ride    => "Steady, with regular openings at the front."
  :meet    => "It assumes that magpies keep still."
}

pub view Questions() {
  live answered = Question.all.filter(question => @workbook.answered.has(question))

  <section class="questions">
    <h2>"Questions" <span>"{@answered.size} of {Question.all.size} answered"</span></h2>
    <ol aria-live="polite">
      for question in Question.all {
        <li>
          {wording(question)}
          if @answered.has(question) { <span class="answer">{answer(question)}</span> }
        </li>
      }
    </ol>
  </section>
}

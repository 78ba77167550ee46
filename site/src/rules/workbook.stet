// The end-of-chapter questions are answered by doing what they say. This watches for that.
import math { tau }
import ./crossing { Crossing }
import ./geometry { bearing_of, distance, turn_between }
import ./roster { Bird, Lover, most_resting }
import ./sky { Cluster }
import ./tip { Tip }

pub type Question = lead | spiral | cluster | label | rest | ride | meet

// What a bridge has done since the reader took hold of it. `swept` is the angle that it has gone
// through round a cluster, and `lowest` is the least height that it has had.
data Outing { start: Tip, latest: Tip, lowest: F64, swept: F64 = 0.0 }

data Mount { bird: Bird, times_trodden: Int }

pub type Workbook {
  pub readonly answered: Set<Question> = Set(),
  outings: [Outing?; 2] = [none, none],
  mount: Mount? = none,
}

pub fn Workbook.new() -> Workbook { Workbook {} }

// `on_labels` lists the lovers who are standing on a label.
pub fn Workbook.watch(edit self, crossing: Crossing, ridden: Bird?, on_labels: [Lover]) {
  for lover in Lover.all { @watch_outing(crossing, lover) }
  @watch_ride(crossing, ridden)
  @answer_if(:label, on_labels.any(lover => crossing.lure(lover) is not none))
  @answer_if(:rest, crossing.flock.roster.resting.size == most_resting)
  @answer_if(:meet, crossing.meetings > 0)
}

fn Workbook.answer_if(edit self, question: Question, is_done: Bool) {
  if is_done and not @answered.has(question) { @answered.add(question) }
}

fn Workbook.watch_outing(edit self, crossing: Crossing, lover: Lover) {
  tip = crossing.walker(lover).tip
  var outing = @outings[Int(lover)].take() else Outing { start: tip, latest: tip, lowest: tip.at.y }
  lure = crossing.lure(lover) else return
  if Cluster.all.any(cluster => cluster.lure() == lure) {
    outing.swept += turn_between(
      bearing_of(outing.latest.at - lure.at),
      bearing_of(tip.at - lure.at),
    )
  } else {
    outing.swept = 0.0
  }

  turned = tip.bearing - outing.start.bearing
  (climbed, descended) = (tip.at.y - outing.lowest, outing.start.at.y - tip.at.y)
  @answer_if(:lead, distance(tip.at, outing.start.at) > 3.0)
  @answer_if(:spiral, turned.abs() >= tau and max(climbed, descended) >= 2.5)
  @answer_if(:cluster, outing.swept.abs() >= tau)
  @outings[Int(lover)] = Outing { ..outing, latest: tip, lowest: min(outing.lowest, tip.at.y) }
}

// A whole lap runs from one treading to the next.
fn Workbook.watch_ride(edit self, crossing: Crossing, ridden: Bird?) {
  if @mount is some(Mount { bird, times_trodden }) and ridden == bird {
    @answer_if(:ride, crossing.magpies[bird].times_trodden >= times_trodden + 2)
  } else {
    @mount = ridden.map(bird => Mount { bird, times_trodden: crossing.magpies[bird].times_trodden })
  }
}

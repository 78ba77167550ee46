import ./almanac { Entry, Record }
import ./geometry { point }
import ./sky { Lure }
import ./years

fn answers(workbook: Workbook) -> List<Question> {
  Question.all.filter(question => workbook.answered.has(question))
}

fn after_leading(lure: Lure, seconds: Int, on_labels: [Lover] = []) -> List<Question> {
  var crossing = Crossing(), workbook = Workbook()
  for _ in 0..seconds * 4 {
    crossing.lead(:weaver, lure)
    crossing.run(0.25)
    workbook.watch(crossing, none, on_labels)
  }

  answers(workbook)
}

test "a reader who only watches gets no credit for where the lovers stroll" {
  var crossing = Crossing(), workbook = Workbook()
  for _ in 0..180 {
    crossing.run(0.25)
    workbook.watch(crossing, none, Lover.all)
  }

  expect answers(workbook) == [:meet]
}

test "retracing a spiral isn't leading, even just after a lure was given" {
  var crossing = Crossing(), workbook = Workbook()
  crossing.lead(:weaver, Cluster.sisters.lure())
  crossing.retrace(Entry { year: 1, record: Record(years.spiral()) }.retracing())
  for _ in 0..240 {
    crossing.run(0.25)
    workbook.watch(crossing, none, Lover.all)
  }

  expect answers(workbook) == [:meet]
}

test "a level circle is no spiral, and half a turn isn't once round a cluster" {
  expect after_leading(Lure { at: point(-8.0, 0.0, 3.0) }, 30) == [:lead]
  expect after_leading(Lure { at: point(-8.0, 9.0, 3.0) }, 15) == [:lead, :spiral]
  expect not after_leading(Cluster.sisters.lure(), 10).has(:cluster)
  expect after_leading(Cluster.sisters.lure(), 20).has(:cluster)
}

test "a spiral counts though it only climbs back to where the leading began" {
  var crossing = Crossing(), workbook = Workbook()
  crossing.run(14.0)
  height = crossing.walker(:cowherd).tip.at.y
  for (place, seconds) in [(point(8.0, 0.0, 12.0), 8), (point(8.0, height, 12.0), 15)] {
    expect not workbook.answered.has(:spiral)
    for _ in 0..seconds * 4 {
      crossing.lead(:cowherd, Lure { at: place })
      crossing.run(0.25)
      workbook.watch(crossing, none, [])
    }
  }

  expect workbook.answered.has(:spiral)
}

test "it's the walker who's being led that has to be on the label" {
  expect after_leading(Cluster.sisters.lure(), 1, on_labels: [:weaver]) == [:label]
  expect after_leading(Cluster.sisters.lure(), 1, on_labels: [:cowherd]).is_empty()
}

test "changing birds starts the lap again" {
  var crossing = Crossing(), workbook = Workbook()

  // The second bird is trodden on after 3.5, 10.5 and 17.5 seconds.
  for quarter in 1..=72 {
    crossing.run(0.25)
    workbook.watch(crossing, if quarter < 36 { 0 } else { 1 }, [])
    if quarter < 70 { expect answers(workbook).is_empty() }
  }

  expect answers(workbook) == [:ride]
}

import test_tabs { css, wait }
import ./helpers { canvas, color_of, is_dark, open_figure, spot_of }
import ./picture/camera { Camera, spot }
import ./picture/pointing
import ./picture/viewing { Showing }
import ./rules/crossing { Crossing }
import ./rules/geometry { distance, level, point, up }

with test_tabs

test "the figure opens on a teal river between ochre banks, and a bridge with a gap in it" {
  tab = open_figure()
  expect tab.texts(css("h1")) == ["Not Quite Enough Magpies"]
  expect tab.bounding_box(canvas()).height > 500.0
  river = color_of(tab, point(0.0, -5.0, 5.0))
  expect river.g > river.r + 25 and river.b > river.r
  for side in [-1.0, 1.0] {
    bank = color_of(tab, point(17.5 * side, 0.0, -4.0 * side))
    expect bank.r > bank.g > bank.b + 40
    for x in [1.7, 5.7, 12.7] { expect is_dark(tab, point(x * side, 0.0, 0.0)) }
  }

  // The gap is empty, but for the dot in its middle where a leader line ends.
  expect not is_dark(tab, point(-0.4, 0.0, 0.0)) and is_dark(tab, point(0.0, 0.0, 0.0))
}

test "in mid-crossing, all the magpies and both lovers are drawn where the rules have them" {
  set_time_limit(120s)
  tab = open_figure()
  wait(5500ms)
  tab.click("Pause")

  var model = Crossing()
  for _ in 0..24 { model.run(0.25) }

  // Both lovers have both feet down at this moment, and a shoe covers the middle of a bird.
  uncovered = model.flock.places.filter(place => model.walkers.all(walker => {
    (left, right) = walker.soles(model.flock)
    min(distance(place, left), distance(place, right)) > 0.01
  }))

  expect uncovered.size == 24
  her_ring = spot_of(tab, pointing.ring(model, :weaver))
  for place in uncovered {
    is_behind_ring = (spot_of(tab, place) - her_ring).length() < 14.0
    expect is_behind_ring or is_dark(tab, place)
  }

  robe = color_of(tab, model.place_of(:weaver) + up * 1.4)
  expect robe.r > robe.b + 90
  expect is_dark(tab, model.place_of(:cowherd) + up * 2.6)
}

test "seen closely, the Cowherd's shoes are on the two birds that are bearing him" {
  set_time_limit(120s)
  tab = open_figure()
  wait(5500ms)
  tab.click("Pause")
  for _ in 0..3 { tab.press("+") }
  wait(1s)

  var model = Crossing()
  for _ in 0..24 { model.run(0.25) }
  close = Camera { zoom: 1.953 }
  for bird in model.flock.roster.crew(:cowherd).birds[..2] {
    back = model.flock.places[bird]
    expect is_dark(tab, back - up * 0.15, from: close)

    // His shin covers the heel, so this looks at the toe, which is a few pixels deep.
    expect [0.05, 0.1].any(height => {
      toe = color_of(tab, back + point(-0.15, height, 0.0), from: close)
      toe.g > toe.b and toe.g > toe.r + 70
    })
  }
}

test "the birds that the Cowherd is about to walk on are a light walkway, on a laptop and a phone" {
  set_time_limit(120s)
  tab = open_figure()
  tab.resize(each(1280, 390), 800)
  seconds = each(8, 20)
  wait(1s * seconds - 500ms)

  box = tab.bounding_box(canvas())
  var showing = Showing { size: spot(box.width, box.height) }
  for _ in 0..seconds * 4 { showing.next_frame(seconds: 0.25) }
  Showing { crossing: model, director, .. } = showing

  // When he's walking away he hides the nearest of them, and may hide a wing of the others.
  for bird in model.flock.roster.crew(:cowherd).birds[3..6] {
    aside = level(model.magpies[bird].bearing).cross(up)
    expect [-0.7, -0.5, 0.5, 0.7].any(paces => {
      at = director.lens().see(model.flock.places[bird] + aside * paces)?.at else return false
      wing = tab.color_at(canvas(), at.x, at.y)
      wing.r > 180 and wing.r > wing.b + 100
    })
  }
}

test "a tab that's been hidden carries on from where it was" {
  tab = open_figure()
  tab.hide()
  wait(10m)
  tab.show()
  wait(500ms)
  expect tab.texts(css(".remark")) == ["The lovers will therefore remain where they are."]
}

test "the page fits a phone, and the commentary stays clear of the figure's buttons" {
  tab = open_figure()
  tab.resize(each(340, 660, 900), 740)
  tab.type("Ride along with", "13. Encampment")
  expect not tab.overflows_horizontally(css("html"))
  expect tab.bounding_box(canvas()).height > 380.0
  expect not tab.bounding_box(css(".commentary")).overlaps(tab.bounding_box(css(".corner")))
}

test "on a phone, the whole sky is on the screen with the slider and the button, even on a ride" {
  tab = open_figure()
  tab.resize(390, 800)
  tab.type("Ride along with", each("no magpie", "13. Encampment"))
  tab.type("Send magpies off to rest", each("0", "18"))
  wait(500ms)
  sky = tab.bounding_box(canvas())
  expect sky.height == 468.0
  for control in ["Send magpies off to rest", "Let them meet"] {
    box = tab.bounding_box(control)
    expect box.y > sky.y and box.y + box.height - sky.y <= 800.0
  }
}

test "nothing on the page lies over the sky, on any screen, with or without a ride" {
  set_time_limit(120s)
  tab = open_figure()
  tab.click("Pause")
  tab.type("Ride along with", each("no magpie", "13. Encampment"))
  for width in [320, 568, 667, 844, 900, 1280, 1920] {
    for height in [320, 640, 1080] {
      tab.resize(width, height)
      sky = tab.bounding_box(canvas())
      others = tab.bounding_boxes(css("main :not(canvas, :has(canvas), option)"))
      expect others.size > 30 and others.filter(box => box.overlaps(sky)) == []
      expect sky.width > 0.55 * F64(width) and sky.height > 0.35 * F64(height)
    }
  }
}

test "pressing things at random breaks nothing" {
  set_time_limit(4m)
  open_figure().run_random_steps(30)
}

import ../rules/drawn { Paces, Resting, lure_near }
import ../rules/geometry { Point, distance, point, up }
import ../rules/sky { Lure }
import ./camera { Camera }
import ./facets { Facet }
import ./viewing { Screen }

// The facets of a bird's back fan out from its place.
fn back_at(facets: [Facet], place: Point) -> List<Facet> {
  facets.filter(facet => facet.a == place and facet.ink == :black)
}

fn area(facet: Facet) -> F64 { (facet.b - facet.a).cross(facet.c - facet.a).length() / 2.0 }

test "every magpie and both lovers are in the cast at full size, from the first act to the last" {
  var crossing = Crossing()
  lens = Camera { pitch: each(0.5, -0.5) }.lens(Screen.plain.size)
  crossing.want_resting(12)
  for second in 0..50 {
    if second == 44 { crossing.part() }
    facets = cast(lens, crossing, 3).facets
    for place in crossing.flock.places { expect back_at(facets, place).sum(area) > 0.25 }
    for lover in Lover.all {
      face = crossing.place_of(lover) + up * 3.4
      expect facets.any(facet => facet.ink == :sand and distance(facet.a, face) < 0.6)
    }

    crossing.run(1.0)
  }

  expect crossing.meetings == 1 and crossing.act == :walking
}

test "a bird that's underfoot lies with its back up, even on the steepest climb" {
  var crossing = Crossing()
  lens = Camera {}.lens(Screen.plain.size)
  crossing.want_resting(each(0, 18))
  for _ in 0..100 {
    crossing.lead(:weaver, Lure { at: point(-8.0, 10.0, 0.0) })
    crossing.run(0.15)
    place = crossing.flock.places[crossing.flock.roster.crew(:weaver).birds[0]]
    back = back_at(cast(lens, crossing, none).facets, place)
    expect back.size == 6 and back.all(facet => (facet.c.y - place.y).abs() < 0.25)
  }
}

test "at the festival, each bird trails a ribbon unless it's bearing a lover" {
  var crossing = Crossing()
  crossing.bring_together()
  crossing.run(20.0)
  facets = cast(Camera {}.lens(Screen.plain.size), crossing, none).facets
  for bird, place in crossing.flock.places {
    behind = crossing.magpies[bird].wake[0]
    has_ribbon =
      facets.any(facet => facet.a == place and distance(facet.b.mix(facet.c, 0.5), behind) < 0.001)
    expect has_ribbon != crossing.flock.roster.is_plank(bird)
  }
}

test "wherever a bridge goes, its planks are broad ochre boards, and no other bird has any ochre" (
  leads: [(Lover, Paces, Paces, Paces, Resting); 4],
) {
  var crossing = Crossing()
  for (lover, x, y, z, resting) in leads {
    crossing.lead(lover, lure_near(x, y, z))
    crossing.want_resting(resting)
    crossing.run(4.0)

    // A bird has a fifth of a second to change its look.
    before = copy crossing.flock.roster
    crossing.run(0.2)
    for bird, place in crossing.flock.places {
      is_plank = crossing.flock.roster.is_plank(bird)
      if is_plank != before.is_plank(bird) { continue }
      var mesh = Mesh {}
      add_magpie(edit mesh, place, crossing.magpies[bird], :teal)
      ochre = mesh.facets.filter(facet => facet.ink == :ochre).sum(area)
      expect if is_plank { ochre > 0.9 } else { ochre == 0.0 }
      expect mesh.facets.all(facet => (facet.edge == :pale) == (facet.ink == :ochre))
    }
  }
}

test "seen end on, the racers pass on both sides of the walkway, and not behind it" {
  var crossing = Crossing()

  // Both bridges then run along the x axis, and are two and a half paces wide.
  crossing.bring_together()
  crossing.run(each(6.0, 6.3, 6.6))
  lapping = crossing.flock.roster.crews.flat_map(
    crew => crew.birds[crew.birds.size - 5..crew.birds.size - 2]
  )
  asides = lapping.map(bird => crossing.flock.places[bird].z)
  expect asides.all(z => z.abs() > 1.25) and asides.any(z => z < 0.0) and asides.any(z => z > 0.0)
}

test "each racer trails two speed lines, and no other bird does" {
  var crossing = Crossing()
  crossing.want_resting(each(0, 18))
  expect chart.speed_lines(crossing).is_empty()
  crossing.run(each(8.4, 20.4))
  lines = chart.speed_lines(crossing)
  racers = crossing.flock.roster.crews.flat_map(crew => crew.birds[crew.landed..])
  expect lines.size == 2 * racers.size
  for bird in racers {
    expect lines.count(
      line => line.size > 1 and distance(line[0], crossing.flock.places[bird]) < 0.5
    ) >= 2
  }
}

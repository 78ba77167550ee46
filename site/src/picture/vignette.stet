// An entry's small plate. Every one is drawn from the figure's opening view, so that they can be
// compared.
import ../rules/almanac { Record }
import ../rules/geometry { Point, point }
import ../rules/roster { Lover }
import ../rules/sky
import ./camera { Camera, Lens, Spot, spot }

pub const vignette_size = spot(120.0, 98.0)

// The `river` is an outline, and the `routes` are hers and then his.
pub data Vignette { river: List<Spot>, banks: List<Spot>, routes: [List<Spot>; 2], meeting: Spot }

pub fn Vignette.new(record: Record) -> Vignette {
  [hers, his] = record.both_routes()
  lens = Camera { zoom: 1.2 }.lens(vignette_size).taking_in(hers + his)
  shores = [(-12.0, -90.0), (12.0, -90.0), (12.0, 40.0), (-12.0, 40.0)]
  Vignette {
    river: flattened(shores.map(((x, z)) => point(x, 0.0, z)), lens),
    banks: flattened(Lover.all.map(sky.bank), lens),
    routes: [flattened(hers, lens), flattened(his, lens)],
    meeting: lens.see(record.meeting_place())?.at else (vignette_size / 2.0),
  }
}

fn flattened(places: [Point], lens: Lens) -> List<Spot> {
  places.filter_map(place => lens.see(place)?.at)
}

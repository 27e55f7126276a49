// Things that the spec allows, but that a driller should look at twice.
import ./design { BagVolume, Depth, Diameter, Length, Material, Quantity, Span, Units }
import ./estimate { Estimate, RingEstimate }
import ./rings { Ring }
import ./rows { Row }

// A figure is questioned if it's on this side of the value, and not if it's exactly at it.
pub data Limit<T: Decimal> { side: Side, value: T }
pub type Side = over | under

pub type Caution =
  | unlikely_hole(Limit<Length>)
  | large_bag(Material, BagVolume)
  | grout_meets_screen(Depth)
  | seal_on_screen(Span)
  | open_hole(Span)
  | screen_in_outer(Span, name: Text)
  | thin_ring(Span, outside: Text?, Limit<Length>)
  | plugged_hole(Span)
  | no_surface_seal

fn Limit.questions(self, figure: T) -> Bool {
  match @side {
    :over => figure > @value
    :under => figure < @value
  }
}

// Millimeters that are read as inches make a hole very wide, and the reverse makes it very narrow.
table hole_limit(units: Units) -> Limit<Length> {
  :us     => Limit { side: :over, value: 60 }
  :metric => Limit { side: :under, value: 50 }
}

// A larger figure is more likely to be the weight on the sack.
table bag_limit(units: Units) -> Limit<Quantity> {
  :us     => Limit { side: :over, value: 10 }
  :metric => Limit { side: :over, value: 300 }
}

// A thinner ring is more likely to be a slip in one of its diameters.
table ring_limit(units: Units) -> Limit<Length> {
  :us     => Limit { side: :under, value: 1 }
  :metric => Limit { side: :under, value: 25 }
}

fn about_units(result: Estimate, units: Units) -> Caution? {
  // Every hole line is some ring's wall.
  holes = result.rings.flat_map(figures => figures.rows.filter_map(row => row.hole()))
  limit = hole_limit(units)
  if holes.any(hole => limit.questions(hole)) { :unlikely_hole(limit) } else { none }
}

fn about_thickness(row: Row, ring: Ring, units: Units) -> Caution? {
  pipe = try row.pipe

  // Halving rounds down, so a ring that's half a millionth too thin is still under the limit.
  thickness = (row.wall - pipe).div(2, :down)
  limit = ring_limit(units)
  if limit.questions(thickness) { :thin_ring(row.span, ring.pipe?.name, limit) } else { none }
}

fn is_grout_beside_screen(row: Row, neighbor: Row) -> Bool {
  row.material == :grout and neighbor.has_screen
}

// Returns the cautions about what lies against a screen, and about open hole.
fn about_fill(row: Row, above: read Row?, ring: Ring) -> List<Caution> {
  var cautions = List<Caution>()
  if above is some(upper)
      and (is_grout_beside_screen(upper, row) or is_grout_beside_screen(row, upper)) {
    cautions.push(:grout_meets_screen(row.span.top))
  }

  if row.material == :seal and row.has_screen { cautions.push(:seal_on_screen(row.span)) }
  if row.material is none { cautions.push(:open_hole(row.span)) }
  if row.has_screen and row.is_in_outer and ring.next_out is some(outer) {
    cautions.push(:screen_in_outer(row.span, outer.name))
  }

  cautions
}

fn is_sealed(row: Row) -> Bool { row.material == :seal or row.material == :grout }

// Returns the hole below the casing, if it's the only way in for water and all of it is sealed.
fn plugged_hole(main_rows: [Row]) -> Span? {
  if main_rows.any(row => row.has_screen) { return none }
  uncased = main_rows.filter(row => row.pipe is none)
  if not uncased.all(row => is_sealed(row)) { return none }

  top = try uncased.map(row => row.span.top).min()
  bottom = try uncased.map(row => row.span.bottom).max()
  Span { top, bottom }
}

// Seal or grout lies above the first depth where water could get into the casing.
fn has_surface_seal(main_rows: [Row]) -> Bool {
  inlet = main_rows.find_where(row => row.has_screen or row.pipe is none) else main_rows.size
  main_rows[..inlet].any(row => is_sealed(row))
}

fn about_whole_well(main_ring: RingEstimate) -> List<Caution> {
  var cautions = List<Caution>()
  if plugged_hole(main_ring.rows) is some(span) { cautions.push(:plugged_hole(span)) }
  has_outer = main_ring.ring.next_out is not none
  if not has_outer and not has_surface_seal(main_ring.rows) { cautions.push(:no_surface_seal) }
  cautions
}

// Unlikely figures come first, since they put the whole report in doubt.
pub fn find(result: Estimate, units: Units) -> List<Caution> {
  var cautions = List<Caution>()
  doubt = about_units(result, units)
  if doubt is some(caution) { cautions.push(caution) }
  for total in result.totals {
    size = total.supply.bag_volume
    if bag_limit(units).questions(size) { cautions.push(:large_bag(total.material, size)) }
  }

  for figures in result.rings {
    for at, row in figures.rows {
      cautions += about_fill(row, figures.rows.get(at - 1), figures.ring)

      // In the wrong units every row may look thin, which would bury the caution about them.
      if doubt is none and about_thickness(row, figures.ring, units) is some(caution) {
        cautions.push(caution)
      }
    }
  }

  if result.rings.last() is some(main_ring) { cautions += about_whole_well(main_ring) }
  cautions
}

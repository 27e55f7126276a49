// Things that the spec allows, but that a driller should look at twice.
import ./design { BagVolume, Depth, Diameter, Length, Material, Span, Units }
import ./estimate { Estimate, RingEstimate }
import ./rows { Row }

pub type Caution =
  | hole_over(limit: Diameter)
  | hole_under(limit: Diameter)
  | large_bag(Material, BagVolume)
  | grout_meets_screen(Depth)
  | seal_on_screen(Span)
  | open_hole(Span)
  | screen_in_outer(Span, name: Text)
  | thin_ring(Span, outside: Text?)
  | plugged_hole(Span)
  | no_surface_seal

// Millimeters that are read as inches make a hole very wide, and the reverse makes it very narrow.
const widest_in_inches: Diameter = 60
const narrowest_in_millimeters: Diameter = 50

fn about_units(result: Estimate, units: Units) -> Caution? {
  // Every hole line is some ring's wall.
  holes = result.rings.flat_map(figures => figures.rows.filter_map(row => row.hole()))
  match units {
    :us if holes.any(hole => hole > widest_in_inches) => :hole_over(widest_in_inches)
    :metric if holes.any(hole => hole < narrowest_in_millimeters) =>
      :hole_under(narrowest_in_millimeters)
    :us | :metric => none
  }
}

// A larger figure is more likely to be the weight on the sack.
table largest_bag(units: Units) -> BagVolume {
  :us     => 10
  :metric => 300
}

// A thinner ring is more likely to be a slip in one of its diameters.
pub table thinnest_ring(units: Units) -> Length {
  :us     => 1
  :metric => 25
}

fn is_thin(row: Row, units: Units) -> Bool {
  row.pipe is some(pipe) and row.wall - pipe < 2 * thinnest_ring(units)
}

fn is_grout_beside_screen(row: Row, neighbor: Row) -> Bool {
  row.material == :grout and neighbor.has_screen
}

// Returns the cautions from the top down. In the wrong units every row may look thin, which would
// bury the caution about them.
fn about_depths(figures: RingEstimate, units: Units, doubts_units: Bool) -> List<Caution> {
  var cautions = List<Caution>()
  for at, row in figures.rows {
    if figures.rows.get(at - 1) is some(above)
        and (is_grout_beside_screen(above, row) or is_grout_beside_screen(row, above)) {
      cautions.push(:grout_meets_screen(row.span.top))
    }

    if row.material == :seal and row.has_screen { cautions.push(:seal_on_screen(row.span)) }
    if row.material is none { cautions.push(:open_hole(row.span)) }
    if row.has_screen and row.is_in_outer {
      cautions.push(:screen_in_outer(row.span, figures.ring.upper_wall()))
    }

    if not doubts_units and is_thin(row, units) {
      cautions.push(:thin_ring(row.span, figures.ring.pipe?.name))
    }
  }

  cautions
}

fn is_sealed(row: Row) -> Bool { row.material == :seal or row.material == :grout }

// Returns the hole below the casing, if it's the only way in for water and all of it is sealed.
fn plugged_hole(main_rows: [Row]) -> Span? {
  if main_rows.any(row => row.has_screen) { return none }
  uncased = main_rows.filter(row => row.pipe is none)
  if not uncased.all(row => is_sealed(row)) { return none }

  top = try uncased.map(row => row.span.top).min()
  bottom = try uncased.map(row => row.span.bottom).max()
  Span { top, bottom }
}

// Seal or grout lies above the first depth where water could get into the casing.
fn has_surface_seal(main_rows: [Row]) -> Bool {
  inlet = main_rows.find_where(row => row.has_screen or row.pipe is none) else main_rows.size
  main_rows[..inlet].any(row => is_sealed(row))
}

fn about_whole_well(main_ring: RingEstimate) -> List<Caution> {
  var cautions = List<Caution>()
  if plugged_hole(main_ring.rows) is some(span) { cautions.push(:plugged_hole(span)) }
  has_outer = main_ring.ring.next_out is not none
  if not has_outer and not has_surface_seal(main_ring.rows) { cautions.push(:no_surface_seal) }
  cautions
}

// Unlikely figures come first, since they put the whole report in doubt.
pub fn find(result: Estimate, units: Units) -> List<Caution> {
  var cautions = List<Caution>()
  doubt = about_units(result, units)
  if doubt is some(caution) { cautions.push(caution) }
  for total in result.totals {
    size = total.supply.bag_volume
    if size > largest_bag(units) { cautions.push(:large_bag(total.material, size)) }
  }

  cautions += result.rings.flat_map(figures => about_depths(figures, units, doubt is not none))
  if result.rings.last() is some(main_ring) { cautions += about_whole_well(main_ring) }
  cautions
}

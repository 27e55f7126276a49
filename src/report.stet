// The words and tables that the driller sees.
import big { Integer }
import unicode
import ./cautions { Caution, Limit }
import ./design { Length, Span, Units }
import ./estimate { Estimate, Order, RingEstimate, Total }
import ./faults { Finding }
import ./rings { Ring }
import ./rows { Row }

// Shows a number from the file exactly.
fn plain<T: Decimal>(number: T) -> Text { number.text().without_trailing_zeros() }

fn with_two_places(hundredths: Integer) -> Text {
  digits = hundredths.decimal().pad_start(3, '0')
  point = digits.size - 2
  "{digits[..point]}.{digits[point..]}"
}

fn depths(span: Span, units: Units) -> Text {
  "from {plain(span.top)} to {plain(span.bottom)} {units.depth}"
}

// `outside` names the ring's outer casing, and is none for the main ring.
fn depths_in_ring(span: Span, outside: Text?, units: Units) -> Text {
  place = depths(span, units)
  if outside is some(name) { "{place} outside {name}" } else { place }
}

fn remark(row: Row, ring: Ring) -> Text {
  var words = List<Text>()
  if row.has_screen { words.push("screen") }
  if row.is_in_outer and ring.next_out is some(outer) { words.push("in {outer.name}") }
  words.join(" ")
}

fn row_cells(row: Row, ring: Ring, units: Units) -> List<Text> {
  [
    plain(row.span.top),
    plain(row.span.bottom),
    plain(row.wall),
    row.pipe.map(pipe => plain(pipe)) else "none",
    if row.material is some(material) { material.name } else { "open" },
    if row.material is none { "-" } else { with_two_places(row.volume().hundredths(units)) },
    remark(row, ring),
  ]
}

fn depth_table(figures: RingEstimate, units: Units) -> Text {
  var cells: List<List<Text>> = [
    ["From", "To", "Hole", "Casing", "Material", "Volume"],
    [units.depth, units.depth, units.diameter, units.diameter, "", units.volume],
  ]
  for row in figures.rows { cells.push(row_cells(row, figures.ring, units)) }
  unicode.format_table(cells, [:right, :right, :right, :right, :left, :right])
}

fn order_cells(order: Order, units: Units) -> List<Text> {
  [
    order.material.name,
    with_two_places(order.volume.hundredths(units)),
    plain(order.supply.waste),
    with_two_places(order.volume.hundredths(units, order.supply.waste)),
    plain(order.supply.bag_volume),
    order.bags.decimal(),
  ]
}

fn bag_table(orders: [Order], units: Units) -> Text {
  var cells: List<List<Text>> = [
    ["Material", "Volume", "Waste", "With waste", "Per bag", "Bags"],
    ["", units.volume, "%", units.volume, units.volume],
  ]
  for order in orders { cells.push(order_cells(order, units)) }
  unicode.format_table(cells, [:left, :right, :right, :right, :right, :right])
}

fn total_table(totals: [Total]) -> Text {
  var cells: List<List<Text>> = [["Material", "Bags"]]
  for total in totals { cells.push([total.material.name, total.bags.decimal()]) }
  unicode.format_table(cells, [:left, :right])
}

fn tables(result: Estimate, units: Units) -> Text {
  if result.rings is [only] {
    return "Volumes by depth\n{depth_table(only, units)}"
      + "\nBags to buy\n{bag_table(only.orders, units)}"
  }

  var text = ""
  for figures in result.rings {
    title = if figures.ring.pipe is some(outer) { "Outside {outer.name}" } else { "Main ring" }
    text.add("{title}: volumes by depth\n{depth_table(figures, units)}\n")
    text.add("{title}: bags to load\n{bag_table(figures.orders, units)}\n")
  }

  text + "Bags to buy\n{total_table(result.totals)}"
}

fn past(limit: Limit<Length>) -> Text { "{limit.side.name} {plain(limit.value)}" }

fn describe(caution: Caution, units: Units) -> Text {
  match caution {
    :unlikely_hole(limit) =>
      "a hole diameter is {past(limit)} {units.diameter}; check the units line"
    :large_bag(material, size) =>
      "a bag of {material.name} is given as {plain(size)} {units.volume}; "
        + "check that this is its volume, not its weight"
    :grout_meets_screen(depth) =>
      "at {plain(depth)} {units.depth}, grout meets the end of a screen with nothing between"
    :seal_on_screen(span) => "{depths(span, units)}, seal is against a screen"
    :open_hole(span) =>
      "{depths(span, units)}, the hole is left open; no bags allow for fill that falls in"
    :screen_in_outer(span, name) =>
      "{depths(span, units)}, a screen is inside {name}, which shuts the water out"
    :thin_ring(span, outside, limit) => "{depths_in_ring(span, outside, units)}, the ring is "
      + "{past(limit)} {units.diameter} thick; check both diameters"
    :plugged_hole(span) => "{depths(span, units)}, the hole is plugged, and no screen lets water in"
    :no_surface_seal => "no seal or grout keeps surface water out of the well"
  }
}

pub fn of_estimate(figures: Estimate, units: Units) -> Text {
  claim terminates

  // Cautions only follow the tables, so they change no figure.
  claim result.starts_with(tables(figures, units))

  var text = tables(figures, units)
  found = cautions.find(figures, units)
  if not found.is_empty() { text.add("\nCheck before you load\n") }
  for caution in found { text.add("  {describe(caution, units)}\n") }
  text
}

fn describe_finding(finding: Finding, units: Units) -> Text {
  ring = finding.ring.value
  place = depths(finding.span, units)
  in_ring = depths_in_ring(finding.span, ring.pipe?.name, units)
  pipe = ring.pipe?.name else "the casing"
  match finding.fault {
    :no_hole => "{place}, no hole diameter is given"
    :hole_twice => "{place}, more than one hole diameter is given"
    :no_casing => "{place}, no casing diameter is given"
    :casing_twice => "{place}, more than one casing diameter is given"
    :casing_too_wide => "{place}, {pipe} is as wide as the hole or wider"
    :no_fit => {
      outer = ring.next_out else panic("only a ring inside an outer casing has this fault")
      "{place}, {pipe} doesn't fit inside {outer.name}"
    }
    :screen_off_casing => "{place}, a screen has no casing line to give its diameter"
    :unfilled => "{in_ring}, the annulus is unfilled"
    :filled_twice => "{in_ring}, the annulus is filled more than once"
    :fill_below_pipe => "{in_ring}, the fill runs below the pipe's end"
    :pipe_too_deep => "{place}, {pipe} goes below the casing's end"
    :grout_on_screen => "{place}, grout is against a screen"
    :rest_seal_on_screen => "{place}, rest seal would plug a screen"
    :open_under_gravel => "{place}, the hole is left open under gravel, which would fall in"
  }
}

pub fn of_rejection(findings: [Finding], units: Units) -> Text {
  claim terminates

  lines = findings.map(finding => "  {describe_finding(finding, units)}")
  "the design is rejected:\n{lines.join("\n")}"
}

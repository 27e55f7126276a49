// The words and tables that the driller sees.
import big { Integer }
import unicode
import ./cautions { Caution }
import ./design { Span, Units }
import ./estimate { Estimate, Order }
import ./faults { Finding }
import ./rows { Row }

// Shows a number from the file exactly.
fn plain<T: Decimal>(number: T) -> Text { number.text().without_trailing_zeros() }

fn with_two_places(hundredths: Integer) -> Text {
  digits = hundredths.decimal().pad_start(3, '0')
  point = digits.size - 2
  "{digits[..point]}.{digits[point..]}"
}

fn depths(span: Span, units: Units) -> Text {
  "from {plain(span.top)} to {plain(span.bottom)} {units.depth}"
}

fn row_cells(row: Row, units: Units) -> List<Text> {
  [
    plain(row.span.top),
    plain(row.span.bottom),
    plain(row.hole),
    row.casing.map(casing => plain(casing)) else "none",
    if row.material is some(material) { material.name } else { "open" },
    if row.material is none { "-" } else { with_two_places(row.volume().hundredths(units)) },
    if row.has_screen { "screen" } else { "" },
  ]
}

fn depth_table(all_rows: [Row], units: Units) -> Text {
  var cells: List<List<Text>> = [
    ["From", "To", "Hole", "Casing", "Material", "Volume"],
    [units.depth, units.depth, units.diameter, units.diameter, "", units.volume],
  ]
  for row in all_rows { cells.push(row_cells(row, units)) }
  unicode.format_table(cells, [:right, :right, :right, :right, :left, :right])
}

fn order_cells(order: Order, units: Units) -> List<Text> {
  [
    order.material.name,
    with_two_places(order.volume.hundredths(units)),
    plain(order.supply.waste),
    with_two_places(order.volume.hundredths(units, order.supply.waste)),
    plain(order.supply.bag_volume),
    order.bags.decimal(),
  ]
}

fn bag_table(orders: [Order], units: Units) -> Text {
  var cells: List<List<Text>> = [
    ["Material", "Volume", "Waste", "With waste", "Per bag", "Bags"],
    ["", units.volume, "%", units.volume, units.volume],
  ]
  for order in orders { cells.push(order_cells(order, units)) }
  unicode.format_table(cells, [:left, :right, :right, :right, :right, :right])
}

fn describe(caution: Caution, units: Units) -> Text {
  match caution {
    :hole_over(limit) =>
      "a hole diameter is over {plain(limit)} {units.diameter}; check the units line"
    :hole_under(limit) =>
      "a hole diameter is under {plain(limit)} {units.diameter}; check the units line"
    :large_bag(material, size) =>
      "a bag of {material.name} is given as {plain(size)} {units.volume}; "
        + "check that this is its volume, not its weight"
    :grout_meets_screen(depth) =>
      "at {plain(depth)} {units.depth}, grout meets the end of a screen with nothing between"
    :seal_on_screen(span) => "{depths(span, units)}, seal is against a screen"
    :open_hole(span) =>
      "{depths(span, units)}, the hole is left open; no bags allow for fill that falls in"
  }
}

pub fn of_estimate(result: Estimate, units: Units) -> Text {
  claim terminates

  var text = "Volumes by depth\n{depth_table(result.rows, units)}"
  text.add("\nBags to buy\n{bag_table(result.orders, units)}")

  found = cautions.find(result, units)
  if not found.is_empty() { text.add("\nCheck before you load\n") }
  for caution in found { text.add("  {describe(caution, units)}\n") }
  text
}

pub fn of_rejection(findings: [Finding], units: Units) -> Text {
  claim terminates

  lines = findings.map(finding => "  {depths(finding.span, units)}, {finding.fault.message}")
  "the design is rejected:\n{lines.join("\n")}"
}

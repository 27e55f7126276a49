// Things that the spec allows, but that a driller should look at twice.
import ./design { Depth, Span }
import ./rows { Row }

pub type Caution = grout_meets_screen(Depth) | seal_on_screen(Span) | open_hole(Span)

fn is_grout_beside_screen(row: Row, neighbor: Row) -> Bool {
  row.material == :grout and neighbor.has_screen
}

// Returns the cautions from the top down.
pub fn find(all_rows: [Row]) -> List<Caution> {
  var cautions = List<Caution>()
  for at, row in all_rows {
    if all_rows.get(at - 1) is some(above)
        and (is_grout_beside_screen(above, row) or is_grout_beside_screen(row, above)) {
      cautions.push(:grout_meets_screen(row.span.top))
    }

    if row.material == :seal and row.has_screen { cautions.push(:seal_on_screen(row.span)) }
    if row.material is none { cautions.push(:open_hole(row.span)) }
  }

  cautions
}

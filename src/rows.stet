// The volumes by depth of a sound design.
import ./design { Depth, Design, Diameter, Material, Span }
import ./faults
import ./profile { Piece }
import ./rings { Ring }
import ./true_volume
import ./volume { Volume }

// A piece of a sound design. Only the hole below the casing has no casing, or no material.
pub data Row {
  span: Span,
  hole: Diameter,
  casing: Diameter?,
  has_screen: Bool,
  material: Material?,
}

// The room between the hole's wall and the casing.
pub fn Row.volume(self) -> Volume {
  claim if @material is some(material) { result.measure.value() == measure_of(self, material) }

  volume.ring(@span, @hole, @casing else 0)
}

fn row_of(piece: Piece) -> Row {
  proved require piece.level.hole is not none

  hole = piece.level.hole else panic("a sound design has a hole diameter at each depth")
  Row {
    span: piece.span,
    hole,
    casing: piece.level.casing,
    has_screen: piece.level.has_screen,
    material: piece.level.material,
  }
}

proof fn has_hole(design: Design, depth: Depth) {
  require faults.is_sound(design), profile.goes_below(design, depth)
  claim profile.level_at(design, depth).hole is not none

  // A missing hole is a fault.
  prove not faults.is_at_fault(design, Ring {}, :no_hole, depth)
}

spec fn ring_of(row: Row, material: Material) -> Int {
  inner = if row.casing is some(casing) { casing.units } else { 0 }
  if row.material == material { row.hole.units * row.hole.units - inner * inner } else { 0 }
}

pub spec fn measure_of(row: Row, material: Material) -> Int {
  ring_of(row, material) * (row.span.bottom.units - row.span.top.units)
}

// The row holds just as much of each material as the design has between its top and its bottom.
spec fn is_true_to(row: Row, design: Design) -> Bool {
  every material: Material {
    measure_of(row, material)
      == true_volume.above(design, material, row.span.bottom)
        - true_volume.above(design, material, row.span.top)
  }
}

proof fn row_has_true_ring(design: Design, piece: Piece, material: Material, depth: Depth) {
  require faults.is_sound(design), profile.level_at(design, depth) == piece.level
  require piece.level.hole is not none
  claim true_volume.ring_at(design, material, depth) == ring_of(row_of(piece), material)

  row_shows_level(design, piece, depth)
  row = row_of(piece)
  prove design.layers.any(layer => layer.material == material and layer.span.covers(depth))
    == (row.material == material)
}

// The row shows what the driller's own lines put at this depth, and nothing that they don't.
spec fn shows_at(row: Row, design: Design, depth: Depth) -> Bool {
  holes = design.holes.filter(hole => hole.span.covers(depth)).map(hole => hole.diameter)
  casings = design.casings.filter(pipe => pipe.span.covers(depth)).map(pipe => pipe.diameter)
  materials = design.layers.filter(layer => layer.span.covers(depth)).map(layer => layer.material)
  holes == [row.hole]
    and (if row.casing is some(casing) { casings == [casing] } else { casings.size == 0 })
    and (if row.material is some(material) { materials == [material] } else { materials.size == 0 })
    and row.has_screen == design.screens.any(screen => screen.covers(depth))
}

pub spec fn shows(row: Row, design: Design) -> Bool {
  opaque
  every depth: Depth {
    if row.span.covers(depth) { shows_at(row, design, depth) }
  }
}

// The harms, as the driller would see them in the table: no room around the casing, nothing in that
// room, or grout on a screen.
pub spec fn is_safe(row: Row) -> Bool {
  (if row.casing is some(casing) { casing < row.hole and row.material is not none })
    and not (row.has_screen and row.material == :grout)
}

proof fn row_shows_level(design: Design, piece: Piece, depth: Depth) {
  require faults.is_sound(design), profile.level_at(design, depth) == piece.level
  require piece.level.hole is not none
  claim shows_at(row_of(piece), design, depth)
  claim is_safe(row_of(piece))

  prove not faults.is_at_fault(design, Ring {}, :hole_twice, depth)
  prove not faults.is_at_fault(design, Ring {}, :casing_twice, depth)
  prove not faults.is_at_fault(design, Ring {}, :filled_twice, depth)
  prove not faults.is_at_fault(design, Ring {}, :casing_too_wide, depth)
  prove not faults.is_at_fault(design, Ring {}, :unfilled, depth)
  prove not faults.is_at_fault(design, Ring {}, :grout_on_screen, depth)
}

pub spec fn reach(rows: [Row]) -> Depth {
  if rows.size == 0 { 0 } else { rows[rows.size - 1].span.bottom }
}

// The rows run without a break from the ground to below the last layer, and each is right.
pub spec fn accounts_for(rows: [Row], design: Design) -> Bool {
  (every i in 0..rows.size { rows[i].span.top == reach(rows[..i]) })
    and (every row in rows { is_true_to(row, design) })
    and every layer in design.layers { layer.span.bottom <= reach(rows) }
}

pub fn of(design: Design) -> List<Row> {
  proved require faults.is_sound(design)
  claim accounts_for(result, design)
  claim every row in result { shows(row, design) and is_safe(row) }
  claim every depth: Depth { (depth < reach(result)) == profile.goes_below(design, depth) }

  pieces = profile.cut(design)
  var rows = List<Row>()
  for at, piece in pieces {
    invariant rows.size == at and every i in 0..at { rows[i].span == pieces[i].span }

    prove piece.level.hole is not none by { has_hole(design, piece.span.top) }

    row = row_of(piece)
    prove is_safe(row) by { row_shows_level(design, piece, piece.span.top) }
    prove every depth: Depth {
      if row.span.covers(depth) { shows_at(row, design, depth) }
    } by {
      if row.span.covers(depth) { row_shows_level(design, piece, depth) }
    }

    prove is_true_to(row, design) by {
      prove every material: Material {
        measure_of(row, material)
          == true_volume.above(design, material, row.span.bottom)
            - true_volume.above(design, material, row.span.top)
      } by {
        prove every depth: Depth {
          if row.span.covers(depth) {
            true_volume.ring_at(design, material, depth) == ring_of(row, material)
          }
        } by {
          if row.span.covers(depth) { row_has_true_ring(design, piece, material, depth) }
        }

        true_volume.over_even_stretch(
          design,
          material,
          row.span.top,
          row.span.bottom,
          ring_of(row, material),
        )
      }
    }

    rows.push(row)
  }

  prove every layer in design.layers { layer.span.bottom <= profile.reach(pieces) }

  rows
}

pub fn total(rows: [Row], material: Material) -> Volume {
  claim result.measure.value() == rows.sum(row => measure_of(row, material))

  var sum = Volume.zero()
  for row in rows {
    if row.material == material { sum = sum.plus(row.volume()) }
  }

  sum
}

pub proof fn add_up(rows: [Row], design: Design, material: Material, count: Int) {
  require accounts_for(rows, design), 0 <= count <= rows.size
  claim rows[..count].sum(row => measure_of(row, material))
    == true_volume.above(design, material, reach(rows[..count]))

  if count > 0 { add_up(rows, design, material, count - 1) }
}

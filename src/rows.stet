// The volumes by depth of a sound ring.
import ./design { Depth, Design, Diameter, Material, Span }
import ./profile { Piece }
import ./rings { Ring, RingPieces }
import ./true_faults
import ./true_rings
import ./true_volume
import ./volume { Volume }

// A piece of a sound ring. Only the hole below the casing has no pipe, or no material.
pub data Row {
  span: Span,
  wall: Diameter,
  is_in_outer: Bool,  // The wall is the next pipe out, and not the hole.
  pipe: Diameter?,
  has_screen: Bool,
  material: Material?,
}

pub fn Row.hole(self) -> Diameter? {
  if @is_in_outer { none } else { @wall }
}

// The room between the wall and the pipe.
pub fn Row.volume(self) -> Volume {
  claim if @material is some(material) { result.measure.value() == measure_of(self, material) }

  volume.ring(@span, @wall, @pipe else 0)
}

fn row_of(piece: Piece) -> Row {
  proved require piece.level.wall is not none

  wall = piece.level.wall else panic("a sound ring has a wall at each depth")
  Row {
    span: piece.span,
    wall,
    is_in_outer: piece.level.is_in_outer,
    pipe: piece.level.pipe,
    has_screen: piece.level.has_screen,
    material: piece.level.material(),
  }
}

spec fn area_of(row: Row, material: Material) -> Int {
  inner = if row.pipe is some(pipe) { pipe.units } else { 0 }
  if row.material == material { row.wall.units * row.wall.units - inner * inner } else { 0 }
}

pub spec fn measure_of(row: Row, material: Material) -> Int {
  area_of(row, material) * (row.span.bottom.units - row.span.top.units)
}

// The row holds just as much of each material as the design has between its top and its bottom.
spec fn is_true_to(row: Row, design: Design, ring: Ring) -> Bool {
  every material: Material {
    measure_of(row, material)
      == true_volume.above(design, ring, material, row.span.bottom)
        - true_volume.above(design, ring, material, row.span.top)
  }
}

proof fn row_has_true_area(
  design: Design,
  ring: Ring,
  piece: Piece,
  material: Material,
  depth: Depth,
) {
  require true_faults.is_sound_in(design, ring), rings.level_at(design, ring, depth) == piece.level
  require piece.level.wall is not none
  claim true_volume.area_at(design, ring, material, depth) == area_of(row_of(piece), material)

  row_shows_level(design, ring, piece, depth)
  row = row_of(piece)
  prove true_rings.is_filled_with(design, ring, material, depth) == (row.material == material)
}

// The row shows what the driller's own lines put at this depth, and nothing that they don't.
spec fn shows_at(row: Row, design: Design, ring: Ring, depth: Depth) -> Bool {
  own = true_rings.lines(design, ring)
  pipes = own.pipes.filter(pipe => pipe.span.covers(depth)).map(pipe => pipe.diameter)
  materials = own.layers.filter(layer => layer.span.covers(depth)).map(layer => layer.material)
  true_rings.walls(design, ring, depth) == [row.wall]
    and row.is_in_outer == true_rings.is_in_outer(ring, depth)
    and (if row.pipe is some(pipe) { pipes == [pipe] } else { pipes.size == 0 })
    and materials.size <= 1
    and row.material == (materials.first() else true_rings.rest_at(design, ring, depth))
    and row.has_screen == own.screens.any(screen => screen.covers(depth))
}

pub spec fn shows(row: Row, design: Design, ring: Ring) -> Bool {
  opaque
  every depth: Depth {
    if row.span.covers(depth) { shows_at(row, design, ring, depth) }
  }
}

// The harms, as the driller would see them in the table: no room around the pipe, nothing in that
// room, or grout on a screen.
pub spec fn is_safe(row: Row) -> Bool {
  (if row.pipe is some(pipe) { pipe < row.wall and row.material is not none })
    and not (row.has_screen and row.material == :grout)
}

proof fn row_shows_level(design: Design, ring: Ring, piece: Piece, depth: Depth) {
  require true_faults.is_sound_in(design, ring), rings.level_at(design, ring, depth) == piece.level
  require piece.level.wall is not none
  claim shows_at(row_of(piece), design, ring, depth)
  claim is_safe(row_of(piece))

  prove not true_faults.is_at_fault(design, true_rings.main_ring(design), :hole_twice, depth)
  prove not true_faults.is_at_fault(design, ring, :casing_twice, depth)
  prove not true_faults.is_at_fault(design, ring, :filled_twice, depth)
  prove not true_faults.is_at_fault(design, ring, :casing_too_wide, depth)
  prove not true_faults.is_at_fault(design, ring, :unfilled, depth)
  prove not true_faults.is_at_fault(design, ring, :grout_on_screen, depth)
}

pub spec fn reach(rows: [Row]) -> Depth {
  if rows.size == 0 { 0 } else { rows[rows.size - 1].span.bottom }
}

// The rows run without a break from the ground to below the last layer, and each is right.
pub spec fn accounts_for(rows: [Row], design: Design, ring: Ring) -> Bool {
  (every i in 0..rows.size { rows[i].span.top == reach(rows[..i]) })
    and (every row in rows { is_true_to(row, design, ring) })
    and every layer in true_rings.lines(design, ring).layers { layer.span.bottom <= reach(rows) }
}

pub fn of(one: RingPieces, design: ProofOnly<Design>) -> List<Row> {
  spec ring = one.ring

  proved require true_faults.is_sound_in(design, ring), rings.is_cut_of(one.pieces, design, ring)
  claim accounts_for(result, design, ring)
  claim every row in result { shows(row, design, ring) and is_safe(row) }
  claim every depth: Depth {
    (depth < reach(result)) == true_rings.goes_below(design, ring, depth)
  }

  pieces = one.pieces
  proof profile.none_passes_the_last(pieces)
  var rows = List<Row>()
  for at, piece in pieces {
    invariant rows.size == at and every i in 0..at { rows[i].span == pieces[i].span }

    prove piece.level.wall is not none by { true_faults.has_wall(design, ring, piece.span.top) }

    row = row_of(piece)
    prove is_safe(row) by { row_shows_level(design, ring, piece, piece.span.top) }
    prove every depth: Depth {
      if row.span.covers(depth) { shows_at(row, design, ring, depth) }
    }

    prove is_true_to(row, design, ring) by {
      prove every material: Material {
        measure_of(row, material)
          == true_volume.above(design, ring, material, row.span.bottom)
            - true_volume.above(design, ring, material, row.span.top)
      } by {
        prove every depth: Depth {
          if row.span.covers(depth) {
            true_volume.area_at(design, ring, material, depth) == area_of(row, material)
          }
        } by {
          if row.span.covers(depth) { row_has_true_area(design, ring, piece, material, depth) }
        }

        true_volume.over_even_stretch(
          design,
          ring,
          material,
          row.span.top,
          row.span.bottom,
          area_of(row, material),
        )
      }
    }

    rows.push(row)
  }

  prove every layer in true_rings.lines(design, ring).layers {
    layer.span.bottom <= profile.reach(pieces)
  } by {
    true_rings.reaches_its_lines(design, ring, profile.reach(pieces))
  }

  rows
}

// A material is in the rows exactly if the ring uses it.
pub proof fn show_each_material(rows: [Row], design: Design, ring: Ring, material: Material) {
  require accounts_for(rows, design, ring), every row in rows { shows(row, design, ring) }
  require not true_rings.goes_below(design, ring, reach(rows))

  claim rows.any(row => row.material == material) == true_rings.is_used(design, ring, material)

  if rows.first_where(one => one.material == material) is some(row) {
    prove shows_at(row, design, ring, row.span.top)
    prove true_rings.is_filled_with(design, ring, material, row.span.top)
    return
  }

  prove every depth: Depth { not true_rings.is_filled_with(design, ring, material, depth) } by {
    true_rings.reaches_its_lines(design, ring, depth)
    if rows.find_where(row => depth < row.span.bottom) is some(at) {
      prove shows_at(rows[at], design, ring, depth)
    }
  }
}

pub fn total(rows: [Row], material: Material) -> Volume {
  claim result.measure.value() == rows.sum(row => measure_of(row, material))

  var sum = Volume.zero()
  for row in rows {
    if row.material == material { sum = sum.plus(row.volume()) }
  }

  sum
}

pub proof fn add_up(rows: [Row], design: Design, ring: Ring, material: Material, count: Int) {
  require accounts_for(rows, design, ring), 0 <= count <= rows.size
  claim rows[..count].sum(row => measure_of(row, material))
    == true_volume.above(design, ring, material, reach(rows[..count]))

  if count > 0 { add_up(rows, design, ring, material, count - 1) }
}

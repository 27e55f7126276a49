// The proof that Fault.is_at, which judges one level, agrees with true_faults.is_at_fault.
import ./design { Depth, Design }
import ./faults { Fault }
import ./profile { Level, Piece }
import ./rings { Ring }
import ./true_faults { is_at_fault, is_open }
import ./true_rings

// The smallest step that a depth can take.
const step: Depth = 0.000001

// The level that a fault is judged by.
spec fn level_for(design: Design, ring: Ring, fault: Fault, depth: Depth) -> Level {
  if fault.is_about_hole() { return rings.hole_at(design, depth) }
  rings.level_at(design, ring, depth)
}

pub spec fn level_above(design: Design, ring: Ring, fault: Fault, depth: Depth) -> Level {
  if depth == 0 { Level {} } else { level_for(design, ring, fault, depth - step) }
}

pub spec fn is_at_fault_above(design: Design, ring: Ring, fault: Fault, depth: Depth) -> Bool {
  depth > 0 and is_at_fault(design, ring, fault, depth - step)
}

// The piece lies within the ring, and has the level for this fault at every depth in it.
pub spec fn describes(piece: Piece, design: Design, ring: Ring, fault: Fault) -> Bool {
  every depth: Depth {
    if piece.span.covers(depth) {
      true_rings.goes_below(design, ring, depth)
        and level_for(design, ring, fault, depth) == piece.level
    }
  }
}

proof fn gravel_rules_agree(design: Design, ring: Ring, depth: Depth) {
  level = rings.level_at(design, ring, depth)
  above = level_above(design, ring, :open_under_gravel, depth)

  claim is_at_fault(design, ring, :open_under_gravel, depth)
    == (true_rings.goes_below(design, ring, depth)
      and level.is_below_pipe
      and not level.is_filled()
      and (is_at_fault_above(design, ring, :open_under_gravel, depth)
        or (above.has_gravel and not faults.is_ledge(above, level))))

  own = true_rings.lines(design, ring)
  prove is_open(design, ring, depth, depth)
    == (true_rings.goes_below(design, ring, depth)
      and level.is_below_pipe
      and not level.is_filled())
  if depth > 0 and is_open(design, ring, depth, depth) {
    // Below the casing, the pipe just above is the one that ends here.
    prove own.pipes.filter(pipe => pipe.span.bottom == depth)
      == own.pipes.filter(pipe => pipe.span.covers(depth - step))
    prove above.has_gravel
      == own.layers.any(layer => layer.material == :gravel and layer.span.bottom == depth)
  }
}

pub proof fn rules_agree(design: Design, ring: Ring, fault: Fault, depth: Depth) {
  claim is_at_fault(design, ring, fault, depth)
    == (true_rings.goes_below(design, ring, depth)
      and fault.is_at(
        ring,
        level_for(design, ring, fault, depth),
        level_above(design, ring, fault, depth),
        is_at_fault_above(design, ring, fault, depth),
      ))

  own = true_rings.lines(design, ring)
  level = rings.level_at(design, ring, depth)
  layers = own.layers.count(layer => layer.span.covers(depth))
  true_rings.reaches_its_lines(design, ring, depth)
  true_rings.outer_ring_has_one_pipe(design, ring)
  prove level.has_second_layer == (layers > 1)
  prove (not level.is_filled()) == (layers == 0 and true_rings.rest_at(design, ring, depth) is none)
  prove level.has_grout == true_rings.is_filled_with(design, ring, :grout, depth)
  if fault == :open_under_gravel { gravel_rules_agree(design, ring, depth) }
}

// A piece has a fault all the way down, or not at all.
pub proof fn is_even(design: Design, ring: Ring, fault: Fault, piece: Piece, depth: Depth) {
  require describes(piece, design, ring, fault), piece.span.covers(depth)
  claim is_at_fault(design, ring, fault, depth) == is_at_fault(design, ring, fault, piece.span.top)

  if depth > piece.span.top {
    is_even(design, ring, fault, piece, depth - step)
    rules_agree(design, ring, fault, depth - step)
    rules_agree(design, ring, fault, depth)
  }
}

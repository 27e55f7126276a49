// Finds the reasons to reject a design, and the depths at which each applies. true_faults.stet says
// what each fault is.
import ./design { Depth, Design, Span }
import ./fault_lemmas
import ./profile { Level, Piece }
import ./rings { Ring, RingPieces, WellPieces }
import ./true_faults
import ./true_rings

// A ring's faults that start at one depth are listed in this order.
pub type Fault =
  | no_hole
  | hole_twice
  | no_casing
  | casing_twice
  | casing_too_wide
  | no_fit
  | screen_off_casing
  | unfilled
  | filled_twice
  | fill_below_pipe
  | pipe_too_deep
  | grout_on_screen
  | rest_seal_on_screen
  | open_under_gravel

pub data Finding { ring: Frozen<Ring>, fault: Fault, span: Span }
  where fault != :no_fit or ring.next_out is not none

// These are about the drilled hole, whichever ring's wall it is.
pub fn Fault.is_about_hole(self) -> Bool { self is :no_hole | :hole_twice }

// The pipe just above is at least as wide as the wall just below, and each has a single diameter.
pub fn is_ledge(above: Level, below: Level) -> Bool {
  above.pipe is some(pipe)
    and not above.has_second_pipe
    and below.wall is some(wall)
    and not below.has_second_wall
    and wall <= pipe
}

// `above` is the level just above this one, and `is_above_too` says whether that has the fault.
pub fn Fault.is_at(self, ring: Ring, level: Level, above: Level, is_above_too: Bool) -> Bool {
  is_tight = level.pipe is some(pipe) and level.wall is some(wall) and pipe >= wall
  match self {
    :no_hole => ring.is_main() and level.wall is none
    :hole_twice => ring.is_main() and level.has_second_wall
    :no_casing => level.pipe is none and not level.is_below_pipe and not level.has_screen
    :casing_twice => level.has_second_pipe
    :casing_too_wide => is_tight and not level.is_in_outer
    :no_fit => is_tight and level.is_in_outer
    :screen_off_casing => level.has_screen and level.pipe is none
    :unfilled => not level.is_filled() and level.wall is not none and level.pipe is not none
    :filled_twice => level.has_second_layer
    :fill_below_pipe => not ring.is_main() and level.is_below_pipe and level.is_filled()
    :pipe_too_deep => level.is_too_deep
    :grout_on_screen => level.has_screen and level.has_grout
    :rest_seal_on_screen => level.has_screen and level.has_seal and level.is_from_rest_line
    :open_under_gravel => level.is_below_pipe
      and not level.is_filled()
      and (is_above_too or (above.has_gravel and not is_ledge(above, level)))
  }
}

// Returns the stretches that have the fault, with neighboring pieces joined into one.
fn spans_with(fault: Fault, ring: Ring, pieces: [Piece], design: ProofOnly<Design>) -> List<Span> {
  proved require profile.is_unbroken(pieces)
  proved require every piece in pieces { fault_lemmas.describes(piece, design, ring, fault) }
  proved require every depth: Depth {
    (depth < profile.reach(pieces)) == true_rings.goes_below(design, ring, depth)
  }

  claim every depth: Depth {
    result.any(span => span.covers(depth)) == true_faults.is_at_fault(design, ring, fault, depth)
  }

  var spans = List<Span>(), above = Level {}, has_fault = false
  for at, piece in pieces {
    invariant above == fault_lemmas.level_above(design, ring, fault, profile.reach(pieces[..at]))
    invariant has_fault
      == fault_lemmas.is_at_fault_above(design, ring, fault, profile.reach(pieces[..at]))
    invariant every depth: Depth {
      spans.any(span => span.covers(depth))
        == (depth < profile.reach(pieces[..at])
          and true_faults.is_at_fault(design, ring, fault, depth))
    }

    has_fault = fault.is_at(ring, piece.level, above, has_fault)
    prove has_fault == true_faults.is_at_fault(design, ring, fault, piece.span.top) by {
      fault_lemmas.rules_agree(design, ring, fault, piece.span.top)
    }

    prove every depth: Depth {
      if piece.span.covers(depth) {
        true_faults.is_at_fault(design, ring, fault, depth) == has_fault
      }
    } by {
      if piece.span.covers(depth) { fault_lemmas.is_even(design, ring, fault, piece, depth) }
    }

    above = piece.level
    if not has_fault { continue }
    if spans.last() is some(last) and last.bottom == piece.span.top {
      spans[spans.size - 1] = Span { top: last.top, bottom: piece.span.bottom }
    } else {
      spans.push(piece.span)
    }
  }

  spans
}

// Returns all that's wrong with one ring, a fault at a time.
fn of_ring(one: RingPieces, hole: [Piece], design: ProofOnly<Design>) -> List<Finding> {
  proved require rings.is_cut_of(one.pieces, design, one.ring), rings.is_hole_of(hole, design)
  claim every finding in result {
    finding.ring.value == one.ring and true_faults.is_true(finding, design)
  }

  claim true_faults.names_all(result, design, one.ring)

  ring = Frozen.of(one.ring)
  var findings = List<Finding>()
  for at, fault in Fault.all {
    invariant every done in Fault.all[..at] {
      every depth: Depth {
        if true_faults.is_at_fault(design, one.ring, done, depth) {
          true_faults.names(findings, one.ring, done, depth)
        }
      }
    }

    if fault.is_about_hole() and not one.ring.is_main() { continue }
    pieces = if fault.is_about_hole() { hole } else { one.pieces[..] }
    proof profile.none_passes_the_last(pieces)
    spans = spans_with(fault, one.ring, pieces, design)
    findings.append(spans.map(span => Finding { ring, fault, span }))
  }

  findings
}

// Returns all that's wrong with a design, from the top down, and at one depth from the outside in.
pub fn of(well: WellPieces, design: ProofOnly<Design>) -> List<Finding> {
  proved require rings.are_pieces_of(well, design)
  claim true_faults.are_faults_of(result, design)

  var findings = List<Finding>()
  for one in well.rings { findings.append(of_ring(one, well.hole, design)) }
  findings.sort_by(finding => finding.span.top)
  findings
}

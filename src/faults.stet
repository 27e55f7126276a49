// The reasons to reject a design, and the depths at which each applies.
import ./design { Depth, Design, Layer, Section, Span }
import ./profile { Level, Piece }

// Faults that start at one depth are listed in this order.
pub table Fault     | message: Str {
  no_hole           | "no hole diameter is given"
  hole_twice        | "more than one hole diameter is given"
  no_casing         | "no casing diameter is given"
  casing_twice      | "more than one casing diameter is given"
  casing_too_wide   | "the casing is as wide as the hole or wider"
  screen_off_casing | "a screen has no casing line to give its diameter"
  unfilled          | "the annulus is unfilled"
  filled_twice      | "the annulus is filled more than once"
  grout_on_screen   | "grout is against a screen"
  open_under_gravel | "the hole is left open under gravel, which would fall in"
}

pub data Finding { fault: Fault, span: Span }

// The casing just above is at least as wide as the hole just below, and each has a single diameter.
fn is_ledge(above: Level, below: Level) -> Bool {
  above.casing is some(casing)
    and not above.has_second_casing
    and below.hole is some(hole)
    and not below.has_second_hole
    and hole <= casing
}

// `above` is the level just above this one, and `is_above_too` says whether that has the fault.
pub fn Fault.is_at(self, level: Level, above: Level, is_above_too: Bool) -> Bool {
  match self {
    :no_hole => level.hole is none
    :hole_twice => level.has_second_hole
    :no_casing => level.casing is none and not level.is_below_casing and not level.has_screen
    :casing_twice => level.has_second_casing
    :casing_too_wide => level.casing is some(casing) and level.hole is some(hole) and casing >= hole
    :screen_off_casing => level.has_screen and level.casing is none
    :unfilled => level.material is none and level.hole is not none and level.casing is not none
    :filled_twice => level.has_second_layer
    :grout_on_screen => level.has_screen and level.has_grout
    :open_under_gravel => level.is_below_casing
      and level.material is none
      and (is_above_too or (above.has_gravel and not is_ledge(above, level)))
  }
}

// All from `top` down to `depth` is below the casing's end, and no layer covers any of it.
spec fn is_open(design: Design, top: Depth, depth: Depth) -> Bool {
  top <= depth
    and profile.goes_below(design, depth)
    and design.casings.all(pipe => pipe.span.bottom <= top)
    and design.layers.all(layer => layer.span.bottom <= top or depth < layer.span.top)
}

// Just one casing line ends at this depth, and the one hole line below it is no wider.
spec fn stands_on_ledge(design: Design, depth: Depth) -> Bool {
  design.casings.filter(pipe => pipe.span.bottom == depth) is [pipe]
    and design.holes.filter(hole => hole.span.covers(depth)) is [hole]
    and hole.diameter <= pipe.diameter
}

// The same rules in terms of the driller's own lines, with no pieces or levels.
pub spec fn is_at_fault(design: Design, fault: Fault, depth: Depth) -> Bool {
  opaque
  holes = design.holes.count(hole => hole.span.covers(depth))
  casings = design.casings.count(pipe => pipe.span.covers(depth))
  layers = design.layers.count(layer => layer.span.covers(depth))
  is_screened = design.screens.any(screen => screen.covers(depth))
  match fault {
    :no_hole => holes == 0 and profile.goes_below(design, depth)
    :hole_twice => holes > 1
    :no_casing =>
      casings == 0 and not is_screened and design.casings.any(pipe => depth < pipe.span.top)
    :casing_twice => casings > 1
    :casing_too_wide => any hole in design.holes {
      any pipe in design.casings {
        hole.span.covers(depth) and pipe.span.covers(depth) and pipe.diameter >= hole.diameter
      }
    }
    :screen_off_casing => is_screened and casings == 0
    :unfilled => holes > 0 and casings > 0 and layers == 0
    :filled_twice => layers > 1
    :grout_on_screen => is_screened
      and design.layers.any(layer => layer.material == :grout and layer.span.covers(depth))
    :open_under_gravel => any layer in design.layers {
      layer.material == :gravel
        and is_open(design, layer.span.bottom, depth)
        and not stands_on_ledge(design, layer.span.bottom)
    }
  }
}

// The smallest step that a depth can take.
const step: Depth = 0.000001

spec fn level_above(design: Design, depth: Depth) -> Level {
  if depth == 0 { Level {} } else { profile.level_at(design, depth - step) }
}

spec fn is_at_fault_above(design: Design, fault: Fault, depth: Depth) -> Bool {
  depth > 0 and is_at_fault(design, fault, depth - step)
}

proof fn rules_agree(design: Design, fault: Fault, depth: Depth) {
  claim is_at_fault(design, fault, depth)
    == (profile.goes_below(design, depth)
      and fault.is_at(
        profile.level_at(design, depth),
        level_above(design, depth),
        is_at_fault_above(design, fault, depth),
      ))
}

// A piece has a fault all the way down, or not at all.
proof fn is_even(design: Design, fault: Fault, piece: Piece, depth: Depth) {
  require profile.describes(piece, design), piece.span.covers(depth)
  require profile.goes_below(design, depth)
  claim is_at_fault(design, fault, depth) == is_at_fault(design, fault, piece.span.top)

  if depth > piece.span.top {
    is_even(design, fault, piece, depth - step)
    rules_agree(design, fault, depth - step)
    rules_agree(design, fault, depth)
  }
}

// Returns the stretches that have the fault, with neighboring pieces joined into one.
fn spans_with(fault: Fault, pieces: [Piece], design: ProofOnly<Design>) -> List<Span> {
  proved require profile.is_unbroken(pieces)
  proved require every piece in pieces { profile.describes(piece, design) }
  proved require every depth: Depth {
    pieces.any(piece => piece.span.covers(depth)) == profile.goes_below(design, depth)
      and (depth < profile.reach(pieces)) == profile.goes_below(design, depth)
  }

  claim every depth: Depth {
    result.any(span => span.covers(depth)) == is_at_fault(design, fault, depth)
  }

  var spans = List<Span>(), above = Level {}, has_fault = false
  for at, piece in pieces {
    invariant above == level_above(design, profile.reach(pieces[..at]))
    invariant has_fault == is_at_fault_above(design, fault, profile.reach(pieces[..at]))
    invariant every depth: Depth {
      spans.any(span => span.covers(depth))
        == (depth < profile.reach(pieces[..at]) and is_at_fault(design, fault, depth))
    }

    has_fault = fault.is_at(piece.level, above, has_fault)
    prove has_fault == is_at_fault(design, fault, piece.span.top) by {
      rules_agree(design, fault, piece.span.top)
    }

    prove every depth: Depth {
      if piece.span.covers(depth) { is_at_fault(design, fault, depth) == has_fault }
    } by {
      if piece.span.covers(depth) { is_even(design, fault, piece, depth) }
    }

    above = piece.level
    if not has_fault { continue }
    if spans.last() is some(last) and last.bottom == piece.span.top {
      spans[spans.size - 1] = Span { top: last.top, bottom: piece.span.bottom }
    } else {
      spans.push(piece.span)
    }
  }

  spans
}

// Returns all that's wrong with a design, from the top down.
pub fn find(design: Design) -> List<Finding> {
  claim every finding in result {
    every depth: Depth {
      if finding.span.covers(depth) { is_at_fault(design, finding.fault, depth) }
    }
  }

  claim every fault: Fault {
    every depth: Depth {
      if is_at_fault(design, fault, depth) { names(result, fault, depth) }
    }
  }

  pieces = profile.cut(design)
  var findings = List<Finding>()
  for at, fault in Fault.all {
    invariant every done in Fault.all[..at] {
      every depth: Depth {
        if is_at_fault(design, done, depth) { names(findings, done, depth) }
      }
    }

    spans = spans_with(fault, pieces, proof_only(design))
    findings.append(spans.map(span => Finding { fault, span }))
  }

  findings.sorted_by(finding => finding.span.top)
}

pub spec fn names(findings: [Finding], fault: Fault, depth: Depth) -> Bool {
  any finding in findings { finding.fault == fault and finding.span.covers(depth) }
}

pub spec fn is_sound(design: Design) -> Bool {
  every fault: Fault {
    every depth: Depth { not is_at_fault(design, fault, depth) }
  }
}

// These state the harms directly, in case the rules above leave a way around them.

// No accepted well has a void or a double fill anywhere around its casing.
pub proof fn casing_is_surrounded_once(design: Design, pipe: Section, depth: Depth) {
  require is_sound(design), design.casings.has(pipe), pipe.span.covers(depth)
  claim design.layers.count(layer => layer.span.covers(depth)) == 1

  prove not is_at_fault(design, :no_hole, depth)
}

// In an accepted well, each layer of grout is wholly above or wholly below each screen.
pub proof fn no_screen_is_plugged(design: Design, grout: Layer, screen: Span) {
  require is_sound(design), design.layers.has(grout), design.screens.has(screen)
  require grout.material == :grout
  claim grout.span.bottom <= screen.top or screen.bottom <= grout.span.top

  // If they overlapped at all, both would cover the deeper of their two tops.
  prove not is_at_fault(design, :grout_on_screen, max(grout.span.top, screen.top))
}

// In an accepted well, gravel has something to lie on: the bottom of the hole, another layer, or
// rock that comes right in to the end of the casing.
pub proof fn gravel_is_held_up(design: Design, gravel: Layer, hole: Section) {
  foot = gravel.span.bottom

  require is_sound(design), design.layers.has(gravel), gravel.material == :gravel
  require design.holes.has(hole), hole.span.covers(foot)

  claim design.layers.any(layer => layer.span.covers(foot))
    or design.casings.any(pipe => pipe.span.bottom == foot and pipe.diameter >= hole.diameter)
}

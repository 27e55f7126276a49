// What a fault is, for the claims, and what follows from having none. It's written from README.md
// and NOTES.md in terms of the driller's own lines, and knows nothing of pieces or levels.
import ./design { Depth, Design, Section }
import ./faults { Fault, Finding }
import ./rings { Ring }
import ./true_rings

// All from `top` down to `depth` is below the casing's end, and the ring has no layer in any of it.
pub spec fn is_open(design: Design, ring: Ring, top: Depth, depth: Depth) -> Bool {
  own = true_rings.lines(design, ring)
  top <= depth
    and true_rings.goes_below(design, ring, depth)
    and own.pipes.all(pipe => pipe.span.bottom <= top)
    and own.layers.all(layer => layer.span.bottom <= top or depth < layer.span.top)
}

// Just one casing line ends at this depth, and the one wall below it is no wider.
pub spec fn stands_on_ledge(design: Design, ring: Ring, depth: Depth) -> Bool {
  true_rings.lines(design, ring).pipes.filter(pipe => pipe.span.bottom == depth) is [pipe]
    and true_rings.walls(design, ring, depth) is [wall]
    and wall <= pipe.diameter
}

pub spec fn is_at_fault(design: Design, ring: Ring, fault: Fault, depth: Depth) -> Bool {
  opaque
  own = true_rings.lines(design, ring)
  is_main = ring.pipe is none
  holes = design.holes.count(hole => hole.span.covers(depth))
  walls = true_rings.walls(design, ring, depth)
  pipes = own.pipes.count(pipe => pipe.span.covers(depth))
  layers = own.layers.count(layer => layer.span.covers(depth))
  is_screened = own.screens.any(screen => screen.covers(depth))
  is_tight = any wall in walls {
    any pipe in own.pipes { pipe.span.covers(depth) and pipe.diameter >= wall }
  }

  match fault {
    :no_hole => is_main and holes == 0 and true_rings.file_goes_below(design, depth)
    :hole_twice => is_main and holes > 1
    :no_casing => pipes == 0 and not is_screened and own.pipes.any(pipe => depth < pipe.span.top)
    :casing_twice => pipes > 1
    :casing_too_wide => is_tight and not true_rings.is_in_outer(ring, depth)
    :no_fit => is_tight and true_rings.is_in_outer(ring, depth)
    :screen_off_casing => is_screened and pipes == 0
    :unfilled => walls.size > 0
      and pipes > 0
      and layers == 0
      and true_rings.rest_at(design, ring, depth) is none
    :filled_twice => layers > 1
    :fill_below_pipe => ring.pipe is some(pipe) and pipe.bottom <= depth and layers > 0
    :pipe_too_deep => true_rings.is_too_deep(design, ring, depth)
    :grout_on_screen => is_screened and true_rings.is_filled_with(design, ring, :grout, depth)
    :rest_seal_on_screen => is_screened and true_rings.rest_at(design, ring, depth) == :seal
    :open_under_gravel => any layer in own.layers {
      layer.material == :gravel
        and is_open(design, ring, layer.span.bottom, depth)
        and not stands_on_ledge(design, ring, layer.span.bottom)
    }
  }
}

// The ring has that fault at every depth that's named.
pub spec fn is_true(finding: Finding, design: Design) -> Bool {
  every depth: Depth {
    if finding.span.covers(depth) {
      is_at_fault(design, finding.ring.value, finding.fault, depth)
    }
  }
}

pub spec fn names(findings: [Finding], ring: Ring, fault: Fault, depth: Depth) -> Bool {
  any finding in findings {
    finding.ring.value == ring and finding.fault == fault and finding.span.covers(depth)
  }
}

// Each of the ring's faults is named, at every depth that has it.
pub spec fn names_all(findings: [Finding], design: Design, ring: Ring) -> Bool {
  every fault: Fault {
    every depth: Depth {
      if is_at_fault(design, ring, fault, depth) { names(findings, ring, fault, depth) }
    }
  }
}

// The findings name every fault of every ring at all its depths, and nothing else.
pub spec fn are_faults_of(findings: [Finding], design: Design) -> Bool {
  (every ring in true_rings.all(design) { names_all(findings, design, ring) })
    and every finding in findings {
      true_rings.all(design).has(finding.ring.value) and is_true(finding, design)
    }
}

spec fn has_no_fault(design: Design, ring: Ring) -> Bool {
  every fault: Fault {
    every depth: Depth { not is_at_fault(design, ring, fault, depth) }
  }
}

pub spec fn is_sound(design: Design) -> Bool {
  every ring in true_rings.all(design) { has_no_fault(design, ring) }
}

// A ring's wall also depends on the hole, whose faults are among the main ring's.
pub spec fn is_sound_in(design: Design, ring: Ring) -> Bool {
  true_rings.all(design).has(ring)
    and has_no_fault(design, ring)
    and has_no_fault(design, true_rings.main_ring(design))
}

pub proof fn has_wall(design: Design, ring: Ring, depth: Depth) {
  require is_sound_in(design, ring), true_rings.goes_below(design, ring, depth)
  claim true_rings.walls(design, ring, depth).size == 1

  true_rings.each_ring_is_nested(design, ring)
  if true_rings.lines(design, ring).layers.first_where(one => depth < one.span.bottom)
      is some(layer) {
    prove not is_at_fault(design, ring, :fill_below_pipe, max(layer.span.top, depth))
  }

  true_rings.outer_ring_has_one_pipe(design, ring)
  prove if ring.pipe is some(pipe) { depth < pipe.bottom }
  prove true_rings.file_goes_below(design, depth)
  prove not is_at_fault(design, true_rings.main_ring(design), :no_hole, depth)
  prove not is_at_fault(design, true_rings.main_ring(design), :hole_twice, depth)
}

// How many times the file fills around a pipe, at a depth that the pipe reaches. `outside` is none
// for the well's casing.
pub spec fn times_filled(design: Design, outside: Text?, depth: Depth) -> Int {
  layers = design.layers.count(layer => layer.outside == outside and layer.span.covers(depth))
  if layers == 0 and design.rest is not none { 1 } else { layers }
}

pub proof fn is_filled_once(design: Design, ring: Ring, pipe: Section, depth: Depth) {
  own = true_rings.lines(design, ring)

  require is_sound_in(design, ring), own.pipes.has(pipe), pipe.span.covers(depth)

  claim times_filled(design, ring.pipe?.name, depth) == 1

  has_wall(design, ring, depth)
  prove not is_at_fault(design, ring, :unfilled, depth)
  prove not is_at_fault(design, ring, :filled_twice, depth)
}

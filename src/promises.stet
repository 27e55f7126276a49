// What a driller can rely on. Each promise states a harm directly, in case the rules in the true_
// files leave a way around it. Its `require` and `claim` lines say it all, and the rest is proof.
//
// The promise that the bags are never short is a claim of estimate.of.
import ./design { Depth, Design, Job, Layer, Outer, Section, Span }
import ./faults { Fault, Finding }
import ./job_file
import ./rings { Ring }
import ./rows { Row }
import ./true_faults { are_faults_of, is_at_fault, is_sound, times_filled }
import ./true_reading
import ./true_rings

// No accepted well has a void or a double fill anywhere around its casing.
pub proof fn casing_is_surrounded_once(design: Design, pipe: Section, depth: Depth) {
  require is_sound(design), design.casings.has(pipe), pipe.span.covers(depth)
  claim times_filled(design, none, depth) == 1

  true_faults.is_filled_once(design, true_rings.main_ring(design), pipe, depth)
}

// Nor has it around any outer casing, whose fill ends exactly where the pipe does.
pub proof fn outer_is_surrounded_once(design: Design, pipe: Outer, depth: Depth) {
  require is_sound(design), design.outers.has(pipe)
  claim if depth < pipe.bottom {
    times_filled(design, pipe.name, depth) == 1
  } else {
    design.layers.count(layer => layer.outside == pipe.name and layer.span.covers(depth)) == 0
  }

  true_rings.each_outer_has_a_ring(design, pipe)
  ring = true_rings.all(design).first_where(one => one.pipe == pipe) else Ring {}
  if depth < pipe.bottom {
    true_faults.is_filled_once(
      design,
      ring,
      Section { span: pipe.span(), diameter: pipe.outside },
      depth,
    )
  } else {
    prove not is_at_fault(design, ring, :fill_below_pipe, depth)
  }
}

// In an accepted well, each layer of grout in the main ring is wholly above or wholly below each
// screen.
pub proof fn no_screen_is_plugged(design: Design, grout: Layer, screen: Span) {
  require is_sound(design), design.layers.has(grout), design.screens.has(screen)
  require grout.material == :grout, grout.outside is none
  claim grout.span.bottom <= screen.top or screen.bottom <= grout.span.top

  // If they overlapped at all, both would cover the deeper of their two tops.
  depth = max(grout.span.top, screen.top)
  prove not is_at_fault(design, true_rings.main_ring(design), :grout_on_screen, depth)
}

// The same, in terms of the file itself: if it's accepted, no grout line of the main ring
// overlaps a screen line.
pub proof fn no_screen_line_is_plugged(text: Str, job: Job, grout: Layer, screen: Span) {
  entries = true_reading.of_text(text)

  require job_file.parse(text) returns parsed and identical(parsed, job), is_sound(job.design)
  require entries.has(:layer(grout)), entries.has(:screen(screen)), grout.material == :grout
  require grout.outside is none

  claim grout.span.bottom <= screen.top or screen.bottom <= grout.span.top

  no_screen_is_plugged(job.design, grout, screen)
}

// Nor is any part of a screen left to a rest line, whatever its material.
pub proof fn rest_plugs_no_screen(design: Design, screen: Span, depth: Depth) {
  require is_sound(design), design.screens.has(screen), screen.covers(depth)
  claim any layer in design.layers {
    layer.outside is none and layer.material != :grout and layer.span.covers(depth)
  }

  ring = true_rings.main_ring(design)
  prove not is_at_fault(design, ring, :screen_off_casing, depth)
  true_faults.has_wall(design, ring, depth)
  prove not is_at_fault(design, ring, :unfilled, depth)
  prove not is_at_fault(design, ring, :grout_on_screen, depth)
  prove not is_at_fault(design, ring, :rest_seal_on_screen, depth)
}

// In an accepted well, gravel has something to lie on: the bottom of the hole, another layer, a
// rest line's fill around the casing, or rock that comes right in to the end of the casing.
pub proof fn gravel_is_held_up(design: Design, gravel: Layer, hole: Section) {
  foot = gravel.span.bottom

  require is_sound(design), design.layers.has(gravel), gravel.material == :gravel
  require design.holes.has(hole), hole.span.covers(foot)

  claim design.layers.any(layer => layer.outside is none and layer.span.covers(foot))
    or (design.rest is not none and design.casings.any(pipe => pipe.span.covers(foot)))
    or design.casings.any(pipe => pipe.span.bottom == foot and pipe.diameter >= hole.diameter)

  ring = true_rings.main_ring(design)
  own = true_rings.lines(design, ring)
  if own.layers.any(layer => layer.span.covers(foot)) { return }
  if true_rings.rest_at(design, ring, foot) is not none { return }

  prove not is_at_fault(design, ring, :unfilled, foot)
  prove not is_at_fault(design, ring, :no_casing, foot)
  prove not is_at_fault(design, ring, :screen_off_casing, foot)
  prove true_faults.is_open(design, ring, foot, foot)

  // Open hole under gravel is accepted only at a ledge.
  prove not is_at_fault(design, ring, :open_under_gravel, foot)
  prove true_faults.stands_on_ledge(design, ring, foot)

  // No outer casing goes below the casing's end, so the ledge is rock.
  if ring.next_out is some(wall) {
    true_rings.each_ring_is_nested(design, ring)
    true_rings.each_outer_has_a_ring(design, wall)
    next = true_rings.all(design).first_where(one => one.pipe == wall) else Ring {}
    prove not is_at_fault(design, next, :pipe_too_deep, foot)
  }
}

// With a rest line, no finding is that the annulus is unfilled.
pub proof fn rest_leaves_no_gap(findings: [Finding], design: Design) {
  require are_faults_of(findings, design)
  claim design.rest is none or every finding in findings { finding.fault != :unfilled }
}

// A rest line mends gaps, and may plug a screen. It adds and hides no other fault.
pub proof fn rest_changes_no_other_fault(design: Design, ring: Ring, fault: Fault, depth: Depth) {
  require fault is not :unfilled | :grout_on_screen | :rest_seal_on_screen
  claim is_at_fault(design, ring, fault, depth)
    == is_at_fault(Design { ..design, rest: none }, ring, fault, depth)
}

// Whatever a rest line says, each layer line keeps its own depths and material in the table.
pub proof fn no_layer_is_replaced(
  row: Row,
  design: Design,
  ring: Ring,
  layer: Layer,
  depth: Depth,
) {
  require rows.shows(row, design, ring), row.span.covers(depth)
  require design.layers.has(layer), layer.outside == ring.pipe?.name, layer.span.covers(depth)
  claim row.material == layer.material
}

// Where there's no pipe, only a layer line can fill the hole.
pub proof fn open_hole_stays_open(row: Row, design: Design, ring: Ring, depth: Depth) {
  require rows.shows(row, design, ring), row.span.covers(depth), row.pipe is none
  claim row.material is none
    or design.layers.any(layer => layer.outside == ring.pipe?.name and layer.span.covers(depth))
}

// What a well's rings are, for the claims. It's written from README.md, and knows nothing of
// pieces.
import ./design { Depth, Design, Diameter, Material, Outer, Section, Span }
import ./profile { Lines }
import ./rings { Ring }

// Outer casings nest by depth, the shallowest outermost.
pub spec fn from_outside_in(design: Design) -> List<Outer> {
  design.outers.sorted_by(outer => outer.bottom)
}

// Each pipe has a ring around it, and the main ring comes last.
pub spec fn all(design: Design) -> List<Ring> {
  opaque

  claim result.size == design.outers.size + 1

  nested = from_outside_in(design)
  range_list(0, nested.size + 1)
    .map(at => Ring { pipe: nested.get(at), next_out: nested.get(at - 1) })
}

pub spec fn main_ring(design: Design) -> Ring {
  claim result.pipe is none and all(design).has(result)

  all(design)[design.outers.size]
}

// The ring's pipes are the file's, and no outer casing belongs between them.
pub spec fn is_nested(design: Design, ring: Ring) -> Bool {
  (if ring.pipe is some(pipe) { design.outers.has(pipe) })
    and (if ring.next_out is some(wall) { design.outers.has(wall) })
    and (if ring.pipe is some(pipe) and ring.next_out is some(wall) { wall.bottom <= pipe.bottom })
    and every other in design.outers {
      (ring.next_out is some(wall) and other.bottom <= wall.bottom)
        or (ring.pipe is some(pipe) and pipe.bottom <= other.bottom)
    }
}

// These two say what `all` is without sorting anything, in case it shares a slip with the code.
pub proof fn each_ring_is_nested(design: Design, ring: Ring) {
  require all(design).has(ring)
  claim is_nested(design, ring)
}

pub proof fn each_outer_has_a_ring(design: Design, pipe: Outer) {
  require design.outers.has(pipe)
  claim all(design).any(ring => ring.pipe == pipe)
}

// The ring's own pipe, screens and layers, without its wall.
pub spec fn lines(design: Design, ring: Ring) -> Lines {
  opaque
  layers = design.layers.filter(layer => layer.outside == ring.pipe?.name)
  pipe = ring.pipe else return Lines { pipes: design.casings, screens: design.screens, layers }
  casing = Section { span: Span { top: 0, bottom: pipe.bottom }, diameter: pipe.outside }
  Lines { pipes: [casing], layers }
}

// What the rest line puts in the ring at a depth. It fills along the ring's pipe, wherever no layer
// line does.
pub spec fn rest_at(design: Design, ring: Ring, depth: Depth) -> Material? {
  own = lines(design, ring)
  material = try design.rest
  if own.layers.any(layer => layer.span.covers(depth)) { return none }
  if own.pipes.any(pipe => pipe.span.covers(depth)) { material } else { none }
}

// A layer line or the rest line puts the material in the ring at this depth.
pub spec fn is_filled_with(design: Design, ring: Ring, material: Material, depth: Depth) -> Bool {
  lines(design, ring).layers.any(layer => layer.material == material and layer.span.covers(depth))
    or rest_at(design, ring, depth) == material
}

pub spec fn is_used(design: Design, ring: Ring, material: Material) -> Bool {
  opaque
  any depth: Depth { is_filled_with(design, ring, material, depth) }
}

pub spec fn is_used_anywhere(design: Design, material: Material) -> Bool {
  any ring in all(design) { is_used(design, ring, material) }
}

pub spec fn holes(design: Design, depth: Depth) -> List<Diameter> {
  design.holes.filter(hole => hole.span.covers(depth)).map(hole => hole.diameter)
}

pub spec fn is_in_outer(ring: Ring, depth: Depth) -> Bool {
  ring.next_out is some(outer) and depth < outer.bottom
}

// The diameters that the file gives for the ring's wall. An outer ring ends with its pipe.
pub spec fn walls(design: Design, ring: Ring, depth: Depth) -> List<Diameter> {
  if ring.next_out is some(outer) and depth < outer.bottom { return [outer.inside] }
  if ring.pipe is some(pipe) and pipe.bottom <= depth { return [] }
  holes(design, depth)
}

// The ring's pipe is an outer casing, and at this depth it's below the end of the well's own.
pub spec fn is_too_deep(design: Design, ring: Ring, depth: Depth) -> Bool {
  ring.pipe is some(pipe)
    and depth < pipe.bottom
    and design.casings.all(casing => casing.span.bottom <= depth)
}

// Some line of the file goes deeper than `depth`.
pub spec fn file_goes_below(design: Design, depth: Depth) -> Bool {
  design.holes.any(hole => depth < hole.span.bottom)
    or design.casings.any(pipe => depth < pipe.span.bottom)
    or design.screens.any(screen => depth < screen.bottom)
    or design.layers.any(layer => depth < layer.span.bottom)
    or design.outers.any(outer => depth < outer.bottom)
}

// The main ring goes as deep as the file does, and any other as deep as its own pipe or fill.
pub spec fn goes_below(design: Design, ring: Ring, depth: Depth) -> Bool {
  if ring.pipe is none { return file_goes_below(design, depth) }
  profile.goes_below(lines(design, ring), depth)
}

pub proof fn reaches_its_lines(design: Design, ring: Ring, depth: Depth) {
  claim if profile.goes_below(lines(design, ring), depth) { goes_below(design, ring, depth) }
}

pub proof fn outer_ring_has_one_pipe(design: Design, ring: Ring) {
  own = lines(design, ring)

  claim if ring.pipe is some(pipe) {
    own.holes.size == 0
      and own.screens.size == 0
      and own.pipes is [only]
      and only.span == pipe.span()
  }
}

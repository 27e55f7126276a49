// What a well's rings are, for the claims. It's written from README.md, and knows nothing of
// pieces.
import ./design { Depth, Design, Diameter, Section, Span }
import ./profile { Lines }
import ./rings { Ring }

// Outer casings nest by depth, the shallowest outermost, and the main ring comes last.
pub spec fn all(design: Design) -> List<Ring> {
  nested = design.outers.sorted_by(outer => outer.bottom)
  range_list(0, nested.size + 1)
    .map(at => Ring { pipe: nested.get(at), next_out: nested.get(at - 1) })
}

pub spec fn main_ring(design: Design) -> Ring { all(design)[design.outers.size] }

// The ring's own pipe, screens and layers, without its wall.
pub spec fn lines(design: Design, ring: Ring) -> Lines {
  opaque
  layers = design.layers.filter(layer => layer.outside == ring.pipe?.name)
  pipe = ring.pipe else return Lines { casings: design.casings, screens: design.screens, layers }
  casing = Section { span: Span { top: 0, bottom: pipe.bottom }, diameter: pipe.outside }
  Lines { casings: [casing], layers }
}

pub spec fn holes(design: Design, depth: Depth) -> List<Diameter> {
  design.holes.filter(hole => hole.span.covers(depth)).map(hole => hole.diameter)
}

pub spec fn is_in_outer(ring: Ring, depth: Depth) -> Bool {
  ring.next_out is some(outer) and depth < outer.bottom
}

// The diameters that the file gives for the ring's wall. An outer ring ends with its pipe.
pub spec fn walls(design: Design, ring: Ring, depth: Depth) -> List<Diameter> {
  if ring.next_out is some(outer) and depth < outer.bottom { return [outer.inside] }
  if ring.pipe is some(pipe) and pipe.bottom <= depth { return [] }
  holes(design, depth)
}

// The ring's pipe is an outer casing, and at this depth it's below the end of the well's own.
pub spec fn is_too_deep(design: Design, ring: Ring, depth: Depth) -> Bool {
  ring.pipe is some(pipe)
    and depth < pipe.bottom
    and design.casings.all(casing => casing.span.bottom <= depth)
}

// Some line of the file goes deeper than `depth`.
pub spec fn file_goes_below(design: Design, depth: Depth) -> Bool {
  design.holes.any(hole => depth < hole.span.bottom)
    or design.casings.any(pipe => depth < pipe.span.bottom)
    or design.screens.any(screen => depth < screen.bottom)
    or design.layers.any(layer => depth < layer.span.bottom)
    or design.outers.any(outer => depth < outer.bottom)
}

// The main ring goes as deep as the file does, and any other as deep as its own pipe or fill.
pub spec fn goes_below(design: Design, ring: Ring, depth: Depth) -> Bool {
  if ring.pipe is none { return file_goes_below(design, depth) }
  profile.goes_below(lines(design, ring), depth)
}

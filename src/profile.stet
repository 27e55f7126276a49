// Cuts a design into pieces, at each depth where anything starts or ends. Both the checks and the
// volumes are worked out from these pieces.
import ./design { Depth, Design, Diameter, Material, Span }

// All that a design puts at one depth. Where it's sound, no list has more than one item.
pub data Level {
  holes: List<Diameter>,
  casings: List<Diameter>,
  materials: List<Material>,
  has_screen: Bool,
  is_below_casing: Bool,
}

pub data Piece { span: Span, level: Level }

pub fn level_at(design: Design, depth: Depth) -> Level {
  Level {
    holes: design.holes.filter(hole => hole.span.covers(depth)).map(hole => hole.diameter),
    casings: design.casings.filter(pipe => pipe.span.covers(depth)).map(pipe => pipe.diameter),
    materials: design.layers.filter(layer => layer.span.covers(depth)).map(layer => layer.material),
    has_screen: design.screens.any(screen => screen.covers(depth)),
    is_below_casing: design.casings.all(pipe => pipe.span.bottom <= depth),
  }
}

fn all_spans(design: Design) -> List<Span> {
  design.holes.map(hole => hole.span)
    + design.casings.map(pipe => pipe.span)
    + design.screens
    + design.layers.map(layer => layer.span)
}

// Returns the first depth below `depth` at which a span starts or ends.
fn next_edge(spans: [Span], depth: Depth) -> Depth? {
  claim (result is none) == every span in spans { span.bottom <= depth }
  claim if result is some(edge) {
    depth < edge
      and every span in spans {
        not depth < span.top < edge and not depth < span.bottom < edge
      }
      and any span in spans { edge <= span.bottom }
  }

  spans
    .filter(span => span.bottom > depth)
    .map(span => if span.top > depth { span.top } else { span.bottom })
    .min()
}

// Some line of the design goes deeper than `depth`.
pub spec fn goes_below(design: Design, depth: Depth) -> Bool {
  design.holes.any(hole => depth < hole.span.bottom)
    or design.casings.any(pipe => depth < pipe.span.bottom)
    or design.screens.any(screen => depth < screen.bottom)
    or design.layers.any(layer => depth < layer.span.bottom)
}

// The depth that the pieces reach.
pub spec fn reach(pieces: [Piece]) -> Depth {
  if pieces.size == 0 { 0 } else { pieces[pieces.size - 1].span.bottom }
}

// The pieces run down from the ground, each starting where the one before it ends.
pub spec fn is_unbroken(pieces: [Piece]) -> Bool {
  every i in 0..pieces.size { pieces[i].span.top == reach(pieces[..i]) }
}

// The piece is right about every depth in it.
pub spec fn describes(piece: Piece, design: Design) -> Bool {
  every depth: Depth {
    if piece.span.covers(depth) { level_at(design, depth) == piece.level }
  }
}

// Nothing changes between one edge and the next.
proof fn is_level_between_edges(design: Design, top: Depth, depth: Depth) {
  require top <= depth
  require every span in all_spans(design) {
    not top < span.top <= depth and not top < span.bottom <= depth
  }

  claim level_at(design, depth) == level_at(design, top)

  filter_same(design.holes, hole => hole.span.covers(depth), hole => hole.span.covers(top))
  filter_same(design.casings, pipe => pipe.span.covers(depth), pipe => pipe.span.covers(top))
  filter_same(design.layers, layer => layer.span.covers(depth), layer => layer.span.covers(top))
}

// Returns the pieces from the ground to the deepest point that the design mentions.
pub fn cut(design: Design) -> List<Piece> {
  claim is_unbroken(result)
  claim every piece in result { describes(piece, design) }
  claim every depth: Depth {
    result.any(piece => piece.span.covers(depth)) == goes_below(design, depth)
  }

  claim every depth: Depth { (depth < reach(result)) == goes_below(design, depth) }

  spans = all_spans(design)

  // The loop runs until no span goes deeper, which is just where the design ends.
  prove every depth: Depth {
    goes_below(design, depth) == spans.any(span => depth < span.bottom)
  }

  var pieces = List<Piece>(), top: Depth = 0
  while next_edge(spans, top) is some(bottom) {
    invariant top == reach(pieces) and is_unbroken(pieces)
    invariant top == 0 or any span in spans { top <= span.bottom }
    invariant every depth: Depth {
      pieces.any(piece => piece.span.covers(depth)) == (depth < top)
    }

    piece = Piece { span: Span { top, bottom }, level: level_at(design, top) }
    prove every depth: Depth {
      if piece.span.covers(depth) { level_at(design, depth) == piece.level }
    } by {
      if piece.span.covers(depth) { is_level_between_edges(design, top, depth) }
    }

    pieces.push(piece)
    top = bottom
  }

  pieces
}

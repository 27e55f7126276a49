// Divides a well into rings, one around each pipe, and cuts each ring into pieces.
//
// The hole is cut just once, and each ring takes the stretch that's its wall. So the work stays at
// n log n, however many rings a hole line passes.
import ./design { Depth, Design, Layer, Outer, Sealant, Section, Span }
import ./profile { Level, Lines, Piece }
import ./true_rings

// The space around a pipe. Its wall is the next pipe out, and below that the hole.
pub data Ring {
  pipe: Outer? = none,  // none for the main ring, whose pipe is the well's casing
  next_out: Outer? = none,
}

pub fn Ring.is_main(self) -> Bool { @pipe is none }

pub data RingPieces { ring: Ring, pieces: List<Piece> }

// The drilled hole by itself, and the rings from the outermost in.
pub data WellPieces { hole: List<Piece>, rings: List<RingPieces> }

pub spec fn hole_at(design: Design, depth: Depth) -> Level {
  holes = true_rings.holes(design, depth)
  Level { wall: holes.min(), has_second_wall: holes.size > 1 }
}

spec fn wall_at(design: Design, ring: Ring, depth: Depth) -> Level {
  walls = true_rings.walls(design, ring, depth)
  Level {
    wall: walls.min(),
    has_second_wall: walls.size > 1,
    is_in_outer: true_rings.is_in_outer(ring, depth),
  }
}

spec fn level_without_rest(design: Design, ring: Ring, depth: Depth) -> Level {
  wall = wall_at(design, ring, depth)
  Level {
    ..profile.level_at(true_rings.lines(design, ring), depth),
    wall: wall.wall,
    has_second_wall: wall.has_second_wall,
    is_in_outer: wall.is_in_outer,
    is_too_deep: true_rings.is_too_deep(design, ring, depth),
  }
}

pub spec fn level_at(design: Design, ring: Ring, depth: Depth) -> Level {
  level_without_rest(design, ring, depth).with_rest(design.rest)
}

// The pieces cover just the depths that are in range, and have the true level at each.
spec fn is_true_cut(
  pieces: [Piece],
  is_in_range: fn(Depth) -> Bool,
  true_level: fn(Depth) -> Level,
) -> Bool {
  profile.is_unbroken(pieces)
    and (every depth: Depth { (depth < profile.reach(pieces)) == is_in_range(depth) })
    and every piece in pieces {
      every depth: Depth {
        if piece.span.covers(depth) { true_level(depth) == piece.level }
      }
    }
}

pub spec fn is_hole_of(pieces: [Piece], design: Design) -> Bool {
  is_true_cut(
    pieces,
    depth => true_rings.file_goes_below(design, depth),
    depth => hole_at(design, depth),
  )
}

pub spec fn is_cut_of(pieces: [Piece], design: Design, ring: Ring) -> Bool {
  is_true_cut(
    pieces,
    depth => true_rings.goes_below(design, ring, depth),
    depth => level_at(design, ring, depth),
  )
}

pub spec fn are_pieces_of(well: WellPieces, design: Design) -> Bool {
  is_hole_of(well.hole, design)
    and well.rings.map(one => one.ring) == true_rings.all(design)
    and every one in well.rings { is_cut_of(one.pieces, design, one.ring) }
}

// With no depths at all, that's the ground.
fn deepest(depths: [Depth]) -> Depth { depths.max() else 0 }

// Returns the drilled hole's pieces, down to the deepest depth in the file.
fn cut_hole(design: Design) -> List<Piece> {
  claim is_hole_of(result, design)

  floor = deepest(
    design.casings.map(pipe => pipe.span.bottom)
      + design.screens.map(screen => screen.bottom)
      + design.layers.map(layer => layer.span.bottom)
      + design.outers.map(outer => outer.bottom)
  )

  var pieces = profile.cut(Lines { holes: design.holes })
  prove every depth: Depth {
    every piece in pieces {
      if piece.span.covers(depth) { hole_at(design, depth) == piece.level }
    }
  } by {
    profile.is_covered_once(pieces, depth)
  }

  top = profile.end(pieces)
  if top < floor {
    pieces.push(Piece { span: Span { top, bottom: floor }, level: Level {} })
  }

  pieces
}

fn cut_wall(ring: Ring, hole: [Piece], design: ProofOnly<Design>) -> List<Piece> {
  proved require is_hole_of(hole, design), true_rings.is_nested(design, ring)
  claim profile.is_unbroken(result)
  claim profile.reach(result) == (ring.pipe?.bottom else profile.reach(hole))
  claim every depth: Depth {
    profile.level_in(result, depth) == wall_at(design, ring, depth)
  }

  prove not true_rings.file_goes_below(design, profile.reach(hole))
  var pieces = List<Piece>(), top: Depth = 0
  if ring.next_out is some(outer) {
    pieces.push(Piece {
      span: outer.span(),
      level: Level { wall: outer.inside, is_in_outer: true },
    })

    top = outer.bottom
  }

  floor = ring.pipe?.bottom else profile.end(hole)
  var at = hole.partition_point(piece => piece.span.bottom <= top)
  while top < floor {
    decreases hole.size - at
    invariant profile.is_unbroken(pieces) and top == profile.reach(pieces) and top <= floor

    // The hole's next piece takes up where the wall has got to.
    invariant if top < floor { 0 <= at < hole.size and hole[at].span.covers(top) }

    invariant every depth: Depth {
      profile.level_in(pieces, depth)
        == if depth < top { wall_at(design, ring, depth) } else { Level {} }
    }

    bottom = min(hole[at].span.bottom, floor)

    pieces.push(Piece { span: Span { top, bottom }, level: hole[at].level })
    top = bottom
    at += 1
  }

  pieces
}

// Cuts all of a ring but its wall. `layers` are the ring's own.
fn cut_contents(design: Design, ring: Ring, layers: [Layer], casing_end: Depth) -> List<Piece> {
  spec own = true_rings.lines(design, ring)

  proved require layers == own.layers
  proved require every depth: Depth {
    (casing_end <= depth) == design.casings.all(pipe => pipe.span.bottom <= depth)
  }

  claim profile.is_unbroken(result)
  claim every depth: Depth {
    (depth < profile.reach(result)) == profile.goes_below(own, depth)
  }

  claim every depth: Depth {
    profile.level_in(result, depth) == Level {
      ..profile.level_at(own, depth),
      is_too_deep: true_rings.is_too_deep(design, ring, depth),
    }
  }

  pipe = ring.pipe
    else return profile.cut(Lines { pipes: design.casings, screens: design.screens, layers })

  casing = Section { span: pipe.span(), diameter: pipe.outside }
  pieces = profile.cut(Lines { pipes: [casing], layers })
  if pipe.bottom <= casing_end { return pieces }

  excess = Span { top: casing_end, bottom: pipe.bottom }
  profile.overlay(pieces, profile.cut_line(excess, Level { is_too_deep: true }))
}

// Each of the rest line's stretches starts and ends where a pipe or a layer does, so it needs no
// pieces of its own.
fn fill_rest(take pieces: List<Piece>, rest: Sealant?) -> List<Piece> {
  claim result.size == (old pieces).size
  claim every at, piece in old pieces {
    result[at] == Piece { ..piece, level: piece.level.with_rest(rest) }
  }

  for edit piece in pieces { piece.level = piece.level.with_rest(rest) }
  pieces
}

fn nest(design: Design) -> List<Ring> {
  claim result == true_rings.all(design)

  nested = design.outers.sorted_by(outer => outer.bottom)
  proof stable_sorts_agree(
    nested,
    true_rings.from_outside_in(design),
    design.outers,
    (a, b) => a.bottom < b.bottom,
  )
  List.filled_by(nested.size + 1, at => Ring { pipe: nested.get(at), next_out: nested.get(at - 1) })
}

// Cuts each ring wherever a line of its own wall, pipe, screens or layers starts or ends.
pub fn cut(design: Design) -> WellPieces {
  claim are_pieces_of(result, design)

  hole = cut_hole(design)
  casing_end = deepest(design.casings.map(pipe => pipe.span.bottom))
  layers = design.layers.group_by(layer => layer.outside)
  var done = List<RingPieces>()
  all_rings = nest(design)
  for at, ring in all_rings {
    invariant done.map(one => one.ring) == all_rings[..at]
    invariant every one in done { is_cut_of(one.pieces, design, one.ring) }

    proof true_rings.each_ring_is_nested(design, ring)
    contents = cut_contents(design, ring, layers.get(ring.pipe?.name) else [], casing_end)
    pieces = profile.overlay(cut_wall(ring, hole, proof_only(design)), contents)
    prove every depth: Depth {
      profile.level_in(pieces, depth) == level_without_rest(design, ring, depth)
    }

    prove every depth: Depth {
      (depth < profile.reach(pieces)) == true_rings.goes_below(design, ring, depth)
    }

    prove every depth: Depth {
      every piece in pieces {
        if piece.span.covers(depth) { profile.level_in(pieces, depth) == piece.level }
      }
    } by {
      profile.is_covered_once(pieces, depth)
    }

    filled = fill_rest(pieces, design.rest)
    prove is_cut_of(filled, design, ring)
    done.push(RingPieces { ring, pieces: filled })
  }

  WellPieces { hole, rings: done }
}

// Cuts a set of lines into pieces, at each depth where anything starts or ends. Both the checks and
// the volumes are worked out from these pieces.
//
// Each line is cut by itself, and the results are laid over one another in pairs, as in a merge
// sort. So the work for n lines grows as n log n.
import ./design { Depth, Diameter, Layer, Material, Sealant, Section, Span }

// Lines of a design that lie together, such as one ring's. A pipe is the well's casing or an outer
// one.
pub data Lines {
  holes: List<Section> = [],
  pipes: List<Section> = [],
  screens: List<Span> = [],
  layers: List<Layer> = [],
}

// What the lines put at one depth. It stays this small however many lines overlap there.
// Where the design is sound, there's no second of anything.
pub data Level {
  wall: Diameter? = none,  // the narrowest
  has_second_wall: Bool = false,
  is_in_outer: Bool = false,  // The wall is the inside of an outer casing, and not the hole.

  pipe: Diameter? = none,  // the widest
  has_second_pipe: Bool = false,
  has_screen: Bool = false,
  is_below_pipe: Bool = true,
  is_too_deep: Bool = false,  // The pipe is an outer casing, below the end of the well's own.

  // Each material has a flag, since grout plugs a screen even where another layer overlaps it.
  has_gravel: Bool = false,
  has_seal: Bool = false,
  has_grout: Bool = false,
  has_second_layer: Bool = false,
  is_from_rest_line: Bool = false,
}

pub fn Level.is_filled(self) -> Bool { @has_gravel or @has_seal or @has_grout }

// Where layers overlap, this is only one of their materials.
pub fn Level.material(self) -> Material? {
  if @has_gravel { :gravel } else if @has_seal { :seal } else if @has_grout { :grout } else { none }
}

fn Level.filled_with(self, material: Material) -> Level {
  Level {
    ..self,
    has_gravel: material == :gravel,
    has_seal: material == :seal,
    has_grout: material == :grout,
  }
}

// What two sets of lines put at a depth between them.
fn Level.plus(self, other: Level) -> Level {
  var both = Level {
    wall: @wall else other.wall,
    pipe: @pipe else other.pipe,
    has_second_wall: @has_second_wall or other.has_second_wall,
    has_second_pipe: @has_second_pipe or other.has_second_pipe,
    has_second_layer: @has_second_layer or other.has_second_layer,
    has_gravel: @has_gravel or other.has_gravel,
    has_seal: @has_seal or other.has_seal,
    has_grout: @has_grout or other.has_grout,
    is_from_rest_line: @is_from_rest_line or other.is_from_rest_line,
    has_screen: @has_screen or other.has_screen,
    is_below_pipe: @is_below_pipe and other.is_below_pipe,
    is_in_outer: @is_in_outer or other.is_in_outer,
    is_too_deep: @is_too_deep or other.is_too_deep,
  }

  if @wall is some(one) and other.wall is some(another) {
    both.wall = min(one, another)
    both.has_second_wall = true
  }

  if @pipe is some(one) and other.pipe is some(another) {
    both.pipe = max(one, another)
    both.has_second_pipe = true
  }

  if @is_filled() and other.is_filled() { both.has_second_layer = true }
  both
}

// Adds the rest line's material, if there's a pipe here with no layer around it.
pub fn Level.with_rest(self, rest: Sealant?) -> Level {
  material = rest else return self
  if @pipe is none or @is_filled() { return self }
  Level { ..@filled_with(material), is_from_rest_line: true }
}

pub data Piece { span: Span, level: Level }

pub spec fn level_at(lines: Lines, depth: Depth) -> Level {
  holes = lines.holes.filter(hole => hole.span.covers(depth)).map(hole => hole.diameter)
  pipes = lines.pipes.filter(pipe => pipe.span.covers(depth)).map(pipe => pipe.diameter)
  materials = lines.layers.filter(layer => layer.span.covers(depth)).map(layer => layer.material)
  Level {
    wall: holes.min(),
    pipe: pipes.max(),
    has_second_wall: holes.size > 1,
    has_second_pipe: pipes.size > 1,
    has_second_layer: materials.size > 1,
    has_gravel: materials.has(:gravel),
    has_seal: materials.has(:seal),
    has_grout: materials.has(:grout),
    has_screen: lines.screens.any(screen => screen.covers(depth)),
    is_below_pipe: lines.pipes.all(pipe => pipe.span.bottom <= depth),
  }
}

// Some line goes deeper than `depth`.
pub spec fn goes_below(lines: Lines, depth: Depth) -> Bool {
  lines.holes.any(hole => depth < hole.span.bottom)
    or lines.pipes.any(pipe => depth < pipe.span.bottom)
    or lines.screens.any(screen => depth < screen.bottom)
    or lines.layers.any(layer => depth < layer.span.bottom)
}

// The depth that the pieces reach.
pub spec fn reach(pieces: [Piece]) -> Depth {
  if pieces.size == 0 { 0 } else { pieces[pieces.size - 1].span.bottom }
}

pub fn end(pieces: [Piece]) -> Depth {
  claim result == reach(pieces)

  pieces.last()?.span.bottom else 0
}

// The pieces run down from the ground, each starting where the one before it ends.
pub spec fn is_unbroken(pieces: [Piece]) -> Bool {
  every i in 0..pieces.size { pieces[i].span.top == reach(pieces[..i]) }
}

// What the pieces put at a depth. Below the last, there's nothing.
pub spec fn level_in(pieces: [Piece], depth: Depth) -> Level {
  last = pieces.last() else return Level {}
  if last.span.covers(depth) { last.level } else { level_in(pieces[..pieces.size - 1], depth) }
}

// A cut is a list of pieces. This is what all of them put at a depth between them.
spec fn level_in_all(cuts: [List<Piece>], depth: Depth) -> Level {
  last = cuts.last() else return Level {}
  level_in_all(cuts[..cuts.size - 1], depth).plus(level_in(last, depth))
}

spec fn any_goes_below(cuts: [List<Piece>], depth: Depth) -> Bool {
  any pieces in cuts { depth < reach(pieces) }
}

// Between them, the cuts have all that the lines have, and nothing else.
spec fn are_cuts_of(cuts: [List<Piece>], lines: Lines) -> Bool {
  (every pieces in cuts { is_unbroken(pieces) })
    and (every depth: Depth { level_in_all(cuts, depth) == level_at(lines, depth) })
    and every depth: Depth { any_goes_below(cuts, depth) == goes_below(lines, depth) }
}

// Unbroken pieces cover each depth down to their reach just once.
pub proof fn is_covered_once(pieces: [Piece], depth: Depth) {
  require is_unbroken(pieces)
  claim pieces.any(piece => piece.span.covers(depth)) == (depth < reach(pieces))
  claim every piece in pieces {
    if piece.span.covers(depth) { level_in(pieces, depth) == piece.level }
  }

  claim if depth >= reach(pieces) { level_in(pieces, depth) == Level {} }

  if pieces.size > 0 { is_covered_once(pieces[..pieces.size - 1], depth) }
}

pub proof fn none_passes_the_last(pieces: [Piece]) {
  require is_unbroken(pieces)
  claim every piece in pieces { piece.span.bottom <= reach(pieces) }

  if pieces.size > 0 { none_passes_the_last(pieces[..pieces.size - 1]) }
}

// Cuts one line, which puts `inside` along its span, and `above` between there and the ground.
pub fn cut_line(span: Span, inside: Level, above: Level = Level {}) -> List<Piece> {
  claim is_unbroken(result) and reach(result) == span.bottom
  claim every depth: Depth {
    level_in(result, depth)
      == if depth < span.top { above } else if depth < span.bottom { inside } else { Level {} }
  }

  own = Piece { span, level: inside }
  if span.top == 0 { return [own] }
  [Piece { span: Span { top: 0, bottom: span.top }, level: above }, own]
}

// Returns a cut for each line.
fn cut_lines(lines: Lines) -> List<List<Piece>> {
  claim are_cuts_of(result, lines)

  var cuts = List<List<Piece>>()
  for at, hole in lines.holes {
    invariant are_cuts_of(cuts, Lines { holes: lines.holes[..at] })

    cuts.push(cut_line(hole.span, Level { wall: hole.diameter }))
  }

  for at, pipe in lines.pipes {
    invariant are_cuts_of(cuts, Lines {
      ..lines,
      pipes: lines.pipes[..at],
      screens: [],
      layers: [],
    })

    above = Level { is_below_pipe: false }
    cuts.push(cut_line(pipe.span, Level { ..above, pipe: pipe.diameter }, above))
  }

  for at, screen in lines.screens {
    invariant are_cuts_of(cuts, Lines { ..lines, screens: lines.screens[..at], layers: [] })

    cuts.push(cut_line(screen, Level { has_screen: true }))
  }

  for at, layer in lines.layers {
    invariant are_cuts_of(cuts, Lines { ..lines, layers: lines.layers[..at] })

    filled = Level {}.filled_with(layer.material)

    // The level is a large record, so this one line's part in it is proved by itself.
    prove every depth: Depth {
      level_at(Lines { ..lines, layers: lines.layers[..at + 1] }, depth)
        == level_at(Lines { ..lines, layers: lines.layers[..at] }, depth)
          .plus(if layer.span.covers(depth) { filled } else { Level {} })
    }

    cuts.push(cut_line(layer.span, filled))
  }

  cuts
}

// Cuts wherever either does, and adds up their levels.
pub fn overlay(first: [Piece], second: [Piece]) -> List<Piece> {
  proved require is_unbroken(first), is_unbroken(second)
  claim is_unbroken(result) and reach(result) == max(reach(first), reach(second))
  claim every depth: Depth {
    level_in(result, depth) == level_in(first, depth).plus(level_in(second, depth))
  }

  var pieces = List<Piece>(), top: Depth = 0, i = 0, j = 0
  while i < first.size or j < second.size {
    decreases first.size - i + second.size - j
    invariant 0 <= i <= first.size and 0 <= j <= second.size
    invariant is_unbroken(pieces) and top == reach(pieces)
    invariant top == max(reach(first[..i]), reach(second[..j]))

    // Each one's next piece goes deeper than what's done, so no new piece is empty.
    invariant if i < first.size { top < first[i].span.bottom }
    invariant if j < second.size { top < second[j].span.bottom }

    invariant every depth: Depth {
      level_in(pieces, depth)
        == if depth < top { level_in(first, depth).plus(level_in(second, depth)) } else { Level {} }
    }

    // One that has run out adds nothing to the other's piece.
    a = first.get(i) else Piece { span: second[j].span, level: Level {} }
    b = second.get(j) else Piece { span: a.span, level: Level {} }
    bottom = min(a.span.bottom, b.span.bottom)
    prove every depth: Depth {
      if top <= depth < bottom {
        level_in(first, depth) == a.level and level_in(second, depth) == b.level
      }
    } by {
      is_covered_once(first, depth)
      is_covered_once(second, depth)
    }

    pieces.push(Piece { span: Span { top, bottom }, level: a.level.plus(b.level) })
    if i < first.size and a.span.bottom == bottom { i += 1 }
    if j < second.size and b.span.bottom == bottom { j += 1 }
    top = bottom
  }

  prove every depth: Depth {
    if depth >= top {
      level_in(first, depth) == Level {} and level_in(second, depth) == Level {}
    }
  } by {
    is_covered_once(first, depth)
    is_covered_once(second, depth)
  }

  pieces
}

// Lays each second cut over the one before it, which halves their number.
fn overlay_pairs(cuts: [List<Piece>]) -> List<List<Piece>> {
  proved require every pieces in cuts { is_unbroken(pieces) }
  claim result.size == (cuts.size + 1) / 2
  claim every pieces in result { is_unbroken(pieces) }
  claim every depth: Depth { level_in_all(result, depth) == level_in_all(cuts, depth) }
  claim every depth: Depth { any_goes_below(result, depth) == any_goes_below(cuts, depth) }

  var merged = List<List<Piece>>()
  for at, pieces in cuts {
    invariant merged.size == (at + 1) / 2
    invariant every depth: Depth {
      level_in_all(merged, depth) == level_in_all(cuts[..at], depth)
    }

    if at % 2 == 0 { merged.push(pieces) } else { merged[at / 2] = overlay(merged[at / 2], pieces) }
  }

  merged
}

// Returns the pieces from the ground to the deepest point that the lines mention.
pub fn cut(lines: Lines) -> List<Piece> {
  claim is_unbroken(result)
  claim every depth: Depth { level_in(result, depth) == level_at(lines, depth) }
  claim every depth: Depth { (depth < reach(result)) == goes_below(lines, depth) }

  var cuts = cut_lines(lines)
  while cuts.size > 1 {
    invariant are_cuts_of(cuts, lines)

    cuts = overlay_pairs(cuts)
  }

  cuts.pop() else []
}

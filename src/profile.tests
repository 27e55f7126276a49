import ./samples { layer, section, sound_well, span }

test "a design is cut wherever anything starts or ends" {
  pieces = cut(sound_well())
  expect pieces.map(piece => piece.span.top) == [0, 20, 60, 65, 70, 80, 95]
  expect pieces[5] == Piece {
    span: span(80, 95),
    level: Level {
      holes: [10],
      casings: [4],
      materials: [:gravel],
      has_screen: true,
      is_below_casing: false,
    },
  }
}

test "gaps and overlaps get pieces of their own, whatever the order" {
  pieces = cut(Design {
    holes: [section(5, 30, 8)],
    casings: [],
    screens: [],
    layers: [layer(:seal, 15, 30), layer(:grout, 5, 20)],
  })

  expect pieces.map(piece => piece.span) == [span(0, 5), span(5, 15), span(15, 20), span(20, 30)]
  expect pieces.map(piece => piece.level.materials) == [[], [:grout], [:seal, :grout], [:seal]]
}

expect cut(Design { holes: [], casings: [], screens: [], layers: [] }).is_empty()

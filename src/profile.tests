import ./samples { layer, section, sound_well, span }

test "a design is cut wherever anything starts or ends" {
  well = sound_well()
  pieces = cut(Lines {
    holes: well.holes,
    pipes: well.casings,
    screens: well.screens,
    layers: well.layers,
  })

  expect pieces.map(piece => piece.span.top) == [0, 20, 60, 65, 70, 80, 95]
  expect pieces[5] == Piece {
    span: span(80, 95),
    level: Level { wall: 10, pipe: 4, has_gravel: true, has_screen: true, is_below_pipe: false },
  }
}

test "gaps and overlaps get pieces of their own, whatever the order" {
  pieces = cut(Lines {
    holes: [section(5, 30, 8)],
    pipes: [],
    screens: [],
    layers: [layer(:seal, 15, 30), layer(:grout, 5, 20)],
  })

  expect pieces.map(piece => piece.span) == [span(0, 5), span(5, 15), span(15, 20), span(20, 30)]
  expect pieces.map(piece => piece.level.material()) == [none, :grout, :seal, :seal]
  expect pieces.map(piece => piece.level.has_second_layer) == [false, false, true, false]
  expect pieces.map(piece => piece.level.has_grout) == [false, true, true, false]
}

expect cut(Lines { holes: [], pipes: [], screens: [], layers: [] }).is_empty()

test "where lines overlap, the narrowest hole and the widest casing are kept" {
  pieces = cut(Lines {
    holes: [section(0, 30, 10), section(10, 20, 7), section(0, 30, 9)],
    pipes: [section(0, 30, 4), section(0, 10, 8), section(0, 20, 6)],
    screens: [],
    layers: [],
  })

  expect pieces.map(piece => piece.level.wall) == [9, 7, 9]
  expect pieces.map(piece => piece.level.pipe) == [8, 6, 4]
}

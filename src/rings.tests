import ./design { Diameter }
import ./samples { deep_well, section, sound_well, span }

fn rings_of(design: Design) -> List<RingPieces> { cut(design).rings }

fn walls(one: RingPieces) -> List<(Span, Diameter?, Bool)> {
  one.pieces.map(piece => (piece.span, piece.level.wall, piece.level.is_in_outer))
}

test "a well without outer casings is one ring" {
  expect rings_of(sound_well()) is [only]
    and only.ring == Ring {}
    and only.pieces.map(piece => piece.span.top) == [0, 20, 60, 65, 70, 80, 95]
}

test "outer casings nest by depth, whatever their order in the file" {
  expect rings_of(deep_well()).map(one => (one.ring.pipe?.bottom, one.ring.next_out?.bottom))
    == [(40, none), (90, 40), (none, 90)]
}

test "a ring's wall is the next pipe out and then the hole, and no other line cuts it" {
  holes = [section(0, 10, 30), section(10, 50, 24), section(50, 95, 17), section(95, 200, 12)]
  expect rings_of(Design { ..deep_well(), holes }).map(one => walls(one)) == [
    [(span(0, 10), 30, false), (span(10, 40), 24, false)],
    [(span(0, 40), 19, true), (span(40, 50), 24, false), (span(50, 90), 17, false)],
    [
      (span(0, 90), 13, true),
      (span(90, 95), 17, false),
      (span(95, 160), 12, false),
      (span(160, 170), 12, false),
      (span(170, 200), 12, false),
    ],
  ]
}

test "the hole is cut down to the deepest depth in the file" {
  design = Design { ..deep_well(), holes: [section(0, 50, 24)] }
  expect cut_hole(design).map(piece => (piece.span, piece.level.wall))
    == [(span(0, 50), 24), (span(50, 200), none)]
}

import ./design { Layer, Material, Section }
import ./samples { deep_well, grout_outside, layer, outer, section, sound_well, span }

fn finding(fault: Fault, top: Depth, bottom: Depth) -> Finding {
  Finding { ring: Frozen.of(Ring {}), fault, span: span(top, bottom) }
}

fn find(design: Design) -> List<Finding> { of(rings.cut(design), proof_only(design)) }

fn with_layers(layers: List<Layer>) -> List<Finding> { find(Design { ..sound_well(), layers }) }

expect find(sound_well()) == []

test "gaps at the top, in the middle and at the bottom are all named" {
  expect with_layers([layer(:gravel, 65, 99), layer(:grout, 2, 60)])
    == [finding(:unfilled, 0, 2), finding(:unfilled, 60, 65), finding(:unfilled, 99, 100)]
}

test "a gap that crosses changes of diameter is named once" {
  expect with_layers([]) == [finding(:unfilled, 0, 100)]
}

test "the smallest gap and the smallest overlap count" {
  expect with_layers([layer(:grout, 0, 59.999999), layer(:gravel, 60, 100)])
    == [finding(:unfilled, 59.999999, 60)]
  expect with_layers([layer(:grout, 0, 60.000001), layer(:gravel, 60, 100)])
    == [finding(:filled_twice, 60, 60.000001)]
}

test "a layer inside another fills it twice, even with the same material" {
  expect with_layers([layer(:gravel, 0, 100), layer(:gravel, 10, 30)])
    == [finding(:filled_twice, 10, 30)]
}

test "grout may not lie against any part of a screen" {
  expect with_layers([layer(:grout, 0, 81), layer(:gravel, 81, 100)])
    == [finding(:grout_on_screen, 80, 81)]
  expect with_layers([layer(:gravel, 0, 94), layer(:grout, 94, 100)])
    == [finding(:grout_on_screen, 94, 95)]
  expect with_layers([layer(:grout, 0, 100)]) == [finding(:grout_on_screen, 80, 95)]
  expect with_layers([layer(:gravel, 0, 100), layer(:grout, 85, 86)])
    == [finding(:filled_twice, 85, 86), finding(:grout_on_screen, 85, 86)]
}

test "grout may meet the ends of a screen" {
  expect with_layers([layer(:grout, 0, 80), layer(:gravel, 80, 95), layer(:grout, 95, 100)]) == []
}

test "the hole below the casing may be left open, but not under gravel" {
  deeper = Design { ..sound_well(), holes: [section(0, 300, 10)] }
  expect find(deeper) == [finding(:open_under_gravel, 100, 300)]
  expect find(Design { ..deeper, layers: [layer(:seal, 0, 100)] }) == []
}

test "the hole has one diameter at each depth that's used" {
  holes = [section(1, 30, 12), section(20, 90, 10)]
  expect find(Design { ..sound_well(), holes })
    == [finding(:no_hole, 0, 1), finding(:hole_twice, 20, 30), finding(:no_hole, 90, 100)]
}

test "the casing is one pipe that fits the hole and takes in the screens" {
  casings = [section(5, 50, 10), section(45, 85, 4)]
  expect find(Design { ..sound_well(), casings }) == [
    finding(:no_casing, 0, 5),
    finding(:casing_too_wide, 20, 50),
    finding(:casing_twice, 45, 50),
    finding(:screen_off_casing, 85, 95),
  ]
}

// The sound well's casing is 4 wide where it ends, at 100, and so does its gravel.
fn drilled_on(holes: List<Section>, layers: List<Layer> = []) -> Design {
  well = sound_well()
  Design { ..well, holes: well.holes + holes, layers: well.layers + layers }
}

test "open hole under gravel is named once, down to the next layer or the deepest depth" {
  holes: List<Section> = [section(100, 120, 10), section(120, 150, 3)]
  expect find(drilled_on(holes)) == [finding(:open_under_gravel, 100, 150)]
  expect find(drilled_on(holes, [layer(:seal, 100.000001, 110), layer(:gravel, 130, 140)]))
    == [finding(:open_under_gravel, 100, 100.000001), finding(:open_under_gravel, 140, 150)]
}

test "open hole may lie under grout, seal or a ledge, even with a layer deeper down" {
  plug = layer(:gravel, 140, 150)
  lid = layer(each(Material.grout, Material.seal), 100, 100.000001)
  expect find(drilled_on([section(100, 150, 10)], [lid, plug])) == []
  expect find(drilled_on([section(100, 110, 4), section(110, 150, 10)], [plug])) == []
}

test "a ledge is no wider than the casing, and exactly at its end" {
  expect find(drilled_on([section(100, 150, 4.000001)])) == [finding(:open_under_gravel, 100, 150)]
  expect find(drilled_on([section(100, 150, 4)], [layer(:gravel, 100, 100.000001)]))
    == [finding(:open_under_gravel, 100.000001, 150)]
}

test "a ledge needs a single diameter for both, and its fault is listed last" {
  open = finding(:open_under_gravel, 100, 150)
  expect find(drilled_on([section(110, 150, 4)])) == [finding(:no_hole, 100, 110), open]
  expect find(drilled_on([section(100, 150, 4), section(100, 110, 4)]))
    == [finding(:hole_twice, 100, 110), open]

  var doubled = drilled_on([section(100, 150, 4)])
  doubled.casings.push(section(99, 100, 4))
  expect find(doubled) == [finding(:casing_twice, 99, 100), open]
}

test "gravel falls in even if another layer overlaps it" {
  layers: List<Layer> = [layer(:seal, 100, 110), layer(:gravel, 105, 110)]
  expect find(drilled_on([section(100, 150, 10)], layers))
    == [finding(:filled_twice, 105, 110), finding(:open_under_gravel, 110, 150)]
}

test "gravel that stops short of the casing's end leaves only a gap" {
  expect find(Design { ..drilled_on([section(100, 150, 10)]), layers: [layer(:gravel, 0, 99)] })
    == [finding(:unfilled, 99, 100)]
}

// Returns each finding as its ring, its fault and its depths.
fn by_ring(design: Design) -> List<(Text, Fault, Span)> {
  find(design).map(found => (found.ring.pipe?.name else "main", found.fault, found.span))
}

fn deep_well_with(layers: List<Layer>) -> Design {
  Design { ..deep_well(), layers: deep_well().layers + layers }
}

expect find(deep_well()) == []

test "a layer fills only its own ring, and the outermost ring is named first" {
  expect by_ring(Design { ..deep_well(), layers: [grout_outside("surface", 0.000001, 90)] }) == [
    ("conductor", :unfilled, span(0, 40)),
    ("surface", :unfilled, span(0, 0.000001)),
    ("main", :unfilled, span(0, 200)),
  ]
}

test "an outer ring's fill may not overlap, or run below its pipe" {
  layers = [grout_outside("conductor", 39, 45), grout_outside("conductor", 44, 50)]
  expect by_ring(deep_well_with(layers)) == [
    ("conductor", :filled_twice, span(39, 40)),
    ("conductor", :fill_below_pipe, span(40, 50)),
    ("conductor", :filled_twice, span(44, 45)),
  ]
}

test "each pipe has to be narrower than its own wall, and is compared with nothing else" {
  expect by_ring(Design {
    ..deep_well(),
    outers: [outer("conductor", 40, 23.999999, 17), outer("surface", 90, 16.999999, 6.000001)],
  }) == []

  expect by_ring(Design {
    ..deep_well(),
    outers: [outer("conductor", 40, 24, 17), outer("surface", 90, 17, 6)],
  })
    == [
      ("conductor", :casing_too_wide, span(0, 40)),
      ("surface", :no_fit, span(0, 40)),
      ("main", :no_fit, span(0, 90)),
      ("surface", :casing_too_wide, span(40, 90)),
    ]
  expect by_ring(Design { ..deep_well(), casings: [section(0, 200, 30)] })
    == [("main", :no_fit, span(0, 90)), ("main", :casing_too_wide, span(90, 200))]
}

test "an outer casing may end with the casing, but not below it" {
  unscreened = Design { ..deep_well(), screens: [] }
  expect by_ring(Design { ..unscreened, casings: [section(0, 90, 6)] }) == []
  expect by_ring(Design { ..unscreened, casings: [section(0, 39, 6)] })
    == [("conductor", :pipe_too_deep, span(39, 40)), ("surface", :pipe_too_deep, span(39, 90))]
}

test "a missing or doubled hole diameter is named once, whichever rings it passes" {
  expect by_ring(Design { ..deep_well(), holes: [section(0, 30, 24), section(100, 200, 12)] })
    == [("main", :no_hole, span(30, 100))]
  expect by_ring(Design { ..deep_well(), holes: [section(0, 200, 24), section(30, 100, 24)] })
    == [("main", :hole_twice, span(30, 100))]
}

test "a ring is called unfilled only where it has a wall" {
  expect by_ring(Design { ..deep_well(), holes: [section(90, 200, 12)], layers: [] }) == [
    ("surface", :unfilled, span(0, 40)),
    ("main", :no_hole, span(0, 90)),
    ("main", :unfilled, span(0, 200)),
  ]
}

test "an outer ring's fill may be the deepest depth in the file" {
  expect by_ring(deep_well_with([grout_outside("surface", 205, 210)])) == [
    ("main", :no_hole, span(200, 210)),
    ("main", :open_under_gravel, span(200, 210)),
    ("surface", :fill_below_pipe, span(205, 210)),
  ]
}

test "only the main ring's grout can be against a screen" {
  expect by_ring(Design { ..deep_well(), screens: [span(30, 100)] })
    == [("main", :grout_on_screen, span(30, 100))]
}

test "a rest line leaves no ring unfilled, and hides no overlap" {
  layers = [layer(:gravel, 160, 200), layer(:seal, 150, 161)]
  expect by_ring(Design { ..deep_well(), layers, rest: :grout })
    == [("main", :filled_twice, span(160, 161))]
}

test "neither a rest line's grout nor its seal may lie against a screen" {
  design = Design { ..sound_well(), layers: [layer(:gravel, 80.000001, 90)] }
  expect find(Design { ..design, rest: :grout })
    == [finding(:grout_on_screen, 80, 80.000001), finding(:grout_on_screen, 90, 95)]
  expect find(Design { ..design, rest: :seal })
    == [finding(:rest_seal_on_screen, 80, 80.000001), finding(:rest_seal_on_screen, 90, 95)]
}

test "rest seal against screens is named once, inside an outer casing and below it" {
  screens: List<Span> = [span(30, 60), span(50, 95), span(95, 100)]
  layers: List<Layer> = [grout_outside("surface", 0, 90)]
  expect by_ring(Design { ..deep_well(), screens, layers, rest: :seal })
    == [("main", :rest_seal_on_screen, span(30, 100))]
}

test "a rest line doesn't hold up gravel below the casing" {
  expect find(Design { ..drilled_on([section(100, 150, 10)]), rest: :grout })
    == [finding(:open_under_gravel, 100, 150)]
}

test "a rest line fills once along the casing lines, whatever is wrong with the diameters" {
  (rest, plugged) =
    each((Material.grout, Fault.grout_on_screen), (Material.seal, Fault.rest_seal_on_screen))
  expect find(Design {
    holes: [section(0, 82, 10)],
    casings: [section(5, 50, 6), section(45, 85, 4), section(90, 100, 4)],
    screens: [span(80, 95)],
    layers: [],
    rest,
  })
    == [
      finding(:no_casing, 0, 5),
      finding(:casing_twice, 45, 50),
      finding(plugged, 80, 85),
      finding(:no_hole, 82, 100),
      finding(:screen_off_casing, 85, 90),
      finding(plugged, 90, 95),
    ]
}

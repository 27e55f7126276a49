import ./design { Design, Job, Layer, Section, Supply }
import ./samples { deep_well, job_for, layer, outer, section, sound_well, span }

fn cautions_for(design: Design) -> List<Caution> { find(estimate.of(job_for(design)), :us) }

fn under(value: Length) -> Limit<Length> { Limit { side: :under, value } }

expect cautions_for(sound_well()) == []

test "grout that meets either end of a screen" {
  layers: List<Layer> = [layer(:grout, 0, 80), layer(:gravel, 80, 95), layer(:grout, 95, 100)]
  expect cautions_for(Design { ..sound_well(), layers })
    == [:grout_meets_screen(80), :grout_meets_screen(95)]
}

test "grout needs no least clearance from a screen" {
  layers: List<Layer> = [layer(:grout, 0, 79.999999), layer(:gravel, 79.999999, 100)]
  expect cautions_for(Design { ..sound_well(), layers }) == []
}

test "casing is compared only with the hole at its own depth" {
  holes: List<Section> = [section(0, 20, 6), section(20, 100, 10)]
  casings: List<Section> = [section(0, 20, 4), section(20, 100, 8)]
  expect cautions_for(Design { ..sound_well(), holes, casings }) == []
}

test "seal against a screen" {
  layers: List<Layer> = [layer(:seal, 0, 82), layer(:gravel, 82, 100)]
  expect cautions_for(Design { ..sound_well(), layers }) == [:seal_on_screen(span(80, 82))]
}

test "open hole below the casing" {
  holes: List<Section> = [section(0, 100, 10), section(100, 130, 4)]
  expect cautions_for(Design { ..sound_well(), holes }) == [:open_hole(span(100, 130))]
}

// The hole is likely in either units, apart from its last two stretches, which are below the
// casing.
fn with_hole(units: Units, diameter: Diameter) -> List<Caution> {
  design = Design {
    ..sound_well(),
    holes: [section(0, 100, 58), section(100, 110, diameter), section(110, 120, diameter)],
    layers: [layer(:seal, 0, 10), layer(:gravel, 10, 120)],
  }

  find(estimate.of(Job { ..job_for(design), units }), units)
}

test "a hole past the limit for its units is questioned once, and one at the limit isn't" {
  expect with_hole(:us, each(0.000001, 49, 60)) == []
  expect with_hole(:us, 60.000001) == [:unlikely_hole(Limit { side: :over, value: 60 })]
  expect with_hole(:metric, each(50, 61, 5000)) == []
  expect with_hole(:metric, 49.999999) == [:unlikely_hole(under(50))]
}

// The sound well's layers are grout, seal and gravel, in that order. Its hole is made wide enough
// to be likely in either units.
fn with_bags(units: Units, bag_volume: BagVolume) -> List<Caution> {
  design = Design { ..sound_well(), holes: [section(0, 100, 58)] }
  supplies =
    Map.of(Material.all.reversed(), material => (material, Supply { bag_volume, waste: 0 }))
  find(estimate.of(Job { units, design, supplies }), units)
}

test "each bag past the limit for its units is questioned, and one at the limit isn't" {
  units = each(Units.all)
  limit: BagVolume = if units == :us { 10 } else { 300 }
  expect with_bags(units, limit) == []

  over = limit + 0.000001
  expect with_bags(units, over)
    == [:large_bag(:gravel, over), :large_bag(:seal, over), :large_bag(:grout, over)]
}

test "the units are questioned by any ring's hole, and never by a pipe's inside" {
  diameter: Diameter = each(49.999999, 50)
  holes: List<Section> = [section(0, 10, diameter), section(10, 200, 55)]
  job = Job { ..job_for(Design { ..deep_well(), holes }), units: :metric }

  // Every row is thin, but that's said only if the units aren't questioned.
  thin: List<Caution> = [
    :thin_ring(span(0, 10), "conductor", under(25)),
    :thin_ring(span(10, 40), "conductor", under(25)),
    :thin_ring(span(0, 40), "surface", under(25)),
    :thin_ring(span(40, 90), "surface", under(25)),
    :thin_ring(span(0, 90), none, under(25)),
    :thin_ring(span(90, 160), none, under(25)),
    :thin_ring(span(160, 170), none, under(25)),
    :thin_ring(span(170, 200), none, under(25)),
  ]
  expected: List<Caution> = if diameter < 50 { [:unlikely_hole(under(50))] } else { thin }
  expect find(estimate.of(job), :metric) == expected
}

test "a bag is questioned once, whichever rings use it" {
  var design = deep_well()
  design.layers[0] = Layer { span: span(0, 40), material: :seal, outside: "conductor" }
  supplies = Map.of(Material.all, material => (material, Supply { bag_volume: 50, waste: 0 }))
  expect find(estimate.of(Job { units: :us, design, supplies }), :us)
    == [:large_bag(:gravel, 50), :large_bag(:seal, 50), :large_bag(:grout, 50)]
}

test "each row of a screen inside an outer casing is cautioned, and outer fill isn't" {
  var design = Design { ..deep_well(), screens: [span(40, 100)] }
  design.layers[2] = layer(:seal, 0, 50)
  design.layers[3] = layer(:gravel, 50, 200)
  expect cautions_for(design) == [
    :seal_on_screen(span(40, 50)),
    :screen_in_outer(span(40, 50), "surface"),
    :screen_in_outer(span(50, 90), "surface"),
  ]
}

// A well with no screen. Its casing ends at 100, and its hole narrows at 200 and ends at 300.
fn bedrock_well(below: List<Layer>) -> Design {
  Design {
    holes: [section(0, 200, 10), section(200, 300, 6)],
    casings: [section(0, 100, 6)],
    screens: [],
    layers: [layer(:seal, 0, 100)] + below,
  }
}

test "a plugged hole is named once, whatever its rows, unless there's a screen" {
  design = bedrock_well([layer(:grout, 100, 150), layer(:seal, 150, 300)])
  expect cautions_for(design) == [:plugged_hole(span(100, 300))]
  expect cautions_for(Design { ..design, screens: [span(5, 6)] }) == [:seal_on_screen(span(5, 6))]
}

test "the least gravel or open hole below the casing lets water in" {
  grout = layer(:grout, 100, 299.999999)
  expect cautions_for(bedrock_well([grout])) == [:open_hole(span(299.999999, 300))]
  expect cautions_for(bedrock_well([grout, layer(:gravel, 299.999999, 300)])) == []
}

test "any thickness above the highest screen keeps surface water out, a rest line's too" {
  material = each(Material.seal, Material.grout)
  gravel: List<Layer> = [layer(:gravel, 0, 50), layer(:gravel, 50.000001, 100)]
  design = each(
    Design { ..sound_well(), layers: gravel + [layer(material, 50, 50.000001)] },
    Design { ..sound_well(), layers: gravel, rest: material },
  )
  expect cautions_for(design) == []
  expect cautions_for(Design { ..design, screens: [span(80, 95), span(30, 40)] })
    == [:no_surface_seal]
}

test "seal that starts at the top of a screen isn't above it" {
  expect cautions_for(Design { ..bedrock_well([layer(:gravel, 100, 300)]), screens: [span(0, 5)] })
    == [:seal_on_screen(span(0, 5)), :no_surface_seal]
}

test "with no screen, the surface seal has to start above the casing's end" {
  top: Depth = each(99.999999, 100)
  layers: List<Layer> = [layer(:gravel, 0, top), layer(:grout, top, 110), layer(:gravel, 110, 300)]
  expected: List<Caution> = if top < 100 { [] } else { [:no_surface_seal] }
  expect cautions_for(Design { ..bedrock_well([]), layers }) == expected
}

test "a well with an outer casing needs no surface seal in its main ring" {
  var design = deep_well()
  design.layers[2] = layer(:gravel, 0, 160)
  expect cautions_for(design) == []
}

test "a ring under the limit for its units is thin, and one at the limit isn't" {
  units = each(Units.all)
  thinnest: Length = if units == :us { 1 } else { 25 }
  limit: Diameter = if units == :us { 8 } else { 56 }
  hole: Diameter = each(limit, limit - 0.000001)
  design = Design { ..sound_well(), holes: [section(0, 20, hole), section(20, 100, 58)] }
  expected: List<Caution> = if hole < limit {
    [:thin_ring(span(0, 20), none, under(thinnest))]
  } else {
    []
  }

  expect find(estimate.of(Job { ..job_for(design), units }), units) == expected
}

test "a thin ring comes after its row's other cautions" {
  design = Design {
    holes: [section(0, 30, 12)],
    casings: [section(0, 30, 6)],
    screens: [span(10, 20)],
    layers: [layer(:seal, 10, 20)],
    outers: [outer("top", 30, 8, 7.5)],
    rest: :grout,
  }

  expect cautions_for(design) == [
    :thin_ring(span(0, 10), none, under(1)),
    :grout_meets_screen(10),
    :seal_on_screen(span(10, 20)),
    :screen_in_outer(span(10, 20), "top"),
    :thin_ring(span(10, 20), none, under(1)),
    :grout_meets_screen(20),
    :thin_ring(span(20, 30), none, under(1)),
  ]
}

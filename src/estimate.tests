import ./design { Design, Layer }
import ./samples { deep_well, job_for, layer, section, sound_well, span }

fn bags(design: Design) -> List<(Material, Int?)> {
  of(job_for(design)).totals.map(total => (total.material, total.bags.to_int()))
}

test "a layer that crosses a change of either diameter is figured piece by piece" {
  estimate = of(job_for(sound_well()))
  expect estimate.rings[0].rows.map(row => row.volume().hundredths(:us).to_int())
    == [1179, 1397, 175, 175, 459, 688, 230]

  // Grout is 11.781 + 13.963 cubic feet, and gravel 1.745 + 13.744.
  expect bags(sound_well()) == [(:gravel, 35), (:seal, 4), (:grout, 57)]
}

test "cutting a layer into many takes no more bags" {
  thin = List<Layer>.filled_by(100, foot => layer(:gravel, Depth(foot), Depth(foot + 1)))
  expect bags(Design { ..sound_well(), layers: thin })
    == bags(Design { ..sound_well(), layers: [layer(:gravel, 0, 100)] })
}

test "below the casing, a layer fills the whole hole, and open hole takes nothing" {
  // 2.356 cubic feet around the casing, and 3.142 below it.
  design = Design {
    holes: [section(0, 50, 12)],
    casings: [section(0, 4, 6)],
    screens: [],
    layers: [layer(:grout, 0, 8)],
  }

  expect bags(design) == [(:grout, 13)]
  expect of(job_for(design)).rings[0].rows.map(row => row.material) == [:grout, :grout, none]
}

test "a faulty design gets no estimate" {
  design = Design { ..sound_well(), layers: [layer(:gravel, 1, 100)] }
  expect of(job_for(design)) fails Rejected { findings: [Finding { fault: :unfilled, .. }] }
}

test "each ring's bags are rounded up by themselves, and then added" {
  estimate = of(job_for(deep_well()))

  // The grout is 38.397, 61.359 and 106.520 cubic feet, which together would take 454 bags.
  expect estimate.rings.map(figures => figures.orders.map(order => order.bags.to_int()))
    == [[85], [135], [52, 235]]
  expect bags(deep_well()) == [(:gravel, 52), (:grout, 455)]
}

test "a material that only an outer ring uses is still bought" {
  var design = deep_well()
  design.layers[0] = Layer { span: span(0, 40), material: :seal, outside: "conductor" }
  expect bags(design) == [(:gravel, 52), (:seal, 85), (:grout, 370)]
}

test "a rest line gives the estimate of the layers that it stands for" {
  short = Design { ..deep_well(), layers: [layer(:gravel, 160, 200)], rest: :grout }
  expect of(job_for(short)) == of(job_for(deep_well()))
}

test "a rest line's stretches are added to the ring's layers before the bags are rounded up" {
  thin = List<Layer>.filled_by(50, at => layer(:seal, Depth(2 * at), Depth(2 * at + 1)))
  unscreened = Design { ..sound_well(), screens: [] }
  expect bags(Design { ..unscreened, layers: thin, rest: :seal })
    == bags(Design { ..unscreened, layers: [layer(:seal, 0, 100)] })
}

test "a rest line with nothing left to fill orders nothing" {
  expect of(job_for(Design { ..deep_well(), rest: :seal })) == of(job_for(deep_well()))
}

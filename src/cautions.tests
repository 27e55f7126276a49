import ./design { Design, Layer, Section }
import ./samples { job_for, layer, section, sound_well, span }
import ./estimate

fn cautions_for(design: Design) -> List<Caution> { find(estimate.of(job_for(design)).rows) }

expect cautions_for(sound_well()) == []

test "grout that meets either end of a screen" {
  layers: List<Layer> = [layer(:grout, 0, 80), layer(:gravel, 80, 95), layer(:grout, 95, 100)]
  expect cautions_for(Design { ..sound_well(), layers })
    == [:grout_meets_screen(80), :grout_meets_screen(95)]
}

test "seal against a screen" {
  layers: List<Layer> = [layer(:seal, 0, 82), layer(:gravel, 82, 100)]
  expect cautions_for(Design { ..sound_well(), layers }) == [:seal_on_screen(span(80, 82))]
}

test "open hole below the casing" {
  holes: List<Section> = [section(0, 100, 10), section(100, 130, 4)]
  expect cautions_for(Design { ..sound_well(), holes }) == [:open_hole(span(100, 130))]
}

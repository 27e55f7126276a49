// Short ways to write designs in tests.
import ./design { Depth, Design, Diameter, Job, Layer, Material, Outer, Section, Span, Supply }

pub fn span(top: Depth, bottom: Depth) -> Span { Span { top, bottom } }

pub fn section(top: Depth, bottom: Depth, diameter: Diameter) -> Section {
  Section { span: span(top, bottom), diameter }
}

pub fn layer(material: Material, top: Depth, bottom: Depth) -> Layer {
  Layer { span: span(top, bottom), material }
}

// A sound well. Its grout crosses a change in the hole, and its gravel a change in the casing.
pub fn sound_well() -> Design {
  Design {
    holes: [section(0, 20, 12), section(20, 100, 10)],
    casings: [section(0, 70, 6), section(70, 100, 4)],
    screens: [span(80, 95)],
    layers: [layer(:grout, 0, 60), layer(:seal, 60, 65), layer(:gravel, 65, 100)],
  }
}

pub fn outer(take name: Text, bottom: Depth, outside: Diameter, inside: Diameter) -> Outer {
  Outer { name, bottom, outside, inside }
}

pub fn grout_outside(take name: Text, top: Depth, bottom: Depth) -> Layer {
  Layer { span: span(top, bottom), material: :grout, outside: name }
}

// A sound well with three rings.
pub fn deep_well() -> Design {
  Design {
    holes: [section(0, 40, 24), section(40, 90, 17), section(90, 200, 12)],
    casings: [section(0, 200, 6)],
    screens: [span(170, 200)],
    layers: [
      grout_outside("conductor", 0, 40),
      grout_outside("surface", 0, 90),
      layer(:grout, 0, 160),
      layer(:gravel, 160, 200),
    ],
    outers: [outer("surface", 90, 14, 13), outer("conductor", 40, 20, 19)],
  }
}

pub fn job_for(design: Design) -> Job {
  supplies = Map.of(Material.all, material => (material, Supply { bag_volume: 0.5, waste: 10 }))
  Job { units: :us, design, supplies }
}

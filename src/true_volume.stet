// What a material's volume means, for the claims in estimate.stet. It knows nothing of pieces. It
// goes down the well in the smallest step that a depth can take, and adds up the ring at each one.
import ./design { Depth, Design, Material, Section, Span }

spec fn squared_diameter(sections: [Section], depth: Depth) -> Int {
  sections
    .filter(section => section.span.covers(depth))
    .sum(section => section.diameter.units * section.diameter.units)
}

// The ring that the material fills at one depth, without the factor of pi / 4.
pub spec fn ring_at(design: Design, material: Material, depth: Depth) -> Int {
  if not design.layers.any(layer => layer.material == material and layer.span.covers(depth)) {
    return 0
  }

  squared_diameter(design.holes, depth) - squared_diameter(design.casings, depth)
}

// The material's volume between the ground and `depth`, as a Volume measures it.
pub spec fn above(design: Design, material: Material, depth: Depth) -> Int {
  if depth == 0 { return 0 }
  step_up = depth - 0.000001
  above(design, material, step_up) + ring_at(design, material, step_up)
}

// Where the ring doesn't change, the steps add up to the ring times the height.
pub proof fn over_even_stretch(
  design: Design,
  material: Material,
  top: Depth,
  bottom: Depth,
  ring: Int,
) {
  require top <= bottom
  require every depth: Depth {
    if top <= depth < bottom { ring_at(design, material, depth) == ring }
  }

  claim above(design, material, bottom) - above(design, material, top)
    == ring * (bottom.units - top.units)

  if top < bottom {
    over_even_stretch(design, material, top, bottom - 0.000001, ring)
  }
}

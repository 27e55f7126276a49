// What a material's volume means, for the claims in estimate.stet. It knows nothing of pieces. It
// goes down the well in the smallest step that a depth can take, and adds up the area at each one.
import ./design { Depth, Design, Material, Section, Span }
import ./rings { Ring }
import ./true_rings

spec fn squared_diameter(sections: [Section], depth: Depth) -> Int {
  sections
    .filter(section => section.span.covers(depth))
    .sum(section => section.diameter.units * section.diameter.units)
}

// The area that the material fills in a ring at one depth, without the factor of pi / 4.
pub spec fn area_at(design: Design, ring: Ring, material: Material, depth: Depth) -> Int {
  own = true_rings.lines(design, ring)
  if not true_rings.is_filled_with(design, ring, material, depth) { return 0 }

  true_rings.walls(design, ring, depth).sum(wall => wall.units * wall.units)
    - squared_diameter(own.pipes, depth)
}

// The material's volume in a ring between the ground and `depth`, as a Volume measures it.
pub spec fn above(design: Design, ring: Ring, material: Material, depth: Depth) -> Int {
  if depth == 0 { return 0 }
  step_up = depth - 0.000001
  above(design, ring, material, step_up) + area_at(design, ring, material, step_up)
}

// Where the area doesn't change, the steps add up to the area times the height.
pub proof fn over_even_stretch(
  design: Design,
  ring: Ring,
  material: Material,
  top: Depth,
  bottom: Depth,
  area: Int,
) {
  require top <= bottom
  require every depth: Depth {
    if top <= depth < bottom { area_at(design, ring, material, depth) == area }
  }

  claim above(design, ring, material, bottom) - above(design, ring, material, top)
    == area * (bottom.units - top.units)

  if top < bottom {
    over_even_stretch(design, ring, material, top, bottom - 0.000001, area)
  }
}

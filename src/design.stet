// A well as the driller describes it. Nothing here says that the design is sound.

// Exact decimals, so that a layer that ends at 0.3 meets one that starts at 0.3.
pub type Length = Decimal(6)
pub type Depth = Length where it >= 0
pub type Diameter = Length where it > 0

pub type Material = gravel | seal | grout

// A stretch of the well. It includes its top but not its bottom, so two that meet don't overlap.
pub data Span { top: Depth, bottom: Depth } where top < bottom

pub fn Span.covers(self, depth: Depth) -> Bool { @top <= depth < @bottom }

// A stretch of hole or casing. For casing, the diameter is the outside one.
pub data Section { span: Span, diameter: Diameter }

pub data Layer { span: Span, material: Material }

// The lists are in no particular order.
pub data Design {
  holes: List<Section>,
  casings: List<Section>,
  screens: List<Span>,
  layers: List<Layer>,
}

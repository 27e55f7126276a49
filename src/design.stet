// A well as the driller describes it. Nothing here says that the design is sound.

// Exact decimals, so that a layer that ends at 0.3 meets one that starts at 0.3.
pub type Length = Decimal(6)
pub type Depth = Length where it >= 0
pub type Diameter = Length where it > 0

// The last column is how many times a squared diameter by a depth goes into the unit of volume.
// There are 144 square inches in a square foot, and a square millimeter by a meter is a milliliter.
pub table Units | depth: Str | diameter: Str | volume: Str | scale: Int {
  us            | "ft"       | "in"          | "cu ft"     | 144
  metric        | "m"        | "mm"          | "L"         | 1000
}

pub type Material = gravel | seal | grout
pub type Sealant = Material where it != :gravel

// A stretch of the well. It includes its top but not its bottom, so two that meet don't overlap.
pub data Span { top: Depth, bottom: Depth } where top < bottom

pub fn Span.covers(self, depth: Depth) -> Bool {
  // The other claims call this too, so they would share a slip in it.
  claim result == (not depth < @top and not depth >= @bottom)

  @top <= depth < @bottom
}

// A stretch of hole or casing. For casing, the diameter is the outside one.
pub data Section { span: Span, diameter: Diameter }

// A conductor or surface casing, which runs down from the ground.
pub data Outer { name: Text, bottom: Depth, outside: Diameter, inside: Diameter }
  where bottom > 0 and inside < outside

pub fn Outer.span(self) -> Span { Span { top: 0, bottom: @bottom } }

// It fills the ring outside the outer casing that it names, or else the main ring.
pub data Layer { span: Span, material: Material, outside: Text? = none }
  where outside is none or material != :gravel

pub type Quantity = Decimal(6)
pub type BagVolume = Quantity where it > 0
pub type Percent = Quantity where it >= 0

// The lists are in no particular order.
pub data Design {
  holes: List<Section>,
  casings: List<Section>,
  screens: List<Span>,
  layers: List<Layer>,
  outers: List<Outer> = [],
  rest: Sealant? = none,  // fills whatever the layers leave along each pipe
}

// What one bag of a material fills, and how much extra to allow.
pub data Supply { bag_volume: BagVolume, waste: Percent }

pub data Job { units: Units, design: Design, supplies: Map<Material, Supply> }
  where design.layers.all(layer => supplies.has(layer.material))
    and (if design.rest is some(material) { supplies.has(material) })

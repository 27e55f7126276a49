// Turns a job into volumes by depth and bags to buy, or rejects it.
import big { Integer }
import ./design { Depth, Design, Diameter, Job, Material, Span, Supply }
import ./faults { Fault, Finding }
import ./profile { Piece }
import ./volume { Volume }

// A piece of a sound design. Only the hole below the casing has no casing, or no material.
pub data Row {
  span: Span,
  hole: Diameter,
  casing: Diameter?,
  has_screen: Bool,
  material: Material?,
}

// The room between the hole's wall and the casing.
pub fn Row.volume(self) -> Volume { volume.ring(@span, @hole, @casing else 0) }

pub data Order { material: Material, supply: Supply, volume: Volume, bags: Integer }
pub data Estimate { rows: List<Row>, orders: List<Order> }
pub data Rejected { findings: List<Finding> }

fn row_of(piece: Piece) -> Row {
  [hole] = piece.level.holes else panic("a sound design has one hole diameter at each depth")
  Row {
    span: piece.span,
    hole,
    casing: piece.level.casings.first(),
    has_screen: piece.level.has_screen,
    material: piece.level.materials.first(),
  }
}

fn total(rows: [Row], material: Material) -> Volume {
  var sum = Volume.zero()
  for row in rows {
    if row.material == material { sum = sum.plus(row.volume()) }
  }

  sum
}

// Bags are counted from the material's total, since an open bag carries over to the next piece.
fn order(job: Job, rows: [Row], material: Material) -> Order {
  supply = job.supplies.get(material) else panic("a job has a supply for each layer")
  needed = total(rows, material)
  Order {
    material,
    supply,
    volume: needed,
    bags: needed.bags(job.units, supply.bag_volume, supply.waste),
  }
}

pub fn of(job: Job) -> Estimate {
  findings = faults.find(job.design)
  if not findings.is_empty() { fail Rejected { findings } }

  rows = profile.cut(job.design).map(row_of)
  used = Material.all.filter(material => job.design.layers.any(layer => layer.material == material))
  Estimate { rows, orders: used.map(material => order(job, rows, material)) }
}

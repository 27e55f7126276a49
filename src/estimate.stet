// Turns a job into volumes by depth and bags to buy, or rejects it.
import big { Integer }
import ./design { Depth, Job, Material, Supply }
import ./faults { Finding }
import ./profile
import ./rows { Row }
import ./true_volume
import ./volume { Volume }

pub data Order { material: Material, supply: Supply, volume: Volume, bags: Integer }
pub data Estimate { rows: List<Row>, orders: List<Order> }
pub data Rejected { findings: List<Finding> }

// The order is for the material's true volume down to `floor`, and has the fewest bags that hold
// that and the waste, by the figures in the job.
spec fn is_right(order: Order, job: Job, floor: Depth) -> Bool {
  needed = true_volume.above(job.design, order.material, floor)
  Supply { bag_volume, waste } = order.supply
  job.supplies.get(order.material) == order.supply
    and order.volume.measure.value() == needed
    and volume.is_enough(order.bags.value(), needed, job.units, bag_volume, waste)
    and not volume.is_enough(order.bags.value() - 1, needed, job.units, bag_volume, waste)
}

// Bags are counted from the material's total, since an open bag carries over to the next piece.
fn order_for(job: Job, all_rows: [Row], material: Material) -> Order {
  proved require rows.accounts_for(all_rows, job.design), job.supplies.has(material)
  claim result.material == material and is_right(result, job, rows.reach(all_rows))

  supply = job.supplies.get(material) else panic("a job has a supply for each layer")
  needed = rows.total(all_rows, material)
  proof rows.add_up(all_rows, job.design, material, all_rows.size)
  Order {
    material,
    supply,
    volume: needed,
    bags: needed.bags(job.units, supply.bag_volume, supply.waste),
  }
}

pub fn of(job: Job) -> Estimate {
  claim terminates
  claim succeeds == faults.is_sound(job.design)
  claim if succeeds { rows.accounts_for(result.rows, job.design) }
  claim if succeeds {
    every row in result.rows { rows.shows(row, job.design) and rows.is_safe(row) }
  }

  // The rows end where the deepest line does.
  claim if succeeds {
    every depth: Depth {
      (depth < rows.reach(result.rows)) == profile.goes_below(job.design, depth)
    }
  }

  claim if succeeds {
    every order in result.orders { is_right(order, job, rows.reach(result.rows)) }
  }

  claim if succeeds {
    every layer in job.design.layers {
      result.orders.any(order => order.material == layer.material)
    }
  }

  // No material is ordered twice, and none that isn't used.
  claim if succeeds {
    every material: Material {
      result.orders.count(order => order.material == material)
        == if job.design.layers.any(layer => layer.material == material) { 1 } else { 0 }
    }
  }

  claim if fails Rejected(rejected) { rejected.findings == faults.find(job.design) }

  findings = faults.find(job.design)
  if not findings.is_empty() { fail Rejected { findings } }

  all_rows = rows.of(job.design)
  var orders = List<Order>()
  for at, material in Material.all {
    invariant every done: Material {
      orders.count(order => order.material == done)
        == if Int(done) < at and job.design.layers.any(layer => layer.material == done) {
          1
        } else {
          0
        }
    }

    if job.design.layers.any(layer => layer.material == material) {
      orders.push(order_for(job, all_rows, material))
    }
  }

  Estimate { rows: all_rows, orders }
}

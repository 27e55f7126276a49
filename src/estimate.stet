// Turns a job into volumes by depth and bags to buy, or rejects it.
import big { Integer }
import ./design { Depth, Design, Job, Material, Supply }
import ./faults { Finding }
import ./promises
import ./rings { Ring, RingPieces }
import ./rows { Row }
import ./true_faults
import ./true_rings
import ./true_volume
import ./volume { Volume }

pub data Order { material: Material, supply: Supply, volume: Volume, bags: Integer }
pub data RingEstimate { ring: Ring, rows: List<Row>, orders: List<Order> }

// The bags of one material for all the rings.
pub data Total { material: Material, supply: Supply, bags: Integer }

// The outermost ring comes first.
pub data Estimate { rings: List<RingEstimate>, totals: List<Total> }
pub data Rejected { findings: List<Finding> }

// The order is for the material's true volume in the ring down to `floor`, and has the fewest bags
// that hold that and the waste, by the figures in the job.
spec fn is_right(order: Order, job: Job, ring: Ring, floor: Depth) -> Bool {
  needed = true_volume.above(job.design, ring, order.material, floor)
  Supply { bag_volume, waste } = order.supply
  job.supplies.get(order.material) == order.supply
    and order.volume.measure.value() == needed
    and volume.is_enough(order.bags.value(), needed, job.units, bag_volume, waste)
    and not volume.is_enough(order.bags.value() - 1, needed, job.units, bag_volume, waste)
}

// Bags are counted from the material's total in one ring. An open bag carries over to the next
// piece, but not to another ring, which is filled on another day.
fn order_for(job: Job, ring: ProofOnly<Ring>, all_rows: [Row], material: Material) -> Order {
  proved require rows.accounts_for(all_rows, job.design, ring), job.supplies.has(material)
  claim result.material == material and is_right(result, job, ring, rows.reach(all_rows))

  supply = job.supplies.get(material) else panic("a job has a supply for all its fill")
  needed = rows.total(all_rows, material)
  proof rows.add_up(all_rows, job.design, ring, material, all_rows.size)
  Order {
    material,
    supply,
    volume: needed,
    bags: needed.bags(job.units, supply.bag_volume, supply.waste),
  }
}

// The rows are right about the ring, and end where its deepest line does.
spec fn has_right_rows(figures: RingEstimate, design: Design) -> Bool {
  rows.accounts_for(figures.rows, design, figures.ring)
    and (every row in figures.rows { rows.shows(row, design, figures.ring) and rows.is_safe(row) })
    and every depth: Depth {
      (depth < rows.reach(figures.rows)) == true_rings.goes_below(design, figures.ring, depth)
    }
}

// Each material that the ring uses is ordered once, in the right amount, and no other is ordered.
spec fn has_right_orders(figures: RingEstimate, job: Job) -> Bool {
  (every order in figures.orders { is_right(order, job, figures.ring, rows.reach(figures.rows)) })
    and every material: Material {
      figures.orders.count(order => order.material == material)
        == if true_rings.is_used(job.design, figures.ring, material) { 1 } else { 0 }
    }
}

proof fn has_supply(job: Job, ring: Ring, material: Material) {
  require true_rings.is_used(job.design, ring, material)
  claim job.supplies.has(material)
}

fn of_ring(job: Job, one: RingPieces) -> RingEstimate {
  proved require true_faults.is_sound_in(job.design, one.ring)
  proved require rings.is_cut_of(one.pieces, job.design, one.ring)
  claim result.ring == one.ring
  claim has_right_rows(result, job.design) and has_right_orders(result, job)

  all_rows = rows.of(one, proof_only(job.design))
  prove every material: Material {
    all_rows.any(row => row.material == material)
      == true_rings.is_used(job.design, one.ring, material)
  } by {
    rows.show_each_material(all_rows, job.design, one.ring, material)
  }

  var orders = List<Order>()
  for at, material in Material.all {
    invariant every done: Material {
      orders.count(order => order.material == done)
        == if Int(done) < at and all_rows.any(row => row.material == done) { 1 } else { 0 }
    }

    if all_rows.any(row => row.material == material) {
      proof has_supply(job, one.ring, material)
      orders.push(order_for(job, proof_only(one.ring), all_rows, material))
    }
  }

  RingEstimate { ring: one.ring, rows: all_rows, orders }
}

// The bags of a material that all the rings order between them.
spec fn bags_in(all_rings: [RingEstimate], material: Material) -> Int {
  all_rings.sum(figures => figures.orders.sum(order => if order.material == material {
    order.bags.value()
  } else {
    0
  }))
}

fn is_ordered(all_rings: [RingEstimate], material: Material) -> Bool {
  all_rings.any(figures => figures.orders.any(order => order.material == material))
}

fn total_for(job: Job, all_rings: [RingEstimate], material: Material) -> Total {
  proved require job.supplies.has(material)
  claim result.material == material and result.bags.value() == bags_in(all_rings, material)

  var bags = Integer.from_int(0)
  for figures in all_rings {
    for order in figures.orders {
      if order.material == material { bags = bags.add(order.bags) }
    }
  }

  supply = job.supplies.get(material) else panic("a job has a supply for all its fill")
  Total { material, supply, bags }
}

pub fn of(job: Job) -> Estimate {
  claim terminates
  claim succeeds == true_faults.is_sound(job.design)
  claim if succeeds {
    result.rings.map(figures => figures.ring) == true_rings.all(job.design)
  }

  claim if succeeds {
    every figures in result.rings {
      has_right_rows(figures, job.design) and has_right_orders(figures, job)
    }
  }

  claim if succeeds {
    every total in result.totals { total.bags.value() == bags_in(result.rings, total.material) }
  }

  // Each material that's used has one total, and no other has any.
  claim if succeeds {
    every material: Material {
      result.totals.count(total => total.material == material)
        == if true_rings.is_used_anywhere(job.design, material) { 1 } else { 0 }
    }
  }

  claim if fails Rejected(rejected) { true_faults.are_faults_of(rejected.findings, job.design) }

  // A driller who wrote a rest line is never told that the annulus is unfilled.
  claim if fails Rejected(rejected) {
    job.design.rest is none or every finding in rejected.findings { finding.fault != :unfilled }
  }

  well = rings.cut(job.design)
  findings = faults.of(well, proof_only(job.design))
  if not findings.is_empty() {
    // Any one finding shows that the design isn't sound.
    spec first = findings[0]
    prove true_faults.is_at_fault(job.design, first.ring.value, first.fault, first.span.top)
    proof promises.rest_leaves_no_gap(findings, job.design)
    fail Rejected { findings }
  }

  var all_rings = List<RingEstimate>()
  for one in well.rings { all_rings.push(of_ring(job, one)) }

  var totals = List<Total>()
  for at, material in Material.all {
    invariant every done: Material {
      totals.count(total => total.material == done)
        == if Int(done) < at and is_ordered(all_rings, done) { 1 } else { 0 }
    }

    if is_ordered(all_rings, material) { totals.push(total_for(job, all_rings, material)) }
  }

  Estimate { rings: all_rings, totals }
}

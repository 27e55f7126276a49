import ./samples { deep_well, job_for }

test "each ring gets its two tables, outermost first, and then the bags are added up" {
  sections =
    of_estimate(estimate.of(job_for(deep_well())), :us).split_text("\n\n").map(part => copy part)
  expect sections.map(part => copy part.cut('\n').0) == [
    "Outside conductor: volumes by depth",
    "Outside conductor: bags to load",
    "Outside surface: volumes by depth",
    "Outside surface: bags to load",
    "Main ring: volumes by depth",
    "Main ring: bags to load",
    "Bags to buy",
  ]
  expect sections[2].ends_with(
    "19      14  grout      36.00  in conductor\n  40  90    17      14  grout      25.37"
  )
  expect sections[6] == "Bags to buy\nMaterial  Bags\ngravel      52\ngrout      455\n"
}

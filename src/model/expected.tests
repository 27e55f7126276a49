// The answer that a well should get, written from SPEC.md, NOTES.md and README.md. It goes down the
// well a stretch at a time, in floating point, and uses none of the program's code.
import math { pi }
import ./wells { Contents, Fill, Stretch, Well, joined, million, runs, written }

fn Contents.is_screened(self) -> Bool { @screens.0 or @screens.1 }
fn Contents.stops_water(self) -> Bool { @fills.has(:seal) or @fills.has(:grout) }

fn Contents.is_tight(self) -> Bool {
  @pipes.max() is some(pipe) and @holes.min() is some(hole) and pipe >= hole
}

fn Contents.is_bare(self) -> Bool {
  @holes.is_empty()
    and @pipes.is_empty()
    and @fills.is_empty()
    and not @is_screened()
    and @outer.all(ring => ring.pipes.is_empty() and ring.fills.is_empty())
}

// Gravel in one slice would run into the next, if that's below the casing.
pub fn spills_into(above: Contents, below: Contents) -> Bool {
  is_ledge = above.pipes is [pipe] and below.holes is [hole] and hole <= pipe
  above.fills.has(:gravel) and below.fills.is_empty() and not is_ledge
}

// Returns the stretches with one ring's own wall, pipe, screens and fill. The main ring is the
// last.
fn Well.ring(self, ring: Int) -> List<Stretch> {
  @stretches.map(stretch => {
    var has = stretch.has
    if stretch.has.outer.get(ring) is some(own) {
      has = Contents {
        holes: has.holes,
        pipes: own.pipes,
        fills: own.fills,
        screens: (false, false),
      }
    }

    if ring > 0 and stretch.has.outer[ring - 1].pipes.size > 0 {
      has.holes = [@outer_pipes[ring - 1].inside]
      has.wall = @outer_pipes[ring - 1].name
    }

    if @rest_line is some(fill) and has.pipes.size > 0 and has.fills.is_empty() {
      has.fills = [fill]
      has.is_from_rest_line = true
    }

    Stretch { ..stretch, has }
  })
}

// The stretches that a sound well's ring has as its rows. No other ring's lines break them.
fn Well.rows(self, ring: Int) -> List<Stretch> {
  is_main = ring == @outer_pipes.size
  var own = @ring(ring)
  for edit stretch in own { stretch.has.outer.clear() }
  joined(own).filter(row => if is_main { not row.has.is_bare() } else { row.has.pipes.size > 0 })
}

table Wrong      | words: Str {
  no_hole        | "no hole diameter is given"
  two_holes      | "more than one hole diameter is given"
  no_pipe        | "no casing diameter is given"
  two_pipes      | "more than one casing diameter is given"
  tight_pipe     | "the casing is as wide as the hole or wider"
  jammed         | "the casing doesn't fit inside WALL"
  loose_screen   | "a screen has no casing line to give its diameter"
  gap            | "the annulus is unfilled"
  overlap        | "the annulus is filled more than once"
  grouted_screen | "grout is against a screen"
  sealed_screen  | "rest seal would plug a screen"
  undermined     | "the hole is left open under gravel, which would fall in"
}

// It has no layer, and lies between the casing's end and the deepest depth in the file.
fn is_open(stretch: Stretch, stretches: [Stretch]) -> Bool {
  from_here = stretches.filter(other => other.top >= stretch.top)
  stretch.has.fills.is_empty()
    and from_here.all(other => other.has.pipes.is_empty())
    and not from_here.all(other => other.has.is_bare())
}

fn Wrong.is_in(self, stretch: Stretch, stretches: [Stretch]) -> Bool {
  has = stretch.has
  from_here = stretches.filter(other => other.top >= stretch.top)
  match self {
    :no_hole => has.holes.size == 0 and not from_here.all(other => other.has.is_bare())
    :two_holes => has.holes.size == 2
    :no_pipe => has.pipes.size == 0
      and not has.is_screened()
      and from_here.any(other => other.has.pipes.size > 0)
    :two_pipes => has.pipes.size == 2
    :tight_pipe => has.is_tight() and has.wall is none
    :jammed => has.is_tight() and has.wall is not none
    :loose_screen => has.is_screened() and has.pipes.size == 0
    :gap => has.fills.size == 0 and has.holes.size > 0 and has.pipes.size > 0
    :overlap => has.fills.size == 2
    :grouted_screen => has.is_screened() and has.fills.has(:grout)
    :sealed_screen => has.is_screened() and has.is_from_rest_line and has.fills.has(:seal)
    :undermined => is_open(stretch, stretches)
      and stretches.find_last_where(one => one.top < stretch.top and not is_open(one, stretches))
        is some(lid)
      and spills_into(stretches[lid].has, stretches[lid + 1].has)
  }
}

table OuterWrong | words: Str {
  tight_pipe     | ", PIPE is as wide as the hole or wider"
  jammed         | ", PIPE doesn't fit inside WALL"
  gap            | " outside PIPE, the annulus is unfilled"
  overlap        | " outside PIPE, the annulus is filled more than once"
  overrun        | " outside PIPE, the fill runs below the pipe's end"
  too_long       | ", PIPE goes below the casing's end"
}

fn OuterWrong.is_in(self, stretch: Stretch, whole_well: [Stretch]) -> Bool {
  has = stretch.has
  match self {
    :tight_pipe => has.is_tight() and has.wall is none
    :jammed => has.is_tight() and has.wall is not none
    :gap => has.fills.size == 0 and has.holes.size > 0 and has.pipes.size > 0
    :overlap => has.fills.size == 2
    :overrun => has.fills.size > 0 and has.pipes.size == 0
    :too_long => has.pipes.size > 0
      and whole_well.all(other => other.top < stretch.top or other.has.pipes.is_empty())
  }
}

fn Well.depths(self, top: Int, bottom: Int) -> Text {
  "from {written(top)} to {written(bottom)} {@units.depth}"
}

fn Well.complaints(self) -> List<Text> {
  var found = List<(Int, Text)>()
  names = @outer_pipes.map(pipe => pipe.name)
  for ring, name in names {
    own = @ring(ring)
    for wrong in OuterWrong.all {
      words = wrong.words.replace("PIPE", name).replace("WALL", names.get(ring - 1) else "")
      for (top, bottom) in runs(own, stretch => wrong.is_in(stretch, @stretches)) {
        found.push((top, "  {@depths(top, bottom)}{words}\n"))
      }
    }
  }

  main_ring = @ring(names.size)
  for wrong in Wrong.all {
    words = wrong.words.replace("WALL", names.last() else "")
    judged = if wrong is :no_hole | :two_holes { @stretches } else { main_ring }
    for (top, bottom) in runs(judged, stretch => wrong.is_in(stretch, judged)) {
      found.push((top, "  {@depths(top, bottom)}, {words}\n"))
    }
  }

  found.sorted_by(((top, _)) => top).map(((_, line)) => line)
}

fn real(millionths: Int) -> F64 { F64(millionths) / 1e6 }

// In cubic feet or liters.
fn Well.volume(self, stretch: Stretch) -> F64 {
  // A foot is 12 inches, a meter is 1,000 millimeters, and a cubic meter is 1,000 liters.
  (per_depth, per_cube) = if @units == :us { (12.0, 1.0) } else { (1000.0, 1000.0) }
  outer = real(stretch.has.holes[0]) / 2.0 / per_depth
  inner = real(stretch.has.pipes.first() else 0) / 2.0 / per_depth
  pi * (outer * outer - inner * inner) * real(stretch.bottom - stretch.top) * per_cube
}

fn rounded_up(volume: F64) -> Text { ((volume * 100.0).ceil() / 100.0).to_fixed(2) }

fn Well.row(self, stretch: Stretch) -> Text {
  has = stretch.has
  pipe = has.pipes.first().map(width => written(width)) else "none"
  fill = has.fills.first().map(fill => "{fill.name} {rounded_up(@volume(stretch))}") else "open -"
  screen = if has.is_screened() { " screen" } else { "" }
  "{written(stretch.top)} {written(stretch.bottom)} {written(has.holes[0])} {pipe} {fill}{screen}"
    + (has.wall.map(name => " in {name}") else "")
}

// Returns the line, and its count of bags.
fn Well.order(self, fill: Fill, filled: [Stretch]) -> (Text, F64) {
  volume = filled.sum(stretch => @volume(stretch))
  with_waste = volume * (1.0 + real(@bag(fill).waste) / 100.0)
  bags = (with_waste / real(@bag(fill).size)).ceil()
  line = "{fill.name} {rounded_up(volume)} {written(@bag(fill).waste)} {rounded_up(with_waste)} "
    + "{written(@bag(fill).size)} {bags}"
  (line, bags)
}

// Follows surface water down the outside of the casing.
fn lets_runoff_in(main_rows: [Stretch]) -> Bool {
  for row in main_rows {
    if row.has.is_screened() or row.has.pipes.is_empty() { break }
    if row.has.stops_water() { return false }
  }

  true
}

fn Well.row_cautions(self, ring: Int, doubts_units: Bool) -> List<Text> {
  rows = @rows(ring)
  outside = @outer_pipes.get(ring).map(pipe => " outside {pipe.name}") else ""
  thinnest = if @units == :us { 1 } else { 25 }
  var lines = List<Text>()
  for at, stretch in rows {
    pair = rows[max(at - 1, 0)..at + 1]
    if pair.any(one => one.has.is_screened()) and pair.any(one => one.has.fills.has(:grout)) {
      place = "at {written(stretch.top)} {@units.depth}"
      lines.push("{place}, grout meets the end of a screen with nothing between")
    }

    depths = @depths(stretch.top, stretch.bottom)
    if stretch.has.is_screened() and stretch.has.fills.has(:seal) {
      lines.push("{depths}, seal is against a screen")
    }

    if stretch.has.fills.is_empty() {
      lines.push("{depths}, the hole is left open; no bags allow for fill that falls in")
    }

    if stretch.has.is_screened() and stretch.has.wall is some(name) {
      lines.push("{depths}, a screen is inside {name}, which shuts the water out")
    }

    if not doubts_units
        and stretch.has.pipes is [pipe]
        and (stretch.has.holes[0] - pipe) / 2 < thinnest * million {
      words = "the ring is under {thinnest} {@units.diameter} thick; check both diameters"
      lines.push("{depths}{outside}, {words}")
    }
  }

  lines
}

fn Well.cautions(self, main_rows: [Stretch]) -> List<Text> {
  var lines = List<Text>()
  holes = @stretches.flat_map(stretch => stretch.has.holes)
  if @units == :us and holes.any(hole => hole > 60 * million) {
    lines.push("a hole diameter is over 60 in; check the units line")
  }

  if @units == :metric and holes.any(hole => hole < 50 * million) {
    lines.push("a hole diameter is under 50 mm; check the units line")
  }

  doubts_units = not lines.is_empty()
  all_rows = List.filled_by(@outer_pipes.size + 1, ring => @rows(ring)).flat_map(rows => rows)
  for fill in Fill.all {
    is_used = all_rows.any(row => row.has.fills.has(fill))
    if is_used and @bag(fill).size > (if @units == :us { 10 } else { 300 }) * million {
      given = "a bag of {fill.name} is given as {written(@bag(fill).size)} {@units.volume}"
      lines.push("{given}; check that this is its volume, not its weight")
    }
  }

  for ring in 0..=@outer_pipes.size { lines += @row_cautions(ring, doubts_units) }

  uncased = main_rows.filter(row => row.has.pipes.is_empty())
  has_inlet =
    main_rows.any(row => row.has.is_screened()) or uncased.any(row => not row.has.stops_water())
  if uncased.size > 0 and not has_inlet {
    depths = @depths(uncased[0].top, uncased[uncased.size - 1].bottom)
    lines.push("{depths}, the hole is plugged, and no screen lets water in")
  }

  if @outer_pipes.is_empty() and lets_runoff_in(main_rows) {
    lines.push("no seal or grout keeps surface water out of the well")
  }

  lines
}

fn Well.report(self) -> Text {
  (depth, diameter, volume) = (@units.depth, @units.diameter, @units.volume)
  var titles = @outer_pipes.map(pipe => "Outside {pipe.name}")
  titles.push("Main ring")
  has_outers = titles.size > 1
  var lines = List<Text>(), totals = Map<Fill, F64>()
  for ring, title in titles {
    rows = @rows(ring)
    lines.push(if has_outers { "{title}: volumes by depth" } else { "Volumes by depth" })
    lines.push("From To Hole Casing Material Volume")
    lines.push("{depth} {depth} {diameter} {diameter} {volume}")
    for row in rows { lines.push(@row(row)) }

    lines += ["", if has_outers { "{title}: bags to load" } else { "Bags to buy" }]
    lines += ["Material Volume Waste With waste Per bag Bags", "{volume} % {volume} {volume}"]
    for fill in Fill.all {
      filled = rows.filter(row => row.has.fills.has(fill))
      if filled.is_empty() { continue }
      (line, bags) = @order(fill, filled)
      lines.push(line)
      totals.get_or_insert(fill, 0.0) += bags
    }

    if has_outers { lines.push("") }
  }

  if has_outers {
    lines += ["Bags to buy", "Material Bags"]
    lines += Fill.all.filter_map(fill => totals.get(fill).map(bags => "{fill.name} {bags}"))
  }

  cautions = @cautions(@rows(titles.size - 1))
  if not cautions.is_empty() { lines += ["", "Check before you load"] + cautions }
  lines.join("\n")
}

// The report has one space between words, since the model doesn't line up columns.
pub data Outcome { exit_code: Int = 0, report: Text = "", stderr: Text = "" }

pub fn outcome(well: Well) -> Outcome {
  var lacks = ""
  if well.stretches.all(one => one.has.holes.is_empty()) {
    lacks.add("annulus: there's no hole line\n")
  }

  if well.stretches.all(one => one.has.pipes.is_empty()) {
    lacks.add("annulus: there's no casing line\n")
  }

  if not lacks.is_empty() { return Outcome { exit_code: 2, stderr: lacks } }

  complaints = well.complaints().join("")
  if complaints.is_empty() { return Outcome { report: well.report() } }
  Outcome { exit_code: 1, stderr: "annulus: the design is rejected:\n{complaints}" }
}

// Draws wells for the model, from generated choices. Nothing here works out an answer.
import random
import ./expected { spills_into }
import ./wells {
  Bag, Contents, Fill, OuterContents, OuterPipe, RestFill, Stretch, Units, Well, joined,
}

table System | holes: [Int; 3]                         | pipes: [Int; 3] {
  us         | [8_000_000, 9_875_000, 12_250_000]      | [4_000_000, 4_500_000, 6_625_000]
  metric     | [200_000_000, 250_800_000, 311_150_000] | [100_000_000, 114_300_000, 168_275_000]
}

const heights = [1_000_000, 100_000, 2_500_000, 1, 30_480_000, 333_333]
const bag_sizes = [30_000, 500_000, 1_180_000, 25_000_000, 12_345, 300_000_001]
const wastes = [7_000_000, 0, 12_500_000, 150_000_000, 1]

// From the outside in, which isn't their alphabetical order.
const outer_names: List<Text> = ["starter", "conductor", "string2"]

type Width = Int where 0 <= it < 3
type Slip = no_hole | two_holes | no_pipe | two_pipes | tight_pipe | no_fill | extra_fill(Fill)

type OuterSlip = snug | wide | thick | may_pass_casing

// An outer casing, which ends at the bottom of a slice.
pub data OuterChoice { last_slice: u8, slip: OuterSlip? }

// What's outside an outer casing in one slice. A slip may put fill below the pipe's end.
pub data OuterFill { is_seal: Bool, slip: FillSlip? }
type FillSlip = missing | single | double

// The choices for one slice. Two screens run independently, so that screens overlap.
pub data Choice {
  height: u8,
  hole: Width,
  pipe: Width,
  is_narrow: Bool,  // Below the casing, the hole then has a pipe's width, which may make a ledge.
  fill: Fill,
  screens: (Bool, Bool),
  slip: Slip?,
  outside: [OuterFill; 3],
}

pub data BagChoice { size: u8, waste: u8 }

// The choices for a whole well. Its slices run from the top down, and at least one has casing.
pub data Sketch {
  system: System,
  units_line: Units,  // If it differs, the diameters are the other system's.
  first_cased: Choice,
  more_cased: List<Choice>,
  below_casing: List<Choice>,
  outers: [OuterChoice?; 3],
  rest_line: RestFill?,
  bags: [BagChoice; 3],
  line_order: u16,
}

// Returns the outer casings from the outside in. Without slips, they all fit between the narrowest
// hole and the widest casing.
fn Sketch.outer_pipes(self) -> List<OuterPipe> {
  var ends = @outers.filter_map(outer => outer).map(outer => {
    extra = if outer.slip == :may_pass_casing { @below_casing.size } else { 0 }
    (Int(outer.last_slice) % (1 + @more_cased.size + extra), outer.slip)
  })

  ends.sort_by(((last_slice, _)) => last_slice)
  ends.dedup_by(((last_slice, _)) => last_slice)
  List.filled_by(ends.size, at => {
    (last_slice, slip) = ends[at]
    room = @system.holes[0] - at * 400_000
    outside = if slip == :snug {
      room
    } else if slip == :wide {
      @system.holes[1]
    } else {
      room - 200_000
    }

    inside = if slip == :thick { @system.pipes[1] } else { room - 400_000 }
    OuterPipe { name: outer_names[at], last_slice, outside, inside }
  })
}

fn OuterFill.fills(self, has_pipe: Bool) -> List<Fill> {
  fill: Fill = if @is_seal { :seal } else { :grout }
  match @slip else (if has_pipe { FillSlip.single } else { FillSlip.missing }) {
    :missing => []
    :single => [fill]
    :double => [fill, :grout]
  }
}

fn Choice.contents(self, system: System, is_cased: Bool) -> Contents {
  var has = Contents {
    holes: [if @is_narrow and not is_cased { system.pipes[@hole] } else { system.holes[@hole] }],
    pipes: if is_cased { [system.pipes[@pipe]] } else { [] },
    fills: [@fill],
    screens: @screens,
  }

  slip = @slip else return has
  match slip {
    :no_hole => has.holes.clear()
    :two_holes => has.holes.push(system.holes[@pipe])
    :no_pipe => has.pipes.clear()
    :two_pipes => has.pipes.push(system.pipes[@hole])
    :tight_pipe => has.pipes = [system.holes[@pipe]]
    :no_fill => has.fills.clear()
    :extra_fill(fill) => has.fills.push(fill)
  }

  has
}

fn Sketch.stretches(self) -> List<Stretch> {
  outer_pipes = @outer_pipes()
  var slices = List<Stretch>(), top = 0
  for at, choice in [@first_cased] + @more_cased + @below_casing {
    var has = choice.contents(@system, at <= @more_cased.size)
    for ring, pipe in outer_pipes {
      has_pipe = at <= pipe.last_slice
      has.outer.push(OuterContents {
        pipes: if has_pipe { [pipe.outside] } else { [] },
        fills: choice.outside[ring].fills(has_pipe),
      })
    }

    bottom = top + heights[Int(choice.height) % heights.size]
    slices.push(Stretch { top, bottom, has })
    top = bottom
  }

  joined(slices)
}

pub fn Sketch.well(self) -> Well {
  Well {
    units: @units_line,
    stretches: @stretches(),
    outer_pipes: @outer_pipes(),
    rest_line: @rest_line,
    bags: @bags.map(bag => Bag {
      size: bag_sizes[Int(bag.size) % bag_sizes.size],
      waste: wastes[Int(bag.waste) % wastes.size],
    }),
  }
}

fn Choice.mended(self) -> Choice {
  var choice = Choice {
    ..self,
    slip: none,
    screens: if @fill == :grout { (false, false) } else { @screens },
  }

  for edit fill in choice.outside { fill.slip = none }
  choice
}

// Takes out the slips, except that the hole below the casing may be left open where no gravel would
// fall in.
pub fn Sketch.mended(self) -> Sketch {
  var sketch = Sketch {
    ..self,
    first_cased: @first_cased.mended(),
    more_cased: @more_cased.map(choice => choice.mended()),
    below_casing: @below_casing.map(choice => Choice {
      ..choice.mended(),
      screens: (false, false),
      slip: choice.slip.map(_ => Slip.no_fill),
    }),
  }

  for edit outer in sketch.outers {
    outer = outer.map(given => OuterChoice { ..given, slip: none })
  }

  var above = (sketch.more_cased.last() else sketch.first_cased).contents(@system, true)
  for edit choice in sketch.below_casing {
    if spills_into(above, choice.contents(@system, false)) { choice.slip = none }
    above = choice.contents(@system, false)
  }

  sketch
}

// The casing's last slice, and those below it, which are open unless they're marked as filled.
pub data Foot { last: Choice, below: List<(Choice, Bool)> }

// Open hole is rare among the slips, so this is how to get plenty of it.
pub fn Sketch.with_foot(self, foot: Foot) -> Sketch {
  Sketch {
    ..self,
    more_cased: @more_cased + [foot.last],
    below_casing: foot.below.map(((choice, is_filled)) => Choice {
      ..choice,
      screens: (false, false),
      slip: if is_filled { choice.slip } else { Slip.no_fill },
    }),
  }
}

pub fn Sketch.without_outers(self) -> Sketch { Sketch { ..self, outers: [none, none, none] } }

pub fn Sketch.without_rest_line(self) -> Sketch { Sketch { ..self, rest_line: none } }

pub fn Sketch.without_screens(self) -> Sketch {
  var sketch = self
  sketch.first_cased.screens = (false, false)
  for edit choice in sketch.more_cased { choice.screens = (false, false) }
  for edit choice in sketch.below_casing { choice.screens = (false, false) }
  sketch
}

// Fills all of the hole below the casing with seal and grout.
pub fn Sketch.with_plugged_hole(self) -> Sketch {
  Sketch {
    ..self,
    below_casing: @below_casing.map(choice => Choice {
      ..choice,
      fill: if choice.fill == :gravel { Fill.grout } else { choice.fill },
      slip: none,
    }),
  }
}

// Leaves about half of the fill along each pipe to a rest line. A sound well stays sound, unless
// that includes its screens.
pub fn Sketch.leaving_to(self, fill: RestFill, seed: u16, screens_too: Bool = false) -> Sketch {
  var rng = random.new(seed), cased = [@first_cased] + @more_cased
  for edit choice in cased {
    may_leave = screens_too or choice.screens == (false, false)
    if may_leave and rng.below(2) == 0 { choice.slip = Slip.no_fill }
    for edit ring in choice.outside {
      if rng.below(2) == 0 { ring.slip = FillSlip.missing }
    }
  }

  Sketch { ..self, first_cased: cased[0], more_cased: cased[1..], rest_line: fill }
}

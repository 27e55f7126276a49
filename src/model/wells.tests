// A well as the model holds it: a list of stretches, each the same all the way down.

// Numbers from the file are held in millionths.
pub const million = 1_000_000

pub table Units | depth: Str | diameter: Str | volume: Str {
  us            | "ft"       | "in"          | "cu ft"
  metric        | "m"        | "mm"          | "L"
}

pub type Fill = gravel | seal | grout
pub type RestFill = Fill where it != :gravel

// What the file puts in one stretch.
pub data Contents {
  holes: List<Int>,
  pipes: List<Int>,
  fills: List<Fill>,
  screens: (Bool, Bool),
  outer: List<OuterContents> = [],
  wall: Text? = none,  // In one ring's stretches, the pipe whose inside stands in for the hole.
  // The fill is the rest line's, so it shares no row with a layer.
  is_from_rest_line: Bool = false,
}

pub data OuterContents { pipes: List<Int>, fills: List<Fill> }
pub data Stretch { top: Int, bottom: Int, has: Contents }

pub data OuterPipe { name: Text, last_slice: Int, outside: Int, inside: Int }

pub data Bag { size: Int, waste: Int }

pub data Well {
  units: Units,
  stretches: List<Stretch>,      // from the top down
  outer_pipes: List<OuterPipe>,  // from the outside in
  rest_line: RestFill?,
  bags: List<Bag>,  // one for each Fill, in order
}

pub fn Well.bag(self, fill: Fill) -> Bag { @bags[Int(fill)] }

// Joins neighbors that have the same contents.
pub fn joined(stretches: [Stretch]) -> List<Stretch> {
  var found = List<Stretch>()
  for stretch in stretches {
    if found.last() is some(above) and above.has == stretch.has {
      found[found.size - 1].bottom = stretch.bottom
    } else {
      found.push(stretch)
    }
  }

  found
}

// Returns the top and bottom of each run of stretches that pass the test.
pub fn runs(stretches: [Stretch], is_in: fn(Stretch) -> Bool) -> List<(Int, Int)> {
  var found = List<(Int, Int)>(), top = 0
  for at, stretch in stretches {
    if not is_in(stretch) {
      top = stretch.bottom
    } else if at + 1 == stretches.size or not is_in(stretches[at + 1]) {
      found.push((top, stretch.bottom))
    }
  }

  found
}

pub fn written(millionths: Int) -> Text {
  var text = "{millionths / million}.{(millionths % million).zero_pad(6)}"
  while text.ends_with("0") { text.truncate(text.size - 1) }
  text.trim_suffix(".")
}

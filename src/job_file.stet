// Reads the driller's file. README.md describes its layout.
import ./design {
  BagVolume, Depth, Design, Diameter, Job, Layer, Length, Material, Outer, Percent, Quantity,
  Sealant, Section, Span, Supply, Units,
}
import ./true_reading

// A mistake has no line if it's about something that the file lacks.
pub data Mistake { line: Int?, message: Text }
pub data Invalid { mistakes: List<Mistake> }

// What one line says.
pub type Entry =
  | blank
  | units(Units)
  | hole(Section)
  | casing(Section)
  | outer(Outer)
  | screen(Span)
  | layer(Layer)
  | rest(Sealant)
  | bag(Material, Supply)

type BadLine { message: Text }

fn bad_line(take message: Text) -> BadLine { BadLine { message } }

// `read` would also take any number of final zeros, and an exponent, so a typo of 1e8 for 1.8 would
// make one bag seem to be enough. It would take 9. too, which may be all that's left of 9.875. The
// word is in lower case.
fn is_plain(word: Str) -> Bool {
  (_, fraction) = word.cut('.')
  not word.has('e') and (if fraction is some(places) { 1 <= places.size <= 6 } else { true })
}

fn number<T: Decimal>(word: Str, what: Str) -> T {
  if is_plain(word) and T.read(word) is some(value) { return value }
  fail bad_line(
    "{what} must be a plain number such as 6.625, with at most 12 digits before the point and 6 after, not \"{word}\""
  )
}

fn parse_depth(word: Str) -> Depth {
  Depth.of(number<Length>(word, "a depth")) else fail bad_line(
    "a depth can't be negative; start anything that stands above the ground at 0"
  )
}

fn parse_span(top_word: Str, bottom_word: Str) -> Span {
  top = parse_depth(top_word)
  bottom = parse_depth(bottom_word)
  if bottom <= top {
    fail bad_line("the bottom, {bottom_word}, must be deeper than the top, {top_word}")
  }

  Span { top, bottom }
}

fn parse_diameter(word: Str) -> Diameter {
  Diameter.of(number<Length>(word, "a diameter")) else fail bad_line("a diameter must be above 0")
}

fn parse_section(words: [Str], form: Str) -> Section {
  [_, top, bottom, width] = words else fail bad_line("expected: {form}")
  Section { span: parse_span(top, bottom), diameter: parse_diameter(width) }
}

fn parse_bare_span(words: [Str]) -> Span {
  require words.size > 0

  [_, top, bottom] = words else fail bad_line("expected: {words[0]} TOP BOTTOM")
  parse_span(top, bottom)
}

fn parse_name(word: Str) -> Text {
  if word.get(0) is some(first)
      and first.is_letter()
      and word.bytes.all(byte => byte.is_letter() or byte.is_digit()) {
    return word
  }

  fail bad_line("a name must be ASCII letters and digits, and start with a letter, not \"{word}\"")
}

fn parse_outer(words: [Str]) -> Outer {
  [_, name_word, bottom_word, outside_word, inside_word] =
    words else fail bad_line("expected: outer NAME BOTTOM OUTSIDE_DIAMETER INSIDE_DIAMETER")
  name = parse_name(name_word)
  bottom = number<Length>(bottom_word, "a depth")
  if bottom <= 0 {
    fail bad_line("an outer casing's bottom must be deeper than 0")
  }

  outside = parse_diameter(outside_word)
  inside = parse_diameter(inside_word)
  if inside >= outside {
    fail bad_line(
      "the inside diameter, {inside_word}, must be less than the outside one, {outside_word}"
    )
  }

  Outer { name, bottom, outside, inside }
}

fn parse_layer(words: [Str], material: Material) -> Layer {
  require words.size > 0

  if words is not [_, _, _, "outside", ..] {
    return Layer { span: parse_bare_span(words), material }
  }

  if material == :gravel {
    fail bad_line("only seal or grout can go outside an outer casing")
  }

  [_, top, bottom, _, name] =
    words else fail bad_line("expected: {material.name} TOP BOTTOM outside NAME")
  Layer { span: parse_span(top, bottom), material, outside: parse_name(name) }
}

fn parse_rest(words: [Str]) -> Sealant {
  match words {
    [_, "seal"] => :seal
    [_, "grout"] => :grout
    else => fail bad_line("expected: rest seal, or rest grout")
  }
}

fn parse_units(words: [Str]) -> Units {
  if words is [_, name] and Units.from_name(name) is some(units) { return units }
  fail bad_line("expected: units us, or units metric")
}

fn parse_bag(words: [Str]) -> (Material, Supply) {
  [_, name, size, "waste", allowance] =
    words else fail bad_line("expected: bag MATERIAL VOLUME waste PERCENT%")
  material = Material.from_name(name)
    else fail bad_line("the material must be gravel, seal or grout, not \"{name}\"")
  bag_volume = BagVolume.of(number<Quantity>(size, "a bag's volume"))
    else fail bad_line("a bag's volume must be above 0")

  // Without the sign, someone who wrote 0.15 for 15% would be left short.
  percent = allowance.strip_suffix("%") else fail bad_line("waste needs a percent sign, as in 15%")
  waste =
    Percent.of(number<Quantity>(percent, "waste")) else fail bad_line("waste can't be negative")
  (material, Supply { bag_volume, waste })
}

// Only a line feed ends a line here, but an editor may show any of these as ending one.
const other_line_breaks: List<Text> = ["\r", "\u{b}", "\u{c}", "\u{85}", "\u{2028}", "\u{2029}"]

// Returns the line in lower case, without its comment.
fn content_of(line: Str) -> Text {
  (content, comment) = line.cut('#')
  if comment is some(remark) and other_line_breaks.any(mark => remark.trim_end().contains(mark)) {
    fail bad_line("the comment has an unusual line break that could hide a line; retype the break")
  }

  content.lower_ascii()
}

fn parse_words(words: [Str]) -> Entry {
  claim if succeeds {
    true_reading.of_words(words) == result
  } else {
    true_reading.of_words(words) is none
  }

  keyword = words.first() else return :blank
  match keyword {
    "units" => :units(parse_units(words))
    "hole" => :hole(parse_section(words, "hole TOP BOTTOM DIAMETER"))
    "casing" => :casing(parse_section(words, "casing TOP BOTTOM OUTSIDE_DIAMETER"))
    "outer" => :outer(parse_outer(words))
    "screen" => :screen(parse_bare_span(words))
    "rest" => :rest(parse_rest(words))
    "bag" => {
      (material, supply) = parse_bag(words)
      :bag(material, supply)
    }
    else => {
      material = Material.from_name(keyword) else fail bad_line(
        "a line must start with units, hole, casing, outer, screen, gravel, seal, grout, rest or bag, not \"{keyword}\""
      )
      :layer(parse_layer(words, material))
    }
  }
}

fn parse_line(line: Str) -> Entry {
  claim if succeeds {
    true_reading.of_line(line) == result
  } else {
    true_reading.of_line(line) is none
  }

  content = content_of(line)
  parse_words(content.words().list())
}

// What the lines have said so far.
type Draft {
  units: Units? = none,
  design: Design = Design { holes: [], casings: [], screens: [], layers: [] },
  supplies: Map<Material, Supply> = Map(),
  outer_names: Set<Text> = Set(),
  outer_bottoms: Set<Depth> = Set(),
}
  claim every name: Text {
    @outer_names.has(name) == @design.outers.any(outer => outer.name == name)
  }
  claim every depth: Depth {
    @outer_bottoms.has(depth) == @design.outers.any(outer => outer.bottom == depth)
  }

fn Draft.add(edit self, entry: Entry) {
  match entry {
    :blank => {}
    :units(units) => {
      if @units is not none { fail bad_line("the units were already given") }
      @units = units
    }
    :hole(section) => @design.holes.push(section)
    :casing(section) => @design.casings.push(section)
    :outer(outer) => {
      // A repeat is recorded too, so that a line which repeats it in turn is listed at once.
      @design.outers.push(outer)
      is_new_name = @outer_names.add(outer.name)
      is_new_bottom = @outer_bottoms.add(outer.bottom)
      if not is_new_name {
        fail bad_line("the outer line for {outer.name} was already given")
      }

      if not is_new_bottom { fail bad_line("an earlier outer casing has the same bottom") }
    }
    :screen(span) => @design.screens.push(span)
    :layer(layer) => @design.layers.push(layer)
    :rest(material) => {
      if @design.rest is not none { fail bad_line("the rest line was already given") }
      @design.rest = material
    }
    :bag(material, supply) => {
      if @supplies.has(material) {
        fail bad_line("the bag for {material.name} was already given")
      }

      @supplies[material] = supply
    }
  }
}

// Returns the names that layers use and no outer line gives, in the order of their first use.
fn Draft.unknown_names(self) -> List<Text> {
  claim result.is_empty() == every layer in @design.layers {
    if layer.outside is some(name) { @design.outers.any(outer => outer.name == name) }
  }

  var unknown = Set<Text>()
  for at, layer in @design.layers {
    invariant unknown.is_empty() == every done in @design.layers[..at] {
      if done.outside is some(name) { @outer_names.has(name) }
    }

    if layer.outside is some(name) and not @outer_names.has(name) { unknown.add(name) }
  }

  unknown.keys()
}

// Returns a message for each line that the file needs and doesn't have.
fn Draft.lacks(self) -> List<Text> {
  var messages = List<Text>()
  if @units is none {
    messages.push("there's no units line; add units us, or units metric")
  }

  if @design.holes.is_empty() { messages.push("there's no hole line") }
  if @design.casings.is_empty() { messages.push("there's no casing line") }
  for material in Material.all {
    is_named = @design.rest == material or @design.layers.any(layer => layer.material == material)
    if is_named and not @supplies.has(material) {
      messages.push("there's no bag line for {material.name}")
    }
  }

  messages + @unknown_names().map(name => "there's no outer line for {name}")
}

// Of the first `count` lines, the mistakes name all the wrong ones. They name no other line.
spec fn names_wrong_lines(mistakes: [Mistake], entries: [Entry?], count: Int) -> Bool {
  (every index in 0..count {
    if true_reading.is_wrong(entries, index) {
      any mistake in mistakes { mistake.line is some(line) and line == index + 1 }
    }
  })
    and every mistake in mistakes {
      if mistake.line is some(line) { true_reading.is_wrong(entries, line - 1) }
    }
}

// Fails with every line that's wrong, or if none is, with all that's missing.
pub fn parse(text: Str) -> Job {
  spec entries = true_reading.of_text(text)

  claim terminates

  // No line is skipped or lost.
  claim if succeeds {
    every entry in entries { entry is not none }
  }

  claim if succeeds { true_reading.is_design_of(result.design, entries) }
  claim if succeeds { entries.has(:units(result.units)) }
  claim if succeeds { true_reading.are_supplies_of(result.supplies, entries) }

  // A file is refused only for a reason, and the lines that are named are just the wrong ones.
  claim succeeds == true_reading.is_valid(entries)
  claim if fails Invalid(invalid) {
    invalid.mistakes.size > 0 and names_wrong_lines(invalid.mistakes, entries, entries.size)
  }

  var draft = Draft {}, mistakes = List<Mistake>()
  for index, line in text.trim_prefix("\u{feff}").lines() {
    invariant true_reading.is_design_of(draft.design, entries[..index])
    invariant if mistakes.is_empty() {
      every entry in entries[..index] { entry is not none }
    }

    invariant if draft.units is some(units) {
      entries[..index].has(:units(units))
    } else {
      not true_reading.has_units(entries[..index])
    }

    invariant true_reading.are_supplies_of(draft.supplies, entries[..index])
    invariant names_wrong_lines(mistakes, entries, index)
    invariant mistakes.is_empty() == every at in 0..index { not true_reading.is_wrong(entries, at) }

    draft.add(parse_line(line)) catch e {
      mistakes.push(Mistake { line: index + 1, message: e.message })
    }
  }

  // A line that couldn't be read would look missing as well.
  if mistakes.is_empty() {
    mistakes = draft.lacks().map(message => Mistake { line: none, message })
  }

  if not mistakes.is_empty() { fail Invalid { mistakes } }

  units = draft.units else panic("a file with no units lacks them")
  Job { units, design: draft.design, supplies: draft.supplies }
}

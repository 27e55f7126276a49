// What a file means, for the claims in job_file.stet. It's written from README.md and NOTES.md, and
// calls nothing of the reader's. Each function returns none for what can't be understood.
import ./design { Design, Layer, Length, Material, Outer, Quantity, Section, Span, Supply, Units }
import ./job_file { Entry }

// A decimal with no exponent. If it has a point, one to six places follow.
pub spec fn number<T: Decimal>(word: Str) -> T? {
  if word.has('e') { return none }
  if word.find('.') is some(point) and not 1 <= word.size - (point + 1) <= 6 { return none }
  T.read(word)
}

pub spec fn span(top_word: Str, bottom_word: Str) -> Span? {
  top = try number<Length>(top_word)
  bottom = try number<Length>(bottom_word)
  if 0 <= top < bottom { Span { top, bottom } } else { none }
}

pub spec fn section(top: Str, bottom: Str, width: Str) -> Section? {
  diameter = try number<Length>(width)
  if diameter > 0 { Section { span: try span(top, bottom), diameter } } else { none }
}

pub spec fn material(word: Str) -> Material? {
  match word {
    "gravel" => :gravel
    "seal" => :seal
    "grout" => :grout
    else => none
  }
}

pub spec fn is_name(word: Str) -> Bool {
  word.size > 0
    and word[0] is 'a'..='z' | 'A'..='Z'
    and every byte in word.bytes { byte is 'a'..='z' | 'A'..='Z' | '0'..='9' }
}

pub spec fn outer(name: Str, depth: Str, outside_word: Str, inside_word: Str) -> Outer? {
  bottom = try number<Length>(depth)
  outside = try number<Length>(outside_word)
  inside = try number<Length>(inside_word)
  if not (is_name(name) and bottom > 0 and 0 < inside < outside) { return none }
  Outer { name, bottom, outside, inside }
}

pub spec fn supply(size: Str, allowance: Str) -> Supply? {
  bag_volume = try number<Quantity>(size)
  waste = try number<Quantity>(try allowance.strip_suffix("%"))
  if bag_volume > 0 and waste >= 0 { Supply { bag_volume, waste } } else { none }
}

pub spec fn of_words(words: [Str]) -> Entry? {
  opaque
  match words {
    [] => :blank
    ["units", "us"] => :units(:us)
    ["units", "metric"] => :units(:metric)
    ["hole", top, bottom, width] => :hole(try section(top, bottom, width))
    ["casing", top, bottom, width] => :casing(try section(top, bottom, width))
    ["outer", name, bottom, outside, inside] => :outer(try outer(name, bottom, outside, inside))
    ["screen", top, bottom] => :screen(try span(top, bottom))
    ["rest", "seal"] => :rest(:seal)
    ["rest", "grout"] => :rest(:grout)
    ["bag", name, size, "waste", allowance] => :bag(try material(name), try supply(size, allowance))
    ["seal" | "grout", top, bottom, "outside", name] if is_name(name) =>
      :layer(Layer { span: try span(top, bottom), material: try material(words[0]), outside: name })
    [name, top, bottom] =>
      :layer(Layer { span: try span(top, bottom), material: try material(name) })
    else => none
  }
}

pub spec fn hides_a_line(comment: Str) -> Bool {
  text = comment.trim_end()
  text.contains("\r")
    or text.contains("\u{b}")
    or text.contains("\u{c}")
    or text.contains("\u{85}")
    or text.contains("\u{2028}")
    or text.contains("\u{2029}")
}

pub spec fn of_line(line: Str) -> Entry? {
  opaque
  (content, comment) = line.cut('#')
  if comment is some(remark) and hides_a_line(remark) { return none }
  of_words(content.lower_ascii().words().list())
}

// What each line says, in order. A byte order mark isn't part of the first.
pub spec fn of_text(text: Str) -> List<Entry?> {
  text.trim_prefix("\u{feff}").lines().map(line => of_line(line))
}

pub spec fn holes(entries: [Entry?]) -> List<Section> {
  entries.filter_map(entry => if entry is some(:hole(hole)) { hole } else { none })
}

pub spec fn casings(entries: [Entry?]) -> List<Section> {
  entries.filter_map(entry => if entry is some(:casing(pipe)) { pipe } else { none })
}

pub spec fn outers(entries: [Entry?]) -> List<Outer> {
  entries.filter_map(entry => if entry is some(:outer(pipe)) { pipe } else { none })
}

pub spec fn screens(entries: [Entry?]) -> List<Span> {
  entries.filter_map(entry => if entry is some(:screen(screen)) { screen } else { none })
}

pub spec fn layers(entries: [Entry?]) -> List<Layer> {
  entries.filter_map(entry => if entry is some(:layer(layer)) { layer } else { none })
}

pub spec fn has_rest(entries: [Entry?]) -> Bool {
  any entry in entries { entry is some(:rest(_)) }
}

// The design has every hole, casing, outer casing, screen and layer that the lines give, and no
// others. It has a material for the rest only if a line gives that one.
pub spec fn is_design_of(design: Design, entries: [Entry?]) -> Bool {
  design.holes == holes(entries)
    and design.casings == casings(entries)
    and design.outers == outers(entries)
    and design.screens == screens(entries)
    and design.layers == layers(entries)
    and (if design.rest is some(given) { entries.has(:rest(given)) } else { not has_rest(entries) })
}

pub spec fn has_units(entries: [Entry?]) -> Bool {
  any entry in entries { entry is some(:units(_)) }
}

pub spec fn has_bag(entries: [Entry?], wanted: Material) -> Bool {
  any entry in entries { entry is some(:bag(given, _)) and given == wanted }
}

// The line at this index can't be understood, or gives what an earlier line did.
pub spec fn is_wrong(entries: [Entry?], index: Int) -> Bool {
  if not 0 <= index < entries.size { return false }
  match entries[index] {
    none => true
    some(:units(_)) => has_units(entries[..index])
    some(:rest(_)) => has_rest(entries[..index])
    some(:bag(given, _)) => has_bag(entries[..index], given)
    some(:outer(given)) => outers(entries[..index])
      .any(earlier => earlier.name == given.name or earlier.bottom == given.bottom)
    else => false
  }
}

// No line is wrong, and none that's needed is missing.
pub spec fn is_valid(entries: [Entry?]) -> Bool {
  (every index in 0..entries.size { not is_wrong(entries, index) })
    and has_units(entries)
    and holes(entries).size > 0
    and casings(entries).size > 0
    and every layer in layers(entries) { has_bag(entries, layer.material) }
    and every entry in entries {
      if entry is some(:rest(given)) { has_bag(entries, given) }
    }
    and every layer in layers(entries) {
      if layer.outside is some(name) { outers(entries).any(pipe => pipe.name == name) }
    }
}

// There's a supply for each material that has a bag line, and it's what that line gives.
pub spec fn are_supplies_of(supplies: Map<Material, Supply>, entries: [Entry?]) -> Bool {
  every name: Material {
    if supplies.get(name) is some(given) {
      entries.has(:bag(name, given))
    } else {
      not has_bag(entries, name)
    }
  }
}

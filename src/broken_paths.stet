// Finds the paths in a text that work from the project, and won't from the copy.
import ./atlas { Atlas, Lookup, Spot }
import ./outcomes { Outcome }
import ./path_names { Decoding, WrittenName, Reader }
import ./path_parts
import ./path_starts { Origin, Start }
import ./places { Place, longest_path }
import ./words { Span }

// `written` has no flag, variable or quotes.
pub data BrokenPath { start: Size, written: List<u8> }

// A name that leads to something, and how it was read.
data Step { span: Span, quote: u8?, decoding: Decoding }

// A folder that a path is followed from, and the one that takes its place for the copy's path.
data Base { spot: Spot, after_copying: Spot }

// The way that a path takes from the project. Its text ends at `end`, which is past its steps if it
// only leads into the folder `reached`. If it `is_whole`, no other reading can go further.
data Route { from: Base, steps: List<Step>, reached: Spot, end: Size, is_whole: Bool = false }

// Returns how much of the text the disk bears out.
fn Route.known_end(self) -> Size {
  @steps.last_where(step => step.span.start < step.span.end)?.span.end else 0
}

fn Route.take_step(edit self, edit atlas: Atlas, text: [u8], span: Span, quote: u8?) -> Lookup {
  written = span.of(text)
  is_plain = written.find_in(path_parts.escapes_and_quotes) is none
  var lookup = Lookup.missing
  for decoding in Decoding.all {
    lookup = if is_plain {
      atlas.look_up(@reached, written)
    } else {
      atlas.look_up(@reached, decoding.apply(written, quote))
    }

    if lookup is :found(spot) {
      @steps.push(Step { span, quote, decoding })
      (@reached, @end) = (spot, span.end)
      break
    }

    if is_plain { break }
  }

  lookup
}

// Returns where a path ends, given its first name that isn't on the disk. That's none if the name
// is a folder's, unless it `may_exist` all the same.
fn end_from_missing(reader: Reader, missing: WrittenName, may_exist: Bool) -> Size? {
  text = reader.text
  end = reader.likely_end(missing)
  if missing.is_last { return end }
  if end < missing.span.end {
    // The name may be a folder's, as in "../Old Parts/a", or end early, as in "../a.hex src/b".
    is_folder = not missing.span.of(text).has('.')
      and not path_parts.path_ends.has(text[missing.span.end - 1])
    if not is_folder { return end }
  }

  var name = missing
  while not name.is_last and name.span.end - missing.span.start < longest_path {
    name = reader.name_at(name.span.end + 1, name.next_quote)
    last_end = reader.likely_end(name)
    if last_end > name.span.start and not may_exist { return none }
    if name.is_last or last_end < name.span.end { return last_end }
  }

  none
}

// Returns none unless the path leads to something, or into a folder that exists.
fn follow(edit atlas: Atlas, reader: Reader, start: Start, from: Base) -> Route? {
  text = reader.text
  var route = Route { from, steps: [], reached: from.spot, end: start.first }
  route.steps.reserve(8)
  var name = reader.name_at(start.first, start.quote)
  var lookup = route.take_step(edit atlas, text, name.span, name.quote)
  while lookup is :found(_) {
    if name.is_last { return Route { ..route, is_whole: true } }
    if name.span.end - start.at >= longest_path { return none }
    name = reader.name_at(name.span.end + 1, name.next_quote)
    lookup = route.take_step(edit atlas, text, name.span, name.quote)
  }

  for end in reader.shorter_ends(name) {
    shorter = Span { start: name.span.start, end }
    if route.take_step(edit atlas, text, shorter, name.quote) is :found(_) { return route }
  }

  // The backslash may be an escape's, as in "..\old\build\n", or in "wait..\n", which has no path.
  slash = name.span.start - 1
  is_in_folder = atlas.is_folder(route.reached)
  if path_parts.is_escape(text, slash) or (not is_in_folder and text.get(slash) == '\\') {
    return if route.steps.size > 1 { route } else { none }
  }

  if not is_in_folder { return none }
  is_unknown = path_parts.is_unknown(text[name.span.start..reader.likely_end(name)])
  Route { ..route, end: try end_from_missing(reader, name, is_unknown or lookup is :denied) }
}

// The copy's path is the one that its text has, with its matches replaced.
fn Route.is_broken(self, edit atlas: Atlas, reader: Reader) -> Bool {
  var at = @from.after_copying
  for step in @steps {
    name = step.decoding.apply(reader.renamed(step.span), step.quote)
    at = atlas.look_up_after_copying(at, name) else return true
  }

  at != atlas.counterpart(@reached)
}

// Returns the folders that a path is tried from, with the likeliest first.
fn bases(edit atlas: Atlas, origin: Origin, text_folder: Place) -> List<Base> {
  fixed: Spot? = match origin {
    :root => atlas.spot_at([])
    :home | :home_or_project => atlas.home()
    :project => none
  }

  var found = List<Base>()
  if fixed is some(spot) { found.push(Base { spot, after_copying: spot }) }
  if origin is :root | :home { return found }
  for spot in [atlas.spot_at(text_folder), atlas.project_top()] {
    after_copying = atlas.counterpart(spot) else panic("a text's folder is copied, as is the top")
    found.push_unique(Base { spot, after_copying })
  }

  found
}

// Of the ways to read a path, returns the first of those that the disk bears out the furthest.
fn likeliest_route(edit atlas: Atlas, readers: [Reader], start: Start, tried: [Base]) -> Route? {
  var best: Route? = none
  for reader in readers {
    for from in tried {
      route = follow(edit atlas, reader, start, from) else continue
      if route.known_end() <= (best?.known_end() else -1) { continue }
      if route.is_whole { return route }
      best = route
    }
  }

  best
}

// Returns the broken paths in order, apart from those with an uncertain match that's listed as
// changed. `folder` is where the text is.
pub fn find(edit atlas: Atlas, folder: Place, text: [u8], found: [Outcome]) -> List<BrokenPath> {
  proved require outcomes.are_in_order(text, found)

  replacements = outcomes.replacements(text, found)
  reader = Reader { text, found, replacements, reads_backslashes: false }
  readers = [reader, Reader { ..reader, reads_backslashes: true }]

  var broken = List<BrokenPath>(), at: Size = 0
  while text[at..].find_in(path_parts.slashes) is some(offset) {
    slash = at + offset
    at = slash + 1
    start = path_starts.at_slash(text, slash) else continue

    // Backslashes are read as slashes last, and alone if the path's first slash is one.
    has_backslash = text[slash..].first_items(longest_path).cut('\n').0.has('\\')
    ways = if text[slash] != '/' {
      readers[1..]
    } else if has_backslash {
      readers[..]
    } else {
      readers[..1]
    }

    tried = bases(edit atlas, start.origin, folder)
    route = likeliest_route(edit atlas, ways, start, tried) else continue
    at = max(at, route.end)

    span = Span { start: start.at, end: route.end }
    if route.is_broken(edit atlas, reader)
        and not reader.matches_in(span).any(is_listed_as_changed) {
      broken.push(BrokenPath { start: start.at, written: shown(text, span, start.quote) })
    }
  }

  broken
}

// Returns a path's text less its quotes, and less the backslashes that escape those.
fn shown(text: [u8], span: Span, quote: u8?) -> List<u8> {
  var written = List<u8>()
  for at in span.start..span.end {
    if path_parts.is_slash(text, at) or not text[at..].starts_with(`\"`) { written.push(text[at]) }
  }

  path_parts.without_quotes(written, quote)
}

fn is_listed_as_changed(one: Outcome) -> Bool { one.is_replaced() and one.is_uncertain() }

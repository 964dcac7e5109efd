// Reads a plan's text, which README.md describes.
import ./braille
import ./grid { max_side }
import ./plan { Door, Extent, Length, Sign, Page, PageSide, Plan, Point, Room, Route, Source }
import ./plan { LegendLine, Subject, Word, max_coordinate, min_page_side }
import ./stamp { Stamp }
import ./symbols { Symbol }
import ./textures { Texture }

pub data Mistake { line: Int, message: Text }

// A line that isn't blank, without its comment.
data Statement { line: Int, keyword: Str, words: List<Str> }

const byte_order_sign = "\u{FEFF}"

pub fn parse(input: [u8]) -> Plan fails Mistake {
  claim if succeeds { result.has_routes_within_extent() }

  var page: Page? = none, parsed: Plan? = none, line = 0
  for bytes in (input.strip_prefix(byte_order_sign) else input).split('\n') {
    line += 1
    statement = read_statement(line, bytes) else continue
    if edit parsed is some(so_far) {
      statement.add_to(edit so_far)
    } else if page is some(known) {
      parsed = Plan { page: known, extent: statement.extent() }
    } else {
      page = statement.page()
    }
  }

  parsed else fail Mistake { line, message: "a plan needs a page line and an extent line" }
}

fn read_statement(line: Int, bytes: [u8]) -> Statement? {
  text = bytes.utf8() else fail Mistake { line, message: "this line isn't UTF-8" }
  (content, _) = text.cut('#')
  var words = content.words().list()

  // Names are printed in the report, where such a character could take over a terminal.
  if words.any(word => word.char_list().any(char => char.is_unsafe_to_print())) {
    fail Mistake { line, message: "this line has a control character" }
  }

  if words.is_empty() { return none }
  keyword = words.remove(0)
  Statement { line, keyword, words }
}

fn Statement.mistake(self, message: Str) -> Mistake { Mistake { line: @line, message } }

fn Statement.source(self, name: Str) -> Source {
  Source { line: @line, title: "{@keyword} {name}" }
}

fn Statement.add_to(self, edit parsed: Plan) {
  claim if (old parsed).has_routes_within_extent() { parsed.has_routes_within_extent() }

  match @keyword {
    "room" => parsed.rooms.push(@room(parsed.extent))
    "door" => parsed.doors.push(@door(parsed.extent))
    "route" => parsed.routes.push(@route(parsed.extent))
    "symbol" => parsed.symbols.push(@symbol(parsed.extent))
    "label" => parsed.labels.push(@label(parsed.extent))
    "legend" => @add_to_legend(edit parsed.legend)
    "corner" => parsed.corner = @corner(parsed.corner)
    "page" | "extent" => fail @mistake("a plan has only one {@keyword} line")
    else => fail @mistake("there's no such feature as {@keyword}")
  }
}

// Returns the two numbers of a line such as "page 100 80".
fn Statement.size(self, keyword: Str) -> (Int, Int)? {
  [width, height] = @words else return none
  if @keyword != keyword { return none }
  (try width.to_int(), try height.to_int())
}

fn Statement.page(self) -> Page {
  (width, height) = @size("page") else fail @mistake("expected page WIDTH HEIGHT")
  (some(across), some(down)) = (PageSide.of(width), PageSide.of(height))
    else fail @mistake("a page has from {min_page_side} to {max_side} dots each way")
  Page { width: across, height: down }
}

fn Statement.extent(self) -> Extent {
  (width, height) = @size("extent") else fail @mistake("expected extent WIDTH HEIGHT")
  (some(across), some(down)) = (Length.of(width), Length.of(height))
    else fail @mistake("an extent is from 1 to {max_coordinate} each way")
  Extent { width: across, height: down }
}

fn Statement.point(self, word: Str, extent: Extent) -> Point {
  claim if succeeds { extent.contains(result) }

  (x, y) = read_pair(word) else fail @mistake("expected two whole numbers as X,Y, and not {word}")
  if not (0 <= x <= extent.width and 0 <= y <= extent.height) {
    fail @mistake("{word} is outside the extent")
  }

  Point { x, y }
}

fn read_pair(word: Str) -> (Int, Int)? {
  (x, y) = word.cut(',')
  (try x.to_int(), try (try y).to_int())
}

// Returns the first word. One with a comma is taken for a point whose name was forgotten.
fn Statement.name(self) -> Str {
  if @words.is_empty() or @words[0].has(',') {
    fail @mistake("a {@keyword} needs a name, with no comma in it")
  }

  @words[0]
}

fn Statement.room(self, extent: Extent) -> Room {
  source = @source(@name())
  texture = if @words.get(1) is some(word) and not word.has(',') {
    some(@texture(word))
  } else {
    none
  }

  corners = @words[if texture is none { 1 } else { 2 }..].map(word => @point(word, extent))
  if corners.size < 3 { fail @mistake("a room needs at least three corners") }
  Room { source, texture, corners }
}

fn Statement.door(self, extent: Extent) -> Door {
  [first, second] = @words else fail @mistake("expected door X,Y X,Y")
  (from, to) = (@point(first, extent), @point(second, extent))
  if from == to { fail @mistake("a door needs two different points") }
  Door { source: @source("at {first}"), from, to }
}

fn Statement.route(self, extent: Extent) -> Route {
  claim if succeeds {
    every point in result.points { extent.contains(point) }
  }

  source = @source(@name())
  points = @words[1..].map(word => @point(word, extent))
  if points.size < 2 { fail @mistake("a route needs at least two points") }
  Route { source, points }
}

fn Statement.symbol(self, extent: Extent) -> Sign {
  [name, place] = @words else fail @mistake("expected symbol NAME X,Y")
  stamp = @shape(name)
  Sign { source: @source(name), point: @point(place, extent), stamp }
}

fn Statement.shape(self, name: Str) -> Stamp {
  symbol =
    Symbol.from_name(name) else fail @unknown("symbol", name, Symbol.all.map(each => "{each.name}"))
  symbol.to_stamp()
}

fn Statement.label(self, extent: Extent) -> Sign {
  if @words.size < 2 { fail @mistake("expected label X,Y CELLS") }
  point = @point(@words[0], extent)
  stamp = braille.to_stamp(@cells("label", @words[1..]))
  Sign { source: @source(@words[1..].join(" ")), point, stamp }
}

fn Statement.cells(self, kind: Str, words: [Str]) -> List<u8> {
  cells = braille.read(words)
    else fail @mistake("a {kind} has to be written in Unicode braille cells, such as ⠧⠕⠞⠑")
  if cells.all(cell => cell == 0) { fail @mistake("a {kind} needs at least one raised dot") }
  cells
}

fn Statement.corner(self, earlier: Source?) -> Source {
  if not @words.is_empty() { fail @mistake("expected corner, with nothing after it") }
  if earlier is some(first) { fail @mistake("corner is already on line {first.line}") }
  @source("mark")
}

fn Statement.add_to_legend(self, edit legend: Map<Subject, LegendLine>) {
  (subject, start) = match @words {
    ["room", name, _, ..] => (Subject.room("room {name}"), 2)
    ["symbol", name, _, ..] => (Subject.sign(@shape(name)), 2)
    ["route", _, ..] => (Subject.route, 1)
    ["label", word, _, ..] => (Subject.sign(braille.to_stamp(@cells("label", [word]))), 2)
    else => fail @mistake("expected legend room NAME, symbol NAME, route or label WORD, then CELLS")
  }

  source = @source(@words[..start].join(" "))
  if legend.get(subject) is some(first) {
    fail @mistake("{source.title} is already on line {first.source.line}")
  }

  legend[subject] = LegendLine { source, meaning: @meaning(@words[start..]) }
}

fn Statement.meaning(self, words: [Str]) -> List<Word> {
  // It's checked as a whole, since one of its words may be all blank cells.
  _ = @cells("meaning", words)
  words.map(word => Word(braille.read([word]) else panic("every word is braille")))
}

fn Statement.texture(self, word: Str) -> Texture {
  Texture.from_name(word)
    else fail @unknown("texture", word, Texture.all.map(each => "{each.name}"))
}

fn Statement.unknown(self, kind: Str, word: Str, names: [Text]) -> Mistake {
  @mistake("there's no {kind} called {word}. Choose from {names.join(", ")}")
}

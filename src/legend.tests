// Checks whole legends against a plain version, which works in lines of text.
import ./parser
import ./testing/helpers { is_in_texture, picture_of, plan_of, several_seeds, with_corner }
import ./testing/samples { Explanation, braille_picture }

fn plain_box(texture: Texture) -> List<Text> {
  List.filled_by(12, y => {
    var row = ""
    for x in 0..16 {
      is_edge = x == 0 or x == 15 or y == 0 or y == 11
      is_texture = 2 <= x < 14 and 2 <= y < 10 and is_in_texture(texture, (x - 2) % 4, (y - 2) % 4)
      row.push(if is_edge or is_texture { '#' } else { '.' })
    }

    row
  })
}

// Returns the rows of a meaning. A word that's too wide gets a line of its own.
fn plain_meaning(words: [List<u8>], width: Int) -> List<Text> {
  var count = words.size
  while count > 1 and braille_picture(words[..count].join([0]))[0].size > width { count -= 1 }
  var rows = braille_picture(words[..count].join([0]))
  rows.grow_to(4, "")
  if count == words.size { rows } else { rows + ["", ""] + plain_meaning(words[count..], width) }
}

fn side_by_side(sample: [Text], meaning: [Text]) -> List<Text> {
  List.filled_by(max(sample.size, meaning.size), y => {
    "{(sample.get(y) else "").pad_end(20, '.')}{meaning.get(y) else ""}"
  })
}

// Each sheet has its rows as far as the end of its last entry.
data Model {
  plan: samples.Sample,
  drawn: Drawing,
  wants_corner: Bool,
  sheets: List<List<Text>> = [[]],
  problems: List<Text> = [],
}

fn Model.signs_shown(self) -> List<samples.Sign> {
  @plan.signs.filter(sign => @drawn.placements.any(placed => placed.source.line == sign.line))
}

fn Model.textures_of(self, subject: Str) -> List<Texture> {
  Set.of(@drawn.key.filter(each => each.room.title == subject).map(each => each.texture)).keys()
}

fn Model.pictures_of(self, subject: Str) -> List<List<Text>> {
  if subject == "route" and not @plan.routes.is_empty() { return [List.filled(2, "#".repeat(16))] }
  if @signs_shown().first_where(sign => sign.title == subject) is some(sign) {
    return [sign.picture]
  }

  @textures_of(subject).map(texture => plain_box(texture))
}

fn Model.require_line(edit self, line: Int, title: Str, subject: Str) {
  if not @plan.legend.any(each => each.subject == subject) {
    @problems.push("line {line}: {title} isn't in the legend")
  }
}

// Whether these rows leave the mark's square blank, and two dots around it. The samples' pages are
// all large enough for it.
fn Model.has_room_for_corner(self, rows: [Text]) -> Bool {
  rows.first_items(7).all(row => row.size <= @plan.width - 7)
}

fn Model.add(edit self, said: Explanation) {
  start = "line {said.line}: legend {said.subject}"
  pictures = @pictures_of(said.subject)
  if pictures.is_empty() {
    @problems.push("{start} is left off: the page doesn't show it")
  }

  for picture in pictures {
    var rows = side_by_side(picture, plain_meaning(said.words, @plan.width - 20))
    if picture[0].size > 16 or rows.size > @plan.height or rows.any(row => row.size > @plan.width) {
      @problems.push("{start} is left off: it doesn't fit on a sheet")
      return
    }

    if not @sheets[@sheets.size - 1].is_empty() { @sheets[@sheets.size - 1].grow_by(3, "") }
    if @sheets[@sheets.size - 1].size + rows.size > @plan.height { @sheets.push([]) }
    if @sheets[@sheets.size - 1].is_empty() and @wants_corner {
      var lowered = copy rows
      while not @has_room_for_corner(lowered) { lowered.insert(0, "") }
      if lowered.size <= @plan.height { rows = lowered }
    }

    @sheets[@sheets.size - 1].extend(rows)
  }

  for texture in @textures_of(said.subject) {
    others = @drawn.key.filter(each => each.texture == texture and each.room.title != said.subject)
    room = others.first()?.room else continue
    @problems.push("{start} shares {texture.name} with {room.title} (line {room.line})")
  }
}

// The samples have their routes first, then their symbols, and then their legend lines. Any corner
// line is last.
fn Model.new(plan: samples.Sample, drawn: Drawing) -> Model {
  var model = Model { plan, drawn, wants_corner: plan.lines.last() == "corner" }
  if plan.routes.first() is some(route) { model.require_line(route.line, "route r", "route") }

  symbols = model.signs_shown().filter(sign => sign.is_symbol)
  for at, sign in symbols {
    if not symbols[..at].any(earlier => earlier.title == sign.title) {
      model.require_line(sign.line, sign.title, sign.title)
    }
  }

  for said in plan.legend { model.add(said) }
  if model.wants_corner and not model.sheets.all(rows => model.has_room_for_corner(rows)) {
    model.problems.push("line {plan.lines.size}: corner mark is left off: there's no room for it")
  }

  model
}

test "every sheet, and the report, are those of the plain version" (seed: u32) {
  plans = several_seeds(seed, 5).map(each => samples.explained_sample(each))
  for plan in plans + plans.map(bare => samples.Sample { ..bare, lines: bare.lines + ["corner"] }) {
    parsed = parser.parse(plan.lines.join("\n"))
    drawn = drawing.draw(parsed)
    (composed, model) = (compose(parsed, drawn), Model(plan, drawn))

    text = report.write_for_legend(composed.sheets.size, composed.findings).lines()
    expect text[1..text.size - 1].join("\n") == model.problems.join("\n")
    expect composed.sheets.size == model.sheets.size
    for at, rows in model.sheets {
      picture =
        List.filled_by(plan.height, y => (rows.get(y) else "").pad_end(plan.width, '.')).join("\n")
      is_marked = model.wants_corner and model.has_room_for_corner(rows)
      expect picture_of(draw_sheet(composed.sheets[at], parsed))
        == if is_marked { with_corner(picture) } else { picture }
    }
  }
}

fn legend_of(width: Int, height: Int, lines: Str) -> Legend {
  parsed = plan_of(width, height, lines)
  compose(parsed, drawing.draw(parsed))
}

fn Legend.problems(self) -> List<(Int, report.Problem)> {
  @findings.map(finding => (finding.source.line, finding.problem))
}

test "an entry stays on a sheet that it just fills" {
  height = each(11, 12)
  lines = "symbol help 5,5\nroute in 20,5 30,5\nlegend symbol help ⠁\nlegend route ⠁"
  expect legend_of(40, height, lines).sheets.map(sheet => sheet.map(placed => placed.top))
    == if height == 12 { [[0, 8]] } else { [[0], [0]] }
}

test "problems are in the order of their lines, wherever the legend is written" {
  lines = "legend label ⠁ ⠁\nsymbol help 5,5\nlegend room a ⠁\nroute in 20,5 30,5"
  expect legend_of(40, 20, lines).problems()
    == [(3, :not_shown), (4, :not_in_legend), (5, :not_shown), (6, :not_in_legend)]
}

test "a legend label stands for labels with just its cells, and not for one of their words" {
  lines = "label 15,5 ⠺ ⠉\nlegend label ⠺ ⠁\nlegend label ⠺\u{2800}⠉ ⠁"
  expect legend_of(40, 20, lines).problems() == [(4, :not_shown)]
}

// Four rooms that all touch, which leave one texture for the others, and two that stand apart.
const crowded_rooms = """
  room a 0,0 14,0 14,14 0,14
  room b 14,0 28,0 28,14 14,14
  room c 0,14 14,14 14,28 0,28
  room d 14,14 28,14 28,28 14,28
  room gym 40,0 54,0 54,14 40,14
  room hall 40,24 54,24 54,38 40,38
  """

fn Legend.shared_titles(self) -> List<Text> {
  @findings.filter(each => each.problem is :shared_sample(_, _)).map(each => each.source.title)
}

test "the last texture goes to the earlier legend line, unless that is left off" {
  (first, second) = each(("gym", "hall"), ("hall", "gym"))
  lines = "{crowded_rooms}\nlegend room {first} ⠁\nlegend room {second} ⠁"
  expect legend_of(60, 40, lines).shared_titles() == ["legend room {second}"]

  too_wide = "{crowded_rooms}\nlegend room {first} {"⠁".repeat(14)}\nlegend room {second} ⠁"
  expect legend_of(60, 40, too_wide).problems() == [(9, :does_not_fit)]
}

test "a room that's left blank doesn't keep a texture from the legend" {
  // Each cupboard asks for a texture, and the gym touches all but the last.
  var lines = "{crowded_rooms}\nlegend room gym ⠁"
  for at, texture in ["dots", "rows", "columns", "stipple", "diagonal"] {
    y = if at < 4 { 3 * at } else { 30 }
    lines.add("\nroom cupboard {texture} 54,{y} 57,{y} 57,{y + 3} 54,{y + 3}")
  }

  composed = legend_of(60, 40, lines)
  expect composed.problems() == [] and composed.sheets[0][0].entry.sample == :box(:diagonal)
}

test "making a room smooth, or giving rooms one name, frees a texture for a shared entry" {
  (before, after) = each(("room a", "room a smooth"), ("room a", "room hall"))
  lines = "{crowded_rooms}\nlegend room gym ⠁\nlegend room hall ⠁"
  expect legend_of(60, 40, lines.replace(before, after)).problems() == []
}

// Returns each sheet's first row of an entry, and whether its top right corner has the mark.
fn corners_of(width: Int, height: Int, lines: Str) -> List<(Int?, Bool)> {
  legend_of(width, height, lines).sheets.map(sheet => {
    rows = picture_of(draw_sheet(sheet, plan_of(width, height, lines))).lines().map(row => "{row}")
    is_marked = rows.first_items(5).map(row => "{row.last_bytes(5)}")
      == helpers.corner_picture.map(row => "{row}")
    (sheet.first()?.top, is_marked)
  })
}

test "a sheet with no entries has the corner mark, if it's five dots by five" {
  (width, height) = (each(3..7), each(3..7))
  has_room = min(width, height) >= 5
  expect corners_of(width, height, "corner") == [(none, has_room)]
  expect legend_of(width, height, "corner").problems()
    == if has_room { [] } else { [(3, :corner_left_off)] }
}

test "an entry moves down just far enough to keep two dots from the corner mark's square" {
  // Five cells end at column 34, and two words of them don't fit on one line.
  (width, meaning, top) =
    each((41, "⠿⠿⠿⠿⠿", 0), (40, "⠿⠿⠿⠿⠿", 7), (40, "⠿⠿ ⠿⠿⠿⠿⠿", 1), (40, "⠿⠿⠿⠿ ⠿⠿⠿⠿ ⠿⠿⠿⠿⠿", 0))
  lines = "corner\nroute in 2,9 12,9\nlegend route {meaning}"
  expect corners_of(width, 20, lines) == [(top, true)]
  expect legend_of(width, 20, lines).problems() == []
}

test "a sheet goes without the corner mark rather than lose its entry, and that's reported once" {
  lines = """
    route in 2,8 12,8
    symbol help 20,5
    symbol desk 4,2
    legend symbol help ⠿⠿⠿⠿⠿
    corner
    legend route ⠿⠿⠿⠿⠿
    legend symbol desk ⠿⠿⠿⠿⠿
    legend room gym ⠿
    """
  expect corners_of(40, 11, lines) == [(0, false), (7, true), (0, false)]
  expect legend_of(40, 11, lines).problems() == [(7, :corner_left_off), (10, :not_shown)]
  expect corners_of(40, 12, lines) == [(7, true), (7, true), (7, true)]
  expect legend_of(40, 12, lines).problems() == [(10, :not_shown)]
}

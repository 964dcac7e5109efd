const heading = "page 40 30\nextent 400 300\n"

// Returns the message for a mistake in the line that follows the heading.
fn complaint(line: Str) -> Text {
  _ = parse(heading + line) catch mistake {
    expect mistake.line == 3
    return mistake.message
  }

  "none"
}

test "a plan may have comments, blank lines, CR LF and a byte-order mark" {
  parsed =
    parse("\u{FEFF}page 40 30\r\n\r\n # cm\r\nextent 400 300\r\nroom\tcafé 0,0 400,0 9,300 # x")
  expect parsed.page == Page { width: 40, height: 30 }
  expect parsed.extent == Extent { width: 400, height: 300 }
  expect parsed.rooms.size == 1
  expect parsed.rooms[0].source == Source { line: 5, title: "room café" }
  expect parsed.rooms[0].corners.map(point => (point.x, point.y)) == [(0, 0), (400, 0), (9, 300)]
}

test "a plan begins with its page and its extent" {
  expect parse("") fails Mistake { line: 1, message: "a plan needs a page line and an extent line" }
  expect parse("extent 4 4") fails Mistake { line: 1, message: "expected page WIDTH HEIGHT" }
  expect parse("page 9 9\nroom a") fails Mistake {
    line: 2,
    message: "expected extent WIDTH HEIGHT",
  }

  expect parse("page {each("2 9", "9 65536", "-9 9")}") fails Mistake {
    line: 1,
    message: "a page has from 3 to 65535 dots each way",
  }

  expect parse("page 9 9\nextent {each("0 9", "9 4294967296")}") fails Mistake {
    line: 2,
    message: "an extent is from 1 to 4294967295 each way",
  }

  expect parse("page 3 65535\nextent 4294967295 1") succeeds
}

test "a line that isn't UTF-8 is refused" {
  expect parse(concat([heading, [0xFF]])) fails Mistake {
    line: 3,
    message: "this line isn't UTF-8",
  }
}

test complaint {
  "room main hall 0,0 9,0 9,9" => "there's no texture called hall. Choose from dots, rows, columns, stipple, diagonal, smooth"
  "page 9 9"                   => "a plan has only one page line"
  "door 1,1"                   => "expected door X,Y X,Y"
  "door 1,1 1,1"               => "a door needs two different points"
  "route in 1,1"               => "a route needs at least two points"
  "label 1,1"                  => "expected label X,Y CELLS"
  "label 1,1 vote"             => "a label has to be written in Unicode braille cells, such as ⠧⠕⠞⠑"
  "label 1,1 \u{2800}"         => "a label needs at least one raised dot"
  "symbol booth"               => "expected symbol NAME X,Y"
  "symbol tree 1,1"            => "there's no symbol called tree. Choose from entrance, exit, desk, booth, ballot_box, stairs, elevator, toilet, help"
  "pond 1,1"                   => "there's no such feature as pond"
  "room \u{1B}[2J 0,0 1,0 1,1" => "this line has a control character"
  "room"                       => "a room needs a name, with no comma in it"
  "room 0,0 9,0 9,9 0,9"       => "a room needs a name, with no comma in it"
  "room a 0,0 9,9"             => "a room needs at least three corners"
  "room a 0,0 9,0 1.5,9"       => "expected two whole numbers as X,Y, and not 1.5,9"
  "room a 0,0 9,0 401,9"       => "401,9 is outside the extent"
  "room a 0,0 9,0 9,-1"        => "9,-1 is outside the extent"
}

test "a legend line keeps its place in the plan, and the words of its meaning" {
  lines = "legend route ⠁⠃ \t⠉\u{2800}⠁ \u{2800}\nlegend room gym ⠛\nlegend label ⠺⠉ ⠞\nlegend symbol desk ⠙"
  legend = parse(heading + lines).legend
  expect legend.map((_, line) => line.source.title)
    == ["legend route", "legend room gym", "legend label ⠺⠉", "legend symbol desk"]
  expect legend[:route].meaning == [[1, 3], [9, 0, 1], [0]]
}

test "a legend line needs a subject and a meaning" {
  rest = each("", "room", "room gym", "symbol desk", "route", "label ⠺⠉", "door ⠁ ⠁")
  expect complaint("legend {rest}")
    == "expected legend room NAME, symbol NAME, route or label WORD, then CELLS"
}

test "a legend line's braille and symbol are checked as on the page" {
  expect complaint("legend symbol tree ⠁") == complaint("symbol tree 1,1")
  expect complaint("legend label wc ⠁") == complaint("label 1,1 wc")
  expect complaint("legend label \u{2800} ⠁") == "a label needs at least one raised dot"
  expect complaint("legend route \u{2800} \u{2800}") == "a meaning needs at least one raised dot"
  expect complaint("legend route in ⠁")
    == "a meaning has to be written in Unicode braille cells, such as ⠧⠕⠞⠑"
}

test "a legend has one line for each thing" {
  subjects = [
    "room desk", "room exit", "symbol desk", "symbol exit", "route", "label ⠺", "label ⠺⠉",
  ]
  (first, second) = (each(subjects), each(subjects))
  text = "{heading}legend {first} ⠁\nlegend {second} ⠃"
  if first == second {
    expect parse(text) fails Mistake { line: 4, message: "legend {first} is already on line 3" }
  } else {
    expect parse(text).legend.size == 2
  }
}

test "a plan may have one corner line, with nothing but a comment after the word" {
  expect parse(heading).corner is none
  expect parse(heading + each("corner", " corner  # up", "corner#up")).corner
    == Source { line: 3, title: "corner mark" }
  expect complaint("corner {each("left", "1,1", "corner")}")
    == "expected corner, with nothing after it"
  expect parse("{heading}corner\n\ncorner") fails Mistake {
    line: 5,
    message: "corner is already on line 3",
  }
}

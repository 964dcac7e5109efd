// What staff need to know about a drawing before they hand it to a voter.
import ./grid { Dot, Rect }
import ./plan { Source }
import ./textures { Texture }
import ./touch

pub type Problem =
  | small_room
  | narrow_part(dots: Int)
  | thin_arm(Dot)
  | cut_apart(Dot)
  | no_space_for_texture
  | same_texture(other: Source, texture: Texture)
  | narrow_door
  | door_off_wall
  | blocked_door
  | short_route
  | crowded_route(Dot)
  | cuts_wall(Dot)
  | point_on_wall
  | no_clear_space(width: Int, height: Int)
  | corner_left_off
  | not_shown
  | does_not_fit
  | not_in_legend
  | shared_sample(other: Source, texture: Texture)

pub data Finding { source: Source, problem: Problem }

// A room whose texture can be felt. The legend's samples come from these.
pub data KeyEntry { room: Source, texture: Texture }

// Where a symbol or a label is on the page, and how far that is from where the plan put it.
pub data Placement { source: Source, box: Rect, move: Dot }

fn Problem.describe(self) -> Text {
  match self {
    :small_room => "is too small to feel: a fingertip doesn't fit between its walls"
    :narrow_part(dots) =>
      "is partly too narrow to feel: a fingertip can't reach {dots} dots of its floor"
    :thin_arm(dot) => "is partly too narrow to feel: its walls run together, {near(dot)}"
    :cut_apart(dot) => "is cut apart: a finger can't get through to its part {near(dot)}"
    :no_space_for_texture => "has too little open floor to feel a texture, so it's left blank"
    :same_texture(other, texture) =>
      "touches {other.title} (line {other.line}), and both have the texture {texture.name}"
    :narrow_door => "is too small to feel: its opening is under {touch.min_opening} dots"
    :door_off_wall => "doesn't lie along a wall"
    :blocked_door => "is blocked: a wall stands right behind it"
    :short_route => "is too small to feel: it fits under one fingertip"
    :crowded_route(dot) => "is too close to itself or another route to follow, {near(dot)}"
    :cuts_wall(dot) => "clears away a wall where there's no door, {near(dot)}"
    :point_on_wall => "is left off: at this scale its point is on a wall, and not in a room"
    :no_clear_space(width, height) =>
      "is left off: there's no clear space nearby for its {width} by {height} dots"
    :corner_left_off => "is left off: there's no room for it"
    :not_shown => "is left off: the page doesn't show it"
    :does_not_fit => "is left off: it doesn't fit on a sheet"
    :not_in_legend => "isn't in the legend"
    :shared_sample(other, texture) => "shares {texture.name} with {other.title} (line {other.line})"
  }
}

// These count from 1, as an editor does in what `emboss` prints.
fn near(dot: Dot) -> Text { "near column {dot.x + 1}, row {dot.y + 1}" }

fn describe_move(move: Dot) -> Text {
  var parts = List<Text>()
  if move.x != 0 {
    parts.push("{move.x.abs()} {if move.x < 0 { "left" } else { "right" }}")
  }

  if move.y != 0 {
    parts.push("{move.y.abs()} {if move.y < 0 { "up" } else { "down" }}")
  }

  parts.join(" and ")
}

pub fn write(key: [KeyEntry], placements: [Placement], findings: [Finding]) -> Text {
  var text = ""
  for entry in key { text.add("{entry.room.title}: {entry.texture.name}\n") }
  for placement in placements {
    if placement.move != Dot { x: 0, y: 0 } {
      text.add("{placement.source.title}: moved {describe_move(placement.move)}\n")
    }
  }

  add_problems(findings, edit text)
  text
}

pub fn write_for_legend(sheet_count: Int, findings: [Finding]) -> Text {
  var text = "{sheet_count.with_noun("sheet", "sheets")}\n"
  add_problems(findings, edit text)
  text
}

fn add_problems(findings: [Finding], edit text: Text) {
  for finding in findings {
    text.add("line {finding.source.line}: {finding.source.title} {finding.problem.describe()}\n")
  }

  text.add("{findings.size.with_noun("problem", "problems")}\n")
}

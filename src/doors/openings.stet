// Opens each door between its posts, through every face of its wall.
import ../atlas { Atlas }
import ../grid { Dot, Grid, Rect }
import ./doorway { Doorway, slant_tolerance }
import ./partitions { Partitions }

// `standing` is what doors have left of the walls. `spared` has those of its dots that a slanted
// door left for a partition's sake.
pub data Openings { standing: Grid, spared: Set<Dot> = Set() }

// `behind` has the other faces of the door's wall, and may go on beyond its posts.
pub fn Openings.add(edit self, doorway: Doorway, behind: [Dot], rooms: Atlas) {
  claim (old @standing).includes(@standing)

  @clear_sections(doorway, rooms)
  for dot in behind {
    if doorway.steps_outside(dot) <= 0 { @standing.clear(Rect.at(doorway.on_page(dot), 1, 1)) }
  }
}

// A slanted door's sections are deep enough to have dots of a partition, or of the wall past one.
fn Openings.clear_sections(edit self, doorway: Doorway, rooms: Atlas) {
  claim (old @standing).includes(@standing)

  nearby = if doorway.is_slanted() {
    partitions.find(doorway, -slant_tolerance, slant_tolerance, rooms)
  } else {
    Partitions {}
  }

  kept = kept_dots(doorway, nearby)
  for step in 1..doorway.steps {
    for dot in @standing.raised_in(doorway.section(step)) {
      if kept.has(doorway.view(dot)) or nearby.is_past(doorway, doorway.view(dot)) {
        @spared.add(dot)
      } else {
        @standing.clear(Rect.at(dot, 1, 1))
      }
    }
  }
}

// Returns the dots that stand even if they're between the posts. That's all but the foot of a
// partition that ends in the opening.
fn kept_dots(doorway: Doorway, nearby: Partitions) -> Set<Dot> {
  Set.of(nearby.all.flat_map(each => {
    is_in_opening = each.is_between_posts() and doorway.depth(each.foot) == 0
    each.dots.filter(dot => not (is_in_opening and dot == each.foot))
  }))
}

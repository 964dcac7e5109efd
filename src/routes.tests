// Checks routes on whole pages, first in examples and then in random plans. doors/widening.tests
// checks the walls that they take.
import ./testing/helpers { box, drawn, picture_of, problems_in, range }
import ./testing/outcomes { emboss }
import ./testing/samples { Spot, flood, path_through, sample }

test "a route clears its margin of texture, and widens the door that it goes through" {
  drawing =
    drawn(22, 14, "room a stipple {box(0, 0, 20, 10)}\ndoor 9,10 11,10\nroute in 10,12 10,3")
  expect drawing.findings == []
  expect picture_of(drawing.dots) == """
    #####################.
    #...................#.
    #.#.#.#.......#.#.#.#.
    #.........##........#.
    #.#.#.#...##..#.#.#.#.
    #.........##........#.
    #.#.#.#...##..#.#.#.#.
    #.........##........#.
    #.#.#.#...##..#.#.#.#.
    #.........##........#.
    ########..##..#######.
    ..........##..........
    ..........##..........
    ..........##..........
    """
}

test "routes that a finger could confuse are reported, and ordinary turns aren't" {
  expect problems_in(drawn(32, 32, "route a 0,0 20,0 20,20 0,20 15,5")) == []
  expect problems_in(drawn(32, 32, "route a 0,0 20,0\nroute b 0,4 20,4")) == []
  expect problems_in(drawn(32, 32, "route a 0,0 20,0\nroute b 0,3 20,3"))
    == [("route b", :crowded_route(grid.Dot { x: 0, y: 3 }))]
  expect problems_in(drawn(32, 32, "route a 0,0 20,0 20,3 0,3")) is [("route a", :crowded_route(_))]
}

test "a route that fits under a fingertip is drawn, and reported" {
  drawing = drawn(4, 3, "route a 1,0 1,0")
  expect picture_of(drawing.dots) == ".##.\n.##.\n...."
  expect problems_in(drawing) == [("route a", :short_route)]
  expect problems_in(drawn(9, 9, "route a 0,0 4,4")) == [("route a", :short_route)]
  expect problems_in(drawn(9, 9, "route a 0,0 5,0")) == []
}

test "nothing but a route is raised within two dots of one" (seed: u32) {
  plan = sample(seed)
  page = emboss(plan)
  routes = plan.route_dots()
  for y in 0..plan.height {
    for x in 0..plan.width {
      if routes.is_near(x, y, 2) { expect page.raised.has(x, y) == routes.has(x, y) }
    }
  }
}

test "a finger can slide from a route's first point to each of the others" (seed: u32) {
  plan = sample(seed)
  page = emboss(plan)
  for route in plan.routes {
    reached = flood(route.points[0], spot => page.raised.has_spot(spot))
    expect route.points.all(point => reached.has(point))
  }
}

test "a route is reported if it's short, or where it first comes close to a route" (seed: u32) {
  plan = sample(seed)
  page = emboss(plan)
  var earlier = List<Spot>()
  for route in plan.routes {
    path = path_through(route.points)
    problems = page.problems_of(route.line)
    expect problems.has(:short_route) == path.all(spot => samples.distance(path[0], spot) <= 4)

    // Squares that are four dots apart have two blank dots between them. Around a turn of 45
    // degrees, a route is closer than that to the last nine steps that it took.
    first = range(0, path.size - 1).first_where(at => {
      (earlier + path[..max(at - 9, 0)]).any(other => samples.distance(other, path[at]) < 4)
    })

    expect problems.filter(problem => problem is :crowded_route(_))
      == if first is some(at) {
        [:crowded_route(grid.Dot { x: path[at].x, y: path[at].y })]
      } else {
        []
      }

    earlier.extend(path)
  }
}

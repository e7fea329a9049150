const step_count = 6

type Step = Int where 0 <= it < step_count

fn graph_of(edges: [(Step, Step)]) -> Graph {
  var graph = Graph.new()
  for _ in 0..step_count { _ = graph.add_step() }
  for (from, to) in edges { graph.link(from, to) }
  graph
}

fn narrowed(edges: [(Step, Step)], take sightings: List<List<Size>>) -> List<List<Size>> {
  graph_of(edges).narrow(edit sightings)
  sightings
}

const straight: List<(Step, Step)> = [(0, 1), (1, 2), (2, 3), (3, 4), (4, 5)]

test "identical commands stay joint until the order separates them" {
  expect narrowed(straight, [[1, 4]]) == [[1, 4]]
  expect narrowed(straight, [[0], [1, 4]]) == [[0], [1, 4]]
  expect narrowed(straight, [[2], [1, 4]]) == [[2], [4]]
  expect narrowed(straight, [[1, 4], [2]]) == [[1], [2]]
  expect narrowed(straight, [[1, 4], [1, 4]]) == [[1], [4]]
}

test "in a loop, the order separates nothing" {
  expect narrowed(straight + [(5, 0)], [[2], [1, 4]]) == [[2], [1, 4]]
}

fn leads_to(edges: [(Step, Step)], from: Size, to: Size, hops: Int) -> Bool {
  var frontier = Set.of([from])
  for _ in 0..hops {
    frontier = Set.of(edges.filter(edge => frontier.has(edge.0)).map(edge => Size(edge.1)))
    if frontier.has(to) { return true }
  }

  false
}

test "exactly the candidates of some possible run are kept" (
  edges: List<(Step, Step)>,
  first: [Step; 2],
  second: [Step; 2],
  third: [Step; 2],
) {
  var runs = List<List<Size>>()
  for a in first {
    for b in second {
      for c in third {
        if leads_to(edges, a, b, step_count) and leads_to(edges, b, c, step_count) {
          runs.push([a, b, c])
        }
      }
    }
  }

  sightings = [first, second, third].map(steps => steps.map(step => Size(step)))
  for i, kept in narrowed(edges, sightings) {
    expect kept == sightings[i].filter(step => runs.any(run => run[i] == step))
  }
}

test "a search that ends at a step is one without that step's links" (
  edges: List<(Step, Step)>,
  from: Step,
  last: Step,
) {
  reached = graph_of(edges).after_until([from], last)
  kept = edges.filter(edge => edge.0 != last)
  for to in 0..step_count {
    expect reached.has(to) == leads_to(kept, from, to, step_count)
  }
}

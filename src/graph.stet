// Which steps of a script can follow which, and what that says about the order of sightings.
// Steps are numbers here, so nothing in this module knows about shells.

pub type Graph { next: List<List<Size>> = [], previous: List<List<Size>> = [] }
  claim @previous.size == @next.size
  claim stays_inside(@next) and stays_inside(@previous)
  claim every from in 0..@next.size {
    every to in @next[from] { @previous[to].has(from) }
  }

spec fn stays_inside(edges: [List<Size>]) -> Bool {
  every targets in edges {
    every target in targets { target < edges.size }
  }
}

pub fn Graph.new() -> Graph { Graph {} }

pub fn Graph.size(self) -> Size { @next.size }

pub fn Graph.add_step(edit self) -> Size {
  @next.push([])
  @previous.push([])
  @next.size - 1
}

// Records that `to` can come straight after `from`.
pub fn Graph.link(edit self, from: Size, to: Size) {
  require from < @size() and to < @size()

  @next[from].push(to)
  @previous[to].push(from)
}

// Whether each step of `path` can come straight after the one before it.
pub spec fn Graph.is_path(self, path: [Size]) -> Bool {
  path.size >= 2
    and (every step in path { step < @next.size })
    and (every i in 1..path.size { @next[path[i - 1]].has(path[i]) })
}

spec fn covers(edges: [List<Size>], step: Size, reached: [Bool]) -> Bool {
  every target in edges[step] { reached[target] }
}

// Marks all that is one or more edges away from any of `starts`.
fn flood(edges: [List<Size>], starts: [Size]) -> List<Bool> {
  proved require stays_inside(edges)
  require starts.all(step => step < edges.size)
  claim result.size == edges.size
  claim every step in starts { covers(edges, step, result) }
  claim every step in 0..edges.size {
    if result[step] { covers(edges, step, result) }
  }

  var reached = List.filled(edges.size, false), pending = copy starts
  while pending.pop() is some(step) {
    for at, target in edges[step] {
      // Whatever has been reached is either still pending or has had its targets marked.
      invariant every done in edges[step][..at] { reached[done] }
      invariant every other in 0..edges.size {
        if other != step and (reached[other] or starts.has(other)) {
          pending.has(other) or covers(edges, other, reached)
        }
      }

      if not reached[target] {
        reached[target] = true
        pending.push(target)
      }
    }
  }

  reached
}

// For each step, whether it can run some time after one of `steps`.
pub fn Graph.after(self, steps: [Size]) -> List<Bool> {
  require steps.all(step => step < @size())
  claim result.size == @size()
  claim every path: [Size] {
    if @is_path(path) and steps.has(path[0]) { result[path[path.size - 1]] }
  }

  flood(@next, steps)
}

// For each step, whether it can run some time before one of `steps`.
pub fn Graph.before(self, steps: [Size]) -> List<Bool> {
  require steps.all(step => step < @size())
  claim result.size == @size()
  claim every path: [Size] {
    if @is_path(path) and steps.has(path[path.size - 1]) { result[path[0]] }
  }

  reached = flood(@previous, steps)
  prove every path: [Size] {
    if @is_path(path) and steps.has(path[path.size - 1]) { reached[path[0]] }
  } by {
    reaches_back(self, path, reached)
  }

  reached
}

proof fn reaches_back(graph: Graph, path: [Size], reached: [Bool]) {
  require graph.is_path(path) and reached.size == graph.next.size
  require covers(graph.previous, path[path.size - 1], reached)
  require every step in 0..reached.size {
    if reached[step] { covers(graph.previous, step, reached) }
  }

  claim reached[path[0]]

  if path.size > 2 { reaches_back(graph, path[1..], reached) }
}

// Whether the script could have run `steps` in that order, with any number of others between them.
pub spec fn Graph.can_run(self, steps: [Size]) -> Bool {
  every i in 1..steps.size {
    any path: [Size] {
      @is_path(path) and path[0] == steps[i - 1] and path[path.size - 1] == steps[i]
    }
  }
}

// Whether each of `steps` is among the candidates for its sighting.
pub spec fn is_among(steps: [Size], sightings: [List<Size>]) -> Bool {
  steps.size == sightings.size and every i in 0..steps.size { sightings[i].has(steps[i]) }
}

// `sightings` has the candidate steps for each command that was seen, oldest first. This drops the
// candidates that can't have run in that order.
pub fn Graph.narrow(self, edit sightings: List<List<Size>>) {
  require sightings.all(candidates => candidates.all(step => step < @size()))
  claim sightings.size == (old sightings).size

  // Whatever really ran is still a candidate, however much went unseen in between.
  claim every truth: [Size] {
    if @can_run(truth) and is_among(truth, old sightings) { is_among(truth, sightings) }
  }

  for i in 1..sightings.size {
    can_follow = @after(sightings[i - 1])
    sightings[i].retain(step => can_follow[step])
  }

  for i in reverse 1..sightings.size {
    can_precede = @before(sightings[i])
    sightings[i - 1].retain(step => can_precede[step])
  }
}

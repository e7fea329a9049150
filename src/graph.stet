// Which steps of a script can follow which, and what that says about the order of sightings.
// Steps are numbers here, so nothing in this module knows about shells.
part proofs/graph

pub type Graph { next: List<List<Size>> = [], previous: List<List<Size>> = [] }
  claim @previous.size == @next.size
  claim stays_inside(@next) and stays_inside(@previous)
  claim every from in 0..@next.size {
    every to in @next[from] { @previous[to].has(from) }
  }

  claim every to in 0..@next.size {
    every from in @previous[to] { @next[from].has(to) }
  }

spec fn stays_inside(edges: [List<Size>]) -> Bool {
  every targets in edges {
    every target in targets { target < edges.size }
  }
}

pub fn Graph.new() -> Graph { Graph {} }

pub fn Graph.size(self) -> Size { @next.size }

pub fn Graph.add_step(edit self) -> Size {
  claim result == (old self).size() and @size() == result + 1
  claim every from: Size, to: Size { @has_link(from, to) == (old self).has_link(from, to) }

  @next.push([])
  @previous.push([])
  @next.size - 1
}

// Records that `to` can come straight after `from`.
pub fn Graph.link(edit self, from: Size, to: Size) {
  require from < @size() and to < @size()
  claim @size() == (old self).size()
  claim every a: Size, b: Size {
    @has_link(a, b) == ((old self).has_link(a, b) or (a == from and b == to))
  }

  @next[from].push(to)
  @previous[to].push(from)
}

pub spec fn Graph.has_link(self, from: Size, to: Size) -> Bool {
  from < @next.size and @next[from].has(to)
}

// Steps that run one straight after another. There's no limit on how many.
spec data Route { steps: List<Size> }

spec fn Graph.is_route(self, route: Route, from: Int, to: Int) -> Bool {
  steps = route.steps
  steps.size >= 2
    and steps[0] == from
    and steps[steps.size - 1] == to
    and every i in 1..steps.size { @has_link(steps[i - 1], steps[i]) }
}

// Whether `to` can run some time after `from`, with any number of steps between them.
pub spec fn Graph.leads_to(self, from: Int, to: Int) -> Bool {
  opaque

  any route: Route { @is_route(route, from, to) }
}

spec fn covers(edges: [List<Size>], step: Size, reached: [Bool]) -> Bool {
  every target in edges[step] { reached[target] }
}

// Whether `reached` has all that's one edge away from any of `starts`, or from itself.
spec fn is_closed(edges: [List<Size>], starts: [Size], reached: [Bool]) -> Bool {
  reached.size == edges.size
    and (every step in starts { step < edges.size and covers(edges, step, reached) })
    and every step in 0..edges.size {
      if reached[step] { covers(edges, step, reached) }
    }
}

// Marks all that is one or more edges away from any of `starts`.
fn flood(edges: [List<Size>], starts: [Size], bound: ProofOnly<List<Bool>>) -> List<Bool> {
  proved require stays_inside(edges) and is_closed(edges, starts, bound)
  require starts.all(step => step < edges.size)
  claim is_closed(edges, starts, result)
  claim every step in 0..edges.size {
    if result[step] { bound[step] }
  }

  var reached = List.filled(edges.size, false), pending = copy starts
  while pending.pop() is some(step) {
    invariant every other in pending { other < edges.size and covers(edges, other, bound) }

    for at, target in edges[step] {
      // Whatever has been reached is either still pending or has had its targets marked.
      invariant every done in edges[step][..at] { reached[done] }
      invariant every other in 0..edges.size {
        if other != step and (reached[other] or starts.has(other)) {
          pending.has(other) or covers(edges, other, reached)
        }
      }

      if not reached[target] {
        reached[target] = true
        pending.push(target)
      }
    }
  }

  reached
}

// For each step, whether it can run some time after one of `steps`.
pub fn Graph.after(self, steps: [Size]) -> List<Bool> {
  require steps.all(step => step < @size())
  claim result.size == @size()
  claim every to in 0..@size() {
    result[to] == any from in steps { @leads_to(from, to) }
  }

  proof followers_are_closed(self, steps)
  reached = flood(@next, steps, proof_only(@followers(steps)))
  proof has_followers(self, steps, reached)
  reached
}

// The steps that can run some time after one of `steps`, if nothing follows `last`.
pub fn Graph.after_until(self, steps: [Size], last: Size) -> Set<Size> {
  var reached = Set<Size>(), pending = copy steps
  while pending.pop() is some(step) {
    if step == last { continue }
    for target in @next[step] {
      if reached.add(target) { pending.push(target) }
    }
  }

  reached
}

// For each step, whether it can run some time before one of `steps`.
pub fn Graph.before(self, steps: [Size]) -> List<Bool> {
  require steps.all(step => step < @size())
  claim result.size == @size()
  claim every from in 0..@size() {
    result[from] == any to in steps { @leads_to(from, to) }
  }

  proof leaders_are_closed(self, steps)
  reached = flood(@previous, steps, proof_only(@leaders(steps)))
  proof has_leaders(self, steps, reached)
  reached
}

// Whether the script could have run `steps` in that order, with any number of others between them.
pub spec fn Graph.can_run(self, steps: [Size]) -> Bool {
  every i in 1..steps.size { @leads_to(steps[i - 1], steps[i]) }
}

// Whether each of `steps` is among the candidates for its sighting.
pub spec fn is_among(steps: [Size], sightings: [List<Size>]) -> Bool {
  steps.size == sightings.size and every i in 0..steps.size { sightings[i].has(steps[i]) }
}

// Whether some run through the sightings' candidates has `step` for sighting number `at`.
pub spec fn Graph.can_be(self, sightings: [List<Size>], at: Size, step: Size) -> Bool {
  any run: [Size] {
    @can_run(run) and is_among(run, sightings) and run.get(at) == step
  }
}

// `sightings` has the candidate steps for each command that was seen, oldest first. This drops the
// candidates that can't have run in that order.
pub fn Graph.narrow(self, edit sightings: List<List<Size>>) {
  require sightings.all(candidates => candidates.all(step => step < @size()))
  claim sightings.size == (old sightings).size

  // Whatever really ran is still a candidate, however much went unseen in between.
  claim every truth: [Size] {
    if @can_run(truth) and is_among(truth, old sightings) { is_among(truth, sightings) }
  }

  // And nothing else is, so the order separates all that it can.
  claim every at in 0..sightings.size {
    every step in sightings[at] { @can_be(old sightings, at, step) }
  }

  for i in 1..sightings.size {
    invariant is_within(sightings, old sightings)
    invariant every j in 1..i { @all_follow(sightings[j - 1], sightings[j]) }

    can_follow = @after(sightings[i - 1])
    sightings[i].retain(step => can_follow[step])
  }

  for i in reverse 1..sightings.size {
    invariant is_within(sightings, old sightings)
    invariant every j in 1..sightings.size { @all_follow(sightings[j - 1], sightings[j]) }
    invariant every j in i..sightings.size { @all_precede(sightings[j - 1], sightings[j]) }

    can_precede = @before(sightings[i])
    sightings[i - 1].retain(step => can_precede[step])
  }

  prove every at in 0..sightings.size {
    every step in sightings[at] { @can_be(old sightings, at, step) }
  } by {
    all_can_be(self, sightings, old sightings)
  }
}

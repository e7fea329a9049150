// Lemmas for the graph's claims.
part of graph

proof fn link_leads(graph: Graph, from: Size, to: Size) {
  require graph.has_link(from, to)
  claim graph.leads_to(from, to)

  prove graph.is_route(Route { steps: [from, to] }, from, to)
}

pub proof fn leads_on(graph: Graph, from: Size, middle: Size, to: Size) {
  require graph.leads_to(from, middle) and graph.leads_to(middle, to)
  claim graph.leads_to(from, to)

  prove every first: Route, second: Route {
    if graph.is_route(first, from, middle) and graph.is_route(second, middle, to) {
      graph.leads_to(from, to)
    }
  } by {
    prove graph.is_route(Route { steps: first.steps + second.steps[1..] }, from, to)
  }
}

pub proof fn run_leads_on(graph: Graph, run: [Size], from: Size, to: Size) {
  require graph.can_run(run) and from < to < run.size
  claim graph.leads_to(run[from], run[to])
  decreases to

  if from + 1 < to {
    run_leads_on(graph, run, from, to - 1)
    leads_on(graph, run[from], run[to - 1], run[to])
  }
}

spec fn Graph.followers(self, steps: [Size]) -> List<Bool> {
  range_list(0, @next.size).map(to => any from in steps { @leads_to(from, to) })
}

spec fn Graph.leaders(self, steps: [Size]) -> List<Bool> {
  range_list(0, @next.size).map(from => any to in steps { @leads_to(from, to) })
}

proof fn links_lead_on(graph: Graph) {
  claim every from: Size, to: Size {
    if graph.has_link(from, to) { graph.leads_to(from, to) }
  } by {
    link_leads(graph, from, to)
  }

  claim every a: Size, b: Size, c: Size {
    if graph.leads_to(a, b) and graph.leads_to(b, c) { graph.leads_to(a, c) }
  } by {
    leads_on(graph, a, b, c)
  }
}

proof fn followers_are_closed(graph: Graph, steps: [Size]) {
  require every step in steps { step < graph.next.size }
  claim is_closed(graph.next, steps, graph.followers(steps))

  links_lead_on(graph)
}

proof fn leaders_are_closed(graph: Graph, steps: [Size]) {
  require every step in steps { step < graph.next.size }
  claim is_closed(graph.previous, steps, graph.leaders(steps))

  links_lead_on(graph)
}

proof fn has_followers(graph: Graph, steps: [Size], reached: [Bool]) {
  require is_closed(graph.next, steps, reached)
  claim every from in steps {
    every to in 0..reached.size {
      if graph.leads_to(from, to) { reached[to] }
    }
  } by {
    prove every route: Route {
      if graph.is_route(route, from, to) { reached[to] }
    } by {
      prove every i in 1..route.steps.size {
        route.steps[i] < reached.size and reached[route.steps[i]]
      }
    }
  }
}

proof fn has_leaders(graph: Graph, steps: [Size], reached: [Bool]) {
  require is_closed(graph.previous, steps, reached)
  claim every to in steps {
    every from in 0..reached.size {
      if graph.leads_to(from, to) { reached[from] }
    }
  } by {
    prove every route: Route {
      if graph.is_route(route, from, to) { reached[from] }
    } by {
      reaches_back(graph, steps, reached, route, from, to)
    }
  }
}

proof fn reaches_back(
  graph: Graph,
  steps: [Size],
  reached: [Bool],
  route: Route,
  from: Size,
  to: Size,
) {
  require is_closed(graph.previous, steps, reached)
  require graph.is_route(route, from, to) and steps.has(to)
  claim from < reached.size and reached[from]
  decreases route.steps.size

  if route.steps.size > 2 {
    reaches_back(graph, steps, reached, Route { steps: route.steps[1..] }, route.steps[1], to)
  }
}

spec fn is_within(kept: [List<Size>], all: [List<Size>]) -> Bool {
  kept.size == all.size and every i in 0..kept.size {
    every step in kept[i] { all[i].has(step) }
  }
}

spec fn Graph.all_follow(self, earlier: [Size], later: [Size]) -> Bool {
  every to in later {
    any from in earlier { @leads_to(from, to) }
  }
}

spec fn Graph.all_precede(self, earlier: [Size], later: [Size]) -> Bool {
  every from in earlier {
    any to in later { @leads_to(from, to) }
  }
}

// A run through the sightings as far as `at`, which ends with `step`.
spec fn Graph.run_to(self, kept: [List<Size>], at: Size, step: Size) -> [Size] {
  decreases at

  if at == 0 or at >= kept.size { return [step] }
  @run_to(kept, at - 1, kept[at - 1].first_where(from => @leads_to(from, step)) else 0) + [step]
}

// A run through the sightings from `at` on, which begins with `step`.
spec fn Graph.run_from(self, kept: [List<Size>], at: Size, step: Size) -> [Size] {
  decreases kept.size - at

  if at + 1 >= kept.size { return [step] }
  [step] + @run_from(kept, at + 1, kept[at + 1].first_where(to => @leads_to(step, to)) else 0)
}

proof fn runs_to(graph: Graph, kept: [List<Size>], at: Size, step: Size) {
  require at < kept.size and kept[at].has(step)
  require every j in 1..kept.size { graph.all_follow(kept[j - 1], kept[j]) }

  spec run = graph.run_to(kept, at, step)
  claim is_among(run, kept[..=at]) and graph.can_run(run) and run[at] == step

  decreases at

  if at > 0 {
    runs_to(
      graph,
      kept,
      at - 1,
      kept[at - 1].first_where(from => graph.leads_to(from, step)) else 0,
    )
  }
}

proof fn runs_from(graph: Graph, kept: [List<Size>], at: Size, step: Size) {
  require at < kept.size and kept[at].has(step)
  require every j in 1..kept.size { graph.all_precede(kept[j - 1], kept[j]) }

  spec run = graph.run_from(kept, at, step)
  claim is_among(run, kept[at..]) and graph.can_run(run) and run[0] == step

  decreases kept.size - at

  if at + 1 < kept.size {
    runs_from(graph, kept, at + 1, kept[at + 1].first_where(to => graph.leads_to(step, to)) else 0)
  }
}

proof fn all_can_be(graph: Graph, kept: [List<Size>], all: [List<Size>]) {
  require is_within(kept, all) and kept.size <= 1 << 48
  require every j in 1..kept.size {
    graph.all_follow(kept[j - 1], kept[j]) and graph.all_precede(kept[j - 1], kept[j])
  }

  claim every at in 0..kept.size {
    every step in kept[at] { graph.can_be(all, at, step) }
  } by {
    runs_to(graph, kept, at, step)
    runs_from(graph, kept, at, step)
    spec run = graph.run_to(kept, at, step) + graph.run_from(kept, at, step)[1..]
    prove graph.can_run(run)
    prove is_among(run, kept)
  }
}

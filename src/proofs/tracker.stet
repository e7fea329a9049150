// Lemmas for the tracker's claims.
part of tracker

spec fn true_steps(sightings: [Sighting], truth: Truth) -> List<Size> {
  sightings.map(sighting => step_of(truth, sighting.id))
}

spec fn has_same_programs(first: [Sighting], second: [Sighting]) -> Bool {
  first.size == second.size and every i in 0..first.size {
    first[i].id == second[i].id and first[i].lineage == second[i].lineage
  }
}

spec fn is_place_for(lineage: [ProcessId], sightings: [Sighting], at: Size) -> Bool {
  at <= sightings.size
    and (at == 0 or is_before(sightings[at - 1].lineage, lineage))
    and (at == sightings.size or not is_before(sightings[at].lineage, lineage))
}

proof fn insertion_is_true(
  before: [Sighting],
  at: Size,
  sighting: Sighting,
  after: [Sighting],
  truth: Truth,
  outline: Outline,
) {
  require is_place_for(sighting.lineage, before, at)
    and after == before[..at] + [sighting] + before[at..]
  require is_true(before, truth, outline) and follows_outline(truth, outline)
  require is_right(sighting, truth, outline) and every known in before { known.id != sighting.id }
  claim is_true(after, truth, outline)

  spec step = step_of(truth, sighting.id)
  spec steps = true_steps(before, truth)
  prove if at < before.size { outline.graph.leads_to(step, steps[at]) } by {
    processes.one_is_before(sighting.lineage, before[at].lineage)
  }

  prove every i in 0..at { outline.graph.leads_to(step_of(truth, before[i].id), step) } by {
    if i < at - 1 { graph.leads_on(outline.graph, steps[i], steps[at - 1], step) }
  }

  prove every i in at..before.size { outline.graph.leads_to(step, step_of(truth, before[i].id)) }
}

proof fn narrowed_sightings_follow(
  before: [Sighting],
  after: [Sighting],
  truth: Truth,
  outline: Outline,
) {
  require is_true(before, truth, outline) and has_same_programs(after, before)
  require every at, sighting in after {
    every found in sighting.matches { outline.graph.can_be(possible_steps(before), at, found.step) }
  }

  claim every sighting in before { all_follow(sighting, after, truth, outline) }

  prove every i in 0..before.size {
    every j in i + 1..before.size {
      every to in after[j].matches {
        any from in before[i].matches { outline.graph.leads_to(from.step, to.step) }
      }
    }
  } by {
    prove every run: [Size] {
      if outline.graph.can_run(run) and is_among(run, possible_steps(before)) {
        has_step(before[i].matches, run[i]) and outline.graph.leads_to(run[i], run[j])
      }
    } by {
      graph.run_leads_on(outline.graph, run, i, j)
    }
  }
}

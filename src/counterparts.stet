// Carries steps over to a new outline of the same script.
import ./marks { Site, sites_of }
import ./outline { Outline }

// For each old step, the new ones that are the same command with the same calls.
pub type Counterparts { by_step: List<List<Size>> }

pub fn Counterparts.new(before: Outline, after: Outline) -> Counterparts {
  var by_site = Map<Site, List<Size>>()
  for index, step in after.steps {
    if step.kind is not :junction {
      by_site.get_or_insert(sites_of(after, [index])[0], []).push(index)
    }
  }

  Counterparts {
    by_step: List.filled_by(before.steps.size, index => {
      same_site = by_site.get(sites_of(before, [index])[0]) else return List<Size>()
      same_site.filter(other => after.steps[other].kind == before.steps[index].kind)
    }),
  }
}

pub fn Counterparts.of(self, steps: [Size]) -> List<Size> {
  Set.of(steps.flat_map(step => @by_step[step])).keys().sorted()
}

// Lemmas for the claims on Choices.
part of choices

// Whether each variable goes through its ways a whole number of times in `count` versions.
spec fn come_round(choices: Map<Use, Choice>, count: Int) -> Bool {
  count == 0 or every _, choice in choices {
    choice.stride > 0 and choice.ways.size > 0 and count % (choice.stride * choice.ways.size) == 0
  }
}

proof fn whole_rounds_change_nothing(
  version: Int,
  rounds: Int,
  count: Int,
  stride: Int,
  size: Int,
) {
  require version >= 0, rounds >= 0, count >= 0, stride > 0, size > 0, count % (stride * size) == 0
  claim (version + rounds * count) / stride % size == version / stride % size

  spec each = count / (stride * size)
  prove (version + rounds * each * size * stride) / stride
    == version / stride + rounds * each * size
}

proof fn adding_keeps_combinations(
  before: Map<Use, Choice>,
  count: Size,
  use: Use,
  after: Map<Use, Choice>,
  new_count: Int,
) {
  require has_every_combination(before, count) and come_round(before, count) and not before.has(use)
  require after.get(use) is some(added)
    and added.stride == count
    and new_count == count * added.ways.size
  require every other: Use { other == use or after.get(other) == before.get(other) }
  claim has_every_combination(after, new_count) and come_round(after, new_count)

  prove every picks: Picks {
    every version in 0..count {
      if are_picks_from(after, picks) and has_picks(before, version, picks) {
        any next in 0..new_count { has_picks(after, next, picks) }
      }
    }
  } by {
    spec next = version + picks[use] * count
    prove every _, choice in before {
      next / choice.stride % choice.ways.size == version / choice.stride % choice.ways.size
    } by {
      whole_rounds_change_nothing(version, picks[use], count, choice.stride, choice.ways.size)
    }

    prove has_picks(after, next, picks)
  }
}

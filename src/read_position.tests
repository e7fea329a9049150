fn allowed(
  dialect: Dialect,
  offset: Int,
  has_rewound: Bool = true,
  place: Place = Place {},
) -> List<Int> {
  position = ReadPosition {
    offset,
    file_size: 9010,
    dialect,
    statement_ends: [10, 20, 30, 9000, 9010],
  }

  List
    .filled_by(5, i => i)
    .filter(statement => position.allows(Place { ..place, statement }, has_rewound))
}

test "bash's position is exact while it has a child" {
  expect allowed(:bash, 20) == [1]
  expect allowed(:bash, 9010) == [4]
  expect allowed(:bash, 8172, has_rewound: false) == [0, 1, 2]
  expect allowed(:bash, 9010, has_rewound: false) == [3, 4]
}

test "and where it can't have read a whole buffer" {
  expect allowed(:bash, 20, has_rewound: false) == [1]
}

test "the shell isn't past what it may be running, or hasn't read" {
  position = ReadPosition {
    offset: 20,
    file_size: 30,
    dialect: :bash,
    statement_ends: [10, 20, 30],
  }

  expect List.filled_by(3, statement => position.is_not_past(Place { statement }))
    == [false, true, true]
}

test "other shells read ahead" {
  expect allowed(:dash, 8192) == [0, 1, 2]
  expect allowed(:dash, 9010) == [3, 4]
  expect allowed(:other, 9000) == [0, 1, 2, 3]
}

test "what hidden text runs in a subshell may have been left in the background" {
  position = ReadPosition {
    offset: 20,
    file_size: 30,
    dialect: :bash,
    statement_ends: [10, 20, 30],
  }

  (is_under_hidden, is_in_subshell) = (each(true, false), each(true, false))
  expect position.allows(Place { is_under_hidden }, has_rewound: false, is_in_subshell)
    == (is_under_hidden and is_in_subshell)
}

test "a background job can be from any earlier statement, and a trap from any at all" {
  expect allowed(:bash, 30, place: Place { job: 0 }) == [0, 1, 2]
  expect allowed(:bash, 30, place: Place { is_in_trap: true }) == [0, 1, 2, 3, 4]
}

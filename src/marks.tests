import ./fake_looks { look_of, marks_during, program, tracker_of }

// The mark of each line while `commands` run, with a dot for none.
fn marked(lines: [Text], commands: [Text]) -> Text {
  var tracker = tracker_of(lines.join("\n"))
  children = List.filled_by(commands.size, i => program([10 + i], commands[i]))
  activities = tracker.observe(look_of(children))
  marks_during(tracker, activities)
    .map(line => {
      (if line.is_less_likely { "?" } else { "" }) + line.mark.sign.replace(" ", ".")
    })
    .join(" ")
}

test "what's behind, running and still to come" {
  expect marked(["a", "b \\", "  --pdf", "# note", "c"], ["b --pdf"]) == ". => => . +"
  expect marked(["if a; then", "b", "else", "c", "fi", "d"], ["b"]) == ". => . . . +"
}

test "the rest of a loop comes in a later round" {
  lines: List<Text> = ["for x; do", "a", "if b; then", "c", "else", "d", "fi", "e", "done", "f"]
  expect marked(lines, ["c"]) == "~ ~ ~ => . ~ . + . +"
}

test "joint candidates leave all that follows either of them" {
  expect marked(["a", "sleep 5", "b", "sleep 5", "$c 5"], ["sleep 5"]) == ". =? + =? ?+"
}

test "a function's line is marked along with its call" {
  expect marked(["f() (", "a", ")", "b", "f", "c"], ["a"]) == ". => . . -> +"
  expect marked(["f() (", "a", ")", "f", "b", "f"], ["a"]) == ". => . =? + =?"
}

test "a background job doesn't bring back the lines after it" {
  expect marked(["(a", "b) &", "c", "d", "e"], ["a", "d"]) == "& + . => +"
}

test "while a trap runs, the traps that can still run remain" {
  expect marked(["trap a EXIT", "trap b INT", "c"], ["b"]) == "+ => +"
  expect marked(["trap 'a", "b' INT", "c"], ["b"]) == "+ => +"
  expect marked(["trap 'a", "b' EXIT", "c"], ["b"]) == ". => ."
}

test "the script only remains if the trap can go back to it" {
  expect marked(["trap 'a; exit' INT", "b"], ["a"]) == "=> ."
  expect marked(["trap 'a || exit' INT", "b"], ["a"]) == "=> +"
  expect marked(["(trap 'a; exit' EXIT)", "b"], ["a"]) == "=> +"
}

test "a call is picked out by the words that it passes" {
  lines: List<Text> = ["try() (", `"$@"`, "sleep 5", ")", "try render 5", "try zip"]
  expect marked(lines, ["zip"]) == ". => + . . ->"
  expect marked(lines, ["sleep 5"]) == ". ?+ => . =? =?"
}

test "a function is found when it's called through a variable" {
  lines: List<Text> = ["draw() (", "a", "b", ")", `try() ("$@")`, `try draw "$p"`, "c"]
  expect marked(lines, ["a"]) == ". => + . -> -> +"

  twins: List<Text> = ["draft() (a)", "final() (a)", `for s in draft; do "$s"; done`, "final"]
  expect marked(twins, ["a"]) == "=? =? =? =?"
}

test "a recursive call goes on with the calls around it" {
  lines: List<Text> = ["walk() (", "a", `for d in */; do walk; done`, "b", ")", "walk"]
  expect marked(lines, ["b"]) == ". ~ ?~ => . ->"
}

test "a word that the command has anyway doesn't pick out a call" {
  lines: List<Text> = ["save() (", `zip -r pdf "$out"`, ")", "save dwg", "sync", "save pdf"]
  expect marked(lines, ["zip -r pdf plots"]) == ". => . =? + =?"
}

test "a helper may call each of its functions again, or in a pipeline" {
  lines: List<Text> = [". ./library", "f() (", "a", "b", ")", "g() (c)", "retry f g", "d"]
  expect marked(lines, ["b"]) == "?. . ~ => . + -> +"
  expect marked(lines, ["a", "tee g"]) == "?. . => ?+ . ?+ => ?+"
}

test "a shell that waits for its jobs in a sourced function has steps to come" {
  expect marked([". ./library", "a &", "wait_for_jobs", "b"], ["a"]) == "?. & =? =?"
}

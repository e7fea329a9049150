import ./fake_looks { look_of, program, shell, tracker_of }
import ./interruptions
import ./processes { Descriptor, FileKind }

fn Tracker.lines_of(self, steps: [Size]) -> Text {
  steps.map(step => "{@outline.steps[step].line}").join(",")
}

// The likely lines of each activity, with any less likely ones in parentheses.
fn Tracker.lines_in(edit self, look: Look) -> Text {
  @observe(look)
    .map(activity => {
      others = activity.possible.filter(step => not activity.likely.has(step))
      @lines_of(activity.likely) + if others.is_empty() { "" } else { "({@lines_of(others)})" }
    })
    .join(" ")
}

fn Tracker.see(edit self, pid: Int, command: Str) -> Text {
  @lines_in(look_of([program([pid], command)]))
}

test "identical commands stay joint until the order separates them" {
  var tracker = tracker_of("sleep 5\nrender\nsleep 5\nzip\nsleep 5")
  expect tracker.see(10, "sleep 5") == "1,3,5"
  expect tracker.see(10, "sleep 5") == "1,3,5"
  expect tracker.see(11, "render") == "2"
  expect tracker.see(12, "sleep 5") == "3,5"
  expect tracker.see(13, "sleep 5") == "5"
  expect tracker.sightings.size == 1
}

test "a command that wasn't seen rules nothing out" {
  var tracker = tracker_of("start\nif a; then\n b; render\nelse\n c; render\nfi\nrender")
  expect tracker.see(10, "start") == "1"
  expect tracker.see(11, "render") == "3,5,7"
}

test "a branch that was seen rules out the other" {
  var tracker = tracker_of("if a; then\n b; render\nelse\n c; render\nfi")
  expect tracker.see(10, "c") == "4"
  expect tracker.see(11, "render") == "4"
}

test "a command that's named is likelier than one that's a variable" {
  var tracker = tracker_of(". ./settings\nsleep 5\n$tool 5\nrender\nsleep 5")
  expect tracker.see(10, "sleep 5") == "2,5(1,3)"
  expect tracker.see(11, "render") == "4(1)"
  expect tracker.see(12, "sleep 5") == "5(1,2,3)"
}

test "each side of a pipeline keeps its own order" {
  var tracker = tracker_of("(\nsleep 5\nrender\nsleep 5\n) |\ntee log")
  tee = program([11], "tee log")
  expect tracker.lines_in(look_of([program([10, 12], "render"), shell([10]), tee])) == "3 6"
  expect tracker.lines_in(look_of([program([10, 13], "sleep 5"), shell([10]), tee])) == "4 6"
}

test "one side of a pipeline is remembered while it's between commands" {
  var tracker = tracker_of("(\nsleep 5\nrender\nsleep 5\n) |\ntee log")
  tee = program([11], "tee log")
  _ = tracker.observe(look_of([program([10, 12], "render"), shell([10]), tee]))
  _ = tracker.observe(look_of([shell([10], :running), tee]))
  expect tracker.lines_in(look_of([program([10, 13], "sleep 5"), shell([10]), tee])) == "4 6"
}

test "a program that isn't in the script is placed by the arguments that it shares" {
  var tracker = tracker_of("mkdir out\noffice --convert pdf \"$plot\"\nzip out")
  expect tracker.see(10, "mkdir out") == "1"
  expect tracker.see(11, "splash --convert pdf 7") == "2(3)"
  expect not tracker.observe(look_of([program([11], "splash")]))[0].is_recognized
}

test "a variable that's expanded as a trap is set can hold anything" {
  var tracker = tracker_of(`trap "rm -r '$folder'" EXIT` + "\nzip -r out")
  expect tracker.see(10, "rm -r /tmp/7") == "1"
}

// Each is written inside double quotes, and has the argument that it becomes.
const trap_words: List<(Text, Text)> = [
  ("$v", "7"),
  ("'$v'", "7"),
  (`'a${v}b$(echo 'c')'`, "a7bc"),
  (`\"$v\"`, "7"),
  (`\"it's\"`, "it's"),
  (`\\'`, "'"),
  (`'\"'`, `"`),
  (`'\\'`, `\`),
]

test "however it's quoted, and whatever comes before it" {
  (first, second) = (trap_words[each(0..trap_words.size)], trap_words[each(0..trap_words.size)])
  var tracker = tracker_of("trap \"rm {first.0} {second.0}\" EXIT")
  activities = tracker.observe(look_of([program([10], "rm {first.1} {second.1}")]))
  expect activities[0].is_recognized
}

test "a trap doesn't disturb the order" {
  var tracker = tracker_of("trap note USR1\nsleep 5\nrender\nsleep 5")
  expect tracker.see(10, "render") == "3"
  expect tracker.see(11, "note") == "1"
  expect tracker.see(12, "sleep 5") == "4"
}

test "a trap goes back to what follows the last sighting" {
  var tracker = tracker_of("trap note USR1\nmkdir\nrender\nzip")
  _ = tracker.see(10, "render")
  activities = tracker.observe(look_of([program([11], "note")]))
  expect tracker.lines_of(interruptions.resumed(tracker, activities)) == "4"
}

test "an order that can't be right is forgotten" {
  var tracker = tracker_of("render\nzip")
  expect tracker.see(10, "zip") == "2"
  expect tracker.see(11, "render") == "1"
}

test "commands that run at once are in one pipeline, or in the background" {
  var piped = tracker_of("sort\nsort | head\nsort | uniq\nuniq")
  expect piped.lines_in(look_of([program([10], "sort"), program([11], "uniq")])) == "3 3"

  var jobs = tracker_of("sleep 5\nsleep 5 &\nrender")
  expect jobs.lines_in(look_of([program([10], "sleep 5"), program([11], "render")])) == "2 3"
}

test "a child that the script didn't start isn't given a line" {
  var tracker = tracker_of("mkdir out\nrender")
  expect tracker.lines_in(look_of([program([10], "agent"), program([11], "render")])) == " 2"
}

test "a shell with only background jobs is at a step of its own" {
  var tracker = tracker_of("wait\nrender &\necho\nwait\nread x\nzip")
  render = program([10], "render")
  expect tracker.lines_in(look_of([render])) == "2 4"
  expect tracker.lines_in(look_of([render], :blocked)) == "2 4,5(3,6)"
  expect tracker.lines_in(look_of([], :blocked)) == "5(3,4,6)"
  expect tracker.lines_in(look_of([], :running)) == "3,4,5(6)"
}

test "a subshell can be at a step of its own" {
  var reading = tracker_of("read a\nfind |\nwhile read b; do :; done\nread c")
  expect reading.lines_in(look_of([program([10], "find"), shell([11], :blocked)])) == "2 3(3)"

  var waiting = tracker_of("(\nrender &\nwait\n) | tee\nwait")
  children = [program([10, 12], "render"), shell([10]), program([11], "tee")]
  expect waiting.lines_in(look_of(children)) == "2 4 3"
}

test "a subshell that's only at a step for some joint candidates doesn't hide its parent" {
  var tracker = tracker_of("(\nrender; echo\n) &\nwait\nzip\n(\nrender &\nwait\n)")
  expect tracker.lines_in(look_of([program([10, 11], "render"), shell([10])])) == "2,7 8 4"
}

test "a shell may be waiting for the output of a job that's out of sight" {
  var tracker = tracker_of("read a\nb=$(render)\nc=$(render &)\nzip")
  expect tracker.lines_in(look_of([], :blocked)) == "1,3(2,3,4)"
}

test "a subshell that's just starting or ending doesn't separate the commands beside it" {
  var tracker = tracker_of("render | zip\nrender &\necho | zip")
  expect tracker.lines_in(look_of([program([10], "render"), shell([11], :running)]))
    .starts_with("1,2 ")

  var ending = tracker_of("trap render EXIT\nzip | render\necho | zip")
  expect ending.lines_in(look_of([shell([10], :running), program([11], "render")]))
    .ends_with(" 2,1")
}

// The lines for `render`, when it has this file as its output.
fn lines_writing(script: Str, path: Text?, kind: FileKind = :regular, number: Int = 1) -> Text {
  var tracker = tracker_of(script), render = program([10], "render")
  render.descriptors.push(Descriptor { number, kind, identity: (1, 2), path })
  tracker.lines_in(look_of([render]))
}

test "redirections rank commands that are otherwise the same" {
  script = "render >a/$x.log\nrender >>./b/$x.log\nrender\nrender | zip\nrender >\"$out\""
  expect lines_writing(script, "/job/a/7.log") == "1(2,3,4,5)"
  expect lines_writing(script, "/job/b/7.log") == "2(1,3,4,5)"
  expect lines_writing(script, "/job/linked/7.log") == "1,2(3,4,5)"
  expect lines_writing(script, "/job/7.pdf") == "5(1,2,3,4)"
  expect lines_writing(script, none, :pipe) == "4(1,2,3,5)"
}

test "a command has the redirections of what it's inside" {
  script = "f() (render)\nf >a\nf >b 2>&1\nexec >c\nrender\nfor x; do render; done >d\nrender"
  expect lines_writing(script, "/job/c") == "5,7(1,1,6)"
  expect lines_writing(script, "/job/d") == "6(1,1,5,7)"
  expect lines_writing(script, "/job/b", number: 2) == "1(1,5,6,7)"
}

test "a sourced helper may have redirected its function" {
  script = ". ./library\nf() (render)\nretry f\nrender | zip\nrender"
  expect lines_writing(script, none, :pipe).starts_with("2,4(")

  recursive = ". ./library\nf() (render; retry f)\nf\nrender | zip\nrender"
  expect lines_writing(recursive, none, :pipe).starts_with("2,4(")
}

test "a file that fits no redirection rules nothing out" {
  expect lines_writing("render >a.log", "/job/a.log.1") == "1"
}

test "a program that only fits a bare variable says nothing about the order" {
  script = ". ./library\nrun() (\"$@\")\nfrom_library\nsleep 5\nrun zip\nsleep 5"
  var tracker = tracker_of(script)
  expect tracker.see(10, "sleep 7") == "1,3,4,2,2,6"
  expect tracker.see(11, "sleep 5") == "4,6(1,2,2)"
  expect tracker.see(12, "zip") == "2(1,2)"
  expect tracker.see(13, "sleep 5").starts_with("6(")

  var bare = tracker_of("mkdir out\n\"$tool\" \"$plot\"\nzip")
  expect bare.see(10, "render 7") == "2(1,3)"
}

test "a trap that could run anything still lets the order count" {
  var tracker = tracker_of("trap 'eval \"$tidy\"' EXIT\nsleep 5\nrender\nsleep 5")
  expect tracker.see(10, "render") == "3(1)"
  expect tracker.see(11, "sleep 5") == "4(1)"
}

test "what's remembered doesn't grow, however many commands are seen" {
  var tracker = tracker_of("server &\nwhile a; do (b; c) | d; done")
  server = program([2], "server")
  for pid in 10..2000 by 4 {
    _ = tracker.observe(look_of([server, program([pid], "a")]))
    writer = [program([pid + 1, pid + 3], "b"), shell([pid + 1])]
    _ = tracker.observe(look_of([server] + writer + [program([pid + 2], "d")]))
    expect tracker.sightings.size <= 4
  }
}

// Generates scripts, runs them in a tiny interpreter that shares nothing with the outline, and
// shows the tracker only some of their commands.
import random
import system { FakeDisk }
import ./fake_looks { id_of, marks_during, program, shell }
import ./fake_proc { add_launch, write_file }
import ./goal { Goal }
import ./outline { Outline }
import ./processes { Descriptor, Look, comes_before }
import ./prospects { prospects_of }
import ./target { ScriptInput, Target }
import ./tracker { Tracker }

// `shown` is the command as /proc has it.
data DrawnCommand { shown: Text, line: Int }

type Node =
  | run(DrawnCommand)
  | background(DrawnCommand)
  | piped(List<Node>, into: DrawnCommand)
  | either(List<Node>, List<Node>)
  | repeat(List<Node>)
  | subshell(List<Node>)
  | call(function: Size)
  | jump(Jump)

type Jump = leave_loop(levels: Int) | next_round(levels: Int) | leave_call | leave_shell

type Writer { rng: random.Rng, lines: List<Text> = [], shown: Map<Int, Text> = Map() }

// The first `functions` can be called.
data Within { nesting: Int = 0, loops: Int = 0, functions: Size, is_function: Bool = false }

fn Writer.enclosed(edit self, opener: Str, within: Within, closer: Str) -> List<Node> {
  @lines.push(opener)
  var nodes = List<Node>()
  for _ in 0..=@rng.below(3) {
    nodes.push(@node(Within { ..within, nesting: within.nesting + 1 }))
  }

  @lines.push(closer)
  nodes
}

fn Writer.single(edit self, text: Str, take node: Node) -> Node {
  @lines.push(text)
  node
}

// What's written before a command, and what's left of that once it runs.
const wrappers: List<(Text, Text)> = [
  ("timeout 9 ", "timeout 9 "),
  ("env A=1 ", ""),
  ("nice -n 5 timeout 9 ", "timeout 9 "),
]

fn Writer.command(edit self, ending: Str = "", first_tool: Int = 0) -> DrawnCommand {
  name = "tool{first_tool + @rng.below(3)}"
  (written, kept) = wrappers.get(@rng.below(12)) else ("", "")
  @lines.push(written + name + " $unset" + ending)
  @shown[@lines.size] = kept + name
  DrawnCommand { shown: kept + name, line: @lines.size }
}

fn Writer.node(edit self, within: Within) -> Node {
  levels = 1 + @rng.below(max(within.loops, 1))
  match @rng.below(20) {
    0 | 1 if within.nesting < 4 => {
      first = @enclosed("if [ $x ]; then", within, "else")
      :either(first, @enclosed("", within, "fi"))
    }
    2 | 3 | 4 if within.nesting < 4 => {
      :repeat(@enclosed("for x in $y; do", Within { ..within, loops: within.loops + 1 }, "done"))
    }
    5 if within.nesting < 4 => :subshell(@enclosed("(", Within { ..within, loops: 0 }, ")"))
    6 if within.nesting < 4 => {
      first = @enclosed("(", Within { ..within, loops: 0 }, ") |")
      :piped(first, @command())
    }
    7 | 8 if within.functions > 0 => {
      function = @rng.below(within.functions)
      ways: List<Text> = ["f{function}", "f{function}", "try f{function}", "v=f{function}; $v"]
      way = @rng.below(ways.size - if within.is_function { 1 } else { 0 })
      @single(ways[way] + " tool{@rng.below(3)}", :call(function))
    }
    9 if within.loops > 0 => @single("break {levels}", :jump(:leave_loop(levels)))
    10 if within.loops > 0 => @single("continue {levels}", :jump(:next_round(levels)))
    11 if within.is_function => @single("return", :jump(:leave_call))
    12 if within.nesting > 1 => @single("exit", :jump(:leave_shell))
    13 => :background(@command(" &"))
    else => :run(@command())
  }
}

// `pids` has the subshells, and then the program.
data Program { command: DrawnCommand, pids: List<Int> }

// The first of `programs` is in the foreground. The shell has read as far as line `read_to`.
data Event { programs: List<Program>, read_to: Int, is_in_exit_trap: Bool = false }

type Machine {
  rng: random.Rng,
  functions: List<List<Node>>,
  traps: List<DrawnCommand>,  // the first is for EXIT
  events: List<Event> = [],
  jobs: List<Program> = [],
  readers: List<Program> = [],  // of pipes
  read_to: Int = 0,
  last_pid: Int = 1,
}

fn Machine.fork(edit self, pids: [Int]) -> List<Int> {
  @last_pid += 1
  pids + [@last_pid]
}

// A job is out of sight once its subshell has ended.
fn Machine.start(edit self, command: DrawnCommand, pids: [Int]) {
  if @rng.below(4) == 0 and not @jobs.is_empty() { _ = @jobs.remove(@rng.below(@jobs.size)) }
  @jobs.retain(
    job => job.pids.size - 1 <= pids.size
      and job.pids[..job.pids.size - 1] == pids[..job.pids.size - 1]
  )
  var programs: List<Program> = [Program { command, pids: @fork(pids) }]
  @events.push(Event { programs: programs + @jobs + @readers, read_to: @read_to })
}

fn Machine.run_loop(edit self, body: [Node], pids: [Int]) -> Jump? {
  for _ in 0..@rng.below(3) {
    match @run(body, pids) else continue {
      :leave_loop(1) => break
      :next_round(1) => {}
      :leave_loop(levels) => return :leave_loop(levels - 1)
      :next_round(levels) => return :next_round(levels - 1)
      :leave_call => return :leave_call
      :leave_shell => return :leave_shell
    }
  }

  none
}

// A shell doesn't fork again for a subshell that's all there is in another.
fn Machine.run_subshell(edit self, body: [Node], pids: [Int]) {
  if body is [:subshell(inner)] { @run_subshell(inner, pids) } else { _ = @run(body, pids) }
}

fn Machine.run(edit self, nodes: [Node], pids: [Int]) -> Jump? {
  for node in nodes {
    if pids.is_empty() and @traps.size > 1 and @rng.below(8) == 0 { @start(copy @traps[1], []) }

    var jump: Jump? = none
    match node {
      :run(command) => @start(command, pids)
      :background(command) => {
        job = Program { command, pids: @fork(pids) }
        @jobs.push(job)
      }
      :piped(body, command) => {
        writer = @fork(pids)
        reader = Program { command, pids: @fork(pids) }
        @readers.push(reader)
        @run_subshell(body, writer)
        _ = @readers.pop()
      }
      :either(first, second) => jump = @run(if @rng.below(2) == 0 { first } else { second }, pids)
      :repeat(body) => jump = @run_loop(body, pids)
      :subshell(body) => @run_subshell(body, @fork(pids))
      :call(function) => if @run(copy @functions[function], pids) == :leave_shell {
        jump = :leave_shell
      }
      :jump(kind) => jump = kind
    }

    if jump is not none { return jump }
  }

  none
}

fn drawn_run(edit writer: Writer) -> List<Event> {
  var functions = List<List<Node>>(), traps = List<DrawnCommand>()
  writer.lines.push(`try() { "$@"; }`)
  for at in 0..3 {
    functions.push(
      writer.enclosed("f{at}() \{", Within { nesting: 1, functions: at, is_function: true }, "}")
    )
  }

  // A trap's command may or may not be one that the rest of the script has.
  for signal in ["EXIT", "USR1"].first_items(writer.rng.below(3)) {
    writer.lines.push("trap '")
    traps.push(writer.command("' {signal}", first_tool: 2))
  }

  var machine = Machine { rng: random.new(u32(writer.rng.below(1 << 32))), functions, traps }
  var has_exited = false
  for _ in 0..6 {
    statement = writer.node(Within { nesting: 1, functions: 3 })
    if has_exited { continue }
    machine.read_to = writer.lines.size
    has_exited = machine.run([statement], []) is not none
  }

  if traps.first() is some(last) {
    machine.start(last, [])
    machine.events[machine.events.size - 1].is_in_exit_trap = true
  }

  machine.events
}

fn look_at(event: Event, input: ScriptInput) -> Look {
  var subshells = Set<List<Int>>(), own = shell([])
  for running in event.programs {
    for depth in 1..running.pids.size { subshells.add(running.pids[..depth]) }
  }

  offset = input.line_ends[event.read_to - 1]
  own.descriptors.push(Descriptor { number: 255, kind: :regular, identity: (1, 2), offset })
  var processes = event.programs.map(running => program(running.pids, running.command.shown))
    + subshells.map(pids => shell(pids))
    + [own]
  processes.sort_with((first, second) => comes_before(first.lineage, second.lineage))
  Look { processes }
}

fn input_of(lines: [Text]) -> ScriptInput {
  var line_ends = List<Int>()
  for line in lines { line_ends.push((line_ends.last() else 0) + line.size + 1) }
  ScriptInput { descriptor: 255, identity: (1, 2), line_ends }
}

// Half of them have a read position to go by.
fn drawn_tracker(edit writer: Writer) -> Tracker {
  text = writer.lines.join("\n")
  var target = Target { shell: id_of(1), name: "a.sh", text, dialect: :bash }
  if writer.rng.below(2) == 0 { target.script_input = input_of(writer.lines) }
  Tracker.new(target)
}

test "whatever is missed, the true line and all that runs after it are marked" (seed: u32) {
  set_time_limit(120s)
  var writer = Writer { rng: random.new(seed) }
  events = drawn_run(edit writer)
  input = input_of(writer.lines)
  var tracker = drawn_tracker(edit writer)
  for at, event in events {
    if writer.rng.below(2) == 0 { continue }
    activities = tracker.observe(look_at(event, input))
    marks = marks_during(tracker, activities)
    expect marks[event.programs[0].command.line - 1].mark.is_running

    for later in events[at..] {
      for running in later.programs { expect marks[running.command.line - 1].mark is not :blank }
    }

    // Each program is at its own line, and at none that isn't the same command or a bare variable.
    expect activities.size == event.programs.size
    for running in event.programs {
      id = id_of(running.pids[running.pids.size - 1])
      activity = activities.first_where(one => one.process.id == id) else panic("it's missing")
      expect activity.is_recognized
      expect activity.likely.any(step => tracker.outline.steps[step].line == running.command.line)
      for step in activity.possible {
        line = tracker.outline.steps[step].line
        is_variable = writer.lines[line - 1].contains("$v") or writer.lines[line - 1].has('@')
        expect is_variable or writer.shown[line] == running.command.shown
      }
    }
  }
}

test "a line is never reached while it has yet to run, nor held back without a mark" (seed: u32) {
  set_time_limit(120s)
  var writer = Writer { rng: random.new(seed) }
  events = drawn_run(edit writer)
  input = input_of(writer.lines)
  var tracker = drawn_tracker(edit writer)
  lines = writer.shown.keys()
  goals = lines.map(line => Goal.of(tracker.outline, "{line}"))
  for at, event in events {
    if writer.rng.below(2) == 0 { continue }
    activities = tracker.observe(look_at(event, input))
    prospects = prospects_of(tracker, activities)
    marks = marks_during(tracker, activities)
    running = Set.of(event.programs.map(one => one.command.line))
    to_come = Set.of(events[at..].flat_map(later => later.programs.map(one => one.command.line)))
    for i, line in lines {
      mark = marks[line - 1].mark
      goal = goals[i] else {
        expect mark is :blank and not to_come.has(line)
        continue
      }

      if goal.is_reached(tracker.outline, prospects) {
        expect running.has(line) or not to_come.has(line)
      } else {
        may_be_ending = prospects[prospects.size - 1].candidates.any(
          step => tracker.outline.steps[step].place.can_end
        )
        expect mark is not :current and (mark is not :blank or may_be_ending)
      }
    }
  }
}

test "a run that's cut short never reaches a line that it didn't start" (seed: u32) {
  set_time_limit(120s)
  var writer = Writer { rng: random.new(seed) }
  events = drawn_run(edit writer)
  last = events.last() else return
  if not last.is_in_exit_trap { return }

  // The script fails at one of its commands, and then its EXIT trap runs alone.
  ran = events[..1 + writer.rng.below(events.size)].filter(event => not event.is_in_exit_trap)
  input = input_of(writer.lines)
  var tracker = drawn_tracker(edit writer)
  for event in ran {
    if writer.rng.below(2) == 0 { _ = tracker.observe(look_at(event, input)) }
  }

  trap = last.programs[0]
  look = look_at(Event { programs: [trap], read_to: (ran.last() else last).read_to }, input)
  activities = tracker.observe(look)
  prospects = prospects_of(tracker, activities)
  is_like_no_other = writer.shown.count((_, shown) => shown == trap.command.shown) == 1
  for line in writer.shown.keys() {
    goal = Goal.of(tracker.outline, "{line}") else continue
    if line == trap.command.line or not goal.is_reached(tracker.outline, prospects) { continue }

    // Where the trap's command could be another, a line that the whole run is past may be reached.
    expect not is_like_no_other
    has_started = ran.any(event => event.programs.any(one => one.command.line == line))
    expect has_started
      or not events[ran.size..].any(event => event.programs.any(one => one.command.line == line))
  }
}

// A script whose lines have been moved into files, where each keeps its number.
type Scattered {
  files: List<List<Text>>,  // the first is the script, and the others are /1, /2 and so on
  homes: List<Size>,        // the file that has each line
}

// `first` and `end` are indexes, and the lines between are all in one file.
fn Scattered.move_out(edit self, first: Size, end: Size) {
  (from, to) = (@homes[first], @files.size)
  @files.push(List.filled(end, ""))
  for at in first..end {
    @files[to][at] = replace(edit @files[from][at], if at == first { ". /{to}" } else { "" })
    @homes[at] = to
  }
}

// Moves runs of whole statements, and then single commands from anywhere.
fn scattered(edit writer: Writer) -> Scattered {
  var moved = Scattered { files: [writer.lines], homes: List.filled(writer.lines.size, 0) }
  var first = 0
  for end in Outline.new(writer.lines.join("\n")).statement_ends {
    if writer.rng.below(3) == 0 { continue }
    if writer.rng.below(2) == 0 { moved.move_out(first, end) }
    first = end
  }

  for at, line in writer.lines {
    is_command = ["$unset", " tool", "break", "continue", "exit"].any(text => line.contains(text))
    if is_command and not line.has('\'') and writer.rng.below(4) == 0 { moved.move_out(at, at + 1) }
  }

  moved
}

// A line's number in its own file.
fn number_of(outline: Outline, line: Int) -> Int { line - outline.file_of(line).1.first_line + 1 }

fn numbers_of(outline: Outline, steps: [Size]) -> List<Int> {
  steps.map(step => number_of(outline, outline.steps[step].line))
}

test "text that's moved into sourced files keeps its lines and marks" (seed: u32)
    with Fs, Disk, FileInfo, FileControl = FakeDisk.new() {
  set_time_limit(120s)
  var writer = Writer { rng: random.new(seed) }
  events = drawn_run(edit writer)
  moved = scattered(edit writer)
  for at, lines in moved.files { write_file("/{at}", lines.join("\n") + "\n") }

  launch = add_launch(each(:bash, :dash), "/0")
  text = moved.files[0].join("\n") + "\n"
  var split = Tracker.new(Target { shell: id_of(1), name: "0", text, launch })
  expect split.outline.unread_sources.is_empty()

  // A file that's only sourced by an unused function isn't read, so it names no function.
  homes_read = Set.of(split.outline.sources.files.map(file => file.name.to_int() else 0))
  lines_used = Set.of(Outline.new(writer.lines.join("\n")).steps.map(step => step.line))
  lines = List.filled_by(writer.lines.size, at => {
    if homes_read.has(moved.homes[at]) or lines_used.has(at + 1) { writer.lines[at] } else { ":" }
  })

  var whole = Tracker.new(Target { shell: id_of(1), name: "0", text: lines.join("\n"), launch })

  for event in events {
    if writer.rng.below(2) == 0 { continue }
    look = look_at(event, input_of(writer.lines))
    (expected, found) = (whole.observe(look), split.observe(look))
    expect found.map(
      one => (numbers_of(split.outline, one.likely), numbers_of(split.outline, one.possible))
    )
      == expected.map(
        one => (numbers_of(whole.outline, one.likely), numbers_of(whole.outline, one.possible))
      )

    expected_marks = marks_during(whole, expected)
    marks = marks_during(split, found)
    for file in split.outline.sources.files {
      home = file.name.to_int() else 0
      for at in 0..file.line_count {
        if moved.homes[at] == home { expect marks[file.first_line - 1 + at] == expected_marks[at] }
      }
    }
  }
}

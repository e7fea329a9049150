// Generates scripts, runs them in a tiny interpreter that shares nothing with the outline, and
// shows the tracker only some of their commands.
import random
import ./fake_looks { look_of, program, shell, tracker_of }
import ./marks { marks_of }
import ./processes { Process }

type Node =
  | run(name: Text, line: Int)
  | either(List<Node>, List<Node>)
  | repeat(List<Node>)
  | subshell(List<Node>)
  | call
  | jump(Jump)

type Jump = leave_loop | next_round | leave_call | leave_shell

type Writer { rng: random.Rng, lines: List<Text> = [] }

data Within { depth: Int = 0, is_loop: Bool = false, is_function: Bool = false }

fn Writer.enclosed(edit self, opener: Str, within: Within, closer: Str) -> List<Node> {
  @lines.push(opener)
  var nodes = List<Node>()
  for _ in 0..=@rng.below(3) {
    nodes.push(@node(Within { ..within, depth: within.depth + 1 }))
  }

  @lines.push(closer)
  nodes
}

fn Writer.single(edit self, text: Str, take node: Node) -> Node {
  @lines.push(text)
  node
}

fn Writer.node(edit self, within: Within) -> Node {
  match @rng.below(14) {
    0 | 1 if within.depth < 4 => {
      first = @enclosed("if [ $x ]; then", within, "else")
      :either(first, @enclosed("", within, "fi"))
    }
    2 if within.depth < 4 => {
      :repeat(@enclosed("for x in $y; do", Within { ..within, is_loop: true }, "done"))
    }
    3 if within.depth < 4 => :subshell(@enclosed("(", Within { ..within, is_loop: false }, ")"))
    4 | 5 if not within.is_function => @single("f", :call)
    6 if within.is_loop => @single("break", :jump(:leave_loop))
    7 if within.is_loop => @single("continue", :jump(:next_round))
    8 if within.is_function => @single("return", :jump(:leave_call))
    9 if within.depth > 1 => @single("exit", :jump(:leave_shell))
    else => {
      name = "tool{@rng.below(3)}"
      @single(name, :run(name, @lines.size + 1))
    }
  }
}

// `pids` has the subshells, and then the program.
data Event { name: Text, line: Int, pids: List<Int> }

type Machine { rng: random.Rng, function: List<Node>, events: List<Event> = [], last_pid: Int = 1 }

fn Machine.fork(edit self, pids: [Int]) -> List<Int> {
  @last_pid += 1
  pids + [@last_pid]
}

fn Machine.run_loop(edit self, body: [Node], pids: [Int]) -> Jump? {
  for _ in 0..@rng.below(3) {
    jump = @run(body, pids)
    if jump == :leave_loop { break }
    if jump is some(:leave_call | :leave_shell) { return jump }
  }

  none
}

fn Machine.run(edit self, nodes: [Node], pids: [Int]) -> Jump? {
  for node in nodes {
    var jump: Jump? = none
    match node {
      :run(name, line) => {
        event = Event { name, line, pids: @fork(pids) }
        @events.push(event)
      }
      :either(first, second) => jump = @run(if @rng.below(2) == 0 { first } else { second }, pids)
      :repeat(body) => jump = @run_loop(body, pids)
      :subshell(body) => _ = @run(body, @fork(pids))
      :call => if @run(copy @function, pids) == :leave_shell { jump = :leave_shell }
      :jump(kind) => jump = kind
    }

    if jump is not none { return jump }
  }

  none
}

fn processes_at(event: Event) -> List<Process> {
  var processes: List<Process> = [program(event.pids, event.name)]
  for depth in reverse 1..event.pids.size { processes.push(shell(event.pids[..depth])) }
  processes
}

test "whatever is missed, the true line and all that runs after it are marked" (seed: u32) {
  var writer = Writer { rng: random.new(seed) }
  function = writer.enclosed(`f() {`, Within { is_function: true }, "}")
  body = writer.enclosed("", Within {}, "") + writer.enclosed("", Within {}, "")
  var machine = Machine { rng: writer.rng, function }
  _ = machine.run(body, [])

  var tracker = tracker_of(writer.lines.join("\n"))
  for at, event in machine.events {
    if writer.rng.below(2) == 0 { continue }
    activities = tracker.observe(look_of(processes_at(event)))
    marks = marks_of(tracker.outline, writer.lines.size, activities)
    expect marks[event.line - 1].mark is :current | :joint
    for later in machine.events[at..] { expect marks[later.line - 1].mark is not :blank }

    // Nothing is marked that isn't the same command.
    expect activities.size == 1 and activities[0].is_recognized
    for step in activities[0].possible {
      expect writer.lines[tracker.outline.steps[step].line - 1] == event.name
    }
  }
}

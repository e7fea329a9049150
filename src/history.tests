import ./outline { Outline }

// What `name` may have been set to at `render`, in the first loop. A star is a loop's own start.
fn values_of(name: Str, script: Str) -> Text {
  outline = Outline.new(script)
  frame = outline.frames.first_where(frame => frame.kind is :repeat(_)) else panic("no loop")
  step = outline.steps.first_where(step => {
    step.kind is :program(signatures) and signatures[0].words[0].source() == "render"
  }) else panic("no such step")

  history = outline.history
  values = history.setters(name, step.point, outline.steps[frame.first_step].point).map(setter => {
    (assignment, _) = history.assignment_at(setter.point) else return "*"
    "<".repeat(setter.shifted) + assignment.value.source()
  })

  values.sorted().join(",")
}

fn values_of_v(body: Str) -> Text { values_of("v", "for p in 1 2; do {body}; done") }

test values_of_v {
  "render; v=a"                                         => "*"
  "v=a; v=b; w=c; render"                               => "b"
  "v=a; if x; then v=b; elif y; then v=c; fi; render"   => "a,b,c"
  "v=a; if x; then v=b; else render; fi"                => "a"
  "if x; then v=b; fi; render"                          => "*,b"
  "v=a; case x in 1) v=b;; 2) v=c;; esac; render"       => "a,b,c"
  "v=a; case x in 1) v=b;; x|*) v=c;; esac; render"     => "b,c"
  "v=a; case x in 1) v=b;& *) render;; esac"            => "a,b"
  "v=a; x && v=b && render"                             => "b"
  "v=a; x && v=b || render"                             => "a,b"
  "v=a; x && v=b || v=c; render"                        => "b,c"
  "v=a; if x; then v=b; continue; fi; render"           => "a"
  "v=a; (v=b); v=c | v=d; v=e & w=$(v=f); v=g x; render" => "a"
  "v=a; while x; do render; v=b; done"                  => "a,b"
  "v=a; while x; do v=b; y && break; v=c; done; render" => "a,b,c"
  "v=a; for v in b; do :; done; render"                 => "*"
  "v=a; read -r v; render"                              => "$_"
  "v=a; printf -v v %d 1; render"                       => "$_"
  "v=a; unset v; render"                                => ""
  `v=a; export "v=b"; render`                           => "b"
}

fn values_with_call(name: Str, function: Str, body: Str) -> Text {
  values_of(name, "f() \{ {function}; }; for p in 1 2; do {body}; done")
}

test values_with_call {
  "v", "v=b; x && return; v=c", "v=a; f; render" => "b,c"
  "v", "local v; v=b", "v=a; f; render"          => "a"
  "v", "declare -g v=b", "v=a; f; render"        => "b"
  "v", "render", "v=a; v=b f"                    => "b"
  "v", "v=c", "v=a; v=b f; render"               => "a"
  "@", "shift; x && shift 2; render", "f a b"    => "<<<a b,<a b"
  "@", "set -e; (shift); render", "f a"          => "a"
  "@", "set -- b; render", "f a"                 => "$_"
  "@", "shift", "f a; render"                    => "*"
}

test "the read in a loop's condition sets the loop's own variable" {
  expect values_of("v", "while read -r v && render; do :; done") == "*"
}

// Whether `render` is known to have the variables that its file was named with.
fn has_same_variables(commands: Str) -> Bool {
  outline = Outline.new("v=a; \{ {commands}; render; } >$v")
  step = outline.steps.last_where(step => step.kind is :program(_)) else panic("no such step")
  :file(_, at) = step.streams[1] else panic("it has no file")
  outline.history.earliest_like(step.point) == outline.history.earliest_like(at)
}

test has_same_variables {
  "cd a"               => true
  `a || cd b; eval $c` => true
  "a || v=b"           => false
}

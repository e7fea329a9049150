// The programs that can run after the first one named `name`. Each is named by its first word.
fn after(text: Str, name: Str) -> Text {
  outline = Outline.new(text)
  names = outline.steps.map(step => match step.kind {
    :program(signatures) => signatures[0].words[0].source()
    :hidden => "hidden"
    :junction | :builtin(_) => ""
  })

  start = names.find(name) else panic("no such step")
  var found = List<Text>()
  for step, can_follow in outline.graph.after([start]) {
    if can_follow and not names[step].is_empty() { found.push(names[step]) }
  }

  found.join(" ")
}

test "commands follow in the order that the shell starts them" {
  expect after("a; b | c; d & echo; e $(f)", "a") == "b c d f e"
  expect after("a; b", "b") == ""
  expect after("a $(b) $(c)", "c") == "b c a"
  expect after("a; b <<X\n$(c)\nX", "a") == "c b"
}

test "one branch doesn't lead to another" {
  text = "if a; then b; elif c; then d; else e; fi; f"
  expect after(text, "a") == "b c d e f"
  expect after(text, "b") == "f"
  expect after("case x in 1) a;; 2) b;& 3) c;; esac; d", "a") == "d"
  expect after("case x in 1) a;; 2) b;& 3) c;; esac; d", "b") == "c d"
}

test "a loop repeats, and may always end" {
  expect after("a; while b; do c; done; d", "c") == "b c d"
  expect after("a; for x in $(b); do c; done; d", "c") == "c d"
}

test "break, continue and exit" {
  expect after("while a; do b; break; c; done; d", "b") == "d"
  expect after("while a; do b; continue; c; done; d", "b") == "a b d"
  expect after("while a; do for x; do b; break 2; done; exit; done; c", "b") == "c"
  expect after("while a; do for x; do b; continue 2; done; exit; done; c", "b") == "a b c"
  expect after("if a; then b; exit 1; fi; c", "b") == ""
  expect after("a || exit; b", "a") == "b"
  expect after("(a; exit; b); c", "a") == "c"
  expect after("a; break; return; b", "a") == "b"
}

test "text that the outline doesn't have is a hidden step" {
  expect after(`a; . ./library; b`, "hidden") == "hidden b"
  expect after("a\nb 'c", "a") == "hidden"
}

test "a function is laid out at each call" {
  text = "f() (a; b)\ng() ( c )\nf; d; f"
  expect after(text, "a") == "b d a b"
  expect after(`f() { a; return; b; }; f; c`, "a") == "c"
  expect after(`die() { a; exit; }; die; b`, "a") == ""
  expect after(`f() { a; }; f() { b; }; c; time f`, "c") == "b"
  expect after(`f() { a; }; b; time -p f`, "b") == "a"
}

test "a function that may not be defined may also be a program" {
  expect after(`if a; then f() { b; }; else f() { c; }; fi; f; d`, "a") == "b c f d"
}

test "a later round of a loop calls what an earlier one defined" {
  expect after("f() (a)\nb; for x; do f; f() (c); done", "b") == "a a c"
  expect after("g() \{ f() (c); }\nb; for x; do f; g; done", "b") == "f c f"
  expect after("b; for x; do f() (c); f; done", "b") == "c f"
  expect after("b; for x; do $v; f() (c); done", "b") == "$v hidden c $v"
}

test "a call that can't be followed is a hidden step" {
  expect after(`f() { a; f; }; f; b`, "a") == "a hidden b"
  expect after(`f() { a; }; b; "$step" 1`, "b") == "hidden $step"
}

test "a trap's commands come after the rest" {
  text = `tidy() { c; }; trap 'tidy; d' EXIT; trap - INT; a; exit; b`
  expect after(text, "a") == "c d"
  expect Outline.new(text).steps.count(step => step.kind is :program(_) and step.place.is_in_trap)
    == 2
  expect after("f() (trap f INT; b)\na; f", "a") == "b b"
}

test "a trap may run a function as it was before it was replaced" {
  expect after("f() (a)\nf() (b)\ntrap f INT\nc\nf() (d)", "c") == "d b"
}

test "calls that multiply or nest without end leave the outline small" {
  var doubling = "f0() (a)\n", nesting = "f0() (a)\n"
  for i in 1..=60 { doubling += "f{i}() (f{i - 1}; f{i - 1})\n" }
  for i in 1..=5000 { nesting += "f{i}() (f{i - 1})\n" }
  expect Outline.new(doubling + "f60").steps.size < 2 * max_inlined_size
  late = "for x; do ".repeat(60) + "f; ".repeat(5000) + "f() (a); " + "done; ".repeat(60)
  expect Outline.new(late).steps.size < 2 * max_inlined_size
  expect after(nesting + "b; f5000", "b") == "hidden"
}

test "a variable calls the functions that it may name" {
  functions = "f() (a)\ng() (b)\nf; g; c\n"
  expect after(functions + `"$v"`, "c") == "hidden $v"
  expect after(functions + `"$v"; echo f; trap g INT`, "c") == "hidden $v b"
  for mention in ["v=f", "v=(x f)", `v=${1:-f}`, "for v in 'x f'; do :; done", "set -- f"] {
    expect after(functions + `"$v"; ` + mention, "c") == "hidden a $v"
  }

  expect after(functions + ": <<X\n$(v=f; $v)\nX", "c") == "hidden a $v"
  expect after(functions + "$sudo mkdir; $v f", "c") == "hidden a $sudo hidden a $v"
  expect after(functions + `"g$v"`, "c") == "hidden b g$v"
  expect after("f() (a; f)\nc; $1", "c") == "hidden a a hidden $1"
}

test "a wrapper only calls the function that it was passed" {
  functions = "try() (\"$@\")\nlogged() (try \"$@\")\nf() (a)\ng() (b; try f)\ntry g; c\n"
  expect after(functions + "logged f", "c") == "hidden a $@"
  expect after(functions + "try g", "c") == "hidden b hidden a $@ $@"
}

test "a command that may be from a sourced file calls the functions that it's handed" {
  functions = "f() (a)\ng() (b)\nif x; then c\n"
  source = each(". ./library", "source library", "load() (command . $1); load")
  text = "{functions}COMMAND\nd; exit; fi; {source}"
  expect after(text.replace("COMMAND", "retry -n 3 g 'f' x"), "c") == "hidden retry b a d"
  expect after(text.replace("COMMAND", "time retry_$mode f"), "c") == "hidden hidden time a d"
  expect after(text.replace("COMMAND", "retry f"), "a") == "hidden retry a d"
}

test "no other command does" {
  command = each("echo f", "printf f", "export -f f", "./retry f", "command retry f", "own f")
  expect not after("f() (a)\nown() (b $1)\n. ./library\nc; {command}", "c").words().has("a")
  expect after("f() (a)\nc; retry f", "c") == "retry"
  expect after("f() (a)\n. ./library\nc; retry f.pdf $f", "c") == "retry"
}

test "a helper may call what a later round defines, and go on after an exit" {
  expect after(". ./library; b; for x; do retry f; f() (a); done", "b") == "retry hidden retry a"
  expect after("f() \{ a; exit; }\n. ./library; retry f; b", "a") == "hidden retry a b"
}

test "a function that logs its own name is laid out once" {
  expect after("f() (log f; a)\n. ./library; b; f", "b") == "hidden log a"
}

test "calls by a helper that multiply leave the outline small, and room for other calls" {
  names = List.filled_by(50, i => "f{i}")
  text = names.map(name => "{name}() (retry {names.join(" ")})\n").join("") + ". ./library; f0\n"
  expect Outline.new(text).steps.size < 2 * max_inlined_size
  expect after(text + "g() (a)\nb; g", "b") == "a"
}

const calling_texts: List<Text> = [
  "f 1",
  "x; f | g",
  "(f) &",
  "if x; then f; else v=$(g); fi",
  "for x in 1 2; do\nf\ndone",
  ": <<X\n$(g)\nX\n",
  "$v",
  "g$v 1",
  `"$v"_pdf`,
  "try f",
  "retry g",
  "h() (f); h",
  "trap g EXIT",
  "eval g",
  "echo f; x # g",
  "exit; f",
]

// Whether each of the functions can run in the script's last line, or after it.
fn called_by(line: Str) -> List<Bool> {
  functions = "f() (a)\ng() (b)\nto_pdf() (d)\ntry() (\"$@\")\n. ./library; to_pdf; c\n"
  reached = after(functions + line, "c")
  ["a", "b", "d"].map(name => reached.words().has(name))
}

test "eval calls the functions that its text would call" {
  text = calling_texts[each(0..calling_texts.size)]
  escaped = text.replace(`"`, `\"`).replace("$", `\$`)
  line = each("eval '{text}'", "eval \"{escaped}\"", "command eval -- '' '{text}'")
  expect called_by(line) == called_by(text)
}

test "eval may skip its calls or repeat them, and its programs stay hidden" {
  expect after("f() (a)\nb; eval 'x; f'; c", "a") == "hidden a c"
  expect after("f() \{ a; exit; }\nb; eval f; c", "b") == "hidden a c"
  expect after("f() (a)\neval '. ./library'; b; retry f", "b") == "hidden retry a"
}

test "what makes eval's text has run before it" {
  expect after("f() (a)\neval \"x $(f)\"; b", "a") == "hidden b"
}

test "eval can nest without end" {
  expect after("f() (a)\nb; {"eval ".repeat(2000)}f; c", "b").ends_with("hidden c")
}

test "functions that may all call each other leave the outline small" {
  var text = ""
  for i in 1..=100 { text += "f{i}() ($tool; $tool)\n" }
  expect Outline.new(text + "$1").steps.size < 2000
}

fn sketch_word(word: Word) -> Text {
  word.pieces()
    .map(piece => match piece {
      :text(text) => text
      :gap(_) => "*"
    })
    .join("")
}

fn sketch_all(commands: [Command], between: Str = "; ") -> Text {
  commands.map(command => sketch_command(command)).join(between)
}

fn sketch_header(header: Header) -> Text {
  match header {
    :condition(commands) => "while({sketch_all(commands)}"
    :items(variable, words) => "for({variable} in {words.map(word => sketch_word(word)).join(",")}"
    :counter(variable) => "count({variable else ""}"
    :menu(variable) => "menu({variable}"
  }
}

fn sketch_command(command: Command) -> Text {
  var text = command.substitutions.map(inner => "$({sketch_all(inner.commands)}) ").join("")
  text += match command.form {
    :simple(simple) => "[{simple.words.map(word => sketch_word(word)).join(",")}]"
    :pipeline(commands) => sketch_all(commands, " | ")
    :chain(commands) => sketch_all(commands, " and-or ")
    :background(commands) => "{sketch_all(commands)} &"
    :group(commands) => "group({sketch_all(commands)})"
    :subshell(commands) => "subshell({sketch_all(commands)})"
    :branches(branches, otherwise) => {
      arms = branches.map(branch => "if({sketch_all(branch.condition)}: {sketch_all(branch.body)})")
      "{arms.join(" ")} else({sketch_all(otherwise)})"
    }
    :cases(arms) => arms
      .map(arm => {
        "{if arm.falls_through { "falling " } else { "" }}arm({sketch_all(arm.body)})"
      })
      .join(" ")
    :repeat(repeat) => "{sketch_header(repeat.header)}: {sketch_all(repeat.body)})"
    :function(name, body) => "{name} = {sketch_all(body)}"
  }

  for redirect in command.redirects {
    text += " {redirect.descriptor}>" + match redirect.target {
      :file(word) => sketch_word(word)
      :same_as(other) => "&{other}"
      :document(_) | :unknown => "?"
    }
  }

  text
}

// A short form of what was parsed, with each command's words in brackets and a star for a gap.
fn sketch(text: Str) -> Text {
  script = parse(text)
  expect script.unread_from is none
  script.statements.map(statement => sketch_all(statement.commands)).join("\n")
}

test "quotes are removed, and expansions become gaps" {
  expect sketch(`a 'b c' "d $e" f\ g "\$\h" # i`) == `[a,b c,d *,f g,$\h]`
  expect sketch(`a ${b:-"}"}c $((1 + (2))) $'\'' "$" "${d:-it's}"`) == "[a,*c,*,*,$,*]"
  expect sketch("A=1 B=(c # )\n d) e F=2 @(g|h).dwg é#") == "[e,F=2,*.dwg,é#]"
}

test "lists and pipelines" {
  expect sketch("a | b &&\n c |& d; e &\nf") == "[a] | [b] and-or [c] 2>&1 | [d]; [e] &\n[f]"
}

test "redirections" {
  expect sketch("<in a 2>>log 3 >&2 &>$b.txt") == "[a,3] 0>in 2>log 1>&2 1>*.txt 2>&1"
}

test "commands inside words are found" {
  expect sketch(`a "$(b ")" $(c))" <(d)`) == "$($([c]) [b,),*]) $([d]) [a,*,*]"
  expect sketch("a `b \\`c\\``") == "$($([c]) [b,*]) [a,*]"
  expect sketch(`a=${b:-$(c)}$((1 + $(d)))`) == "$([c]) $([d]) []"
}

test "a here-document's text isn't commands, unless it substitutes them" {
  text = "a <<-X <<'Y'\nb $(c)\n\tX\n$(d)\nY\ne\n"
  expect sketch(text) == "[a] 0>? 0>?\n[e]"
  script = parse(text)
  expect script.documents.map(found => found.size) == [1, 0]
  expect script.documents[0][0].commands[0].line == 2
  expect script.statements.map(statement => statement.last_line) == [5, 6]
}

test "a command knows its lines" {
  command = parse("\n# note\na \\\n  b\n").statements[0].commands[0]
  expect (command.line, command.last_line) == (3, 4)
}

test "what comes before unreadable text is kept" {
  for rest in ["b 'c", "b )", "b | ", "$(".repeat(1000), `"${`.repeat(1000)] {
    script = parse("a\n{rest}")
    expect script.statements.size == 1 and script.unread_from == 2
  }
}

test "branches" {
  expect sketch("if a; then b\nelif ! c; then d; else e fi; fi >f")
    == "if([a]: [b]) if([c]: [d]) else([e,fi]) 1>f"
  expect sketch("case $(a) in\n (b|c) d;;\n # note\n *.e) ;& f) g\nesac")
    == "$([a]) arm([d]) falling arm() arm([g])"
  expect sketch("a $(case b in c) d;; esac)") == "$(arm([d])) [a,*]"
}

test "loops" {
  expect sketch("for a in b *.c\ndo d; done") == "for(a in b,*.c: [d])"
  expect sketch("for a do b; done") == "for(a in *: [b])"
  expect sketch("for ((i = 0; i < (3); i++)); do a; done") == "count(i: [a])"
  expect sketch("until a; do b & done <c") == "while([a]: [b] &) 0>c"
  expect sketch(`select a in b; { c; }`) == "menu(a: [c])"
}

test "groups, functions and tests" {
  expect sketch(`a-b () { c; }; function d { (e); }`)
    == "a-b = group([c]); d = group(subshell([e]))"
  expect sketch(`[[ a < $(b) && c =~ ^(#|d)$ ]] && ((e > 1))`) == "$([b]) [] and-or []"
  expect sketch("((a); b)") == "subshell(subshell([a]); [b])"
  expect sketch(`time -p { a; }; time b; coproc C { d; }`) == "group([a]); [time,b]; group([d]) &"
}

test "a compound command is one statement" {
  script = parse("a; b\nif c\nthen d\nfi\n\ne")
  expect script.statements.map(statement => statement.last_line) == [1, 4, 6]
  for text in ["if a; then b", "fi", "a;; b", "case a in b) c", "for", "a() ", `{ `.repeat(999)] {
    expect parse(text).unread_from == 1
  }
}

const tokens: List<Text> = [
  "if",
  "then",
  "else",
  "fi",
  "for",
  "in",
  "do",
  "done",
  "while",
  "case",
  "esac",
  "function",
  "time",
  "coproc",
  "!",
  "[[",
  "]]",
  "(",
  ")",
  "((",
  "))",
  `{`,
  "}",
  ";",
  ";;",
  "&",
  "|",
  "&&",
  "<",
  "<<",
  ">&",
  "2",
  "$",
  "$(",
  `${`,
  "`",
  "'",
  "\"",
  "\\",
  "#",
  "a",
  "a=",
  "@",
  "é",
  " ",
  " ",
  "\n",
  "\n",
]

test "any text is read to its end, or to a line that's reported" (choices: List<u8>) {
  text = choices.map(choice => tokens[Int(choice) % tokens.size]).join("")
  script = parse(text)
  last_lines = script.statements.map(statement => statement.last_line)
  expect last_lines.is_sorted() and last_lines.all(line => 1 <= line <= text.count("\n") + 1)
}

import system { FakeDisk }
import ./fake_looks { look_of, program, tracker_of }
import ./processes { Descriptor, Process }

with Fs, Disk, FileInfo, FileControl = FakeDisk.new()

fn items_for(script: Str, process: Process) -> List<Text> {
  var tracker = tracker_of(script)
  activities = tracker.observe(look_of([process]))
  items_of(tracker, activities[0]).map(item => {
    values = item.values.join("|")
    rank = item.rank else return values
    "{values} {rank.numbers.map(number => "{number}").join("|")}/{rank.count}"
  })
}

fn items(script: Str, command: Str) -> List<Text> { items_for(script, program([10], command)) }

test "an item is read from the arguments" {
  expect items(`for p in $plots; do render "$out/$p.pdf"; done`, "render /a/b/7.pdf") == ["7"]
  expect items("for a in $x; do for b in $y; do render $b $a; done; done", "render 1 2")
    == ["2", "1"]
  expect items("for ((i = 0; ; i++)); do render $options -n$i; done", "render -a -b -n4") == ["4"]
  expect items(`find | while read -r -d '' p kind; do render $p $kind; done`, "render 7 semi")
    == ["7 semi"]
}

test "an item is read from a redirection" {
  var render = program([10], "render")
  render.descriptors.push(Descriptor {
    number: 1,
    kind: :regular,
    identity: (1, 2),
    path: "/a/7.log",
  })

  expect items_for(`for p in $plots; do render >"logs/$p.log"; done`, render) == ["7"]
}

test "an item is followed through calls and copies" {
  script = `f() { shift; local plot="$1"; render "$plot"; }; for p in $plots; do f -v "$p"; done`
  expect items(script, "render 7") == ["7"]
}

test "an item is followed through a call by a variable" {
  functions = `f() { render "$1"; }; try() { "$@"; }; `
  call = each(`try f "$p"`, `v=f; "$v" "$p"`)
  expect items("{functions}for p in 7 8; do {call}; done", "render 8") == ["8 2/2"]
}

test "the words after a function that's handed to a helper are its arguments" {
  call = each(`retry f "$p"`, `retry -n 7 f "$p" 7`, `"$helper" f "$p"`)
  script = "f() (render \"$1\")\n. ./library; for p in 7 8; do {call}; done"
  expect items(script, "render 8") == ["8 2/2"]
}

test "an item is followed through eval, however it's quoted" {
  text = each(`"f $p"`, `f "$p"`, `'f "$p"'`, `"f '$p'"`, `"f \"\$p\""`, `"v=$p; f \$v"`)
  expect items("f() (render \"$1\"); for p in 7 8; do eval {text}; done", "render 8") == ["8 2/2"]
}

test "no item is made up" {
  expect items("for p in $plots; do render $other; done", "render 7") == []
  expect items("for p in $plots; do render $a$p; done", "render 17") == []
  expect items("for p in $a; do render $p; done\nfor p in $b; do render $p; done", "render 7") == []
}

test "an item is given its place in a known list" {
  expect items(`for p in {1..40}; do render plot-$p; done`, "render plot-7") == ["7 7/40"]
  expect items(`for p in 7 8 7; do render $p; done`, "render 7") == ["7"]
  expect items(`for p in 1 2 3; do sleep 2; done`, "sleep 2") == []
}

test "an item is found from a name that was made from it" {
  script =
    `for f in a/1.dwg a/12.dwg a/12-b.dwg; do name=$(basename $f .dwg); render $name.pdf; done`
  expect items(script, "render 12.pdf") == ["a/12.dwg 2/3"]
  expect items(script, "render 12-b.pdf") == ["a/12-b.dwg 3/3"]
  expect items(script, "render 12-b-12.pdf") == ["a/12.dwg|a/12-b.dwg 2|3/3"]
  expect items(script, "render 1-12.pdf") == ["a/1.dwg|a/12.dwg 1|2/3"]
}

test "a name is only looked for in the variable that was made from the item" {
  script = `for p in 1 2 3; do n=$(echo x$p); render -j 2 "3/plot$n" "$other"; done`
  expect items(script, "render -j 2 3/plot1 2") == ["1 1/3"]
}

test "a variable made from the item doesn't count where the item itself shows" {
  expect items(`for p in 1 2 3; do render "$p" "$(($p + 1))"; done`, "render 1 2") == ["1 1/3"]
}

test "up to six items that fit are named, in the list's order" {
  script = `for p in {9..1}; do name=$(echo x-$p); render "$name"; done`
  expect items(script, "render 1-2-3-4-5-6") == ["6|5|4|3|2|1 4|5|6|7|8|9/9"]
  expect items(script, "render 1-2-3-4-5-6-7") == []
  expect items(`for p in 7 8 7; do name=$(echo x-$p); render "$name"; done`, "render 8-7")
    == ["7|8"]
}

test "an item fits whole arguments, and is split or expanded if it isn't quoted" {
  expect items(`for p in {1..52}; do render $a "$p" $b; done`, "render -s 48") == ["48 48/52"]
  expect items(`for p in a 'a b' b; do render $p; done`, "render a b") == ["a b 2/3"]
  expect items(`for p in a ''; do render x $p; done`, "render x") == [" 2/2"]
  expect items(`for p in '*.a' '*.b'; do render $p; done`, "render 1.b 2.b") == ["*.b 2/2"]
  expect items(`for p in 1 12; do cp "$p".{a,b} {c,d}/$p.{e,f}; done`, "cp 12.a 12.b c/12.e")
    == ["12 2/2"]
}

test "an item fits if it fits any of the joint candidates" {
  script = `for p in 1 2 3; do render "$p" "$a"; render "$a" "$p"; done`
  expect items(script, "render 3 1") == ["1|3 1|3/3"]
  expect items(`for p in 1 2 3; do sleep "$p"; sleep 2; done`, "sleep 2") == []
}

test "an item is found behind a wrapper or an interpreter" {
  expect items(`for p in 1 2; do nice "$tool" "$p" "$out"; done`, "render 2 /srv") == ["2 2/2"]
  expect items(`for p in cut stamp; do "$p" $a; done`, "/bin/sh /bin/stamp") == ["stamp 2/2"]
}

fn items_with_file(script: Str, command: Str, path: Str) -> List<Text> {
  var process = program([10], command)
  process.descriptors.push(Descriptor { number: 1, kind: :regular, identity: (1, 2), path })
  items_for(script, process)
}

test "an item has to fit a redirection's file too" {
  script = `for p in 7 11; do render "$a-$p-$b" > "logs/$p/run.log"; done`
  expect items_with_file(script, "render x-7-11-8", "/mnt/linked/7/run.log") == ["7 1/2"]
  expect items_with_file(script, "render x-7-11-8", "/job/renamed") == ["7|11 1|2/2"]
  expect items_with_file(`for d in ./a/7/ ../b/7/; do x > "$d/$e/log"; done`, "x", "/b/7/log")
    == ["../b/7/ 2/2"]
}

test "spare slashes belong to the variable on the left" {
  script = `for p in $plots; do render WORDS; done`
  for (words, arguments, value) in [
    (`"$a/$p/$b"`, "/x/y/7/z", "7"),
    (`"$p/$b"`, "x/7/z", "x/7"),
    (`"$a-$p.pdf"`, "x-y/z-7.pdf", "7"),
    (`"out/$p.pdf"`, "out/x/7.pdf", "x/7"),
    (`"$a/$p" "$b/$p"`, "x/y/7 z/y/7", "7"),
    (`"$a/$p" "$p"`, "x/y/7 y/7", "y/7"),
  ] {
    expect items(script.replace("WORDS", words), "render {arguments}") == [value]
  }

  expect items(`for p in $plots; do render $a "$p" $b; done`, "render x/7 7") == []
  expect items(`for p in $steps; do "$p"; done`, "/bin/sh ./steps/7") == ["./steps/7"]
}

test "a line from a pipe may have been split into several arguments" {
  expect items("find | while read -r p; do render $p; done", "render a é") == ["a é"]
  expect items("find | while read -r p; do render $p $more; done", "render a/b c/d") == []
}

test "no value is shown if too many of the list's items fit" {
  list = "7 6/7 5/6/7 4/5/6/7 3/4/5/6/7 2/3/4/5/6/7 1/2/3/4/5/6/7"
  expect items("for p in {list}; do render \"$out/$p\"; done", "render /1/2/3/4/5/6/7") == []
}

test "a glob may merge the item's slash with its own" {
  expect items(`for p in a/ ab/; do zip *"$p"/; done`, "zip a/") == ["a/ 1/2"]
  expect items(`for p in a/ ab/; do zip "$p"*; done`, "zip ab/1") == ["ab/ 2/2"]
}

test "an unquoted item may be split elsewhere once IFS is set" {
  script = "for p in a,b a 'a b'; do render $p $more; done"
  expect items(script, "render a b") == ["a|a b 2|3/3"]
  expect items("IFS=,; {script}", "render a b") == ["a,b|a|a b 1|2|3/3"]
}

test "with nullglob, a word that may have vanished rules nothing out" {
  script = "shopt -s nullglob; for p in 7 8; do zip WORDS; done"
  expect items(script.replace("WORDS", `*.a "$p"`), "zip 7") == ["7 1/2"]
  expect items(script.replace("WORDS", `"$p"/*.a "$p"/*.b`), "zip 7/x.b") == ["7 1/2"]
  expect items(script.replace("WORDS", `"$p"/*.a $more`), "zip 8/x.a") == []
  expect items(script.replace("WORDS", `$p/*.a`), "zip 7/x.a") == ["7 1/2"]

  // The word is split first, so just a part of it can vanish.
  expect items(script.replace("WORDS", `*"$p"$more`), "zip 8") == []
  expect items("shopt -s nullglob; for p in 1 '7 11'; do zip *$p; done", "zip 11")
    == ["1|7 11 1|2/2"]
}

test "a variable is only the loop's where it has the loop's value" {
  name = each("p", "q")
  inner = "f() \{ local {name}; for {name} in 1 2 3; do render \"$1\" \"${name}\"; done; }"
  expect items("{inner}\nfor p in 1 2 3; do f $p; done", "render 1 2") == ["1 1/3", "2 2/3"]
}

test "a redirection has the values from when it was made" {
  script = each(
    `for p in 7 11; do render "$a-$p-$b"; done > "$p.log"`,
    `exec > "$p.log"; for p in 7 11; do render "$a-$p-$b"; done`,
    `f() { render "$a-$1-$b"; }; for p in 7 11; do f "$p" > "$1.log"; done`,
  )
  expect items_with_file(script, "render x-7-11-8", "/job/11.log") == ["7|11 1|2/2"]
}

test "a copy may be stale, so it doesn't count where the variable itself shows" {
  script = `for p in 11 7; do [ "$first" ] || first=$p; render "$first" "$a-$p-$b"; done`
  expect items(script, "render 11 x-7-11-8") == ["11|7 1|2/2"]
}

// Each leaves in `$v` a value that depends on `$i`, and has nothing of its text.
const unrelated_values: List<Text> = [
  `v=${P[$i]}`,
  `v=${M["k-${i}"]%.dwg}`,
  `v=${P[${Q[$i]}]}`,
  `v=${P[@]:$i:1}`,
  `v=${digits:$i:1}`,
  `v=${@:$i:1}`,
  `P=("$i" 3 1); v=${P[i]}`,
  `M[$i]=3; v=${M[0]}`,
  `v=$(($i + 1))`,
  `v=$(( (2 * (1)) + ${i} ))`,
  `v=$[$i + 1]`,
  `v=$(printf %d $(($i + 1)))`,
  `v=$(basename "${P[$i]}" .dwg)`,
  `v=$i; ((v++))`,
  `v=$i; ((w = 1, -- v))`,
  `v=$i; let "v <<= 1"`,
  `v=$i; : $((v *= 2))`,
  `declare -i v=$i+1`,
  `declare -i v; v=$i*2`,
]

// Each has a command show `$v` in its last argument.
const routes: List<Text> = [
  `render "$j" "$v"`,
  `w=plots/$v; render "$j" "$w"`,
  `render "$j" "${v%.dwg}"`,
  `render "$j" "$(basename "$v")"`,
  `f() { render "$j" "$1"; }; f "$v"`,
]

test "what the item only picks or is summed into is like any other variable" {
  (setting, route) = (each(unrelated_values), each(routes))
  for (first, expected) in [("j=$other", List<Text>()), ("j=$i", ["0 1/4"])] {
    script = "for i in 0 1 2 3; do {first}; {setting}; {route}; done"
    expect items(script, "render 0 plots/3") == expected
  }
}

test "what a command or a trimming makes from the item is still searched for its name" {
  setting = each(
    `v=${i%.dwg}`,
    `v=${i:0:${#i}-4}`,
    `v=${other:-$i}`,
    `v=${P[0]/x/$i}`,
    `v=$(printf %s-%s "${P[$i]}" $((1)) "$i")`,
    `v=$((echo "$i") | sort)`,
    `parts=($i); v=${parts[k]}`,
    `parts=($i); v=${parts[${#parts[@]} - 1]}`,
    `parts[0]=$i; parts[1]=x; v=${parts[@]}`,
    `declare -u v=plots/$i`,
    `v=${i%.dwg}; ((v == 1 || v <= 2 || v != 3 || w++ < v))`,
  )
  script = "for i in 0 1 2 3; do {setting}; {each(routes)}; done"
  expect items(script, "render 0 plots/3") == ["3 4/4"]
}

// What a loop from 1 to 20 is said to be at.
fn plots(body: Str, command: Str) -> Text {
  items("for p in \{1..20}; do {body}; done", command).map(item => "{item.cut(' ').0}").join("")
}

test "a variable's text is only split where the command leaves it unquoted" {
  expect plots(`v="-n 1$p"; render $v`, "render -n 17") == "7"
  expect plots(`v="-n 1$p"; render $more "$v"`, "render -n 17") == ""
  expect plots(`v="-n 1$p"; f() { render "$2"; }; f $v`, "render 17") == "7"
  expect plots(`v=" -n 1$p "; f() { render "$@"; }; f $v`, "render -n 17") == "7"
  expect plots(`IFS=,; v=-n,1$p; render $v`, "render -n 17") == "7"
  expect plots(`v=$p-*.dwg; render $v`, "render 7-1.dwg 7-2.dwg") == "7"
  expect plots(`v=$p-*.dwg; render "$v"`, "render 7-1.dwg") == ""
  expect plots(`v=~/$p.dwg; render "$v"`, "render /home/1/7.dwg") == "7"
}

test "text is followed as the shell puts it together" {
  expect plots(`v=$p-; v+=$day; render "$v"`, "render 7-11") == "7"
  expect plots(`p=$p-$day; render "$p"`, "render 7-11") == "7"
  expect plots(`v=1$p; export v=2$v w=$v; render "$w"`, "render 17") == "7"
  expect plots(`v=1$p; v=2$v w=$v; render "$w"`, "render 217") == "7"
  expect plots(`f() { render "${10}"; }; f a b c d e f g h i 1$p`, "render 17") == "7"
  expect plots(`f() { while x; do render "$1"; shift; done; }; f -v 1$p`, "render 17") == "7"
}

test "a way that doesn't have the item only hides it if that way fits" {
  body = `if x; then v=plot$p; else v=plot9; fi; render "$v"`
  expect plots(body, "render plot7") == "7"
  expect plots(body, "render plot9") == ""
  expect plots(`if x; then v=plot$p; else v=$(date); fi; render "$v"`, "render plot7") == ""
  expect plots(`if x; then v=plot$p; else v=a$(echo $p); fi; render "$v"`, "render a3-8") == "3|8"
  expect plots(`if x; then v=$p-$a; else v=$a-$p; fi; render "$v"`, "render 3-5-8") == "3|8"
}

test "what was set before the round is one of the ways, without the item" {
  script = `v=plot9; for p in {1..20}; do x && v=plot$p; render "$v"; v=old$p; done`
  expect items(script, "render plot7") == ["7 7/20"]
  expect items(script, "render plot9") == []
  expect items(script, "render old7") == []
  expect plots(`render "$last"; last=plot$p`, "render plot7") == ""
  expect plots(`all="$all $p"; render $all`, "render 1 2 3") == "3"
}

test "each loop finds its own item in the text" {
  script = `for a in 1 2; do d=$out/$a; for b in 1 2; do v=$d-$b; render "$v"; done; done`
  expect items(script, "render /1/2-1") == ["2 2/2", "1 1/2"]
}

test "a joint candidate whose text doesn't fit leaves the item to the others" {
  body = `a=plan$p; b=roof1$p; render "$a"; render "$b"`
  expect plots(body, "render plan7") == "7"
  expect plots(body, "render roof17") == "7"
  expect plots(`run() { "$@"; }; run render plan$p; run render roof1$p`, "render roof17") == "7"
  expect plots(body + `; render "$other"`, "render plan7") == ""
}

test "a file tells the ways apart, unless none of them explains it" {
  body = each(
    `if x; then log=plot$p/run.log; else log=cover/run.log; fi; render > "$log"`,
    `a=plot$p/run.log; b=roof$p/run.log; render > "$a"; render > "$b"`,
  )
  script = "for p in 7 11; do {body}; done"
  expect items_with_file(script, "render", "/job/plot7/run.log") == ["7 1/2"]
  expect items_with_file(script, "render", "/job/cover/run.log") == []

  renamed = `for p in 7 11; do pdf=$p.pdf; log=$p.log; render "$pdf" > "$log"; done`
  expect items_with_file(renamed, "render 7.pdf", "/job/11.old") == ["7 1/2"]
}

// A loop's body and its command at plot 7, where `size` is how much there is of one kind.
fn much_text(kind: Str, size: Size) -> (Text, Text) {
  match kind {
    "assignments" => ("v=a$p; " + "v=$v; ".repeat(size - 1), "a7")
    "ways" => (List.filled_by(size, n => "x && v={n}-$p; ").join(""), "0-7")
    "gaps" => ("v=$p-{"$a".repeat(size)}; ", "7-")
    else => ("v={"a".repeat(size)}$p; ", "a".repeat(size) + "7")
  }
}

test "past a limit, a variable can be anything" {
  (kind, limit) = each(("assignments", 500), ("ways", 100), ("gaps", 50), ("bytes", 10_000))
  for (size, expected) in [(limit, "7"), (limit + 1, "")] {
    (setup, argument) = much_text(kind, size)
    expect plots(setup + `render "$v"`, "render {argument}") == expected
    expect plots(setup + `w=b$p; render "$w" "$v"`, "render b7 {argument}") == "7"
    expect plots(setup + `w=b$p; render "$v" "$w"`, "render {argument} b7") == "7"
  }
}

test "text that doubles at each step is given up on" {
  step = each(`v=$v$v; `, `x && v=$v-a || v=b-$v; `, `w=$v; v=$w$v; `, `x && v=$v-a; x && v=$v-b; `)
  expect plots("v=$p; {step.repeat(60)}render \"$v\"", "render 7") == ""
}

test "text that an inner loop adds to still has the item" {
  layers = `v="-n $p"; for layer in $layers; do v="$v -l $layer"; done; render $v`
  expect plots(layers, "render -n 17") == "17"
  expect plots(layers, "render -n 17 -l 2 -l 3") == "17"

  both = `v=a$p.; while x; do w=b$v; v=${w}c; done; render "$w" "$v"`
  expect plots(both, "render bbba17.cc bbba17.ccc") == "17"
}

const fragments =
  `$p,$v,$1,"$@",$*,${,${v,},[,],(,),$((,)),$[,:,=,+=,++,",é,~,*,v=,p=,v, ,; ,local ,let ,shift ,f `

test "no text in a variable makes the search for an item crash" (
  first: List<u8>,
  second: List<u8>,
) {
  all = fragments.split(',').list()
  texts = [first, second].map(
    choices => choices.first_items(8).map(at => all[Int(at) % all.size]).join("")
  )
  script = "f() \{ v={texts[0]}; render \"$v\" $@; }\nfor p in 1 2; do v={texts[1]}; f $v; done"
  var tracker = tracker_of(script)
  for activity in tracker.observe(look_of([program([10], "render é 1")])) {
    expect items_of(tracker, activity).size <= 1
  }
}

import ./parser

fn fit_of(line: Str, arguments: [Text], globs_can_vanish: Bool = false) -> Fit? {
  :simple(simple) = parser.parse(line).statements[0].commands[0].form else panic("not simple")
  signatures_of(simple.words, globs_can_vanish)
    .filter_map(signature => signature.fit(readings_of(arguments)))
    .max_by(fit => Int(fit))
}

test "variables are wildcards" {
  expect fit_of(`dwg2pdf "$plot.dwg"`, ["dwg2pdf", "plot 7.dwg"]) == :exact
  expect fit_of(`dwg2pdf "$plot.dwg"`, ["dwg2pdf", "plot 7.dxf"]) is none
  expect fit_of(`"$tool" --pdf`, ["dwg2pdf", "--pdf"]) == :wildcard
  expect fit_of(`"$@"`, ["dwg2pdf", "--pdf"]) == :anything
}

test "a quoted variable is one argument, and an unquoted one is any number" {
  expect fit_of(`cp "$a" "$b"`, ["cp", "-r", "a", "b"]) is none
  expect fit_of(`cp $options a`, ["cp", "-r", "-v", "a"]) == :exact
  expect fit_of(`cp $options "$@" a`, ["cp", "a"]) == :exact
}

test "a glob only vanishes with nullglob" {
  expect fit_of("zip all *.pdf", ["zip", "all", "a.pdf", "b.pdf"]) == :exact
  expect fit_of("zip all *.pdf", ["zip", "all"]) is none
  expect fit_of("zip all *.pdf", ["zip", "all"], globs_can_vanish: true) == :exact
}

test "bash merges the slashes after a glob, and dash doesn't" {
  expect fit_of("render *//", ["render", "a/", "b/"]) == :exact
  expect fit_of("render *//", ["render", "a//", "b//"]) == :exact
  expect fit_of("render *//", ["render", "a/1.dwg"]) is none
  expect fit_of("render a//", ["render", "a/"]) is none
}

test "a script is seen behind its interpreter" {
  expect fit_of("./stamp.py a", ["python3", "-u", "./stamp.py", "a"]) == :indirect
  expect fit_of("stamp a", ["/bin/sh", "/usr/local/bin/stamp", "a"]) == :indirect
  expect fit_of("sleep 5", ["timeout", "9", "sleep", "5"]) is none
}

test "a wrapper is seen as itself or as its program" {
  line = `nohup nice -n "$level" env -u HOME A=1 render "$plot"`
  expect fit_of(line, ["render", "7"]) == :exact
  expect fit_of(line, ["env", "-u", "HOME", "A=1", "render", "7"]) == :exact
  expect fit_of(`nice render "$plot"`, ["zip"]) is none
  expect fit_of("taskset 0x3 render 7", ["render", "7"]) == :exact
}

test "each wrapper is seen through, with its usual options" {
  wrapper = each(
    "chrt -i 0",
    "command -p",
    "/usr/bin/env -i",
    "exec",
    "ionice -c 3",
    "nice -5",
    "nohup",
    "setsid -w",
    "stdbuf -oL",
    "sudo -u ann",
    "taskset -c 0,1",
    "time -p",
  )
  expect fit_of("{wrapper} render $plot", ["render", "7"]) == :exact
}

type Sample = text | quoted | unquoted | prefixed | suffixed | all

test "a command is recognized whatever its variables hold" (samples: List<(Sample, Text)>) {
  var line = "run", arguments: List<Text> = ["run"]
  for (sample, given) in samples {
    value = given.replace("\0", "")
    (word, fields) = match sample {
      :text => ("'a b'", List<Text>() + ["a b"])
      :quoted => (`"<$v>"`, List<Text>() + ["<{value}>"])
      :unquoted => ("$v", fields_of(value))
      :prefixed => ("-o$v", fields_of("-o{value}"))
      :suffixed => ("$v.dwg", fields_of("{value}.dwg"))
      :all => (`"$@"`, fields_of(value))
    }

    line += " {word}"
    arguments += fields
  }

  expect fit_of(line, arguments) == :exact
}

fn fields_of(text: Str) -> List<Text> { text.words().map(field => "{field}") }

// What the tool prints.
import shlex
import ./loops { LoopItem }
import ./marks { LineMarks, Mark, Site, is_in_background, marks_of, sites_of }
import ./outline { Outline }
import ./printable { Printable }
import ./processes { Process, ProcessId }
import ./procfs
import ./progress { Progress }
import ./sources { File, lines_of, script_index }
import ./target { Target }
import ./tracker { Activity }

// The listing has them all, so the summary only names this many.
const max_sites_named = 6
const max_quoted_bytes = 120

fn duration_text(duration: Duration) -> Text {
  seconds = max(duration.seconds(), 0)
  if seconds < 60 { return "{seconds}s" }
  if seconds < 3600 { return "{seconds / 60}m{(seconds % 60).zero_pad(2)}s" }
  "{seconds / 3600}h{(seconds / 60 % 60).zero_pad(2)}m"
}

fn line_name(outline: Outline, line: Int) -> Text {
  (at, file) = outline.file_of(line)
  if at == script_index { "{line}" } else { "{file.name}:{line - file.first_line + 1}" }
}

// A sourced line has no word before it.
fn word_before(outline: Outline, line: Int) -> Str {
  if outline.file_of(line).0 == script_index { "line " } else { "" }
}

fn line_text(outline: Outline, line: Int) -> Text {
  word_before(outline, line) + line_name(outline, line)
}

fn in_order(outline: Outline, lines: [Int]) -> List<Int> {
  lines.sorted_by(line => (outline.file_of(line).0, line))
}

fn site_text(outline: Outline, site: Site) -> Text {
  names = site.map(line => line_name(outline, line))
  if site.size == 1 { names[0] } else { "{names[0]} (called from {names[1..].join(", from ")})" }
}

// The calls are only spelled out for a single line, since they'd crowd out a choice of lines.
fn sites_text(outline: Outline, all: [Site]) -> Text {
  lines = in_order(outline, Set.of(all.map(site => site[0])).keys())
  sites: List<Site> = if lines.size == 1 { copy all } else { lines.map(line => [line]) }
  var names = sites.first_items(max_sites_named).map(site => site_text(outline, site))
  if sites.size > names.size { names.push("{sites.size - names.size} more") }
  word_before(outline, lines[0]) + names.join(" or ")
}

fn shortened(text: Str) -> Text {
  if text.size > max_quoted_bytes { "{text.first_bytes(max_quoted_bytes)}..." } else { text }
}

fn quoted(arguments: [Text]) -> Text {
  shortened(arguments.map(argument => shlex.quote(argument)).join(" "))
}

fn command_text(process: Process) -> Text {
  match process.role {
    :program(arguments) => quoted(arguments)
    :shell(:waiting_for_child) => "the shell is waiting for its jobs"
    :shell(:running) if not process.is_stopped => "the shell is busy by itself"
    :shell(:blocked | :writing) if not process.is_stopped => "the shell is waiting to read or write"
    :shell(_) => "the shell is stopped"
  }
}

fn name_of(process: Process) -> Text {
  if process.role is :program(arguments) { quoted(arguments) } else { "the shell" }
}

pub fn stopped(process: Process) -> Text { "Stopped: {name_of(process)}" }

pub fn continued(process: Process) -> Text { "Continued: {name_of(process)}" }

pub const ended = "The script has ended."

pub fn last_command(arguments: [Text]) -> Text {
  "The shell has become its last command: {quoted(arguments)}"
}

fn activity_text(outline: Outline, activity: Activity) -> Text {
  command = command_text(activity.process)
  if activity.likely.is_empty() { return "Not found in the script: {command}" }

  sites = sites_text(outline, sites_of(outline, activity.likely))
  if not activity.is_recognized { return "Perhaps at {sites}: {command}" }

  "{if is_in_background(outline, activity.likely) { "In the background at" } else { "At" }} {sites}: {command}"
}

fn item_text(item: LoopItem) -> Text {
  values = item.values.map(value => shortened(value)).join(" or ")
  if item.following is some(count) { return "likely item: {values} ({count} more after it)" }
  rank = item.rank else return "likely item: {values}"
  "likely item {rank.numbers.map(number => "{number}").join(" or ")} of {rank.count}: {values}"
}

fn brackets(id: ProcessId, uptime: Duration, is_stopped: Bool) -> Text {
  age = duration_text(procfs.age(id, uptime))
  "(pid {id.pid}, {age}{if is_stopped { ", stopped" } else { "" }})"
}

fn summary(target: Target, outline: Outline, progress: Progress) -> List<Text> {
  var lines: List<Text> = [
    "{target.name} {brackets(target.shell, progress.uptime, progress.is_shell_stopped)}",
  ]
  for at, activity in progress.activities {
    details = brackets(activity.process.id, progress.uptime, activity.process.is_stopped)
    lines.push("{activity_text(outline, activity)} {details}")
    for item in progress.items[at] {
      lines.push("  loop at {line_text(outline, item.line)}, {item_text(item)}")
    }

    likely = Set.of(sites_of(outline, activity.likely))
    others = sites_of(outline, activity.possible).filter(site => not likely.has(site))
    if not others.is_empty() { lines.push("  less likely at {sites_text(outline, others)}") }
  }

  lines += warnings(target, outline)
  if progress.oldest_copy is some(id) { lines.push(copy_note(id)) }
  lines
}

pub fn copy_text(id: ProcessId) -> Text { "the script is running itself again, as pid {id.pid}" }

pub fn copy_note(id: ProcessId) -> Text { "Note: {copy_text(id)}." }

pub fn warnings(target: Target, outline: Outline) -> List<Text> {
  var lines = List<Text>()
  if target.was_edited {
    lines.push(
      "Note: the script may have been edited since it started, so the shell may have other text."
    )
  }

  for line in outline.files.filter_map(index => outline.sources.files[index].unread_from) {
    lines.push("Note: the script couldn't be outlined from {line_text(outline, line)} on.")
  }

  for line in in_order(outline, outline.unread_sources.keys()) {
    reason = outline.unread_sources[line].text
    lines.push("Note: the file sourced at {line_text(outline, line)} wasn't read, since {reason}.")
  }

  lines
}

const less_likely_sign = "?"

fn legend(marks: [LineMarks]) -> Text {
  var entries = Mark.all.reversed()
    .filter(mark => mark is not :blank and marks.any(line => line.mark == mark))
    .map(mark => "{mark.sign} {mark.meaning}")
  if marks.any(line => line.is_less_likely) { entries.push("{less_likely_sign} less likely") }
  entries.join("   ")
}

// Which lines are within `context` of one that's running.
fn lines_shown(marks: [LineMarks], context: Size?) -> List<Bool> {
  reach = context else return List.filled(marks.size, true)
  var shown = List.filled(marks.size, false), next = 0
  for at, line in marks {
    if not line.mark.is_running { continue }
    end = min(at + reach + 1, marks.size)
    for near in max(at - reach, next)..end { shown[near] = true }
    next = end
  }

  shown
}

// The item of the loop on each line. Where jobs are on different items, it's the latest job's.
fn notes_of(progress: Progress) -> Map<Int, Text> {
  var notes = Map<Int, Text>()
  for items in progress.items {
    for item in items { notes[item.line] = "   <- {item_text(item)}" }
  }

  notes
}

// `marks` are the file's own.
fn listing(file: File, marks: [LineMarks], notes: Map<Int, Text>, context: Size?) -> List<Text> {
  texts = lines_of(file.text)
  width = "{texts.size}".size
  shown = lines_shown(marks, context)
  var lines = List<Text>()
  for at, text in texts {
    // An installer can have an archive after its last command.
    if text.has('\0') { return lines + ["(the rest isn't text)"] }
    if not shown[at] {
      if at == 0 or shown[at - 1] { lines.push("...".pad_start(width + 4)) }
      continue
    }

    signs = (if marks[at].is_less_likely { less_likely_sign } else { "" }) + marks[at].mark.sign
    number = "{at + 1}".pad_start(width)
    shown_text = text.replace("\t", "    ") + (notes.get(file.first_line + at) else "")
    lines.push("{signs.pad_start(2)} {number}  {shown_text}".trim_end())
  }

  lines
}

fn is_listed(marks: [LineMarks], context: Size?) -> Bool {
  marks.any(line => if context is none { line != LineMarks {} } else { line.mark.is_running })
}

// A summary, and then the script and its files with their marks.
pub fn full(target: Target, outline: Outline, progress: Progress, context: Size?) -> Printable {
  marks = marks_of(outline, outline.sources.line_count, progress.activities, progress.resumed)
  notes = notes_of(progress)
  var lines = summary(target, outline, progress)
  for index in outline.files {
    file = outline.sources.files[index]
    own = marks[file.first_line - 1..][..file.line_count]
    if index != script_index and not is_listed(own, context) { continue }
    lines.push("")
    if index != script_index { lines.push("{file.name}:") }
    lines += listing(file, own, notes, context)
  }

  Printable(lines + ["", legend(marks)])
}

// One line for each activity.
pub fn brief(outline: Outline, progress: Progress) -> List<Text> {
  List.filled_by(progress.activities.size, at => {
    items = progress.items[at].map(item => "; {item_text(item)}")
    activity_text(outline, progress.activities[at]) + items.join("")
  })
}

// Puts the script's age in front of each line.
pub fn stamped(target: Target, uptime: Duration, lines: [Text]) -> Printable {
  age = duration_text(procfs.age(target.shell, uptime))
  Printable(lines.map(line => "[{age}] {line}"))
}

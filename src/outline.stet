// A rough outline of a script: its steps, and which can follow which.
//
// No condition is evaluated, so any branch may be taken and any loop may end. Commands that run
// side by side, as in a pipeline, are laid out one after the other in the order that the shell
// starts them. That's also the order of their processes in /proc.
part outline_builder, outline_forks, outline_functions, outline_hidden, outline_sources

import ./assignments {
  Assignment, Scope, assignments_of, hides_assignments, leading_assignments, parameters, passing,
  working_folder,
}
import ./graph { Graph }
import ./history { Doubt, History, Point, Writing, beginning, greater_doubt, unreached }
import ./job_disk { Reason }
import ./launch { Launch }
import ./loops
import ./parser { assigned_name }
import ./pattern { Pattern }
import ./procfs
import ./redirections { Stream, Streams }
import ./signature { Signature, signatures_of }
import ./source_paths { Answer, Finder, Request, Spot }
import ./sources { File, Sources, script_index }
import ./start_folder
import ./syntax { Arm, Branch, Command, Header, Loop, Simple, Substitution }
import ./words { Word, add_pieces, has_text, joined, variable_of, without_prefix }

pub type Kind =
  | junction  // where paths meet, which isn't a command
  | builtin(name: Text)
  | program(List<Signature>)
  | hidden  // runs text that the outline doesn't have, as `eval` and an unread file do

pub data Step {
  kind: Kind,
  line: Int,
  last_line: Int,
  place: Place,
  streams: Frozen<Streams>,
  point: Point = unreached,  // in the history, once the step has run
}

// What a step is inside. The optional fields are indexes of frames.
pub data Place {
  statement: Size = 0,
  frame: Size? = none,     // the innermost of any kind
  subshell: Size? = none,  // the innermost
  job: Size? = none,       // the innermost subshell that runs in the background
  pipeline: Size? = none,  // the outermost
  depth: Forks = no_fork,  // from the script's own shell to the one that runs the step
  is_in_trap: Bool = false,
  can_resume: Bool = false,  // it's in a trap that the script may go on from
  // it's in a trap for the script's EXIT, or one that always ends the script
  can_end: Bool = false,
  is_under_hidden: Bool = false,  // hidden text runs it, perhaps in a pipeline or in the background
  is_sourced: Bool = false,       // it runs before a `.` has finished
}

pub type FrameKind = subshell | pipeline | repeat(Header) | call(words: List<Word>) | file

// A run of steps that belong together. A frame's index is greater than its parent's.
pub data Frame {
  kind: FrameKind,
  line: Int,
  parent: Size?,
  outer: Place,  // where it starts from
  first_step: Size,
  end_step: Size,
}

pub fn Frame.holds(self, step: Size) -> Bool { @first_step <= step < @end_step }

// The script starts at this junction.
pub const first_step: Size = 0

// What the script may do, anywhere in it, that changes how words are expanded or run.
pub data Settings {
  globs_can_vanish: Bool = false,  // as they do with bash's nullglob
  sets_separators: Bool = false,   // IFS is set for more than one command
  changes_globs: Bool = false,     // they may match other files than usual
  changes_arguments: Bool = false,
  may_run_last_part: Bool = false,  // of a pipeline in the same shell, as with bash's lastpipe
}

const glob_options: List<Text> = ["dotglob", "globstar", "nocaseglob", "GLOBIGNORE"]

pub type Outline {
  pub readonly steps: List<Step> = [],
  pub readonly frames: List<Frame> = [],
  pub readonly graph: Graph = Graph.new(),
  pub readonly forward_graph: Graph = Graph.new(),  // without the links that repeat a loop
  pub readonly statement_ends: List<Int> = [],      // the last line of each
  pub readonly sources: Sources,
  pub readonly files: List<Size> = [script_index],        // in the order that they're first sourced
  pub readonly unread_sources: Map<Int, Reason> = Map(),  // by the line of the `.`
  // of each file, each time that it's sourced
  written_paths: Map<Size, List<(Point, Text)>> = Map(),
  pub readonly moves: List<Point> = [],  // where the script's own shell changes folder
  pub readonly may_move_unseen: Bool = false,
  relies_on_folder: Bool = false,  // a path was only sure since the shell was still in its folder
  pub readonly runs_other_text: Bool = false,  // by `eval` or an unread file
  has_unread_file: Bool,  // so there may be other functions, which can call those that were read
  unshown_words: Map<Size, List<Word>> = Map(),  // of a command in `eval`, or an unfollowed call
  pub readonly history: History = History.new(),
  pub readonly settings: Settings = Settings {},
}

// The frames around a step, innermost first.
pub fn Outline.frames_around(self, step: Size) -> List<Size> {
  var frames = List<Size>(), next = @steps[step].place.frame
  while next is some(frame) {
    frames.push(frame)
    next = @frames[frame].parent
  }

  frames
}

// The command as it's written, if the step is a program or a call that isn't followed.
pub fn Outline.words_of(self, step: Size) -> [Word] {
  if @steps[step].kind is :program(signatures) { return signatures[0].words }
  @unshown_words.get(step) else []
}

// The file that has the line, and its place in `files`.
pub fn Outline.file_of(self, line: Int) -> (Size, Frozen<File>) {
  at = @files.find_where(index => @sources.files[index].holds(line)) else panic("no file has it")
  (at, @sources.files[@files[at]])
}

// The path that the line's file had last been sourced by, at that point.
pub fn Outline.sourced_as(self, line: Int, at: Point) -> Text? {
  paths = try @written_paths.get(@files[@file_of(line).0])
  (try paths.get(paths.partition_point(((point, _)) => point <= at) - 1)).1
}

pub fn Outline.may_move(self) -> Bool { @may_move_unseen or not @moves.is_empty() }

// Without a launch, no sourced file is read.
pub fn Outline.new(text: Str, launch: Launch? = none) -> Outline {
  if launch is some(known) { return start_folder.outline_of(text, known) }
  Outline.of(Sources.new(text, none))
}

pub fn Outline.of(take sources: Sources) -> Outline {
  var has_unread_file = false

  // What's in a file, or that one is unread, can change how the lines before it are laid out.
  loop {
    file_count = sources.files.size
    empty = Outline { sources, has_unread_file }
    var builder = Builder { finder: Finder.new(empty), outline: empty }
    builder.add_script()
    is_any_unread = builder.note_unread()
    has_doubts = builder.doubt_paths()
    is_settled = not has_doubts
      and builder.outline.sources.files.size == file_count
      and (has_unread_file or not is_any_unread)
    if is_settled { return builder.outline }
    has_unread_file = has_unread_file or is_any_unread
    sources = take builder.outline.sources
  }
}

// A new outline, if a file has changed or its path has come into doubt. Lines keep their numbers,
// and one that had a note keeps that note.
pub fn Outline.updated(self) -> Outline? {
  launch = try @sources.launch
  changes = @sources.changes()
  folder = if @relies_on_folder { procfs.working_folder(launch.disk.pid) } else { launch.folder }
  if changes.is_empty() and (folder is none or folder == launch.folder) { return none }

  var sources = copy @sources
  sources.update(changes, procfs.working_folder(launch.disk.pid))
  var outline = Outline.of(sources)
  for line, reason in @unread_sources {
    if outline.unread_sources.has(line) { outline.unread_sources[line] = reason }
  }

  outline
}

fn Builder.add_script(edit self) {
  @outline.settings = Settings {
    globs_can_vanish: @outline.sources.mention("nullglob"),
    changes_globs: glob_options.any(option => @outline.sources.mention(option)),
    changes_arguments: @outline.sources.mention("shift"),
    may_run_last_part: @outline.sources.mention("lastpipe"),
  }

  script = copy @outline.sources.files[script_index]
  @at = @add_junction()
  @move_to(beginning)
  if @outline.sources.launch?.has_startup_file == true { @doubt(:anything) }
  for at, statement in script.statements {
    @start_statement(statement.last_line)
    ending: Ending = if at == script.statements.size - 1 and @is_inline() { :perhaps } else { :no }
    for command in statement.commands { @add_outermost(command, ending) }
  }

  if script.unread_from is some(line) {
    @start_statement(line)
    @add_hidden(line, line)
  }

  @end_shell(0)
  @add_traps()
}

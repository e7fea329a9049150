// The folder that the shell is in, and the folders of its PATH.
part of source_paths

// As the shell spells it, which may be through links. Unseen text may have changed it, unless
// the shell is still there, with no later `cd` that could have brought it back.
fn Finder.folder_at(edit self, outline: Outline, at: Point) -> Text {
  folder = @value_at(outline, working_folder, at) else panic("the shell is always somewhere")
  if @can_trap_move { fail Reason.unknown_path }
  if @origins_of(outline, working_folder, at).doubt is not :nothing {
    @relies_on_folder = true
    may_be_back = outline.moves.last() is some(last) and last > at
    if may_be_back or real_folder(outline, folder) != launch_of(outline).folder {
      fail Reason.unknown_path
    }
  }

  folder
}

fn Finder.found_at(edit self, outline: Outline, written: Str, at: Point) -> Found {
  if written.starts_with("/") { return Found { written, path: written } }
  Found { written, path: "{@folder_at(outline, at)}/{written}" }
}

fn real_folder(outline: Outline, path: Str) -> Text {
  entry = launch_of(outline).disk.find(path) catch reason {
    fail if reason is :changed { reason } else { Reason.unknown_path }
  }

  if entry.stat.kind is not :folder { fail Reason.unknown_path }
  entry.path
}

// `cd` takes `..` to undo the name before it, even if that's a link.
fn without_dots(path: Str) -> Text {
  var names = List<Str>()
  for name in path.split('/') {
    if name == ".." { _ = names.pop() } else if name is not "" | "." { names.push(name) }
  }

  "/{names.join("/")}"
}

// Where a command leaves the shell. `words` begins with any assignments.
fn Finder.destination(edit self, outline: Outline, words: [Word], spot: Spot) -> Text {
  clears_search = words[0].source() == "CDPATH=" and assigned_name(words[0]) is not none
  var rest = without_prefix(words[if clears_search { 1 } else { 0 }..])
  if rest[0].literal() != "cd" or outline.sources.names.defines("cd") { fail Reason.unknown_path }
  option = rest.get(1)?.literal()
  rest = rest[if option is some("-L" | "-P") { 2 } else { 1 }..]
  written = if rest.is_empty() {
    @value_at(outline, "HOME", spot.at) else fail Reason.unknown_path
  } else {
    @operand(outline, rest, spot)
  }

  is_searched = not clears_search and written.cut('/').0 is not "" | "." | ".."
  if is_searched and not (@value_at(outline, "CDPATH", spot.at) else "").is_empty() {
    fail Reason.unknown_path
  }

  path = @found_at(outline, written, spot.at).path
  if option == "-P" { return real_folder(outline, path) }
  folder = without_dots(path)
  _ = real_folder(outline, folder)
  if @set_counts.has(physical_option) and real_folder(outline, path) != folder {
    fail Reason.unknown_path
  }

  folder
}

// A folder on the PATH that isn't there is taken never to have been.
fn Finder.entry_at(edit self, disk: JobDisk, path: Str, name: Str) -> Entry {
  if @failures.get(path) is some(reason) { fail reason }
  disk.find(path) catch reason {
    @failures[path] = if disk.lacks(path.trim_suffix(name)) { Reason.absent } else { reason }
    fail @failures[path]
  }
}

// A name without a slash is looked for on the PATH, and then by bash in its own folder.
fn Finder.search(edit self, outline: Outline, name: Str, at: Point) -> Found {
  (disk, is_bash) = (launch_of(outline).disk, launch_of(outline).dialect is :bash)
  var folders = (@value_at(outline, "PATH", at) else fail Reason.unknown_path).split(':')
    .map(folder => if folder.is_empty() { "./" } else { "{folder.trim_suffix("/")}/" })
  if is_bash { folders.push("") }
  if folders.any(folder => folder.starts_with("~")) or outline.sources.mention("sourcepath") {
    fail Reason.unknown_path
  }

  var may_have_gone = false
  for folder in folders {
    found = @found_at(outline, folder + name, at)
    if outline.sources.has_lost(found.path) { return found }
    entry = @entry_at(disk, found.path, name) catch reason {
      if reason is :changed | :irregular { fail reason }
      may_have_gone = may_have_gone or reason is :missing
      continue
    }

    if entry.stat.kind is :folder or (entry.stat.kind is not :file and not is_bash) { continue }
    if may_have_gone { fail Reason.unknown_path }
    return found
  }

  fail if may_have_gone { Reason.missing } else { Reason.absent }
}

// Where a `cd` leads: to one real path or to the job's first folder, wherever that was, or
// elsewhere.
pub type Move = fixed(Text) | to_start | other

fn Finder.real_destination(edit self, outline: Outline, point: Point) -> Text? {
  real_folder(outline, @assigned(outline, point)) catch _ { none }
}

// Those of the script's own shell. Each is tried from `start`, from the root and from nowhere.
pub fn moves_of(outline: Outline, start: Str) -> List<Move> {
  var from_start = Finder { start }, from_root = Finder { start: "/" }
  var from_nowhere = Finder { start: none }
  outline.moves.map(point => {
    if from_nowhere.real_destination(outline, point) is some(folder) { return Move.fixed(folder) }
    is_back = from_start.real_destination(outline, point) == start
      and from_root.real_destination(outline, point) == "/"
    if is_back { :to_start } else { :other }
  })
}

// Which of a loop's items a redirection's file could have come from.
//
// /proc gives a file's whole path, with its links followed. So the folders that a redirection names
// before the variable may not be in the path, and are left out of the comparison.
import ./job_files
import ./pattern { Pattern }
import ./processes { Descriptor, Process }
import ./redirections { is_another_descriptor, last_name }
import ./template { Content, Slot, Token, matches, slots, tokens_of, traces_in }
import ./words { Word }

// A redirection's word is its folder and then its ending, whose first name has the variable in it.
pub type OpenFile {
  folder: Text,  // the shell's own stands in for one that isn't known
  ending: List<Token>,
  pub readonly path: Text,
  shell: Int,
}

// A zero byte stands for whatever isn't known.
fn spelled(tokens: [Token], values: [Text?]) -> Text {
  var text = ""
  for token in tokens {
    match token {
      :text(known) => text.add(known)
      :gap(:value(variable), _) if values.get(variable) is some(some(value)) => text.add(value)
      else => text.push('\0')
    }
  }

  text
}

fn is_end_of(written: Str, path: Str) -> Bool {
  var tidy = ""
  for name in written.split('/') {
    if name == ".." { tidy.clear() } else if name is not "" | "." { tidy.add("/{name}") }
  }

  // An unknown folder may be empty, and then its slash isn't there either.
  var pattern = Pattern.new()
  for known in tidy.replace("/\0/", "/\0").split('\0') {
    pattern.add_gap()
    pattern.add_text(known)
  }

  pattern.matches(path)
}

// A link can give the file another item's name, so as much of the path as is known is looked up
// too.
pub fn OpenFile.fits(self, values: [Text?]) -> Bool {
  ending = spelled(@ending, values)
  if is_end_of(ending, @path) { return true }
  known = if ending.find('\0') is some(gap) {
    ending[..gap].find_last('/') else return false
  } else {
    ending.size
  }

  real = job_files.real_path(@shell, @folder + ending[..known]) else return false
  is_end_of(real + ending[known..], @path)
}

// The first names that an ending can have, if it's to lead anywhere.
pub fn OpenFile.first_names(self) -> Set<Text> {
  Set.of(job_files.names_in(@shell, @folder) + ["", ".", ".."])
}

// Rules out most of a long list without asking the disk about each item.
pub fn OpenFile.may_fit(self, item: Str, first_names: Set<Text>) -> Bool {
  ending = spelled(@ending, [item])
  first_names.has(ending.cut('/').0) or is_end_of(ending, @path)
}

// The file's path has to match these, which begin with its folders.
fn OpenFile.tokens(self) -> List<Token> {
  List<Token>() + [:gap(:anything, false), :text("/")] + @ending
}

pub fn OpenFile.slots(self, variable: Size) -> List<Slot> {
  slots(@tokens(), @path, :value(variable)).filter(slot => slot.choices() > 0)
}

// The shell's own folder is left out if it can be, since the script needn't have named it.
pub fn OpenFile.traces(self, working_folder: Text?) -> List<List<u8>> {
  tokens = @tokens()
  below = @path.trim_prefix(working_folder else "")
  traces_in(tokens, if below.starts_with("/") and matches(tokens, below) { below } else { @path })
}

// The ending begins with the name that has the word's piece number `first`.
fn file_of(word: Word, path: Str, shell: Int, first: Size) -> OpenFile {
  pieces = word.pieces()
  tokens = tokens_of(pieces, false)
  start = spelled(tokens[..first], [])
  folder = start[..(start.find_last('/') else -1) + 1]
  OpenFile {
    folder: if folder.has('\0') { "" } else { folder },
    ending: tokens_of(last_name(pieces[..first]), false) + tokens[first..],
    path,
    shell,
  }
}

fn first_gap(word: Word, is_wanted: fn(Content) -> Bool) -> Size? {
  tokens_of(word.pieces(), false)
    .find_where(token => token is :gap(content, _) and is_wanted(content))
}

// Whether the descriptor could have been opened by that word, for any item.
pub fn could_open(word: Word, descriptor: Descriptor, shell: Int) -> Bool {
  if is_another_descriptor(word.source()) { return true }
  path = descriptor.path else return false
  file_of(word, path, shell, first_gap(word, content => content is not :anything) else 0).fits([])
}

// Those whose redirection has a gap that `is_wanted` picks. A file that no value would explain was
// renamed or opened by the program, and is left out.
pub fn open_files(
  files: Map<Int, Word>,
  process: Process,
  shell: Int,
  is_wanted: fn(Content) -> Bool,
) -> List<OpenFile> {
  process.descriptors.filter_map(descriptor => {
    word = try files.get(descriptor.number)
    file = file_of(word, try descriptor.path, shell, try first_gap(word, is_wanted))
    if file.fits([]) { file } else { none }
  })
}

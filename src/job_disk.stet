// Finds and reads a file as a job's shell would, unless it may have changed since the job started.
import file_details
import io
import system { FileTime }
import unix { Metadata }
import ./procfs

// Why a sourced file isn't read. One that's missing may have been removed, but one that's absent
// hasn't been there since the job started.
pub table Reason | text: Str {
  unknown_path   | "its path can't be worked out"
  irregular      | "it isn't a regular file"
  unopened       | "it can't be opened"
  missing        | "it can't be opened"
  absent         | "it can't be opened"
  changed        | "it has changed since the script started"
}

// What happened by `settled` counts as having happened before the job started.
pub data JobDisk { pid: Int, settled: FileTime }

// The path has no links in it.
pub data Entry { path: Text, stat: Metadata }

// What tells one text of one file from any other.
pub data Version { identity: (Int, Int), changed: FileTime }

pub fn Version.of(stat: Metadata) -> Version {
  Version { identity: (stat.device, stat.inode), changed: stat.changed }
}

const max_links = 40  // as in the kernel

fn JobDisk.stat(self, path: Str) -> Metadata? {
  file_details.metadata(procfs.path_for(@pid, path), follow: path == "/") catch _ {
    fail Reason.unopened
  }
}

fn JobDisk.has_other_names(self, folder: Str) -> Bool {
  stat = @stat(if folder.is_empty() { "/" } else { folder }) else return true
  stat.modified > @settled
}

// Moving a folder sets its time of change alone, while work inside it sets both times at once.
fn seems_moved(stat: Metadata) -> Bool {
  stat.kind is :folder and stat.changed.moment() > stat.modified.moment() + 1ms
}

// An old file can take another's place, if a link or a folder on the way to it is replaced.
fn JobDisk.is_replaced(self, folder: Str, stat: Metadata) -> Bool {
  stat.changed > @settled
    and (stat.kind is :link or (seems_moved(stat) and @has_other_names(folder)))
}

fn names_to_pop(path: Str) -> List<Text> { path.split('/').map(name => "{name}").reversed() }

// `path` is a whole one. Its links are followed here, so that each can be checked.
pub fn JobDisk.find(self, path: Str) -> Entry {
  var pending = names_to_pop(path), real = "", links = 0
  while pending.pop() is some(name) {
    if name is "" | "." { continue }
    if name == ".." {
      real.truncate(real.find_last('/') else 0)
      continue
    }

    // The kernel's files only pass for regular ones, and /dev/stdin would be the tool's own.
    next = "{real}/{name}"
    if next is "/proc" | "/sys" { fail Reason.irregular }
    stat = @stat(next) else fail if @has_other_names(real) { Reason.missing } else { Reason.absent }
    if @is_replaced(real, stat) { fail Reason.changed }
    if stat.kind is :link {
      links += 1
      if links > max_links { fail Reason.unopened }
      target = file_details.link_target(procfs.path_for(@pid, next)) catch _ {
        fail Reason.unopened
      }

      if target.starts_with("/") { real.clear() }
      pending += names_to_pop(system.decode_file_name(target))
    } else if stat.kind is :folder or pending.is_empty() {
      real = next
    } else {
      fail Reason.unopened
    }
  }

  if real.is_empty() { real = "/" }
  Entry { stat: @stat(real) else fail Reason.unopened, path: real }
}

pub fn JobDisk.failure_at(self, path: Str) -> Reason? {
  _ = @find(path) catch reason { return reason }
  none
}

pub fn JobDisk.lacks(self, path: Str) -> Bool { @failure_at(path) is some(:missing | :absent) }

// Just opening a named pipe would let its writer go on, so only a regular file is opened.
pub fn JobDisk.text_of(self, entry: Entry) -> Text {
  claim before file_details.open_regular_file(_) { entry.stat.kind is :file }

  // The text is from the file that was found, and that still hadn't changed once it had been read.
  claim before io.File.read_all(_, _) { file_details.metadata_of never called }
  claim if succeeds {
    last file_details.metadata_of returned stat
      and stat.changed <= @settled
      and (stat.device, stat.inode) == (entry.stat.device, entry.stat.inode)
  }

  if entry.stat.kind is not :file { fail Reason.irregular }
  (bytes, stat) = {
    file = file_details.open_regular_file(procfs.path_for(@pid, entry.path))
    all = if entry.stat.size == 0 { List<u8>() } else { file.read_all() }
    (all, file_details.metadata_of(file))
  } catch e {
    fail if e.reason is :changed { Reason.changed } else { Reason.unopened }
  }

  // `cp -p` puts the time of modification back, but not the time of change.
  if stat.changed > @settled or Version.of(stat) != Version.of(entry.stat) { fail Reason.changed }
  system.decode_file_name(bytes)
}

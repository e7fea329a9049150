// Looks up a path from the script, as its shell would find it.
import io
import system
import ./procfs { path_for, read_if_there, target_of }

// As in a shell's glob, a folder that can't be listed has no names.
pub fn names_in(pid: Int, folder: Str) -> List<Text> {
  io.list_names(path_for(pid, folder)) catch _ { [] }
}

pub fn has_path(pid: Int, path: Str) -> Bool {
  stat = (io.stat(path_for(pid, path.trim_suffix("/"))) catch _ { none }) else return false
  stat.kind is :folder or not path.ends_with("/")
}

pub fn real_path(pid: Int, path: Str) -> Text? { target_of(path_for(pid, path)) }

// Reading a pipe, a device or one of the kernel's files, which have no size, could take data that
// was meant for the script.
pub fn file_text(pid: Int, path: Str) -> Text? {
  stat = try (io.stat(path_for(pid, path)) catch _ { none })
  if stat.kind is not :file or stat.size == 0 { return none }
  system.decode_file_name(try read_if_there(path_for(pid, path)))
}

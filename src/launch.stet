// How a job was started, as far as that says which files it sources.
import ./job_disk { JobDisk }
import ./job_files
import ./signature { file_name }
import ./target { Dialect }

pub data Parent { folder: Text, is_shell: Bool }

pub data Launch {
  disk: JobDisk,
  dialect: Dialect,
  script: Text? = none,  // its real path
  name: Text? = none,    // `$0`
  environment: Map<Text, Text>? = none,
  is_environment_late: Bool = false,  // it's as the job has it now, and not as it started
  is_script_edited: Bool = false,     // so its shell may have been given other paths
  has_startup_file: Bool = false,     // which the shell ran first
  parent: Parent? = none,
  folder: Text? = none,        // the real path of the one that the shell is in now
  start_folder: Text? = none,  // as the shell spells it
}

pub fn Launch.script_folder(self) -> Text? { "{(try @script).cut_last('/').0}/" }

// Whether `$0` names the script from that folder, or did before the script was removed.
pub fn Launch.leads_to_script(self, folder: Str) -> Bool {
  (name, script) = (@name else return false, @script else return false)
  path = if name.starts_with("/") { name } else { "{folder}/{name}" }
  @real_path(path) == script
    or (file_name(path) == file_name(script)
      and @real_path(path.trim_suffix(file_name(path)))?.trim_suffix("/") == script.cut_last('/').0)
}

pub fn Launch.real_path(self, path: Str) -> Text? { job_files.real_path(@disk.pid, path) }

// A whole path leads to the script from anywhere.
fn Launch.is_name_telling(self) -> Bool {
  @script is not none and @name is some(name) and not name.starts_with("/")
}

pub fn Launch.may_be_start(self, folder: Str) -> Bool {
  not @is_name_telling() or @leads_to_script(folder)
}

// With `..` in it, `$0` can lead to the script from many folders.
pub fn Launch.is_shown_by_name(self, folder: Str) -> Bool {
  @is_name_telling() and @name?.split('/').has("..") == false and @leads_to_script(folder)
}

// Whether a shell set PWD: either the job's parent, which is still there, or one that came there
// from the parent's folder.
fn Launch.is_shown_by_parent(self, folder: Str) -> Bool {
  parent = @parent else return false
  if @real_path(folder) == parent.folder { return parent.is_shell }
  @environment?.get("OLDPWD") is some(previous) and @real_path(previous) == parent.folder
}

// The folder that the job most likely started in, and whether that's borne out.
pub fn Launch.likeliest_start(self) -> (Text, Bool)? {
  here = try @folder
  named: Text = @environment?.get("PWD") else ""
  if not named.starts_with("/") { return (here, false) }

  // The shell goes on using a link that has been replaced, and all that's behind it has changed.
  if @disk.failure_at(named) == :changed { return (named, true) }
  is_here = @real_path(named) == here
  if not is_here and not @may_be_start(named) { return (here, false) }
  is_shown = @is_shown_by_name(named) and (is_here or not @is_shown_by_name(here))
  (named, is_shown or @is_shown_by_parent(named))
}

// How a job was started, as far as that says which files it sources.
import ./job_disk { JobDisk }
import ./procfs
import ./signature { file_name }
import ./target { Dialect }

pub data Launch {
  disk: JobDisk,
  dialect: Dialect,
  script: Text? = none,  // its real path
  name: Text? = none,    // `$0`
  environment: Map<Text, Text>? = none,
  has_startup_file: Bool = false,  // which the shell ran first
  start_folder: Text? = none,
  folder: Text? = none,  // the real path of the one that the shell is in now
}

pub fn Launch.script_folder(self) -> Text? { "{(try @script).cut_last('/').0}/" }

// Whether `$0` names the script from that folder, or did before the script was removed.
pub fn Launch.leads_to_script(self, folder: Str) -> Bool {
  (name, script) = (@name else return false, @script else return false)
  path = if name.starts_with("/") { name } else { "{folder}/{name}" }
  procfs.real_path(@disk.pid, path) == script
    or (file_name(path) == file_name(script)
      and procfs.real_path(@disk.pid, path.trim_suffix(file_name(path)))?.trim_suffix("/")
        == script.cut_last('/').0)
}

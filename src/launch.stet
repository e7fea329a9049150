// How a job was started, as far as that says which files it sources.
import ./job_disk { JobDisk }
import ./target { Dialect }

pub data Launch {
  disk: JobDisk,
  dialect: Dialect,
  script: Text? = none,  // its real path
  name: Text? = none,    // `$0`
  environment: Map<Text, Text>? = none,
}

pub fn Launch.script_folder(self) -> Text? { "{(try @script).cut_last('/').0}/" }

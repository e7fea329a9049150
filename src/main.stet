// whatline PID
//
// Prints the script that a shell is running, marked with where it has got to.
import cli
import io
import system
import ./target { Refusal }

// The tool only ever reads.
claim never uses programs
claim never uses files except [files.read]

type Pid = Int where it > 0

// Works out where a running shell script has got to, without running any of it.
data Options {
  pid: Pid,  // the shell that's running the script
}

Options is cli.Cli { pid as "PID" }

fn run(options: Options) { io.write_stdout(target.find(options.pid).text) }

fn main() -> u8 {
  options = cli.read<Options>("whatline") catch e { return cli.report(e) }
  run(options) catch e {
    message: Text = match e {
      Refusal(refusal) => refusal.message
      io.Error(error) => "{error}"
    }

    return io.report(1, "whatline: process {options.pid}: {system.unquoted_line(message)}")
  }

  0
}

// whatline PID
//
// Prints the script that a shell is running, marked with where it has got to.
import cli
import io
import system
import ./following { follow }
import ./output { OutputLost, print }
import ./printable { Printable, is_harmless }
import ./progress { Progress }
import ./report
import ./target { Refusal }
import ./tracker { Tracker }
import ./waiting { WrongLine, wait_until }
import ./watching { watch }

// The tool only ever reads.
claim never uses programs
claim never uses files except [files.read]

// Nothing that it prints can control a terminal. The library escapes its own help and messages.
claim before io.write_stdout(bytes) { is_harmless(bytes) }
claim never uses Stdout except [io.write_stdout, cli.read, cli.report]
claim never uses Log except [io.report, cli.report]

type Pid = Int where it > 0

// Works out where a running shell script has got to, without running any of it.
data Options {
  pid: Pid,              // the shell that's running the script
  watch: Duration = 2s,  // how long to keep watching while several lines fit
  follow: Bool,          // print a line for each new command, until the script ends
  until: Text?,          // wait until the script gets as far as this line, such as 12 or lib/a.sh:2
  context: Size?,        // only print this many lines around the running ones
} where not follow or until is none, "--until can't be used with --follow"

Options is cli.Cli {
  pid as "PID",
  watch as "-w --watch TIME",
  follow as "-f --follow",
  until as "-u --until LINE",
  context as "-C --context LINES"
}

fn run(options: Options) -> u8 {
  var tracker = Tracker.new(target.find(options.pid))
  if options.follow {
    follow(edit tracker)
    return 0
  }

  progress = if options.until is some(name) {
    wait_until(edit tracker, name) else {
      print(Printable([report.ended]))
      return 4
    }
  } else {
    activities = watch(edit tracker, options.watch)
    Progress.of(tracker, activities, tracker.target.oldest_copy())
  }

  print(report.full(tracker.target, tracker.outline, progress, options.context))
  0
}

fn main() -> u8 {
  options = cli.read<Options>("whatline") catch e { return cli.report(e) }
  run(options) catch e {
    message: Text = match e {
      Refusal(refusal) => refusal.message
      io.Error(error) => "{error}"
      WrongLine(wrong) => {
        return io.report(2, "whatline: --until {wrong.name}: {system.unquoted_line(wrong.reason)}")
      }
      OutputLost(lost) => {
        if lost.cause.reason is :closed { return 141 }
        return io.report(3, "whatline: output was lost: {lost.cause}")
      }
    }

    return io.report(1, "whatline: process {options.pid}: {system.unquoted_line(message)}")
  }
}

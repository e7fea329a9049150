// How many processes lie between the script's own shell and a step. Nothing else tells a job's
// shell from the subshell that started it. A shell saves a fork where it can, and shells differ in
// that.
part of outline

// `most` is none if there's no limit.
pub data Forks { least: Int, most: Int? }

pub const no_fork = Forks { least: 0, most: 0 }
const one_fork = Forks { least: 1, most: 1 }
const perhaps_a_fork = Forks { least: 0, most: 1 }
const any_forks = Forks { least: 0, most: none }

fn Forks.plus(self, more: Forks) -> Forks {
  most = if (@most, more.most) is (some(first), some(second)) { first + second } else { none }
  Forks { least: @least + more.least, most }
}

pub fn Forks.can_reach(self, depth: Int) -> Bool { depth <= (@most else depth) }

// Whether a command ends its shell, so that `( … )` can use that shell in place of a new one.
type Ending =
  | no
  | perhaps
  | last   // dash does so for these
  | alone  // and bash too for the only command in a pipeline's part, a job or `( … )`

// For the last of several commands, or one that's inside another.
fn Ending.inner(self) -> Ending {
  if self is :alone { :last } else { self }
}

fn Builder.is_bash(self) -> Bool { @outline.sources.launch?.dialect == :bash }

// As with `sh -c`, where the script's own shell can be used too.
fn Builder.is_inline(self) -> Bool {
  @outline.sources.launch is some(launch) and launch.script is none
}

// dash drops the braces around a single command, and gives it their redirections.
fn is_in_parentheses(command: Command) -> Bool {
  command.form is :subshell(_)
    or (command.form is :group(commands) and commands[..] is [only] and is_in_parentheses(only))
}

// What's left of a command's ending for the commands inside it.
fn ending_inside(command: Command, ending: Ending) -> Ending {
  has_to_undo = not command.redirects.is_empty() and not is_in_parentheses(command)
  if command.has_prefix or has_to_undo { :no } else { ending.inner() }
}

fn Builder.forks_of_parentheses(self, command: Command, ending: Ending) -> Forks {
  if ending is :no or (ending is :last and @is_bash()) { return one_fork }
  if ending is :perhaps or command.has_prefix { return perhaps_a_fork }
  if ending is :alone { return no_fork }

  // A shell that has a trap to run keeps itself for that.
  may_have_trap =
    @outline.runs_other_text or @outline.has_unread_file or @traps.any(trap => trap.is_in_subshell)
  if @is_dash() and not may_have_trap { no_fork } else { perhaps_a_fork }
}

// A pipeline in the background has no shell but those of its parts.
fn Builder.forks_of_job(self, command: Command) -> Forks {
  if command.form is :group(commands) and commands.size == 1 and not @is_bash() {
    is_plain = ending_inside(command, :last) is :last
    forks = if is_plain { @forks_of_job(commands[0]) } else { one_fork }
    return if forks == no_fork and not @is_dash() { perhaps_a_fork } else { forks }
  }

  if command.form is not :pipeline(_) { return one_fork }
  if command.has_prefix { perhaps_a_fork } else { no_fork }
}

// bash expands the redirections of a program or of `( … )` in the process that it has made for it.
fn Builder.forks_before_substitution(self, command: Command) -> Forks {
  may_be_in_redirect = command.redirects.any(redirect => match redirect.target {
    :file(word) => word.literal() is none
    :same_as(_) => false
    :document(_) | :unknown => true
  })

  may_fork = command.form is :simple(_) | :subshell(_) and not @is_dash()
  if may_be_in_redirect and may_fork { perhaps_a_fork } else { no_fork }
}

// For a call that may run itself again in a subshell. Its frame is the innermost.
fn Builder.deepen_call(edit self) {
  frame = @place.frame else panic("no frame was entered")
  for edit step in @outline.steps[@outline.frames[frame].first_step..] {
    step.place.depth.most = none
  }

  for edit inner in @outline.frames[frame + 1..] { inner.outer.depth.most = none }
}

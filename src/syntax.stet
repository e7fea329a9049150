// A script as the parser reads it. Only what affects where the script can be is kept.
import ./words { Word }

pub data Script {
  statements: List<Statement>,
  documents: List<List<Substitution>>,  // what each here-document runs
  unread_from: Int?,                    // the line where the parser gave up
}

// What a shell reads in one go before it runs any of it: the commands up to the end of a line.
pub data Statement { commands: List<Command>, last_line: Int }

pub data Command {
  form: Form,
  line: Int,
  last_line: Int,
  redirects: List<Redirect> = [],
  substitutions: List<Substitution> = [],  // these run before the command itself
  follows_failure: Bool = false,           // in a chain, it comes after || and not &&
  has_prefix: Bool = false,                // it comes after ! or time
}

pub type Form =
  | simple(Simple)
  | pipeline(List<Command>)
  | chain(List<Command>)  // joined by && or ||
  | background(List<Command>)
  | group(List<Command>)
  | subshell(List<Command>)
  | branches(List<Branch>, otherwise: List<Command>)
  | cases(List<Arm>)
  | repeat(Loop)
  | function(name: Text, body: List<Command>)

pub data Branch { condition: List<Command>, body: List<Command> }

// An arm that ends with `;&` or `;;&` can go on to a later one. The default is `*)`.
pub data Arm { body: List<Command>, falls_through: Bool, is_default: Bool }

pub data Loop { header: Header, body: List<Command> }

pub type Header =
  | condition(List<Command>)  // while or until
  | items(variable: Text, words: List<Word>)
  | counter(variable: Text?)  // for ((…))
  | menu(variable: Text)      // select

// A test in double brackets and an assignment have no words, and nor has `((sum))`.
pub data Simple { assignments: List<Word> = [], words: List<Word> = [], sum: Text = "" }

pub data Redirect { descriptor: Int, target: RedirectTarget }

pub type RedirectTarget = file(Word) | same_as(descriptor: Int) | document(index: Size) | unknown

// `$(…)`, or `<(…)`, which the shell doesn't wait for.
pub data Substitution { commands: List<Command>, is_background: Bool }

// Matches one process against the steps of the outline, without regard to order.
import ./outline { Outline, Step }
import ./signature { Fit, Reading, readings_of }

// Scores are compared from the left. A low one makes a step less likely, and never rules it out.
pub type Score = (Int, Int)

pub data Match { step: Size, score: Score }

// All the steps that have the best score, so that a tie is never broken here.
pub fn best(matches: [Match]) -> List<Size> {
  claim every found in matches {
    if matches.all(other => other.score <= found.score) { result.has(found.step) }
  }

  top = matches.max_by(found => found.score)?.score else return []
  matches.filter(found => found.score == top).map(found => found.step)
}

fn fit_of(step: Step, readings: [Reading]) -> Fit? {
  match step.kind {
    :program(signatures) =>
      signatures.filter_map(signature => signature.fit(readings)).max_by(fit => Int(fit))
    :hidden => :hidden
    :junction | :builtin(_) => none
  }
}

// The steps that a program with these arguments can be.
pub fn program_matches(outline: Outline, arguments: [Text]) -> List<Match> {
  readings = readings_of(arguments)
  var matches = List<Match>()
  for index, step in outline.steps {
    fit = fit_of(step, readings) else continue
    matches.push(Match { step: index, score: (Int(fit), 0) })
  }

  matches
}

// A program that only fits hidden steps may as well have come from anywhere.
pub fn is_recognized(matches: [Match]) -> Bool {
  matches.any(found => found.score.0 > Int(Fit.hidden))
}

// For a program that isn't recognized. Any command may have turned into it, or be a function from
// another file that runs it. Either way, some of its arguments were probably passed along.
pub fn stranger_matches(outline: Outline, arguments: [Text]) -> List<Match> {
  given = Set.of(arguments)
  var matches = List<Match>()
  for index, step in outline.steps {
    shared = match step.kind {
      :program(signatures) =>
        signatures[0].words.count(word => word.literal() is some(text) and given.has(text))
      :hidden => 0
      :junction | :builtin(_) => continue
    }

    matches.push(Match { step: index, score: (shared, 0) })
  }

  matches
}

// Why the counts that each step keeps let an explanation account for a path without walking it.

part of unload

spec fn steps_in(runs: [Run]) -> Int { runs.sum(run => Int(run.size)) }

// How many steps and lines the path that ends with this step has. A root's has none.
spec fn step_count(steps: [SharedStep], last: u32?) -> Int {
  if last is some(at) and at < steps.size { steps[at].progress.steps } else { 0 }
}

spec fn line_count(steps: [SharedStep], last: u32?) -> Int {
  if last is some(at) and at < steps.size { steps[at].progress.lines } else { 0 }
}

spec fn has_right_progress(steps: [SharedStep], at: Int) -> Bool {
  require 0 <= at < steps.size

  step = steps[at]
  progress = step.progress
  shares_a_line = step.previous is some(before) and before < at and steps[before].text == step.text
  progress.lines == line_count(steps, step.previous) + (if shares_a_line { 0 } else { 1 })
    and progress.run.start <= at
    and progress.run.size >= 1
    and follows(steps, at, steps[progress.run.start].previous)
    and has_head(steps, at)
}

// The step's run comes just after `earlier`.
spec fn follows(steps: [SharedStep], at: Int, earlier: u32?) -> Bool {
  require 0 <= at < steps.size

  progress = steps[at].progress
  progress.steps == step_count(steps, earlier) + progress.run.size
    and progress.lines == line_count(steps, earlier) + 1
    and if earlier is some(before) {
      before < at
        and (progress.lines <= end_lines or steps[before].progress.head_end == progress.head_end)
    }
}

// Each line after the head has at least one step.
spec fn has_head(steps: [SharedStep], at: Int) -> Bool {
  require 0 <= at < steps.size

  progress = steps[at].progress
  if progress.lines <= end_lines { return progress.head_end == at }
  progress.head_end < at
    and line_count(steps, progress.head_end) == end_lines
    and progress.steps - step_count(steps, progress.head_end) >= progress.lines - end_lines
}

// The runs have as many lines and steps as there are after `rest`, up to and including `last`.
spec fn has_walked(steps: [SharedStep], last: u32, runs: [Run], rest: u32?) -> Bool {
  last < steps.size
    and line_count(steps, rest) + runs.size == line_count(steps, last)
    and step_count(steps, rest) + steps_in(runs) == step_count(steps, last)
    and if rest is some(at) {
      at < steps.size
        and (line_count(steps, at) < end_lines
          or steps[at].progress.head_end == steps[last].progress.head_end)
    }
}

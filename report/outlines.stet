// Explaining a holding path in a few lines, however long it is.

part of unload

// What `explain` needs to know of the path up to and including a step, so that it needn't walk it.
type Progress {
  steps: u32,
  lines: u32,
  // The steps in a row that end with this one and share its text.
  run: Run,
  // The last step in the first `end_lines` lines.
  head_end: u32,
}

// The steps that share a line. `start` is the first of them.
type Run { start: u32, size: u32 }

// How many lines an explanation shows at each end of a long path.
const end_lines = 20

// The lines that an explanation shows, and how many steps it leaves out between them.
type Outline { head: List<Run>, left_out: Int, tail: List<Run> }

// Returns the holding path in words, with a line for each step. Steps in a row through the same
// field or table from objects of the same type, as along a linked list, share a line. Of more than
// 41 lines it shows the first 20 and the last 20, and says how many steps are between them. It
// never walks the path.
pub fn Report.explain(self, plugin: PluginId) -> Text? {
  claim (result is not none) == @paths.endings.has(plugin)

  // Whatever things are named, it has just the path's lines, a heading and the version.
  claim if result is some(words) { line_breaks(words) + 1 <= 43 }
  claim if result is some(words) and @paths.endings.get(plugin) is some(ending) {
    line_breaks(words) + 1 == min(@paths.steps[ending.last_step].progress.lines, 41) + 2
  }

  ending = try @paths.endings.get(plugin)
  outline = @paths.outline(ending)
  var words = "{ending.title} is still loaded, because\n"
  @paths.add_lines(edit words, outline.head)
  if outline.left_out > 0 {
    words.add("  ({outline.left_out.with_commas()} steps left out)\n")
  }

  @paths.add_lines(edit words, outline.tail)
  words + "  {ending.title}"
}

fn Paths.add_lines(self, edit words: Text, runs: [Run]) {
  claim line_breaks(words) == line_breaks(old words) + runs.size

  for run in runs {
    words.add("  {@texts.value_at(@steps[run.start].text)}")
    if run.size > 1 {
      words.add(" ({Int(run.size).with_commas()} of these in a row)")
    }

    words.add("\n")
  }
}

fn Paths.outline(self, ending: Ending) -> Outline {
  proved require ending.last_step < @steps.size
  spec lines = @steps[ending.last_step].progress.lines

  // However long the path is, the outline is short, and each step is either shown or counted.
  claim result.head.size + result.tail.size <= 41
  claim steps_in(result.head) + result.left_out + steps_in(result.tail)
    == @arrivals[ending.last_step].distance

  // Nothing is left out of 41 lines, and of more, 20 are kept at each end.
  claim if lines <= 41 {
    result.head.size == lines and result.left_out == 0 and result.tail.is_empty()
  } else {
    result.head.size == 20 and result.left_out >= 2 and result.tail.size == 20
  }

  whole = @steps[ending.last_step].progress

  // It would take a line to say that one line was left out.
  if whole.lines <= 2 * end_lines + 1 {
    return Outline { head: @runs_to(ending.last_step, whole.lines), left_out: 0, tail: [] }
  }

  head = @runs_to(whole.head_end, end_lines)
  tail = @runs_to(ending.last_step, end_lines)
  shown = head.sum(run => Int(run.size)) + tail.sum(run => Int(run.size))
  Outline { head, left_out: whole.steps - shown, tail }
}

// Returns the last `count` lines of the path that ends with this step.
fn Paths.runs_to(self, last_step: u32, count: Size) -> List<Run> {
  proved require last_step < @steps.size and count <= @steps[last_step].progress.lines
  claim result.size == count
  claim any rest: u32? { has_walked(@steps, last_step, result, rest) }

  var runs = List<Run>(), next: u32? = last_step
  while runs.size < count and next is some(at) {
    invariant runs.size <= count and has_walked(@steps, last_step, runs, next)

    run = @steps[at].progress.run
    runs.push(run)
    next = @steps[run.start].previous
  }

  runs.reverse()
  runs
}

// Returns the progress of the next step to be added, which has this text.
fn Paths.progress_after(self, previous: u32?, text: u32) -> Progress {
  number = u32(@steps.size)
  new_run = Run { start: number, size: 1 }
  at = previous else return Progress { steps: 1, lines: 1, run: new_run, head_end: number }
  before = @steps[at].progress
  (run, lines) = if @steps[at].text == text {
    (Run { ..before.run, size: before.run.size + 1 }, before.lines)
  } else {
    (new_run, before.lines + 1)
  }

  head_end = if lines <= end_lines { number } else { before.head_end }
  Progress { steps: before.steps + 1, lines, run, head_end }
}

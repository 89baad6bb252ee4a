import tasks
import ../rules/deduction { deductions }
import ../rules/frame { Frame }
import ../rules/tickets { ticket_for }

test "a story has its edition's size, and is the same each time" {
  id = StoryId {
    edition: Edition.all[each(0..Edition.all.size)],
    number: each(1, 2, Int.max_value()),
  }

  puzzle = write_story(id).puzzle
  expect puzzle.lines.size == id.edition.line_count and puzzle.width == id.edition.width
  expect write_story(id).puzzle == puzzle
}

test "forced moves lead to the headline, in whatever order they're made" {
  set_time_limit(120s)
  id = StoryId { edition: Edition.all[each(0..Edition.all.size)], number: each(1..26) }
  puzzle = write_story(id).puzzle
  var frame = Frame.spilled(puzzle.lines, puzzle.width), rng = id.rng()
  for _ in 0..puzzle.lines.sum(line => line.size) {
    forced = deductions(frame, puzzle.probes.map(column => ticket_for(puzzle.lines, column, frame)))
    frame.set(pick(forced, edit rng).move)
  }

  expect frame.lines() == puzzle.lines
}

// A test's CPU time is counted in calls and loop passes, so it's the same on every machine. A
// browser takes about a third as long.
fn within(time: Duration) -> tasks.Limits { tasks.Limits { cpu: :total(time) } }

test "a story whose first lines have very many orders is still quick to write" {
  id = StoryId { edition: :late, number: each(310, 1786, 2261) }
  expect tasks.isolated(limits: within(3s), () => write_story(id)) succeeds
}

// A story may take many attempts, so a slow check would hide under the first limit.
test "any story is quick to write, and its puzzle is far quicker to check" (id: StoryId) {
  set_time_limit(120s)
  puzzle = tasks.isolated(limits: within(15s), () => write_story(id)).puzzle
  checked = tasks.isolated(
    limits: within(100ms),
    () => Puzzle.checked(puzzle.lines, puzzle.width, puzzle.probes),
  )
  expect checked == puzzle
}

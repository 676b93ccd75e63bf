// A hint gives away where the sun stands in her own aim, and leaves its tilt to be found. Hints
// aren't saved.
import ../rules/progress
import ../rules/subject { Subject }
import ./here
import ./visible

const attempts_before_hint = 3

var asked = Set<Subject>()

// Her aim, once it has been asked for.
pub live given = if @asked.has(here.subject) { some(here.subject.solution()) } else { none }

pub live can_ask = @given is none
  and visible.attempts.size >= attempts_before_hint
  and progress.stars(visible.book, here.subject) < 3

pub fn ask() { @asked.add(here.subject) }

pub fn forget_rounds() { @asked.retain(it => it is :study(_)) }

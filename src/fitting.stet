// Gives the changes their turns at the room in a book, until no more of them fit.
part proofs/fitting

import ./books { are_placed, is_corrected, is_in_order, offset_of }
import ./breaks { breaks_of, offsets_of }
import ./candidates { Candidate, changes_of }
import ./changes { are_apart, Change, is_moved }
import ./containing { differ_on_one_page }
import ./flow { can_be_set, exercises_stay, is_solution, Obstacle, whole_text, words_before }
import ./layouts { Layout, MaxLines }
import ./making { has_no_room, is_containable }
import ./plates { Plating }
import ./settling
import ./typos { are_fixes_for, Fix, has_narrow_fix, is_one_narrow_fix }
import ./words { all_measured, Word }

pub data Fitted {
  made: List<Change>,          // Those that fit, in the order that they were made.
  fixes: List<Fix>,            // The typo fixes among them.
  obstacles: List<Obstacle?>,  // One for each change, in their order.
}

// What stays the same through every turn.
data Job {
  layout: read Layout,
  limits: [MaxLines],
  plating: Plating,
  changes: [Change],
  printed_text: ProofOnly<List<List<Word>>>,
}

// Each change is on one of the two lists.
data Progress {
  made: List<Candidate>,
  waiting: List<Candidate>,  // In the order that they take turns.
  spoiled_plates: Set<Int>,  // Those that have to be replaced already.
}

// `text` has the printed words of each page, and is left with the new ones.
pub fn fit_all(
  layout: Layout,
  limits: [MaxLines],
  plating: Plating,
  edit text: [List<Word>],
  changes: [Change],
) -> Fitted {
  proved require is_in_order(whole_text(text)) and are_placed(layout, whole_text(text), changes)
  proved require can_be_set(layout, limits, text)
  claim never panics
  claim can_be_set(layout, limits, text)
  claim exercises_stay(old text, text) and result.obstacles.size == changes.size
  claim is_corrected(whole_text(old text), result.made, whole_text(text))
  claim if all_measured(layout, whole_text(old text))
      and every change in changes { all_measured(layout, change.replacement) } {
    all_measured(layout, whole_text(text))
  }

  claim are_apart(result.made) and every change in result.made { changes.has(change) }
  claim every index, change in changes {
    result.made.has(change) == (result.obstacles[index] is none)
  }

  claim are_fixes_for(old text, result.made, result.fixes)
  claim result.made.size > 0 or text == old text
  claim if is_one_narrow_fix(changes) {
    result.made == changes and has_narrow_fix(old text, changes, text)
  }

  claim if is_lone_and_containable(layout, limits, old text, changes) {
    result.made == changes and differ_on_one_page(old text, text)
  }

  claim result.made.size <= 1 or stays_if_room(layout, limits, old text, result.made, text)
  claim every index, change in changes {
    result.obstacles[index] is none or has_to_wait(layout, limits, text, result.made, change)
  }

  proof flow.can_be_counted(layout, limits, text)
  job = Job { layout, limits, plating, changes, printed_text: proof_only(text) }
  printed_breaks = breaks_of(text)
  var progress = Progress {
    made: [],
    waiting: candidates.line_up(layout, text, changes),
    spoiled_plates: Set(),
  }

  proof books.starts_uncorrected(whole_text(text))
  _ = progress.fit_waiting(job, edit text)

  // One change alone frees no room for its own words.
  if progress.made.size > 1 { progress.settle_and_retry(job, printed_breaks, edit text) }
  progress.to_fitted(job, proof_only(text))
}

// Any change may free a line, as by splitting a word, so those that wait get more rounds until one
// makes nothing. Returns whether any was made.
fn Progress.fit_waiting(edit self, job: Job, edit text: [List<Word>]) -> Bool {
  proved require is_on_course(job, @made, @waiting, text)
  claim is_on_course(job, @made, @waiting, text) and are_stuck(job, @made, @waiting, text)
  claim if result { @made.size > (old @made).size } else { @made == old @made and text == old text }
  claim never panics

  made_earlier = @made.size
  loop {
    invariant @made.size > made_earlier or (@made == old @made and text == old text)
    decreases job.changes.size - @made.size

    if not @play_round(job, edit text) { return @made.size > made_earlier }
  }
}

// Gives each waiting change one turn, and returns whether any was made.
fn Progress.play_round(edit self, job: Job, edit text: [List<Word>]) -> Bool {
  proved require is_on_course(job, @made, @waiting, text)
  claim is_on_course(job, @made, @waiting, text)
  claim if result {
    @made.size > (old @made).size
  } else {
    @made == old @made and text == old text and are_stuck(job, @made, @waiting, text)
  }

  claim never panics

  made_earlier = @made.size
  queue = replace(edit @waiting, [])
  for turn, candidate in queue {
    // Those that are yet to have their turn are waiting too.
    invariant is_on_course(job, @made, @waiting + queue[turn..], text)

    // Until one is made, the text is the same, so those that have been tried are still stuck.
    invariant @made.size > made_earlier
      or (@made == old @made and text == old text and are_stuck(job, @made, @waiting, text))

    @take_turn(job, candidate, proof_only(queue[turn + 1..]), edit text)
  }

  @made.size > made_earlier
}

// Tries to make the change, and puts it on one list or the other. `later` are yet to have a turn.
fn Progress.take_turn(
  edit self,
  job: Job,
  take candidate: Candidate,
  later: ProofOnly<List<Candidate>>,
  edit text: [List<Word>],
) {
  from candidate

  proved require is_on_course(job, @made, @waiting + [candidate] + later, text)
  claim is_on_course(job, @made, @waiting + later, text)
  claim @made.size > (old @made).size
    or (@made == old @made
      and text == old text
      and if are_stuck(job, @made, old @waiting, text) { are_stuck(job, @made, @waiting, text) })
  claim never panics

  Job { layout, limits, plating, .. } = job
  spec printed_words = whole_text(job.printed_text)
  spec made = changes_of(@made)
  proof has_its_turn(job.changes, @made, @waiting, candidate, later)
  proof books.starts_in_its_paragraph(printed_words, made, whole_text(text), candidate.change)
  proof flow.can_be_counted(layout, limits, text)
  change = candidate.change.after(@made.map(each => each.change))
  proof books.corrects_one_more(printed_words, made, whole_text(text), candidate.change, change)
  prove made.size > 0 or change == candidate.change
  proof books.finds_the_words(whole_text(text), change)

  spec untried = candidate
  candidate.obstacle = making.make_change(
    layout,
    limits,
    plating,
    edit text,
    edit @spoiled_plates,
    change,
    candidate.quoted,
  )
  proof stays_on_one_list(job.changes, @made, @waiting, untried, later, candidate)
  if candidate.obstacle is none { @made.push(candidate) } else { @waiting.push(candidate) }
}

// Moving page breaks back may bring room within reach of a change that waits, and making that one
// may let more breaks go back.
fn Progress.settle_and_retry(edit self, job: Job, printed_breaks: [Size], edit text: [List<Word>]) {
  proved require is_on_course(job, @made, @waiting, text) and are_stuck(job, @made, @waiting, text)
  proved require @made.size > 1 and printed_breaks == offsets_of(job.printed_text)
  claim is_on_course(job, @made, @waiting, text) and are_stuck(job, @made, @waiting, text)
  claim stays_if_room(job.layout, job.limits, job.printed_text, changes_of(@made), text)
  claim never panics

  loop {
    invariant is_on_course(job, @made, @waiting, text) and are_stuck(job, @made, @waiting, text)
    invariant @made.size > 1
    decreases job.changes.size - @made.size

    proof flow.can_be_counted(job.layout, job.limits, text)
    proof own_words_have_own_breaks(job.printed_text, printed_breaks, @made)
    has_moved = settling.settle(job.layout, job.limits, printed_breaks, @made, edit text)
    prove stays_if_room(job.layout, job.limits, job.printed_text, changes_of(@made), text)
    if not has_moved or not @fit_waiting(job, edit text) { return }
  }
}

fn Progress.to_fitted(self, job: Job, text: ProofOnly<List<List<Word>>>) -> Fitted {
  proved require is_on_course(job, @made, @waiting, text) and are_stuck(job, @made, @waiting, text)
  claim result.made == changes_of(@made) and result.obstacles.size == job.changes.size
  claim are_fixes_for(job.printed_text, result.made, result.fixes)
  claim every change in result.made { job.changes.has(change) }
  claim every index, change in job.changes {
    result.made.has(change) == (result.obstacles[index] is none)
      and (result.obstacles[index] is none
        or has_to_wait(job.layout, job.limits, text, result.made, change))
  }

  claim never panics

  proof is_on_one_list(job.changes, @made, @waiting)
  Fitted {
    made: @made.map(each => copy each.change),
    fixes: @made.filter_map(each => each.fix),
    obstacles: job.changes.map(
      change => @waiting.first_where(each => each.change == change)?.obstacle
    ),
  }
}

// `text` has the changes in `made`, and no room for this one.
pub spec fn has_to_wait(
  layout: Layout,
  limits: [MaxLines],
  text: [List<Word>],
  made: [Change],
  change: Change,
) -> Bool {
  any moved: Change {
    is_moved(change, made, moved) and has_no_room(layout, limits, text, moved)
  }
}

// There's just one change, and one of the pages that it quotes has room for all that it changes.
pub spec fn is_lone_and_containable(
  layout: Layout,
  limits: [MaxLines],
  text: [List<Word>],
  changes: [Change],
) -> Bool {
  changes.size == 1 and is_containable(layout, limits, text, changes[0])
}

// If the new words could be shared out with each on its own page, that's how `after` has them.
pub spec fn stays_if_room(
  layout: Layout,
  limits: [MaxLines],
  before: [List<Word>],
  made: [Change],
  after: [List<Word>],
) -> Bool {
  every own: List<List<Word>> {
    if is_solution(layout, limits, after, own) and has_own_words(before, made, own) {
      offsets_of(after) == offsets_of(own)
    }
  }
}

// No change quotes across a page break, and each break has moved just by what the changes before it
// have added or cut.
spec fn has_own_words(before: [List<Word>], made: [Change], after: [List<Word>]) -> Bool {
  text = whole_text(before)
  after.size == before.size and every index in 0..=before.size {
    offset = words_before(before, index)
    words_before(after, index) == offset + added_before(text, made, offset)
      and every change in made {
        not (offset_of(text, change) < offset < offset_of(text, change) + change.found.size)
      }
  }
}

spec fn added_before(text: [Word], made: [Change], offset: Int) -> Int {
  made.sum(change => {
    is_earlier = offset_of(text, change) + change.found.size <= offset
    if is_earlier { change.replacement.size - change.found.size } else { 0 }
  })
}

// What holds between any two turns, and the lemmas that carry it from one to the next.
part of fitting

// `text` has just the changes in `made`, and every other is in `waiting`.
spec fn is_on_course(
  job: Job,
  made: [Candidate],
  waiting: [Candidate],
  text: [List<Word>],
) -> Bool {
  Job { layout, limits, changes, .. } = job
  printed_words = whole_text(job.printed_text)
  are_placed(layout, printed_words, changes)
    and are_shared_out(changes, made, waiting)
    and (every each in made + waiting { each.is_true_to(job.printed_text) })
    and can_be_set(layout, limits, text)
    and exercises_stay(job.printed_text, text)
    and is_corrected(printed_words, changes_of(made), whole_text(text))
    and (if all_measured(layout, printed_words)
        and every change in changes { all_measured(layout, change.replacement) } {
          all_measured(layout, whole_text(text))
        })
    and if made.size == 0 {
      text == job.printed_text
    } else {
      (if is_one_narrow_fix(changes) { has_narrow_fix(job.printed_text, changes, text) })
        and if is_lone_and_containable(layout, limits, job.printed_text, changes) {
          differ_on_one_page(job.printed_text, text)
        }
    }
}

spec fn are_shared_out(open: [Change], made: [Candidate], waiting: [Candidate]) -> Bool {
  made.size + waiting.size == open.size
    and are_apart(changes_of(made))
    and is_permutation(changes_of(made) + changes_of(waiting), open)
}

// Each of `waiting` has been tried in this text. Neither kind of lone change is ever stuck.
spec fn are_stuck(job: Job, made: [Candidate], waiting: [Candidate], text: [List<Word>]) -> Bool {
  every each in waiting {
    each.obstacle is not none
      and has_to_wait(job.layout, job.limits, text, changes_of(made), each.change)
      and not is_one_narrow_fix(job.changes)
      and not is_lone_and_containable(job.layout, job.limits, job.printed_text, job.changes)
  }
}

proof fn is_on_one_list(open: [Change], made: [Candidate], waiting: [Candidate]) {
  require are_apart(open), are_shared_out(open, made, waiting)
  claim every change in open {
    changes_of(made).has(change) != changes_of(waiting).has(change)
  }

  claim every change in changes_of(made) + changes_of(waiting) { open.has(change) }
}

proof fn has_its_turn(
  open: [Change],
  made: [Candidate],
  earlier: [Candidate],
  candidate: Candidate,
  later: [Candidate],
) {
  require are_apart(open), are_shared_out(open, made, earlier + [candidate] + later)
  claim open.has(candidate.change)
  claim every other in changes_of(made) { not other.overlaps(candidate.change) }

  is_on_one_list(open, made, earlier + [candidate] + later)
}

proof fn stays_on_one_list(
  open: [Change],
  made: [Candidate],
  earlier: [Candidate],
  candidate: Candidate,
  later: [Candidate],
  tried: Candidate,
) {
  require are_apart(open), are_shared_out(open, made, earlier + [candidate] + later)
  require tried.change == candidate.change
  claim changes_of(made + [tried]) == changes_of(made) + [candidate.change]
  claim are_shared_out(open, made + [tried], earlier + later)
  claim are_shared_out(open, made, earlier + [tried] + later)

  has_its_turn(open, made, earlier, candidate, later)
  prove changes_of(earlier + later) == changes_of(earlier) + changes_of(later)
  prove changes_of(earlier + [candidate] + later)
    == changes_of(earlier) + [candidate.change] + changes_of(later)
  prove changes_of(earlier + [tried] + later) == changes_of(earlier + [candidate] + later)
}

proof fn own_words_have_own_breaks(
  printed_text: [List<Word>],
  printed_breaks: [Size],
  made: [Candidate],
) {
  require printed_breaks == offsets_of(printed_text),
    every each in made { each.is_true_to(printed_text) }
  claim every own: List<List<Word>> {
    if has_own_words(printed_text, changes_of(made), own) {
      settling.are_own(printed_breaks, made, offsets_of(own))
    }
  }
}

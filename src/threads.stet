// Completes each draft with what the rest of its thread says about the same target. So a reply can
// give just a priority or a better position, and an alert can get its expiry from a reply.
import graph
import ./fields { Draft, Field, Line, Origin, ThreadNumber, name_key, position_and_expiry }
import ./mail { Mail }
import ./request { rank }
import ./said_again

// Does all that needs the whole mailbox before `complete` can take it.
pub fn relate(edit mails: List<Mail>) {
  link(edit mails)
  said_again.sort_out(edit mails)
}

// Numbers the thread of each mail, and of its drafts. Mails that mention the same id are in one,
// even if the mail that had that id isn't in the mailbox.
fn link(edit mails: List<Mail>) {
  claim every each in mails {
    every draft in each.drafts { draft.origin.thread == each.thread }
  }

  var threads = graph.UnionFind(), first_mention = Map<Text, Size>()
  for index, each in mails {
    for id in each.ids {
      _ = threads.union(first_mention.get_or_insert(id, index), index)
    }
  }

  thread_of = threads.labels(mails.size)
  for index, edit each in mails {
    each.thread = thread_of[index]
    put_in_thread(edit each.drafts, each.thread)
  }
}

fn put_in_thread(edit drafts: List<Draft>, thread: ThreadNumber) {
  claim drafts.size == (old drafts).size
  claim every at, draft in drafts {
    draft == Draft { ..(old drafts)[at], origin: Origin { ..(old drafts)[at].origin, thread } }
  }

  for edit draft in drafts { draft.origin.thread = thread }
}

// Whether a draft is the original, with lines added only for the fields that it lacked.
pub spec fn completes(draft: Draft, original: Draft) -> Bool {
  draft.origin == original.origin
    and draft.status == original.status
    and draft.sent == original.sent
    and draft.is_quoted == original.is_quoted
    and (original.other_equinox is none or draft.other_equinox == original.other_equinox)
    and original.lines.is_prefix_of(draft.lines)
    and every at in original.lines.size..draft.lines.size {
      every own in original.lines { own.field != draft.lines[at].field }
    }
}

spec fn completes_each(drafts: [Draft], originals: [Draft]) -> Bool {
  drafts.size == originals.size and every at, draft in drafts { completes(draft, originals[at]) }
}

// Whether a mail has this line in a text that states no other equinox.
pub spec fn is_said_in_j2000(mails: [Mail], line: Line) -> Bool {
  any each in mails {
    any draft in each.drafts { draft.other_equinox is none and draft.lines.has(line) }
  }
}

// Whether a draft is marked with another equinox, or else has only coordinates that need no mark.
pub spec fn hides_no_equinox(draft: Draft, mails: [Mail]) -> Bool {
  draft.other_equinox is not none or every line in draft.lines {
    if line.field is :right_ascension | :declination { is_said_in_j2000(mails, line) }
  }
}

// Returns the drafts of all the mails, oldest first.
pub fn complete(mails: [Mail]) -> List<Draft> {
  // No draft is lost, and none has a value of its own replaced or contradicted.
  claim every each in mails {
    every draft in each.drafts {
      any completed in result { completes(completed, draft) }
    }
  }

  // Nor is there any other draft, such as a second one with another value.
  claim every completed in result {
    any each in mails {
      any draft in each.drafts { completes(completed, draft) }
    }
  }

  // However far a coordinate is passed along, it doesn't shed its equinox.
  claim every completed in result { hides_no_equinox(completed, mails) }

  var drafts = oldest_first(mails), threads = Map<ThreadNumber, List<Size>>()
  for at, draft in drafts { threads.get_or_insert(draft.origin.thread, []).push(at) }
  for _, thread in threads {
    for about_one in split_by_target(drafts, thread) { fill_gaps(edit drafts, about_one) }
  }

  drafts
}

// Quotations, and then mails with no date, count as the oldest, so that they override nothing.
fn oldest_first(mails: [Mail]) -> List<Draft> {
  claim every each in mails {
    every draft in each.drafts { result.has(draft) }
  }

  claim every draft in result {
    any each in mails { each.drafts.has(draft) }
  }

  ordered = mails.sorted_by(each => each.sent?.micros() else Int.min_value())
  spec all_mails = ordered
  var quoted = List<Draft>(), own = List<Draft>()
  for done, each in take ordered {
    invariant every earlier in all_mails[..done] {
      every draft in earlier.drafts { quoted.has(draft) or own.has(draft) }
    }

    for draft in take each.drafts {
      if draft.is_quoted { quoted.push(draft) } else { own.push(draft) }
    }
  }

  quoted + own
}

// Takes and returns indexes into `drafts`. A draft that names no target is about the thread's, if
// the thread has just one. Otherwise it's left out, and stays incomplete.
fn split_by_target(drafts: [Draft], thread: [Size]) -> List<List<Size>> {
  var by_name = Map<Text, List<Size>>()
  for index in thread {
    if drafts[index].name() is some(name) { by_name.get_or_insert(name_key(name), []).push(index) }
  }

  if by_name.size == 1 { [copy thread] } else { by_name.values() }
}

// A quotation of a reply gets the position and expiry that the reply got. As the oldest draft, it
// would otherwise mix the reply's lines with the first mail's, into a request that nobody sent.
fn fill_gaps(edit drafts: List<Draft>, order: [Size]) {
  claim completes_each(drafts, old drafts)
  claim every mails: [Mail] {
    if every draft in old drafts { hides_no_equinox(draft, mails) } {
      every draft in drafts { hides_no_equinox(draft, mails) }
    }
  }

  sources = said_again.find_sources(drafts, order)
  if not sources.is_empty() {
    share_details(edit drafts, order.filter(at => not sources.has(at)), position_and_expiry)
    for at, source in sources {
      lender = drafts[source]
      for field in position_and_expiry { borrow(edit drafts[at], lender, field) }
    }
  }

  share_details(edit drafts, order, Field.all)
}

// A missing field comes from the latest earlier draft that has it, or else from the next one.
fn share_details(edit drafts: List<Draft>, order: [Size], wanted: [Field]) {
  claim completes_each(drafts, old drafts)
  claim every mails: [Mail] {
    if every draft in old drafts { hides_no_equinox(draft, mails) } {
      every draft in drafts { hides_no_equinox(draft, mails) }
    }
  }

  for step in 1..order.size {
    earlier = drafts[order[step - 1]]
    for field in wanted { borrow(edit drafts[order[step]], earlier, field) }
  }

  for step in reverse 1..order.size {
    later = drafts[order[step]]
    edit draft = drafts[order[step - 1]]

    // Half of an old position and half of a new one would make a place that nobody asked for.
    has_moved = coordinates.any(field => draft.has(field) and disagree(draft, later, field))
    for field in wanted {
      if not (has_moved and coordinates.has(field)) { borrow(edit draft, later, field) }
    }
  }
}

const coordinates: List<Field> = [:right_ascension, :declination]

fn borrow(edit draft: Draft, lender: Draft, field: Field) {
  claim every original: Draft {
    if completes(old draft, original) { completes(draft, original) }
  }

  claim every mails: [Mail] {
    if hides_no_equinox(old draft, mails) and hides_no_equinox(lender, mails) {
      hides_no_equinox(draft, mails)
    }
  }

  if draft.has(field) { return }
  draft.lines.append(lines_to_lend(lender, field))

  // A coordinate brings its equinox with it.
  if coordinates.has(field) and draft.has(field) and draft.other_equinox is none {
    draft.other_equinox = lender.other_equinox
  }
}

fn disagree(a: Draft, b: Draft, field: Field) -> Bool {
  lines_to_lend(a, field).map(line => line.value) != lines_to_lend(b, field).map(line => line.value)
}

// No real name, coordinate or time comes near this.
const max_lent_bytes = 200

// Every draft of a thread may get them, so these are only the lines that decide the request: the
// most urgent priority, or else the first value and one that contradicts it.
fn lines_to_lend(lender: Draft, field: Field) -> List<Line> {
  claim result.size <= 2
  claim every line in result { line.field == field and line.value.size <= max_lent_bytes }
  claim every line in result { lender.lines.has(line) }

  lines = lender.lines_for(field)
  first = (if field is :priority { lines.min_by(line => rank(line.value)) } else { lines.first() })
    else return []
  var lent: List<Line> = [first]
  if field is not :priority
      and lines.first_where(line => line.value != first.value) is some(other) {
    lent.push(other)
  }

  if lent.all(line => line.value.size <= max_lent_bytes) { lent } else { [] }
}

// Completes each draft with what the rest of its thread says about the same target. So a reply can
// give just a priority or a better position, and an alert can get its expiry from a reply.
import graph
import ./fields { Draft, Field, name_key }
import ./mail { Mail }

// Drops each quotation that only repeats what its thread says first hand. What's left stands in for
// mail that isn't in the mailbox.
pub fn drop_echoes(edit mails: List<Mail>) {
  thread_of = find_threads(mails)
  var said = Set<(Size, Field, Text)>()
  for index, each in mails {
    for draft in each.drafts {
      for line in draft.lines { said.add((thread_of[index], line.field, line.value)) }
    }
  }

  for index, edit each in mails {
    each.quoted.retain(draft => {
      draft.lines.any(line => not said.has((thread_of[index], line.field, line.value)))
    })
  }
}

// Returns the drafts of all the mails, oldest first. Quotations, and then mails with no date, count
// as the oldest, so that they override nothing.
pub fn complete(mails: [Mail]) -> List<Draft> {
  ordered = mails.sorted_by(each => each.sent?.micros() else Int.min_value())
  thread_of = find_threads(ordered)

  var drafts = List<Draft>(), threads = Map<Size, List<Size>>()
  for is_quoted in [true, false] {
    for index, each in ordered {
      for draft in if is_quoted { each.quoted } else { each.drafts } {
        threads.get_or_insert(thread_of[index], []).push(drafts.size)
        drafts.push(draft)
      }
    }
  }

  for _, thread in threads {
    for about_one in split_by_target(drafts, thread) { share_details(edit drafts, about_one) }
  }

  drafts
}

// Numbers each mail's thread. Mails that mention the same id are in one, even if the mail that had
// that id isn't in the mailbox.
fn find_threads(mails: [Mail]) -> List<Size> {
  var threads = graph.UnionFind(), first_mention = Map<Text, Size>()
  for index, each in mails {
    for id in each.ids {
      _ = threads.union(first_mention.get_or_insert(id, index), index)
    }
  }

  threads.labels(mails.size)
}

// Takes and returns indexes into `drafts`. A draft that names no target is about the thread's, if
// the thread has just one. Otherwise it's left out, and stays incomplete.
fn split_by_target(drafts: [Draft], thread: [Size]) -> List<List<Size>> {
  var by_name = Map<Text, List<Size>>()
  for index in thread {
    if drafts[index].name() is some(name) { by_name.get_or_insert(name_key(name), []).push(index) }
  }

  if by_name.size == 1 { [copy thread] } else { by_name.values() }
}

// A missing field comes from the latest earlier draft that has it, or else from the next one.
fn share_details(edit drafts: List<Draft>, order: [Size]) {
  for step in 1..order.size {
    earlier = drafts[order[step - 1]]
    for field in Field.all { borrow(edit drafts[order[step]], earlier, field) }
  }

  for step in reverse 1..order.size {
    later = drafts[order[step]]
    edit draft = drafts[order[step - 1]]

    // Half of an old position and half of a new one would make a place that nobody asked for.
    has_moved =
      coordinates.any(field => draft.has(field) and draft.values(field) != later.values(field))
    for field in Field.all {
      if not (has_moved and coordinates.has(field)) { borrow(edit draft, later, field) }
    }
  }
}

const coordinates: List<Field> = [:right_ascension, :declination]

fn borrow(edit draft: Draft, lender: Draft, field: Field) {
  if not draft.has(field) { draft.lines.append(lender.lines_for(field)) }
}

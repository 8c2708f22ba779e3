// Finds the drafts that say again what another mail has said first hand. The program has three
// words for such text:
// - A repeat is a quotation that says nothing new to its thread. It's dropped here.
// - A copy is any other quotation that turns out to be a first-hand request again. `copies.fold`
//   files it under that request, once its gaps are filled. This module gets it ready for that.
// - A duplicate is first-hand text, as when two lists carry one alert. It's a request like any
//   other, so it's merged, or `revisions` sets it aside for being late. Only an attached duplicate
//   of a revision counts as a quotation from here on.
import ./fields {
  Draft, Equinox, Field, Origin, Status, ThreadNumber, name_key, position_and_expiry,
}
import ./mail { Mail }

spec fn first_hand(mail: Mail) -> [Draft] { mail.drafts.filter(draft => not draft.is_quoted) }

// Drops the repeats, and marks the attached duplicates of revisions as quoted. The mails have their
// threads. The quotations that are left are copies, or stand in for mail that isn't in the mailbox.
pub fn sort_out(edit mails: List<Mail>) {
  // Nothing but quotations is dropped.
  claim mails.size == (old mails).size
  claim every at, each in mails { each == Mail { ..(old mails)[at], drafts: each.drafts } }
  claim every at, each in mails {
    every draft in first_hand((old mails)[at]) {
      each.drafts.has(draft)
        or (each.role is :attached and each.drafts.has(Draft { ..draft, is_quoted: true }))
    }
  }

  said = Said(mails)
  duplicates = find_duplicate_revisions(mails)
  for at, edit each in mails {
    drop_repeats(edit each, said)

    // Its text wasn't a quotation when the repeats were dropped, so its mail stays listed.
    if each.role is :attached and duplicates.has(at) { each.mark_quoted() }
  }
}

fn drop_repeats(edit mail: Mail, said: Said) {
  claim mail == Mail { ..old mail, drafts: mail.drafts }
  claim first_hand(mail) == first_hand(old mail)

  spec before = mail.drafts
  mail.drafts.retain(draft => not draft.is_quoted or not said.has_all_of(draft))
  proof filter_twice(
    before,
    draft => not draft.is_quoted or not said.has_all_of(draft),
    draft => not draft.is_quoted,
  )
}

proof fn filter_twice(drafts: [Draft], wide: fn(Draft) -> Bool, narrow: fn(Draft) -> Bool) {
  require every draft in drafts {
    if narrow(draft) { wide(draft) }
  }

  claim drafts.filter(wide).filter(narrow) == drafts.filter(narrow)

  if drafts.size > 0 { filter_twice(drafts[..drafts.size - 1], wide, narrow) }
}

// What each thread says first hand.
data Said {
  names: Names,
  lines: Set<(ThreadNumber, Field, Text)> = Set(),
  equinoxes: Set<(ThreadNumber, Text)> = Set(),
  statuses: Set<(ThreadNumber, Text?, Status)> = Set(),  // each with its subject, and with none
}

fn Said.new(mails: [Mail]) -> Said {
  var said = Said { names: names_by_thread(mails) }
  for each in mails {
    for draft in each.drafts {
      if draft.is_quoted { continue }
      for line in draft.lines {
        said.lines.add((draft.origin.thread, line.field, line.value))
      }

      if draft.status is some(status) {
        said.statuses.add((draft.origin.thread, none, status))
        said.statuses.add((draft.origin.thread, subject_of(draft, said.names), status))
      }
    }

    if own_equinox(each) is some(written) { said.equinoxes.add((each.thread, written.value)) }
  }

  said
}

// A mail's own drafts have one writer, so the first request has the equinox of them all.
fn own_equinox(mail: Mail) -> Equinox? {
  mail.drafts.first_where(draft => not draft.is_quoted and not draft.is_withdrawal())?.other_equinox
}

fn Said.has_all_of(self, draft: Draft) -> Bool {
  thread = draft.origin.thread
  if draft.lines.any(line => not @lines.has((thread, line.field, line.value))) { return false }
  if draft.other_equinox is some(written) and not @equinoxes.has((thread, written.value)) {
    return false
  }

  status = draft.status else return true
  @statuses.has((thread, subject_of(draft, @names), status))
}

// The keys of the names that are given in each thread that has a Status line.
type Names = Map<ThreadNumber, Set<Text>>

fn names_by_thread(mails: [Mail]) -> Names {
  var names = Map<ThreadNumber, Set<Text>>()
  for each in mails {
    if each.drafts.any(draft => draft.status is not none) { names[each.thread] = Set() }
  }

  for each in mails {
    edit keys = names.get(each.thread) else continue
    for draft in each.drafts {
      if draft.name() is some(name) { keys.add(name_key(name)) }
    }
  }

  names
}

// Whose status a draft gives. It's none if the draft has no name, and its thread hasn't just one.
fn subject_of(draft: Draft, names: Names) -> Text? {
  if draft.name() is some(name) { return name_key(name) }
  keys = names.get(draft.origin.thread) else panic("the draft has a Status line")
  if keys.size == 1 { keys.keys()[0] } else { none }
}

// Returns the indexes of the mails with a revision that another mail has already, with the same ids
// and drafts. Attached mail is looked at last, since as a newer request it would replace the other.
fn find_duplicate_revisions(mails: [Mail]) -> Set<Size> {
  var seen = Set<(List<Text>, List<Draft>)>(), duplicates = Set<Size>()
  for is_attached in [false, true] {
    for at, each in mails {
      if is_attached != (each.role is :attached) { continue }
      if not each.drafts.any(draft => not draft.is_quoted and draft.says_revised()) { continue }

      unnumbered = each.drafts.filter_map(draft => {
        if draft.is_quoted {
          none
        } else {
          Draft { ..draft, origin: Origin { ..draft.origin, mail: 0 } }
        }
      })

      if not seen.add((copy each.ids, unnumbered)) { duplicates.add(at) }
    }
  }

  duplicates
}

// Maps each quotation to the oldest first-hand draft that has the same wording, if there is one.
// Takes and returns indexes into `drafts`, and `order` has those of one target in one thread.
pub fn find_sources(drafts: [Draft], order: [Size]) -> Map<Size, Size> {
  quotations = order.filter(at => drafts[at].is_quoted)
  if quotations.is_empty() { return Map() }

  var oldest = Map<Wording, Size>()
  for at in order {
    if not drafts[at].is_quoted { _ = oldest.get_or_insert(wording(drafts[at]), at) }
  }

  Map.of_pairs(quotations.filter_map(at => (at, try oldest.get(wording(drafts[at])))))
}

// What a draft itself says of its target's position, expiry and status.
data Wording { values: List<List<Text>>, status: Status? }

fn wording(draft: Draft) -> Wording {
  Wording { values: position_and_expiry.map(field => draft.values(field)), status: draft.status }
}

// Sorts everything in the mailbox into what's accepted and what isn't.
import ./copies { is_among, originals }
import ./fields { Draft, Line, MailNumber }
import ./mail { Mail }
import ./merge { Target, Tolerance }
import ./night { Night, View }
import ./notice { Notice }
import ./numerals
import ./position { Position }
import ./request { Flaw }
import ./revisions { SetAside }
import ./threads
import ./verdict { Obstacle, Span }

pub data Accepted { target: Target, best: View, usable: List<Span> }
pub data Unobservable { target: Target, obstacle: Obstacle }
pub data Flawed { draft: Draft, flaw: Flaw }

pub data Plan {
  accepted: List<Accepted> = [],  // in order of their best times
  unobservable: List<Unobservable> = [],
  flawed: List<Flawed> = [],
  set_aside: List<SetAside> = [],
}

spec fn Plan.targets(self) -> [Target] {
  @accepted.map(each => each.target) + @unobservable.map(each => each.target)
}

spec fn Plan.lists(self, mail: MailNumber) -> Bool {
  (any each in @flawed { each.draft.origin.mail == mail })
    or (any each in @set_aside {
      any lost in each.notices { is_among(mail, lost.original.origin(), lost.copies) }
    })
    or any target in @targets() {
      any part in target.parts { is_among(mail, part.original.origin, part.copies) }
    }
}

spec fn as_notice(draft: Draft) -> Notice? {
  if Notice.read(draft) returns notice { notice } else { none }
}

spec fn as_flawed(draft: Draft) -> Flawed? {
  if Notice.read(draft) fails flaw { Flawed { draft, flaw } } else { none }
}

spec fn is_in_j2000(place: Position, mails: [Mail]) -> Bool {
  (any line: Line {
    threads.is_said_in_j2000(mails, line)
      and line.field is :right_ascension
      and numerals.right_ascension(line.value) == place.right_ascension
  })
    and any line: Line {
      threads.is_said_in_j2000(mails, line)
        and line.field is :declination
        and numerals.declination(line.value) == place.declination
    }
}

pub fn make(mails: [Mail], night: Night, tolerance: Tolerance) -> Plan {
  // Whichever mail asked for a target, its best time is in the window and before that mail's
  // expiry.
  claim every each in result.accepted {
    night.window.start <= each.best.at <= night.window.end
      and every part in each.target.parts { each.best.at < part.original.expiry }
  }

  // Each target is judged at the position that's printed, and by its merged expiry.
  claim every each in result.accepted {
    verdict.decide(night, each.target.newest().position, each.target.expiry)
      == :accepted(each.best, each.usable)
  }

  claim every each in result.unobservable {
    verdict.decide(night, each.target.newest().position, each.target.expiry)
      == :refused(each.obstacle)
  }

  // The targets are just those that merging the kept requests gives at this tolerance, each listed
  // once. Every other draft is a copy, is set aside, or is listed with its flaw.
  spec drafts = threads.complete(mails)
  spec standing = copies.fold(drafts.filter_map(as_notice))
  spec sorted = revisions.apply(standing)
  claim is_permutation(result.targets(), merge.merge(sorted.kept, tolerance))
  claim result.set_aside == sorted.set_aside
  claim result.flawed == drafts.filter_map(as_flawed)

  // A target isn't accepted, or even judged, while its name is withdrawn.
  claim every target in result.targets() {
    not revisions.is_withdrawn(originals(standing), target.key)
  }

  claim every later in 1..result.accepted.size {
    result.accepted[later - 1].best.at <= result.accepted[later].best.at
  }

  // Whatever else its thread says, a request that's out of range ends up in the refused list.
  claim every each in mails {
    every draft in each.drafts {
      if request.is_out_of_range(draft) and not draft.is_withdrawal() {
        any flawed in result.flawed { threads.completes(flawed.draft, draft) }
      }
    }
  }

  // Each of a listed target's coordinates was written in a text that states no other equinox.
  claim every target in result.targets() {
    every part in target.parts { is_in_j2000(part.original.position, mails) }
  }

  // No mail that says anything about a target goes missing.
  claim every each in mails {
    every draft in each.drafts { result.lists(draft.origin.mail) }
  }

  (found, flawed) = read_drafts(threads.complete(mails))
  notices = copies.fold(found)
  outcome = revisions.apply(notices)
  requests = outcome.kept
  var plan = Plan { flawed, set_aside: outcome.set_aside }

  spec merged = merge.merge(requests, tolerance)

  // A request keeps its position when its copies are filed under it.
  prove every notice in found {
    if notice.request() is some(wanted) { is_in_j2000(wanted.position, mails) }
  }

  // What's true of each kept request is true of the target that it's merged into.
  prove every target in merged {
    every part in target.parts { is_in_j2000(part.original.position, mails) }
  }

  // No kept request's name is withdrawn.
  prove every wanted in requests {
    not revisions.is_withdrawn(originals(notices), fields.name_key(wanted.original.name))
  }

  // Nor is a target's, since it has the name of its first part.
  prove every target in merged {
    requests.has(target.parts[0]) and not revisions.is_withdrawn(originals(notices), target.key)
  }

  for done, target in merge.merge(requests, tolerance) {
    invariant is_permutation(plan.targets(), merged[..done])

    match verdict.decide(night, target.newest().position, target.expiry) {
      :accepted(best, usable) => plan.accepted.push(Accepted { target, best, usable })
      :refused(obstacle) => plan.unobservable.push(Unobservable { target, obstacle })
    }
  }

  spec unsorted = plan
  plan.accepted.sort_by(each => each.best.at)

  // Sorting loses no target.
  proof permutation_map(plan.accepted, unsorted.accepted, each => each.target)
  prove is_permutation(plan.targets(), unsorted.targets())
  prove is_permutation(plan.targets(), merged)

  // So each merged target is listed. Merging lost no request, so each kept request is too.
  prove every target in merged { plan.targets().has(target) }
  prove every wanted in requests {
    every number: MailNumber {
      if is_among(number, wanted.original.origin, wanted.copies) { plan.lists(number) }
    }
  }

  prove every notice in notices {
    every number: MailNumber {
      if is_among(number, notice.original.origin(), notice.copies) { plan.lists(number) }
    }
  }

  // A copy is listed with its original, so no draft's mail is left out.
  prove every notice in found { plan.lists(notice.origin().mail) }
  prove every target in plan.targets() { merged.has(target) }
  plan
}

fn read_drafts(drafts: [Draft]) -> (List<Notice>, List<Flawed>) {
  claim result.0 == drafts.filter_map(as_notice)
  claim result.1 == drafts.filter_map(as_flawed)
  claim every draft in drafts { is_read(draft, result.0, result.1) }
  claim every notice in result.0 {
    if notice.request() is some(wanted) {
      any draft in drafts { gives(draft, wanted.position) }
    }
  }

  var notices = List<Notice>(), flawed = List<Flawed>()
  for draft in drafts {
    invariant every notice in notices {
      if notice.request() is some(wanted) {
        any source in drafts { gives(source, wanted.position) }
      }
    }

    notices.push(Notice.read(draft) catch flaw {
      flawed.push(Flawed { draft, flaw })
      continue
    })
  }

  (notices, flawed)
}

// Whether a draft has lines that spell this place, and no other equinox.
spec fn gives(draft: Draft, place: Position) -> Bool {
  draft.other_equinox is none
    and (any line in draft.lines {
      line.field is :right_ascension
        and numerals.right_ascension(line.value) == place.right_ascension
    })
    and any line in draft.lines {
      line.field is :declination and numerals.declination(line.value) == place.declination
    }
}

// A draft has become a notice or is flawed, and a request that's out of range is flawed.
spec fn is_read(draft: Draft, notices: [Notice], flawed: [Flawed]) -> Bool {
  (any each in flawed { each.draft == draft })
    or ((draft.is_withdrawal() or not request.is_out_of_range(draft))
      and any notice in notices { notice.origin().mail == draft.origin.mail })
}

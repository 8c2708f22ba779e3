// Sets aside the requests that other mail withdraws or revises, so that they're never merged or
// judged.
import ./copies { Filed, originals }
import ./fields { MailNumber, Origin }
import ./notice { Notice, Terms }
import ./request { Request }

// One name's withdrawals and the requests that it has lost, and the notice that decided so.
pub data SetAside { decider: Notice, notices: List<Filed<Notice>> }

pub fn SetAside.origins(self) -> List<Origin> {
  @notices.flat_map(each => [each.original.origin()] + each.copies)
}

pub fn SetAside.mails(self) -> List<MailNumber> { @origins().map(origin => origin.mail) }

// The requests are oldest first, and the entries are in the order of their deciders.
pub data Outcome { kept: List<Filed<Request>>, set_aside: List<SetAside> }

// These functions take the notices oldest first, and indexes into them.
spec fn is_request_for(notice: Notice, key: Text) -> Bool {
  notice.request() is not none and notice.key == key
}

spec fn is_renewal(notices: [Notice], at: Int) -> Bool {
  0 <= at < notices.size
    and notices[at].request() is some(wanted)
    and wanted.sent is some(sent)
    and sent < wanted.expiry
    and (any before in 0..at { is_request_for(notices[before], notices[at].key) })
    and every before in 0..at {
      if notices[before].request() is some(older) and notices[before].key == notices[at].key {
        older.expiry <= sent
      }
    }
}

spec fn is_withdrawal_or_revision(notices: [Notice], at: Int) -> Bool {
  0 <= at < notices.size and match notices[at].request() {
    none => true
    some(wanted) => wanted.says_revised or is_renewal(notices, at)
  }
}

spec fn decides(notices: [Notice], at: Int) -> Bool {
  is_withdrawal_or_revision(notices, at) and every later in at + 1..notices.size {
    if notices[later].key == notices[at].key { not is_withdrawal_or_revision(notices, later) }
  }
}

spec fn has_same_terms(a: Notice, b: Notice) -> Bool {
  a.request() is some(one)
    and b.request() is some(other)
    and a.key == b.key
    and one.position == other.position
    and one.expiry == other.expiry
}

// Whether a notice has the terms of a request that the decider replaced, and not the decider's.
spec fn is_late_duplicate(notices: [Notice], decider: Int, at: Int) -> Bool {
  0 <= at < notices.size
    and 0 <= decider < notices.size
    and not has_same_terms(notices[at], notices[decider])
    and any older in 0..decider { has_same_terms(notices[at], notices[older]) }
}

spec fn sets_aside(notices: [Notice], decider: Int, at: Int) -> Bool {
  0 <= at < notices.size
    and decides(notices, decider)
    and notices[decider].key == notices[at].key
    and (notices[decider].is_withdrawal()
      or at < decider
      or is_late_duplicate(notices, decider, at))
}

// The requests among the first `count` notices that nothing sets aside, with their copies.
spec fn spared(filed: [Filed<Notice>], count: Int) -> [Filed<Request>] {
  if count <= 0 or count > filed.size { return [] }
  before = spared(filed, count - 1)
  wanted = as_request(filed[count - 1]) else return before
  is_lost = any decider in 0..filed.size { sets_aside(originals(filed), decider, count - 1) }
  if is_lost { before } else { before + [wanted] }
}

pub spec fn as_request(filed: Filed<Notice>) -> Filed<Request>? {
  Filed { original: try filed.original.request(), copies: filed.copies }
}

// Those among the first `count` notices that `decider` sets aside.
spec fn losses(filed: [Filed<Notice>], decider: Int, count: Int) -> [Filed<Notice>] {
  if count <= 0 or count > filed.size { return [] }
  before = losses(filed, decider, count - 1)
  if sets_aside(originals(filed), decider, count - 1) {
    before + [filed[count - 1]]
  } else {
    before
  }
}

// Whether these are the entries of the deciders among the first `count` notices, in order.
spec fn are_entries(entries: [SetAside], filed: [Filed<Notice>], count: Int) -> Bool {
  if count <= 0 or count > filed.size { return entries.size == 0 }
  lost = losses(filed, count - 1, filed.size)
  if lost.size == 0 { return are_entries(entries, filed, count - 1) }
  entries.last() is some(last)
    and last.decider == filed[count - 1].original
    and last.notices == lost
    and are_entries(entries[..entries.size - 1], filed, count - 1)
}

// Whether a name's newest withdrawal or revision is a withdrawal.
pub spec fn is_withdrawn(notices: [Notice], key: Text) -> Bool {
  any at in 0..notices.size {
    notices[at].is_withdrawal() and notices[at].key == key and decides(notices, at)
  }
}

// Takes the notices oldest first. A notice's copies decide nothing, and go where it goes.
pub fn apply(filed: [Filed<Notice>]) -> Outcome {
  claim result.kept == spared(filed, filed.size)
  claim are_entries(result.set_aside, filed, filed.size)

  // No time goes to a withdrawn target, or to a request that nobody made.
  claim every wanted in result.kept {
    any source in filed {
      as_request(source) == wanted and not is_withdrawn(originals(filed), source.original.key)
    }
  }

  // Nothing is lost to another name's mail, or without a word.
  claim every aside in result.set_aside {
    every each in aside.notices { each.original.key == aside.decider.key }
  }

  claim every each in filed {
    (as_request(each) is some(wanted) and result.kept.has(wanted))
      or any aside in result.set_aside { aside.notices.has(each) }
  }

  fates = find_fates(filed.map(each => each.original))
  var kept = List<Filed<Request>>(), lost_to = List.filled(filed.size, List<Filed<Notice>>())
  for at, next in filed {
    invariant every decider, lost in lost_to { lost == losses(filed, decider, at) }

    invariant every decider, lost in lost_to {
      every each in lost { each.original.key == filed[decider].original.key }
    }

    invariant every done in 0..at {
      match fates[done] {
        some(decider) => lost_to[decider].has(filed[done])
        none => as_request(filed[done]) is some(wanted) and kept.has(wanted)
      }
    }

    if fates[at] is some(decider) {
      lost_to[decider].push(next)
    } else if next.original.request() is some(wanted) {
      kept.push(Filed { original: wanted, copies: next.copies })
    }
  }

  spec all_lost = lost_to
  var set_aside = List<SetAside>()
  for at, lost in take lost_to {
    invariant are_entries(set_aside, filed, at)

    invariant every done in 0..at {
      all_lost[done].size == 0 or any aside in set_aside { aside.notices == all_lost[done] }
    }

    if not lost.is_empty() {
      set_aside.push(SetAside { decider: filed[at].original, notices: lost })
    }
  }

  Outcome { kept, set_aside }
}

// For each notice that's set aside, returns the index of the one that decides so.
fn find_fates(notices: [Notice]) -> List<Size?> {
  claim result.size == notices.size
  claim every at, fate in result {
    if fate is some(decider) { sets_aside(notices, decider, at) }
  }

  claim every at, fate in result {
    every decider in 0..notices.size {
      if sets_aside(notices, decider, at) { fate == decider }
    }
  }

  // Every withdrawal is listed.
  claim every at, fate in result { notices[at].request() is not none or fate is not none }

  deciders = find_deciders(notices)
  var fates = List<Size?>(), replaced = Set<Terms?>()
  for at, notice in notices {
    invariant fates.size == at
    invariant every done, fate in fates {
      every decider in 0..notices.size {
        if sets_aside(notices, decider, done) { fate == decider }
      }
    }

    // The set has the terms of just the notices so far that are older than their deciders.
    invariant every done in 0..at {
      if deciders.get(notices[done].key) is some(decider) and done < decider {
        replaced.has(notices[done].terms())
      }
    }

    invariant every terms in replaced {
      any done in 0..at {
        terms == notices[done].terms()
          and deciders.get(notices[done].key) is some(decider)
          and done < decider
      }
    }

    decider = deciders.get(notice.key) else {
      fates.push(none)
      continue
    }

    terms = notice.terms()
    if at < decider { replaced.add(terms) }
    prove if at >= decider
        and (any older in 0..decider { has_same_terms(notice, notices[older]) }) {
      replaced.has(terms)
    }

    is_late = replaced.has(terms) and terms != notices[decider].terms()
    is_lost = notices[decider].is_withdrawal() or at < decider or is_late
    prove every other in 0..notices.size {
      if sets_aside(notices, other, at) { other == decider }
    }

    prove is_lost == sets_aside(notices, decider, at)
    fates.push(if is_lost { decider } else { none })
  }

  fates
}

// Returns the index of each name's newest withdrawal or revision.
fn find_deciders(notices: [Notice]) -> Map<Text, Size> {
  claim every key, at in result { decides(notices, at) and notices[at].key == key }
  claim every at in 0..notices.size {
    if is_withdrawal_or_revision(notices, at) {
      result.get(notices[at].key) is some(decider) and at <= decider
    }
  }

  var deciders = Map<Text, Size>(), last_expiry = Map<Text, Moment>()
  for at, notice in notices {
    invariant every key, decider in deciders {
      decider < at and is_withdrawal_or_revision(notices, decider) and notices[decider].key == key
    }

    invariant every done in 0..at {
      if is_withdrawal_or_revision(notices, done) {
        deciders.get(notices[done].key) is some(decider) and done <= decider
      }
    }

    // The map has the latest expiry of each name so far.
    invariant every done in 0..at {
      if notices[done].request() is some(older) {
        last_expiry.get(notices[done].key) is some(last) and older.expiry <= last
      }
    }

    invariant every key, last in last_expiry {
      any done in 0..at {
        notices[done].request() is some(older) and notices[done].key == key and older.expiry == last
      }
    }

    if notice.request() is some(wanted) {
      last = last_expiry.get(notice.key)
      if wanted.says_revised or renews(wanted, last) { deciders[notice.key] = at }
      last_expiry[notice.key] = max(last else wanted.expiry, wanted.expiry)
    } else {
      deciders[notice.key] = at
    }
  }

  deciders
}

// `last_expiry` is the latest among the name's older requests, if it has any.
fn renews(wanted: Request, last_expiry: Moment?) -> Bool {
  last_expiry is some(last) and wanted.sent is some(sent) and last <= sent < wanted.expiry
}

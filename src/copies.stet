// Files each quoted or forwarded copy of a request under that request. From then on it's only a
// mail to list, so it can't decide anything. said_again.stet tells a copy from a repeat or a
// duplicate.
import ./fields { MailNumber, Origin }
import ./notice { Notice, Terms }

// A notice or a request, and where it's quoted or forwarded.
pub data Filed<T> { original: T, copies: List<Origin> = [] }

pub spec fn originals(filed: [Filed<Notice>]) -> [Notice] { filed.map(each => each.original) }

// Whether a mail is an original's or one of its copies'.
pub spec fn is_among(mail: MailNumber, own: Origin, copies: [Origin]) -> Bool {
  own.mail == mail or any origin in copies { origin.mail == mail }
}

// Whether a quotation says again what a first-hand request says.
spec fn matches(quoted: Notice, own: Notice) -> Bool {
  quoted.is_quoted
    and not own.is_quoted
    and quoted.request() is some(again)
    and own.request() is some(wanted)
    and quoted.key == own.key
    and again.position == wanted.position
    and again.expiry == wanted.expiry
    and (wanted.says_revised or not again.says_revised)
}

// These functions take the notices oldest first, and indexes into them.
spec fn is_copy(notices: [Notice], at: Int) -> Bool {
  0 <= at < notices.size and any own in 0..notices.size { matches(notices[at], notices[own]) }
}

spec fn is_copy_of(notices: [Notice], at: Int, original: Int) -> Bool {
  0 <= at < notices.size
    and 0 <= original < notices.size
    and matches(notices[at], notices[original])
    and every older in 0..original { not matches(notices[at], notices[older]) }
}

// The copies of `original` among the first `count` notices.
spec fn copies_of(notices: [Notice], original: Int, count: Int) -> [Origin] {
  if count <= 0 or count > notices.size { return [] }
  before = copies_of(notices, original, count - 1)
  if not is_copy_of(notices, count - 1, original) { return before }
  before + [notices[count - 1].origin()]
}

// Whether these are those among the first `count` notices that aren't copies, with their copies.
spec fn are_folded(folded: [Filed<Notice>], notices: [Notice], count: Int) -> Bool {
  if count <= 0 or count > notices.size { return folded.size == 0 }
  if is_copy(notices, count - 1) { return are_folded(folded, notices, count - 1) }
  folded.last() is some(last)
    and last.original == notices[count - 1]
    and last.copies == copies_of(notices, count - 1, notices.size)
    and are_folded(folded[..folded.size - 1], notices, count - 1)
}

// Takes the notices oldest first, and returns those that aren't copies.
pub fn fold(notices: [Notice]) -> List<Filed<Notice>> {
  claim are_folded(result, notices, notices.size)

  // Nothing is made up. No mail goes missing, and no withdrawal or mail's own request is a copy.
  claim every each in result { notices.has(each.original) }
  claim every source in notices {
    any each in result {
      is_among(source.origin().mail, each.original.origin(), each.copies)
    }
  }

  claim every source in notices {
    if source.is_withdrawal() or not source.is_quoted {
      any each in result { each.original == source }
    }
  }

  original_of = find_originals(notices)
  var copies = List.filled(notices.size, List<Origin>())
  for at, notice in notices {
    invariant every original, found in copies { found == copies_of(notices, original, at) }
    invariant every done in 0..at {
      if original_of[done] is some(original) { copies[original].has(notices[done].origin()) }
    }

    if original_of[at] is some(original) { copies[original].push(notice.origin()) }
  }

  var folded = List<Filed<Notice>>()
  for at, notice in notices {
    invariant are_folded(folded, notices, at)

    invariant every done in 0..at {
      if original_of[done] is none {
        any each in folded {
          each.original == notices[done] and each.copies == copies[done]
        }
      }
    }

    if original_of[at] is none { folded.push(Filed { original: notice, copies: copies[at] }) }
  }

  folded
}

// For each notice that's a copy, returns the index of the oldest request that it matches.
fn find_originals(notices: [Notice]) -> List<Size?> {
  claim result.size == notices.size
  claim every at, found in result {
    if found is some(original) {
      is_copy_of(notices, at, original)
    } else {
      not is_copy(notices, at)
    }
  }

  var oldest = Map<Likeness, Size>()
  for at, notice in notices {
    invariant every likeness, own in oldest {
      own < at
        and has_likeness(notices[own], likeness)
        and every older in 0..own { not has_likeness(notices[older], likeness) }
    }

    invariant every done in 0..at {
      every likeness: Likeness {
        if has_likeness(notices[done], likeness) { oldest.has(likeness) }
      }
    }

    if not notice.is_quoted and likeness_of(notice) is some(likeness) {
      _ = oldest.get_or_insert(likeness, at)
      _ = oldest.get_or_insert(Likeness { ..likeness, says_revised: false }, at)
    }
  }

  notices.map(notice => if notice.is_quoted { oldest.get(try likeness_of(notice)) } else { none })
}

// What a copy is known by.
data Likeness { terms: Terms, says_revised: Bool }

fn likeness_of(notice: Notice) -> Likeness? {
  Likeness { terms: try notice.terms(), says_revised: try notice.request()?.says_revised }
}

// Whether a quoted text with this likeness would match a notice.
spec fn has_likeness(own: Notice, likeness: Likeness) -> Bool {
  not own.is_quoted
    and likeness_of(own) is some(its)
    and its.terms == likeness.terms
    and (its.says_revised or not likeness.says_revised)
}

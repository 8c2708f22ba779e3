// Files each quoted or forwarded copy of a request under that request. From then on it's only a
// mail to list, so it can't decide anything.
import ./request { Origin }
import ./revisions { Notice, Terms }

// Takes the notices oldest first, and returns those that aren't copies.
pub fn fold(notices: [Notice]) -> List<Notice> {
  originals = find_originals(notices)
  var copies = List.filled(notices.size, List<Origin>())
  for at, notice in notices {
    if originals[at] is some(original) { copies[original].push(notice.origin()) }
  }

  var folded = List<Notice>()
  for at, notice in notices {
    if originals[at] is none { folded.push(notice.with_copies(copies[at])) }
  }

  folded
}

// For each notice that's a copy, returns the index of the oldest request that it repeats.
fn find_originals(notices: [Notice]) -> List<Size?> {
  // A key's Bool is whether a copy says that it's revised.
  var oldest = Map<(Terms?, Bool), Size>()
  for at, notice in notices {
    if not notice.is_quoted and notice.request is some(wanted) {
      _ = oldest.get_or_insert((notice.terms(), false), at)
      _ = oldest.get_or_insert((notice.terms(), wanted.says_revised), at)
    }
  }

  notices.map(notice => {
    wanted = try notice.request
    if notice.is_quoted { oldest.get((notice.terms(), wanted.says_revised)) } else { none }
  })
}

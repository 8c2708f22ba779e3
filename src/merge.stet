// Merges the requests that are for one target.
import ./copies { Filed }
import ./fields { MailNumber, Origin, name_key }
import ./position { Position }
import ./request { Request, rank }
import ./sky

// In arcseconds.
pub type Tolerance = F64 where it >= 0.0, "can't be negative"

// It's rounded so that a float's error doesn't decide a pair that's exactly at the tolerance.
pub fn arcseconds_between(a: Position, b: Position) -> F64 {
  if a == b { return 0.0 }  // Most duplicates are exact, and this spares them the trigonometry.
  (sky.degrees_between(sky.direction(a), sky.direction(b)) * 3600.0).round_to(6)
}

// One or more requests, oldest first.
pub type Target {
  pub readonly parts: List<Filed<Request>>,
  pub readonly expiry: Moment,
  pub readonly key: Text,  // the name, without case or spacing
  tolerance: Tolerance,
}
  claim every part in @parts { name_key(part.original.name) == @key }

  // Every pair is close, so a chain of near neighbors can't join two that are far apart.
  claim every later in 0..@parts.size {
    every earlier in 0..later {
      arcseconds_between(@parts[earlier].original.position, @parts[later].original.position)
        <= @tolerance
    }
  }

  claim every part in @parts { @expiry <= part.original.expiry }
  claim any part in @parts { @expiry == part.original.expiry }

// The newest part has the name and the position to use, since follow-ups refine them.
pub fn Target.newest(self) -> Request {
  // The claims of the plan and the report rely on this one.
  claim @parts.last()?.original == result

  @parts[@parts.size - 1].original
}

pub fn Target.priority(self) -> Text? {
  @parts.filter_map(part => part.original.priority).min_by(word => rank(word))
}

pub fn Target.origins(self) -> List<Origin> {
  @parts.flat_map(part => [part.original.origin] + part.copies)
}

pub fn Target.mails(self) -> List<MailNumber> { @origins().map(origin => origin.mail) }

// Whether a request has another name than a target, or is too far from one of its parts.
spec fn is_apart(target: Target, wanted: Request) -> Bool {
  name_key(wanted.name) != target.key or any part in target.parts {
    not (arcseconds_between(part.original.position, wanted.position) <= target.tolerance)
  }
}

spec fn first_fit(targets: [Target]) -> Bool {
  every later in 0..targets.size {
    every earlier in 0..later {
      every part in targets[later].parts { is_apart(targets[earlier], part.original) }
    }
  }
}

spec fn is_subsequence(parts: [Filed<Request>], requests: [Filed<Request>]) -> Bool {
  last = parts.last() else return true
  latest = requests.last() else return false
  before = requests[..requests.size - 1]
  is_subsequence(parts, before)
    or (last == latest and is_subsequence(parts[..parts.size - 1], before))
}

// Takes the requests oldest first.
pub fn merge(requests: [Filed<Request>], tolerance: Tolerance) -> List<Target> {
  claim every target in result { identical(target.tolerance, tolerance) }
  claim every each in requests {
    any target in result { target.parts.has(each) }
  }

  claim every target in result {
    every part in target.parts { requests.has(part) }
  }

  claim result.sum(target => target.parts.size) == requests.size

  // Duplicates do get merged: a request joins the first target that it fits.
  claim first_fit(result)

  // The parts keep their order, so `newest` is the newest.
  claim every target in result { is_subsequence(target.parts, requests) }

  // The map lists the indexes of the targets that have each name.
  var targets = List<Target>(), named = Map<Text, List<Size>>()
  for done, next in requests {
    invariant first_fit(targets)
    invariant every target in targets { is_subsequence(target.parts, requests[..done]) }

    // The map has every target under its name, in order.
    invariant every index, target in targets {
      named.get(target.key) is some(list) and list.has(index)
    }

    invariant every _, list in named {
      every index in list { index < targets.size }
    }

    invariant every _, list in named {
      every i in 0..list.size {
        every j in 0..i { list[j] < list[i] }
      }
    }

    wanted = next.original
    key = name_key(wanted.name)
    edit namesakes = named.get_or_insert(key, [])
    if namesakes.first_where(index => targets[index].fits(key, wanted.position)) is some(index) {
      // These steps keep the proof of `first_fit` quick.
      prove every earlier in 0..index { is_apart(targets[earlier], wanted) }
      spec before = targets
      targets[index].add(next)

      // A target that grows is still apart from all that it was.
      prove every other: Request {
        if is_apart(before[index], other) { is_apart(targets[index], other) }
      }
    } else {
      prove every target in targets { is_apart(target, wanted) }  // So does this one.
      namesakes.push(targets.size)
      targets.push(Target { parts: [next], expiry: wanted.expiry, key, tolerance })
    }
  }

  targets
}

fn Target.fits(self, key: Str, position: Position) -> Bool {
  key == @key
    and @parts.all(part => arcseconds_between(part.original.position, position) <= @tolerance)
}

fn Target.add(edit self, take part: Filed<Request>) {
  proved require @fits(name_key(part.original.name), part.original.position)

  @expiry = min(@expiry, part.original.expiry)
  @parts.push(part)
}

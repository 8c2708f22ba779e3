// Merges the requests that are for one target.
import ./fields { MailNumber, name_key }
import ./position { Position }
import ./request { Request, rank }
import ./sky

// In arcseconds.
pub type Tolerance = F64 where it >= 0.0, "can't be negative"

// It's rounded so that a float's error doesn't decide a pair that's exactly at the tolerance.
pub fn arcseconds_between(a: Position, b: Position) -> F64 {
  if a == b { return 0.0 }  // Most duplicates are exact, and this spares them the trigonometry.
  (sky.degrees_between(sky.direction(a), sky.direction(b)) * 3600.0).round_to(6)
}

// One or more requests, oldest first.
pub type Target {
  pub readonly parts: List<Request>,
  pub readonly expiry: Moment,
  pub readonly key: Text,  // the name, without case or spacing
  tolerance: Tolerance,
}
  claim every part in @parts { name_key(part.name) == @key }

  // Every pair is close, so a chain of near neighbors can't join two that are far apart.
  claim every later in 0..@parts.size {
    every earlier in 0..later {
      arcseconds_between(@parts[earlier].position, @parts[later].position) <= @tolerance
    }
  }

  claim every part in @parts { @expiry <= part.expiry }
  claim any part in @parts { @expiry == part.expiry }

// The newest part has the name and the position to use, since follow-ups refine them.
pub fn Target.newest(self) -> Request { @parts[@parts.size - 1] }

pub fn Target.priority(self) -> Text? {
  @parts.filter_map(part => part.priority).min_by(word => rank(word))
}

pub fn Target.mails(self) -> List<MailNumber> { @parts.map(part => part.mail) }

// Takes the requests oldest first.
pub fn merge(requests: [Request], tolerance: Tolerance) -> List<Target> {
  claim every target in result { identical(target.tolerance, tolerance) }
  claim every wanted in requests {
    any target in result { target.parts.has(wanted) }
  }

  claim result.sum(target => target.parts.size) == requests.size

  // The map lists the indexes of the targets that have each name.
  var targets = List<Target>(), named = Map<Text, List<Size>>()
  for next in requests {
    key = name_key(next.name)
    edit namesakes = named.get_or_insert(key, [])
    if namesakes.first_where(index => targets[index].fits(key, next.position)) is some(index) {
      targets[index].add(next)
    } else {
      namesakes.push(targets.size)
      targets.push(Target { parts: [next], expiry: next.expiry, key, tolerance })
    }
  }

  targets
}

fn Target.fits(self, key: Str, position: Position) -> Bool {
  key == @key and @parts.all(part => arcseconds_between(part.position, position) <= @tolerance)
}

fn Target.add(edit self, take part: Request) {
  proved require @fits(name_key(part.name), part.position)

  @expiry = min(@expiry, part.expiry)
  @parts.push(part)
}

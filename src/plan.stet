// Sorts everything in the mailbox into what's accepted and what isn't.
import ./fields { Draft }
import ./mail { Mail }
import ./merge { Target, Tolerance }
import ./night { Night, View }
import ./request { Flaw, Request }
import ./threads
import ./verdict { Obstacle, Span }

pub data Accepted { target: Target, best: View, usable: List<Span> }
pub data Unobservable { target: Target, obstacle: Obstacle }
pub data Flawed { draft: Draft, flaw: Flaw }

pub data Plan {
  accepted: List<Accepted> = [],  // in order of their best times
  unobservable: List<Unobservable> = [],
  flawed: List<Flawed> = [],
}

pub fn make(mails: [Mail], night: Night, tolerance: Tolerance) -> Plan {
  // Whichever mail asked for a target, its best time is in the window and before that mail's
  // expiry.
  claim every each in result.accepted {
    night.window.start <= each.best.at <= night.window.end
      and every part in each.target.parts { each.best.at < part.expiry }
  }

  // Each target is judged at the position that's printed, and by its merged expiry.
  claim every each in result.accepted {
    verdict.decide(night, each.target.newest().position, each.target.expiry)
      == :accepted(each.best, each.usable)
  }

  claim every each in result.unobservable {
    verdict.decide(night, each.target.newest().position, each.target.expiry)
      == :refused(each.obstacle)
  }

  var plan = Plan {}, requests = List<Request>()
  for draft in threads.complete(mails) {
    requests.push(request.read(draft) catch flaw {
      plan.flawed.push(Flawed { draft, flaw })
      continue
    })
  }

  for target in merge.merge(requests, tolerance) {
    match verdict.decide(night, target.newest().position, target.expiry) {
      :accepted(best, usable) => plan.accepted.push(Accepted { target, best, usable })
      :refused(obstacle) => plan.unobservable.push(Unobservable { target, obstacle })
    }
  }

  plan.accepted.sort_by(each => each.best.at)
  plan
}

// Decides whether a target can be observed tonight, and when.
import ./night { Night, View }
import ./position { Position }
import ./sky

// From one minute to another, including both.
pub data Span { first: Moment, last: Moment }

pub type Verdict = accepted(best: View, usable: List<Span>) | refused(Obstacle)

pub type Obstacle =
  | expired                  // before the window opens
  | too_low(highest: View?)  // which is none if it never rises
  | too_late(first_high: View)
  | near_moon(clearest: View)

// The rule in the spec's words. Only the claims use it.
spec fn can_observe(view: View, expiry: Moment) -> Bool {
  view.at < expiry and is_below_airmass_two(view) and clearance(view) >= 0
}

spec fn is_below_airmass_two(view: View) -> Bool {
  view.airmass is some(millionths) and millionths < 2_000_000
}

// How much farther the moon is than it has to be. `Night.views` claims what's required.
spec fn clearance(view: View) -> Int { view.separation - view.required }

// What the report says for each obstacle, other than an expiry before the window.
spec fn explains(obstacle: Obstacle, views: [View], expiry: Moment) -> Bool {
  match obstacle {
    :expired => false
    :too_low(none) => every view in views { view.airmass is none }
    :too_low(some(highest)) => views.has(highest)
      and highest.airmass is some(least)
      and least >= 2_000_000
      and every view in views {
        if view.airmass is some(other) { least <= other }
      }
    :too_late(first_high) => views.has(first_high)
      and is_below_airmass_two(first_high)
      and expiry <= first_high.at
      and every view in views {
        if is_below_airmass_two(view) { first_high.at <= view.at }
      }
    :near_moon(clearest) => views.has(clearest)
      and clearest.at < expiry
      and is_below_airmass_two(clearest)
      and clearance(clearest) < 0
      and every view in views {
        if view.at < expiry and is_below_airmass_two(view) {
          clearance(view) <= clearance(clearest)
        }
      }
  }
}

pub fn decide(night: Night, position: Position, expiry: Moment) -> Verdict {
  spec views = night.views(position)
  claim (result is :accepted(_, _)) == any view in views { can_observe(view, expiry) }
  claim if result is :accepted(best, _) {
    views.has(best) and can_observe(best, expiry) and every view in views {
      if can_observe(view, expiry) { (best.airmass else 0) <= (view.airmass else 0) }
    }
  }

  // Nobody is sent to the telescope outside the window, after the expiry or at a bad minute.
  claim if result is :accepted(best, _) { night.window.start <= best.at <= night.window.end }
  claim if result is :accepted(_, usable) {
    every span in usable {
      night.window.start <= span.first <= span.last <= night.window.end and span.last < expiry
    }
  }

  claim if result is :accepted(_, usable) { only_usable(usable, views, expiry) }

  // At each time that's given, the moon is as far as the astronomer asked for that minute's phase.
  spec asked = night.distances
  claim if result is :accepted(best, usable) {
    every view in views {
      if view.at == best.at or any span in usable { span.first <= view.at <= span.last } {
        view.separation >= asked.at_new * (1000 - view.lit) + asked.at_full * view.lit
      }
    }
  }

  // No chance to observe is kept from the astronomer, and none is listed twice.
  claim if result is :accepted(_, usable) { all_usable(usable, views, expiry) and in_order(usable) }

  // The reason for a refusal is true, and is the first of the four that applies.
  claim (result is :refused(:expired)) == (expiry <= night.window.start)
  claim if result is :refused(reason) and reason is not :expired { explains(reason, views, expiry) }

  seen = night.views(position)
  if expiry <= night.window.start { return :refused(:expired) }
  best = seen.filter(view => is_usable(view, expiry)).min_by(height_order)
    else return :refused(obstacle(seen, expiry))

  :accepted(best, usable_spans(seen, expiry))
}

const airmass_limit = 2 * sky.zenith_airmass

fn is_high(view: View) -> Bool { view.airmass is some(airmass) and airmass < airmass_limit }
fn moon_margin(view: View) -> Int { view.separation - view.required }

fn is_usable(view: View, expiry: Moment) -> Bool {
  view.at < expiry and is_high(view) and moon_margin(view) >= 0
}

// Sorts the highest view first, and those below the horizon last.
fn height_order(view: View) -> Int { view.airmass else Int.max_value() }

// Says why none of the views is usable.
fn obstacle(views: [View], expiry: Moment) -> Obstacle {
  first_high = views.first_where(is_high)
    else return :too_low(views.filter(view => view.airmass is not none).min_by(height_order))

  clearest = views.filter(view => view.at < expiry and is_high(view)).max_by(moon_margin)
    else return :too_late(first_high)

  :near_moon(clearest)
}

spec fn only_usable(spans: [Span], views: [View], expiry: Moment) -> Bool {
  every span in spans {
    every view in views {
      if span.first <= view.at <= span.last { can_observe(view, expiry) }
    }
  }
}

spec fn all_usable(spans: [Span], views: [View], expiry: Moment) -> Bool {
  every view in views {
    if can_observe(view, expiry) {
      any span in spans { span.first <= view.at <= span.last }
    }
  }
}

// Spans that touched would be one, so there's a minute between each and the next.
spec fn in_order(spans: [Span]) -> Bool {
  every later in 1..spans.size { spans[later].first - spans[later - 1].last >= 2m }
}

// There can be several, as when a target dips and climbs again during a long night.
fn usable_spans(views: [View], expiry: Moment) -> List<Span> {
  proved require every i in 0..views.size {
    every j in 0..i { views[i].at - views[j].at >= 1m }
  }

  claim only_usable(result, views, expiry) and all_usable(result, views, expiry)
  claim in_order(result)
  claim every span in result {
    views[0].at <= span.first <= span.last <= views[views.size - 1].at and span.last < expiry
  }

  var spans = List<Span>(), first = 0
  for index, view in views {
    // `first` is where the current run of usable minutes began.
    invariant 0 <= first <= index and every i in first..index { can_observe(views[i], expiry) }

    // The spans cover all that's done, except a run that's still going on.
    spec is_open = index < views.size and can_observe(views[index], expiry)

    invariant every i in 0..(if is_open { first } else { index }) {
      if can_observe(views[i], expiry) {
        any span in spans { span.first <= views[i].at <= span.last }
      }
    }

    invariant if spans.last() is some(span) {
      if is_open {
        first > 0 and views[first - 1].at - span.last >= 1m
      } else {
        index > 0 and span.last <= views[index - 1].at
      }
    }

    if not is_usable(view, expiry) {
      first = index + 1
    } else if index + 1 == views.size or not is_usable(views[index + 1], expiry) {
      spans.push(Span { first: views[first].at, last: view.at })
    }
  }

  spans
}

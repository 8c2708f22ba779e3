// Turns a draft into a request, or says what's wrong with it.
import ./fields { Draft, Equinox, Field, Line, Origin }
import ./numerals
import ./position { AngleError, Position }
import ./times

pub data Request {
  origin: Origin,
  sent: Moment? = none,
  name: Text,
  position: Position,
  expiry: Moment,
  priority: Text?,
  says_revised: Bool = false,  // by a Status line
}

pub type Flaw =
  | missing(Field)
  | conflicting(Field)
  | bad_angle(Field, written: Text, AngleError)
  | other_equinox(Equinox)
  | bad_expiry(written: Text)
  | undated(written: Text)  // The expiry is a length of time, and there's no date to count from.

// Whether any of a draft's lines gives a coordinate that's outside the spec's range.
pub spec fn is_out_of_range(draft: Draft) -> Bool {
  any line in draft.lines {
    (line.field is :right_ascension and not numerals.is_right_ascension_in_range(line.value))
      or (line.field is :declination and not numerals.is_declination_in_range(line.value))
  }
}

pub fn read(draft: Draft) -> Request {
  claim if is_out_of_range(draft) { fails }
  claim if fails :bad_angle(_, _, :out_of_range) { is_out_of_range(draft) }
  claim if draft.other_equinox is not none { fails }
  claim if fails :other_equinox(written) { draft.other_equinox == written }
  claim if succeeds { result.origin == draft.origin and result.sent == draft.sent }
  claim if succeeds {
    result.says_revised == (draft.status is some(:revised | :corrected | :renewed))
  }

  // Nothing is made up, and no line that names, places or dates the target is passed over.
  claim if succeeds {
    every field: Field { field is :priority or draft.has(field) }
  }

  claim if succeeds {
    every line in draft.lines {
      match line.field {
        :target => result.name == line.value
        :right_ascension => result.position.right_ascension == numerals.right_ascension(line.value)
        :declination => result.position.declination == numerals.declination(line.value)
        :expiry => if times.parse(line.value) is some(at) { result.expiry == at }
        :priority => true
      }
    }
  }

  // This is a reply that couldn't be matched to a target, so its other gaps are beside the point.
  if not draft.has(:target) and not draft.has(:right_ascension) { fail Flaw.missing(:target) }

  // Otherwise the coordinates come first, so that one that's out of range is refused for that.
  position = Position {
    right_ascension: read_angle(draft, :right_ascension, position.parse_right_ascension),
    declination: read_angle(draft, :declination, position.parse_declination),
  }

  if draft.other_equinox is some(written) { fail Flaw.other_equinox(written) }

  Request {
    origin: draft.origin,
    sent: draft.sent,
    name: only_line(draft, :target).value,
    position,
    expiry: read_expiry(only_line(draft, :expiry)),
    priority: draft.values(:priority).min_by(word => rank(word)),
    says_revised: draft.says_revised(),
  }
}

fn only_line(draft: Draft, field: Field) -> Line {
  lines = draft.lines_for(field)
  first = lines.first() else fail Flaw.missing(field)
  if lines.any(line => line.value != first.value) { fail Flaw.conflicting(field) }
  first
}

fn read_angle<T: Owned>(draft: Draft, field: Field, parse: fn(Str) -> T fails AngleError) -> T {
  written = only_line(draft, field).value
  parse(written) catch error { fail Flaw.bad_angle(field, written, error) }
}

fn read_expiry(line: Line) -> Moment {
  if times.parse(line.value) is some(at) { return at }
  length = times.parse_length(line.value) else fail Flaw.bad_expiry(line.value)
  sent = line.sent else fail Flaw.undated(line.value)
  sent + length
}

// Orders priorities, the most urgent first. An unknown word counts as normal, since it's no reason
// to refuse a request.
pub fn rank(priority: Str) -> Int {
  match priority.lower_ascii() {
    "urgent" | "highest" | "0" => 0
    "high" | "1" => 1
    "low" | "3" => 3
    "lowest" | "4" | "5" => 4
    else => 2
  }
}

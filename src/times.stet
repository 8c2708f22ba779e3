// Reads and prints times. One with no zone is in UTC, as is usual in astronomy.
import zone

// Reads ISO 8601, as in 2027-01-08 04:00 UT, or a mail's form, as in 8 Jan 2027 04:00 -0700.
pub fn parse(text: Str) -> Moment? {
  (before, last_word) = text.cut_last(' ')
  if last_word is some(word) and is_utc(word) and zone.parse_iso8601(before) is some(parsed) {
    return if (parsed.offset else 0) == 0 { in_utc(parsed) } else { none }
  }

  if may_hide_the_time(text) { return none }
  in_utc(try (zone.parse_iso8601(text) else zone.parse_email_date(text)))
}

// A mail's form skips what's in parentheses, and would read "8 Jan 2027 (noon)" as midnight.
fn may_hide_the_time(text: Str) -> Bool {
  (before, some(rest)) = text.cut('(') else return false
  after = rest.cut_last(')').1 else ""
  not (before.has(':') or after.has(':') or is_utc(rest))
}

fn is_utc(word: Str) -> Bool {
  word.trim_chars(ascii_set("()")).upper_ascii() is "UT" | "UTC" | "GMT"
}

fn in_utc(parsed: zone.ParsedTime) -> Moment? {
  if parsed.has_unknown_zone { return none }
  if parsed.offset is not none { return parsed.moment() }
  written = parsed.local_time()
  written.date.at(written.time)
}

// Reads a length of time, such as "6h", "in 90 minutes" or "1.5 days".
pub fn parse_length(text: Str) -> Duration? {
  lowered = text.lower_ascii()
  length = lowered.trim_prefix("in ").trim()
  end = length.skip(0, ascii_set("0123456789."))
  seconds = match length[end..].trim() {
    "min" | "mins" | "minute" | "minutes" => 60.0
    "h" | "hr" | "hrs" | "hour" | "hours" => 3600.0
    "d" | "day" | "days" => 86_400.0
    else => return none
  }

  Duration.from_float_seconds((try length[..end].to_float()) * seconds)
}

// Prints as 2027-01-08 04:00, with seconds and their fraction only if there are any.
pub fn format(at: Moment) -> Text {
  zone.format(if at.micros() % 60_000_000 == 0 { "%F %H:%M" } else { "%F %T%.f" }, at)
}

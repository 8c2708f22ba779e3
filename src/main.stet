// The command: reads the options and the mailbox, and prints the night's plan.
import cli
import io
import system
import extra/mbox
import ./mail { Mail }
import ./merge
import ./moon
import ./night { Night, Window }
import ./plan
import ./report
import ./sky { Site }
import ./threads
import ./times

// Lists which urgent requests in an mbox file can be observed tonight, and when.
data Options {
  mailbox: cli.FileOrDash,  // the exported mailbox, or - for standard input
  latitude: sky.Latitude,  // the site's, north positive
  longitude: sky.Longitude,  // the site's, east positive
  start: Text,  // when the window opens, as in 2027-01-08T02:00, in UTC or with an offset
  end: Text,  // when the window closes
  tolerance: merge.Tolerance = 5.0,  // how far apart the positions of one target may be
  moon_new: moon.Degrees?,  // the least distance from a new moon, 0 to 180 (10 by default)
  moon_full: moon.Degrees?,  // the same for a full moon, from --moon-new to 180 (60 by default)
}

Options is cli.Cli {
  mailbox as "MAILBOX",
  latitude as "--latitude DEGREES",
  longitude as "--longitude DEGREES",
  start as "--start TIME",
  end as "--end TIME",
  tolerance as "--tolerance ARCSEC",
  moon_new as "--moon-new DEGREES",
  moon_full as "--moon-full DEGREES"
}

const program = "urgent"

fn read_window(options: Options) -> Window {
  start = read_time("--start", options.start)
  end = read_time("--end", options.end)
  if end <= start { fail cli.invalid(program, "--end has to be after --start") }
  if end - start > 24h {
    fail cli.invalid(program, "one night's window is at most 24 hours")
  }

  Window { start, end }
}

fn read_time(option: Literal, text: Str) -> Moment {
  times.parse(text)
    else fail cli.invalid(program, "{option} has to be a time, such as 2027-01-08T02:00")
}

fn read_distances(options: Options) -> moon.Distances {
  spec asked = (options.moon_new else 10, options.moon_full else 60)
  claim if asked.0 > asked.1 {
    fails
  } else {
    succeeds and (result.at_new, result.at_full) == asked
  }

  at_new = options.moon_new else moon.default_distances.at_new
  at_full = options.moon_full else moon.default_distances.at_full

  // A brighter moon must never let a target be closer.
  if at_new > at_full {
    fail cli.invalid(program, "--moon-new ({at_new}) can't be more than --moon-full ({at_full})")
  }

  moon.Distances { at_new, at_full }
}

// Holds only one message in memory at a time.
fn read_mailbox(file: cli.FileOrDash) -> List<Mail> {
  var input = io.reader_or_stdin(file.path()), messages = mbox.Reader.new(), mails = List<Mail>()
  messages.max_message_bytes = system.no_limit
  var number = 0, is_mid_line = false
  loop {
    message = messages.next(() => {
      chunk = try input.next()
      if chunk.last() is some(byte) { is_mid_line = byte != '\n' }
      chunk
    }) else break

    number += 1
    mails.append(mail.read_stored(number, message.bytes))
  }

  // A plain mail has no other sign of having been cut short.
  for edit each in mails {
    if is_mid_line and each.number == number {
      each.mark_damaged("the mailbox ends in the middle of a line")
    }
  }

  threads.relate(edit mails)
  mails
}

fn main() -> u8 {
  options = cli.read<Options>(program) catch e { return cli.report(e) }
  window = read_window(options) catch e { return cli.report(e) }
  distances = read_distances(options) catch e { return cli.report(e) }
  mails = read_mailbox(options.mailbox) catch e {
    return io.report(2, "urgent: {system.unquoted_line("{e}")}")
  }

  site = Site { latitude: options.latitude, longitude: options.longitude }
  tonight = Night(site, window, distances)
  made = plan.make(mails, tonight, options.tolerance)
  shows_distances = options.moon_new is not none or options.moon_full is not none
  text = report.write(site, tonight, options.tolerance, mails, made, shows_distances)
  io.with_stdout(print => print(text)) catch e {
    return io.report(3, "urgent: the report is incomplete: {e}")
  }

  0
}

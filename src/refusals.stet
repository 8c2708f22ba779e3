// Finds the refused mails that may be about a target, so that its entry can point to them.
import ./fields { MailNumber, ThreadNumber, name_key }
import ./mail { Mail }
import ./merge { Target }
import ./plan { Flawed }

// A refused mail is filed under the name that it gives, or else under its thread.
pub type Refusals {
  by_name: Map<Text, Set<MailNumber>>,
  by_thread: Map<ThreadNumber, Set<MailNumber>>,
}

pub fn collect(mails: [Mail], flawed: [Flawed]) -> Refusals {
  var found = Refusals { by_name: Map(), by_thread: Map() }
  for each in flawed {
    if each.draft.name() is some(name) {
      _ = found.by_name.get_or_insert(name_key(name), Set()).add(each.draft.mail)
    } else {
      _ = found.by_thread.get_or_insert(each.draft.thread, Set()).add(each.draft.mail)
    }
  }

  for each in mails {
    if each.damage is not none {
      _ = found.by_thread.get_or_insert(each.thread, Set()).add(each.number)
    }
  }

  found
}

pub fn Refusals.about(self, target: Target) -> Set<MailNumber> {
  var found = Set<MailNumber>()
  if @by_name.get(target.key) is some(numbers) { found.add_all(numbers) }
  for thread in Set.of(target.parts.map(part => part.thread)) {
    if @by_thread.get(thread) is some(numbers) { found.add_all(numbers) }
  }

  found
}

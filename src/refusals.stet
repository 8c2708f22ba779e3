// Finds the refused mails that may be about a target, so that its entry can point to them.
import ./fields { MailNumber, Origin, ThreadNumber, name_key }
import ./mail { Mail }
import ./merge { Target }
import ./plan { Flawed }

// A refused mail is filed under the name that it gives, or else under its thread.
type Topic = name(key: Text) | thread(ThreadNumber)
pub type Refusals { filed: Map<Topic, Set<MailNumber>> }

spec fn Refusals.has(self, topic: Topic, number: MailNumber) -> Bool {
  @filed.get(topic) is some(numbers) and numbers.has(number)
}

spec fn is_on(flawed: Flawed, topic: Topic) -> Bool {
  match topic {
    :name(key) => flawed.draft.name() is some(name) and name_key(name) == key
    :thread(thread) => flawed.draft.name() is none and flawed.draft.origin.thread == thread
  }
}

// If a refused mail names a target, that target is pointed to it.
pub proof fn none_is_missed(mails: [Mail], flawed: [Flawed], target: Target) {
  claim every each in flawed {
    if each.draft.name() is some(name) and name_key(name) == target.key {
      collect(mails, flawed).about(target.key, target.origins()).has(each.draft.origin.mail)
    }
  }
}

pub fn collect(mails: [Mail], flawed: [Flawed]) -> Refusals {
  claim every topic: Topic, number: MailNumber {
    result.has(topic, number)
      == ((any each in flawed { each.draft.origin.mail == number and is_on(each, topic) })
        or any each in mails {
          each.number == number and each.damage is not none and topic == :thread(each.thread)
        })
  }

  var found = Refusals { filed: Map() }
  for each in flawed { found.add(topic_of(each), each.draft.origin.mail) }
  for each in mails {
    if each.damage is not none { found.add(:thread(each.thread), each.number) }
  }

  found
}

fn topic_of(flawed: Flawed) -> Topic {
  if flawed.draft.name() is some(name) {
    :name(name_key(name))
  } else {
    :thread(flawed.draft.origin.thread)
  }
}

fn Refusals.add(edit self, take topic: Topic, number: MailNumber) {
  _ = @filed.get_or_insert(topic, Set()).add(number)
}

// Takes the key of an entry's name, and the origins of all that the entry lists.
pub fn Refusals.about(self, key: Text, origins: [Origin]) -> Set<MailNumber> {
  claim every number: MailNumber {
    result.has(number)
      == (@has(:name(key), number)
        or any origin in origins { @has(:thread(origin.thread), number) })
  }

  threads = Set.of(origins.map(origin => origin.thread)).keys()
  prove every origin in origins { threads.has(origin.thread) }
  var found = Set<MailNumber>()
  if @filed.get(:name(key)) is some(numbers) { found.add_all(numbers) }
  for done, thread in threads {
    invariant every number: MailNumber {
      found.has(number)
        == (@has(:name(key), number)
          or any earlier in threads[..done] { @has(:thread(earlier), number) })
    }

    if @filed.get(:thread(thread)) is some(numbers) { found.add_all(numbers) }
  }

  found
}

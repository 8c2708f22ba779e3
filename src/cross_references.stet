// Finds what else in the plan an entry has to point to.
import ./copies { Filed }
import ./fields { MailNumber }
import ./mail { Mail }
import ./merge { Target }
import ./notice { Notice }
import ./plan { Plan }
import ./refusals { Refusals }
import ./revisions { SetAside }

// The maps go by the keys of names.
pub type CrossReferences {
  target_counts: Map<Text, Int>,
  set_aside: Map<Text, SetAside>,
  pub readonly withdrawals: Withdrawals,
  pub readonly refused: Refusals,
}
  claim every _, mails in @withdrawals { mails.size > 0 }

pub fn CrossReferences.new(mails: [Mail], plan: Plan) -> CrossReferences {
  CrossReferences {
    target_counts: count_names(plan),
    set_aside: Map.of(plan.set_aside, each => (each.decider.key, each)),
    withdrawals: find_withdrawals(plan.set_aside),
    refused: refusals.collect(mails, plan.flawed),
  }
}

// The mails that are set aside by a revision that's part of this target.
pub fn CrossReferences.replaced_by(self, target: Target) -> List<MailNumber> {
  aside = @set_aside.get(target.key) else return []
  revision = aside.decider.request() else return []
  if target.parts.any(part => part.original == revision) { aside.mails() } else { [] }
}

// How many other targets have this one's name. There are some if a position has moved by more than
// the tolerance, and then the astronomer has to choose.
pub fn CrossReferences.namesakes(self, target: Target) -> Int {
  (@target_counts.get(target.key) else panic("every target is counted")) - 1
}

fn count_names(plan: Plan) -> Map<Text, Int> {
  var counts = Map<Text, Int>()
  for each in plan.accepted { counts.increment(each.target.key) }
  for each in plan.unobservable { counts.increment(each.target.key) }
  counts
}

// The mails that withdrew each name.
pub type Withdrawals = Map<Text, List<MailNumber>>

spec fn points_to(withdrawals: Withdrawals, key: Text, number: MailNumber) -> Bool {
  withdrawals.get(key) is some(mails) and mails.has(number)
}

spec fn has_withdrawal(notices: [Filed<Notice>], key: Text, number: MailNumber) -> Bool {
  any each in notices {
    each.original.is_withdrawal()
      and each.original.key == key
      and each.original.origin().mail == number
  }
}

fn find_withdrawals(set_aside: [SetAside]) -> Withdrawals {
  claim every _, mails in result { mails.size > 0 }
  claim every key: Text, number: MailNumber {
    points_to(result, key, number)
      == any aside in set_aside { has_withdrawal(aside.notices, key, number) }
  }

  var mails = Map<Text, List<MailNumber>>()
  for aside in set_aside {
    spec before = mails
    for at, each in aside.notices {
      invariant every key: Text, number: MailNumber {
        points_to(mails, key, number)
          == (points_to(before, key, number) or has_withdrawal(aside.notices[..at], key, number))
      }

      notice = each.original
      if notice.is_withdrawal() {
        mails.get_or_insert(notice.key, []).push(notice.origin().mail)
      }
    }
  }

  mails
}

// Every withdrawal is among what `plan.make` sets aside, even one that a revision has undone.
pub proof fn no_withdrawal_is_missed(notices: [Notice]) {
  spec standing = copies.fold(notices)
  spec set_aside = revisions.apply(standing).set_aside
  claim every notice in notices {
    if notice.is_withdrawal() {
      points_to(find_withdrawals(set_aside), notice.key, notice.origin().mail)
    }
  }
}

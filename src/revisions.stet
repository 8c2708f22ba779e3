// Sets aside the requests that other mail withdraws or revises, so that they're never merged or
// judged.
import ./fields { Draft, MailNumber, ThreadNumber, name_key }
import ./position { Position }
import ./request { Flaw, Request }

pub data Withdrawal { mail: MailNumber, thread: ThreadNumber, name: Text }

// What a draft says, unless it's refused for how it's written.
pub type Notice = withdrawal(Withdrawal) | request(Request)

pub fn read(draft: Draft) -> Notice {
  if not draft.is_withdrawal() { return :request(request.read(draft)) }
  name = draft.name() else fail Flaw.missing(:target)
  :withdrawal(Withdrawal { mail: draft.mail, thread: draft.thread, name })
}

pub fn Notice.mail(self) -> MailNumber {
  match self {
    :withdrawal(each) => each.mail
    :request(each) => each.mail
  }
}

pub fn Notice.thread(self) -> ThreadNumber {
  match self {
    :withdrawal(each) => each.thread
    :request(each) => each.thread
  }
}

pub fn Notice.name(self) -> Str {
  match self {
    :withdrawal(each) => each.name
    :request(each) => each.name
  }
}

pub fn Notice.key(self) -> Text { name_key(@name()) }

// One name's withdrawals and the requests that it has lost, and the notice that decided so.
pub data SetAside { decider: Notice, notices: List<Notice> }

pub fn SetAside.mails(self) -> List<MailNumber> { @notices.map(notice => notice.mail()) }

// Both are oldest first, and what's set aside is as old as its decider.
pub data Outcome { kept: List<Request>, set_aside: List<SetAside> }

// Takes the notices oldest first.
pub fn apply(notices: [Notice]) -> Outcome {
  fates = find_fates(notices)
  var kept = List<Request>(), lost_to = List.filled(notices.size, List<Notice>())
  for at, notice in notices {
    if fates[at] is some(decider) {
      lost_to[decider].push(notice)
    } else if notice is :request(wanted) {
      kept.push(wanted)
    }
  }

  var set_aside = List<SetAside>()
  for at, lost in lost_to {
    if not lost.is_empty() {
      set_aside.push(SetAside { decider: notices[at], notices: lost })
    }
  }

  Outcome { kept, set_aside }
}

// What a late copy of a request has in common with it.
data Terms { key: Text, position: Position, expiry: Moment }

fn Notice.terms(self) -> Terms? {
  :request(wanted) = self else return none
  Terms { key: @key(), position: wanted.position, expiry: wanted.expiry }
}

// For each notice that's set aside, returns the index of the one that decides so.
fn find_fates(notices: [Notice]) -> List<Size?> {
  deciders = find_deciders(notices)
  var fates = List<Size?>(), replaced = Set<Terms?>()
  for at, notice in notices {
    decider = deciders.get(notice.key()) else {
      fates.push(none)
      continue
    }

    terms = notice.terms()
    if at < decider { replaced.add(terms) }
    is_stale = replaced.has(terms) and terms != notices[decider].terms()
    is_lost = notices[decider] is :withdrawal(_) or at < decider or is_stale
    fates.push(if is_lost { decider } else { none })
  }

  fates
}

// Returns the index of each name's newest withdrawal or revision.
fn find_deciders(notices: [Notice]) -> Map<Text, Size> {
  var deciders = Map<Text, Size>(), last_expiry = Map<Text, Moment>()
  for at, notice in notices {
    key = notice.key()
    match notice {
      :withdrawal(_) => deciders[key] = at
      :request(wanted) => {
        last = last_expiry.get(key)
        if wanted.says_revised or renews(wanted, last) { deciders[key] = at }
        last_expiry[key] = max(last else wanted.expiry, wanted.expiry)
      }
    }
  }

  deciders
}

// `last_expiry` is the latest among the name's older requests, if it has any.
fn renews(wanted: Request, last_expiry: Moment?) -> Bool {
  last_expiry is some(last) and wanted.sent is some(sent) and last <= sent < wanted.expiry
}

// Sets aside the requests that other mail withdraws, so that they're never merged or judged.
import ./fields { Draft, MailNumber, ThreadNumber, name_key }
import ./request { Flaw, Request }

pub data Withdrawal { mail: MailNumber, thread: ThreadNumber, name: Text }

// What a draft says, unless it's refused for how it's written.
pub type Notice = withdrawal(Withdrawal) | request(Request)

pub fn read(draft: Draft) -> Notice {
  if not draft.is_withdrawal() { return :request(request.read(draft)) }
  name = draft.name() else fail Flaw.missing(:target)
  :withdrawal(Withdrawal { mail: draft.mail, thread: draft.thread, name })
}

pub fn Notice.mail(self) -> MailNumber {
  match self {
    :withdrawal(each) => each.mail
    :request(each) => each.mail
  }
}

pub fn Notice.thread(self) -> ThreadNumber {
  match self {
    :withdrawal(each) => each.thread
    :request(each) => each.thread
  }
}

pub fn Notice.name(self) -> Str {
  match self {
    :withdrawal(each) => each.name
    :request(each) => each.name
  }
}

pub fn Notice.key(self) -> Text { name_key(@name()) }

// One name's withdrawals and the requests that it has lost, and the notice that decided so.
pub data SetAside { decider: Notice, notices: List<Notice> }

pub fn SetAside.mails(self) -> List<MailNumber> { @notices.map(notice => notice.mail()) }

// Both are oldest first, and what's set aside is as old as its decider.
pub data Outcome { kept: List<Request>, set_aside: List<SetAside> }

// Takes the notices oldest first.
pub fn apply(notices: [Notice]) -> Outcome {
  deciders = find_deciders(notices)
  var kept = List<Request>(), lost_to = List.filled(notices.size, List<Notice>())
  for notice in notices {
    if deciders.get(notice.key()) is some(decider) {
      lost_to[decider].push(notice)
    } else if notice is :request(wanted) {
      kept.push(wanted)
    }
  }

  var set_aside = List<SetAside>()
  for at, lost in lost_to {
    if not lost.is_empty() {
      set_aside.push(SetAside { decider: notices[at], notices: lost })
    }
  }

  Outcome { kept, set_aside }
}

// Returns the index of each name's newest withdrawal.
fn find_deciders(notices: [Notice]) -> Map<Text, Size> {
  var deciders = Map<Text, Size>()
  for at, notice in notices {
    if notice is :withdrawal(_) { deciders[notice.key()] = at }
  }

  deciders
}

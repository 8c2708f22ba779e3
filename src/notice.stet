// Reads a completed draft as a request or a withdrawal.
import ./fields { Draft, Origin, name_key }
import ./position { Position }
import ./request { Flaw, Request }

type Content = request(Request) | withdrawal(Origin, name: Text)

// What a draft says, unless it's refused for how it's written.
pub type Notice {
  content: Content,
  pub readonly key: Text,  // the name, without case or spacing
  pub readonly is_quoted: Bool,
}
  claim @key == name_key(@content.name())

pub fn Notice.read(draft: Draft) -> Notice {
  claim if succeeds {
    result.origin() == draft.origin and result.is_quoted == draft.is_quoted
  }

  claim if draft.status is some(:withdrawn | :retracted | :cancelled | :canceled) {
    if draft.name() is some(name) {
      succeeds and result.is_withdrawal() and result.name() == name
    } else {
      fails :missing(:target)
    }
  } else if succeeds {
    request.read(draft) returns wanted and result.request() == wanted
  } else {
    request.read(draft) fails flaw and fails own and own == flaw
  }

  content: Content = if draft.is_withdrawal() {
    :withdrawal(draft.origin, draft.name() else fail Flaw.missing(:target))
  } else {
    :request(request.read(draft))
  }

  Notice { key: name_key(content.name()), content, is_quoted: draft.is_quoted }
}

fn Content.name(self) -> Str {
  match self {
    :request(wanted) => wanted.name
    :withdrawal(_, name) => name
  }
}

pub fn Notice.name(self) -> Str { @content.name() }
pub fn Notice.is_withdrawal(self) -> Bool { @content is :withdrawal(_, _) }

pub fn Notice.origin(self) -> Origin {
  match @content {
    :request(wanted) => wanted.origin
    :withdrawal(origin, _) => origin
  }
}

// A withdrawal has none.
pub fn Notice.request(self) -> read Request? {
  :request(wanted) = @content else return none
  wanted
}

// What a copy or a duplicate of a request has in common with it.
pub data Terms { key: Text, position: Position, expiry: Moment }

pub fn Notice.terms(self) -> Terms? {
  wanted = try @request()
  Terms { key: @key, position: wanted.position, expiry: wanted.expiry }
}

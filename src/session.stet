// The order that SMTP commands must come in, and the envelope that they build.
must not panic

import ./envelope { Address, Envelope }
import ./replies { Reply }

const max_recipients = 1000  // RFC 5321 asks for at least 100.

// There's an envelope only between MAIL and the end of its transaction.
pub type Session { pub readonly is_greeted: Bool = false, pub readonly envelope: Envelope? = none }

pub fn Session.new() -> Session {
  claim not result.is_greeted and result.envelope is none

  Session {}
}

// A second greeting is also a reset.
pub fn Session.greet(edit self) {
  claim @is_greeted and @envelope is none

  @is_greeted = true
  @reset()
}

pub fn Session.reset(edit self) {
  claim @envelope is none and @is_greeted == old @is_greeted

  @envelope = none
}

// A message or a sign-in can only begin after a greeting, and while no message is under way.
pub fn Session.check_between_messages(self) fails Reply {
  claim succeeds == (@is_greeted and @envelope is none)

  if not @is_greeted { fail Reply.need_greeting }
  if @envelope is not none { fail Reply.already_has_sender }
}

pub fn Session.begin_mail(edit self, sender: Address?) fails Reply {
  claim succeeds == (old @is_greeted and old @envelope is none)
  claim if fails { self == old self }

  // A new message never starts with recipients.
  claim if succeeds {
    @envelope is some(begun) and begun.sender == sender and begun.recipients.is_empty()
  }

  @check_between_messages()
  @envelope = Envelope { sender }
}

pub fn Session.add_recipient(edit self, recipient: Address) fails Reply {
  claim succeeds == (old @envelope is some(before) and before.recipients.size < 1000)
  claim if fails { self == old self }
  claim if succeeds {
    old @envelope is some(before)
      and @envelope is some(after)
      and after.sender == before.sender
      and after.recipients == before.recipients + [recipient]
  }

  edit draft = @envelope else fail Reply.need_sender
  if draft.recipients.size >= max_recipients { fail Reply.too_many_recipients }
  draft.recipients.push(recipient)
}

// Hands over the envelope as the body begins. So however the body ends, the session has nothing
// left of it.
pub fn Session.take_envelope(edit self) -> Envelope fails Reply {
  claim succeeds == (old @envelope is some(before) and not before.recipients.is_empty())
  claim if fails { self == old self }
  claim if succeeds { old @envelope == result and @envelope is none }

  whole = @envelope else fail Reply.need_sender
  if whole.recipients.is_empty() { fail Reply.need_recipient }
  @reset()
  whole
}

// Why a request in inspection mode gets no answer.

// A search names the message that's too complex, since its request didn't.
pub type Refusal = bad_request | no_message | no_part | damaged | too_complex(id: Int?) | timed_out

pub fn Refusal.line(self) -> Text {
  word_and_explanation: Text = match self {
    :bad_request => "bad_request That isn't a request"
    :no_message => "no_message No kept message has that id"
    :no_part => "no_part The message has nothing with that number"
    :damaged => "damaged That part is cut off or badly encoded, so its bytes aren't known"
    :too_complex(none) => "too_complex The message is too complex to take apart, but RAW has it"
    :too_complex(some(id)) => "too_complex Message {id} is too complex to take apart"
    :timed_out => "timed_out That many messages didn't arrive in time"
  }

  "ERR {word_and_explanation}\r\n"
}

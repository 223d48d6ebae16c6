// Handles one connection: it reads each SMTP command, and sends the reply.
import net
import server/listener { Connection }
import ./commands { Command }
import ./replies { Reply }
import ./session { Session }

const max_command_size = 2048  // RFC 5321 asks for 512 bytes, and extensions add to that.

pub const options: listener.Options = listener.Options {
  idle_timeout: 5m,  // RFC 5321, section 4.5.3.2.7
  shutdown_timeout: 4s,
  files_per_connection: 0,
}

pub fn handle_connection(edit connection: Connection) {
  connection.send(Reply.ready.line())
  var client = Session.new()
  loop {
    {
      command = commands.parse(read_command(edit connection))
      connection.send(run_command(edit client, command))
      if command is :quit { return }
    } catch Reply(refusal) {
      connection.send(refusal.line())

      // A client that hasn't greeted may be speaking some other protocol, as a browser would.
      if not client.is_greeted and refusal is (:unknown_command | :line_too_long) { return }
    }
  }
}

// Returns the reply, or fails with a refusal.
fn run_command(edit client: Session, command: Command) -> Text {
  match command {
    :helo => {
      client.greet()
      return Reply.hello.line()
    }
    :ehlo => {
      client.greet()
      return replies.extensions()
    }
    :mail(sender) => client.begin_mail(sender)
    :recipient(address) => client.add_recipient(address)
    :reset => client.reset()
    :noop => {}
    :verify => return Reply.cannot_verify.line()
    :quit => return Reply.bye.line()
  }

  Reply.ok.line()
}

fn read_command(edit connection: Connection) -> List<u8> {
  connection.mark_idle()  // A shutdown doesn't wait for a connection that is between commands.
  connection.read_line(max_command_size) catch :too_long {
    connection.skip_line()
    fail Reply.line_too_long
  }
}

// The listener calls this whenever a connection ends, unless handle_connection returned normally.
pub fn send_goodbye(socket: net.Conn, reason: listener.EndReason) {
  reply: Reply = match reason {
    :full => :busy
    :draining => :shutting_down
    :idle => :timed_out
    :too_long | :stopped(_) | :closed | :aborted => return
  }

  _ = Net.write(socket, reply.line())
}

import cli
import net
import tasks
import server/listener
import ./inspect
import ./intake
import ./mailroom { Kept, Mailroom }
import ./talk

// There's only one way for mail to be kept.
claim never uses Kept.deliver except [intake.receive_mail]

// And only one way for it to be removed.
claim never uses Kept.clear except [inspect.handle_connection]
claim never uses Kept.clear_inbox except [inspect.handle_connection]

// Traps an application's outgoing mail, for tests to inspect.
data Options is cli.Cli {
  host: net.Host = "127.0.0.1",  // where to listen. Anyone who can connect can read all the mail
  port: net.Port = 1025,  // the port, or 0 for any free one
  max_message_size: intake.MessageSize = intake.largest_message,  // in bytes, up to 50 MiB
  max_total_size: Size = 1 << 30,  // how many bytes of mail to keep before refusing more
}

// The exit code is 2 for a bad option, and 1 for any other failure.
fn main() {
  options = cli.read<Options>("mail-catcher")
  with Kept = Mailroom.new(options.max_total_size) {
    has_listened = listener.serve(
      options.host,
      options.port,
      talk.options,
      port => Console.line("listening on port {port}"),
      connection => talk.handle_connection(edit connection, options.max_message_size),
      talk.send_goodbye,
    )
    if not has_listened { tasks.quit(1) }
  }
}

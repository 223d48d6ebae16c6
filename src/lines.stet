import server/listener { Connection }

const max_command_size = 2048  // RFC 5321 asks for 512 bytes, and extensions add to that.

// Reads a command's line, which may end with a bare LF, as it does when it's typed by hand. Drops a
// line that's too long, and returns none.
pub fn read_command(edit connection: Connection) -> List<u8>? {
  connection.mark_idle()  // A shutdown doesn't wait for a connection that is between commands.
  var is_too_long = false
  loop {
    line = connection.read_until('\n', max_command_size) catch :too_long {
      is_too_long = true
      connection.skip(max_command_size)
      continue
    }

    if is_too_long { return none }
    return line.strip_suffix("\r") else line
  }
}

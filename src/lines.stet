import server/listener { Connection }

// RFC 5321 asks for 512 bytes, and extensions add to that. The line's ending doesn't count.
const max_command_size = 2048

// Reads a command's line, which may end with a bare LF, as it does when it's typed by hand. Drops a
// line that's too long, and returns none.
pub fn read_command(edit connection: Connection) -> List<u8>? {
  // A command is the whole of one line, and never the end of a longer one.
  claim if succeeds and result is some(command) {
    Connection.read_until never failed
      and last Connection.read_until returned line
      and (line == command or line == command + ['\r'])
      and command.size <= 2048
  }

  connection.mark_idle()  // A shutdown doesn't wait for a connection that is between commands.
  var is_too_long = false
  loop {
    // The extra byte is for a CR.
    line = connection.read_until('\n', max_command_size + 1) catch :too_long {
      is_too_long = true
      connection.skip(max_command_size)
      continue
    }

    command = line.strip_suffix("\r") else line
    if is_too_long or command.size > max_command_size { return none }
    return command
  }
}

// A body's line is read this much at a time, so that the connection never has to hold a long one.
const max_piece_size = 4096

// The last piece of a line is without its CR LF.
pub data Piece { bytes: List<u8>, ends_line: Bool }

pub fn read_piece(edit connection: Connection) -> Piece {
  claim if succeeds {
    connection.consumed
      == old connection.consumed
        + result.bytes
        + if result.ends_line { listener.line_ending(connection.had_crlf) } else { [] }
  }

  // It's the listener that says where a line ends.
  claim Connection.read_line.calls.size == 1
  claim if succeeds { result.ends_line == (Connection.read_line returned _) }
  claim if succeeds and not result.ends_line { result.bytes.size == max_piece_size }

  bytes = connection.read_line(max_piece_size) catch :too_long {
    return Piece { bytes: connection.read_exact(max_piece_size), ends_line: false }
  }

  Piece { bytes, ends_line: true }
}

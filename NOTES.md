# Notes

## Open questions
- **Should mail outlive the server?** The spec says "kept" and nothing about restarts. Mail is held in memory, so each run starts empty.
- **What is the "inspection mode"?** Here it's a mode of a connection: a test connects to the SMTP port and sends `INSPECT` in place of a greeting. So anyone who can send mail can read and clear all of it, and the server listens only on this machine unless it's told otherwise.
- **Are `Ann@example.com` and `ann@example.com` one recipient?** SMTP leaves that to the receiving server. Here they are, as at nearly every provider.

## Rules that must always hold
1. No mail that my application sends reaches a real person.
2. A message is kept only after its closing dot. One that was cut off or refused leaves no trace.
3. A reset leaves no recipients behind for the next message, and nor does the message before it.
4. The envelope decides who received a message, whatever the headers say.
5. A file that I pull out matches the original byte for byte. If it can't, I'm told so.
6. Once the server has accepted a message, each of its recipients has it exactly once, until I clear it.

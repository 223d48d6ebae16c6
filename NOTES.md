# Notes

## Open questions
- **Should mail outlive the server?** The spec says "kept" and nothing about restarts. Mail is held in memory, so each run starts empty.
- **What is the "inspection mode"?** Here it's a mode of a connection: a test connects to the SMTP port and sends `INSPECT` in place of a greeting. So anyone who can send mail can read and clear all of it, and the server listens only on this machine unless it's told otherwise.
- **Are `Ann@example.com` and `ann@example.com` one recipient?** SMTP leaves that to the receiving server. Here they are, as at nearly every provider. But `"ann"@example.com` is another, though RFC 5321 treats those quotes as optional, and so is a domain's `xn--` spelling. Should those share an inbox too?
- **Should a body with two dots after a bare LF be refused?** Here it is, by rule 5. Python's `sendmail(…, message.as_bytes())` sends one for any line that begins with a dot, as a CSS rule does. The alternative is to remove one dot, which would change the bytes from other senders.
- **Should a sign-in be accepted?** The spec doesn't mention one, so an application that always signs in can't send here. The alternative is to accept any password.
- **Should a file be refused when it's only in doubt?** Here it is, by rule 5. So a whole file is `damaged` if its sender left out the closing boundary after it, wrote that twice, or wrapped one of its headers without an indent, though a mail program would show it. The alternative is to return it, and leave tests to check `problems`.

## Rules that must always hold
1. No mail that my application sends reaches a real person.
2. A message is kept only after its closing dot. One that was cut off or refused leaves no trace.
3. A reset leaves no recipients behind for the next message, and nor does the message before it.
4. The envelope decides who received a message, whatever the headers say.
5. A file that I pull out matches the original byte for byte. If it can't, I'm told so.
6. Once the server has accepted a message, each of its recipients has it exactly once, until I clear it.

## Other rules
Sending:
- The extensions are SIZE, 8BITMIME, SMTPUTF8 and PIPELINING. AUTH, STARTTLS and BDAT get a 502.
- Any address of up to 254 bytes is accepted, even one with no domain. Only ASCII letters match in either case, and `ann+tag@x` isn't `ann@x`.
- A message can have 1,000 recipients. One who's named twice gets one copy, and is listed twice in the envelope.
- A command may end with a bare LF, and can have 2,048 bytes before its line ending. In a body only CR LF ends a line, and a bare CR or LF is kept as it is.
- A body with two dots after a bare LF gets a 554. Some senders double a dot there and some don't, so the original bytes can't be known.
- Before a greeting, a line that isn't a command closes the connection. After one, `INSPECT` is refused.
- No header is added or removed. So a Bcc header that an application leaks is there for a test to find.
- Toward `--max-total-size`, a message counts its bytes, its subject, 1 KiB, and 1 KiB for each recipient.
- Ids count up from 1, and don't start again after `CLEAR`.

Inspecting:
- Malformed mail is kept, and read as a mail program would read it. But a file or part is `damaged`, and `FILES` gives it a null size, if:
  - its encoding is broken or unknown,
  - its own header has a line that isn't a field, or no blank line before its content,
  - it runs to the end of a multipart, at any depth, that lacks its closing boundary, or
  - its multipart's boundary appears again after that has closed, and it isn't in Base64.
- A message is `too_complex` past 100 levels, 10,000 parts, 1 MiB of headers in one part or 998 bytes in a boundary, and `SHOW` then gives what was read and names the problem. So is a request that would list over 100,000 links, or take over 1 GiB or 30 seconds of work. `RAW` still has the message.
- A header that's neither encoded nor UTF-8 is read in the first charset that the message names. For the `subject` that `LIST` gives, that has to be in its first MiB.
- `TEXT` and `HTML` end lines with LF, and show bytes that are invalid in their charset as U+FFFD. Files keep their own line endings and charset.
- A file's name has its folders removed. A uuencoded block in the plain text counts as a file.
- CSS isn't applied, so text and links that it would hide are included. Images are read as their alt text.
- A link is the href of an `<a>` or `<area>`, or an http or https URL that's written in the text, less any punctuation after it. A last `/`, `-`, `_`, `=` or the like is kept. Most punctuation from outside ASCII ends a written URL even with no space after it, unless the URL is in angle brackets. A link that's in both versions is listed twice. Files and forwarded messages aren't searched.

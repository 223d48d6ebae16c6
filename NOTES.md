# Notes

## Open questions
None.

## Rules that must always hold
1. No mail that my application sends reaches a real person.
2. A message is kept only after its closing dot. If the server accepted it, I can read it. If it didn't, it told me so, and a message that was refused or cut off leaves no trace.
3. The envelope decides who received a message, whatever the headers say and whoever signed in. A reset leaves no recipients behind for the next message, and nor does the message before it.
4. Once the server has accepted a message, each of its recipients has it exactly once, until I clear that recipient's mail or everyone's. After I clear an address, its inbox has only mail that was accepted since. Everyone's mail is only removed by a line that's the word `CLEAR`, with nothing after it, and searching never changes anyone's.
5. Mail that the server no longer keeps takes up no room.
6. A file that I pull out matches the original byte for byte. If it can't, I'm told so.
7. A message's text has its own words, and none of an attachment's.
8. Nothing in a body or a sign-in is run as a command, and a password is never kept, shown or printed.
9. `FIND` lists each kept message that meets all my conditions, once, and no other, or tells me that it can't. A wait never misses a match that's accepted in time, and never answers with fewer than I asked for.

## Other rules
Sending:
- The extensions are SIZE, 8BITMIME, SMTPUTF8, AUTH and PIPELINING. STARTTLS and BDAT get a 502.
- Any address of up to 254 bytes is accepted, even one with no domain. Only ASCII letters match in either case, and `ann+tag@x` isn't `ann@x`. Nor is `"ann"@x`, and a domain's `xn--` spelling is another inbox too.
- A message can have 1,000 recipients. One who's named twice is listed twice in the envelope.
- A command or a request, even a `FIND`, can have 2,048 bytes before its line ending, which may be a bare LF.
- In a body only CR LF ends a line. A bare CR or LF is kept as it is, and so is a single dot after it, which never ends the message.
- Before a greeting, a line that isn't a command closes the connection. After one, `INSPECT` is refused.
- No header is added or removed. So a Bcc header that an application leaks is there for a test to find.
- Ids count up from 1, and don't start again after `CLEAR`.

Signing in:
- AUTH takes PLAIN or LOGIN, ends with a 235, and may be repeated. The first answer may come with the command, where `=` is an empty one. MAIL ignores `AUTH=`.
- AUTH gets a 503 before HELO or EHLO, and from an accepted MAIL until that message ends or is reset. Otherwise another mechanism gets a 504.
- An answer of `*`, or one that isn't standard, padded Base64, gets a 501. One that's longer than a command may be gets a 500. The connection goes on.

Room and memory:
- A message's size leaves out the dots that were removed, even those after a bare LF.
- Toward `--max-total-size`, a message counts that size, its subject, 1 KiB, and 1 KiB for each recipient, even one that has been cleared. The record of its ambiguous dots, which takes up to a bit for each byte, isn't counted.
- A body that memory runs short for is dropped at once, and is refused even if there's enough by its dot. If it's also too large, it gets the 552.
- Under a memory limit, one large message leaves less room for all other mail until it's cleared. What's kept free to read it is four times its size, or five times its text's, with more for its links and parts.
- The server takes about five connections for each MiB of its memory limit, and any more get a 421. A client that leaves during a `WAIT` or a waiting `FIND` keeps its connection's slot until that wait ends.

Requests:
- Blanks before a request's first word are ignored, even before a bare `CLEAR`.
- An address may be in angle brackets, in `FIND`'s `to` and `sender` too.
- Whitespace, in a blank address or in a phrase, is what Unicode calls so, which leaves out the zero-width characters.
- A shared message that some inbox still has can be read by its id, and `LIST` with no address and `FIND` with no `to` have it.

Reading:
- Malformed mail is kept, and read as a mail program would read it. But a file or part that's in doubt is `damaged`, even if it may be whole, and `FILES` gives it a null size. It's in doubt if it lost an ambiguous dot, even in its header, or if:
  - its encoding is broken or unknown,
  - a uuencoded line has too few characters for the bytes that it announces, even if only trailing spaces were lost. The padding after a line's last byte isn't needed,
  - its own header has a line that isn't a field, or no blank line before its content,
  - it runs to the end of a multipart, at any depth, that lacks its closing boundary. A forward of such a multipart is itself whole, unless it runs to the end of the message too, or
  - its multipart's boundary appears again after that has closed, and it isn't in Base64.
- In quoted-printable, unencoded blanks at the end of a line are dropped, as the standard asks. That isn't counted as damage, even in a file.
- A message is `too_complex` past 100 levels, 10,000 parts, 1 MiB of headers in one part or 998 bytes in a boundary, and `SHOW` then gives what was read and names the problem. So is a request that would list over 100,000 links, or that's stopped for the time or memory that it takes. But if it runs out of memory while the server is mostly full of other work, it gets a 421. With no other client busy, only a crafted message runs out. `RAW` still has the message.
- A header that's neither encoded nor UTF-8 is read in the first charset that the message names. For the `subject` that `LIST` gives, that has to be in its first MiB. `SHOW` may be slow on a crafted header, up to its 30 seconds.
- `TEXT` and `HTML` end lines with LF, and show bytes that are invalid in their charset as U+FFFD. Files keep their own line endings and charset.
- A file's name loses its folders and any drive letter, so `Invoice 1/2027.pdf` is `2027.pdf`, and `Q:answers.pdf` is `answers.pdf`.
- A message's own outermost multipart isn't a file, even if it's marked `attachment`. Nor is an inner one that only has a name.
- Only the first part of a multipart/related is its text, unless its `start` names another. The rest are files, even if one is HTML.
- Of two plain texts in a multipart/alternative, the later is the body, even if it's inline with a file's name. `TEXT` and `FIND` don't see the earlier one.
- Where a uuencoded file parts a text, `TEXT` joins the pieces with a line break, and leaves out any that's blank. Blocks aren't looked for in a text that's in Base64 or quoted-printable.
- Neither CSS nor `hidden` is applied, so text and links that they would hide are included. Nor is `<base>`, so a relative link is listed as it's written. Images are read as their alt text.
- A link is the href of an `<a>` or `<area>`, or an http or https URL that's written in the text, less any punctuation after it. A last `/`, `-`, `_`, `=` or the like is kept. Most punctuation from outside ASCII ends a written URL even with no space after it, unless the URL is in angle brackets. A link that's in both versions is listed twice, and one in a file or a forwarded message isn't listed.
- A link's text ends at its `</a>` or the next `<a>`. One that begins in a table's cell or caption ends with that at the latest, whether or not its end tag is written. One around a whole table isn't ended by the table's cells.

Searching:
- A number is written in digits, so `1.0` and `1e2` are refused, and so is a null. `after` and `count` can be of any size. A string can't have half of a surrogate pair.
- A phrase isn't trimmed, so `" 48 "` isn't found in `1482`. A soft hyphen is an ordinary character, so `password` isn't found in `pass&shy;word`. A message with no subject meets no `subject`.
- `text` searches the two versions separately, so no phrase runs from one into the other. Whatever `TEXT` shows is searched, even an inline text that `FILES` also lists because it has a name.
- `headers` looks at the message's own headers, and any one of a repeated header will do. Two names that differ only in case are two conditions, and `{}` is none.
- A message that's `too_complex` for `TEXT` is so for `headers` too. One with over 100,000 links is only so for `link`, and only if it meets every other condition. `FIND` names the oldest such message, and that ends a wait at once.
- The limits on time and memory are for each message, and not for the whole search.
- An answer covers the mail that had been accepted when the search last looked for more. Mail that's cleared before the answer begins isn't listed or named, even without `wait`. With `to`, that means cleared from that inbox, even if another recipient still has it.
- Mail that's accepted before a wait's time is up is searched even if that takes longer, and mail that comes later isn't.

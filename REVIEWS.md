# Reviews

## 2027-01-06, at 888d355

**No bug found by the review, but the gate then caught a stall that it had missed.** With five slow searches running, a client that connected just after a small `TEXT` could wait seconds for its greeting. That's now fixed, and `check_new_clients_are_greeted` in test/searching.py tests it.

### What I tried, on the built program
- 40,000 random sends, clears, lists and searches on a small server, against a model of its inboxes and its room, with shared and repeated recipients.
- `CLEAR` with quoted, non-ASCII, overlong and malformed addresses; during waits and slow searches; and while eleven clients sent, cleared and waited at once.
- Filling the 1 GiB with invoices and clearing them by address, four times, with no growth in memory. Clearing 20,000 addresses took 0.6 s.
- 4,000 random messages from Python's libraries, comparing subjects, names, text and files. By hand: odd MIME trees, charsets and HTML, broken encodings, and prose that looks like uuencode or a boundary.
- Nine large or crafted messages of up to 49 MiB, where no request took 3 s, and both sides of the 50 MiB limit. With 16 searches of 45 MiB mail running, other clients waited 0.05 s at most, so that trial missed the stall.
- Pipelined commands, a reset, commands inside a body and a sign-in, a body cut off at its dot, and a shutdown during waits.

### For the owner to decide
README.md or NOTES.md allows each of these, but each could hurt a user. I saw them all. The likeliest are first.

1. **An empty address clears everyone's mail.** `CLEAR` and a space, which is what `f"CLEAR {address}"` sends if the address is empty, removed every test's mail. `CLEAR <>` removes none. Should the first be refused, or the example use brackets?
2. **A standing Bcc still fills the server.** With `--max-total-size 9000`, I sent each message to its own address and to `audit@x`, and then cleared its own address. The third got a 452. A test can't clear `audit@x` without taking other tests' copies from that inbox.
3. **One test's mail can fail another's search.** While a message of 10,001 parts is kept for anyone, `FIND {"text":"hello"}` answers `too_complex`. A `to` avoids it.
4. **A file's name can lose its start.** `Invoice 1/2027.pdf` is listed as `2027.pdf`. `Q: answers.pdf` loses its `Q:`, as if that were a drive, and `FIND` by the name that was sent gives nothing. NOTES.md only mentions folders.
5. **The words and links aren't always those that a reader sees.** A link with `display:none` is in `TEXT` and `LINKS`, so a test passes though nobody could click it. The `text` `password` doesn't find `pass&shy;word`. In plain text, `https://x.test/l’offre?t=1` is listed as `https://x.test/l`.
6. **A dot can be lost after a bare LF.** From a sender that doesn't double dots there, `see` LF `...more` has two dots in `TEXT` and `RAW`. Neither warns of it.
7. **A file can come back short with no warning,** though rule 5 in NOTES.md has no exception. In each of these `FILE` answered, and `SHOW` named no problem:
   - Under the boundary `b`, a file with the lines `one`, `--b`, an empty one and `two` gave `one`.
   - Base64 that had lost its middle line gave `abcghi` for `abcdefghi`.
   - A message that was one forward, cut between two lines, gave what was left.

## 2027-01-07, at 294540e

**Four bugs found,** which are now fixed, as is the last review's first gap. This review looked where the last one didn't.

### Bugs, worst first
1. **Ordinary prose is taken for a uuencoded file, and goes missing from the text with no warning.**
   - Input: a plain message, from Python's `set_content`, of the four lines `Here is a way to`, `begin 2027 with a saving:`, `$20 OFF` and `Use it.`
   - Right: `TEXT` gives all four lines, and `FILES` is empty. That's what the recipient would see, and there's no `end` line.
   - Seen: `TEXT` gives `Here is a way to\n\nUse it.\n`, and `FIND {"text":"begin 2027"}` gives nothing, against rule 9. `FILES` lists a damaged file named `with a saving:`, and `SHOW` names no problem.
   - The same happens with `begin 100 days early:` above `#12345`. With `begin 2027 at https://x.test/plan?t=1` above a rule of 20 hyphens, `LINKS` is empty too.
2. **An attachment that's a multipart is read as the message's own text, and isn't listed.**
   - Input: a multipart/mixed with the text `See the attached.`, and then a multipart/alternative that has `Content-Disposition: attachment; filename="earlier.eml"`. Its text is `Old code 1111 https://x.test/old`, and its HTML links there too. Python's `MIMEMultipart` wrote it.
   - Right: `TEXT` gives only `See the attached.`, and `FILES` lists `earlier.eml`, as Python's parser does. A disposition covers the whole multipart (RFC 2183), and README.md says that files aren't searched.
   - Seen: `TEXT` has both texts, `HTML` and `LINKS` give the attachment's, and `FILES` is empty. `FIND {"text":"Old code"}` lists the message, and `FIND {"file":"earlier.eml"}` doesn't. `SHOW` names no problem.
3. **Under a memory limit, the server accepts mail that it then can't give back.** I set the limit by `STET_MEMORY`. Stet's documents say that a container's limit takes its place, which I couldn't try.
   - Input: with `STET_MEMORY=512M` and the default options, send 23 messages one at a time, each with a 10 MB file. Each gets a 250. Then ask for `RAW 23` or `FILE 1 1`, with no other client busy.
   - Right: the bytes, or else a 452 when the message was sent. README.md says that new mail is refused when memory is short.
   - Seen: 30 s of silence, `421 Too busy, try again later`, and a closed connection. Each later try did the same, and two more such messages were accepted. `FIND {"text":"code 1234"}` for another test's small message fails that way too, unless it has a `to`.
   - With `1G` it begins at the 24th file of 20 MB. With `256M`, one file of 36 MB on an empty server can't be read. With `2G`, a full server of those was fine.
4. **Under a memory limit, a sender can be cut off with no reply.**
   - Input: with `STET_MEMORY=256M`, send six messages one at a time, each with a 20 MB file.
   - Right: a 452 for the one that doesn't fit, by the same sentence of README.md. It also says that the server sends a 421 if it has to close a connection.
   - Seen: five get a 250. The sixth's connection is reset with no reply to its dot, and the server logs `task stopped: Memory`. With `512M`, so were three of eight that sent 36 MiB files at once to an empty server.

### What else I tried, on the built program
- 530,000 random malformed messages, checking that nothing panics and that `RAW`, `SHOW`, `FILES`, `FILE` and `FIND` agree. 5,000 messages from Go's libraries, and one from curl with a file in each encoding.
- By hand: some 200 MIME trees, encodings, file names, encoded subjects, charsets, pages and URLs, and bodies that look like HTTP or TLS.
- 33 large messages crafted to be slow. None took 9 s, apart from the `SHOW` of a crafted header that NOTES.md allows.
- 40 large sends at once, 60 large reads, 600 searches, and 900 waits that each got their own message.
- Waits of 400 and 600 real seconds, a body sent over eight minutes, idle and stalled clients, half-closed connections, odd options, and a second server on the same port.

### For the owner to decide
I saw each of these. The last review's other six are still open.

1. **A message's body can be listed as a file.** In a multipart/related of plain text and then HTML, `HTML` is null and `LINKS` lacks the HTML's links. If an attached CSV comes before the HTML, `TEXT` is empty. Python's parser reads them that way too, but nothing warns of it.
2. **A named text can replace the body.** In a multipart/alternative of `Your code is 1234` and then an inline `log.txt`, `TEXT` gives only the log, and `FIND` doesn't find the code.
3. **A wait keeps its slot after its client has left.** With a hard limit of 256 open files, 159 abandoned `WAIT 600`s got a new sender a 421, even 10 s after the last had gone. Only a comment in the code says so.
4. **A quoted-printable file loses unencoded blanks at the end of a line,** with no warning. The standard says to drop them, but rule 5 has no exception.
5. **`LINKS` doesn't apply `<base href>`,** so it gives `confirm?t=1` where a reader would go to `https://x.test/app/confirm?t=1`. It also lists a link inside `<p hidden>`, though NOTES.md only mentions CSS.

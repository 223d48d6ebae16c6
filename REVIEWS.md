# Reviews

## 2027-01-06, at 888d355

**No bug found by the review, but the gate then caught a stall that it had missed.** With five slow searches running, a client that connected just after a small `TEXT` could wait seconds for its greeting. That's now fixed, and `check_new_clients_are_greeted` in test/searching.py tests it.

### What I tried, on the built program
- 40,000 random sends, clears, lists and searches on a small server, against a model of its inboxes and its room, with shared and repeated recipients.
- `CLEAR` with quoted, non-ASCII, overlong and malformed addresses; during waits and slow searches; and while eleven clients sent, cleared and waited at once.
- Filling the 1 GiB with invoices and clearing them by address, four times, with no growth in memory. Clearing 20,000 addresses took 0.6 s.
- 4,000 random messages from Python's libraries, comparing subjects, names, text and files. By hand: odd MIME trees, charsets and HTML, broken encodings, and prose that looks like uuencode or a boundary.
- Nine large or crafted messages of up to 49 MiB, where no request took 3 s, and both sides of the 50 MiB limit. With 16 searches of 45 MiB mail running, other clients waited 0.05 s at most, so that trial missed the stall.
- Pipelined commands, a reset, commands inside a body and a sign-in, a body cut off at its dot, and a shutdown during waits.

### For the owner to decide
README.md or NOTES.md allows each of these, but each could hurt a user. I saw them all. The likeliest are first.

1. **An empty address clears everyone's mail.** `CLEAR` and a space, which is what `f"CLEAR {address}"` sends if the address is empty, removed every test's mail. `CLEAR <>` removes none. Should the first be refused, or the example use brackets?
2. **A standing Bcc still fills the server.** With `--max-total-size 9000`, I sent each message to its own address and to `audit@x`, and then cleared its own address. The third got a 452. A test can't clear `audit@x` without taking other tests' copies from that inbox.
3. **One test's mail can fail another's search.** While a message of 10,001 parts is kept for anyone, `FIND {"text":"hello"}` answers `too_complex`. A `to` avoids it.
4. **A file's name can lose its start.** `Invoice 1/2027.pdf` is listed as `2027.pdf`. `Q: answers.pdf` loses its `Q:`, as if that were a drive, and `FIND` by the name that was sent gives nothing. NOTES.md only mentions folders.
5. **The words and links aren't always those that a reader sees.** A link with `display:none` is in `TEXT` and `LINKS`, so a test passes though nobody could click it. The `text` `password` doesn't find `pass&shy;word`. In plain text, `https://x.test/l’offre?t=1` is listed as `https://x.test/l`.
6. **A dot can be lost after a bare LF.** From a sender that doesn't double dots there, `see` LF `...more` has two dots in `TEXT` and `RAW`. Neither warns of it.
7. **A file can come back short with no warning,** though rule 5 in NOTES.md has no exception. In each of these `FILE` answered, and `SHOW` named no problem:
   - Under the boundary `b`, a file with the lines `one`, `--b`, an empty one and `two` gave `one`.
   - Base64 that had lost its middle line gave `abcghi` for `abcdefghi`.
   - A message that was one forward, cut between two lines, gave what was left.

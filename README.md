# Test Mail Catcher

An SMTP server that traps an application's outgoing mail, takes each message apart, and lets tests ask what every recipient would have seen. It never passes mail on.

    stet build
    tmp/main --port 1025

Point your application at 127.0.0.1:1025, with no TLS. It needn't sign in, but if it does, any name and password are accepted. Mail stays in memory until a test clears it or the server stops.

| Option | Default | Meaning |
|-|-|-|
| `--host` | 127.0.0.1 | Where to listen. Anyone who can connect can read and clear all the mail. |
| `--port` | 1025 | With 0 it picks a free port. Either way it prints `listening on port N` once it's ready. |
| `--max-message-size` | 52428800 (50 MiB) | You can lower this. A larger message gets a 552. |
| `--max-total-size` | 1073741824 (1 GiB) | Past this, new mail gets a 452. Old mail is never dropped. |

### Under a memory limit

The limit is `STET_MEMORY`, as in `STET_MEMORY=512M`, or else the container's or the machine's memory. The server keeps enough of it free to read and search every message that it has accepted. A message that wouldn't leave that much gets a 452 after its dot, and the connection goes on. While other clients are busy, a request may have to wait for memory, or be refused for lack of it.

Mail can fill about half of the limit, or less if some of it is very large. These sizes are as sent, so a 10 MB file in Base64 is about 14 MB.

| Limit | Mail with 100 KB files | Messages with a 10 MB file | The largest message with a file |
|-|-|-|-|
| 256M | 120 MB | 8 | 33 MB |
| 512M | 240 MB | 20 | 50 MiB |
| 1G | 490 MB | 41 | 50 MiB |
| 2G | 990 MB | 78, which is the default total size | 50 MiB |

A text takes more to read than a file does. So the largest is a little smaller, or about a third of the size if it's in a charset such as Windows-874, and smaller too if it has tens of thousands of links or parts.

## A test

This uses [client/inspector.py](client/inspector.py). Run it from the project's top while the server is running.

```python
import json
import smtplib
from email.message import EmailMessage
from client.inspector import Inspector

mail = Inspector(port=1025)
mark = mail.ask("MARK")

# Your application does this part.
message = EmailMessage()
message["From"], message["To"], message["Subject"] = "app@example.com", "ann@example.com", "Welcome"
message.set_content("Confirm at https://example.com/confirm?token=abc.")
message.add_attachment(b"%PDF\x00\xff", "application", "pdf", filename="terms.pdf")
with smtplib.SMTP("127.0.0.1", 1025) as server:
    server.send_message(message)

wanted = {"to": "ann@example.com", "subject": "Welcome", "after": mark, "wait": 5}
[found] = mail.ask(f"FIND {json.dumps(wanted)}")
assert mail.ask(f"LINKS {found['id']}")[0]["url"] == "https://example.com/confirm?token=abc"
assert mail.ask(f"FILE {found['id']} 1") == b"%PDF\x00\xff"

mail.ask("CLEAR ann@example.com")
```

## Inspection mode

Connect to the SMTP port, read the `220` line, send `INSPECT` in place of a greeting, and read the `250` line. Then send a request on each line. Its answer is one of these:

- `OK`, and a JSON value on the same line.
- `BYTES n` on a line, and then exactly n bytes.
- `ERR`, a word and an explanation. The word is `bad_request`, `no_message`, `no_part`, `damaged`, `too_complex` or `timed_out`.

If the server has to close the connection, as after five idle minutes, it sends a `421` line.

| Request | Answer |
|-|-|
| `LIST address` | That recipient's messages, oldest first: `[{id, sender, recipients, subject, received, size}]`. The sender and recipients are the envelope's. The word alone lists all the mail. |
| `WAIT seconds count address` | The same, once that recipient has at least `count` messages. It can wait up to 600 seconds. |
| `MARK` | The id of the last message that was accepted, or 0 if there's been none. `CLEAR` doesn't change it. |
| `FIND {…}` | As `LIST`, with the messages that meet every condition in that JSON object. `FIND {}` lists them all. |
| `SHOW id` | The fields that `LIST` gives, with `headers: [{name, value}]` unfolded and decoded, `parts: [{number, depth, content_type, name}]`, and `problems`, which names any faults in the MIME structure, and `ambiguous_dots`. |
| `TEXT id` | The plain text. For a message that has only HTML, it's that HTML's words. |
| `HTML id` | The HTML, or null. |
| `LINKS id` | `[{url, text, version}]`, where `version` is `plain` or `html`. |
| `FILES id` | Attachments, inline images and forwarded messages: `[{number, name, content_type, content_id, size}]`. A multipart inside the message that's marked `attachment` is one file, and nothing in it is the message's own text, link or file. |
| `FILE id number` | That file's decoded bytes. |
| `PART id number` | The decoded bytes of any part that `SHOW` lists, even one inside a forwarded message or an attached multipart. |
| `RAW id` | The whole message's bytes, as the application wrote them, apart from the dots described below. |
| `CLEAR address` | Empties that recipient's inbox, and says how many messages it had. The address is written and compared as `LIST`'s is, and no character is a wildcard. |
| `CLEAR` | Removes everyone's mail, and says how many messages there were. Tests that share a server should each clear their own address instead. |
| `QUIT` | `null`, and the connection closes. |

`LIST` or `CLEAR` with only whitespace after it is a `bad_request`, so an empty address is never taken for everyone's.

A message with several recipients stays in the others' inboxes when one is cleared, with its envelope unchanged. Once the last is cleared, it's gone and its room is free, so a test should clear every address that it sent to. A standing Bcc, such as an audit address that gets a copy of everything, fills the server unless it's cleared too. Mail that's cleared from an inbox no longer counts toward a wait on that inbox.

`FIND` takes these conditions:

| Key | A message meets it if |
|-|-|
| `to` | `LIST` of that address has it. |
| `sender` | That's its envelope's sender, compared as addresses are. `""` is the empty sender. |
| `after` | Its id is greater than this whole number, such as one that `MARK` gave. |
| `subject` | The subject that `LIST` gives contains this phrase. |
| `text` | Its plain text contains this phrase, or its HTML's words do, as `TEXT` would give them if there were no plain version. Files and forwarded messages aren't searched. |
| `link` | A URL that `LINKS` gives contains exactly this. |
| `file` | `FILES` lists exactly this name, even if that file is damaged. |
| `headers` | For each name and value in this object, `SHOW` gives a header with that name, in either ASCII case, and exactly that value. |

The last four need a message to be taken apart. If one that meets the other conditions is too complex for that, the answer is `too_complex`, with its id in the explanation. It's never silently left out.

In a phrase, ASCII letters match in either case, and any run of whitespace, with line breaks and no-break spaces, counts as one space on both sides. No character is a wildcard.

To wait for mail, add `wait`, in whole seconds from 0 to 600, and perhaps `count`, which is 1 or more, and is 1 if it's left out. `FIND` then answers as soon as at least `count` kept messages match, and lists all that do, or else answers `timed_out`. Mail that's already there is searched in full, even with a `wait` of 0, and mail that's cleared meanwhile no longer counts. Without `wait` it answers at once, perhaps with an empty list.

An unknown or repeated key, a value of the wrong type or out of range, an empty string for any key but `sender`, and `count` without `wait` are a `bad_request`.

**A uuencoded block in the plain text** is a file only if its `end` line comes before the next block begins and before that text ends. Otherwise it's text, exactly as written. Prose can't always be told from such a file, so the rule has a limit each way. A real file that was cut off is shown as text, with no warning. And prose that begins like a block, as `begin 2027 with a saving:` above `$20 OFF` does, is taken for a file as far as any later line that's just `end`.

**Two dots after a bare LF** are kept as one, since senders such as Python's `sendmail` double a dot there. Another sender may have meant both, so `SHOW` names the problem `ambiguous_dots`, and a file or part that lost such a dot is `damaged`. `TEXT`, `HTML`, `LINKS` and `RAW` give no such warning, and answer with the dot removed. Mail whose lines all end with CR LF never has this problem.

## How sure it is

**No mail can leave.** The compiler checks that the program only listens, and never connects out, writes a file or runs another program. It also checks that the code for a connection never prints or logs, so no password is printed.

**Proved,** each with the place where its proof stops. For all of them, it's only tested that a line is understood as the right command or request, with the right address or conditions, that it's then passed on to be run, and that an answer's JSON is written correctly.

*Sending*
- A reset, a new greeting and a message, whether it's kept or refused, all leave no recipients behind.
- An accepted MAIL begins an empty envelope, and an accepted RCPT adds its own address. NOOP, VRFY and a refused command leave the envelope as it was.
- A command that's run is only refused if it's out of order or over a limit. The body or sign-in that follows it may still be refused.
- A command that's run gets its reply unless the connection ends first, and a refusal is a 4xx or a 5xx. That an accepted command's code is the right one is only tested.
- AUTH never changes the envelope, and a sign-in only begins after a greeting and between messages. It reads one line after each 334, so that line isn't left to be run as a command, and it sends only fixed prompts. Which answers get a 235, a 500, a 501 or a 504 is only tested.
- A command is never the end of a line that was too long. That one of 2,048 bytes is accepted is only tested.
- A kept message is every line between DATA and the first lone dot, in order, each less its leading dot and the first of two after a bare LF, under the envelope that its commands built. Stet's listener splits the input into lines. That it ends them only at CR LF is only tested, and given that, no byte of a kept message is skipped.
- A body is only refused after its dot. It gets a 552 just if it's too large, and is otherwise only refused for lack of room or memory. Judging that memory is short, and not running out of it before the reply, are only tested.
- The reply to a body is a 250 if the message was kept, and a 4xx or a 5xx if it wasn't. If the connection ends just then, the message may be kept with no reply. The id in the reply is only tested.

*Keeping*
- A message goes to the inbox of each recipient that its envelope names, once and in order of arrival, and to no others. It stays there until that inbox or all the mail is cleared. A message that there's no room for changes nothing.
- Clearing an address empties its inbox and changes no other. A message is kept just as long as some inbox has it.
- A message is only kept after a check that memory is free for reading it, and for the kept message that takes the most. That those estimates are enough is only tested.
- The room that's left is always the total size less what the kept messages count for, as NOTES.md gives it. `CLEAR` with no address removes all the mail and frees all the room, and no id is used twice.
- Mail is only removed by a line that says `CLEAR`, from a client that hasn't greeted, and everyone's only by a line that has nothing after that word, not even a space.

*Inspecting*
- `LIST` and `WAIT` list each message of the inbox that was asked for, once and in order, and `WAIT` only does so after seeing enough messages there. When `WAIT` times out is only tested, and so is what happens when a `CLEAR` comes at the same moment.
- A request about a message is answered from the one with that id. That a sound message or file isn't refused, as `damaged`, `no_part` or `too_complex`, is only tested.
- `RAW` sends exactly the kept bytes. `FILE` sends exactly what the strict decoder of Stet's MIME library made of that file. Finding the file, and that those bytes are the original's, are only tested.
- `FILE` refuses a file that runs to the end of a multipart with no closing boundary, at any depth, and one that has an ambiguous dot. Finding the boundaries and those dots, and noticing other damage, are only tested.

*Searching*
- A search can't add or remove mail, and `FIND` never answers with fewer messages than it waited for.
- `FIND` only lists messages that it judged to match, from the inbox that `to` names and with ids above `after`. Judging whether a message meets the other conditions is only tested.
- The search finds each match that was accepted in time, unless that message is itself cleared. If no mail is cleared meanwhile, it finds them once each and oldest first, and only times out if they're too few. That the answer then has all that the search found, in that order, is only tested.
- It's also only tested that `FIND` leaves out mail that's cleared while it runs, waits for the right time, and answers `too_complex` just when it should, and that `MARK` sends the right id.
- Parsing the request and that test of the conditions are only tested. So are `MARK`'s answer, working out the deadline, answering promptly, leaving out cleared mail, the order of a list and timing out when mail is cleared meanwhile, and which message is named as too complex.

**Checked as it runs:** taking a message apart is stopped at 1 GiB or 30 seconds, or sooner if memory runs out.

**Only tested:** that files match their originals byte for byte, and that one with a reused boundary, a faulty header or a short uuencoded line is refused; `SHOW`, `PART`, `FILES`, `TEXT`, `HTML` and `LINKS`; timeouts and shutdown. The tests use generated files, generated bodies in small packets, messages cut at every line, broken headers and reused boundaries, a plain model of the whole server, mail written by Python's own libraries, clients that act at once, searches of 20,000 orders, 20,000 addresses cleared one by one, messages of the largest size, and servers that are filled under a memory limit.

**Can't be noticed:** damage that leaves a well-formed message. A file comes back short, with no warning, if a line of it is the boundary that opens the next part, if it's all of a forwarded message that was cut off between two lines, or if it has lost the whole of an encoded line.

## The code

In src/, **talk** handles an SMTP connection, using **commands**, **envelope**, **session**, **sign_in** and **body**, and hands each message to the **mailroom** if **memory** allows. **inspect** handles inspection mode, using **requests** and **views**. **search** carries out a `FIND`, using **conditions** and **phrases**, and **limited** keeps slow reading from holding up other clients. **letter** takes a message apart with Stet's MIME library, **contents** sorts the parts into its text and its files, **framing** finds those whose edges are in doubt, **uuencode** finds blocks with no end and lines that were cut short, and **reading**, **tables** and **urls** find its words and links.

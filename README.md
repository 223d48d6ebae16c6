# Test Mail Catcher

This is an SMTP server for testing an application's email without reaching real people. It traps the application's outgoing mail, takes each message apart, and lets your tests ask what every recipient would have seen. It never passes mail on.

## Running it

Build the server and start it from the project's top.

    stet build
    tmp/main --port 1025

Point your application at 127.0.0.1:1025, with no TLS. It needn't sign in, but if it does, any name and password are accepted. Mail stays in memory until a test clears it or the server stops.

## A first test

This test sends a message, waits for it, and checks its link and its file. It uses [client/inspector.py](client/inspector.py), which you can copy into your own suite. While the server is running, save the test at the project's top and run it with `python3`. It prints nothing if it passes.

```python
import json
import smtplib
from email.message import EmailMessage
from client.inspector import Inspector

mail = Inspector(port=1025)
mark = mail.ask("MARK")

# Your application does this part.
message = EmailMessage()
message["From"], message["To"], message["Subject"] = "app@example.com", "ann@example.com", "Welcome"
message.set_content("Confirm at https://example.com/confirm?token=abc.")
message.add_attachment(b"%PDF\x00\xff", "application", "pdf", filename="terms.pdf")
with smtplib.SMTP("127.0.0.1", 1025) as server:
    server.send_message(message)

wanted = {"to": "ann@example.com", "subject": "Welcome", "after": mark, "wait": 5}
[found] = mail.ask(f"FIND {json.dumps(wanted)}")
assert mail.ask(f"LINKS {found['id']}")[0]["url"] == "https://example.com/confirm?token=abc"
assert mail.ask(f"FILE {found['id']} 1") == b"%PDF\x00\xff"

mail.ask("CLEAR ann@example.com")
```

## Options

| Option | Default | Meaning |
|-|-|-|
| `--host` | 127.0.0.1 | Where to listen. Anyone who can connect can read and clear all the mail. |
| `--port` | 1025 | With 0 it picks a free port. Either way it prints `listening on port N` once it's ready. |
| `--max-message-size` | 52428800 (50 MiB) | You can lower this. A larger message gets a 552. |
| `--max-total-size` | 1073741824 (1 GiB) | Past this, new mail gets a 452. Old mail is never dropped. |

The program exits with 2 if an option is wrong, and with 1 if it can't listen.

## Inspection mode

A test in any language can do what that client does. Connect to the SMTP port, read the `220` line, send `INSPECT` in place of a greeting, and read the `250` line. Then send a request on each line. Its answer is one of these:

- `OK`, and a JSON value on the same line.
- `BYTES n` on a line, and then exactly n bytes.
- `ERR`, a word and an explanation. The word is `bad_request`, `no_message`, `no_part`, `damaged`, `too_complex` or `timed_out`.

If the server has to close the connection, as after five idle minutes, it sends a `421` line.

| Request | Answer |
|-|-|
| `LIST address` | That recipient's messages, oldest first: `[{id, sender, recipients, subject, received, size}]`. The sender and recipients are the envelope's. The word alone lists all the mail. |
| `WAIT seconds count address` | The same, once that recipient has at least `count` messages. It can wait up to 600 seconds. |
| `MARK` | The id of the last message that was accepted, or 0 if there's been none. `CLEAR` doesn't change it. |
| `FIND {…}` | As `LIST`, with the messages that meet every condition in that JSON object. `FIND {}` lists them all. |
| `SHOW id` | The fields that `LIST` gives, with `headers: [{name, value}]` unfolded and decoded, `parts: [{number, depth, content_type, name}]`, and `problems`, which names any faults in the MIME structure, and `ambiguous_dots`. |
| `TEXT id` | The plain text. For a message that has only HTML, it's that HTML's words. |
| `HTML id` | The HTML, or null. |
| `LINKS id` | `[{url, text, version}]`, where `version` is `plain` or `html`. |
| `FILES id` | Attachments, inline images and forwarded messages: `[{number, name, content_type, content_id, size}]`. A multipart inside the message that's marked `attachment` is one file, and nothing in it is the message's own text, link or file. |
| `FILE id number` | That file's decoded bytes. |
| `PART id number` | The decoded bytes of any part that `SHOW` lists, even one inside a forwarded message or an attached multipart. |
| `RAW id` | The whole message's bytes, as the application wrote them, apart from the dots described below. |
| `CLEAR address` | Empties that recipient's inbox, and says how many messages it had. The address is written and compared as `LIST`'s is, and no character is a wildcard. |
| `CLEAR` | Removes everyone's mail, and says how many messages there were. Tests that share a server should each clear their own address instead. |
| `QUIT` | `null`, and the connection closes. |

### Clearing

`LIST` or `CLEAR` with only whitespace after it is a `bad_request`, so an empty address is never taken for everyone's.

A message with several recipients stays in the others' inboxes when one is cleared, with its envelope unchanged. Once the last is cleared, it's gone and its room is free, so a test should clear every address that it sent to. A standing Bcc, such as an audit address that gets a copy of everything, fills the server unless it's cleared too. Mail that's cleared from an inbox no longer counts toward a wait on that inbox.

### Searching

`FIND` takes these conditions:

| Key | A message meets it if |
|-|-|
| `to` | `LIST` of that address has it. |
| `sender` | That's its envelope's sender, compared as addresses are. `""` is the empty sender. |
| `after` | Its id is greater than this whole number, such as one that `MARK` gave. |
| `subject` | The subject that `LIST` gives contains this phrase. |
| `text` | Its plain text contains this phrase, or its HTML's words do, as `TEXT` would give them if there were no plain version. Files and forwarded messages aren't searched. |
| `link` | A URL that `LINKS` gives contains exactly this. |
| `file` | `FILES` lists exactly this name, even if that file is damaged. |
| `headers` | For each name and value in this object, `SHOW` gives a header with that name, in either ASCII case, and exactly that value. |

The last four need a message to be taken apart. If one that meets the other conditions is too complex for that, the answer is `too_complex`, with its id in the explanation. It's never silently left out.

In a phrase, ASCII letters match in either case, and any run of whitespace, with line breaks and no-break spaces, counts as one space on both sides. No character is a wildcard.

To wait for mail, add `wait`, in whole seconds from 0 to 600, and perhaps `count`, which is 1 or more, and is 1 if it's left out. `FIND` then answers as soon as at least `count` kept messages match, and lists all that do, or else answers `timed_out`. Mail that's already there is searched in full, even with a `wait` of 0, and mail that's cleared meanwhile no longer counts. Without `wait` it answers at once, perhaps with an empty list.

An unknown or repeated key, a value of the wrong type or out of range, an empty string for any key but `sender`, and `count` without `wait` are a `bad_request`.

### Mail that can be read in two ways

**A uuencoded block in the plain text** is a file only if its `end` line comes before the next block begins and before that text ends. Otherwise it's text, exactly as written. Prose can't always be told from such a file, so the rule has a limit each way. A real file that was cut off is shown as text, with no warning. And prose that begins like a block, as `begin 2027 with a saving:` above `$20 OFF` does, is taken for a file as far as any later line that's just `end`.

**Two dots after a bare LF** are kept as one, since senders such as Python's `sendmail` double a dot there. Another sender may have meant both, so `SHOW` names the problem `ambiguous_dots`, and a file or part that lost such a dot is `damaged`. `TEXT`, `HTML`, `LINKS` and `RAW` give no such warning, and answer with the dot removed. Mail whose lines all end with CR LF never has this problem.

## Under a memory limit

The limit is `STET_MEMORY`, as in `STET_MEMORY=512M`, or else the container's or the machine's memory. The server keeps enough of it free to read and search every message that it has accepted. A message that wouldn't leave that much gets a 452 after its dot, and the connection goes on. While other clients are busy, a request may have to wait for memory, or be refused for lack of it.

Mail can fill about half of the limit, or less if some of it is very large. These sizes are as sent, so a 10 MB file in Base64 is about 14 MB.

| Limit | Mail with 100 KB files | Messages with a 10 MB file | The largest message with a file |
|-|-|-|-|
| 256M | 120 MB | 8 | 33 MB |
| 512M | 240 MB | 20 | 50 MiB |
| 1G | 490 MB | 41 | 50 MiB |
| 2G | 990 MB | 78, which is the default total size | 50 MiB |

A text takes more to read than a file does. So the largest is a little smaller, or about a third of the size if it's in a charset such as Windows-874, and smaller too if it has tens of thousands of links or parts.

## How sure it is

**No mail can leave.** The compiler checks that the program only listens, and never connects out, writes a file or runs another program. It also checks that the code for a connection never prints or logs, so no password is printed.

### What is proved

These rules are proved for every input. Each one starts from a command or a request that has already been parsed, and ends before an answer's JSON is written.

- A reset, a new greeting and a message, whether it's kept or refused, all leave no recipients behind. Signing in never changes the envelope.
- A kept message is every line between DATA and the first lone dot, under the envelope that its commands built. A line only loses its leading dot, and the first of two after a bare LF.
- The reply to a body is a 250 if the message was kept, and a 4xx or a 5xx if it wasn't. If the connection ends just then, the message may be kept with no reply.
- A message is only kept after a check that there's room for it, and memory to read it.
- A message goes to the inbox of each recipient that its envelope names, once, and to no others. It stays there until that inbox or all the mail is cleared, and its room is freed when no inbox has it.
- Clearing an address changes no other inbox. Only the bare word `CLEAR` removes everyone's mail, and a client that has greeted can't clear any.
- `LIST` and `WAIT` list each message of the inbox that was asked for, once and in order.
- `RAW` sends exactly the kept bytes, and `FILE` sends exactly what the strict decoder of Stet's MIME library made of the file.
- A search can't add or remove mail. `FIND` only lists messages that it judged to match, and never fewer than it waited for.

`stet prove --list-claims` prints these in full, along with the smaller rules.

### What is only tested

- The tests show that the input is split into the right lines, that each is understood and run as the right command or request, and that the answer is written correctly.
- They show that the right file is found and matches its original byte for byte, that a damaged one is refused, and that a sound one isn't.
- They cover what `SHOW`, `PART`, `FILES`, `TEXT`, `HTML`, `LINKS` and `MARK` give.
- They show that `FIND` judges its conditions rightly, answers with all its matches in order, leaves out cleared mail, and says `too_complex` just when it should.
- They cover how long a wait lasts, what happens when a `CLEAR` comes during one, timeouts and shutdown.
- They show that the estimates of memory are enough.

The tests use generated and damaged messages, a plain model of the whole server, mail that Python's own libraries wrote, clients that act at once, the largest sizes, and servers that are filled under a memory limit. `stet test --scripts` runs them all.

One limit is checked as the program runs: taking a message apart is stopped at 1 GiB or 30 seconds, or sooner if memory runs out.

### What can't be noticed

Damage that leaves a well-formed message can't be noticed. A file comes back short, with no warning, if a line of it is the boundary that opens the next part, if it's all of a forwarded message that was cut off between two lines, or if it has lost the whole of an encoded line.

## The code

The modules are in src/, and **main** starts the server.

- **talk** runs an SMTP connection's commands, using **lines**, **commands**, **envelope**, **session**, **sign_in** and **replies**.
- **intake** reads the body after DATA. **dots** removes the dots that SMTP added, and **body** holds the content as it arrives.
- **mailroom** keeps the messages and the inboxes. **memory** estimates what a message takes to read, and keeps that much free.
- **inspect** handles inspection mode, using **requests**, **views** and **refusals**. **search** carries out a `FIND`, using **conditions** and **phrases**. Both wait for mail through **waiting**, and **limited** keeps their slow reading from holding up other clients.
- **letter** takes a message apart with Stet's MIME library, and has a file in src/letter/ for each of its headers, outline, text, links and files. **contents** sorts the parts into text and files, and **framing** finds those whose edges are in doubt. **uuencode** finds blocks with no end and lines that were cut short, and **reading**, **tables** and **urls** find a text's words and links.

A module's tests are beside it. Those in src/main.tests and src/scenes/ run the whole server on a simulated network, and the scripts in test/ run the built program. [NOTES.md](NOTES.md) has the rules that must always hold, and the finer points that this page leaves out.

#!/usr/bin/env python3
"""Runs searches that take real time, while other clients send, read and clear mail."""
import concurrent.futures
import email.message
import email.policy
import json
import time

from support.catcher import PORT, Inspector, Refused, connect, running

ORDERS = 20_000

# A search of this takes about a second.
SLOW_MAIL = b"Content-Type: text/html\r\n\r\n" + b"<p>a &amp; b</p>\r\n" * 2_500_000


def order_template():
    message = email.message.EmailMessage(email.policy.SMTP)
    message["Subject"], message["X-Order"] = "Your order", "NUMBER"
    line = "Thank you for shopping at our café. We hope to see you again soon."
    message.set_content(f"{line}\n" * 20 + "Order NUMBER has\nshipped.\n", cte="quoted-printable")
    rows = f'<tr><td style="padding: 8px; color: #333">{line}</td></tr>\n' * 40
    page = f'<table>{rows}</table>\n<a href="https://x.test/NUMBER/">Parcel <b>NUMBER</b>.</a>\n'
    message.add_alternative(page, "html", cte="quoted-printable")
    message.add_attachment(bytes(2000), "application", "pdf", filename="NUMBER.pdf")
    return message.as_bytes()


def send(recipient, contents):
    """Returns the messages' ids."""
    ids = []
    with connect() as app:
        app.helo()
        for content in contents:
            app.send(f"MAIL FROM:<>\r\nRCPT TO:<{recipient}>\r\nDATA\r\n".encode() + content + b".\r\n")
            code, text = [app.getreply() for _ in range(4)][-1]
            assert code == 250, text
            ids.append(int(text.split()[-1]))
    return ids


def find(**query):
    """Asks on a connection of its own. Returns the ids, or the word that it's refused with."""
    inspector = Inspector(port=PORT)
    try:
        return [found["id"] for found in inspector.ask(f"FIND {json.dumps(query)}")]
    except Refused as error:
        return str(error).split()[1]
    finally:
        inspector.close()


def start_finding(pool, **query):
    """Returns a search that's under way."""
    search = pool.submit(find, **query)
    time.sleep(0.2)
    return search


def check_many_orders(inspector, pool):
    template = order_template()
    ids = send("ann@x", (template.replace(b"NUMBER", b"%d" % number) for number in range(ORDERS)))

    began = time.monotonic()
    assert find(text="order 19999 has shipped", wait=0) == [ids[19_999]]
    seconds = time.monotonic() - began
    assert seconds < 15, seconds  # It takes about two on an idle machine.

    assert find(text="parcel 777.") == find(link="/777/") == [ids[777]]
    assert find(file="777.pdf") == find(headers={"x-order": "777"}) == [ids[777]]
    assert find(text="café", count=ORDERS, wait=0) == ids


def check_others_go_on(inspector, pool):
    send("slow@x", [SLOW_MAIL] * 2)
    searches = [start_finding(pool, to="slow@x", text="missing") for _ in range(5)]
    [id] = send("bob@x", [b"\r\nHi\r\n"])
    assert inspector.ask(f"TEXT {id}") == "Hi\n"
    assert find(to="bob@x", text="hi") == [id]
    assert not searches[-1].done()
    assert [search.result() for search in searches] == [[]] * 5


def check_new_clients_are_greeted(inspector, pool):
    """A read among slow searches can look like overload, but nobody waits for a search to end."""
    send("slow@x", [b"Content-Type: text/html\r\n\r\n" + (b"<p>a" * 20 + b"\r\n") * 600_000])
    searches = [pool.submit(find, to="slow@x", text="missing") for _ in range(5)]
    time.sleep(0.3)
    for _ in range(20):
        [id] = send("bob@x", [b"\r\nHi\r\n"])
        assert inspector.ask(f"TEXT {id}") == "Hi\n"
        time.sleep(0.01)
    assert not any(search.done() for search in searches)
    assert [search.result() for search in searches] == [[]] * 5


def check_search_that_ends_late(inspector, pool):
    """Both messages arrive while the slow mail is being searched, but only one comes in time."""
    send("slow@x", [SLOW_MAIL] * 5)
    search = start_finding(pool, text="refund", wait=2)
    in_time = send("ann@x", [b"\r\nRefund\r\n"])
    time.sleep(3)
    send("ann@x", [b"\r\nRefund\r\n"])
    assert search.result() == in_time


def check_clear_during_search(inspector, pool):
    send("ann@x", [b"\r\nRefund\r\n"])
    send("slow@x", [SLOW_MAIL] * 4)
    at_once, waiting = start_finding(pool, text="refund"), start_finding(pool, text="refund", wait=60)
    inspector.ask("CLEAR")
    assert at_once.result() == []
    ids = send("ann@x", [b"\r\nRefund\r\n"])
    assert waiting.result() == ids


def check_one_inbox_cleared_during_search(inspector, pool):
    """Bob has a match on each side of the slow mail, and Ann's last is beyond them all."""
    refund = b"\r\nRefund\r\n"
    ids = send("ann@x", [refund])
    send("bob@x", [refund] + [SLOW_MAIL] * 4 + [refund])
    ids += send("ann@x", [refund])
    at_once, waiting = start_finding(pool, text="refund"), start_finding(pool, text="refund", count=3, wait=60)
    assert inspector.ask("CLEAR bob@x") == 6
    assert at_once.result() == ids
    ids += send("bob@x", [refund])
    assert waiting.result() == ids


with concurrent.futures.ThreadPoolExecutor(5) as pool, running() as inspector:
    for check in [
        check_many_orders,
        check_others_go_on,
        check_new_clients_are_greeted,
        check_search_that_ends_late,
        check_clear_during_search,
        check_one_inbox_cleared_during_search,
    ]:
        check(inspector, pool)
        inspector.ask("CLEAR")

#!/usr/bin/env python3
"""Runs searches that take real time, while other clients send, read and clear mail."""
import concurrent.futures
import contextlib
import email.message
import email.policy
import time

from support.catcher import PORT, Inspector, found_by, keep, running

ORDERS = 20_000

# A search of this takes about a second.
SLOW_MAIL = b"Content-Type: text/html\r\n\r\n" + b"<p>a &amp; b</p>\r\n" * 2_500_000


def order_template():
    message = email.message.EmailMessage(email.policy.SMTP)
    message["Subject"], message["X-Order"] = "Your order", "NUMBER"
    line = "Thank you for shopping at our café. We hope to see you again soon."
    message.set_content(f"{line}\n" * 20 + "Order NUMBER has\nshipped.\n", cte="quoted-printable")
    rows = f'<tr><td style="padding: 8px; color: #333">{line}</td></tr>\n' * 40
    page = f'<table>{rows}</table>\n<a href="https://x.test/NUMBER/">Parcel <b>NUMBER</b>.</a>\n'
    message.add_alternative(page, "html", cte="quoted-printable")
    message.add_attachment(bytes(2000), "application", "pdf", filename="NUMBER.pdf")
    return message.as_bytes()


def found_alone(**query):
    """Searches on a connection of its own."""
    with contextlib.closing(Inspector(port=PORT)) as inspector:
        return found_by(inspector, **query)


def start_finding(pool, **query):
    """Returns a search that's under way."""
    search = pool.submit(found_alone, **query)
    time.sleep(0.2)
    return search


def check_many_orders(inspector, pool):
    template = order_template()
    ids = keep(template.replace(b"NUMBER", b"%d" % number) for number in range(ORDERS))

    began = time.monotonic()
    assert found_by(inspector, text="order 19999 has shipped", wait=0) == [ids[19_999]]
    seconds = time.monotonic() - began
    assert seconds < 15, seconds  # It takes about two on an idle machine.

    assert found_by(inspector, text="parcel 777.") == found_by(inspector, link="/777/") == [ids[777]]
    assert found_by(inspector, file="777.pdf") == found_by(inspector, headers={"x-order": "777"}) == [ids[777]]
    assert found_by(inspector, text="café", count=ORDERS, wait=0) == ids


def check_others_go_on(inspector, pool):
    keep([SLOW_MAIL] * 2, to=["slow@x"])
    searches = [start_finding(pool, to="slow@x", text="missing") for _ in range(5)]
    [id] = keep([b"\r\nHi\r\n"], to=["bob@x"])
    assert inspector.ask(f"TEXT {id}") == "Hi\n"
    assert found_alone(to="bob@x", text="hi") == [id]
    assert not searches[-1].done()
    assert [search.result() for search in searches] == [[]] * 5


def check_new_clients_are_greeted(inspector, pool):
    """A read among slow searches can look like overload, but nobody waits for a search to end."""
    keep([b"Content-Type: text/html\r\n\r\n" + (b"<p>a" * 20 + b"\r\n") * 600_000], to=["slow@x"])
    searches = [pool.submit(found_alone, to="slow@x", text="missing") for _ in range(5)]
    time.sleep(0.3)
    for _ in range(20):
        [id] = keep([b"\r\nHi\r\n"], to=["bob@x"])
        assert inspector.ask(f"TEXT {id}") == "Hi\n"
        time.sleep(0.01)
    assert not any(search.done() for search in searches)
    assert [search.result() for search in searches] == [[]] * 5


def check_search_that_ends_late(inspector, pool):
    """Both messages arrive while the slow mail is being searched, but only one comes in time."""
    keep([SLOW_MAIL] * 5, to=["slow@x"])
    search = start_finding(pool, text="refund", wait=2)
    in_time = keep([b"\r\nRefund\r\n"])
    time.sleep(3)
    keep([b"\r\nRefund\r\n"])
    assert search.result() == in_time


def check_clear_during_search(inspector, pool):
    keep([b"\r\nRefund\r\n"])
    keep([SLOW_MAIL] * 4, to=["slow@x"])
    at_once, waiting = start_finding(pool, text="refund"), start_finding(pool, text="refund", wait=60)
    inspector.ask("CLEAR")
    assert at_once.result() == []
    ids = keep([b"\r\nRefund\r\n"])
    assert waiting.result() == ids


def check_one_inbox_cleared_during_search(inspector, pool):
    """Bob has a match on each side of the slow mail, and Ann's last is beyond them all."""
    refund = b"\r\nRefund\r\n"
    ids = keep([refund])
    keep([refund] + [SLOW_MAIL] * 4 + [refund], to=["bob@x"])
    ids += keep([refund])
    at_once, waiting = start_finding(pool, text="refund"), start_finding(pool, text="refund", count=3, wait=60)
    assert inspector.ask("CLEAR bob@x") == 6
    assert at_once.result() == ids
    ids += keep([refund], to=["bob@x"])
    assert waiting.result() == ids


with concurrent.futures.ThreadPoolExecutor(5) as pool, running() as inspector:
    for check in [
        check_many_orders,
        check_others_go_on,
        check_new_clients_are_greeted,
        check_search_that_ends_late,
        check_clear_during_search,
        check_one_inbox_cleared_during_search,
    ]:
        check(inspector, pool)
        inspector.ask("CLEAR")

test "a recipient is read as it was spelled" {
  for (line, address) in [
    ("RCPT TO:<Ann@Example.com>", "Ann@Example.com"),
    ("rcpt to: <ann+tag@x>  ", "ann+tag@x"),
    ("RCPT TO:<postmaster>", "postmaster"),
    ("RCPT TO:<zoë@bücher.example>", "zoë@bücher.example"),
    (`RCPT TO:<"a > \" b"@x>`, `"a > \" b"@x`),
    ("RCPT TO:<@relay,@other:ann@x>", "ann@x"),
    ("RCPT TO:<ann@[IPv6:::1]>", "ann@[IPv6:::1]"),
  ] {
    expect parse(line) is :recipient(found) and found == address
  }
}

test "an address can have 254 bytes" {
  expect parse("RCPT TO:<{"a".repeat(252)}@x>") is :recipient(_)
  expect parse("RCPT TO:<{"a".repeat(253)}@x>") fails :bad_address
}

test "a malformed recipient is refused" {
  path = each(
    "",
    "<>",
    "ann@x",
    "<ann@x",
    "<ann@x>y",
    "<a b@x>",
    "<<ann@x>>",
    "<a\rb@x>",
    `<"a@x>`,
    "<@x>",
    "<@x:>",
  )
  expect parse("RCPT TO:{path}") fails :bad_address
}

expect parse("MAIL FROM:<>") == :mail(none, none)
expect parse("MAIL FROM:<app@x> body=8bitmime size=12 SMTPUTF8") == :mail("app@x", 12)
expect parse("MAIL FROM:<app@x> AUTH=<> auth=eve+2B@x SIZE=1") == :mail("app@x", 1)
expect parse("MAIL FROM:<app@x> AUTH") fails :unknown_parameter
expect parse("MAIL FROM:<app@x> SIZE=-1") fails :bad_arguments
expect parse("MAIL FROM:<app@x> BODY=BINARYMIME") fails :unknown_parameter
expect parse("RCPT TO:<ann@x> NOTIFY=NEVER") fails :unknown_parameter
expect parse("MAIL TO:<app@x>") fails :bad_arguments
expect parse(concat(["RCPT TO:<", [0xe9], "@x>"])) fails :not_utf8
expect parse("RCPT") fails :bad_arguments

test "whatever follows TO:, a recipient has no control characters" (path: List<u8>) {
  command = parse(concat(["RCPT TO:<", path, ">"])) catch _ { return }
  expect command is :recipient(address) and address.bytes.all(byte => byte >= ' ')
}

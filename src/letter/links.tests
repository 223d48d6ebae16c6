import ../samples { leaf, multipart, page, plain }

test "links come from both versions and what they share, and not from files" {
  wrapped =
    leaf("Content-Transfer-Encoding: quoted-printable", "Go to https://x/?token=3Dab=\r\ncd.")
  versions = multipart("alternative", [wrapped, page(`<a href="https://x/?token=abcd">Go</a>`)])
  notes = leaf("Content-Disposition: attachment; filename=a.txt", "https://file")
  content = multipart("mixed", [versions, notes, plain("https://footer")])
  expect open(content).links() == [
    Link { url: "https://x/?token=abcd", text: "https://x/?token=abcd", version: :plain },
    Link { url: "https://footer", text: "https://footer", version: :plain },
    Link { url: "https://x/?token=abcd", text: "Go", version: :html },
  ]
}

test "a forwarded message isn't searched for links" {
  forwarded = leaf("Content-Type: message/rfc822", plain("https://forwarded"))
  expect open(multipart("mixed", [plain("Hi"), forwarded])).links() == []
}

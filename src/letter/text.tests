import ../samples { leaf, multipart, page, plain }

test "each version of the text is found, without the attachments" {
  notes = leaf("Content-Type: text/plain\nContent-Disposition: attachment; filename=a.txt", "Notes")
  versions =
    multipart("alternative", [plain("One\r\ntwo"), multipart("related", [page("<b>Rich</b>")])])
  content = multipart("mixed", [versions, notes, plain("Footer")])
  expect open(content).text() == "One\ntwo\nFooter"
  expect open(content).html() == "<b>Rich</b>"
}

test "text is decoded from its transfer encoding, its charset and its wrapping" {
  content = leaf(
    "Content-Type: text/plain; charset=iso-8859-1; format=Flowed; DelSp=Yes\nContent-Transfer-Encoding: quoted-printable",
    "Caf=E9 ol=\r\n=E9=20\r\n!\r\n",
  )
  expect open(content).text() == "Café olé!\n"
  expect open(content).html() is none
}

expect open(page("<p>Your code is <b>1234</b></p>")).text() == "Your code is 1234"
expect open("No headers\r\n").text() == "No headers\n"
expect open("").text() == ""
expect open(concat([plain("a"), [0xff], "b"])).text() == "a\u{FFFD}b"

import unicode

fn urls_in(text: Str) -> List<Text> {
  var found = List<Text>()
  visit_urls(text, url => found.push(url))
  found
}

expect urls_in("Go to https://x/reset?a=1&b=-_=. Or HTTP://y, now!")
  == ["https://x/reset?a=1&b=-_=", "HTTP://y"]

expect urls_in("(see https://x/Tea_(drink)) [https://a](https://b)")
  == ["https://x/Tea_(drink)", "https://a", "https://b"]

expect urls_in("<https://x/token.> 'http://[::1]:80/é'\n“https://y”")
  == ["https://x/token.", "http://[::1]:80/é", "https://y"]

expect urls_in("https://x/?next=https://y") == ["https://x/?next=https://y"]
expect urls_in("ftp://x :// é:// https:// http://... www.example.com") == []

expect urls_in(
  "请点击https://x/a！谢谢 https://x/b（24時間有効） https://x/c… \u{2068}https://x/d\u{2069}."
) == ["https://x/a", "https://x/b", "https://x/c", "https://x/d"]

test "a URL is found whatever text surrounds it" (before: Text, after: Text) {
  expect urls_in("{before} https://x/a?b=c {after}").has("https://x/a?b=c")
}

test "in every script, a URL keeps its last letter or digit and loses the punctuation after it" {
  for code in 0x80..0x20000 {
    character = Char.of(u32(code)) else continue
    label = unicode.category(character).label
    if label.starts_with("P") or label.starts_with("Z") or label == "Cf" {
      expect urls_in("https://x/a{character} https://x/b.{character}.")
        == ["https://x/a", "https://x/b"]
    } else if label.starts_with("L") or label.starts_with("N") {
      expect urls_in("https://x/a{character}.") == ["https://x/a{character}"]
    }
  }
}

test "a URL loses a bracket or a quote that was opened before it" {
  (opening, closing) =
    each(("(", ")"), ("[", "]"), ("\{", "}"), ("<", ">"), ("\"", "\""), ("'", "'"))
  expect urls_in("{opening}https://x/a{closing}") == ["https://x/a"]
}

test "a URL keeps what joins the words in a title" {
  url = each(
    "https://x/Bose–Einstein",
    "https://x/ボース・アインシュタイン",
    "https://x/col·legi",
    "https://x/می\u{200c}خواهم",
    "https://x/\{id}",
  )
  expect urls_in("See {url}.") == [url]
}

expect urls_in("<https://x/けいおん！> <https://x/a。b c>")
  == ["https://x/けいおん！", "https://x/a"]

fn urls_in(text: Str) -> List<Text> {
  var found = List<Text>()
  visit_urls(text, url => found.push(url))
  found
}

expect urls_in("Go to https://x/reset?a=1&b=-_=. Or HTTP://y, now!")
  == ["https://x/reset?a=1&b=-_=", "HTTP://y"]

expect urls_in("(see https://x/Tea_(drink)) [https://a](https://b)")
  == ["https://x/Tea_(drink)", "https://a", "https://b"]

expect urls_in("<https://x/token.> 'http://[::1]:80/é'\n“https://y”")
  == ["https://x/token.", "http://[::1]:80/é", "https://y"]

expect urls_in("https://x/?next=https://y") == ["https://x/?next=https://y"]
expect urls_in("ftp://x :// é:// https:// http://... www.example.com") == []

test "a URL is found whatever text surrounds it" (before: Text, after: Text) {
  expect urls_in("{before} https://x/a?b=c {after}").has("https://x/a?b=c")
}

// ## Text

expect text_of_html("<h1>Hi,\n  <b>A</b>nn</h1><p>1 &lt; 2&nbsp;&amp; 3<br>Bye</p> ")
  == "Hi, Ann\n1 < 2 & 3\nBye"

expect text_of_html("<table><tr><td>Tea<td>$2<tr><th>Total</th><td>$2</td></table>")
  == "Tea $2\nTotal $2"

expect text_of_html(`<title>T</title><style>p{}</style><script>"</b>"</script><!-- c -->Hi`) == "Hi"
expect text_of_html(`<svg><title/></svg>Hi<img alt="Logo"><img>there`) == "Hi Logo there"

expect unwrap_flowed("one \ntwo\n From \nme\n-- \nAnn\n", false) == "one two\nFrom me\n-- \nAnn\n"
expect unwrap_flowed("https://x/a \nb and  \nmore", true) == "https://x/ab and more"
expect unwrap_flowed("said \n> one \n> two\nyes", false) == "said \n> one two\nyes"
expect unwrap_flowed("> https://x/ab \n> cd\n", true) == "> https://x/abcd\n"
expect unwrap_flowed("Thanks \n-- \nAnn", false) == "Thanks \n-- \nAnn"

type QuoteDepth = Int where 0 <= it <= 2
type Paragraph = words(QuoteDepth, List<Word>) | signature(QuoteDepth)
data Word { text: WordText, is_wrapped_before: Bool }

table WordText | written: Str {
  plain        | "a"
  link         | "https://x/é"
  arrow        | ">"
  from         | "From"
}

test "flowed text comes back as it was before it was wrapped" (
  paragraphs: List<Paragraph>,
  deletes_space: Bool,
) {
  var original = "", sent = ""
  for paragraph in paragraphs {
    (depth, words) = match paragraph {
      :words(depth, words) => (depth, copy words)
      :signature(depth) => (depth, List<Word>())
    }

    // Every line is stuffed with a space, which only a quoted one shows.
    quotes = ">".repeat(depth)
    original.add(if depth > 0 { "{quotes} " } else { "" })
    sent.add("{quotes} ")
    for at, word in words {
      if at > 0 {
        original.add(" ")
        sent.add(" ")
        if word.is_wrapped_before {
          sent.add("{if deletes_space { " " } else { "" }}\n{quotes} ")
        }
      }

      original.add(word.text.written)
      sent.add(word.text.written)
    }

    ending: Str = if paragraph is :signature(_) { "-- \n" } else { "\n" }
    original.add(ending)
    sent.add(ending)
  }

  expect unwrap_flowed(sent, deletes_space) == original
}

// ## Links

fn links_in(markup: Str) -> List<Text> {
  var found = List<Text>()
  visit_html_links(markup, link => found.push("{link.text}: {link.url}"))
  found
}

expect links_in("<A HREF=' https://x/?a=1&amp;b=2\n&copy=3 '>Reset <b>it</b></a>")
  == ["Reset it: https://x/?a=1&b=2&copy=3"]

test "an href is without the whitespace that a browser ignores, however that's written" {
  gap = each("\t", "\n", "\r", "&#9;", "&#10;", "&#13;", "&#13;&#10;")
  expect links_in("<a href='{gap}https://x/a{gap}b{gap}'>Go</a>") == ["Go: https://x/ab"]
}

expect links_in(`<a href="https://real">https://shown</a>`) == ["https://shown: https://real"]

expect links_in(`<a href=/a><img src="https://i" alt=Logo><a name=top>Top<a href="mailto:b">Mail`)
  == ["Logo: /a", "Mail: mailto:b"]

expect links_in(`<p>Copy https://x/<wbr>a&amp;b</p>c<area href=/m alt=Map>`).sorted()
  == ["Map: /m", "https://x/a&b: https://x/a&b"]

expect links_in(`<!-- <a href=/a> --><style>a{background:url(https://x)}</style>`) == []

test "an unclosed link ends with its table cell" {
  start = `<table><tr><td><a href="https://x.test/pay">Pay now`
  expect links_in("{start}{each("", "</td>")}<td>See https://x.test/help</table>")
    == ["Pay now: https://x.test/pay", "https://x.test/help: https://x.test/help"]
}

expect links_in(`<a href="https://x.test/pay"><table><tr><td>Pay</td><td>now</td></tr></table></a>`)
  == ["Pay now: https://x.test/pay"]

test "what a browser never shows has no words and no links" {
  unshown = each(
    "<template><template></template><a href=/a>Old</a></template>",
    "<iframe src=/a><p>No frames: https://x/a</p></iframe>",
  )
  expect text_of_html("Hi {unshown}Ann") == "Hi Ann"
  expect links_in(unshown) == []
}

// The elements that the HTML standard's parser and rendering rules leave with nothing to show.
type RawElement = script | style | title | iframe | noembed | noframes
type Markup = link | raw(RawElement) | open_template | close_template

test "a link is shown exactly when nothing around it hides it" (pieces: List<Markup>) {
  var markup = "", open_templates = 0, shown = List<Text>()
  for at, piece in pieces {
    match piece {
      :link => {
        markup.add("<a href=/{at}>{at}</a> ")
        if open_templates == 0 { shown.push("{at}") }
      }
      :raw(element) => markup.add("<{element.name}><a href=/no>https://no</a></{element.name}>")
      :open_template => {
        markup.add("<template>")
        open_templates += 1
      }
      :close_template => if open_templates > 0 {
        markup.add("</template>")
        open_templates -= 1
      }
    }
  }

  expect text_of_html(markup) == shown.join(" ")
  expect links_in(markup) == shown.map(number => "{number}: /{number}")
}

// ## Links in tables

test "a tag that a browser ignores doesn't end a link" {
  (start, ignored) = each(
    ("<td>", "</td><td>"),
    ("<table><tr><td>", "</th>"),
    ("<table><thead><tr><td>", "</tbody>"),
    ("<table><tr><td>", "<template></td></template>"),
  )
  expect links_in("{start}<a href=/a>Pay {ignored}now</a>") == ["Pay now: /a"]
}

test "a link ends with its cell after a table that was never closed or a section that was" {
  markup = each(
    "<table><td><a href=/a>Pay<table><table></table><td>now",
    "<table><thead><td><a href=/a>Pay</thead>now",
    "<table><thead></thead><td><a href=/a>Pay</tbody>now",
  )
  expect links_in(markup) == ["Pay: /a"]
}

// What a cell is the first of. A caption can only begin a table.
type Opening = cell | row | section | caption

// `inner` is a table inside the cell, or inside its link if it has one. Every tag that HTML lets a
// writer leave out is only written if `is_spelled_out`, and a link is never closed.
data Cell { opens: Opening, is_heading: Bool, is_spelled_out: Bool, has_link: Bool, inner: Cells }
type Cells = List<Cell> where it.size <= 4

// The markup so far, and the links that a reader would find in it.
type Page { markup: Text = "", links: List<Text> = [], word_count: Int = 0 }

// Writes a URL that's unlike any other, and returns it.
fn Page.add_word(edit self, is_in_link: Bool) -> Text {
  @word_count += 1
  word = "https://x/{@word_count}"
  @markup.add(" {word} ")
  if not is_in_link { @links.push("{word}: {word}") }
  word
}

// Returns the table's words.
fn Page.add_table(edit self, cells: [Cell], is_in_link: Bool) -> List<Text> {
  var words = List<Text>(), was_caption = false
  if cells.is_empty() { return words }
  @markup.add("<table>")
  for at, cell in cells {
    is_caption = at == 0 and cell.opens is :caption
    if at > 0 and not was_caption and cell.is_spelled_out {
      if cell.opens is :row { @markup.add("</tr>") }
      if cell.opens is :section { @markup.add("</tr></tbody>") }
    }

    if cell.opens is :section { @markup.add("<tbody>") }
    if cell.opens is :row { @markup.add("<tr>") }
    name: Str = if is_caption { "caption" } else if cell.is_heading { "th" } else { "td" }
    @markup.add("<{name}>")
    words += @add_contents(cell, is_in_link)
    if cell.is_spelled_out { @markup.add("</{name}>") }
    was_caption = is_caption
  }

  @markup.add("</table>")
  words
}

fn Page.add_contents(edit self, cell: Cell, is_in_link: Bool) -> List<Text> {
  begins_link = cell.has_link and not is_in_link
  is_linked = is_in_link or begins_link
  if begins_link { @markup.add("<a href=/a>") }
  var words: List<Text> = [@add_word(is_linked)]
  words += @add_table(cell.inner, is_linked)
  words.push(@add_word(is_linked))
  if begins_link { @links.push("{words.join(" ")}: /a") }
  words
}

test "in any nesting of tables, a link has all the text to the end of its cell and no more" (
  body: Cell,
) {
  var page = Page {}
  _ = page.add_contents(body, is_in_link: false)
  expect links_in(page.markup).map(link => link.replace("\n", " ")) == page.links
}

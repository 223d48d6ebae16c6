// Turns a part's text into what a mail program would show.
import html
import json { Json }
import html/appearance
import ./tables { Tables }
import ./urls

// A message may have its text in either of these versions, or in both.
pub table Version | content_type: Str {
  plain           | "text/plain"
  html            | "text/html"
}

// `text` is what the reader would click, in the version of the message that has the link.
pub data Link { url: Text, text: Text, version: Version }

pub Link is Json

// Collects text as a browser lays it out: runs of whitespace become one space, and there are no
// empty lines.
type Layout { text: Text = "", gap: Gap = :closed }
type Gap = closed | space | line_break

fn Layout.add(edit self, text: Str) {
  for character in text.chars {
    if character.is_space() {
      if @gap is :closed { @gap = :space }
      continue
    }

    if @gap is not :closed and not @text.is_empty() {
      @text.push(if @gap is :space { ' ' } else { '\n' })
    }

    @gap = :closed
    @text.push_char(character)
  }
}

fn Layout.add_token(edit self, token: html.Token) {
  match token {
    :text(text) => @add(text)
    :start(tag) => {
      @add_edge_of(tag.name)
      if tag.name == "img" { @add(" {tag.get("alt") else ""} ") }
    }
    :end(name) => @add_edge_of(name)
    :comment(_) => {}
  }
}

fn Layout.add_edge_of(edit self, element: Str) {
  if element is ("td" | "th" | "img") {
    @add(" ")
  } else if appearance.separates_words(element) {
    @gap = :line_break
  }
}

// Skips the elements whose contents are never shown. CSS isn't applied.
fn visit_shown_tokens<E>(markup: Str, visit: fn(html.Token) fails E) fails E {
  var unshown: Text = "", depth = 0  // A template can be inside another.
  for token in html.tokenizer(markup) {
    if token is :start(tag) and hides_contents(tag) and (depth == 0 or tag.name == unshown) {
      unshown = tag.name
      depth += 1
    } else if depth > 0 {
      if token is :end(name) and name == unshown { depth -= 1 }
    } else {
      visit(token)
    }
  }
}

// Only in SVG does `<title/>` close itself.
fn hides_contents(tag: html.Tag) -> Bool {
  tag.name is ("script" | "style" | "title" | "template" | "iframe" | "noembed" | "noframes")
    and not (tag.foreign and tag.is_self_closing)
}

// Returns a line for each paragraph, heading or row. An image is shown as its alt text.
pub fn text_of_html(markup: Str) -> Text {
  var layout = Layout {}
  visit_shown_tokens(markup, token => layout.add_token(token))
  layout.text
}

pub fn visit_written_links<E>(text: Str, version: Version, visit: fn(take Link) fails E) fails E {
  urls.visit_urls(text, url => visit(Link { url, text: url, version }))
}

// Visits each `<a>` and `<area>` that has an href, and each URL that's written outside them.
pub fn visit_html_links<E>(markup: Str, visit: fn(take Link) fails E) fails E {
  var stretch = Stretch {}, tables = Tables.new()
  visit_shown_tokens(markup, token => {
    cell_depth = tables.cell_depth()
    ends_cell = tables.follow(token)
    if ends_cell and stretch.cell_depth == cell_depth {
      replace(edit stretch, Stretch {}).visit_links(visit)
    }

    match token {
      :start(tag) if tag.name == "a" =>
        replace(edit stretch, Stretch { url: url_of(tag), cell_depth }).visit_links(visit)
      :end(name) if name == "a" => replace(edit stretch, Stretch {}).visit_links(visit)
      :start(tag) if tag.name == "area" => if url_of(tag) is some(url) {
        visit(Link { url, text: tag.get("alt") else "", version: :html })
      }
      else => stretch.layout.add_token(token)
    }
  })

  stretch.visit_links(visit)
}

// The text of one anchor, or the text between two. An anchor ends with the innermost cell that it
// began in, at the latest, and `cell_depth` is 0 if there's no such cell.
type Stretch { url: Text? = none, cell_depth: Size = 0, layout: Layout = Layout {} }

fn Stretch.visit_links<E>(self, visit: fn(take Link) fails E) fails E {
  url = @url else return visit_written_links(@layout.text, :html, visit)
  visit(Link { url, text: @layout.text, version: :html })
}

// A browser ignores the spaces around an href, and any tabs or line breaks inside it.
fn url_of(tag: html.Tag) -> Text? {
  (try tag.get("href")).trim().replace("\r", "").replace("\n", "").replace("\t", "")
}

// Rejoins the lines that a sender wrapped under format=flowed (RFC 3676), which end with a space.
// A quoted paragraph keeps the marks of its first line. `text` has LF line endings.
pub fn unwrap_flowed(text: Str, deletes_space: Bool) -> Text {
  var unwrapped = "", line_ending: Str = "", wrapped_depth: Int? = none
  for sent in text.split('\n') {
    depth = sent.bytes.skip(0, ">")
    line = sent[depth..].trim_prefix(" ")
    is_signature = line == "-- "
    if wrapped_depth != depth or is_signature {
      unwrapped.add(line_ending)
      if depth > 0 { unwrapped.add(sent[..sent.size - line.size]) }
    }

    is_wrapped = line.ends_with(" ") and not is_signature
    unwrapped.add(if is_wrapped and deletes_space { line[..line.size - 1] } else { line })
    wrapped_depth = if is_wrapped { depth } else { none }
    line_ending = "\n"
  }

  unwrapped
}

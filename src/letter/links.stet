// The links in a message's text.
part of letter

pub const max_links = 100_000

// The links in both versions of the text. One that's in both is listed for each.
pub fn Letter.links(self) -> List<Link> fails Refusal {
  @check_fully_read()
  var links = List<Link>()
  for part in @parts_of_both_versions() {
    visit_links(part, link => {
      if links.size >= max_links { fail Refusal.too_complex(none) }
      links.push(link)
    })
  }

  links
}

fn visit_links<E>(part: mime.Part, visit: fn(take Link) fails E) fails E {
  if is_html(part) { return reading.visit_html_links(text_of(part), visit) }
  reading.visit_written_links(text_of(part), :plain, visit)
}

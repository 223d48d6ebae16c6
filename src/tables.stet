// Follows a page's tables as a browser does, to find where each cell ends. Its end tag is optional,
// and the tokenizer doesn't supply one. A caption counts as a cell.
import html

// The tables that are open, outermost first. Each but the last is in the middle of a cell.
pub type Tables { open: List<Table> = [] }

type Table { section: Element = :tbody, cell: Element? = none }
type Element = caption | colgroup | col | thead | tbody | tfoot | tr | td | th

pub fn Tables.new() -> Tables { Tables {} }

// How many cells are open, one inside another.
pub fn Tables.cell_depth(self) -> Size {
  if @is_between_cells() { @open.size - 1 } else { @open.size }
}

fn Tables.is_between_cells(self) -> Bool { @open.last() is some(last) and last.cell is none }

// Returns whether the token ends the innermost cell. It may also begin the next.
pub fn Tables.follow(edit self, token: html.Token) -> Bool {
  match token {
    :start(tag) if tag.name == "table" => {
      if @is_between_cells() { _ = @open.pop() }  // Only a cell can hold another table.
      @open.push(Table {})
      false
    }
    :end(name) if name == "table" => @open.pop() is some(closed) and closed.cell is not none
    :start(tag) => edit @open.last() is some(last) and last.follow_start(tag.name)
    :end(name) => edit @open.last() is some(last) and last.follow_end(name)
    :text(_) | :comment(_) => false
  }
}

fn Table.follow_start(edit self, name: Str) -> Bool {
  element = Element.from_name(name) else return false
  was_in_cell = @cell.take() is not none
  match element {
    :caption | :td | :th => @cell = element
    :thead | :tbody | :tfoot => @section = element
    :colgroup | :col | :tr => {}
  }

  was_in_cell
}

// A browser ignores the end tag of an element that isn't open.
fn Table.follow_end(edit self, name: Str) -> Bool {
  element = Element.from_name(name) else return false
  if element == @section {
    @section = :tbody  // A row that's in no section is given one of these.
  } else if element != @cell and element is not :tr {
    return false
  }

  @cell.take() is not none
}

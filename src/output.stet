// Prints a book's pages on all cores, and writes them in order.
import cores
import io
import ./buffer { Buffer }
import ./pages { Page }
import ./spare { Shelves, Spare }

pub data OutputLost { cause: io.Error }

// A batch ends once it has this many lines. Its text stays in a core's own cache.
const lines_in_batch = 8000

pub fn print(book: [Page], add_page: pure fn(edit Buffer, Page)) {
  with Spare = Shelves() {
    _ = cores.fold(
      batches_of(book),
      :in_order,
      true,
      batch => {
        var loan = spare.borrow()
        for page in batch { add_page(edit loan.buffer, page) }
        loan
      },
      (edit is_first, take loan) => {
        // The first tune has no blank line before it.
        text = loan.buffer.written()[Int(is_first)..]
        io.with_stdout(write => write(text)) catch cause { fail OutputLost { cause } }
        is_first = false
        Spare.give_back(loan)
      },
    )
  }
}

fn batches_of(book: [Page]) -> List<[Page]> {
  // No page is lost, repeated or moved.
  claim result.flat_map(batch => batch) == book

  var batches = List<[Page]>(), start = 0, lines = 0
  for at, page in book {
    invariant batches.flat_map(batch => batch) == book[..start]

    lines += page.lines
    if lines >= lines_in_batch or at + 1 == book.size {
      batches.push(book[start..=at])
      (start, lines) = (at + 1, 0)
    }
  }

  batches
}

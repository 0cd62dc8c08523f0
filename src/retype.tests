import ./box { Tooth }
import ./helpers { typed_book }
import ./plain

fn retyped(book: [Page]) -> Text { pages.text_of(book, add_page) }

test "a silent stave keeps its beats" {
  expect retyped(typed_book("G5 x{".".repeat(73)}")) == """
    tune: Untitled
    G5  |x.......|........|........|........|........|........|........|........|

    C4  |........|..|

    """
}

// One row of a stave of its own, whose marks repeat every 64 beats.
data Phrase { starts_tune: Bool, shift: Shift?, tooth: Tooth, marks: u64, last_beat: u8 }

test "what's typed out reads as the same songbook" (first: Phrase, rest: List<Phrase>) {
  var typed = "", shift = 0
  for at, phrase in [first] + rest {
    if phrase.starts_tune {
      shift = phrase.shift else 0
      typed.add("tune: No. {at}\nshift: {shift}\n")
    }

    typed.add("{plain.typed_note(phrase.tooth, shift)} ")
    for beat in 0..=Int(phrase.last_beat) {
      typed.add(if (phrase.marks >> (beat % 64)) & 1 == 1 { "x" } else { "." })
    }

    typed.add("\n\n")
  }

  book = typed_book(typed)
  expect pages.tunes_in(typed_book(retyped(book))) == pages.tunes_in(book)
}

// Reads the input on all cores. It's cut into pieces of one size, and any core reads the whole
// tunes in the middle of a piece. What's left at the seams goes through one reader, in order, and
// so does any piece that has a mistake. So only that reader reports problems, and it knows their
// lines.
import cores
import io
import system { Stat }
import ./lines { LineReader, Splitter, Tunes }
import ./pages { Page }
import ./spare { Shelves, Spare }

// A piece stays in a core's own cache from when it's read until it's packed.
const usual_piece_size = 1 << 19

type Piece = unread(List<u8>) | read(head: List<u8>, middle: Tunes, tail: List<u8>)

// Reads a file, or else standard input, with copies of a reader that has read nothing yet.
pub fn read<R: LineReader>(
  fresh: R,
  path: Path?,
  piece_size: Size = usual_piece_size,
) -> List<Page> {
  file = if path is some(named) {
    io.open(named)
  } else {
    io.open_stdin() else return read_stream(fresh, io.stdin(), piece_size)
  }

  stat = file.stat()
  book = read_opened(fresh, file, stat, piece_size) catch failure {
    check_unchanged(file, stat)
    fail failure
  }

  check_unchanged(file, stat)
  book
}

// What was read from a file while it was being written may be parts of two versions.
fn check_unchanged(file: io.File, before: Stat) {
  if before.kind is :file and file.stat() != before { fail file.error(:changed) }
}

fn read_opened<R: LineReader>(fresh: R, file: io.File, stat: Stat, piece_size: Size) -> List<Page> {
  if stat.kind is :file and stat.size > 2 * piece_size {
    read_file(fresh, file, stat.size, piece_size)
  } else {
    read_stream(fresh, file.reader(), piece_size)
  }
}

fn read_file<R: LineReader>(fresh: R, file: io.File, size: Size, piece_size: Size) -> List<Page> {
  starts = List.filled_by(size.ceil_div(piece_size), at => at * piece_size)
  with Spare = Shelves() {
    cores
      .fold(starts, :in_order, Splitter(fresh), start => {
        var loan = spare.borrow()
        edit bytes = loan.buffer.room(min(piece_size, size - start))
        if file.read_at(start, edit bytes) < bytes.size { fail file.error(:busy) }
        piece = read_piece(fresh, bytes)
        Spare.give_back(loan)
        piece
      }, add_piece)
      .finish()
  }
}

// A short input isn't worth starting the other cores for.
fn read_stream<R: LineReader>(fresh: R, take input: io.Reader, piece_size: Size) -> List<Page> {
  var splitter = Splitter(fresh)
  while input.position() < 2 * piece_size {
    splitter.add(input.next() else return splitter.finish())
  }

  (whole, _) = cores.fold_stream(
    input,
    (edit source) => source.next(),
    :in_order,
    splitter,
    bytes => read_piece(fresh, bytes),
    add_piece,
  )
  whole.finish()
}

fn read_piece<R: LineReader>(fresh: R, bytes: [u8]) -> Piece {
  (start, end) = R.whole_tunes_in(bytes) else return :unread(copy bytes)
  middle = lines.read_tunes(fresh, bytes[start..end]) catch _ { return :unread(copy bytes) }
  :read(copy bytes[..start], middle, copy bytes[end..])
}

fn add_piece<R: LineReader>(edit splitter: Splitter<R>, take piece: Piece) {
  match take piece {
    :unread(bytes) => splitter.add(bytes)
    :read(head, middle, tail) => splitter.add_around(head, middle, tail)
  }
}

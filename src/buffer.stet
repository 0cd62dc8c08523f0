// Bytes that are written by whole words and vectors. A writer asks for more room than it needs,
// stores past the end of its text, and then keeps only the text. The room is cleared just once, so
// a buffer should be reused.

pub type Buffer { bytes: List<u8> = [], pub readonly size: Size = 0 }

pub fn Buffer.new() -> Buffer { Buffer {} }

pub fn Buffer.written(self) -> [u8] { @bytes[..@size] }

pub fn Buffer.clear(edit self) { @size = 0 }

// Returns the bytes that follow what's written. They may hold anything.
pub inline fn Buffer.room(edit self, size: Size) -> edit [u8] {
  if @size + size > @bytes.size { @grow(size) }
  @bytes[@size..@size + size]
}

fn Buffer.grow(edit self, room: Size) { @bytes.grow_to(@size + room + min(@size, 1 << 14), 0) }

// Counts the start of the room as written.
pub inline fn Buffer.keep(edit self, size: Size) { @size += size }

pub inline fn Buffer.add(edit self, bytes: [u8]) {
  @room(bytes.size).copy_from(bytes)
  @keep(bytes.size)
}

pub fn Buffer.add_number(edit self, number: u64) {
  size = (number | 1).ilog10() + 1
  edit digits = @room(size)
  var left = number
  for at in reverse 0..size {
    digits[at] = '0' + u8(left % 10)
    left /= 10
  }

  @keep(size)
}

// Bytes that are written by whole words and vectors. A writer asks for more room than it needs,
// stores past the end of its text, and then keeps only the text. The room is cleared just once, so
// a buffer should be reused.

pub type Buffer { bytes: List<u8> = [], pub readonly size: Size = 0 }
  claim @size <= @bytes.size

// What follows the written bytes.
pub spec fn Buffer.spare(self) -> [u8] { @bytes[@size..] }

pub fn Buffer.new() -> Buffer { Buffer {} }

pub fn Buffer.written(self) -> [u8] { @bytes[..@size] }

pub fn Buffer.clear(edit self) { @size = 0 }

// Returns the bytes that follow what's written. They may hold anything.
pub inline fn Buffer.room(edit self, size: Size) -> edit [u8] {
  if @size + size > @bytes.size { @grow(size) }
  @bytes[@size..@size + size]
}

fn Buffer.grow(edit self, room: Size) {
  claim @written() == (old self).written() and @size == old @size and @spare().size >= room

  @bytes.grow_to(@size + room + min(@size, 1 << 14), 0)
}

// Counts the start of the room as written.
pub inline fn Buffer.keep(edit self, size: Size) {
  proved require size <= @spare().size
  claim @written() == (old self).written() + (old self).spare()[..size]

  @size += size
}

pub inline fn Buffer.add(edit self, bytes: [u8]) {
  claim @written() == (old self).written() + bytes

  @room(bytes.size).copy_from(bytes)
  @keep(bytes.size)
}

pub fn Buffer.add_number(edit self, number: u64) {
  claim @written() == (old self).written() + signed_decimal(number)

  size = digit_count(number)
  put_digits(edit @room(size), number)
  @keep(size)
}

inline fn digit_count(number: u64) -> Size {
  claim result == signed_decimal(number).size

  size = (number | 1).ilog10() + 1
  prove 1 <= size <= 20
  prove number < 10.power(size) and (size == 1 or number >= 10.power(size - 1)) by { cases size }
  proof decimal_size(number, size)
  size
}

pub proof fn decimal_size(number: Int, size: Int) {
  require size >= 1, 0 <= number < 10.power(size), size == 1 or number >= 10.power(size - 1)
  claim signed_decimal(number).size == size

  if size > 1 { decimal_size(number / 10, size - 1) }
}

inline fn put_digits(edit digits: [u8], number: u64) {
  proved require digits.size == signed_decimal(number).size
  claim digits == signed_decimal(number)

  var left = number
  for at in reverse 0..digits.size {
    invariant if at > 0 {
      signed_decimal(left) + digits[at..] == signed_decimal(number)
    } else {
      digits == signed_decimal(number)
    }

    digits[at] = '0' + u8(left % 10)
    left /= 10
  }
}

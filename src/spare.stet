// Buffers that have been used, so that they're cleared only once. Each goes back to the core that
// filled it, whose cache still has it.
import net { ThisCore }
import ./buffer { Buffer }

pub data Loan { core: Size, buffer: Buffer }

pub port type Shelves { by_core: List<List<Buffer>> = [] }

pub fn Shelves.new() -> Shelves { Shelves {} }

// A core that has none left takes another's, so there are never more than were in use at once.
pub fn Shelves.lend(edit self, core: Size) -> Loan {
  @by_core.grow_to(core + 1, [])
  for offset in 0..@by_core.size {
    if @by_core[(core + offset) % @by_core.size].pop() is some(buffer) {
      return Loan { core, buffer }
    }
  }

  Loan { core, buffer: Buffer() }
}

pub fn Shelves.give_back(edit self, take loan: Loan) {
  Loan { core, buffer } = take loan
  @by_core[core].push(buffer)
}

pub locked port Spare = Shelves

pub fn borrow() -> Loan {
  var loan = Spare.lend(ThisCore.me())
  loan.buffer.clear()
  loan
}

// Buffers that have been used, so that they're cleared only once. Each goes back to the core that
// filled it, whose cache still has it.
import net { ThisCore }
import ./buffer { Buffer }

pub data Loan { core: Size, buffer: Buffer }

pub port type Shelves { by_core: List<List<Buffer>> = [] }

pub fn Shelves.new() -> Shelves { Shelves {} }

pub fn Shelves.lend(edit self, core: Size) -> Loan {
  @by_core.grow_to(core + 1, [])
  Loan { core, buffer: @by_core[core].pop() else Buffer() }
}

pub fn Shelves.give_back(edit self, take loan: Loan) {
  Loan { core, buffer } = take loan
  @by_core[core].push(buffer)
}

pub locked port Spare = Shelves

pub fn borrow() -> Loan {
  var loan = Spare.lend(ThisCore.me())
  loan.buffer.clear()
  loan
}

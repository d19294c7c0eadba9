import sim
import tasks
import ./flash { PowerLost }

const small = Geometry { blocks: 2, pages_per_block: 2, page_size: 4 }
const zeros: Spare = [0; spare_size]
const ones: Spare = [0xff; spare_size]

fn read_page(page: Size) -> (List<u8>, Spare) {
  var data = List.filled(4, u8(0))
  spare = Flash.read(page, edit data)
  (data, spare)
}

test "a page keeps what was programmed until its own block is erased" {
  var chip = Chip(small)
  with Flash = edit chip {
    for page in 0..3 { Flash.program(page, "abcd", zeros) }
    expect read_page(1) == (copy "abcd".bytes, zeros)

    Flash.erase(0)
    expect read_page(1) == ([0xff, 0xff, 0xff, 0xff], ones)
    expect read_page(2) == (copy "abcd".bytes, zeros)

    Flash.program(0, "efgh", ones)
    expect read_page(0) == (copy "efgh".bytes, ones)
  }

  expect chip.erase_counts == [1, 0] and chip.programs == 4
}

// Returns whether a new chip panics at these steps.
fn is_refused(steps: concurrent fn(edit Chip) fails PowerLost) -> Bool {
  sim.allow_panics(1)
  tasks.isolated(() => {
    var chip = Chip(small)
    steps(edit chip)
    false
  }) catch tasks.StopReport(_) {
    true
  }
}

fn Chip.program_pages(edit self, pages: [Size]) {
  with Flash = edit self {
    for page in pages { Flash.program(page, "abcd", zeros) }
  }
}

test "a block's pages can be programmed only in order, and only once" {
  expect not is_refused((edit chip) => chip.program_pages([0, 2, 1]))
  expect is_refused((edit chip) => chip.program_pages([0, 0]))
  expect is_refused((edit chip) => chip.program_pages([1]))
}

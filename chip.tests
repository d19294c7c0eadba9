import sim
import tasks

const small = Geometry { blocks: 2, pages_per_block: 2, page_size: 4 }
const zeros: Spare = [0; spare_size]
const ones: Spare = [0xff; spare_size]

fn read_page(page: Size) -> (List<u8>, Spare) {
  var data = List.filled(4, u8(0))
  spare = Flash.read(page, edit data)
  (data, spare)
}

test "a page keeps what was programmed until its own block is erased" {
  var chip = Chip(small)
  with Flash = edit chip {
    for page in 0..3 { Flash.program(page, "abcd", zeros) }
    expect read_page(1) == (copy "abcd".bytes, zeros)

    Flash.erase(0)
    expect read_page(1) == ([0xff, 0xff, 0xff, 0xff], ones)
    expect read_page(2) == (copy "abcd".bytes, zeros)

    Flash.program(0, "efgh", ones)
    expect read_page(0) == (copy "efgh".bytes, ones)
  }

  expect chip.erase_counts == [1, 0] and chip.programs == 4
}

// Returns whether a new chip panics at these steps.
fn is_refused(steps: concurrent fn(edit Chip) fails PowerLost) -> Bool {
  sim.allow_panics(1)
  tasks.isolated(() => {
    var chip = Chip(small)
    steps(edit chip)
    false
  }) catch tasks.StopReport(_) {
    true
  }
}

fn Chip.program_pages(edit self, pages: [Size]) {
  with Flash = edit self {
    for page in pages { Flash.program(page, "abcd", zeros) }
  }
}

test "a block's pages can be programmed only in order, and only once" {
  expect not is_refused((edit chip) => chip.program_pages([0, 2, 1]))
  expect is_refused((edit chip) => chip.program_pages([0, 0]))
  expect is_refused((edit chip) => chip.program_pages([1]))
}

fn Chip.erase_block(edit self, block: Size) {
  with Flash = edit self { Flash.erase(block) }
}

test "a cut comes after the chosen number of operations, and lasts until power is restored" {
  var chip = Chip(small)
  chip.cut_power_after(2, :nothing)
  chip.erase_block(0)
  chip.program_pages([0])
  expect chip.program_pages([1]) fails PowerLost {}
  expect chip.erase_block(0) fails PowerLost {}
  with Flash = edit chip {
    expect read_page(0) fails PowerLost {}
    expect Flash.read_spare(0) fails PowerLost {}
  }

  chip.restore_power()
  with Flash = edit chip { expect read_page(0) == (copy "abcd".bytes, zeros) }
}

test "a cut that leaves no trace still spoils its page or its block" {
  expect is_refused((edit chip) => {
    chip.cut_power_after(0, :nothing)
    chip.program_pages([0]) catch PowerLost(_) { chip.restore_power() }
    chip.program_pages([0])
  })

  expect is_refused((edit chip) => {
    chip.cut_power_after(0, :everything)
    chip.erase_block(0) catch PowerLost(_) { chip.restore_power() }
    chip.program_pages([0])
  })
}

test "each tear programs its own part of a page" (seed: Int) {
  tear = each(Tear.all)
  var chip = Chip(small, seed)
  chip.cut_power_after(0, tear)
  with Flash = edit chip {
    expect Flash.program(0, [0, 0, 0, 0], zeros) fails PowerLost {}
  }

  data_left = chip.page_data(0).sum(byte => Int(byte.count_ones()))
  spare_left = chip.spares[0].sum(byte => Int(byte.count_ones()))
  expect match tear {
    :nothing => (data_left, spare_left) == (32, 256)
    :everything => (data_left, spare_left) == (0, 0)
    :data_only => (data_left, spare_left) == (0, 256)
    :spare_only => (data_left, spare_left) == (32, 0)
    :random_bits => 1 < data_left + spare_left < 287
    :all_but_one_bit => data_left + spare_left == 1
  }
}

fn Chip.all_data(edit self) -> List<u8> {
  with Flash = edit self { List.filled_by(4, page => read_page(page).0).flatten() }
}

test "a torn erase only sets bits, and only in its own block" (seed: Int) {
  var chip = Chip(small, seed)
  chip.program_pages([0, 1, 2])
  before = chip.all_data()
  chip.cut_power_after(0, each(none, some(each(Tear.all))))
  expect chip.erase_block(0) fails PowerLost {}
  chip.restore_power()
  after = chip.all_data()
  expect every at in 0..8 { (after[at] & before[at]) == before[at] }
  expect after[8..] == before[8..]
}

fn Chip.all_bytes(edit self) -> List<List<u8>> {
  with Flash = edit self {
    List.filled_by(4, page => concat([read_page(page).0, read_page(page).1]))
  }
}

fn only_adds_ones(torn: [u8], whole: [u8]) -> Bool {
  every at, byte in whole { (torn[at] & byte) == byte }
}

// The proofs about cuts assume these two things of the flash.
test "a torn program leaves a tear of what it was given, and changes no other page" (
  data: [u8; 4],
  spare: Spare,
  seed: Int,
) {
  var chip = Chip(small, seed)
  chip.program_pages([0, 2])
  before = chip.all_bytes()
  chip.cut_power_after(0, each(Tear.all))
  with Flash = edit chip { expect Flash.program(1, data, spare) fails PowerLost {} }
  chip.restore_power()
  after = chip.all_bytes()
  expect only_adds_ones(after[1], concat([data, spare]))
  expect every page in 0..4 { page == 1 or after[page] == before[page] }
}

test "each torn erase leaves a tear of what was there, spare bytes and all" (
  data: [u8; 4],
  spare: Spare,
  tears: [Tear?; 3],
  seed: Int,
) {
  var chip = Chip(small, seed)
  with Flash = edit chip {
    for page in [0, 2] { Flash.program(page, data, spare) }
  }

  for tear in tears {
    before = chip.all_bytes()
    chip.cut_power_after(0, tear)
    expect chip.erase_block(0) fails PowerLost {}
    chip.restore_power()
    after = chip.all_bytes()
    expect only_adds_ones(after[0], before[0]) and after[1..] == before[1..]
  }
}

test "a tear doesn't bring back what was erased" {
  var chip = Chip(small)
  chip.program_pages([0, 1])
  chip.erase_block(0)
  chip.cut_power_after(0, :nothing)
  if each(true, false) {
    expect chip.erase_block(0) fails PowerLost {}
  } else {
    expect chip.program_pages([0]) fails PowerLost {}
  }

  chip.restore_power()
  expect chip.all_data() == List.filled(16, 0xff)
}

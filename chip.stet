// A simulated flash chip whose power can be cut. It panics if its driver breaks a rule of flash.

pub module

import random
import ./flash { Flash, Geometry, PowerLost, Spare, spare_size }

const blank: u8 = 0xff
const blank_spare: Spare = [blank; spare_size]

// How far ahead of a driver's reads the simulation asks for memory. These only affect its speed.
const spares_ahead = 64
const blocks_ahead = 4

// How much of a program or an erase gets done when the power fails during it. Whatever it looks
// like afterward, the page or the block can't be programmed until an erase has finished.
pub type Tear = nothing | everything | data_only | spare_only | random_bits | all_but_one_bit

type Power = on | failing(operations_left: Size) | off

// Of a block's erased pages, the first is ready to be programmed, and the rest wait their turn.
type PageState = ready | waiting | used

pub type Chip {
  geometry: Geometry,
  states: List<PageState>,

  // Only a used page's bytes here mean anything. The others read as blank, so an erase needn't
  // touch them.
  data: List<u8>,
  spares: List<Spare>,
  power: Power = :on,
  tear: Tear? = none,
  rng: random.Rng,
  mounts: Size = 0,

  // For each block, how many erases have been started.
  pub readonly erase_counts: List<Size>,

  // How many programs have been started.
  pub readonly programs: Size = 0,
}

// Returns a chip as it leaves the factory, with every block erased. The seed decides which bits a
// cut leaves unchanged.
pub fn Chip.new(geometry: Geometry, seed: Int = 0) -> Chip {
  var states = List.filled(geometry.pages(), PageState.waiting)
  for block in 0..geometry.blocks { states[geometry.first_page(block)] = :ready }
  Chip {
    geometry,
    states,
    data: List.filled(geometry.pages() * geometry.page_size, 0),
    spares: List.filled(geometry.pages(), blank_spare),
    rng: random.new(seed),
    erase_counts: List.filled(geometry.blocks, 0),
  }
}

// Lets this many more programs and erases finish, and cuts the power during the next one. With no
// `tear`, each page that it touches gets one at random. If the power was off, this turns it on.
pub fn Chip.cut_power_after(edit self, operations: Size, tear: Tear? = none) {
  @power = :failing(operations)
  @tear = tear
}

pub fn Chip.has_power(self) -> Bool { @power is not :off }

// Turns the power on, and calls off any cut that hasn't happened yet.
pub fn Chip.restore_power(edit self) { @power = :on }

pub Chip is Flash {
  fn geometry(self) -> Geometry { @geometry }

  fn read(self, page: Size, edit data: [u8]) -> Spare fails PowerLost {
    if @power is :off { fail PowerLost {} }
    @check_size(data)
    @read_ahead(page)
    if @states[page] is :used { data.copy_from(@page_data(page)) } else { data.fill(blank) }
    @spares[page]
  }

  inline fn read_spare(self, page: Size) -> Spare fails PowerLost {
    if @power is :off { fail PowerLost {} }
    @spares.prefetch(page + spares_ahead)
    @spares[page]
  }

  fn program(edit self, page: Size, data: [u8], spare: Spare) fails PowerLost {
    @check_size(data)
    @start_operation()
    match @states[page] {
      :ready => {}
      :waiting => panic("a block's pages were programmed out of order")
      :used => panic("a page was programmed without being erased first")
    }

    // A block's first page never waits, so this stays within the block.
    if @states.get(page + 1) is some(:waiting) { @states[page + 1] = :ready }
    @programs += 1
    if @power is :off {
      @tear_page(page, data, spare)
      fail PowerLost {}
    }

    @states[page] = :used
    @page_data(page).copy_from(data)
    @spares[page] = spare
  }

  fn erase(edit self, block: Size) fails PowerLost {
    @start_operation()
    first = @geometry.first_page(block)
    end = @geometry.first_page(block + 1)
    @erase_counts[block] += 1
    if @power is :off {
      blank_data = List.filled(@geometry.page_size, blank)
      for page in first..end { @tear_page(page, blank_data, blank_spare) }
      fail PowerLost {}
    }

    for page in first..end {
      @states[page] = :waiting
      @spares[page] = blank_spare
    }

    @states[first] = :ready
  }

  fn count_mount(edit self) -> Size {
    @mounts += 1
    @mounts
  }

  fn mount_count(self) -> Size { @mounts }
}

fn Chip.page_data(self, page: Size) -> edit [u8] {
  @data[page * @geometry.page_size..(page + 1) * @geometry.page_size]
}

// A driver that's starting up reads the last page of one block after another. Those are too far
// apart for the processor to see the pattern by itself.
inline fn Chip.read_ahead(self, page: Size) {
  if (page + 1) % @geometry.pages_per_block != 0 { return }
  start = (page + blocks_ahead * @geometry.pages_per_block) * @geometry.page_size
  for at in 0..min(@geometry.page_size, 4096) by 64 { @data.prefetch(start + at) }
}

fn Chip.check_size(self, data: [u8]) {
  if data.size != @geometry.page_size { panic("a buffer isn't the size of a page") }
}

// Counts down to the next cut. If that comes during this operation, the power is now off.
fn Chip.start_operation(edit self) {
  @power = match @power {
    :on => :on
    :failing(0) => :off
    :failing(operations_left) => :failing(operations_left - 1)
    :off => fail PowerLost {}
  }
}

// Takes a page part of the way to holding `data` and `spare`.
fn Chip.tear_page(edit self, page: Size, data: [u8], spare: Spare) {
  if @states[page] is not :used { @page_data(page).fill(blank) }
  @states[page] = :used
  tear = @tear else Tear.all[@rng.below(Tear.all.size)]
  before = concat([@page_data(page), @spares[page]])
  after = torn(before, concat([data, spare]), tear, edit @rng)
  @page_data(page).copy_from(after[..data.size])
  @spares[page].copy_from(after[data.size..])
}

// `before` and `goal` are each a page's data followed by its spare bytes.
fn torn(before: [u8], goal: [u8], tear: Tear, edit rng: random.Rng) -> List<u8> {
  spare_start = before.size - spare_size
  match tear {
    :nothing => copy before
    :everything => copy goal
    :data_only => concat([goal[..spare_start], before[spare_start..]])
    :spare_only => concat([before[..spare_start], goal[spare_start..]])
    :random_bits => List.filled_by(before.size, at => {
      before[at] ^ ((before[at] ^ goal[at]) & u8.wrap(rng.next()))
    })
    :all_but_one_bit => {
      var after = copy goal
      changing = List.filled_by(before.size, at => at).filter(at => before[at] != goal[at])
      if rng.choice(changing) is some(at) {
        after[at] ^= u8(1) << (before[at] ^ goal[at]).trailing_zeros()
      }

      after
    }
  }
}

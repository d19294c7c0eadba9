// The simulated chip, written plainly and with no regard for speed.

import random
import ftl/chip { Tear }
import ftl/flash { Flash, Geometry, PowerLost, Spare, spare_size }

const blank: u8 = 0xff
const blank_spare: Spare = [blank; spare_size]

type Power = on | failing(operations_left: Size) | off

pub type PlainChip {
  geometry: Geometry,
  data: List<u8>,
  spares: List<Spare>,
  used_pages: List<Size>,
  power: Power = :on,
  tear: Tear? = none,
  rng: random.Rng,
  mounts: Size = 0,
  pub readonly erase_counts: List<Size>,
  pub readonly programs: Size = 0,
}

pub fn PlainChip.new(geometry: Geometry, seed: Int = 0) -> PlainChip {
  PlainChip {
    geometry,
    data: List.filled(geometry.pages() * geometry.page_size, blank),
    spares: List.filled(geometry.pages(), blank_spare),
    used_pages: List.filled(geometry.blocks, 0),
    rng: random.new(seed),
    erase_counts: List.filled(geometry.blocks, 0),
  }
}

pub fn PlainChip.cut_power_after(edit self, operations: Size, tear: Tear? = none) {
  @power = :failing(operations)
  @tear = tear
}

pub fn PlainChip.has_power(self) -> Bool { @power is not :off }

pub fn PlainChip.restore_power(edit self) { @power = :on }

pub PlainChip is Flash {
  fn geometry(self) -> Geometry { @geometry }

  fn read(self, page: Size, edit data: [u8]) -> Spare fails PowerLost {
    if @power is :off { fail PowerLost {} }
    @check_size(data)
    data.copy_from(@page_data(page))
    @spares[page]
  }

  fn read_spare(self, page: Size) -> Spare fails PowerLost {
    if @power is :off { fail PowerLost {} }
    @spares[page]
  }

  fn program(edit self, page: Size, data: [u8], spare: Spare) fails PowerLost {
    @check_size(data)
    @start_operation()
    block = @geometry.block_of(page)
    next_page = @geometry.first_page(block) + @used_pages[block]
    if page < next_page { panic("a page was programmed without being erased first") }
    if page > next_page { panic("a block's pages were programmed out of order") }

    @used_pages[block] += 1
    @programs += 1
    if @power is :off {
      @tear_page(page, data, spare)
      fail PowerLost {}
    }

    @page_data(page).copy_from(data)
    @spares[page] = spare
  }

  fn erase(edit self, block: Size) fails PowerLost {
    @start_operation()
    first = @geometry.first_page(block)
    end = @geometry.first_page(block + 1)
    @erase_counts[block] += 1
    if @power is :off {
      @used_pages[block] = @geometry.pages_per_block
      blank_data = List.filled(@geometry.page_size, blank)
      for page in first..end { @tear_page(page, blank_data, blank_spare) }
      fail PowerLost {}
    }

    @used_pages[block] = 0
    for page in first..end {
      @page_data(page).fill(blank)
      @spares[page] = blank_spare
    }
  }

  fn count_mount(edit self) -> Size {
    @mounts += 1
    @mounts
  }

  fn mount_count(self) -> Size { @mounts }
}

fn PlainChip.page_data(self, page: Size) -> edit [u8] {
  @data[page * @geometry.page_size..(page + 1) * @geometry.page_size]
}

fn PlainChip.check_size(self, data: [u8]) {
  if data.size != @geometry.page_size { panic("a buffer isn't the size of a page") }
}

fn PlainChip.start_operation(edit self) {
  @power = match @power {
    :on => :on
    :failing(0) => :off
    :failing(operations_left) => :failing(operations_left - 1)
    :off => fail PowerLost {}
  }
}

fn PlainChip.tear_page(edit self, page: Size, data: [u8], spare: Spare) {
  tear = @tear else Tear.all[@rng.below(Tear.all.size)]
  before = concat([@page_data(page), @spares[page]])
  after = torn(before, concat([data, spare]), tear, edit @rng)
  @page_data(page).copy_from(after[..data.size])
  @spares[page].copy_from(after[data.size..])
}

fn torn(before: [u8], goal: [u8], tear: Tear, edit rng: random.Rng) -> List<u8> {
  spare_start = before.size - spare_size
  match tear {
    :nothing => copy before
    :everything => copy goal
    :data_only => concat([goal[..spare_start], before[spare_start..]])
    :spare_only => concat([before[..spare_start], goal[spare_start..]])
    :random_bits => List.filled_by(before.size, at => {
      before[at] ^ ((before[at] ^ goal[at]) & u8.wrap(rng.next()))
    })
    :all_but_one_bit => {
      var after = copy goal
      changing = List.filled_by(before.size, at => at).filter(at => before[at] != goal[at])
      if rng.choice(changing) is some(at) {
        after[at] ^= u8(1) << (before[at] ^ goal[at]).trailing_zeros()
      }

      after
    }
  }
}

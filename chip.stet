// A simulated flash chip. It panics if its driver breaks one of the rules of flash.

pub module

import ./flash { Flash, Geometry, Spare, spare_size }

const blank: u8 = 0xff

pub type Chip {
  geometry: Geometry,
  data: List<u8>,
  spares: List<Spare>,

  // For each block, how many pages can no longer be programmed.
  used_pages: List<Size>,

  // For each block, how many erases have been started.
  pub readonly erase_counts: List<Size>,

  // How many times a page has been programmed.
  pub readonly programs: Size = 0,
}

// Returns a chip as it leaves the factory, with every block erased.
pub fn Chip.new(geometry: Geometry) -> Chip {
  Chip {
    geometry,
    data: List.filled(geometry.pages() * geometry.page_size, blank),
    spares: List.filled(geometry.pages(), [blank; spare_size]),
    used_pages: List.filled(geometry.blocks, 0),
    erase_counts: List.filled(geometry.blocks, 0),
  }
}

fn Chip.page_data(self, page: Size) -> edit [u8] {
  @data[page * @geometry.page_size..(page + 1) * @geometry.page_size]
}

pub Chip is Flash {
  fn geometry(self) -> Geometry { @geometry }

  fn read(self, page: Size, edit data: [u8]) -> Spare {
    data.copy_from(@page_data(page))
    @spares[page]
  }

  fn read_spare(self, page: Size) -> Spare { @spares[page] }

  fn program(edit self, page: Size, data: [u8], spare: Spare) {
    block = @geometry.block_of(page)
    next_page = @geometry.first_page(block) + @used_pages[block]
    if page < next_page { panic("a page was programmed without being erased first") }
    if page > next_page { panic("a block's pages were programmed out of order") }

    @used_pages[block] += 1
    @programs += 1
    @page_data(page).copy_from(data)
    @spares[page] = spare
  }

  fn erase(edit self, block: Size) {
    @erase_counts[block] += 1
    for page in @geometry.first_page(block)..@geometry.first_page(block + 1) {
      @page_data(page).fill(blank)
      @spares[page] = [blank; spare_size]
    }

    @used_pages[block] = 0
  }
}

// What the translation layer needs of a flash device. chip.stet simulates one.

pub module

// Each page has this many spare bytes beside its data.
pub const spare_size = 32

pub type Spare = [u8; spare_size]

// Pages are numbered across the whole device, in 32 bits.
pub const max_pages = 0xffff_ffff

// A checksum counts a page's zero bits, in 32 bits.
pub const max_page_size = (1 << 29) - 1

pub type Count = Int where 1 <= it <= max_pages
pub type PageSize = Int where 1 <= it <= max_page_size

pub data Geometry { blocks: Count, pages_per_block: Count, page_size: PageSize }
  where blocks <= max_pages / pages_per_block

pub fn Geometry.pages(self) -> Size { @blocks * @pages_per_block }

pub fn Geometry.first_page(self, block: Size) -> Size { block * @pages_per_block }

pub inline fn Geometry.block_of(self, page: Size) -> Size { page / @pages_per_block }

pub data PowerLost {}

PowerLost is Shown {
  fn text(self) -> Text { "the flash lost power" }
}

// An erase sets every bit of a block, and programming clears some bits of a page. An operation that
// loses power may have changed any of the bits that it was going to, from none of them to all.
pub port Flash {
  geometry() readonly -> Geometry

  // Fills `data`, which is one page long, and returns the page's spare bytes.
  read(page: Size, edit data: [u8]) readonly -> Spare fails PowerLost

  read_spare(page: Size) readonly -> Spare fails PowerLost

  // A block's pages have to be programmed in order, once each, after an erase that finished.
  program(page: Size, data: [u8], spare: Spare) keeps fails PowerLost

  erase(block: Size) keeps fails PowerLost

  // Adds one to the device's count of mounts, and returns the new count. It's kept in memory, and
  // has to last as long as any Disk does, so a cut mustn't reset it.
  count_mount() -> Size

  // Returns that count, even if the power is off.
  mount_count() readonly -> Size
}

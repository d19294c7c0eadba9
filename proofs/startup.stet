// Why startup finds the sectors that the flash holds.

part of startup

proof fn no_block_is_empty(image: Image, map: SectorMap) {
  require image.geometry == map.geometry
  claim map.empty_blocks().is_empty() == fill_every_block(image, map.pages)

  if map.empty_blocks().first() is some(block) {
    prove map.has_no_sector_in(block)
    prove every sector, page in map.pages { page == unused or image.block_of(page) != block }
  } else {
    prove every block in 0..image.geometry.blocks { not map.has_no_sector_in(block) }
  }
}

spec fn are_same(a: [u32], b: [u32]) -> Bool {
  every sector: u32 { page_in(a, sector) == page_in(b, sector) }
}

// What a scan found for a sector, if anything, is one of its pages that count.
proof fn a_found_page(image: Image, found: [u32], ignored: Int?, sector: u32) {
  spec page = page_in(found, sector)

  require image.has_newest(found, ignored)

  claim page == unused
    or (page < image.size()
      and image.counts(page)
      and image.block_of(page) != ignored
      and image.at(page).sector() == sector)
}

// No page that counts is newer than what a scan found.
proof fn a_counted_page(image: Image, found: [u32], ignored: Int?, page: Int) {
  spec newest = page_in(found, image.at(page).sector())

  require image.has_newest(found, ignored), image.counts(page), image.block_of(page) != ignored

  claim newest != unused and image.at(page).sequence() <= image.at(newest).sequence()

  prove 0 <= page < image.size()
  prove newest != unused and image.rank(page) <= image.rank(newest)
}

proof fn a_live_page(image: Image, pages: [u32], contents: Contents, sector: u32) {
  spec page = page_in(pages, sector)

  require cuts.points_to(image, pages, contents)

  claim page == unused
    or (page < image.size()
      and image.counts(page)
      and image.at(page).is_tagged()
      and image.at(page).sector() == sector)
}

// A scan finds a sector's live page, unless it finds one in the block that `pages` leave aside.
proof fn one_page_is_found(
  image: Image,
  found: [u32],
  ignored: Int?,
  pages: [u32],
  aside: Int?,
  contents: Contents,
  sector: u32,
) {
  spec (page, live) = (page_in(found, sector), page_in(pages, sector))

  require image.has_newest(found, ignored),
    cuts.points_to(image, pages, contents),
    cuts.are_newest(image, pages, aside)
  require if ignored is some(block) { cuts.is_clear(image, pages, block) }

  claim page == live or (page != unused and image.block_of(page) == aside)

  a_found_page(image, found, ignored, sector)
  a_live_page(image, pages, contents, sector)
  if live != unused {
    prove image.block_of(live) != ignored
    a_counted_page(image, found, ignored, live)
  }

  unfold cuts.are_newest(image, pages, aside)
}

proof fn the_pages_are_found(
  image: Image,
  found: [u32],
  ignored: Int?,
  pages: [u32],
  contents: Contents,
) {
  require image.has_newest(found, ignored),
    cuts.points_to(image, pages, contents),
    cuts.are_newest(image, pages, ignored)
  require if ignored is some(block) { cuts.is_clear(image, pages, block) }
  claim are_same(found, pages)

  prove every sector: u32 { page_in(found, sector) == page_in(pages, sector) } by {
    one_page_is_found(image, found, ignored, pages, ignored, contents, sector)
    a_found_page(image, found, ignored, sector)
  }
}

proof fn a_block_is_filled(image: Image, found: [u32], sector: u32, block: Int) {
  require page_in(found, sector) != unused, image.block_of(page_in(found, sector)) == block
  claim any page in found { page != unused and image.block_of(page) == block }

  prove found[sector] == page_in(found, sector)
}

proof fn a_copy_is_newest(image: Image, pages: [u32], block: Int, page: Int, other: Int) {
  require cuts.are_copied_to(image, pages, block), image.counts(page), image.block_of(page) == block
  require 0 <= other < image.size(),
    image.at(other).is_tagged(),
    image.at(page).sequence() <= image.at(other).sequence()
  claim image.block_of(other) == block

  prove 0 <= page < image.size()
  prove cuts.is_newer_than_other_blocks(image, page)
}

// While any copy counts, no block looks empty.
proof fn copies_fill_every_block(
  image: Image,
  newest: [u32],
  pages: [u32],
  copies: Int,
  page: Int,
  contents: Contents,
) {
  require image.has_newest(newest, none),
    cuts.points_to(image, pages, contents),
    cuts.is_undone(image, pages, copies)
  require image.counts(page), image.block_of(page) == copies
  claim fill_every_block(image, newest)

  prove cuts.are_newest(image, pages, copies)
  prove every block in 0..image.geometry.blocks {
    any live in newest { live != unused and image.block_of(live) == block }
  } by {
    if block == copies {
      spec sector = image.at(page).sector()
      a_counted_page(image, newest, none, page)
      a_found_page(image, newest, none, sector)
      prove image.at(page_in(newest, sector)).is_tagged()
      a_copy_is_newest(image, pages, copies, page, page_in(newest, sector))
      a_block_is_filled(image, newest, sector, block)
    } else {
      unfold cuts.keeps_a_page(image, pages, copies, block)
      prove every sector: u32 {
        if page_in(pages, sector) != unused
            and image.block_of(page_in(pages, sector)) == block
            and cuts.has_no_copy(image, sector, copies) {
          any live in newest { live != unused and image.block_of(live) == block }
        }
      } by {
        one_page_is_found(image, newest, none, pages, copies, contents, sector)
        a_found_page(image, newest, none, sector)
        prove page_in(newest, sector) == page_in(pages, sector)
        a_block_is_filled(image, newest, sector, block)
      }
    }
  }
}

// And going back to before the last block gives the originals, whose checksums are the same.
proof fn the_originals_are_found(
  image: Image,
  newest: [u32],
  found: [u32],
  pages: [u32],
  copies: Int,
  page: Int,
  contents: Contents,
) {
  require image.has_newest(newest, none),
    come_before_last_block(image, found),
    newest.size <= 1 << 32
  require cuts.points_to(image, pages, contents),
    cuts.is_clear(image, pages, copies),
    cuts.are_copied_to(image, pages, copies)
  require image.counts(page), image.block_of(page) == copies
  claim are_same(found, pages) and have_same_checksums(image, found, newest, newest.size)

  prove 0 <= page < image.size()
  prove cuts.are_newest(image, pages, copies)

  unfold come_before_last_block(image, found)
  prove every last: Size {
    if is_written_last(image, last) { image.block_of(last) == copies }
  } by {
    a_copy_is_newest(image, pages, copies, page, last)
  }

  prove image.has_newest(found, copies)
  the_pages_are_found(image, found, copies, pages, contents)
  prove every sector: u32 {
    if page_in(newest, sector) != unused {
      page_in(pages, sector) != unused
        and image.at(page_in(pages, sector)).checksum()
          == image.at(page_in(newest, sector)).checksum()
    }
  } by {
    one_page_is_found(image, newest, none, pages, copies, contents, sector)
    a_found_page(image, newest, none, sector)
    unfold cuts.are_copied_to(image, pages, copies)
  }
}

proof fn the_layout_is_found(
  image: Image,
  found: [u32],
  newest: [u32],
  layout: Layout,
  contents: Contents,
) {
  spec (pages, copies) = (layout.pages, layout.spare_block)

  require is_recovered_from(image, found, newest),
    cuts.is_laid_out(image, pages, copies, contents),
    newest.size <= 1 << 32

  claim are_same(found, pages)

  if cuts.are_newest(image, pages, none) {
    the_pages_are_found(image, newest, none, pages, contents)
    prove 0 <= copies < image.geometry.blocks
    prove every sector, page in newest { page == unused or image.block_of(page) != copies } by {
      prove page_in(pages, sector) == page_in(newest, sector)
    }

    prove not fill_every_block(image, newest)
  } else {
    prove cuts.are_newest(image, pages, copies)
    prove any page in 0..image.size() { image.counts(page) and image.block_of(page) == copies }
    prove every page in 0..image.size() {
      if image.counts(page) and image.block_of(page) == copies { are_same(found, pages) }
    } by {
      copies_fill_every_block(image, newest, pages, copies, page, contents)
      prove every originals: List<u32> {
        if come_before_last_block(image, originals) {
          have_same_checksums(image, originals, newest, newest.size)
        }
      } by {
        the_originals_are_found(image, newest, originals, pages, copies, page, contents)
      }

      prove not lack_originals(image, newest)
      the_originals_are_found(image, newest, found, pages, copies, page, contents)
    }
  }
}

proof fn the_same_layout(image: Image, found: [u32], layout: Layout, contents: Contents) {
  spec (pages, copies) = (layout.pages, layout.spare_block)

  require are_same(found, pages), cuts.is_laid_out(image, pages, copies, contents)

  claim cuts.is_settled(image, found, contents) or cuts.awaits_erase(image, found, contents)
  claim cuts.is_clear(image, found, copies)

  prove cuts.points_to(image, found, contents)
  prove cuts.is_clear(image, found, copies)
  if cuts.are_newest(image, pages, none) {
    prove cuts.are_newest(image, found, none)
  } else {
    prove cuts.are_newest(image, pages, copies)
    prove cuts.are_newest(image, found, copies)
    prove cuts.are_copied_to(image, found, copies)
    prove every block in 0..image.geometry.blocks {
      if block != copies { cuts.keeps_a_page(image, found, copies, block) }
    } by {
      unfold cuts.keeps_a_page(image, pages, copies, block)
    }

    prove 0 <= copies < image.geometry.blocks and cuts.is_undone(image, found, copies)
  }
}

spec fn is_ready(image: Image, found: [u32], contents: Contents) -> Bool {
  (cuts.is_settled(image, found, contents) or cuts.awaits_erase(image, found, contents))
    and any block in 0..image.geometry.blocks { cuts.is_clear(image, found, block) }
}

// If the flash holds these contents, startup's map is right about them, and has an empty block.
pub proof fn the_contents_are_found(image: Image, map: SectorMap, contents: Contents) {
  require is_recovered(image, map.pages),
    cuts.holds(image, contents),
    image.geometry == map.geometry
  claim cuts.is_settled(image, map.pages, contents) or cuts.awaits_erase(image, map.pages, contents)
  claim not map.empty_blocks().is_empty()

  unfold cuts.holds(image, contents)
  unfold is_recovered(image, map.pages)
  prove every layout: Layout {
    if cuts.is_laid_out(image, layout.pages, layout.spare_block, contents) {
      is_ready(image, map.pages, contents)
    }
  } by {
    prove every newest: List<u32> {
      if is_recovered_from(image, map.pages, newest) { are_same(map.pages, layout.pages) }
    } by {
      the_layout_is_found(image, map.pages, newest, layout, contents)
    }

    the_same_layout(image, map.pages, layout, contents)
    prove 0 <= layout.spare_block < image.geometry.blocks
  }

  prove is_ready(image, map.pages, contents)
  prove every block in 0..image.geometry.blocks {
    if cuts.is_clear(image, map.pages, block) { map.has_no_sector_in(block) }
  } by {
    cuts.clear_means_empty(image, map, block)
  }
}

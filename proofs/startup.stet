// Why startup finds the sectors that the flash holds.

part of startup

proof fn no_block_is_empty(image: Image, map: SectorMap) {
  require image.geometry == map.geometry
  claim map.empty_blocks().is_empty() == fill_every_block(image, map.pages)

  if map.empty_blocks().first() is some(block) {
    prove every sector, page in map.pages { page == unused or image.block_of(page) != block }
  }
}

spec fn are_same(a: [u32], b: [u32]) -> Bool {
  every sector: u32 { page_in(a, sector) == page_in(b, sector) }
}

// A scan finds a sector's live page, unless it finds one in the block that `pages` leave aside.
proof fn one_page_is_found(
  image: Image,
  found: [u32],
  ignored: Int?,
  pages: [u32],
  aside: Int?,
  contents: Contents,
  sector: u32,
) {
  spec (page, live) = (page_in(found, sector), page_in(pages, sector))

  require image.has_newest(found, ignored),
    cuts.points_to(image, pages, contents),
    cuts.are_newest(image, pages, aside)
  require if ignored is some(block) { cuts.is_clear(image, pages, block) }

  claim page == live or (page != unused and image.block_of(page) == aside)
}

proof fn the_pages_are_found(
  image: Image,
  found: [u32],
  ignored: Int?,
  pages: [u32],
  contents: Contents,
) {
  require image.has_newest(found, ignored),
    cuts.points_to(image, pages, contents),
    cuts.are_newest(image, pages, ignored)
  require if ignored is some(block) { cuts.is_clear(image, pages, block) }
  claim are_same(found, pages)
}

proof fn a_block_is_filled(image: Image, found: [u32], sector: u32, block: Int) {
  require page_in(found, sector) != unused, image.block_of(page_in(found, sector)) == block
  claim any page in found { page != unused and image.block_of(page) == block }
}

// While any copy counts, no block looks empty.
proof fn copies_fill_every_block(
  image: Image,
  newest: [u32],
  pages: [u32],
  copies: Int,
  page: Int,
  contents: Contents,
) {
  require image.has_newest(newest, none),
    cuts.points_to(image, pages, contents),
    cuts.is_undone(image, pages, copies)
  require image.counts(page), image.block_of(page) == copies
  claim fill_every_block(image, newest)

  prove every block in 0..image.geometry.blocks {
    any live in newest { live != unused and image.block_of(live) == block }
  } by {
    if block == copies {
      spec sector = image.at(page).sector()
      a_block_is_filled(image, newest, sector, block)
    } else {
      prove every sector: u32 {
        if page_in(pages, sector) != unused
            and image.block_of(page_in(pages, sector)) == block
            and cuts.has_no_copy(image, sector, copies) {
          any live in newest { live != unused and image.block_of(live) == block }
        }
      } by {
        one_page_is_found(image, newest, none, pages, copies, contents, sector)
      }
    }
  }
}

// And going back to before the last block gives the originals, whose checksums are the same.
proof fn the_originals_are_found(
  image: Image,
  newest: [u32],
  found: [u32],
  pages: [u32],
  copies: Int,
  page: Int,
  contents: Contents,
) {
  require image.has_newest(newest, none),
    come_before_last_block(image, found),
    newest.size <= 1 << 32
  require cuts.points_to(image, pages, contents),
    cuts.is_clear(image, pages, copies),
    cuts.are_copied_to(image, pages, copies)
  require image.counts(page), image.block_of(page) == copies
  claim are_same(found, pages) and have_same_checksums(image, found, newest, newest.size)

  the_pages_are_found(image, found, copies, pages, contents)
  prove every sector: u32 {
    if page_in(newest, sector) != unused {
      page_in(pages, sector) != unused
        and image.at(page_in(pages, sector)).checksum()
          == image.at(page_in(newest, sector)).checksum()
    }
  } by {
    one_page_is_found(image, newest, none, pages, copies, contents, sector)
  }
}

proof fn the_layout_is_found(
  image: Image,
  found: [u32],
  newest: [u32],
  layout: Layout,
  contents: Contents,
) {
  spec (pages, copies) = (layout.pages, layout.spare_block)

  require is_recovered_from(image, found, newest),
    cuts.is_laid_out(image, pages, copies, contents),
    newest.size <= 1 << 32

  claim are_same(found, pages)

  if cuts.are_newest(image, pages, none) {
    the_pages_are_found(image, newest, none, pages, contents)
    prove 0 <= copies < image.geometry.blocks

    // The spare block is empty, so startup keeps the newest pages.
    prove not fill_every_block(image, newest)
  } else {
    prove cuts.are_newest(image, pages, copies)
    prove every page in 0..image.size() {
      if image.counts(page) and image.block_of(page) == copies { are_same(found, pages) }
    } by {
      copies_fill_every_block(image, newest, pages, copies, page, contents)
      prove every originals: List<u32> {
        if come_before_last_block(image, originals) {
          have_same_checksums(image, originals, newest, newest.size)
        }
      } by {
        the_originals_are_found(image, newest, originals, pages, copies, page, contents)
      }
    }
  }
}

proof fn the_same_layout(image: Image, found: [u32], layout: Layout, contents: Contents) {
  spec (pages, copies) = (layout.pages, layout.spare_block)

  require are_same(found, pages), cuts.is_laid_out(image, pages, copies, contents)

  claim cuts.is_settled(image, found, contents) or cuts.awaits_erase(image, found, contents)
  claim cuts.is_clear(image, found, copies)

  prove cuts.is_clear(image, found, copies)
  if not cuts.are_newest(image, pages, none) {
    prove cuts.are_copied_to(image, found, copies)
    prove every block in 0..image.geometry.blocks {
      if block != copies { cuts.keeps_a_page(image, found, copies, block) }
    }
  }
}

spec fn is_ready(image: Image, found: [u32], contents: Contents) -> Bool {
  (cuts.is_settled(image, found, contents) or cuts.awaits_erase(image, found, contents))
    and any block in 0..image.geometry.blocks { cuts.is_clear(image, found, block) }
}

// If the flash holds these contents, startup's map is right about them, and has an empty block.
pub proof fn the_contents_are_found(image: Image, map: SectorMap, contents: Contents) {
  require is_recovered(image, map.pages),
    cuts.holds(image, contents),
    image.geometry == map.geometry
  claim cuts.is_settled(image, map.pages, contents) or cuts.awaits_erase(image, map.pages, contents)
  claim not map.empty_blocks().is_empty()

  prove every layout: Layout {
    if cuts.is_laid_out(image, layout.pages, layout.spare_block, contents) {
      is_ready(image, map.pages, contents)
    }
  } by {
    prove every newest: List<u32> {
      if is_recovered_from(image, map.pages, newest) { are_same(map.pages, layout.pages) }
    } by {
      the_layout_is_found(image, map.pages, newest, layout, contents)
    }

    the_same_layout(image, map.pages, layout, contents)
  }
}

// Why tears, erases and programs keep the sectors safe.

part of cuts

proof fn a_whole_page_can_only_fade(page: Page) {
  require page.is_whole()
  claim can_only_fade(page)

  prove every torn: Page { not torn.is_tear_of(page) or has_faded(torn, page) } by {
    if torn.is_tear_of(page) { tag.a_tear_fails_its_checksum(torn.spare, page.spare) }
  }
}

proof fn a_blank_page_can_only_fade(image: Image) {
  spec page = image.blank_page()

  claim can_only_fade(page) and not page.is_tagged()
}

proof fn a_tear_can_only_fade(torn: Page, page: Page) {
  require can_only_fade(page), torn.is_tear_of(page)
  claim can_only_fade(torn) and has_faded(torn, page)
}

// Only this block has changed, and it has gained no page that counts.
spec fn only_loses(left: Image, image: Image, block: Int) -> Bool {
  opaque

  left.geometry == image.geometry and every page in 0..image.size() {
    (image.block_of(page) == block or is_spared(left, image, page))
      and (not left.counts(page)
        or (image.counts(page) and left.at(page).spare == image.at(page).spare))
  }
}

spec fn is_spared(left: Image, image: Image, page: Int) -> Bool {
  left.at(page) == image.at(page) and left.counts(page) == image.counts(page)
}

// Whether a page counts depends only on its own block, and fading can't make it count.
proof fn it_counted_before(left: Image, image: Image, page: Int) {
  require left.geometry == image.geometry, left.counts(page)
  require every other in 0..image.size() {
    image.block_of(other) != image.block_of(page) or has_faded(left.at(other), image.at(other))
  }

  claim image.counts(page)

  prove every last in page..image.size() {
    if left.block_of(last) == left.block_of(page) and left.ends_write(last) { image.counts(page) }
  } by {
    prove image.ends_write(last)
  }
}

proof fn an_unchanged_block_is_spared(left: Image, image: Image, page: Int) {
  require left.geometry == image.geometry, 0 <= page < image.size()
  require every other in 0..image.size() {
    image.block_of(other) != image.block_of(page) or left.at(other) == image.at(other)
  }

  claim is_spared(left, image, page)

  // An unchanged page has faded by nothing, in either direction.
  if left.counts(page) { it_counted_before(left, image, page) }
  if image.counts(page) { it_counted_before(image, left, page) }
}

spec fn spares_the_pages(left: Image, image: Image, pages: [u32]) -> Bool {
  every sector: u32 {
    page_in(pages, sector) == unused or is_spared(left, image, page_in(pages, sector))
  }
}

proof fn same_clearing(left: Image, image: Image, pages: [u32], block: Int) {
  require left.geometry == image.geometry
  claim is_clear(left, pages, block) == is_clear(image, pages, block)
}

proof fn losing_spares_other_blocks(
  left: Image,
  image: Image,
  block: Int,
  pages: [u32],
  contents: Contents,
) {
  require only_loses(left, image, block),
    points_to(image, pages, contents),
    is_clear(image, pages, block)
  claim spares_the_pages(left, image, pages)
}

proof fn losing_keeps_originals(
  left: Image,
  image: Image,
  block: Int,
  pages: [u32],
  contents: Contents,
) {
  require only_loses(left, image, block), undoes(image, pages, block, contents)
  claim undoes(left, pages, block, contents)

  losing_spares_other_blocks(left, image, block, pages, contents)
  same_clearing(left, image, pages, block)
}

proof fn losing_keeps_undo(left: Image, image: Image, block: Int, contents: Contents) {
  require only_loses(left, image, block), can_undo(image, block, contents)
  claim can_undo(left, block, contents)

  prove every layout: Layout {
    if undoes(image, layout.pages, block, contents) { can_undo(left, block, contents) }
  } by {
    losing_keeps_originals(left, image, block, layout.pages, contents)
  }
}

proof fn losing_keeps_a_page(left: Image, image: Image, copies: Int, pages: [u32], block: Int) {
  require only_loses(left, image, copies), keeps_a_page(image, pages, copies, block)
  claim keeps_a_page(left, pages, copies, block)
}

proof fn these_undo(image: Image, pages: [u32], block: Int, contents: Contents) {
  require undoes(image, pages, block, contents)
  claim can_undo(image, block, contents)

  spec layout = Layout { pages, spare_block: block }
  prove undoes(image, layout.pages, block, contents)
}

pub proof fn these_hold(image: Image, pages: [u32], block: Int, contents: Contents) {
  require is_laid_out(image, pages, block, contents)
  claim holds(image, contents)
}

// A device that has never been written holds no sectors.
pub proof fn a_new_device_holds_nothing(geometry: Geometry) {
  claim holds(Image { geometry }, Contents {})
}

// A sector that lives outside the block of copies is where it was before them, and has no copy.
proof fn an_uncopied_sector(
  image: Image,
  pages: [u32],
  originals: [u32],
  copies: Int,
  contents: Contents,
  sector: u32,
) {
  spec page = page_in(pages, sector)

  require is_settled(image, pages, contents), undoes(image, originals, copies, contents)
  require page != unused, image.block_of(page) != copies

  claim page_in(originals, sector) == page and has_no_copy(image, sector, copies)
}

proof fn originals_hold(
  image: Image,
  pages: [u32],
  originals: [u32],
  copies: Int,
  contents: Contents,
) {
  require is_settled(image, pages, contents), undoes(image, originals, copies, contents)
  claim holds(image, contents)

  prove every block in 0..image.geometry.blocks {
    block == copies or holds(image, contents) or keeps_a_page(image, originals, copies, block)
  } by {
    if is_clear(image, pages, block) {
      these_hold(image, pages, block, contents)
    } else if block != copies {
      // The block has a live page, and that's an original with no copy.
      unfold is_clear(image, pages, block)
      prove every sector: u32 {
        if page_in(pages, sector) != unused and image.block_of(page_in(pages, sector)) == block {
          keeps_a_page(image, originals, copies, block)
        }
      } by {
        an_uncopied_sector(image, pages, originals, copies, contents, sector)
      }
    }
  }

  // If no block is clear, startup goes back to the originals.
  if not holds(image, contents) { these_hold(image, originals, copies, contents) }
}

// Startup will have a block to begin with, if `spare` is left empty or `block` can be undone.
pub spec fn has_way_out(
  image: Image,
  pages: [u32],
  spare: Int,
  block: Int,
  contents: Contents,
) -> Bool {
  (spare != block and is_clear(image, pages, spare)) or can_undo(image, block, contents)
}

proof fn a_way_out_holds(image: Image, pages: [u32], spare: Int, block: Int, contents: Contents) {
  require is_settled(image, pages, contents), has_way_out(image, pages, spare, block, contents)
  claim holds(image, contents)

  if not is_clear(image, pages, spare) {
    prove every layout: Layout {
      if undoes(image, layout.pages, block, contents) { holds(image, contents) }
    } by {
      originals_hold(image, pages, layout.pages, block, contents)
    }
  }
}

proof fn losing_holds(
  left: Image,
  image: Image,
  pages: [u32],
  spare: Int,
  block: Int,
  contents: Contents,
) {
  require is_settled(image, pages, contents), has_way_out(image, pages, spare, block, contents)
  require only_loses(left, image, block), spares_the_pages(left, image, pages), is_genuine(left)
  claim holds(left, contents)

  if can_undo(image, block, contents) { losing_keeps_undo(left, image, block, contents) }
  a_way_out_holds(left, pages, spare, block, contents)
}

// The pages of this block may have faded, and the others are as they were.
spec fn fades_in(left: Image, image: Image, block: Int) -> Bool {
  left.geometry == image.geometry and every page in 0..image.size() {
    left.at(page) == image.at(page)
      or (image.block_of(page) == block
        and has_faded(left.at(page), image.at(page))
        and can_only_fade(left.at(page)))
  }
}

proof fn fading_only_loses(left: Image, image: Image, block: Int) {
  require is_genuine(image), fades_in(left, image, block)
  claim only_loses(left, image, block) and is_genuine(left)

  prove every page in 0..image.size() {
    if left.counts(page) {
      image.counts(page) and left.at(page).spare == image.at(page).spare
    }
  } by {
    it_counted_before(left, image, page)
  }

  prove every page in 0..image.size() {
    if image.block_of(page) != block { is_spared(left, image, page) }
  }
}

proof fn a_cut_fades(left: Image, image: Image, cut: Cut, block: Int) {
  require is_genuine(image), left.is_left_by(cut, image)
  require match cut {
    :nothing => true
    :program(page) => image.block_of(page) == block
    :erase(erased) => erased == block
  }

  claim fades_in(left, image, block)

  prove every page in 0..image.size() {
    if left.at(page) != image.at(page) {
      image.block_of(page) == block
        and has_faded(left.at(page), image.at(page))
        and can_only_fade(left.at(page))
    }
  } by {
    a_tear_can_only_fade(left.at(page), image.at(page))
  }
}

// Of the blocks with no live page, only the one with the copies can be waiting to be erased.
proof fn the_awaited_block(image: Image, pages: [u32], block: Int, contents: Contents) {
  require awaits_erase(image, pages, contents), is_clear(image, pages, block)
  claim is_genuine(image) and points_to(image, pages, contents) and is_undone(image, pages, block)
}

proof fn fading_an_empty_block(
  left: Image,
  image: Image,
  pages: [u32],
  block: Int,
  contents: Contents,
) {
  require is_settled(image, pages, contents) or awaits_erase(image, pages, contents)
  require is_clear(image, pages, block), fades_in(left, image, block)
  claim holds(left, contents) and is_genuine(left) and points_to(left, pages, contents)
  claim are_newest(left, pages, block) and is_clear(left, pages, block)

  if not is_settled(image, pages, contents) { the_awaited_block(image, pages, block, contents) }
  fading_only_loses(left, image, block)
  losing_spares_other_blocks(left, image, block, pages, contents)
  same_clearing(left, image, pages, block)
  if not is_settled(image, pages, contents) {
    losing_keeps_originals(left, image, block, pages, contents)
    prove every other in 0..image.geometry.blocks {
      if other != block { keeps_a_page(left, pages, block, other) }
    } by {
      losing_keeps_a_page(left, image, block, pages, other)
    }
  }
}

// However far the erase of an empty block gets, no sector changes.
pub proof fn a_cut_erase_is_safe(image: Image, pages: [u32], block: Int, contents: Contents) {
  require is_settled(image, pages, contents) or awaits_erase(image, pages, contents)
  require is_clear(image, pages, block)
  claim survives(image, :erase(block), contents, contents)

  prove every left: Image {
    if left.is_left_by(:erase(block), image) { holds(left, contents) }
  } by {
    a_cut_fades(left, image, :erase(block), block)
    fading_an_empty_block(left, image, pages, block, contents)
  }
}

pub proof fn an_erase_is_safe(image: Image, pages: [u32], block: Int, contents: Contents) {
  spec after = image.after_erase(block)

  require is_settled(image, pages, contents) or awaits_erase(image, pages, contents)
  require is_clear(image, pages, block)

  claim is_settled(after, pages, contents)
    and holds(after, contents)
    and can_undo(after, block, contents)

  a_blank_page_can_only_fade(image)
  fading_an_empty_block(after, image, pages, block, contents)
  these_undo(after, pages, block, contents)
}

pub proof fn an_erase_leaves_the_rest(image: Image, block: Int, sequence: Int) {
  spec after = image.after_erase(block)

  claim if image.is_older_than(sequence) { after.is_older_than(sequence) }
  claim every next: Size {
    if image.block_of(next) == block or is_filled_to(image, next) { is_filled_to(after, next) }
  }

  a_blank_page_can_only_fade(image)
}

// Returns whether this is a whole page, newer than any other, and goes next in its block.
pub spec fn can_program(image: Image, page: Int, new: Page) -> Bool {
  0 <= page < image.size()
    and is_filled_to(image, page)
    and new.is_whole()
    and not new.is_damaged()
    and not new.is_pending()
    and new.data.size <= Size.max_items()
    and image.is_older_than(new.sequence())
}

// Only the pages from `first` on in its block may differ.
spec fn differs_from(left: Image, image: Image, first: Int) -> Bool {
  left.geometry == image.geometry and every page in 0..image.size() {
    is_from(image, page, first) or left.at(page) == image.at(page)
  }
}

spec fn is_from(image: Image, page: Int, first: Int) -> Bool {
  page >= first and image.block_of(page) == image.block_of(first)
}

// Changing the unused pages of a block makes no difference to which other pages count.
proof fn used_pages_are_spared(left: Image, image: Image, first: Int) {
  require is_filled_to(image, first), differs_from(left, image, first)
  claim every page in 0..image.size() {
    if not is_from(image, page, first) { is_spared(left, image, page) }
  } by {
    if image.block_of(page) != image.block_of(first) {
      an_unchanged_block_is_spared(left, image, page)
    } else if image.at(page).is_tagged() {
      // The page that ended its write is whole, so it still does.
      prove every last in page..image.size() {
        if image.block_of(last) == image.block_of(page) and image.ends_write(last) {
          left.counts(page)
        }
      } by {
        left.an_ended_page_counts(page, last)
      }
    }
  }
}

proof fn others_count_as_before(left: Image, image: Image, page: Int) {
  require 0 <= page < image.size(), is_filled_to(image, page), left.geometry == image.geometry
  require every other in 0..image.size() { other == page or left.at(other) == image.at(other) }
  claim every other in 0..image.size() {
    other == page or left.counts(other) == image.counts(other)
  }

  claim left.counts(page) == (left.at(page).stands_alone() and not left.at(page).is_pending())
  claim not image.at(page).is_tagged()

  used_pages_are_spared(left, image, page)
}

proof fn a_program_settles(image: Image, pages: [u32], page: Int, new: Page, contents: Contents) {
  spec after = image.after_program(page, new)

  require is_settled(image, pages, contents),
    can_program(image, page, new),
    new.sector() < pages.size,
    page < unused

  claim is_settled(
    after,
    pages.with_item_at(new.sector(), u32(page)),
    contents.after_write(new.sector(), new.data),
  )

  others_count_as_before(after, image, page)
  a_whole_page_can_only_fade(new)
  prove is_genuine(after)

  prove every sector: u32 {
    page_in(pages, sector) == unused
      or (page_in(pages, sector) != page and page_in(pages, sector) < image.size())
  }
}

proof fn a_copy_keeps_originals(
  image: Image,
  originals: [u32],
  page: Int,
  new: Page,
  contents: Contents,
) {
  spec after = image.after_program(page, new)
  spec block = image.block_of(page)

  require undoes(image, originals, block, contents), can_program(image, page, new)
  require contents.get(new.sector()) == new.data

  claim undoes(after, originals, block, contents)

  others_count_as_before(after, image, page)
  same_clearing(after, image, originals, block)
  prove spares_the_pages(after, image, originals)
  prove points_to(after, originals, contents)
  prove are_newest(image, originals, block)
  prove are_newest(after, originals, block)
  spec original = page_in(originals, new.sector())
  prove original != unused and image.at(original).checksum() == new.checksum()
  prove is_newer_than_other_blocks(after, page)
  prove every other in 0..after.size() {
    if other != page and after.counts(other) and after.block_of(other) == block {
      is_newer_than_other_blocks(after, other)
    }
  }
}

pub proof fn a_copy_can_be_undone(image: Image, page: Int, new: Page, contents: Contents) {
  spec after = image.after_program(page, new)
  spec block = image.block_of(page)

  require can_undo(image, block, contents), can_program(image, page, new)
  require contents.get(new.sector()) == new.data

  claim can_undo(after, block, contents)

  prove every layout: Layout {
    if undoes(image, layout.pages, block, contents) { can_undo(after, block, contents) }
  } by {
    a_copy_keeps_originals(image, layout.pages, page, new, contents)
  }
}

proof fn a_torn_page_is_passed_over(
  left: Image,
  image: Image,
  pages: [u32],
  page: Int,
  contents: Contents,
) {
  require points_to(image, pages, contents), 0 <= page < image.size(), is_filled_to(image, page)
  require left.geometry == image.geometry, not left.at(page).stands_alone()
  require every other in 0..image.size() { other == page or left.at(other) == image.at(other) }
  claim only_loses(left, image, image.block_of(page)) and spares_the_pages(left, image, pages)

  others_count_as_before(left, image, page)
}

// A cut that leaves its page whole is as good as none.
proof fn a_whole_tear_holds(left: Image, after: Image, page: Int, contents: Contents) {
  require holds(after, contents),
    left.is_left_by(:program(page), after),
    left.at(page) == after.at(page)
  claim holds(left, contents)

  no_cut_is_safe(after, contents)
}

// A program that finishes replaces its sector. One that's cut leaves it wholly old or wholly new.
// Either way, every other sector is as it was.
pub proof fn a_program_is_safe(
  image: Image,
  pages: [u32],
  page: Int,
  new: Page,
  spare: Int,
  contents: Contents,
) {
  spec after = image.after_program(page, new)
  spec block = image.block_of(page)
  spec written = contents.after_write(new.sector(), new.data)

  require is_settled(image, pages, contents),
    can_program(image, page, new),
    new.sector() < pages.size,
    page < unused

  // Only a copy may use up the last empty block.
  require (spare != block and is_clear(image, pages, spare))
    or (can_undo(image, block, contents) and contents.get(new.sector()) == new.data)

  claim is_settled(after, pages.with_item_at(new.sector(), u32(page)), written)
    and holds(after, written)
  claim survives(after, :program(page), contents, written)

  spec moved = pages.with_item_at(new.sector(), u32(page))
  a_program_settles(image, pages, page, new, contents)
  if spare == block or not is_clear(image, pages, spare) {
    a_copy_can_be_undone(image, page, new, contents)
  }

  a_way_out_holds(after, moved, spare, block, written)
  prove every left: Image {
    if left.is_left_by(:program(page), after) { holds(left, contents) or holds(left, written) }
  } by {
    a_cut_fades(left, after, :program(page), block)
    if left.at(page).is_whole() {
      a_whole_tear_holds(left, after, page, written)
    } else {
      a_torn_page_is_passed_over(left, image, pages, page, contents)
      losing_holds(left, image, pages, spare, block, contents)
    }
  }
}

pub proof fn a_program_leaves_the_rest(image: Image, page: Int, new: Page) {
  spec after = image.after_program(page, new)

  require can_program(image, page, new)

  claim after.is_older_than(new.sequence() + 1)
  claim if image.block_of(page + 1) == image.block_of(page) { is_filled_to(after, page + 1) }
  claim every next: Size {
    if image.block_of(next) != image.block_of(page) and is_filled_to(image, next) {
      is_filled_to(after, next)
    }
  }
}

// Every tear of a stub keeps its mark, which makes the count of zeros too high for any tag.
proof fn a_stub_can_only_fade(stub: Page) {
  require tag.is_marked_as_stub(stub.spare)
  claim can_only_fade(stub) and not stub.is_tagged()
}

proof fn an_untagged_page_changes_nothing(
  left: Image,
  image: Image,
  pages: [u32],
  page: Int,
  spare: Int,
  contents: Contents,
) {
  require is_settled(image, pages, contents), 0 <= page < image.size(), is_filled_to(image, page)
  require spare != image.block_of(page), is_clear(image, pages, spare)
  require left.geometry == image.geometry,
    can_only_fade(left.at(page)),
    not left.at(page).is_tagged()
  require every other in 0..image.size() { other == page or left.at(other) == image.at(other) }
  claim is_settled(left, pages, contents) and holds(left, contents)

  a_torn_page_is_passed_over(left, image, pages, page, contents)
  losing_holds(left, image, pages, spare, image.block_of(page), contents)
}

// A stub changes no sector, whether or not its program is cut.
pub proof fn a_stub_is_safe(
  image: Image,
  pages: [u32],
  page: Int,
  stub: Page,
  spare: Int,
  contents: Contents,
) {
  spec after = image.after_program(page, stub)

  require is_settled(image, pages, contents), 0 <= page < image.size(), is_filled_to(image, page)
  require spare != image.block_of(page), is_clear(image, pages, spare)
  require tag.is_marked_as_stub(stub.spare)

  claim is_settled(after, pages, contents) and holds(after, contents)
  claim survives(after, :program(page), contents, contents)

  a_stub_can_only_fade(stub)
  an_untagged_page_changes_nothing(after, image, pages, page, spare, contents)
  prove every left: Image {
    if left.is_left_by(:program(page), after) { holds(left, contents) }
  } by {
    a_tear_can_only_fade(left.at(page), stub)
    an_untagged_page_changes_nothing(left, image, pages, page, spare, contents)
  }
}

pub proof fn a_stub_leaves_the_rest(image: Image, page: Int, stub: Page, sequence: Int) {
  spec after = image.after_program(page, stub)

  require 0 <= page < image.size(), is_filled_to(image, page), tag.is_marked_as_stub(stub.spare)
  require image.is_older_than(sequence)

  claim after.is_older_than(sequence + 1)
  claim if image.block_of(page + 1) == image.block_of(page) { is_filled_to(after, page + 1) }
  claim every next: Size {
    if is_filled_to(image, next) { is_filled_to(after, next) }
  }

  a_stub_can_only_fade(stub)
  others_count_as_before(after, image, page)
}

// With no cut in a program or an erase, the flash is as it's recorded.
pub proof fn no_cut_is_safe(image: Image, contents: Contents) {
  require holds(image, contents)
  claim survives(image, :nothing, contents, contents)

  prove every left: Image {
    if left.is_left_by(:nothing, image) { holds(left, contents) }
  } by {
    prove every layout: Layout {
      if is_laid_out(image, layout.pages, layout.spare_block, contents) { holds(left, contents) }
    } by {
      fading_an_empty_block(left, image, layout.pages, layout.spare_block, contents)
    }
  }
}

pub proof fn clear_means_empty(image: Image, map: SectorMap, block: Int) {
  require image.geometry == map.geometry, 0 <= block < map.geometry.blocks
  claim is_clear(image, map.pages, block) == map.has_no_sector_in(block)
}

pub proof fn surviving_as_one_is_enough(whole: Image, cut: Cut, before: Contents, after: Contents) {
  about survives(whole, cut, before, after)
  claim if survives(whole, cut, before, before) or survives(whole, cut, after, after) {
    survives(whole, cut, before, after)
  }
}

// Why tears, erases and programs keep the sectors safe.

part of cuts

proof fn a_whole_page_can_only_fade(page: Page) {
  require page.is_whole()
  claim can_only_fade(page)

  prove every torn: Page { not torn.is_tear_of(page) or has_faded(torn, page) } by {
    if torn.is_tear_of(page) {
      tag.a_tear_fails_its_checksum(torn.spare, page.spare)
      tag.a_tear_changes_the_checksum(torn.data, page.data)
    }
  }
}

proof fn a_blank_page_can_only_fade(image: Image) {
  spec page = image.blank_page()

  claim can_only_fade(page) and not page.is_tagged()

  if page.is_tagged() { tag.a_whole_tag_is_not_blank(page.spare) }
  prove every torn: Page { not torn.is_tear_of(page) or has_faded(torn, page) } by {
    if torn.is_tear_of(page) { prove torn.spare == page.spare }
  }
}

proof fn tears_add_up(third: [u8], second: [u8], first: [u8]) {
  require tag.is_tear_of(third, second), tag.is_tear_of(second, first)
  claim tag.is_tear_of(third, first) and (third != first or second == first)

  prove every at in 0..first.size {
    (third[at] & first[at]) == first[at] and (third[at] != first[at] or second[at] == first[at])
  } by {
    bits_add_up(third[at], second[at], first[at])
  }
}

proof fn bits_add_up(third: u8, second: u8, first: u8) {
  require (third & second) == second, (second & first) == first
  claim (third & first) == first and (third != first or second == first) by bits
}

proof fn a_tear_can_only_fade(torn: Page, page: Page) {
  require can_only_fade(page), torn.is_tear_of(page)
  claim can_only_fade(torn) and has_faded(torn, page)

  unfold can_only_fade(page)
  prove every again: Page { not again.is_tear_of(torn) or has_faded(again, torn) } by {
    if again.is_tear_of(torn) {
      tears_add_up(again.data, torn.data, page.data)
      tears_add_up(again.spare, torn.spare, page.spare)
      prove again.is_tear_of(page)
      prove has_faded(again, page)
    }
  }
}

// Only this block has changed, and it has gained no page that counts.
spec fn only_loses(left: Image, image: Image, block: Int) -> Bool {
  opaque

  left.geometry == image.geometry and every page in 0..image.size() {
    (image.block_of(page) == block or left.at(page) == image.at(page))
      and (not left.counts(page)
        or (image.counts(page) and left.at(page).spare == image.at(page).spare))
  }
}

spec fn spares_the_pages(left: Image, image: Image, pages: [u32]) -> Bool {
  every sector: u32 {
    page_in(pages, sector) == unused
      or left.at(page_in(pages, sector)) == image.at(page_in(pages, sector))
  }
}

proof fn losing_keeps_pages(
  left: Image,
  image: Image,
  block: Int,
  pages: [u32],
  contents: Contents,
  ignored: Int?,
) {
  require only_loses(left, image, block),
    spares_the_pages(left, image, pages),
    points_to(image, pages, contents)
  claim points_to(left, pages, contents)
  claim if are_newest(image, pages, ignored) { are_newest(left, pages, ignored) }
  claim left.geometry == image.geometry
}

proof fn same_clearing(left: Image, image: Image, pages: [u32], block: Int) {
  require left.geometry == image.geometry
  claim is_clear(left, pages, block) == is_clear(image, pages, block)
}

proof fn losing_spares_other_blocks(
  left: Image,
  image: Image,
  block: Int,
  pages: [u32],
  contents: Contents,
) {
  require only_loses(left, image, block),
    points_to(image, pages, contents),
    is_clear(image, pages, block)
  claim spares_the_pages(left, image, pages)
}

proof fn losing_keeps_originals(
  left: Image,
  image: Image,
  block: Int,
  pages: [u32],
  contents: Contents,
) {
  require only_loses(left, image, block), undoes(image, pages, block, contents)
  claim undoes(left, pages, block, contents)

  losing_spares_other_blocks(left, image, block, pages, contents)
  losing_keeps_pages(left, image, block, pages, contents, block)
  same_clearing(left, image, pages, block)
  unfold are_copied_to(image, pages, block)
  unfold only_loses(left, image, block)
  prove every page in 0..left.size() {
    if left.counts(page) and left.block_of(page) == block { is_newer_than_other_blocks(left, page) }
  } by {
    prove is_newer_than_other_blocks(image, page)
  }
}

proof fn losing_keeps_undo(left: Image, image: Image, block: Int, contents: Contents) {
  require only_loses(left, image, block), can_undo(image, block, contents)
  claim can_undo(left, block, contents)

  unfold can_undo(image, block, contents)
  prove every layout: Layout {
    if undoes(image, layout.pages, block, contents) { can_undo(left, block, contents) }
  } by {
    losing_keeps_originals(left, image, block, layout.pages, contents)
    these_undo(left, layout.pages, block, contents)
  }
}

proof fn losing_keeps_a_page(left: Image, image: Image, copies: Int, pages: [u32], block: Int) {
  require only_loses(left, image, copies), keeps_a_page(image, pages, copies, block)
  claim keeps_a_page(left, pages, copies, block)

  prove every sector: u32 {
    if has_no_copy(image, sector, copies) { has_no_copy(left, sector, copies) }
  }
}

proof fn these_undo(image: Image, pages: [u32], block: Int, contents: Contents) {
  require undoes(image, pages, block, contents)
  claim can_undo(image, block, contents)

  spec layout = Layout { pages, spare_block: block }
  prove undoes(image, layout.pages, block, contents)
}

pub proof fn these_hold(image: Image, pages: [u32], block: Int, contents: Contents) {
  require is_laid_out(image, pages, block, contents)
  claim holds(image, contents)

  spec layout = Layout { pages, spare_block: block }
  prove is_laid_out(image, layout.pages, layout.spare_block, contents)
}

// A device that has never been written holds no sectors.
pub proof fn a_new_device_holds_nothing(geometry: Geometry) {
  claim holds(Image { geometry }, Contents {})

  spec image = Image { geometry }
  a_blank_page_can_only_fade(image)
  prove every page in 0..image.size() {
    image.at(page) == image.blank_page() and not image.counts(page)
  }

  prove is_genuine(image)
  prove points_to(image, [], Contents {})
  prove is_clear(image, [], 0)
  prove are_newest(image, [], none)
  these_hold(image, [], 0, Contents {})
}

// A sector that lives outside the block of copies is where it was before them, and has no copy.
proof fn an_uncopied_sector(
  image: Image,
  pages: [u32],
  originals: [u32],
  copies: Int,
  contents: Contents,
  sector: u32,
) {
  spec page = page_in(pages, sector)

  require is_settled(image, pages, contents), undoes(image, originals, copies, contents)
  require page != unused, image.block_of(page) != copies

  claim page_in(originals, sector) == page and has_no_copy(image, sector, copies)

  spec original = page_in(originals, sector)
  prove page < image.size()
    and image.at(page).is_whole()
    and image.at(page).sector() == sector
    and contents.get(sector) is not none
  prove original != unused
    and original < image.size()
    and image.at(original).is_whole()
    and image.at(original).sector() == sector
  prove image.counts(page) and image.counts(original)
  prove are_newest(image, originals, copies)
  prove original == page or image.at(page).sequence() < image.at(original).sequence()
  prove original == page or image.at(original).sequence() < image.at(page).sequence()
  prove every other in 0..image.size() {
    if image.counts(other) and image.block_of(other) == copies {
      image.at(other).sector() != sector
    }
  } by {
    prove is_newer_than_other_blocks(image, other)
    prove image.at(page).sequence() < image.at(other).sequence()
  }
}

proof fn originals_hold(
  image: Image,
  pages: [u32],
  originals: [u32],
  copies: Int,
  contents: Contents,
) {
  require is_settled(image, pages, contents), undoes(image, originals, copies, contents)
  claim holds(image, contents)

  prove every block in 0..image.geometry.blocks {
    block == copies or holds(image, contents) or keeps_a_page(image, originals, copies, block)
  } by {
    if is_clear(image, pages, block) {
      these_hold(image, pages, block, contents)
    } else if block != copies {
      unfold is_clear(image, pages, block)
      prove every sector: u32 {
        if page_in(pages, sector) != unused and image.block_of(page_in(pages, sector)) == block {
          keeps_a_page(image, originals, copies, block)
        }
      } by {
        an_uncopied_sector(image, pages, originals, copies, contents, sector)
      }
    }
  }

  if not holds(image, contents) { these_hold(image, originals, copies, contents) }
}

// Startup will have a block to begin with, if `spare` is left empty or `block` can be undone.
pub spec fn has_way_out(
  image: Image,
  pages: [u32],
  spare: Int,
  block: Int,
  contents: Contents,
) -> Bool {
  (spare != block and is_clear(image, pages, spare)) or can_undo(image, block, contents)
}

proof fn a_way_out_holds(image: Image, pages: [u32], spare: Int, block: Int, contents: Contents) {
  require is_settled(image, pages, contents), has_way_out(image, pages, spare, block, contents)
  claim holds(image, contents)

  if is_clear(image, pages, spare) {
    these_hold(image, pages, spare, contents)
  } else {
    unfold can_undo(image, block, contents)
    prove every layout: Layout {
      if undoes(image, layout.pages, block, contents) { holds(image, contents) }
    } by {
      originals_hold(image, pages, layout.pages, block, contents)
    }
  }
}

proof fn losing_holds(
  left: Image,
  image: Image,
  pages: [u32],
  spare: Int,
  block: Int,
  contents: Contents,
) {
  require is_settled(image, pages, contents), has_way_out(image, pages, spare, block, contents)
  require only_loses(left, image, block), spares_the_pages(left, image, pages), is_genuine(left)
  claim holds(left, contents)

  losing_keeps_pages(left, image, block, pages, contents, none)
  same_clearing(left, image, pages, spare)
  if can_undo(image, block, contents) { losing_keeps_undo(left, image, block, contents) }
  a_way_out_holds(left, pages, spare, block, contents)
}

// The pages of this block may have faded, and the others are as they were.
spec fn fades_in(left: Image, image: Image, block: Int) -> Bool {
  left.geometry == image.geometry and every page in 0..image.size() {
    left.at(page) == image.at(page)
      or (image.block_of(page) == block
        and has_faded(left.at(page), image.at(page))
        and can_only_fade(left.at(page)))
  }
}

proof fn fading_only_loses(left: Image, image: Image, block: Int) {
  require is_genuine(image), fades_in(left, image, block)
  claim only_loses(left, image, block) and is_genuine(left)

  prove every page in 0..image.size() {
    if left.counts(page) {
      image.counts(page) and left.at(page).spare == image.at(page).spare
    }
  } by {
    unfold left.counts(page)
    prove if left.is_followed(page) { image.is_followed(page) }
  }
}

proof fn a_cut_fades(left: Image, image: Image, cut: Cut, block: Int) {
  require is_genuine(image), left.is_left_by(cut, image)
  require match cut {
    :nothing => true
    :program(page) => image.block_of(page) == block
    :erase(erased) => erased == block
  }

  claim fades_in(left, image, block)

  unfold left.is_left_by(cut, image)
  prove every page in 0..image.size() {
    if left.at(page) != image.at(page) {
      image.block_of(page) == block
        and has_faded(left.at(page), image.at(page))
        and can_only_fade(left.at(page))
    }
  } by {
    a_tear_can_only_fade(left.at(page), image.at(page))
  }
}

// Of the blocks with no live page, only the one with the copies can be waiting to be erased.
proof fn the_awaited_block(image: Image, pages: [u32], block: Int, contents: Contents) {
  require awaits_erase(image, pages, contents), is_clear(image, pages, block)
  claim is_genuine(image) and points_to(image, pages, contents) and is_undone(image, pages, block)

  unfold awaits_erase(image, pages, contents)
  prove every copies in 0..image.geometry.blocks { not keeps_a_page(image, pages, copies, block) }
  prove 0 <= block < image.geometry.blocks
}

proof fn fading_an_empty_block(
  left: Image,
  image: Image,
  pages: [u32],
  block: Int,
  contents: Contents,
) {
  require is_settled(image, pages, contents) or awaits_erase(image, pages, contents)
  require is_clear(image, pages, block), fades_in(left, image, block)
  claim holds(left, contents) and is_genuine(left) and points_to(left, pages, contents)
  claim are_newest(left, pages, block) and is_clear(left, pages, block)

  if not is_settled(image, pages, contents) { the_awaited_block(image, pages, block, contents) }
  fading_only_loses(left, image, block)
  losing_spares_other_blocks(left, image, block, pages, contents)
  losing_keeps_pages(left, image, block, pages, contents, none)
  same_clearing(left, image, pages, block)
  if not is_settled(image, pages, contents) {
    losing_keeps_originals(left, image, block, pages, contents)
    prove every other in 0..image.geometry.blocks {
      if other != block { keeps_a_page(left, pages, block, other) }
    } by {
      losing_keeps_a_page(left, image, block, pages, other)
    }
  }

  these_hold(left, pages, block, contents)
  prove are_newest(left, pages, block)
}

// However far the erase of an empty block gets, no sector changes.
pub proof fn a_cut_erase_is_safe(image: Image, pages: [u32], block: Int, contents: Contents) {
  require is_settled(image, pages, contents) or awaits_erase(image, pages, contents)
  require is_clear(image, pages, block)
  claim survives(image, :erase(block), contents, contents)

  prove is_genuine(image)
  prove every left: Image {
    if left.is_left_by(:erase(block), image) { holds(left, contents) }
  } by {
    a_cut_fades(left, image, :erase(block), block)
    fading_an_empty_block(left, image, pages, block, contents)
  }
}

pub proof fn an_erase_is_safe(image: Image, pages: [u32], block: Int, contents: Contents) {
  spec after = image.after_erase(block)

  require is_settled(image, pages, contents) or awaits_erase(image, pages, contents)
  require is_clear(image, pages, block)

  claim is_settled(after, pages, contents)
    and holds(after, contents)
    and can_undo(after, block, contents)

  a_blank_page_can_only_fade(image)
  fading_an_empty_block(after, image, pages, block, contents)
  prove every page in 0..after.size() { after.block_of(page) != block or not after.counts(page) }
  prove are_newest(after, pages, none)
  prove are_copied_to(after, pages, block)
  these_undo(after, pages, block, contents)
}

pub proof fn an_erase_leaves_the_rest(image: Image, block: Int, sequence: Int) {
  spec after = image.after_erase(block)

  claim if image.is_older_than(sequence) { after.is_older_than(sequence) }
  claim every next: Size {
    if image.block_of(next) == block or is_filled_to(image, next) { is_filled_to(after, next) }
  }

  a_blank_page_can_only_fade(image)
}

// Returns whether this is a whole page, newer than any other, and goes next in its block.
pub spec fn can_program(image: Image, page: Int, new: Page) -> Bool {
  0 <= page < image.size()
    and is_filled_to(image, page)
    and new.is_whole()
    and new.data.size <= Size.max_items()
    and image.is_older_than(new.sequence())
}

// Changing the next page of a block makes no difference to which other pages count.
proof fn others_count_as_before(left: Image, image: Image, page: Int) {
  require 0 <= page < image.size(), is_filled_to(image, page), left.geometry == image.geometry
  require every other in 0..image.size() { other == page or left.at(other) == image.at(other) }
  claim every other in 0..image.size() {
    other == page or left.counts(other) == image.counts(other)
  }

  claim left.counts(page) == left.at(page).is_whole() and not image.at(page).is_tagged()

  unfold is_filled_to(image, page)
  prove not left.is_followed(page)
  prove every other in 0..image.size() {
    if other != page { left.counts(other) == image.counts(other) }
  } by {
    unfold left.counts(other)
    unfold image.counts(other)
    if image.block_of(other) != image.block_of(page) {
      prove left.is_followed(other) == image.is_followed(other)
    }
  }
}

proof fn a_program_settles(image: Image, pages: [u32], page: Int, new: Page, contents: Contents) {
  spec after = image.after_program(page, new)

  require is_settled(image, pages, contents),
    can_program(image, page, new),
    new.sector() < pages.size,
    page < unused

  claim is_settled(
    after,
    pages.with_item_at(new.sector(), u32(page)),
    contents.after_write(new.sector(), new.data),
  )

  spec moved = pages.with_item_at(new.sector(), u32(page))
  others_count_as_before(after, image, page)
  a_whole_page_can_only_fade(new)
  prove is_genuine(after)
  prove every sector: u32 {
    page_in(moved, sector)
      == if sector == new.sector() { u32(page) } else { page_in(pages, sector) }
  }

  prove every sector: u32 {
    page_in(pages, sector) == unused
      or (page_in(pages, sector) != page and page_in(pages, sector) < image.size())
  }

  prove points_to(after, moved, contents.after_write(new.sector(), new.data))
  prove every other in 0..image.size() {
    if image.counts(other) { image.at(other).sequence() < new.sequence() }
  }

  prove are_newest(after, moved, none)
}

proof fn a_copy_keeps_originals(
  image: Image,
  originals: [u32],
  page: Int,
  new: Page,
  contents: Contents,
) {
  spec after = image.after_program(page, new)
  spec block = image.block_of(page)

  require undoes(image, originals, block, contents), can_program(image, page, new)
  require contents.get(new.sector()) == new.data

  claim undoes(after, originals, block, contents)

  others_count_as_before(after, image, page)
  same_clearing(after, image, originals, block)
  prove spares_the_pages(after, image, originals)
  prove points_to(after, originals, contents)
  prove are_newest(image, originals, block)
  prove are_newest(after, originals, block)
  spec original = page_in(originals, new.sector())
  prove original != unused and image.at(original).checksum() == new.checksum()
  prove is_newer_than_other_blocks(after, page)
  unfold are_copied_to(image, originals, block)
  prove every other in 0..after.size() {
    if other != page and after.counts(other) and after.block_of(other) == block {
      is_newer_than_other_blocks(after, other)
    }
  } by {
    prove is_newer_than_other_blocks(image, other)
  }
}

pub proof fn a_copy_can_be_undone(image: Image, page: Int, new: Page, contents: Contents) {
  spec after = image.after_program(page, new)
  spec block = image.block_of(page)

  require can_undo(image, block, contents), can_program(image, page, new)
  require contents.get(new.sector()) == new.data

  claim can_undo(after, block, contents)

  unfold can_undo(image, block, contents)
  prove every layout: Layout {
    if undoes(image, layout.pages, block, contents) { can_undo(after, block, contents) }
  } by {
    a_copy_keeps_originals(image, layout.pages, page, new, contents)
    these_undo(after, layout.pages, block, contents)
  }
}

proof fn a_torn_page_is_passed_over(
  left: Image,
  image: Image,
  pages: [u32],
  page: Int,
  contents: Contents,
) {
  require points_to(image, pages, contents), 0 <= page < image.size(), is_filled_to(image, page)
  require left.geometry == image.geometry, not left.at(page).is_whole()
  require every other in 0..image.size() { other == page or left.at(other) == image.at(other) }
  claim only_loses(left, image, image.block_of(page)) and spares_the_pages(left, image, pages)

  others_count_as_before(left, image, page)
}

// A program that finishes replaces its sector. One that's cut leaves it wholly old or wholly new.
// Either way, every other sector is as it was.
pub proof fn a_program_is_safe(
  image: Image,
  pages: [u32],
  page: Int,
  new: Page,
  spare: Int,
  contents: Contents,
) {
  spec after = image.after_program(page, new)
  spec block = image.block_of(page)
  spec written = contents.after_write(new.sector(), new.data)

  require is_settled(image, pages, contents),
    can_program(image, page, new),
    new.sector() < pages.size,
    page < unused

  // Only a copy may use up the last empty block.
  require (spare != block and is_clear(image, pages, spare))
    or (can_undo(image, block, contents) and contents.get(new.sector()) == new.data)

  claim is_settled(after, pages.with_item_at(new.sector(), u32(page)), written)
    and holds(after, written)
  claim survives(after, :program(page), contents, written)

  spec moved = pages.with_item_at(new.sector(), u32(page))
  a_program_settles(image, pages, page, new, contents)
  if spare != block and is_clear(image, pages, spare) {
    prove is_clear(after, moved, spare)
  } else {
    a_copy_can_be_undone(image, page, new, contents)
  }

  prove has_way_out(after, moved, spare, block, written)
  a_way_out_holds(after, moved, spare, block, written)
  prove every left: Image {
    if left.is_left_by(:program(page), after) { holds(left, contents) or holds(left, written) }
  } by {
    a_cut_fades(left, after, :program(page), block)
    fading_only_loses(left, after, block)
    prove every other in 0..image.size() { other == page or left.at(other) == after.at(other) }
    if left.at(page).is_whole() {
      prove left.at(page) == after.at(page)
      prove spares_the_pages(left, after, moved)
      losing_holds(left, after, moved, spare, block, written)
    } else {
      a_torn_page_is_passed_over(left, image, pages, page, contents)
      losing_holds(left, image, pages, spare, block, contents)
    }
  }
}

pub proof fn a_program_leaves_the_rest(image: Image, page: Int, new: Page) {
  spec after = image.after_program(page, new)

  require can_program(image, page, new)

  claim after.is_older_than(new.sequence() + 1)
  claim if image.block_of(page + 1) == image.block_of(page) { is_filled_to(after, page + 1) }
  claim every next: Size {
    if image.block_of(next) != image.block_of(page) and is_filled_to(image, next) {
      is_filled_to(after, next)
    }
  }
}

// With no cut in a program or an erase, the flash is as it's recorded.
pub proof fn no_cut_is_safe(image: Image, contents: Contents) {
  require holds(image, contents)
  claim survives(image, :nothing, contents, contents)

  unfold holds(image, contents)
  prove every left: Image {
    if left.is_left_by(:nothing, image) { holds(left, contents) }
  } by {
    prove every layout: Layout {
      if is_laid_out(image, layout.pages, layout.spare_block, contents) { holds(left, contents) }
    } by {
      a_cut_fades(left, image, :nothing, layout.spare_block)
      prove 0 <= layout.spare_block < image.geometry.blocks
      prove is_settled(image, layout.pages, contents) or awaits_erase(image, layout.pages, contents)
      fading_an_empty_block(left, image, layout.pages, layout.spare_block, contents)
    }
  }
}

pub proof fn clear_means_empty(image: Image, map: SectorMap, block: Int) {
  require image.geometry == map.geometry, 0 <= block < map.geometry.blocks
  claim is_clear(image, map.pages, block) == map.has_no_sector_in(block)

  prove every sector, page in map.pages { page_in(map.pages, sector) == page }
}

pub proof fn surviving_as_one_is_enough(whole: Image, cut: Cut, before: Contents, after: Contents) {
  about survives(whole, cut, before, after)
  claim if survives(whole, cut, before, before) or survives(whole, cut, after, after) {
    survives(whole, cut, before, after)
  }
}

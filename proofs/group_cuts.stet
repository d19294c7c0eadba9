// Why a group is wholly old or wholly new, wherever it's cut.

part of cuts

// Each sector's page, once the entries have been given the pages from `first` on.
pub spec fn pages_after(pages: [u32], entries: [Entry], first: Int) -> [u32] {
  claim result.size == pages.size

  last = entries.last() else return pages
  before = pages_after(pages, entries[..entries.size - 1], first)
  if not 0 <= last.sector < before.size { return before }
  before.with_item_at(last.sector, u32.wrap(first + entries.size - 1))
}

proof fn an_entry_has_its_page(pages: [u32], entries: [Entry], first: Int, at: Int) {
  require group.are_apart(entries, pages.size), 0 <= at < entries.size
  require 0 <= first, first + entries.size <= unused
  decreases entries.size
  claim page_in(pages_after(pages, entries, first), entries[at].sector) == first + at

  if at < entries.size - 1 {
    an_entry_has_its_page(pages, entries[..entries.size - 1], first, at)
  }
}

// A sector either has the page and the data of an entry, or is as it was.
proof fn a_sector_after(
  pages: [u32],
  entries: [Entry],
  first: Int,
  contents: Contents,
  sector: u32,
) {
  spec page = page_in(pages_after(pages, entries, first), sector)
  spec data = contents.after_group(entries).get(sector)

  require group.are_apart(entries, pages.size), pages.size <= unused
  require 0 <= first, first + entries.size <= unused
  decreases entries.size

  claim (page == page_in(pages, sector) and data == contents.get(sector))
    or (first <= page < first + entries.size
      and entries[page - first].sector == sector
      and data == entries[page - first].data)

  if entries.size > 0 {
    a_sector_after(pages, entries[..entries.size - 1], first, contents, sector)
  }
}

// Returns whether the group is newer than any page, and goes next in a block that has room for it.
pub spec fn can_place(image: Image, pages: [u32], placed: Placed) -> Bool {
  0 <= placed.first_page < placed.end() <= image.size() <= unused
    and (every page in placed.first_page..placed.end() { is_from(image, page, placed.first_page) })
    and is_filled_to(image, placed.first_page)
    and image.is_older_than(placed.first_sequence)
    and group.are_apart(placed.entries, pages.size)
    and pages.size <= unused
}

proof fn a_group_is_genuine(image: Image, after: Image, placed: Placed, end: Int) {
  require is_genuine(image), placed.is_programmed(image, after, end)
  claim is_genuine(after)

  prove every page in 0..after.size() { can_only_fade(after.at(page)) } by {
    if placed.first_page <= page < end { a_whole_page_can_only_fade(after.at(page)) }
  }
}

proof fn a_whole_group_counts(image: Image, after: Image, pages: [u32], placed: Placed) {
  require can_place(image, pages, placed), placed.is_programmed(image, after, placed.end())
  claim after.geometry == image.geometry
  claim every page in 0..image.size() {
    if placed.first_page <= page < placed.end() {
      after.counts(page)
        and not image.at(page).is_tagged()
        and placed.has_page(page - placed.first_page, after.at(page))
    } else {
      is_spared(after, image, page)
    }
  }

  used_pages_are_spared(after, image, placed.first_page)
  prove every page in placed.first_page..placed.end() { after.counts(page) } by {
    after.an_ended_page_counts(page, placed.end() - 1)
  }
}

pub proof fn a_group_settles(
  image: Image,
  after: Image,
  pages: [u32],
  placed: Placed,
  spare: Int,
  contents: Contents,
) {
  spec (entries, first) = (placed.entries, placed.first_page)
  spec moved = pages_after(pages, entries, first)
  spec written = contents.after_group(entries)

  require is_settled(image, pages, contents), can_place(image, pages, placed)
  require placed.is_programmed(image, after, placed.end())
  require spare != image.block_of(first), is_clear(image, pages, spare)

  claim is_settled(after, moved, written) and holds(after, written)

  a_group_is_genuine(image, after, placed, placed.end())
  a_whole_group_counts(image, after, pages, placed)
  prove every sector: u32 {
    is_right_for(after, page_in(moved, sector), written, sector)
      and (page_in(moved, sector) == unused or after.block_of(page_in(moved, sector)) != spare)
  } by {
    a_sector_after(pages, entries, first, contents, sector)
    prove is_right_for(image, page_in(pages, sector), contents, sector)
  }

  prove every page in 0..after.size() {
    if after.counts(page) {
      yields_to(after, page, page_in(moved, after.at(page).sector()))
    }
  } by {
    if first <= page < placed.end() {
      an_entry_has_its_page(pages, entries, first, page - first)
    } else {
      spec sector = image.at(page).sector()
      a_sector_after(pages, entries, first, contents, sector)
    }
  }

  these_hold(after, moved, spare, written)
}

// Until a page ends the group, none of its pages counts.
proof fn an_unended_group_is_passed_over(
  left: Image,
  image: Image,
  pages: [u32],
  first: Int,
  contents: Contents,
) {
  require points_to(image, pages, contents),
    is_filled_to(image, first),
    differs_from(left, image, first)
  require every page in 0..image.size() {
    not is_from(image, page, first) or not left.ends_write(page)
  }

  claim only_loses(left, image, image.block_of(first)) and spares_the_pages(left, image, pages)

  used_pages_are_spared(left, image, first)
  prove every page in 0..image.size() { not is_from(image, page, first) or not left.counts(page) }
}

// A cut leaves the group wholly new if it leaves the last page whole, and otherwise wholly old.
pub proof fn a_cut_group_is_safe(
  image: Image,
  after: Image,
  pages: [u32],
  placed: Placed,
  page: Int,
  spare: Int,
  contents: Contents,
) {
  spec first = placed.first_page
  spec block = image.block_of(first)
  spec written = contents.after_group(placed.entries)

  require is_settled(image, pages, contents), can_place(image, pages, placed)
  require first <= page < placed.end(), placed.is_programmed(image, after, page + 1)
  require spare != block, is_clear(image, pages, spare)

  claim survives(after, :program(page), contents, written)

  a_group_is_genuine(image, after, placed, page + 1)
  prove every left: Image {
    if left.is_left_by(:program(page), after) { holds(left, contents) or holds(left, written) }
  } by {
    a_cut_fades(left, after, :program(page), block)
    prove has_faded(left.at(page), after.at(page))
    if page + 1 == placed.end() and left.at(page).is_whole() {
      a_group_settles(image, after, pages, placed, spare, contents)
      a_whole_tear_holds(left, after, page, written)
    } else {
      a_cut_group_is_unended(left, image, after, pages, placed, page)
      an_unended_group_is_passed_over(left, image, pages, first, contents)
      losing_holds(left, image, pages, spare, block, contents)
    }
  }
}

proof fn a_cut_group_is_unended(
  left: Image,
  image: Image,
  after: Image,
  pages: [u32],
  placed: Placed,
  torn: Int,
) {
  spec first = placed.first_page

  require can_place(image, pages, placed), first <= torn < placed.end()
  require placed.is_programmed(image, after, torn + 1), left.is_left_by(:program(torn), after)
  require left.at(torn).is_pending() or not left.at(torn).stands_alone()

  claim differs_from(left, image, first)
  claim every page in 0..image.size() {
    not is_from(image, page, first) or not left.ends_write(page)
  }

  prove every page in 0..image.size() { page == torn or left.at(page) == after.at(page) }

  // The pages before the torn one are pending, and none after it has a tag.
  prove every page in first..torn { left.at(page).is_pending() }
}

pub proof fn a_group_leaves_the_rest(image: Image, after: Image, pages: [u32], placed: Placed) {
  spec block = image.block_of(placed.first_page)

  require can_place(image, pages, placed), placed.is_programmed(image, after, placed.end())

  claim after.is_older_than(placed.first_sequence + placed.entries.size)
  claim if image.block_of(placed.end()) == block { is_filled_to(after, placed.end()) }
  claim every next: Size {
    if image.block_of(next) != block and is_filled_to(image, next) { is_filled_to(after, next) }
  }

  a_whole_group_counts(image, after, pages, placed)
}

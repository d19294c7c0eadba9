// What's true of a scan as it goes along.

part of scan

// The number of the page that made this bid, counting from 1.
spec fn bidder(bid: u64) -> Int { bid % (1 << 32) }

// How many sectors the block's pages are winning.
spec fn tally(bids: [u64], block: Int, per_block: Int) -> Int {
  bids.count(bid => ranking.is_number_in(bidder(bid), block, per_block))
}

// The winners are among the first `done` pages, each leads back to its sector, and all are counted.
spec fn Scan.is_linked(self, done: Int) -> Bool {
  (every sector, bid in @bids {
    bidder(bid) == 0 or (bidder(bid) <= done and @sectors.get(bidder(bid) - 1) == u32(sector))
  })
    and every block, live in @ranking.live {
      live == tally(@bids, block, @geometry.pages_per_block)
    }
}

// These handovers account for the change in every block's tally.
spec fn lead_from(before: [u64], bids: [u64], handovers: [Handover], per_block: Int) -> Bool {
  ranking.are_in_order(handovers) and every block: Size {
    tally(bids, block, per_block)
      == tally(before, block, per_block) + ranking.gain(handovers, block, per_block)
  }
}

// Each bid that has changed is from one of the batch's first `done` pages, which notes its sector.
spec fn won_in(before: [u64], bids: [u64], sectors: [u32], first_page: Int, done: Int) -> Bool {
  before.size == bids.size and every sector, bid in bids {
    at = bidder(bid) - 1 - first_page
    bid == before[sector] or (0 <= at < done and at < sectors.size and sectors[at] == sector)
  }
}

proof fn one_more_winner(
  first: [u64],
  bids: [u64],
  listed: [Handover],
  handover: Handover,
  sector: Int,
  bid: u64,
  per_block: Int,
) {
  require lead_from(first, bids, listed, per_block), 0 <= sector < bids.size
  require handover.from() == bidder(bids[sector]), handover.to() == bidder(bid)
  require handover.to() > if listed.is_empty() { 0 } else { listed[listed.size - 1].to() }
  claim lead_from(first, bids.with_item_at(sector, bid), listed + [handover], per_block)
}

proof fn same_tally(bids: [u64], pages: [u32], block: Int, geometry: Geometry) {
  require bids.size == pages.size, every sector, bid in bids { pages[sector] == u32.wrap(bid) -% 1 }
  decreases bids.size
  claim tally(bids, block, geometry.pages_per_block)
    == pages.count(page => sector_map.is_in(page, block, geometry))

  if bids.size > 0 {
    last = bids.size - 1
    same_tally(bids[..last], pages[..last], block, geometry)
    prove ranking.is_number_in(bidder(bids[last]), block, geometry.pages_per_block)
      == sector_map.is_in(pages[last], block, geometry)
  }
}

spec fn spare_at(batch: [u8], at: Int) -> [u8] {
  claim result.size == spare_size

  if not 0 <= at < batch.size / spare_size { return repeated_byte(blank, spare_size) }
  batch[at * spare_size..at * spare_size + spare_size]
}

spec fn blanks_only(before: [u8], batch: [u8], from: Int, end: Int) -> Bool {
  every at: Size {
    if from <= at < end {
      is_blanked(spare_at(batch, at))
    } else {
      spare_at(batch, at) == spare_at(before, at)
    }
  }
}

proof fn blanking(before: [u8], batch: [u8], from: Int, end: Int) {
  require before.size == batch.size, 0 <= from, end * spare_size <= batch.size
  require every byte in 0..batch.size {
    batch[byte] == if from * spare_size <= byte < end * spare_size { blank } else { before[byte] }
  }

  claim blanks_only(before, batch, from, end)
}

spec fn sector_in(spare: [u8]) -> Int {
  if spare.size == spare_size { spare.load_le32(0) } else { 0 }
}

spec fn sequence_in(spare: [u8]) -> Int {
  if spare.size == spare_size { spare.load_le64(4) % (1 << 63) } else { 0 }
}

spec fn looks_blank(spare: [u8]) -> Bool {
  spare.size == spare_size and spare.load_le32(28) == low_half
}

spec fn looks_pending(spare: [u8]) -> Bool {
  spare.size == spare_size and spare.load_le64(4) >= 1 << 63
}

// Returns where the run of pending or blanked pages before `last` begins.
spec fn write_start(batch: [u8], start: Int, last: Int) -> Int {
  decreases last - start
  claim if start <= last { start <= result <= last }
  claim result <= start or not looks_pending(spare_at(batch, result - 1))
  claim every at in result..last { looks_pending(spare_at(batch, at)) }

  if last > start and looks_pending(spare_at(batch, last - 1)) {
    write_start(batch, start, last - 1)
  } else {
    last
  }
}

spec fn are_outbid(batch: [u8], from: Int, end: Int, bids: [u64]) -> Bool {
  every at in from..end {
    spare = spare_at(batch, at)
    sequence_in(spare) < (bids.get(sector_in(spare)) else no_bid) / (1 << 32)
  }
}

spec fn is_blanked(spare: [u8]) -> Bool {
  looks_blank(spare) and looks_pending(spare) and sector_in(spare) == low_half
}

// The batch has the page's tag if that's whole and isn't ignored, and is otherwise blanked.
spec fn is_as_read(image: Image, page: Int, spare: [u8], ignored: Int?) -> Bool {
  if image.at(page).is_tagged() and image.block_of(page) != ignored {
    spare == image.at(page).spare
  } else {
    is_blanked(spare)
  }
}

spec fn are_as_read(
  image: Image,
  batch: [u8],
  first: Int,
  from: Int,
  to: Int,
  ignored: Int?,
) -> Bool {
  opaque

  every at in from..to { is_as_read(image, first + at, spare_at(batch, at), ignored) }
}

proof fn ignoring(image: Image, whole: [u8], batch: [u8], block: Int, blocks: Int, ignored: Int?) {
  spec per_block = image.geometry.pages_per_block
  spec skip = ignored else -1
  spec start = (skip - block) * (per_block * spare_size)

  require block >= 0,
    blocks >= 0,
    batch.size == whole.size,
    batch.size == blocks * per_block * spare_size
  require every at in 0..blocks * per_block {
    is_as_read(image, block * per_block + at, spare_at(whole, at), none)
  }

  require if block <= skip < block + blocks {
    every at, byte in batch {
      byte == if start <= at < start + per_block * spare_size { blank } else { whole[at] }
    }
  } else {
    batch == whole
  }

  claim are_as_read(image, batch, block * per_block, 0, blocks * per_block, ignored)
}

// Checking last pages leaves the bidding alone.
spec fn Scan.adds_to(self, before: Scan) -> Bool {
  @geometry == before.geometry
    and @bids == before.bids
    and @long_sequences == before.long_sequences
    and @sectors == before.sectors
    and @ranking.live == before.ranking.live
    and @newest_sequence == before.newest_sequence
    and (@survey.has_tags() or not before.survey.has_tags())
}

spec fn is_outbid(page: Page, bids: [u64]) -> Bool {
  page.sequence() < (bids.get(page.sector()) else no_bid) / (1 << 32)
}

// Every page that counts is still in the batch, and any other that's there has been outbid.
spec fn is_checked(image: Image, page: Int, spare: [u8], bids: [u64], ignored: Int?) -> Bool {
  if is_blanked(spare) {
    return not image.counts(page) or image.block_of(page) == ignored
  }

  spare == image.at(page).spare
    and image.at(page).is_tagged()
    and not looks_blank(spare)
    and image.block_of(page) != ignored
    and (image.counts(page) or is_outbid(image.at(page), bids))
}

spec fn Scan.has_checked(
  self,
  were_torn: Set<Size>,
  image: Image,
  batch: [u8],
  first: Int,
  done: Int,
  ignored: Int?,
) -> Bool {
  opaque

  (every at in 0..done {
    is_checked(image, first + at, spare_at(batch, at), @bids, ignored)
  })
    and (every page in @torn_pages { were_torn.has(page) or not image.counts(page) })
    and (@survey.has_tags()
      or ignored is not none
      or every page in first..first + done { not image.at(page).is_tagged() })
}

proof fn a_block_is_checked(
  image: Image,
  were_torn: Set<Size>,
  before: Scan,
  scan: Scan,
  batch_before: [u8],
  batch: [u8],
  first: Int,
  block: Int,
  end: Int,
  size: Int,
  is_dropped: Bool,
  ignored: Int?,
) {
  spec per_block = image.geometry.pages_per_block
  spec start = block * per_block - first
  spec last = first + end - 1
  spec from = write_start(batch_before, start, end - 1)

  require first >= 0, 0 <= start <= end <= start + per_block <= size, first + size <= image.size()
  require before.has_checked(were_torn, image, batch_before, first, start, ignored)
  require are_as_read(image, batch_before, first, start, size, ignored), scan.adds_to(before)
  require every at in end..start + per_block { looks_blank(spare_at(batch_before, at)) }
  require if end > start {
    not looks_blank(spare_at(batch_before, end - 1)) and scan.survey.has_tags()
  }

  require every page in scan.torn_pages {
    before.torn_pages.has(page) or (is_dropped and page == last)
  }

  require if is_dropped {
    end > start
      and blanks_only(batch_before, batch, from, end)
      and (image.at(last).is_pending() or not image.at(last).stands_alone())
  } else {
    batch == batch_before
      and if end > start {
        not image.at(last).is_pending()
          and (image.at(last).stands_alone() or are_outbid(batch_before, from, end, scan.bids))
      }
  }

  claim scan.has_checked(were_torn, image, batch, first, start + per_block, ignored)
  claim are_as_read(image, batch, first, start + per_block, size, ignored)

  prove every page in 0..image.size() {
    (image.block_of(page) == block) == (first + start <= page < first + start + per_block)
  }

  prove every page in first + start..first + start + per_block {
    if image.at(page).is_tagged() { not looks_blank(image.at(page).spare) }
  }

  prove every page in first + end..first + start + per_block {
    block == ignored or not image.at(page).is_tagged()
  }

  if end > start {
    prove is_as_read(image, first + (end - 1), spare_at(batch_before, end - 1), ignored)
    if from > start {
      prove is_as_read(image, first + (from - 1), spare_at(batch_before, from - 1), ignored)
      prove image.ends_write(first + from - 1)
      prove every page in first + start..first + from {
        if image.at(page).is_tagged() { image.counts(page) }
      } by {
        image.an_ended_page_counts(page, first + from - 1)
      }
    }

    if is_dropped {
      prove not image.is_followed(last)
      prove every page in first + from..last { not image.ends_write(page) } by {
        prove is_as_read(
          image,
          first + (page - first),
          spare_at(batch_before, page - first),
          ignored,
        )
      }

      prove every page in first + from..first + end { not image.counts(page) }
    } else if image.at(last).stands_alone() {
      prove every page in first + start..first + end {
        if image.at(page).is_tagged() { image.counts(page) }
      } by {
        image.an_ended_page_counts(page, last)
      }
    }
  }

  prove every at in start..start + per_block {
    is_checked(image, first + at, spare_at(batch, at), scan.bids, ignored)
  } by {
    prove is_as_read(image, first + at, spare_at(batch_before, at), ignored)
  }
}

// For each sector, the rank of the page that's winning it, or 0.
spec fn standings(bids: [u64], sequences: [u64]) -> [Int] {
  opaque

  claim result.size == bids.size
  claim every sector, bid in bids {
    result[sector]
      == if sequences.get(sector) is some(sequence) {
        sequence * (1 << 32) + bidder(bid)
      } else {
        Int(bid)
      }
  }

  range_list(0, bids.size).map(sector => {
    bid = bids.get(sector) else no_bid
    if sequences.get(sector) is some(sequence) {
      sequence * (1 << 32) + bidder(bid)
    } else {
      Int(bid)
    }
  })
}

spec fn Scan.standings(self) -> [Int] { standings(@bids, @long_sequences) }

spec fn offer(batch: [u8], first_page: Int, at: Int) -> Int {
  sequence_in(spare_at(batch, at)) * (1 << 32) + first_page + at + 1
}

spec fn are_fit_to_bid(batch: [u8], newest: Int) -> Bool {
  every at in 0..batch.size / spare_size {
    spare = spare_at(batch, at)
    is_blanked(spare) or (not looks_blank(spare) and sequence_in(spare) <= newest)
  }
}

// Each sector has the highest of its standing before and the offers of the first `done` pages.
spec fn are_taken(before: [Int], now: [Int], batch: [u8], first_page: Int, done: Int) -> Bool {
  opaque

  before.size == now.size
    and (every sector, standing in now {
      at = standing % (1 << 32) - 1 - first_page
      standing == before[sector]
        or (standing > before[sector]
          and 0 <= at < done
          and not is_blanked(spare_at(batch, at))
          and sector_in(spare_at(batch, at)) == sector
          and standing == offer(batch, first_page, at))
    })
    and every at in 0..done {
      is_blanked(spare_at(batch, at))
        or (now.get(sector_in(spare_at(batch, at))) is some(standing)
          and offer(batch, first_page, at) <= standing)
    }
}

proof fn one_more_bid(before: [Int], now: [Int], batch: [u8], first_page: Int, at: Int) {
  spec sector = sector_in(spare_at(batch, at))
  spec bid = offer(batch, first_page, at)

  require are_taken(before, now, batch, first_page, at),
    first_page >= 0,
    0 <= at < low_half - first_page

  claim if is_blanked(spare_at(batch, at)) or (sector < now.size and bid <= now[sector]) {
    are_taken(before, now, batch, first_page, at + 1)
  }

  claim if not is_blanked(spare_at(batch, at)) and sector < now.size and bid > now[sector] {
    are_taken(before, now.with_item_at(sector, bid), batch, first_page, at + 1)
  }
}

// Of the first `done` pages, each sector is being won by its newest that counts.
spec fn are_winning(standings: [Int], image: Image, done: Int, ignored: Int?) -> Bool {
  opaque

  (every sector, standing in standings {
    page = standing % (1 << 32) - 1
    standing == 0
      or (standing == image.rank(page)
        and image.counts(page)
        and image.block_of(page) != ignored
        and image.at(page).sector() == sector)
  })
    and every page in 0..done {
      if image.counts(page) and image.block_of(page) != ignored {
        standings.get(image.at(page).sector()) is some(standing) and image.rank(page) <= standing
      }
    }
}

spec fn Scan.has_seen(self, image: Image, done: Int, ignored: Int?) -> Bool {
  opaque

  are_winning(@standings(), image, done, ignored)
    and (every page in @torn_pages { not image.counts(page) })
    and every page in 0..done {
      if image.at(page).is_tagged() and ignored is none {
        @survey.has_tags() and image.at(page).sequence() <= @newest_sequence
      }
    }
}

proof fn nothing_is_seen(image: Image, scan: Scan, ignored: Int?) {
  require every bid in scan.bids { bid == no_bid },
    scan.long_sequences.is_empty(),
    scan.torn_pages.is_empty()
  claim scan.has_seen(image, 0, ignored)
}

proof fn a_batch_has_bid(
  image: Image,
  bids: [u64],
  before: [Int],
  now: [Int],
  batch: [u8],
  first: Int,
  end: Int,
  ignored: Int?,
) {
  require 0 <= first <= end <= low_half, bids.size == before.size
  require every sector, bid in bids { bid / (1 << 32) * (1 << 32) <= before[sector] }
  require are_winning(before, image, first, ignored),
    are_taken(before, now, batch, first, end - first)
  require every at in 0..end - first {
    is_checked(image, first + at, spare_at(batch, at), bids, ignored)
  }

  claim are_winning(now, image, end, ignored)
}

proof fn a_batch_is_seen(
  image: Image,
  before: Scan,
  checked: Scan,
  scan: Scan,
  batch: [u8],
  first: Int,
  end: Int,
  ignored: Int?,
) {
  require 0 <= first <= end <= low_half, batch.size == (end - first) * spare_size
  require before.has_seen(image, first, ignored)
  require checked.has_checked(before.torn_pages, image, batch, first, end - first, ignored)
  require checked.bids == before.bids, checked.long_sequences == before.long_sequences
  require checked.survey.has_tags() or not before.survey.has_tags()
  require identical(scan.survey, checked.survey), identical(scan.torn_pages, checked.torn_pages)
  require scan.newest_sequence >= before.newest_sequence
  require every at in 0..end - first {
    not image.at(first + at).is_tagged() or image.at(first + at).sequence() <= scan.newest_sequence
  }

  require if are_fit_to_bid(batch, scan.newest_sequence) {
    are_taken(checked.standings(), scan.standings(), batch, first, end - first)
  }

  claim scan.has_seen(image, end, ignored)

  a_batch_has_bid(
    image,
    before.bids,
    before.standings(),
    scan.standings(),
    batch,
    first,
    end,
    ignored,
  )
}

spec fn Findings.are_of(self, scan: Scan) -> Bool {
  @map.pages.size == scan.bids.size
    and (every sector, bid in scan.bids {
      @map.pages[sector] == if bidder(bid) == 0 { Int(low_half) } else { bidder(bid) - 1 }
    })
    and identical(@torn_pages, scan.torn_pages)
    and (not scan.survey.has_tags() or @next_sequence > scan.newest_sequence)
}

proof fn all_is_seen(image: Image, scan: Scan, found: Findings, ignored: Int?) {
  require scan.has_seen(image, image.size(), ignored), found.are_of(scan)
  claim image.has_newest(found.map.pages, ignored)
  claim ignored is not none or image.is_older_than(found.next_sequence)
  claim every page in found.torn_pages { not image.counts(page) }
}

spec fn Scan.only_learns_history(self, before: Scan) -> Bool {
  @geometry == before.geometry
    and @bids == before.bids
    and @long_sequences == before.long_sequences
    and @sectors == before.sectors
    and @ranking.live == before.ranking.live
    and identical(@torn_pages, before.torn_pages)
    and @newest_sequence >= before.newest_sequence
    and (@survey.has_tags() or not before.survey.has_tags())
}

// What's true of a scan as it goes along.

part of scan

// The number of the page that made this bid, counting from 1.
spec fn bidder(bid: u64) -> Int { bid % (1 << 32) }

// How many sectors the block's pages are winning.
spec fn tally(bids: [u64], block: Int, per_block: Int) -> Int {
  bids.count(bid => ranking.is_number_in(bidder(bid), block, per_block))
}

// The winners are among the first `done` pages, each leads back to its sector, and all are counted.
spec fn Scan.is_linked(self, done: Int) -> Bool {
  (every sector, bid in @bids {
    bidder(bid) == 0 or (bidder(bid) <= done and @sectors.get(bidder(bid) - 1) == u32(sector))
  })
    and every block, live in @ranking.live {
      live == tally(@bids, block, @geometry.pages_per_block)
    }
}

// These handovers account for the change in every block's tally.
spec fn lead_from(before: [u64], bids: [u64], handovers: [Handover], per_block: Int) -> Bool {
  ranking.are_in_order(handovers) and every block: Size {
    tally(bids, block, per_block)
      == tally(before, block, per_block) + ranking.gain(handovers, block, per_block)
  }
}

// Each bid that has changed is from one of the batch's first `done` pages, which notes its sector.
spec fn won_in(before: [u64], bids: [u64], sectors: [u32], first_page: Int, done: Int) -> Bool {
  before.size == bids.size and every sector, bid in bids {
    at = bidder(bid) - 1 - first_page
    bid == before[sector] or (0 <= at < done and at < sectors.size and sectors[at] == sector)
  }
}

proof fn one_more_winner(
  first: [u64],
  bids: [u64],
  listed: [Handover],
  handover: Handover,
  sector: Int,
  bid: u64,
  per_block: Int,
) {
  require lead_from(first, bids, listed, per_block), 0 <= sector < bids.size
  require handover.from() == bidder(bids[sector]), handover.to() == bidder(bid)
  require handover.to() > if listed.is_empty() { 0 } else { listed[listed.size - 1].to() }
  claim lead_from(first, bids.with_item_at(sector, bid), listed + [handover], per_block)
}

proof fn same_tally(bids: [u64], pages: [u32], block: Int, geometry: Geometry) {
  require bids.size == pages.size, every sector, bid in bids { pages[sector] == u32.wrap(bid) -% 1 }
  decreases bids.size
  claim tally(bids, block, geometry.pages_per_block)
    == pages.count(page => sector_map.is_in(page, block, geometry))

  if bids.size > 0 {
    last = bids.size - 1
    same_tally(bids[..last], pages[..last], block, geometry)
    prove ranking.is_number_in(bidder(bids[last]), block, geometry.pages_per_block)
      == sector_map.is_in(pages[last], block, geometry)
  }
}

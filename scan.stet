// Finds each sector's newest page and each block's history, in two passes over the flash.
//
// The first, `take_batch`, reads every page's tag. It takes a few blocks at a time, and puts them
// through one short loop after another. Those keep their values in registers, and only the last has
// branches that are hard to predict.
//
// The second, `find_stubs`, goes back to one page of each block that the first left with no count.

import ./device { Device }
import ./flash { Geometry, spare_size }
import ./history { Histories, Survey }
import ./image { Image, Page }
import ./ranking { Handover, Ranking }
import ./sector_map { SectorMap }
import ./tag

part proofs/scan

pub data Findings {
  map: SectorMap,
  histories: Histories,
  next_sequence: u64,

  // The pages that were passed over because their data doesn't match their tag.
  torn_pages: Set<Size>,
}

pub spec fn Findings.fits(self, geometry: Geometry, sector_count: Int) -> Bool {
  @map.geometry == geometry
    and @map.sector_count() == sector_count
    and @histories.erases.size == geometry.blocks
}

// The flash holds a sector that these options leave no room for.
pub data SectorLeftOut { sector: Size }

SectorLeftOut is Shown {
  fn text(self) -> Text {
    "the flash holds sector {@sector}, which needs a smaller reserve"
  }
}

// A batch is as many whole blocks as fit in this, or else one block.
const batch_pages = 512

// A page bids for its sector with a word that has its own number plus one in the low half.
//
// While every sequence number so far fits in 32 bits, the high half has the page's, and the newest
// page has the highest bid. After that, `long_sequences` decides who wins, and a new bid has 0 in
// its high half. So that half may be lower than the bidder's sequence number, but is never higher.
const no_bid: u64 = 0
const low_half: u64 = 0xffff_ffff

// A page that's out of the running has its spare bytes blanked in the batch.
const blank: u8 = 0xff

type Scan {
  geometry: Geometry,

  // For each sector, the bid that's winning so far.
  bids: List<u64>,

  // For each sector, the sequence number of that bidder. It's empty while they all fit in a bid.
  long_sequences: List<u64> = [],

  // For each page, the sector that it bid for.
  sectors: List<u32>,
  ranking: Ranking,
  survey: Survey,
  newest_sequence: u64 = 0,
  torn_pages: Set<Size> = Set(),
  page_data: List<u8>,
}
  claim 0 < @bids.size <= low_half and @sectors.size == @geometry.blocks * @geometry.pages_per_block
  claim @long_sequences.is_empty()
    or (@long_sequences.size == @bids.size and @newest_sequence > low_half)
  claim every sector, sequence in @long_sequences { @bids[sector] / (1 << 32) <= sequence }
  claim @ranking.live.size == @geometry.blocks
    and @ranking.pages_per_block() == @geometry.pages_per_block
  claim @survey.blocks() == @geometry.blocks
  claim every sector in @sectors { sector < @bids.size }

// The pages of the block `ignored` are taken to be blank.
pub fn run(
  edit device: Device,
  geometry: Geometry,
  sector_count: Size,
  ignored: Size? = none,
) -> Findings {
  spec image = old device.image

  require 0 < sector_count <= geometry.pages()
  claim if succeeds { device.follows(old device) }
  claim if succeeds { result.fits(geometry, sector_count) }
  claim if succeeds and device.is_as_recorded and image.geometry == geometry {
    image.has_newest(result.map.pages, ignored)
      and (ignored is not none or image.is_older_than(result.next_sequence))
      and every page in result.torn_pages { not image.counts(page) }
  }

  var scan = Scan {
    geometry,
    bids: List.filled(sector_count, no_bid),
    sectors: List.filled(geometry.pages(), 0),
    ranking: Ranking(geometry.blocks, geometry.pages_per_block),
    survey: Survey(geometry.blocks),
    page_data: List.filled(geometry.page_size, 0),
  }

  per_block = geometry.pages_per_block
  batch_blocks = (batch_pages / per_block).clamp(1, geometry.blocks)
  var spares = List.filled(batch_blocks * per_block * spare_size, blank)
  var handovers = List.filled(batch_blocks * per_block, Handover(0, 0))
  var block = 0
  proof nothing_is_seen(image, scan, ignored)
  while block < geometry.blocks {
    invariant scan.geometry == geometry and scan.bids.size == sector_count
    invariant 0 <= block <= geometry.blocks and scan.is_linked(block * per_block)
    invariant device.follows(old device)
    invariant if device.is_as_recorded and image.geometry == geometry {
      scan.has_seen(image, block * per_block, ignored)
    }

    blocks = min(batch_blocks, geometry.blocks - block)
    edit batch = spares[..blocks * per_block * spare_size]
    scan.take_batch(edit device, block, blocks, ignored, edit batch, edit handovers)
    block += blocks
  }

  scan.find_stubs(edit device)
  spec last = scan
  found = scan.findings()
  proof if device.is_as_recorded and image.geometry == geometry {
    all_is_seen(image, last, found, ignored)
  }

  found
}

inline fn Scan.take_batch(
  edit self,
  edit device: Device,
  block: Size,
  blocks: Size,
  ignored: Size?,
  edit batch: [u8],
  edit handovers: [Handover],
) {
  spec image = old device.image
  spec first = block * (old @geometry).pages_per_block
  spec end = (block + blocks) * (old @geometry).pages_per_block

  proved require block + blocks <= @geometry.blocks, batch.size == (end - first) * spare_size
  proved require @is_linked(first)
  claim @geometry == old @geometry and @bids.size == old @bids.size
  claim if succeeds { device.follows(old device) }
  claim if succeeds { @is_linked(end) }
  claim if succeeds
      and device.is_as_recorded
      and image.geometry == @geometry
      and (old self).has_seen(image, first, ignored) {
    @has_seen(image, end, ignored)
  }

  per_block = @geometry.pages_per_block
  first_page = @geometry.first_page(block)
  @newest_sequence = max(@newest_sequence, read_tags(edit device, first_page, edit batch, @bids))
  spec whole = batch
  if ignored is some(skip) and block <= skip < block + blocks {
    batch.chunk(skip - block, per_block * spare_size).fill(blank)
  }

  proof if device.is_as_recorded and image.geometry == @geometry {
    ignoring(image, whole, batch, block, blocks, ignored)
  }

  @check_last_pages(edit device, block, edit batch, proof_only(blocks), proof_only(ignored))
  spec checked = self
  @take_bids(first_page, batch, edit handovers)
  proof if device.is_as_recorded
      and image.geometry == @geometry
      and (old self).has_seen(image, first, ignored) {
    a_batch_is_seen(image, old self, checked, self, batch, first, end, ignored)
  }
}

// Fills the batch, and returns its highest sequence number.
simd fn read_tags(edit device: Device, first_page: Size, edit batch: [u8], bids: [u64]) -> u64 {
  spec image = old device.image

  claim if succeeds { device.follows(old device) }
  claim if succeeds and device.is_as_recorded {
    every at in 0..batch.size / spare_size {
      is_as_read(image, first_page + at, spare_at(batch, at), none)
        and (not image.at(first_page + at).is_tagged()
          or image.at(first_page + at).sequence() <= result)
    }
  }

  var newest = u64(0)
  for at in 0..batch.size / spare_size {
    invariant if device.is_as_recorded {
      every done in 0..at {
        is_as_read(image, first_page + done, spare_at(batch, done), none)
          and (not image.at(first_page + done).is_tagged()
            or image.at(first_page + done).sequence() <= newest)
      }
    }

    edit spare = batch.chunk(at, spare_size)
    spare.copy_from(device.read_spare(first_page + at))
    if tag.is_whole(spare) {
      bids.prefetch(tag.sector(spare))
      newest = max(newest, tag.sequence(spare))
    } else {
      spare.fill(blank)
    }
  }

  newest
}

// A cut can finish a page's tag and not its data, or some of a group's pages and not the rest.
// Nothing is added to a block after a cut, so only the last write to each block needs checking. Its
// last tag also gives the block's history.
simd fn Scan.check_last_pages(
  edit self,
  edit device: Device,
  first_block: Size,
  edit batch: [u8],
  blocks: ProofOnly<Size>,
  ignored: ProofOnly<Size?>,
) {
  spec image = old device.image
  spec first = first_block * (old @geometry).pages_per_block
  spec size = blocks * (old @geometry).pages_per_block
  spec was_read =
    image.geometry == old @geometry and are_as_read(image, old batch, first, 0, size, ignored)

  proved require first_block + blocks <= @geometry.blocks, batch.size == size * spare_size
  claim if succeeds { device.follows(old device) }
  claim @adds_to(old self)
  claim if succeeds and device.is_as_recorded and was_read {
    @has_checked(old @torn_pages, image, batch, first, size, ignored)
  }

  per_block = @geometry.pages_per_block
  var block = first_block, start = 0
  while start < batch.size / spare_size {
    invariant first_block <= block <= first_block + blocks
      and start == (block - first_block) * per_block
    invariant device.follows(old device) and @adds_to(old self)
    invariant if device.is_as_recorded and was_read {
      @has_checked(old @torn_pages, image, batch, first, start, ignored)
        and are_as_read(image, batch, first, start, size, ignored)
    }

    spec (before, batch_before) = (self, batch)
    var end = start + per_block
    while end > start and tag.is_blank(batch.chunk(end - 1, spare_size)) {
      invariant start <= end <= start + per_block
      invariant every at in end..start + per_block { looks_blank(spare_at(batch, at)) }

      end -= 1
    }

    spec var is_dropped = false
    if end > start {
      spare = batch.chunk(end - 1, spare_size)
      page = @geometry.first_page(first_block) + end - 1
      @survey.add(block, tag.erases(spare), tag.sequence(spare))

      // Pages that have all been outbid are ignored, so their data needn't be read.
      if tag.is_pending(spare)
          or (not is_last_write_outbid(batch, start, end, @bids)
            and @finds_torn(edit device, page, spare)) {
        from = start_of_last_write(batch, start, end)
        batch[from * spare_size..end * spare_size].fill(blank)
        proof blanking(batch_before, batch, from, end)
        spec is_dropped = true
      }
    }

    proof if device.is_as_recorded and was_read {
      a_block_is_checked(
        image,
        old @torn_pages,
        before,
        self,
        batch_before,
        batch,
        first,
        block,
        end,
        size,
        is_dropped,
        ignored,
      )
    }

    block += 1
    start += per_block
  }
}

// A write is its last page and the pending ones before it. A blanked page reads as pending too, so
// the holes that half an erase leaves in a group don't split it.
inline fn start_of_last_write(batch: [u8], start: Size, end: Size) -> Size {
  proved require start < end
  claim result == write_start(batch, start, end - 1)

  var from = end - 1
  while from > start and tag.is_pending(batch.chunk(from - 1, spare_size)) { from -= 1 }
  from
}

// Returns true only if each page of the block's last write has lost to a newer one. It goes by the
// bids' high halves, so it misses a winner that `take_long_bids` put there. That only costs the
// read of a page's data that could have been skipped.
inline fn is_last_write_outbid(batch: [u8], start: Size, end: Size, bids: [u64]) -> Bool {
  proved require start < end
  claim if result {
    are_outbid(batch, write_start(batch, start, end - 1), end, bids)
  }

  var at = end - 1
  loop {
    invariant start <= at < end and are_outbid(batch, at + 1, end, bids)
    invariant write_start(batch, start, at) == write_start(batch, start, end - 1)

    spare = batch.chunk(at, spare_size)
    if tag.sequence(spare) >= (bids.get(tag.sector(spare)) else no_bid) >> 32 { return false }
    if at == start or not tag.is_pending(batch.chunk(at - 1, spare_size)) { return true }
    at -= 1
  }
}

// A copy of damaged data stands whatever its data is, or an older write would take its place.
inline fn Scan.finds_torn(edit self, edit device: Device, page: Size, spare: [u8]) -> Bool {
  if tag.is_damaged(spare) { return false }
  _ = device.read(page, edit @page_data)
  is_torn = tag.checksum(@page_data) != tag.data_checksum(spare)
  if is_torn { @torn_pages.add(page) }
  is_torn
}

// A block with no tag of a sector may still have its history in a stub, which the first pass takes
// for a blank page. Looking for stubs there would add a test for every blank page, though only a
// block's first page can be one, and it only matters if the rest of that block gave no count.
fn Scan.find_stubs(edit self, edit device: Device) {
  claim if succeeds { device.follows(old device) }
  claim @only_learns_history(old self)

  for block in 0..@geometry.blocks {
    if @survey.has_count(block) { continue }
    spare = device.read_spare(@geometry.first_page(block))
    if not tag.is_stub(spare) { continue }
    @survey.add(block, tag.erases(spare), tag.sequence(spare))
    @newest_sequence = max(@newest_sequence, tag.sequence(spare))
  }
}

// Gives each sector to the batch's pages that outbid all before them.
fn Scan.take_bids(edit self, first_page: Size, batch: [u8], edit handovers: [Handover]) {
  spec end = first_page + batch.size / spare_size

  proved require @is_linked(first_page)
  claim if succeeds { @is_linked(end) }
  claim @geometry == old @geometry and @bids.size == old @bids.size
  claim @newest_sequence == old @newest_sequence
    and identical(@survey, old @survey)
    and identical(@torn_pages, old @torn_pages)
  claim if succeeds and are_fit_to_bid(batch, @newest_sequence) {
    are_taken((old self).standings(), @standings(), batch, first_page, batch.size / spare_size)
  }

  spec per_block = @geometry.pages_per_block
  first = u32(first_page)
  edit sectors = @sectors[first_page..][..batch.size / spare_size]
  count = if @newest_sequence <= low_half {
    take_short_bids(first, batch, edit sectors, edit @bids, edit handovers, proof_only(per_block))
  } else {
    if @long_sequences.is_empty() { @long_sequences = @bids.map(bid => bid >> 32) }
    take_long_bids(
      first,
      batch,
      edit sectors,
      edit @bids,
      edit @long_sequences,
      edit handovers,
      proof_only(per_block),
    )
  }

  @ranking.hand_over(handovers[..count])
}

// Lists the pages that outbid all before them, and returns how many there are. A sequence number
// may not fit in a bid, so it goes in `sequences`, and the bid's high half is left empty.
fn take_long_bids(
  first_page: u32,
  batch: [u8],
  edit sectors: [u32],
  edit bids: [u64],
  edit sequences: [u64],
  edit handovers: [Handover],
  per_block: ProofOnly<Int>,
) -> Size {
  spec first = standings(old bids, old sequences)
  spec is_fit = are_fit_to_bid(batch, u64.max_value())
    and every bid in old bids { bidder(bid) <= first_page }

  proved require sequences.size == bids.size
  proved require every sector, sequence in sequences { bids[sector] / (1 << 32) <= sequence }
  require batch.size == sectors.size * spare_size, handovers.size >= sectors.size
  require first_page + sectors.size <= low_half
  claim every at, sector in sectors { sector == (old sectors)[at] or sector < bids.size }
  claim if succeeds {
    result <= handovers.size and lead_from(old bids, bids, handovers[..result], per_block)
  }

  claim if succeeds { won_in(old bids, bids, sectors, first_page, sectors.size) }
  claim every sector, sequence in sequences { bids[sector] / (1 << 32) <= sequence }
  claim if succeeds and is_fit {
    are_taken(first, standings(bids, sequences), batch, first_page, sectors.size)
  }

  var count = 0
  for at in 0..sectors.size {
    // The handovers so far account for every page that a block has won or lost.
    invariant lead_from(old bids, bids, handovers[..count], per_block)
    invariant won_in(old bids, bids, sectors, first_page, at)
    invariant if is_fit {
      are_taken(first, standings(bids, sequences), batch, first_page, at)
    }

    spec now = standings(bids, sequences)
    proof if is_fit { one_more_bid(first, now, batch, first_page, at) }
    spare = batch.chunk(at, spare_size)
    if tag.is_blank(spare) { continue }
    sector = tag.sector(spare)
    if sector >= bids.size { fail SectorLeftOut { sector } }
    if tag.sequence(spare) < sequences[sector] { continue }
    number = u32(first_page + at + 1)
    spec (before, listed) = (bids, handovers[..count])
    handovers[count] = Handover(u32(bids[sector] & low_half), number)
    proof one_more_winner(old bids, before, listed, handovers[count], sector, number, per_block)
    count += 1
    sequences[sector] = tag.sequence(spare)
    bids[sector] = number
    sectors[at] = sector
  }

  count
}

// Does the same while every sequence number fits in a bid, with no branch on who wins.
fn take_short_bids(
  first_page: u32,
  batch: [u8],
  edit sectors: [u32],
  edit bids: [u64],
  edit handovers: [Handover],
  per_block: ProofOnly<Int>,
) -> Size {
  spec first = standings(old bids, [])
  spec is_fit = are_fit_to_bid(batch, low_half) and (old bids).size <= low_half

  require batch.size == sectors.size * spare_size, handovers.size >= sectors.size
  require first_page + sectors.size <= low_half
  claim every at, sector in sectors { sector == (old sectors)[at] or sector < bids.size }
  claim if succeeds {
    result <= handovers.size and lead_from(old bids, bids, handovers[..result], per_block)
  }

  claim if succeeds { won_in(old bids, bids, sectors, first_page, sectors.size) }
  claim if succeeds and is_fit {
    are_taken(first, standings(bids, []), batch, first_page, sectors.size)
  }

  var count = 0
  for at in 0..sectors.size {
    invariant 0 <= count <= at and (count == 0 or handovers[count - 1].to() <= first_page + at)

    // The handovers so far account for every page that a block has won or lost.
    invariant lead_from(old bids, bids, handovers[..count], per_block)
    invariant won_in(old bids, bids, sectors, first_page, at)

    // Each sector has its highest bid so far, which is that of its newest page.
    invariant if is_fit { are_taken(first, standings(bids, []), batch, first_page, at) }

    spec now = standings(bids, [])
    proof if is_fit { one_more_bid(first, now, batch, first_page, at) }
    spare = batch.chunk(at, spare_size)
    sector = tag.sector(spare)
    if sector >= bids.size {
      if tag.is_blank(spare) { continue }
      fail SectorLeftOut { sector }
    }

    number = u32(first_page + at + 1)
    bid = (tag.sequence(spare) <<% 32) | u64(number)
    spec (before, listed) = (bids, handovers[..count])
    highest = bids[sector]
    bids[sector] = max(highest, bid)
    sectors[at] = sector
    handovers[count] = Handover(u32(highest & low_half), number)
    proof one_more_winner(old bids, before, listed, handovers[count], sector, bid, per_block)
    prove if is_fit { bid == offer(batch, first_page, at) }
    count += Int(bid > highest)
  }

  count
}

simd fn Scan.findings(take self) -> Findings {
  proved require @is_linked(@sectors.size)
  claim result.map.geometry == @geometry and result.map.sector_count() == @bids.size
  claim result.histories.erases.size == @geometry.blocks and result.are_of(self)

  // A sector that had no bid gets 2^32 - 1, which is `sector_map.unused`.
  pages = @bids.map(bid => u32.wrap(bid) -% 1)
  prove every block in 0..@geometry.blocks {
    tally(@bids, block, @geometry.pages_per_block)
      == pages.count(page => sector_map.is_in(page, block, @geometry))
  } by {
    same_tally(@bids, pages, block, @geometry)
  }

  Findings {
    next_sequence: if @survey.has_tags() { @newest_sequence + 1 } else { 0 },
    histories: (take @survey).with_estimate(@ranking.empty()),
    map: SectorMap(@geometry, pages, take @sectors, take @ranking),
    torn_pages: take @torn_pages,
  }
}

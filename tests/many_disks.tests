// Keeps every Disk that two chips have ever given out, and calls them at random, among mounts,
// failed mounts and cuts. Each answer is checked against a plain list of the sectors.

import ftl { Disk, Error, Options, SectorLeftOut }
import random
import ftl/chip { Chip }
import ftl/flash { Flash, Geometry, PowerLost }
import ./helpers { Metered }

const geometry = Geometry { blocks: 6, pages_per_block: 3, page_size: 4 }
const sectors = 6

type Standing = working | finished | stopped
type Kept { disk: Disk, standing: Standing = :working }

type Method = write | read | read_into

// `bytes` is the data to write, or what's in the buffer before a read.
data Call { method: Method, sector: Int, bytes: List<u8> }

type Answer = written | found(List<u8>?) | bad_request | mounted_again | power_lost

fn Call.make(self, edit disk: Disk) -> Answer {
  var buffer = copy @bytes
  answer = @make_with(edit disk, edit buffer) catch e {
    match e {
      PowerLost(_) => Answer.power_lost
      Error(error) => if error is :mounted_again { :mounted_again } else { :bad_request }
    }
  }

  expect answer is :found(some(_)) or buffer == @bytes
  answer
}

fn Call.make_with(self, edit disk: Disk, edit buffer: List<u8>) -> Answer {
  match @method {
    :write => {
      disk.write(@sector, buffer)
      :written
    }
    :read => :found(disk.read(@sector))
    :read_into => :found(if disk.read_into(@sector, edit buffer) { buffer } else { none })
  }
}

fn Call.is_valid(self) -> Bool {
  0 <= @sector < sectors and (@method == :read or @bytes.size == geometry.page_size)
}

type Site {
  chip: Chip,
  kept: List<Kept> = [],
  expected: List<List<u8>?> = List.filled(sectors, none),

  // A write that was cut, which the next mount may or may not find.
  interrupted: Call? = none,
}

// The last sector is written, so that a larger reserve would leave it out.
fn Site.new(seed: Int) -> Site {
  var site = Site { chip: Chip(geometry, seed) }
  site.mount()
  site.call(0, Call { method: :write, sector: sectors - 1, bytes: [1, 2, 3, 4] })
  site
}

fn Site.mount(edit self) {
  disk = with Flash = edit @chip { ftl.mount(Options { wear_gap: 1 }) }
  if @interrupted.take() is some(write) {
    found = with Flash = edit @chip { disk.read(write.sector) }
    if found == write.bytes { @expected[write.sector] = found }
  }

  for edit kept in @kept {
    if kept.standing == :working { kept.standing = :finished }
  }

  @kept.push(Kept { disk })
}

fn Site.fail_to_mount(edit self) {
  with Flash = edit @chip {
    expect ftl.mount(Options { reserve_blocks: 3 }) fails Error.bad_reserve(3, _)
    expect ftl.mount(Options { reserve_blocks: 5 }) fails SectorLeftOut { .. }
    Flash.read_spare.answer_next(PowerLost {})
    expect ftl.mount() fails PowerLost {}
  }
}

fn Site.call(edit self, which: Size, call: Call) {
  work = @chip.work()
  edit kept = @kept[which]
  reports = (kept.disk.activity, kept.disk.wear())
  answer = with Flash = edit @chip { call.make(edit kept.disk) }
  match kept.standing {
    :finished => expect answer == :mounted_again
    :stopped => expect answer == :power_lost
    :working if not call.is_valid() => expect answer == :bad_request
    :working if call.method != :write => expect answer == :found(@expected[call.sector])
    :working => {
      expect answer == :written or (answer == :power_lost and not @chip.has_power())
      if answer == :written { @expected[call.sector] = call.bytes } else { @interrupted = call }
      if not @chip.has_power() { kept.standing = :stopped }
      return
    }
  }

  expect (kept.disk.activity, kept.disk.wear()) == reports
  expect @chip.work() == work
}

fn Site.call_at_random(edit self, edit rng: random.Rng) {
  which = if rng.chance(0.6) { @kept.size - 1 } else { rng.below(@kept.size) }
  if rng.chance(0.1) { @chip.cut_power_after(rng.below(6)) }
  @call(which, Call {
    method: Method.all[rng.below(Method.all.size)],
    sector: rng.below(sectors + 2) - 1,
    bytes: rng.bytes(geometry.page_size + Int(rng.chance(0.1))),
  })

  @chip.restore_power()
}

test "only a device's latest Disk changes the flash or returns data" (seed: Int) {
  set_time_limit(120s)
  var rng = random.new(seed)
  var sites: List<Site> = [Site(seed), Site(seed)]
  for _ in 0..400 {
    edit site = sites[rng.below(sites.size)]
    match rng.below(15) {
      0 => site.mount()
      1 => site.fail_to_mount()
      else => site.call_at_random(edit rng)
    }
  }
}

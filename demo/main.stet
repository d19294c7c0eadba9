// A tunnel-boring machine logs each ring of lining that it places. Whenever the cutter head bites,
// the controller browns out and forgets everything, and it carries on from what the flash holds.

import ftl { Disk, Entry }
import random
import ftl/chip { Chip }
import ftl/flash { Flash, Geometry, PowerLost }

const tunnel_rings = 20_000
const sector_size = 64

// The number of rings so far is rewritten all the time, the latest rings' records take turns, and
// the survey of the route is written once.
const progress_sector = 0
const first_log_sector = 1
const log_sectors = 99
const first_survey_sector = first_log_sector + log_sectors

fn record(text: Str) -> List<u8> { text.pad_end(sector_size).into_bytes() }

fn read_record(disk: Disk, sector: Int) -> Text? {
  data = try disk.read(sector)
  copy data.utf8_lossy().trim_end()
}

fn rings_placed(disk: Disk) -> Int {
  text = read_record(disk, progress_sector) else return 0
  text.to_int() else panic("the progress sector is never torn")
}

fn log_sector(ring: Int) -> Int { first_log_sector + ring % log_sectors }

fn save_survey() {
  var disk = ftl.mount()
  for sector in first_survey_sector..disk.sector_count {
    disk.write(sector, record("survey point {sector}"))
  }
}

// Runs from a startup until the tunnel is finished or the power fails. A ring's record and the
// counter are saved as one, so they always agree.
fn bore() {
  var disk = ftl.mount()
  for ring in rings_placed(disk) + 1..=tunnel_rings {
    disk.write_group([
      Entry { sector: log_sector(ring), data: record("ring {ring} placed at {ring * 3 / 2} m") },
      Entry { sector: progress_sector, data: record("{ring}") },
    ])
  }
}

fn report() {
  disk = ftl.mount()
  rings = rings_placed(disk)
  Console.print("last record: {read_record(disk, log_sector(rings)) else "none"}")

  var intact = 0
  for sector in first_survey_sector..disk.sector_count {
    if read_record(disk, sector) == "survey point {sector}" { intact += 1 }
  }

  Console.print("survey: {intact} of {disk.sector_count - first_survey_sector} points intact")
  Console.print("wear: {disk.wear()}")
}

fn main() {
  var chip = Chip(Geometry { blocks: 40, pages_per_block: 16, page_size: sector_size })
  with Flash = edit chip { save_survey() }

  var rock = random.new(1), brownouts = 0, is_through = false
  while not is_through {
    chip.cut_power_after(rock.below(400))
    with Flash = edit chip {
      {
        bore()
        is_through = true
      } catch PowerLost(_) {
        brownouts += 1
      }
    }

    chip.restore_power()
  }

  Console.print("broke through after {brownouts} brownouts")
  with Flash = edit chip { report() }
}

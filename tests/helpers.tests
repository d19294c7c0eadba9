// Shorthands for the tests that go by example.

import ftl { Disk, Entry }
import ftl/chip { Chip }

pub fn entry(sector: Int, text: Str) -> Entry { Entry { sector, data: text.bytes } }

pub fn group_for(sectors: [Int]) -> List<Entry> { sectors.map(sector => entry(sector, "ring 001")) }

pub fn texts(disk: Disk, sectors: [Int]) -> List<Text?> {
  sectors.map(sector => disk.read(sector).map(data => data.utf8_lossy()))
}

// The operations that a chip has started.
pub data Work { programs: Int = 0, erases: Int = 0 }

pub fn Work.total(self) -> Int { @programs + @erases }

// Only a trait lets several files of tests share a method, which they can call as `Flash.work()`.
pub trait Metered {
  work(self) -> Work
  work_since(self, before: Work) -> Work
}

pub Chip is Metered {
  fn work(self) -> Work { Work { programs: @programs, erases: @erase_counts.sum() } }

  fn work_since(self, before: Work) -> Work {
    now = @work()
    Work { programs: now.programs - before.programs, erases: now.erases - before.erases }
  }
}

// Where things are on a chip. The tests work this out for themselves, from this plan:
//
//     | boot record, twice | firmware A | bank | bank | firmware B | bank | bank |

// Each copy of the boot record has a sector, and a commit writes 256 bytes to both.
pub const boot_sectors = 2
pub const commit_size = 2 * 256

// A cell has this many bytes before its record.
pub const header_size = 13

// Where a release's log is, until a compaction moves it to the slot's second bank.
pub data LogPlace { first_sector: Int, sector_size: Int, cell_size: Int }

// These two count from 0, at the log's start.
pub fn LogPlace.sector_address(self, index: Int) -> Int { (@first_sector + index) * @sector_size }

pub fn LogPlace.cell_address(self, index: Int) -> Int {
  cells_per_sector = @sector_size / @cell_size
  @sector_address(index / cells_per_sector) + index % cells_per_sector * @cell_size
}

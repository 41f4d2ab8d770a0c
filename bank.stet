// A bank is the run of sectors that holds one log.
//
// A log is followed by a margin of blank sectors. What's beyond that is left from earlier logs, so
// a bank never has to be erased all at once.
//
// A `sector` is always numbered from the chip's start, as in `Flash.erase`. A place in the bank is
// given by how many of its sectors come before it.
import ./flash { Flash, Geometry }

// One blank sector would end a log, but then one bad bit there could join an earlier log to it.
pub const margin_sectors = 2

pub data Bank { geometry: Geometry, first_sector: Size, sector_count: Size }

pub spec fn Bank.has(self, sector: Int) -> Bool { 0 <= sector - @first_sector < @sector_count }

pub spec fn Bank.has_in_first(self, sectors: Int, sector: Int) -> Bool {
  @has(sector) and sector < @first_sector + sectors
}

// Leaves the bank blank after that many sectors, and doesn't wear any that's blank already.
pub fn Bank.clear_after(self, kept_sectors: Size) {
  claim before Flash.erase(sector) {
    @has(sector)
      and sector >= @first_sector + kept_sectors
      and flash.is_blank(sector * @geometry.sector_size, @geometry.sector_size) returned false
  }

  claim if succeeds {
    every sector in @first_sector + kept_sectors..@first_sector + @sector_count {
      @geometry.was_cleared(sector)
    }
  }

  size = @geometry.sector_size
  for sector in @first_sector + kept_sectors..@first_sector + @sector_count {
    if not flash.is_blank(sector * size, size) { Flash.erase(sector) }
  }
}

// Ends the bank's log after that many sectors, by leaving a margin there. The nearest sector goes
// last, since it may be all that hides what's in a further one.
pub fn Bank.cut_off(self, kept_sectors: Size) {
  claim before Flash.erase(sector) { @has(sector) and sector >= @first_sector + kept_sectors }

  nearest = @first_sector + kept_sectors
  for sector in reverse nearest + 1..nearest + margin_sectors {
    if not @is_blank(sector) { @erase(sector) }
  }

  @erase(nearest)
}

// Says whether a blank margin follows that many sectors.
pub fn Bank.is_cut_off(self, kept_sectors: Size) -> Bool {
  nearest = @first_sector + kept_sectors
  for sector in nearest..nearest + margin_sectors {
    if not @is_blank(sector) { return false }
  }

  true
}

// Moves the margin on by a sector, so that a log which has used that many can start another.
pub fn Bank.extend_margin(self, used_sectors: Size) {
  @erase(@first_sector + used_sectors + margin_sectors)
}

// A margin may run past the bank's end. In these two, a sector there counts as blank, and is left
// alone.
fn Bank.is_blank(self, sector: Int) -> Bool {
  size = @geometry.sector_size
  @ends_before(sector) or flash.is_blank(sector * size, size)
}

fn Bank.erase(self, sector: Int) {
  if not @ends_before(sector) { Flash.erase(sector) }
}

fn Bank.ends_before(self, sector: Int) -> Bool { sector >= @first_sector + @sector_count }

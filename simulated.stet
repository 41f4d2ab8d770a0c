// A NOR flash chip in memory, whose power can be cut in the middle of any write.

pub module

import random
import ./flash { Flash, FlashFault, Geometry, erased, is_erased }

// How much of an operation gets done when the power fails during it.
pub type Tear =
  | nothing
  | first_half
  | last_half
  | random_bits(u32)  // The number is a seed.
  | everything

pub data Usage { bytes_read: Int = 0, bytes_programmed: Int = 0, sectors_erased: Int = 0 }

type Power = on | failing(Size, Tear) | off

// It panics at a call that would corrupt a real chip, such as programming a byte twice.
pub type SimulatedFlash {
  shape: Geometry,
  pub readonly bytes: List<u8>,
  pub usage: Usage = Usage {},
  power: Power = :on,
}

pub fn SimulatedFlash.new(geometry: Geometry) -> SimulatedFlash {
  size = geometry.sector_size * geometry.sector_count
  SimulatedFlash { shape: geometry, bytes: List.filled(size, erased) }
}

// Lets `after` more programs and erases finish, and tears the next. Every operation then fails
// until the power is restored.
pub fn SimulatedFlash.cut_power(edit self, after: Size, tear: Tear = :first_half) {
  @power = :failing(after, tear)
}

// This also calls off a cut that hasn't happened yet.
pub fn SimulatedFlash.restore_power(edit self) { @power = :on }

// Damages a stored byte, as age or wear might.
pub fn SimulatedFlash.flip_bit(edit self, address: Int) {
  require 0 <= address < @bytes.size

  @bytes[address] ^= 1
}

pub SimulatedFlash is Flash {
  fn geometry(self) -> Geometry { @shape }

  fn read(edit self, address: Int, edit into: [u8]) fails FlashFault {
    if @power is :off { fail :power_lost }
    into.copy_from(@bytes[address..address + into.size])
    @usage.bytes_read += into.size
  }

  fn program(edit self, address: Int, bytes: [u8]) fails FlashFault {
    tear = @draw_power()
    end = address + bytes.size
    if address % @shape.write_size != 0 or end % @shape.write_size != 0 {
      panic("a write isn't aligned")
    }

    if address % @shape.sector_size + bytes.size > @shape.sector_size {
      panic("a write crosses a sector")
    }

    if not is_erased(@bytes[address..end]) { panic("a write is to bytes that aren't erased") }
    if tear is some(how) {
      change_partly(edit @bytes[address..end], bytes, how)
      fail :power_lost
    }

    @bytes[address..end].copy_from(bytes)
    @usage.bytes_programmed += bytes.size
  }

  fn erase(edit self, sector: Int) fails FlashFault {
    size = @shape.sector_size
    if @draw_power() is some(how) {
      change_partly(edit @bytes.chunk(sector, size), List.filled(size, erased), how)
      fail :power_lost
    }

    @bytes.chunk(sector, size).fill(erased)
    @usage.sectors_erased += 1
  }
}

// Counts one program or erase, and says how it's torn if the power fails during it.
fn SimulatedFlash.draw_power(edit self) -> Tear? fails FlashFault {
  match @power {
    :on => none
    :off => fail :power_lost
    :failing(0, tear) => {
      @power = :off
      tear
    }
    :failing(left, tear) => {
      @power = :failing(left - 1, tear)
      none
    }
  }
}

fn change_partly(edit bytes: [u8], wanted: [u8], tear: Tear) {
  require bytes.size == wanted.size

  half = bytes.size / 2
  match tear {
    :nothing => {}
    :first_half => bytes[..half].copy_from(wanted[..half])
    :last_half => bytes[half..].copy_from(wanted[half..])
    :everything => bytes.copy_from(wanted)
    :random_bits(seed) => {
      var rng = random.new(seed)
      for at, byte in wanted { bytes[at] ^= (bytes[at] ^ byte) & u8(rng.below(256)) }
    }
  }
}

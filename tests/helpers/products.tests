// Kiosks that differ in their chips, and in what an update does to the size of a record.
import rollback { Release }
import rollback/failures { OnDamage }
import rollback/flash { Flash, Geometry }
import rollback/layout { Field, Value, number, text }
import rollback/migration { Step }
import rollback/simulated { SimulatedFlash }
import rollback/store { Store }
import ./addresses { LogPlace, boot_sectors, header_size }
import ./kiosk { first_bag, second_bag }

// The columns are the bytes in a record before and after it.
pub table Update | old_size: Int | new_size: Int {
  split_name     | 15            | 28
  drop_note      | 47            | 15
  widen_grams    | 3             | 4
}

// Version 1 has the layout before the update, and all later ones have the one after it.
pub data Product { update: Update, sector_size: Int = 256, write_size: Int, bank_sectors: Int = 4 }

// In these, a sector holds 4 records and then 4, 8 and then 4, 4 and then 8, and 16 and then 15.
pub const steady = Product { update: :split_name, write_size: 64 }
pub const growing = Product { update: :split_name, write_size: 32 }
pub const shrinking = Product { update: :drop_note, write_size: 32 }
pub const tiny = Product { update: :widen_grams, write_size: 1, bank_sectors: 2 }

// The sizes of a sector and of a write.
pub const chip_shapes: List<(Int, Int)> = [
  (256, 64),
  (256, 256),
  (288, 24),
  (264, 24),
  (256, 32),
  (256, 4),
  (256, 1),
  (300, 1),
]

fn Product.fields(self, version: u32) -> List<Field> {
  match (@update, version) {
    (:split_name, 1) => kiosk.first_fields
    (:split_name, _) => kiosk.second_fields
    (:drop_note, 1) => kiosk.first_fields + [text("note", 30)]
    (:drop_note, _) => kiosk.first_fields
    (:widen_grams, 1) => [number("grams", 0, 99_999)]
    (:widen_grams, _) => [number("grams", 0, 99_999_999)]
  }
}

fn Product.steps(self, version: u32) -> List<Step> {
  if version != 2 { return [] }
  match @update {
    :split_name => kiosk.second_release().steps
    :drop_note => [:drop("note", :text(""))]
    :widen_grams => [:widen(@fields(2)[0])]
  }
}

// The number stands for all of a bag's values. With 0, each is at its lowest.
pub fn Product.bag(self, version: u32, n: u8) -> List<Value> {
  name = if n == 0 { "" } else { "KHAN/{n}" }
  match (@update, version) {
    (:widen_grams, _) => [:number(n)]
    (:drop_note, 1) => first_bag(name, n) + [:text("")]
    (:drop_note, _) | (:split_name, 1) => first_bag(name, n)
    (:split_name, _) => if n == 0 { second_bag("", "", 0) } else { second_bag("KHAN", "{n}", n) }
  }
}

// A record and its header take this many bytes of flash.
pub fn Product.cell_size(self, version: u32) -> Int {
  (header_size + if version == 1 { @update.old_size } else { @update.new_size }).round_up(
    @write_size
  )
}

// What follows the header in that bag's cell, or with none in a removal's.
pub fn Product.cell_contents(self, version: u32, bag: u8?) -> List<u8> {
  var contents = List<u8>()
  values: List<Value> = if bag is some(n) { @bag(version, n) } else { [] }
  for at, value in values {
    start = contents.size
    match (value, @fields(version)[at].kind) {
      (:text(words), :text(max_bytes)) => {
        contents.put_le16(u16(words.size))
        contents.extend(words)
        contents.grow_to(start + 2 + max_bytes, 0)
      }
      // Only a last field takes more than this one byte.
      (:number(n), _) => contents.push(u8(n))
      else => panic("a bag fits its layout")
    }
  }

  contents.grow_to(@cell_size(version) - header_size, 0)
  contents
}

pub fn Product.capacity(self, version: u32) -> Int {
  @bank_sectors / 2 * (@sector_size / @cell_size(version))
}

// Each slot has two sectors of firmware. Slot A has the odd versions, and slot B the even ones.
pub fn Product.log(self, version: u32) -> LogPlace {
  first_sector = boot_sectors + 2 + if version % 2 == 1 { 0 } else { 2 * @bank_sectors + 2 }
  LogPlace { first_sector, sector_size: @sector_size, cell_size: @cell_size(version) }
}

pub fn Product.geometry(self) -> Geometry {
  sector_count = boot_sectors + 2 * (2 + 2 * @bank_sectors)
  Geometry { sector_size: @sector_size, sector_count, write_size: @write_size }
}

pub fn Product.provisioned_chip(self) -> SimulatedFlash {
  var chip = SimulatedFlash.new(@geometry())
  fields = @fields(1)
  with Flash = edit chip {
    rollback.provision(Release { version: 1, image: "first image", fields }, kiosk.firmware_size)
  }

  chip
}

pub fn Product.open(self, version: u32, on_damage: OnDamage = :stop) -> Store {
  Store.open(version, @fields(version), on_damage)
}

pub fn Product.install(self, edit store: Store, version: u32) {
  (fields, steps) = (@fields(version), @steps(version))
  store.install(Release { version, image: "second image", fields, steps })
}

// Times each part of an update, counts the flash that it uses, and checks every record at the end.
// Its arguments are the number of records, and the number of writes that the trial makes.
import rollback { Release }
import rollback/flash { Flash, Geometry }
import rollback/layout { Field, Value, number, text }
import rollback/migration { Step }
import rollback/simulated { SimulatedFlash, Usage }
import rollback/store { Change, Store }

const fields_1: List<Field> = [text("name", 24), number("kg", 0, 32)]
const fields_2: List<Field> = [text("family", 24), text("given", 20), number("weight", 0, 500)]

const steps: List<Step> = [
  :split("name", '/', text("family", 24), text("given", 20)),
  :rename("kg", "weight"),
  :widen(number("weight", 0, 500)),
]

type Meter { chip: SimulatedFlash, since: MonotonicTime }

fn Meter.report(edit self, label: Str) {
  Usage { bytes_read, bytes_programmed, sectors_erased } = replace(edit @chip.usage, Usage {})
  numbers = [(Clock.monotonic() - @since).micros(), bytes_read, bytes_programmed, sectors_erased]
  print_row(label, numbers.map(count => count.with_commas()))
  @since = Clock.monotonic()
}

fn print_row(label: Str, cells: [Text]) {
  Console.print(label.pad_end(12) + cells.map(cell => cell.pad_start(17)).join(""))
}

fn measure(take chip: SimulatedFlash, records: u64, writes: u64) {
  print_row("", ["microseconds", "bytes read", "bytes written", "erases"])
  var meter = Meter { chip, since: Clock.monotonic() }
  var bags = with Flash = edit meter.chip {
    rollback.provision(Release { version: 1, image: "old", fields: fields_1 }, 4096)
    Store.open(1, fields_1)
  }

  meter.report("provision")
  with Flash = edit meter.chip {
    for tag in 0..records { bags.put(tag, [:text("AL MANSURI/MARYAM"), :number(23)]) }
  }

  meter.report("put")
  with Flash = edit meter.chip {
    bags.install(Release { version: 2, image: "new", fields: fields_2, steps })
  }

  meter.report("install")
  bags = with Flash = edit meter.chip { Store.open(rollback.boot().version, fields_2) }
  meter.report("open")
  with Flash = edit meter.chip {
    for turn in 0..writes {
      bags.put(turn % records, [:text("NAIR"), :text("ARJUN"), :number(23)])
    }
  }

  meter.report("trial put")
  with Flash = edit meter.chip {
    rollback.reject()
    _ = rollback.boot()
  }

  meter.report("fall back")
  bags = with Flash = edit meter.chip { Store.open(1, fields_1) }
  meter.report("open")
  with Flash = edit meter.chip {
    for tag in 0..records {
      name = if tag < writes { "NAIR/ARJUN" } else { "AL MANSURI/MARYAM" }
      if bags.get(tag) != [:text(name), :number(23)] { panic("record {tag} is wrong") }
    }
  }

  meter.report("get")
  measure_batches(edit meter, bags, records, writes)
}

// A second trial makes its writes five at a time, gives every record a new id at once, and scrubs.
fn measure_batches(edit meter: Meter, take bags: Store, records: u64, writes: u64) {
  with Flash = edit meter.chip {
    bags.install(Release { version: 2, image: "new", fields: fields_2, steps })
    bags = Store.open(rollback.boot().version, fields_2)
  }

  meter.report("second trial")
  bag: List<Value> = [:text("LEE"), :text("MIN"), :number(20)]
  with Flash = edit meter.chip {
    for turn in 0..writes by 5 {
      bags.apply(List.filled_by(5, at => Change.put((turn + u64(at)) % records, bag)))
    }
  }

  meter.report("batches of 5")
  var batch = List<Change>()
  for tag in 0..records { batch.append([:put(records + tag, bag), :remove(tag)]) }
  meter.since = Clock.monotonic()
  with Flash = edit meter.chip { bags.apply(batch) }
  meter.report("whole batch")
  for label in ["trial scrub", "idle scrub"] {
    with Flash = edit meter.chip { bags.scrub() }
    meter.report(label)
  }

  for name in ["MANSURI", "NAIR"] {
    if meter.chip.bytes.contains(name) { panic("{name} is still on the chip") }
  }

  with Flash = edit meter.chip {
    rollback.reject()
    bags = Store.open(rollback.boot().version, fields_1)
    if bags.size() != Int(records) { panic("there are {bags.size()} records") }
    for tag in records..2 * records {
      if bags.get(tag) != [:text("LEE/MIN"), :number(20)] { panic("record {tag} is wrong") }
    }
  }
}

// The chip's size has to fit in 32 bits.
const max_records = 8_000_000

fn main() -> u8 {
  if Env.args().map(arg => arg.to_u64()) is [some(records), some(writes)]
      and 1 <= records <= max_records {
    // A sector holds 64 of the larger records, and each of the four banks is half spare.
    sector_count = 4 + 8 * Int(records).ceil_div(64)
    measure(SimulatedFlash.new(Geometry { sector_size: 4096, sector_count }), records, writes)
    return 0
  }

  Log.line("usage: bench RECORDS WRITES, with 1 to {max_records} records")
  2
}

// A bag-drop kiosk tries a new release, serves travelers with it, and then has to fall back.
import rollback { Release }
import rollback/failures { BadChange, Refused }
import rollback/flash { Flash, FlashFault, Geometry }
import rollback/layout { Field, Value, number, text }
import rollback/migration { Step }
import rollback/simulated { SimulatedFlash }
import rollback/store { Change, Store }

const fields_1: List<Field> = [text("name", 24), number("kg", 0, 32)]
const fields_2: List<Field> = [text("family", 24), text("given", 24), number("weight", 0, 500)]

const steps_to_2: List<Step> = [
  :split("name", '/', text("family", 24), text("given", 24)),
  :rename("kg", "weight"),
  :widen(number("weight", 0, 500)),
]

// On a real kiosk, the boot loader would jump to the image, and that would open the store.
fn start_kiosk() -> Store {
  start = rollback.boot()
  status = match start.status {
    :confirmed => "confirmed"
    :on_trial => "on trial"
    :fell_back_from(version) => "after release {version} failed"
    :trial_changes_lost => "without a failed trial's changes"
  }

  Console.print("Release {start.version} starts, {status}.")
  var bags = Store.open(start.version, if start.version == 1 { fields_1 } else { fields_2 })
  for tag in bags.ids() {
    if bags.get(tag) is some(bag) { Console.print("  has     {describe(tag, bag)}") }
  }

  bags
}

fn describe(tag: u64, bag: [Value]) -> Text { "{tag}: {bag.map(value => "{value}").join(" | ")}" }

fn check_in(edit bags: Store, tag: u64, bag: [Value]) {
  bags.put(tag, bag) catch Refused(reason) {
    Console.print("  refuses {describe(tag, bag)}, since {reason}")
    return
  }

  Console.print("  saves   {describe(tag, bag)}")
}

fn apply(edit bags: Store, what: Str, batch: [Change]) {
  bags.apply(batch) catch BadChange(bad) {
    Console.print("  refuses all of {what}, since {bad}")
    return
  }

  Console.print("  saves   all of {what}")
}

fn run_release_1() {
  var bags = start_kiosk()
  check_in(edit bags, 101, [:text("AL MANSURI/MARYAM"), :number(23)])
  check_in(edit bags, 102, [:text("NAIR/ARJUN"), :number(18)])
  bags.install(Release { version: 2, image: "new code", fields: fields_2, steps: steps_to_2 })
  Console.print("  installs release 2")
}

fn run_release_2() {
  var bags = start_kiosk()
  check_in(edit bags, 103, [:text("SANTOS"), :text("LIZA"), :number(30)])
  check_in(edit bags, 104, [:text("OKAFOR"), :text("EMEKA"), :number(45)])
  apply(edit bags, "a check-in of 105 and 106", [
    :put(105, [:text("LEE"), :text("MIN"), :number(20)]),
    :put(106, [:text("LEE"), :text("MIN"), :number(40)]),
  ])

  apply(edit bags, "a retagging of 103 as 107", [
    :remove(103),
    :put(107, [:text("SANTOS"), :text("LIZA"), :number(30)]),
  ])

  bags.remove(102)
  Console.print("  removes 102, and then proves faulty")
  rollback.reject()
}

fn main() {
  var chip = SimulatedFlash.new(Geometry { sector_size: 4096, sector_count: 256 })
  with Flash = edit chip {
    rollback.provision(Release { version: 1, image: "old code", fields: fields_1 }, 128 * 1024)
    run_release_1()
    run_release_2()
  }

  chip.cut_power(2)
  with Flash = edit chip {
    _ = rollback.boot() catch FlashFault.power_lost {
      Console.print("The power fails during the fallback.")
    }
  }

  chip.restore_power()
  with Flash = edit chip { _ = start_kiosk() }
}

// A batch for the trial of `example.chip_on_trial`, and the records before and after it.
import rollback/store { Change }
import ./kiosk { first_bag, second_bag }
import ./records { Records }

pub fn check_in() -> List<Change> {
  [
    :remove(101),
    :put(102, second_bag("SANTOS", "LIZA", 31)),
    :put(103, second_bag("LEE", "MIN", 20)),
    :put(104, second_bag("OKAFOR", "EMEKA", 25)),
  ]
}

// These are in release 1's layout.
pub fn without_check_in() -> Records {
  Map.of_pairs([(101, first_bag("NAIR/ARJUN", 18)), (102, first_bag("SANTOS/LIZA", 30))])
}

pub fn with_check_in() -> Records {
  Map.of_pairs([
    (102, first_bag("SANTOS/LIZA", 31)),
    (103, first_bag("LEE/MIN", 20)),
    (104, first_bag("OKAFOR/EMEKA", 25)),
  ])
}

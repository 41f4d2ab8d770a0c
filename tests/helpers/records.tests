// Whole sets of records, to save in a store and to compare with what it has.
import rollback/layout { Value }
import rollback/store { Change, Store }
import ./kiosk { first_bag }

pub type Records = Map<u64, List<Value>>

pub fn records_in(take store: Store) -> Records {
  var records = Records()
  for id in store.ids() { records[id] = store.get(id) else panic("{id} is listed") }
  records
}

pub fn records_named(first: u64, last: u64, name: Str, kg: Int) -> Records {
  var records = Records()
  for id in first..=last { records[id] = first_bag(name, kg) }
  records
}

pub fn put_all(first: u64, last: u64, bag: [Value]) -> List<Change> {
  List.filled_by(Int(last - first) + 1, at => Change.put(first + u64(at), bag))
}

pub fn remove_all(first: u64, last: u64) -> List<Change> {
  List.filled_by(Int(last - first) + 1, at => Change.remove(first + u64(at)))
}

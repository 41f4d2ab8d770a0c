// Changing records, one at a time or in a batch.
part of store

// Adds or replaces a record. Once this returns, no power cut undoes it.
pub fn Store.put(edit self, id: u64, values: [Value])
    fails BadRecord | Damaged | FlashFault | Refused uses Flash {
  // During a trial, the flash isn't touched unless the record has converted back.
  claim before Flash.program { not (old self).is_on_trial() or Conversion.back returned _ }
  claim before Flash.erase { not (old self).is_on_trial() or Conversion.back returned _ }
  claim if succeeds {
    not (old self).is_on_trial() or (old self).recipe() is not none
  }

  // The bytes that it wrote stand for these values. During a trial, they pair with an old record.
  claim @codec == old @codec and @recipe() == (old self).recipe()
  claim if succeeds {
    @codec.holds(@scratch, values)
      and @can_carry_back(@scratch)
      and last Flash.program(_, written) returned _
      and @log.is_last_in(written, id, @scratch)
  }

  // It doesn't refuse a record that the old layout can represent.
  claim if fails Refused.cannot_carry_back(_) {
    @codec.holds(@scratch, values) and not @can_carry_back(@scratch)
  }

  // A change is only acknowledged once it has been flushed.
  claim if succeeds { @has(id) and RecordLog.add(id: id) returned _ }
  claim if succeeds {
    after RecordLog.add returned _ { RecordLog.flush returned _ }
  }

  @check_current()
  @check_way_back()
  @encode(values) catch Misfit(misfit) { fail Refused.cannot_carry_back(misfit.field) }
  if @size() >= @capacity() and not @has(id) { fail Refused.full }

  if not @log.can_add() { @compact() }
  cell = @log.add(id, @scratch)
  @log.flush()
  @cells[id] = cell
}

// Leaves a record's bytes in `scratch`. It fails with `Misfit` if a trial couldn't carry them back.
fn Store.encode(edit self, values: [Value]) {
  @codec.encode(values, edit @scratch)
  if edit @standing is :on_trial(way_back) { way_back.check_record(@scratch) }
}

spec fn Store.can_carry_back(self, record: [u8]) -> Bool {
  recipe = @recipe() else return true
  any old_record: List<u8> { recipe.pairs(old_record, record) }
}

// Returns whether there was such a record.
pub fn Store.remove(edit self, id: u64) -> ignorable Bool fails Damaged | FlashFault | Refused
    uses Flash {
  claim if succeeds { result == (old self).has(id) and not @has(id) }
  claim if succeeds and result { RecordLog.add(id: id, record: none) returned _ }
  claim if succeeds and result {
    last Flash.program(_, written) returned _ and @log.is_last_in(written, id, none)
  }

  claim if succeeds {
    after RecordLog.add returned _ { RecordLog.flush returned _ }
  }

  @check_current()
  @check_way_back()
  if not @has(id) { return false }

  if not @log.can_add() { @compact() }
  @log.add(id, none)
  @log.flush()
  @cells.swap_remove(id)
  if edit @standing is :on_trial(way_back) { way_back.note_removal(id) }
  true
}

// Makes all of the changes, in order, or none of them. Once this returns, no power cut undoes them.
//
// Every record is checked as `put` checks it, but only the result has to fit the store's capacity.
pub fn Store.apply(edit self, batch: [Change]) fails BadChange | Damaged | FlashFault | Refused
    uses Flash {
  // The flash isn't touched until the batch has passed every check.
  claim before Flash.program { Store.check_room returned _ }
  claim before Flash.erase { Store.check_room returned _ }
  claim if fails BadChange(_) or batch.is_empty() {
    Flash.program never called and Flash.erase never called
  }

  // It saves what the batch comes to. During a trial, that has been checked against the old layout.
  claim before Store.net_changes {
    not (old self).is_on_trial() or (old self).recipe() is not none
  }

  claim before Store.save(_, saved) { (old self).is_net_of(saved, batch) }
  claim if succeeds {
    Store.save returned _ or (old self).is_net_of(Changes(), batch)
  }

  claim never uses Flash.program except [Store.save]

  @check_current()
  @check_way_back()
  changes = @net_changes(batch)
  @check_room(changes)
  if not changes.is_empty() { @save(changes) }
}

spec fn last_change(batch: [Change], id: u64) -> Change? {
  last = try batch.last()
  match last {
    :put(changed, _) | :remove(changed) if changed == id => last
    else => last_change(batch[..batch.size - 1], id)
  }
}

// The changes have the batch's last word on each id, and no record that can't be carried back.
spec fn Store.is_net_of(self, changes: Changes, batch: [Change]) -> Bool {
  every id: u64 {
    match last_change(batch, id) {
      none => not changes.has(id)
      some(:remove(_)) => changes.get(id) is some(none) or not (changes.has(id) or @has(id))
      some(:put(_, values)) => changes.get(id) is some(some(record))
        and @codec.holds(record, values)
        and @can_carry_back(record)
    }
  }
}

// Checks each record of a batch, and finds what has to be saved.
fn Store.net_changes(edit self, batch: [Change]) -> Changes {
  claim if succeeds { (old self).is_net_of(result, batch) }
  claim if succeeds and batch.is_empty() { result.is_empty() }
  claim @recipe() == (old self).recipe() and @is_on_trial() == (old self).is_on_trial()

  var changes = Changes()
  for position, change in batch {
    invariant @codec == old @codec and @recipe() == (old self).recipe()
    invariant (old self).is_net_of(changes, batch[..position])

    match change {
      :put(id, values) => {
        @encode(values) catch problem {
          reason: Reason = match problem {
            BadRecord.wrong_field_count => :wrong_field_count
            BadRecord.wrong_value(field) => :wrong_value(field)
            Misfit(misfit) => :cannot_carry_back(misfit.field)
            Damaged(damage) => fail damage
          }

          fail BadChange { position, reason }
        }

        changes[id] = @scratch
      }
      // Even a record that the batch itself added may be in the old log, if the trial skipped it.
      :remove(id) => if @has(id) or changes.has(id) { changes[id] = none }
    }
  }

  changes
}

fn Store.check_room(self, changes: Changes) {
  added = changes.count((id, record) => record is not none and not @has(id))
  removed = changes.count((id, record) => record is none and @has(id))
  if added > 0 and @size() + added - removed > @capacity() { fail Refused.full }
}

fn Store.save(edit self, changes: Changes) {
  proved require @standing is not :no_way_back

  claim before Flash.erase(sector) { (old self).may_change(sector) }
  claim before Flash.program(address, bytes) {
    (old self).may_change((old @partition).geometry.sector_of(address, bytes.size))
  }

  if @log.can_save(changes) { @append(changes) } else { @compact(changes) }
  if edit @standing is :on_trial(way_back) {
    for id, record in changes {
      if record is none { way_back.note_removal(id) }
    }
  }
}

fn Store.append(edit self, changes: Changes) {
  spec bank = old @log.bank
  claim before Flash.erase(sector) { bank.has(sector) }
  claim before Flash.program(address, bytes) {
    bank.has(bank.geometry.sector_of(address, bytes.size))
  }

  var cell = @log.save_batch(changes)
  for id, record in changes {
    if record is none { @cells.swap_remove(id) } else { @cells[id] = cell }
    cell += 1
  }
}

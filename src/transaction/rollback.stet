// Marks savepoints, and takes writes back to them.
part of transaction

pub fn Transaction.mark_savepoint(edit self, name: Name) { @savepoints.mark(name, @writes.size) }

// Takes back the writes since a savepoint. Reads stay, since the session has seen those values.
pub fn Transaction.roll_back_to(edit self, name: Name) {
  spec was = old self
  claim if was.writes_at(name) is some(marked) {
    succeeds and @writes == marked and @savepoints.drops_marks_after(was.savepoints, name)
  } else {
    fails Refusal.no_savepoint and identical(self, was)
  }

  claim identical(@values_read, was.values_read)
  claim every person: Name { @has_written_to(person) == was.has_written_to(person) }

  write_count = @savepoints.return_to(name) else fail Refusal.no_savepoint
  for position in reverse write_count..@writes.size {
    invariant every each: Field {
      @latest_writes.get(each) == @writes[..position].find_last_where(write => write.field == each)
    }

    invariant every person: Name {
      @owners_taken_back.has(person)
        == (was.owners_taken_back.has(person)
          or any done in position..@writes.size { @writes[done].field.owner == person })
    }

    field = @writes[position].field
    @owners_taken_back.add(field.owner)
    match @previous_writes[position] {
      some(previous) => @latest_writes[field] = previous
      none => @latest_writes.swap_remove(field)
    }
  }

  @writes.truncate(write_count)
  @previous_writes.truncate(write_count)
}

// The writes that the transaction had at a savepoint, if that name is marked.
pub spec fn Transaction.writes_at(self, name: Name) -> [Write]? {
  @writes[..(try @savepoints.marks.get(name)).write_count]
}

// Whether it has ever written to one of the person's fields, even if it took that back.
pub spec fn Transaction.has_written_to(self, person: Name) -> Bool {
  (any write in @writes { write.field.owner == person }) or @owners_taken_back.has(person)
}

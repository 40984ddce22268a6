// Where a call's crew goes back to. board.json has that in three pieces: the `station` of the
// call's line, and its `renamed_to` and `is_detached`. Only the code here reads or sets the last
// two.
//
// A call belongs to the terminal that has its latest name. Removing a terminal frees that name, so
// its calls have none without being marked. They're *detached* only once a rename has reused the
// name, which would otherwise take them over.
part of histories

pub data Destination {
  // This is none if the call's terminal was removed, and none has been added in its place.
  station: Id<Station>?,
  // The latest name of the call's terminal.
  name: Name,
  // Whether that differs from the name on the call's line.
  is_renamed: Bool,
}

pub fn History.destination(self, at: Size, stations: NamedIdMap<Text, Station>) -> Destination {
  require at < @recent.size

  call = @recent[at]
  name = @latest_name(at)
  station = if call.is_detached { none } else { stations.find(unicode.name_key(name)) }
  Destination { station, name, is_renamed: call.renamed_to is not none }
}

fn History.latest_name(self, at: Size) -> Name {
  require at < @recent.size

  @recent[at].renamed_to else @line_at(at).station
}

// The lines keep the name that payroll was given, since a cancelling line has to repeat it.
pub fn History.follow_rename(edit self, old_name: Name, new_name: Name) {
  claim @has_same_calls(old self)
  claim every at in 0..@recent.size {
    follows_rename((old @recent)[at], @recent[at], old_name, new_name)
  }

  (old_key, new_key) = (unicode.name_key(old_name), unicode.name_key(new_name))
  for at in 0..@recent.size {
    invariant every done in 0..at {
      follows_rename((old @recent)[done], @recent[done], old_name, new_name)
    }

    invariant every left in at..@recent.size { @recent[left] == (old @recent)[left] }

    if @recent[at].source is :made(line) and not @recent[at].is_detached {
      key = unicode.name_key(@latest_name(at))
      if key == old_key {
        @recent[at].renamed_to = if new_name == line.station { none } else { new_name }
      } else if key == new_key {
        // The name was free, so this call's terminal has been removed.
        @recent[at].is_detached = true
      }
    }
  }
}

// A terminal that's added takes over the calls of any removed one whose last name it has.
pub fn History.follow_addition(edit self, name: Name) {
  claim @has_same_calls(old self)
  claim every at in 0..@recent.size { follows_addition((old @recent)[at], @recent[at], name) }

  key = unicode.name_key(name)
  for at in 0..@recent.size {
    invariant every left in at..@recent.size { @recent[left] == (old @recent)[left] }

    if @recent[at].source is :made(_) and unicode.name_key(@latest_name(at)) == key {
      @recent[at].is_detached = false
    }
  }
}

// Whether this is `before`, apart from the terminals that its calls now belong to.
pub spec fn History.has_same_calls(self, before: History) -> Bool {
  identical(@older, before.older)
    and @recent.size == before.recent.size
    and every at in 0..@recent.size {
      @recent[at].source == before.recent[at].source
        and @recent[at].is_taken_back == before.recent[at].is_taken_back
    }
}

spec fn follows_rename(before: PastCall, after: PastCall, old_name: Name, new_name: Name) -> Bool {
  if before.source is :made(line) {
    key = unicode.name_key(before.renamed_to else line.station)
    if not before.is_detached and key == unicode.name_key(old_name) {
      (after.renamed_to else line.station) == new_name and not after.is_detached
    } else {
      after.renamed_to == before.renamed_to
        and after.is_detached == (before.is_detached or key == unicode.name_key(new_name))
    }
  }
}

spec fn follows_addition(before: PastCall, after: PastCall, name: Name) -> Bool {
  if before.source is :made(line) {
    key = unicode.name_key(before.renamed_to else line.station)
    after.renamed_to == before.renamed_to
      and after.is_detached == (before.is_detached and key != unicode.name_key(name))
  }
}

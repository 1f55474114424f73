// Laws about saving and resuming a cable counter.
import bytes { Bytes }
import json { Json }
import ../cable_counter { CableCounter, Check, Snapshot, Splices }
import ../checksum { head_change_shows, splice_change_shows }

// A counter that's saved and resumed is the same counter.
pub fn resume_undoes_save(cable: CableCounter) -> Bool {
  claim succeeds and result

  resumed = CableCounter.resume(cable.save())
  resumed == cable
}

// The same goes for a save from before there were checks.
pub fn a_save_with_no_check_resumes(cable: CableCounter) -> Bool {
  claim succeeds and result

  resumed = CableCounter.resume(Snapshot { ..cable.save(), check: none })
  resumed == cable
}

// Each of the numbers that a counter saves. A splice is named by its index.
pub type SavedNumber =
  | first_numerator
  | denominator
  | position
  | splice_position(Int)
  | splice_numerator(Int)

// If any one number in a save has changed, to whatever value, the save doesn't resume.
pub fn a_changed_number_is_refused(cable: CableCounter, number: SavedNumber, value: Int) -> Bool {
  claim result

  var snapshot = cable.save(), splices = copy cable.splices()
  match number {
    :first_numerator => snapshot.first_numerator = value
    :denominator => snapshot.denominator = value
    :position => snapshot.position = value
    :splice_position(i) => if 0 <= i < splices.size { splices[i].position = value }
    :splice_numerator(i) => if 0 <= i < splices.size { splices[i].numerator = value }
  }

  snapshot.splices = Splices.of(splices) else return false
  if snapshot == cable.save() { return true }
  proof {
    (saved, changed) = (cable.save().numbers(), snapshot.numbers())
    if number is :splice_position(i) | :splice_numerator(i) {
      splice_change_shows(saved, changed, i, cable.splices()[i], splices[i])
    } else {
      head_change_shows(saved, changed)
    }
  }

  _ = CableCounter.resume(snapshot) catch _ { return true }
  false
}

// If only the check has changed, to whatever value, the save is refused as damaged.
pub fn a_changed_check_is_refused(cable: CableCounter, check: Check) -> Bool {
  claim result

  snapshot = Snapshot { ..cable.save(), check }
  if snapshot == cable.save() { return true }

  // The numbers are still the counter's, so there's no other reason to refuse them.
  prove snapshot.ratios() == cable.ratios()
  prove cable.total_at(cable.position) == cable.total
  _ = CableCounter.resume(snapshot) catch e { return e is :damaged }
  false
}

// Numbers that are refused with no check are refused for the same reason with any check.
pub fn a_check_changes_no_other_reason(snapshot: Snapshot) -> Bool {
  claim result

  _ = CableCounter.resume(Snapshot { ..snapshot, check: none }) catch reason {
    _ = CableCounter.resume(snapshot) catch e { return e == reason }
    return false
  }

  true
}

// A caller's record, with a counter's save in it.
pub data Logbook is Json, Bytes { ship: Text, cable: Snapshot }

// A snapshot comes back the same, by itself or inside a caller's record.
pub fn json_reads_back(logbook: Logbook) -> Bool {
  claim succeeds and result

  json.decode<Snapshot>(json.encode(logbook.cable)) == logbook.cable
    and json.decode<Logbook>(json.encode(logbook)) == logbook
}

pub fn bytes_read_back(logbook: Logbook) -> Bool {
  claim result

  bytes.try_decode<Snapshot>(bytes.encode(logbook.cable)) == logbook.cable
    and bytes.try_decode<Logbook>(bytes.encode(logbook)) == logbook
}

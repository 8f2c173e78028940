// Which visible signs go with which type of system.
import ./questions { Question }
import ./systems { Arrangement, Backup, System }

// Whether a caller with a given type will see a sign. Where that `varies`, neither answer counts
// against the type.
pub type Presence = present | varies | absent

pub fn presence(question: Question, system: System) -> Presence {
  presence_by_wiring(question, system.arrangement, system.backup)
}

table presence_by_wiring(question: Question, arrangement: Arrangement, backup: Backup) -> Presence {
  :first_check or :garage_check | _               | _ => :varies
  :solar_label or :solar_pipe   | :shared or :own | _ => :present
  :roof_panels                  | :shared or :own | _ => :varies
  :battery_box                  | :own or :alone  | _ => :present
  :battery_box or :hybrid_badge | :shared         | _ => :varies
  :shared_box                   | :shared         | _ => :present
  :two_inverters                | :own            | _ => :present
  :second_meter                 | :own            | _ => :varies
  :gateway or :outage_warning   | _               | :whole_house => :present
  :outage_warning               | _               | :essentials => :varies
  :essentials_panel             | _               | :essentials => :present
  :backup_light                 | _               | :essentials or :whole_house => :present
  else => :absent
}

// Whether either answer to the question would rule out one of the two types.
pub fn separates(question: Question, a: System, b: System) -> Bool {
  (presence(question, a), presence(question, b)) is (:present, :absent) | (:absent, :present)
}

// No two types look alike, even to a caller who could make out nothing at the meter.
claim every a: System {
  every b: System {
    a == b or any question: Question { question.place == :garage and separates(question, a, b) }
  }
}

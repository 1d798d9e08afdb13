// Tells whether a remedy has silenced a service. One that's killed closes the old file too, but
// never writes to the log again.
import json { Json }
import ./standing { Standing }

// Each rotation has one of these.
pub table Silence | is_alarming: Bool {
  // It has had no remedy, or there's been a sign of life since.
  absent          | false
  // The log hasn't been written to since a remedy,
  possible        | false
  // and the old file was closed, lost or restored with no sign of the service,
  suspected       | true
  // and it stayed that way until the remedy's time was up.
  confirmed       | true
}

pub Silence is Json

pub fn Silence.after_remedy(self) -> Silence {
  if self is :absent { :possible } else { self }
}

pub table after_judging(silence: Silence, standing: Standing, has_ended: Bool) -> Silence {
  :absent or :confirmed | _         | _     => silence
  _                     | :stopped  | true  => :confirmed
  _                     | :stopped  | false => :suspected
  _                     | :switched | _     => :absent
  _                     | _         | _     => silence
}

// A rotation that's lost or restored isn't judged again, so this is its last chance of an alarm.
pub fn Silence.after_cut_short(self, is_service_seen: Bool) -> Silence {
  if self is :possible and not is_service_seen { :suspected } else { self }
}

// What a new file starts with may be a header, or the last words of a service that failed to start.
// So that doesn't count until the remedy's time is up.
pub fn Silence.after_write(self, is_start_of_file: Bool) -> Silence {
  if is_start_of_file and self is not :confirmed { self } else { :absent }
}

// A stop raises the alarm exactly if it follows a remedy. Judging only ends it for a switch that
// comes before the rotation has ended.
claim every silence: Silence, standing: Standing, has_ended: Bool {
  after_judging(silence, standing, has_ended).is_alarming == match standing {
    :stopped => silence is not :absent
    :switched => silence is :confirmed
    else => silence.is_alarming
  }
}

// Tells a service's own use of its log from other programs'. A service that has been seen on an old
// file keeps its log open and can be inspected. So if it's then on no file of that log, it's gone.
import json { Json }
import ./standing { Openness, Standing }

// Where one census shows the pid file's process and its descendants, for one retired file.
pub type Whereabouts = on_file | on_newer_file | on_neither | unknown

// Each rotation has one of these.
pub table Sighting | is_missing: Bool {
  // The service has never been seen on the old file, so its absence says nothing.
  unseen           | false
  present          | false
  // It was on neither file at the latest census,
  missed           | true
  // or at the latest two.
  gone             | true
}

pub Sighting is Json

pub table after_census(sighting: Sighting, whereabouts: Whereabouts) -> Sighting {
  _        | :on_file                   => :present
  :unseen  | _                          => :unseen
  _        | :on_newer_file or :unknown => :present
  :present | :on_neither                => :missed
  _        | :on_neither                => :gone
}

// Corrects the standing of a file that has had a remedy, for a service that's missing since.
pub table correct(standing: Standing, sighting: Sighting) -> Standing {
  :switched           | :missed => :quiet
  :switched or :quiet | :gone   => :stopped
  _                   | _       => standing
}

// Whoever else has its files open, a service that's gone never passes for a healthy one.
claim every old_file: Openness, is_growing: Bool, is_new_in_use: Bool {
  correct(standing.compare(old_file, is_growing, is_new_in_use), :gone) is :stopped | :left_behind
    | :partly_switched
}

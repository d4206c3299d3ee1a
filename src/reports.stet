// What a station tells the server.
import ./roster { StationId }

// Names one report. A station counts its starts in `boot`, and its reports since the last start in
// `sequence`.
pub data Stamp { station: StationId, boot: u32, sequence: u32 }

pub fn Stamp.is_after(self, other: Stamp) -> Bool {
  (@boot, @sequence) > (other.boot, other.sequence)
}

pub data Report { stamp: Stamp }

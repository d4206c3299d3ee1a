// What a station tells the server.
import ./block_maps { BlockMap }
import ./energy { Blocks, Power }
import ./plans { Window }
import ./roster { KeyId, StationId }
import ./updates { UpdateId }

// Names one report. A station counts its starts in `boot`, and its reports since the last start in
// `sequence`.
pub data Stamp { station: StationId, boot: u32, sequence: u32 }

pub fn Stamp.is_after(self, other: Stamp) -> Bool {
  (@boot, @sequence) > (other.boot, other.sequence)
}

pub data Report {
  stamp: Stamp,
  key: KeyId,        // the key that signed it
  followed: u32,     // the sequence of the latest plan that it followed in this boot, or 0
  update: UpdateId,  // the update that `saved` and `unsaved` are about
  saved: Blocks,     // the position that's in permanent memory
  unsaved: u16,      // how many blocks after that are in working memory
  buffer: Window,    // how many blocks its working memory can hold
  power: Power,

  // The other blocks in working memory, counted from the first that's missing.
  past_gap: BlockMap = BlockMap {},
}

// Why a station's own report gets no plan.
pub table Refusal | code: u8 {
  out_of_range    | 1
  past_end        | 2
}

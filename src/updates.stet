// The update that's being sent.
import sha256
import ./energy { Blocks, max_blocks }

const block_size = 256
pub const max_size = max_blocks * block_size

// The first eight bytes of the update's SHA-256. A changed file is therefore another update, and a
// station never joins the start of one to the end of another.
pub type UpdateId = u64

// All that a plan needs to know about an update.
pub data Manifest { id: UpdateId, blocks: Blocks }

pub type Update { pub readonly id: UpdateId, pub readonly bytes: List<u8> }
  where 1 <= bytes.size <= max_size

pub fn of(take bytes: List<u8>) -> Update? {
  if bytes.is_empty() or bytes.size > max_size { return none }
  id = sha256.sha256(bytes).be64(0) else panic("a hash has 32 bytes")
  Update { id, bytes }
}

pub fn Update.manifest(self) -> Manifest {
  // The blocks cover every byte, and none is empty.
  claim result.id == @id and (result.blocks - 1) * 256 < @bytes.size <= result.blocks * 256

  Manifest { id: @id, blocks: @bytes.size.ceil_div(block_size) }
}

// Only the last block may be short.
pub fn Update.block(self, index: Blocks) -> [u8] {
  @bytes[index * block_size..].first_items(block_size)
}

expect of([]) is none
expect of(copy "abc".bytes)?.manifest() == Manifest { id: 0xba7816bf8f01cfea, blocks: 1 }
expect of(List.filled(512, u8(0)))?.manifest().blocks == 2

// A piece that another was opened over, as it's stored and listed.
import json { Json }
import ./piece { Piece }
import ./piece_code

// The count is stored so that a long list can be shown without reading each piece's tiles. The
// latest to be replaced has the highest `rank`, even if the clock has been set back.
pub type Kept {
  pub readonly code: Text,
  pub readonly tile_count: Int,
  pub readonly replaced_at: Moment,
  rank: Int,
}

pub Kept is Json { is_saved = true }

pub fn Kept.new(piece: Piece, now: Moment, listed: [Kept]) -> Kept {
  claim result.code == piece_code.write(piece) and result.replaced_at == now
  claim result.tile_count == piece.mosaic.tile_count()
  claim every other in listed { result.rank > other.rank }

  // The clock counts too, since the list may not have been read yet.
  var rank = now.ms()
  for other in listed { rank = max(rank, other.rank + 1) }
  Kept {
    code: piece_code.write(piece),
    tile_count: piece.mosaic.tile_count(),
    replaced_at: now,
    rank,
  }
}

pub fn latest_first(take pieces: List<Kept>) -> List<Kept> {
  claim is_permutation(result, old pieces)
  claim every i in 1..result.size { result[i - 1].rank >= result[i].rank }

  pieces.sorted_by(kept => -kept.rank)
}

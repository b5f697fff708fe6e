// One lap of a piece, as a WAV file.
import ./mosaic { column_count }
import ./piece { Piece }
import ./player { Cue, Player }

// The highest row is far below half of this, so a higher rate would only make the file larger.
const sample_rate = 22_050

// This leaves time for the last column's tones to fade without a click.
const tail_samples = sample_rate / 20

pub fn wav_of(piece: Piece, swell: F64) -> List<u8> {
  lap = column_count * sample_rate / piece.speed
  var samples = List.filled(lap + tail_samples, F32(0.0)), player = Player(F64(sample_rate))
  player.load(piece)
  player.follow(Cue { motion: :scanning, swell })
  player.fill(edit samples[..lap])
  player.follow(Cue { motion: :silent })
  player.fill(edit samples[lap..])

  var file = header(samples.size)
  for sample in samples {
    file.put_le16(u16.wrap((F64(sample) * 32_767.0).round().to_int_clamped(-32_767, 32_767)))
  }

  file
}

// For one channel of 16-bit samples.
fn header(sample_count: Int) -> List<u8> {
  var bytes = List<u8>()
  bytes.extend("RIFF")
  bytes.put_le32(u32(36 + 2 * sample_count))
  bytes.extend("WAVEfmt ")
  bytes.put_le32(16)  // The size of the format's description.
  bytes.put_le16(1)   // Plain samples.
  bytes.put_le16(1)   // Channels.
  bytes.put_le32(sample_rate)
  bytes.put_le32(2 * sample_rate)  // Bytes a second.
  bytes.put_le16(2)                // Bytes a sample.
  bytes.put_le16(16)               // Bits a sample.
  bytes.extend("data")
  bytes.put_le32(u32(2 * sample_count))
  bytes
}

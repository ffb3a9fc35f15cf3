// The sound file: an ordinary WAV, with two channels of 16-bit PCM.
//
// A file is `header(rate, count)` followed by `count` packed samples, so a long one can be written
// in pieces. The reader also takes other programs' files, which may have more chunks.

// No file can crash the reader.
must not panic

import ./geometry { Point }

const bytes_per_sample = 4
const header_size = 44

// The header has 32 bits for the size of the file, and for the bytes in a second.
pub const max_samples = (0xffff_ffff - (header_size - 8)) / bytes_per_sample
const max_rate = 0xffff_ffff / bytes_per_sample

pub type Rate = Int where 1 <= it <= max_rate

// The tags, read as little-endian numbers.
const riff_tag: u32 = 0x4646_4952    // "RIFF"
const wave_tag: u32 = 0x4556_4157    // "WAVE"
const format_tag: u32 = 0x2074_6d66  // "fmt "
const data_tag: u32 = 0x6174_6164    // "data"

const pcm: u16 = 1
const extensible: u16 = 0xfffe  // The real encoding is further on in the chunk.

pub fn header(rate: Rate, count: Size) -> List<u8> {
  proved require count <= max_samples

  claim result.size == header_size and has_header(result, rate, count)

  var bytes = List<u8>()
  bytes.put_le32(riff_tag)
  bytes.put_le32(u32(header_size - 8 + count * bytes_per_sample))
  bytes.put_le32(wave_tag)

  bytes.put_le32(format_tag)
  bytes.put_le32(16)  // the size of this chunk
  bytes.put_le16(pcm)
  bytes.put_le16(2)  // channels
  bytes.put_le32(u32(rate))
  bytes.put_le32(u32(rate * bytes_per_sample))
  bytes.put_le16(bytes_per_sample)
  bytes.put_le16(16)  // bits in a channel

  bytes.put_le32(data_tag)
  bytes.put_le32(u32(count * bytes_per_sample))
  bytes
}

pub fn pack(samples: [Point]) -> List<u8> {
  proved require samples.size <= max_samples

  claim holds(result, samples)

  var bytes = List.filled(samples.size * bytes_per_sample, u8(0))
  for i, sample in samples { bytes.store_le32(i * bytes_per_sample, to_word(sample)) }
  bytes
}

fn to_word(sample: Point) -> u32 {
  claim from_word(result) == sample by bits

  u32(u16.wrap(sample.x)) | (u32(u16.wrap(sample.y)) << 16)
}

fn from_word(word: u32) -> Point { Point { x: i16.wrap(word), y: i16.wrap(word >> 16) } }

// A sound that's been read. It borrows the file's bytes, and unpacks samples as they're asked for.
pub type Recording { pub readonly rate: Rate, packed: [u8] }

pub fn Recording.size(self) -> Size { @packed.size / bytes_per_sample }

pub fn Recording.sample(self, index: Size) -> Point {
  require index < @size()

  from_word(@packed.load_le32(index * bytes_per_sample))
}

pub table Unplayable | message: Str {
  not_wav            | "it isn't a WAV file"
  cut_short          | "the file is cut short"
  unfinished         | "the header says that there are no samples, but the file goes on"
  no_format          | "the file doesn't give its format before its samples"
  unsupported        | "the sound isn't 16-bit stereo PCM"
  bad_rate           | "the sample rate is impossible"
}

// This many bytes at the start of a file say whether it's a WAV.
pub const signature_size = 12

pub fn has_signature(file: [u8]) -> Bool { file.le32(0) == riff_tag and file.le32(8) == wave_tag }

pub fn read(file: [u8]) -> Recording fails Unplayable {
  claim if is_ours(file) {
    succeeds and result.rate == file.load_le32(24) and result.packed == file[header_size..]
  }

  if not has_signature(file) { fail :not_wav }

  var rate: Rate? = none, at = 12
  loop {
    invariant if is_ours(file) {
      at == 12 or (at == 36 and rate is some(it) and it == file.load_le32(24))
    }

    size = file.le32(at + 4) else fail :cut_short
    body = file.slice(at + 8, at + 8 + Int(size)) else fail :cut_short
    tag = file.load_le32(at)
    if tag == format_tag { rate = read_format(body) }
    if tag == data_tag {
      recording = Recording { rate: rate else fail :no_format, packed: body }
      if body.size % bytes_per_sample != 0 { fail :cut_short }
      if body.is_empty() and at + 8 < file.size { fail :unfinished }
      return recording
    }

    // A chunk of an odd size is followed by a spare byte.
    at += 8 + body.size + body.size % 2
  }
}

fn read_format(chunk: [u8]) -> Rate fails Unplayable {
  if chunk.size < 16 { fail :no_format }
  encoding = if chunk.load_le16(0) == extensible { chunk.le16(24) } else { chunk.le16(0) }
  (channels, block_size, bits) = (chunk.load_le16(2), chunk.load_le16(12), chunk.load_le16(14))
  if encoding != pcm or channels != 2 or block_size != bytes_per_sample or bits != 16 {
    fail :unsupported
  }

  Rate.of(chunk.load_le32(4)) else fail :bad_rate
}

// Whether the file begins as `header` makes it, in the fields that the reader looks at.
spec fn has_header(file: [u8], rate: Int, count: Int) -> Bool {
  file.size >= header_size
    and file.load_le32(0) == riff_tag
    and file.load_le32(8) == wave_tag
    and file.load_le32(12) == format_tag
    and file.load_le32(16) == 16
    and file.load_le16(20) == pcm
    and file.load_le16(22) == 2
    and file.load_le32(24) == rate
    and file.load_le16(32) == bytes_per_sample
    and file.load_le16(34) == 16
    and file.load_le32(36) == data_tag
    and file.load_le32(40) == count * bytes_per_sample
}

// Whether the file is such a header, and then as many samples as it gives.
spec fn is_ours(file: [u8]) -> Bool {
  file.size >= header_size
    and (file.size - header_size) % bytes_per_sample == 0
    and 1 <= file.load_le32(24) <= max_rate
    and has_header(file, file.load_le32(24), (file.size - header_size) / bytes_per_sample)
}

spec fn holds(packed: [u8], samples: [Point]) -> Bool {
  packed.size == samples.size * bytes_per_sample and every i in 0..samples.size {
    packed.load_le32(i * bytes_per_sample) == to_word(samples[i])
  }
}

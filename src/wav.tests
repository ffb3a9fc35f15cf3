import ./helpers { point, wav_file }

fn samples_of(file: [u8]) -> List<Point> {
  recording = read(file)
  List.filled_by(recording.size(), i => recording.sample(i))
}

fn example() -> List<u8> { wav_file([point(1, -2), point(-32_768, 32_767)]) }

test "the format, worked by hand" {
  format: [u8] = [16, 0, 0, 0, 1, 0, 2, 0, 0x80, 0xbb, 0, 0, 0, 0xee, 2, 0, 4, 0, 16, 0]
  sound: [u8] = [8, 0, 0, 0, 1, 0, 0xfe, 0xff, 0, 0x80, 0xff, 0x7f]
  expect example() == concat(["RIFF,\0\0\0WAVEfmt ", format, "data", sound])
}

test "a file reads back as it was written" (rate: Rate, samples: List<Point>) {
  file = wav_file(samples, rate)
  expect read(file).rate == rate and samples_of(file) == samples
}

test "the longest sound fills the header's 32 bits" {
  expect header(48_000, max_samples).le32(4) == 0xffff_fffc
}

test "other chunks are passed over, and the extensible format is read" {
  file = example()
  expect samples_of(concat([file[..36], "LIST\u{3}\0\0\0abc\0", file[36..], "junk"]))
    == samples_of(file)

  var wide = concat([file[..36], List.filled(24, u8(0)), file[36..]])
  wide.store_le32(16, 40)
  wide.store_le16(20, 0xfffe)
  wide.store_le16(44, 1)
  expect samples_of(wide) == samples_of(file)

  wide.store_le16(44, 3)
  expect read(wide) fails :unsupported
}

test "a file that's cut short anywhere is refused" {
  file = example()
  for size in 0..12 { expect read(file[..size]) fails :not_wav }
  for size in 12..file.size { expect read(file[..size]) fails :cut_short }
}

fn with_field(at: Size, value: u16) -> List<u8> {
  var file = example()
  file.store_le16(at, value)
  file
}

test "a file whose header was never finished is refused" {
  expect read(header(48_000, 0) + pack([point(1, 2), point(3, 4)])) fails :unfinished
}

test "whatever sizes a header gives, a file with samples is never read as empty" (
  samples: List<Point>,
  file_size: u32,
  data_size: u8,
) {
  var file = wav_file(samples + [point(0, 0)])
  file.store_le32(4, file_size)
  file.store_le32(40, data_size)
  recording = read(file) catch _ { return }
  expect recording.size() > 0
}

test "a header that's wrong is refused, with the reason" {
  expect read(with_field(each(0, 8), 0)) fails :not_wav
  expect read(with_field(each(12, 16), 0)) fails :no_format
  expect read(with_field(each(20, 22, 32, 34), 3)) fails :unsupported
  expect read(with_field(24, 0)) fails :bad_rate
  expect read(with_field(26, 0x4000)) fails :bad_rate
  expect read(with_field(40, 7)) fails :cut_short
}

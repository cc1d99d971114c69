// The binary calendar: a signature, a big-endian CRC-32 of the rest, and then a SavedCalendar.
import bytes { Bytes }
import crc
import ./numbering { Numbered }
import ./schedule { Schedule }
import ./series { Bounds, Minutes, Series, Title }

const signature = "RASC"
const header_size = 8

data SavedCalendar { series: List<SavedSeries> }

data SavedSeries {
  title: Title,
  minutes: Minutes,
  schedule: Schedule,
  bounds: Bounds,
  exceptions: Numbered,
}

SavedCalendar is Bytes { is_saved = true }

pub table Unreadable | message: Str {
  not_a_calendar     | "it isn't a calendar"
  damaged            | "it's damaged: its checksum doesn't match"
  invalid            | "it holds something that this version doesn't know or allow"
  stray_exception    | "it has an exception whose number doesn't agree with the pattern"
}

pub fn encode(calendar: [Series]) -> List<u8> {
  seal(bytes.encode(SavedCalendar { series: calendar.map(to_saved) }))
}

pub fn decode(file: [u8]) -> List<Series> {
  saved = bytes.try_decode<SavedCalendar>(unseal(file)) else fail Unreadable.invalid
  saved.series.map(from_saved)
}

fn seal(body: [u8]) -> List<u8> {
  var file = copy signature.bytes
  file.put_be32(crc.crc32(0, body))
  file.extend(body)
  file
}

fn unseal(file: [u8]) -> [u8] {
  if not file.starts_with(signature) { fail Unreadable.not_a_calendar }
  checksum = file.be32(signature.size) else fail Unreadable.damaged
  body = file[header_size..]
  if crc.crc32(0, body) != checksum { fail Unreadable.damaged }
  body
}

fn to_saved(series: Series) -> SavedSeries {
  SavedSeries {
    title: series.title,
    minutes: series.minutes,
    schedule: series.schedule,
    bounds: series.bounds,
    exceptions: numbering.number_exceptions(series.schedule.slots(), series.exceptions),
  }
}

fn from_saved(saved: SavedSeries) -> Series {
  exceptions = numbering.place_exceptions(saved.schedule.slots(), saved.exceptions)
    else fail Unreadable.stray_exception
  Series.restore(saved.title, saved.minutes, saved.schedule, saved.bounds, exceptions)
    else fail Unreadable.invalid
}

// A series that's numbered for saving reads back with each exception on its own meeting.
pub proof fn series_reads_back(series: Series) {
  claim from_saved(to_saved(series)) == series

  numbering.numbers_read_back(series.schedule.slots(), series.exceptions)
}

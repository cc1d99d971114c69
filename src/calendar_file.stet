// The binary calendar: a signature, a big-endian CRC-32 of the rest, and then a SavedCalendar.
import bytes { Bytes }
import crc
import ./bounds { Bounds }
import ./numbering { Numbered }
import ./schedule { Schedule }
import ./series { Minutes, Series }
import ./titles { Title }

part proofs/calendar_file

const signature = "RASC"
const header_size = 8

data SavedCalendar { series: List<SavedSeries> }

data SavedSeries {
  title: Title,
  minutes: Minutes,
  schedule: Schedule,
  bounds: Bounds,
  exceptions: Numbered,
}

SavedCalendar is Bytes { is_saved = true }

pub table Unreadable | message: Str {
  not_a_calendar     | "it isn't a calendar"
  damaged            | "it's damaged: its checksum doesn't match"
  invalid            | "it holds something that this version doesn't know or allow"
  stray_exception    | "it has an exception whose number doesn't agree with the pattern"
}

pub fn encode(calendar: [Series]) -> List<u8> {
  claim holds(result, calendar)

  seal(bytes.encode(SavedCalendar { series: calendar.map(to_saved) }))
}

pub fn decode(file: [u8]) -> List<Series> {
  claim if succeeds { is_sealed(file) }
  claim every calendar: List<Series> {
    if holds(file, calendar) { succeeds and result == calendar }
  }

  saved = bytes.try_decode<SavedCalendar>(unseal(file)) else fail Unreadable.invalid
  proof what_is_read_stands_for(file, saved)
  saved.series.map(from_saved)
}

fn seal(body: [u8]) -> List<u8> {
  claim is_sealed(result) and result[header_size..] == body

  var file = copy signature.bytes
  file.put_be32(crc.crc32(0, body))
  file.extend(body)
  file
}

fn unseal(file: [u8]) -> [u8] {
  claim succeeds == is_sealed(file)
  claim if succeeds { result == file[header_size..] }

  if not file.starts_with(signature) { fail Unreadable.not_a_calendar }
  checksum = file.be32(signature.size) else fail Unreadable.damaged
  body = file[header_size..]
  if crc.crc32(0, body) != checksum { fail Unreadable.damaged }
  body
}

// Whether a file has the signature, and the right checksum.
pub spec fn is_sealed(file: [u8]) -> Bool {
  file.size >= header_size
    and signature.bytes.is_prefix_of(file)
    and big_endian(file[signature.size..header_size]) == crc.crc32_of(0, file[header_size..])
}

fn to_saved(series: Series) -> SavedSeries {
  claim stands_for(result, series)

  SavedSeries {
    title: series.title,
    minutes: series.minutes,
    schedule: series.schedule,
    bounds: series.bounds,
    exceptions: numbering.number_exceptions(series.schedule.slots(), series.exceptions),
  }
}

fn from_saved(saved: SavedSeries) -> Series {
  claim every series: Series {
    if stands_for(saved, series) { succeeds and result == series }
  }

  exceptions = numbering.place_exceptions(saved.schedule.slots(), saved.exceptions)
    else fail Unreadable.stray_exception
  Series.restore(saved.title, saved.minutes, saved.schedule, saved.bounds, exceptions)
    else fail Unreadable.invalid
}

// A series that's numbered for saving reads back with each exception on its own meeting.
pub proof fn series_reads_back(series: Series) { claim from_saved(to_saved(series)) == series }

// Every calendar reads back from its bytes.
pub proof fn calendar_reads_back(calendar: [Series]) { claim decode(encode(calendar)) == calendar }

// Whether a file is what `encode` writes for a calendar.
pub spec fn holds(file: [u8], calendar: [Series]) -> Bool {
  opaque
  is_sealed(file) and any saved: SavedCalendar {
    bytes.spells(file[header_size..], saved) and stands_for_all(saved.series, calendar)
  }
}

spec fn stands_for_all(saved: [SavedSeries], calendar: [Series]) -> Bool {
  saved.size == calendar.size and every i in 0..saved.size { stands_for(saved[i], calendar[i]) }
}

// Whether a saved series has the same parts, and each exception under its occurrence's number.
spec fn stands_for(saved: SavedSeries, series: Series) -> Bool {
  opaque
  slots = series.schedule.slots_in_order()
  saved.title == series.title
    and saved.minutes == series.minutes
    and saved.schedule == series.schedule
    and saved.bounds == series.bounds
    and numbering.is_sound(saved.exceptions, slots)
    and numbering.records(saved.exceptions, slots, series.exceptions)
}

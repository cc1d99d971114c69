// The reader gets a copy of the records that were written, whose Maps aren't the very same. These
// lemmas show that a copy stands for the same calendar.
part of calendar_file

proof fn what_is_read_stands_for(file: [u8], found: SavedCalendar) {
  require is_sealed(file)
  require every written: SavedCalendar {
    if bytes.spells(file[header_size..], written) { bytes.is_copy(found, written) }
  }

  claim every calendar: List<Series> {
    if holds(file, calendar) { stands_for_all(found.series, calendar) }
  } by {
    prove every written: SavedCalendar {
      if bytes.is_copy(found, written) and stands_for_all(written.series, calendar) {
        stands_for_all(found.series, calendar)
      }
    } by {
      prove every i in 0..calendar.size { stands_for(found.series[i], calendar[i]) } by {
        copy_stands_for(found.series[i], written.series[i], calendar[i])
      }
    }
  }
}

proof fn copy_stands_for(found: SavedSeries, written: SavedSeries, series: Series) {
  require bytes.is_copy(found, written), stands_for(written, series)
  claim stands_for(found, series)
}

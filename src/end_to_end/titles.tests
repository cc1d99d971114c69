// Which titles are refused, and the reason that's given.
import server/scenarios
import /src/main { expect_error, in_apia, output_of, with_calls }

test "a pasted title is refused by naming the character that's in the way" with scenarios {
  with_calls(() => {
    expect_error(2, "add 'Call\t' --from 2027-01-05 {in_apia}", "U+0009")
    expect_error(2, "change 1 1 --title 'Call\u{200e}'", "U+200E")
  })
}

test "a title may have the character that replaces damaged text" with scenarios {
  with_calls(() => {
    expect output_of("reschedule 1 --title '\u{fffd}'").contains("series 1: \u{fffd}")
  })
}

// What a title is drawn from. `fault` is how a piece that isn't acceptable has to be named.
table Piece | text: Str   | is_blank: Bool | fault: Str? {
  word      | "Sāmoa"     | false          | none
  equals    | "="         | false          | none
  emoji     | "\u{1f4de}" | false          | none
  space     | " "         | true           | none
  joiner    | "\u{200d}"  | true           | none
  tab       | "\t"        | true           | "U+0009"
  newline   | "\n"        | true           | "U+000A"
  separator | "\u{2028}"  | true           | "U+2028"
  escape    | "\u{1b}"    | false          | "U+001B"
  delete    | "\u{7f}"    | false          | "U+007F"
  mark      | "\u{200e}"  | false          | "U+200E"
  override  | "\u{202e}"  | false          | "U+202E"
}

type Pieces = List<Piece> where it.size <= 4

test "a title is accepted, or is refused for a reason that's true of it" (pieces: Pieces)
    with scenarios {
  title = pieces.map(piece => copy piece.text).join("")
  (command, name) = each(
    ("add '{title}' --from 2027-01-05 {in_apia}", "TITLE"),
    ("add --from 2027-01-05 {in_apia} -- '{title}'", "TITLE"),
    ("change 1 1 --title '{title}' --at 10:00", "--title"),
    ("change --title='{title}' 1 1", "--title"),
    ("reschedule 1 --at 10:00 --title '{title}'", "--title"),
    ("reschedule 1 --title='{title}'", "--title"),
  )
  with_calls(() => {
    if pieces.all(piece => piece.is_blank) {
      expect_error(2, command, "{name}: has to be one line that isn't blank")
    } else if pieces.filter_map(piece => piece.fault).first() is some(fault) {
      expect_error(2, command, "{name}: can't contain {fault}")
    } else {
      expect output_of(command).contains(title)
    }
  })
}

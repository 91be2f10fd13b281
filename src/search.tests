// These tests go from a mailbox's text and a typed query to the results, through a saved index.
import system { FakeDisk }
import tzdata
import ./display
import ./index { with_index }
import ./syntax

with Fs, Disk, FileInfo, FileControl = FakeDisk.new()

type Word = red | fox | tea
type Words = List<Word> where it.size <= 3
type Place = subject | to | body

table When  | separator: Str                      | value: Str {
  last_year | "From a@b Sun Dec 31 23:59:59 2023" | "..2023"
  this_year | "From a@b Mon Jan  1 00:00:00 2024" | "2024"
  unknown   | "From a@b"                          | "none"
}

data Letter { when: When, subject: Words, to: Words, more_to: Words, part: Words, next_part: Words }
type Letters = List<Letter> where it.size <= 8

fn spelled(words: [Word]) -> Text { words.map(word => word.name).join(" ") }

fn Letter.stored(self) -> Text {
  """
    {@when.separator}
    Subject: {spelled(@subject)}
    To: {spelled(@to)}
    To: {spelled(@more_to)}
    Content-Type: multipart/mixed; boundary=x

    --x

    {spelled(@part)}
    --x

    {spelled(@next_part)}
    --x--


    """
}

fn Letter.passages(self, place: Place) -> List<Text> {
  match place {
    :subject => [spelled(@subject)]
    :to => [spelled(@to), spelled(@more_to)]
    :body => [spelled(@part), spelled(@next_part)]
  }
}

type Question =
  | phrase(Place?, Word, Words)
  | dated(When)
  | both(Question, Question)
  | either(Question, Question)
  | without(Question, Question)
  | lacks(Question)

fn Question.typed(self) -> Text {
  match self {
    :phrase(none, first, rest) => "\"{spelled([first] + rest)}\""
    :phrase(some(place), first, rest) => "{place.name}:\"{spelled([first] + rest)}\""
    :dated(when) => "date:{when.value}"
    :both(left, right) => "({left.typed()} and {right.typed()})"
    :either(left, right) => "({left.typed()} or {right.typed()})"
    :without(left, right) => "({left.typed()} not {right.typed()})"
    :lacks(inner) => "(not {inner.typed()})"
  }
}

fn Question.is_true_of(self, letter: Letter) -> Bool {
  match self {
    :phrase(named, first, rest) => Place.all.any(
      place => (named is none or named == place)
        and letter.passages(place).any(text => text.contains(spelled([first] + rest)))
    )
    :dated(when) => letter.when == when
    :both(left, right) => left.is_true_of(letter) and right.is_true_of(letter)
    :either(left, right) => left.is_true_of(letter) or right.is_true_of(letter)
    :without(left, right) => left.is_true_of(letter) and not right.is_true_of(letter)
    :lacks(inner) => not inner.is_true_of(letter)
  }
}

table Room | segment_bytes: Size {
  tight    | 1
  for_two  | 250
  roomy    | 1 << 20
}

test "as mail arrives, a search finds what reading each message would" (
  letters: Letters,
  question: Question,
  room: Room,
) {
  wanted = syntax.parse(question.typed())
  var contents = "", expected = List<(Int, Text, Text)>()
  for i, letter in letters {
    contents.add(letter.stored())
    if question.is_true_of(letter) {
      expected.push((i + 1, spelled(letter.subject), letter.stored()))
    }

    Fs.files["box"] = copy contents.bytes
    found = with_index("box", room.segment_bytes, (fresh, folder, file) => {
      find(wanted, Zone.new_utc(), fresh.manifest, folder).map(hit => {
        stored = read_message(hit.number, fresh.manifest, folder, file) else panic("it was found")
        (hit.number, hit.entry.summary.subject, "{stored.utf8_lossy()}")
      })
    })

    expect found == expected
  }
}

fn numbered(n: Int) -> Text {
  "From a@b Tue Mar  5 10:00:00 2024\nSubject: s{n.zero_pad(4)}\n\n"
}

test "numbers are right at the edges of segments, and of the pages in them" {
  count = 702
  Fs.files["box"] = List.filled_by(count, n => numbered(n + 1)).join("").into_bytes()
  with_index("box", 300 * numbered(0).size, (fresh, folder, file) => {
    expect fresh.manifest.segments.map(saved => saved.layout.message_count) == [300, 300, 100, 2]
    expect read_message(0, fresh.manifest, folder, file) is none
    expect read_message(count + 1, fresh.manifest, folder, file) is none
    for number in [1, 256, 257, 300, 301, 556, 557, 600, 601, 700, 701, 702] {
      wanted = Query.phrase(["subject:s{number.zero_pad(4)}"])
      expect find(wanted, Zone.new_utc(), fresh.manifest, folder).map(hit => hit.number) == [number]
      expect read_message(number, fresh.manifest, folder, file) == numbered(number).bytes
    }
  })
}

test "a day finds just the lines that show it, even where the clocks change at midnight" {
  (place, date) = each(
    ("America/Sao_Paulo", "2018-11-04"),  // There was no midnight.
    ("America/Sao_Paulo", "2018-02-18"),  // The clocks went back from midnight.
    ("America/Havana", "2023-11-05"),     // There were two midnights.
    ("America/St_Johns", "2006-10-29"),   // The day began, and the one before came back.
    ("Pacific/Apia", "2011-12-30"),       // The whole day was skipped.
  )

  local = tzdata.load(place) else panic("it's a zone")
  day = Date.parse(date) else panic("it's a day")
  times = List
    .filled_by(3 * 48, n => day.start_of_day() - 24h + 30m * n)
    .flat_map(moment => [moment - 1s, moment])
  Fs.files["box"] =
    times.map(moment => zone.format("From a@b %a %b %e %T %Y\n\n", moment)).join("").into_bytes()

  lines_for = ["not nothing", "date:{date}", "date:{date}..", "date:..{date}"].map(text => {
    wanted = syntax.parse(text)
    with_index("box", use: (fresh, folder, _) => find(wanted, local, fresh.manifest, folder))
      .map(hit => display.result_line("box", hit, local))
  })

  expect lines_for[0].size == times.size
  expect lines_for[1] == lines_for[0].filter(line => day_in(line) == date)
  expect lines_for[2] == lines_for[0].filter(line => day_in(line) >= date)
  expect lines_for[3] == lines_for[0].filter(line => day_in(line) <= date)
}

fn day_in(line: Str) -> Str { line.split('\t').list()[2][..10] }

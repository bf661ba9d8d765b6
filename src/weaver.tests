// Plays a weaver who has only the command's output to go on. It calls none of the program's code.

pub data Warp { labels: List<Text>, shafts: List<Int> }

fn number(text: Str) -> Int { text.to_int() else panic("that's a number") }

fn after(text: Str, marker: Str) -> Str {
  text.cut_text(marker).1 else panic("the marker is there")
}

// The cells of every table row that has this heading. A weaver can't see a direction mark.
pub fn cells(report: Str, heading: Str) -> List<Text> {
  var found = List<Text>()
  for line in report.lines() {
    rest = line.strip_prefix("{heading}  ") else continue
    for word in rest.words() { found.push(word.trim_suffix("\u{200e}")) }
  }

  found
}

// Follows directions such as "5-6, then 1-6 (2 times), then 1".
pub fn follow<T: Copy>(report: Str, opening: Str, repeat: [T]) -> List<T> {
  var items = List<T>()
  for part in after(report, opening).cut(':').0.split_text(", then ") {
    (span, times) = part.trim_suffix(" times)").cut_text(" (")
    (first, last) = span.cut('-')
    for _ in 0..number(times else "1") {
      items.extend(repeat[number(first) - 1..number(last else first)])
    }
  }

  items
}

pub fn repeat_shafts(report: Str) -> List<Int> {
  cells(report, "Shaft").map(shaft => number(shaft))
}

// Follows a line such as "Weave a border of rows A D C B, in turn: 12 rows."
fn follow_border(line: Str, opening: Str) -> List<Text>? {
  cycle = (try line.strip_prefix(opening)).cut(',').0.words().list()
  count = number(after(line, ", in turn: ").cut(' ').0)
  List.filled_by(count, at => "{cycle[at % cycle.size]}")
}

pub fn thread_loom(report: Str) -> Warp {
  var warp = Warp { labels: [], shafts: [] }
  for line in report.lines() {
    if follow_border(line, "Thread a border on shafts ") is some(shafts) {
      warp.labels += shafts.map(_ => "+")
      warp.shafts += shafts.map(shaft => number(shaft))
    } else if line.starts_with("Thread columns ") {
      warp.labels += follow(line, "Thread columns ", cells(report, "Letter"))
      warp.shafts += follow(line, "Thread columns ", repeat_shafts(report))
    }
  }

  warp
}

// The last column of the phrase, counting from 1.
pub fn phrase_end(report: Str) -> Int {
  number(after(report, "The phrase is in columns 1-").cut(',').0)
}

// The letters that the key puts on this shaft.
pub fn key(report: Str, shaft: Int) -> Text { after(report, "Shaft {shaft}: ").cut('\n').0 }

// A line for each pattern row, with - where its yarn shows and | where a lifted thread hides it.
pub fn weave(report: Str) -> List<Text> {
  shafts = thread_loom(report).shafts
  row_order(report).map(row => weave_row(shafts, after(report, "{row} lifts ")))
}

// The same for the tabby row that follows each pattern row.
pub fn weave_tabby(report: Str) -> List<Text> {
  shafts = thread_loom(report).shafts
  lifts = after(report, "Follow each row with one of thin yarn (tabby), lifting ")
    .cut_text(", in turn.").0
    .split_text(", then ")
    .list()
  List.filled_by(row_order(report).size, at => weave_row(shafts, lifts[at % lifts.size]))
}

pub fn row_order(report: Str) -> List<Text> {
  var rows = List<Text>()
  for line in report.lines() {
    if follow_border(line, "Weave a border of rows ") is some(border) {
      rows += border
    } else if line.starts_with("Weave rows ") {
      rows += follow(line, "Weave rows ", cells(report, "Row"))
    }
  }

  rows
}

// `direction` begins with the two shafts to lift.
fn weave_row(shafts: [Int], direction: Str) -> Text {
  lifted = direction.first_bytes("1 and 2".size)
  shafts.map(shaft => if lifted.contains("{shaft}") { "|" } else { "-" }).join("")
}

// The longest skip on either side of a cloth from `weave`.
pub fn longest_skip(cloth: [Text]) -> Int {
  cloth.flat_map(row => row.bytes.chunks_by(side => side).map(run => run.size)).max() else 0
}

pub fn attribute(element: Str, name: Str) -> Int { number(after(element, " {name}='").cut('\'').0) }

// Reads a picture into lines like those from `weave`. The first rect of the class spans the warp.
pub fn look_at(picture: Str, class: Str = "ground", cell: Int = 6) -> List<Text> {
  ground = after(picture, "<rect class='{class}'")
  placed = picture.lines().filter(line => line.starts_with("<use "))
  var rows = List<Text>()
  for at, line in placed {
    expect attribute(line, "x") == attribute(ground, "x")
    expect attribute(line, "y") == attribute(placed[0], "y") + at * cell

    id = after(line, "#").cut('\'').0
    var row: List<Str> = List.filled(attribute(ground, "width") / cell, "|")
    for skip in after(picture, "<g id='{id}'>\n").cut_text("</g>").0.lines() {
      expect attribute(skip, "height") == cell

      from = attribute(skip, "x") / cell
      for thread in from..from + attribute(skip, "width") / cell { row[thread] = "-" }
    }

    rows.push(row.join(""))
  }

  rows
}

// Every row of the cloth lies on its ground, and all of the ground is on the page.
pub fn check_is_in_view(picture: Str, cell: Int = 6) {
  page = after(picture, `viewBox="0 0 `).cut('"').0.words().map(size => number(size))
  ground = after(picture, "<rect class='ground'")
  (left, top) = (attribute(ground, "x"), attribute(ground, "y"))
  (right, bottom) = (left + attribute(ground, "width"), top + attribute(ground, "height"))
  expect 0 <= left < right <= page[0] and 0 <= top < bottom <= page[1]

  for line in picture.lines() {
    if line.starts_with("<use ") { expect top <= attribute(line, "y") <= bottom - cell }
  }
}

// Reads the cloth's ground into lines like those from `weave_tabby`. The ground is a repeated tile,
// with a short upright stroke where a thread lies over a tabby row. That row runs along the lower
// edge of its pattern row.
pub fn look_at_tabby(picture: Str, cell: Int = 6) -> List<Text> {
  ground = after(picture, "<rect class='ground'")
  tile = after(picture, `<pattern id="plain-weave"`).cut_text("</pattern>").0.replace(`"`, "'")
  tile_left = attribute(tile, "x")
  picture.lines().filter(line => line.starts_with("<use ")).map(line => {
    y = (attribute(line, "y") + cell) % attribute(tile, "height")
    List
      .filled_by(attribute(ground, "width") / cell, thread => {
        x = (attribute(ground, "x") + thread * cell + cell / 2 - tile_left)
          % attribute(tile, "width")
        if tile.contains("M{x} {F64(y) - 1.5}v3") { "|" } else { "-" }
      })
      .join("")
  })
}

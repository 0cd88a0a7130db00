// A knitter who has only the printed words. She shares no code with the program, and knows only
// plain knitting, such as "k1" and "M1L". The pattern's own terms she has to learn from its key.

// She got stuck, or her knitting doesn't match what the pattern states.
pub data Mistake { message: Text }

// Follows one size's instructions, and fails unless every row number and stitch count that they
// state is right. Returns the stitches on her needle after each row, with the cast-on as item 0.
pub fn knit(key: Str, instructions: Str) -> List<Int> { read_key(key).knit(instructions) }

// Does the same for a size's list of increase rows in a published pattern.
pub fn knit_listed(key: Str, cast_on: Int, rows: Int, listing: Str) -> List<Int> {
  read_key(key).knit_listed(cast_on, rows, listing)
}

// Does the same from a whole published pattern, taking only her own size's figures and line.
pub fn knit_published(text: Str, name: Str) -> List<Int> {
  [_, key, work, ..] = text.split_text("\n\n").list() else fail Mistake { message: "no key" }
  cuff_end = "sts and work the cuff, ending with a {read_key(key).side_of(0)} row.\n"
  rows_end = "rows: the Inc row where listed for your size, and all others straight.\n"
  counts = knit_listed(
    key,
    number(her_figure(text, name, "\nCast on ", " {cuff_end}")),
    number(her_figure(text, name, "{cuff_end}Work ", " {rows_end}")),
    between(work, "\nSize {name}: ", ".\n"),
  )
  stated = her_figure(text, name, "\nYou have ", " sts at the underarm.\n")
  confirm_stated(stated, "{counts[counts.size - 1]}")
  counts
}

// Of the figures between `start` and `end`, returns the one that stands where her size's name does.
pub fn her_figure(text: Str, name: Str, start: Str, end: Str) -> Text {
  names = read_figures(between(text, "Sizes: ", "\n"))
  place = names.find(name) else fail Mistake { message: "there's no size {name}" }
  figures = read_figures(between(text, start, end))
  if figures.size == 1 { return figures[0] }
  confirm(figures.size == names.size, "there isn't one figure for each size")
  figures[place]
}

fn read_figures(words: Str) -> List<Text> {
  (first, some(others)) = words.cut_text(" (") else return [words]
  var figures: List<Text> = [first]
  for figure in others.trim_suffix(")").split_text(", ") { figures.push(figure) }
  figures
}

fn confirm(is_true: Bool, message: Str) {
  if not is_true { fail Mistake { message } }
}

fn number(text: Str) -> Int {
  text.to_int() else fail Mistake { message: "expected a number, and got {text}" }
}

fn between(text: Str, start: Str, end: Str) -> Str {
  (_, some(rest)) = text.cut_text(start) else fail Mistake { message: "no {start} in {text}" }
  (inside, some(_)) = rest.cut_text(end) else fail Mistake { message: "no {end} in {text}" }
  inside
}

type Move = knit_one | make_one | work_until_left(Int)

// What she has learned from the key. `extra_times` is 1 if "3 times" means 3 more after the first,
// and none if the key doesn't say.
type Knitter {
  odd_side: Text,
  even_side: Text,
  increase_side: Text,
  increase_row: List<Move>,
  stated_increase: Int,
  straight_row: List<Move>,
  extra_times: Int?,
}

fn read_key(key: Str) -> Knitter {
  confirm(key.starts_with("Work flat, from the cuff up. "), "which way is it knitted?")
  increase = between(key, "\nInc row ", " added)")
  Knitter {
    odd_side: read_side(between(key, "Odd rows are ", " rows,")),
    even_side: read_side(between(key, "even rows are ", ".")),
    increase_side: between(increase, "(", "):"),
    increase_row: read_moves(between(increase, ": ", ".")),
    stated_increase: number(between(increase, ". (", " sts")),
    straight_row: read_moves(between(key, "\nStraight rows: ", ".")),
    extra_times: read_extra_times(key),
  }
}

fn read_extra_times(key: Str) -> Int? {
  if not key.contains("\n[...] ") { return none }
  (example, some(meaning)) = between(key, "\n[...] ", ".").cut_text(" times: ")
    else fail Mistake { message: "what do the brackets mean?" }

  times_in_all = match meaning.trim_prefix("Work what's in the brackets ").words().list() {
    [times, "times", "in", "all"] => number(times)
    [times, "more", "times"] => number(times) + 1
    else => fail Mistake { message: "she doesn't understand {meaning}" }
  }

  times_in_all - number(example)
}

fn read_side(words: Str) -> Text {
  match words {
    "right-side (RS)" => "RS"
    "wrong-side (WS)" => "WS"
    else => fail Mistake { message: "she doesn't understand {words}" }
  }
}

fn read_moves(words: Str) -> List<Move> {
  var moves = List<Move>()
  for phrase in words.lower_ascii().split_text(", ") {
    match phrase {
      "k1" => moves.push(:knit_one)
      "m1l" | "m1r" => moves.push(:make_one)
      "work to the last st" => moves.push(:work_until_left(1))
      "work in pattern" => moves.push(:work_until_left(0))
      "with no increases" => {}
      else => fail Mistake { message: "she doesn't understand {phrase}" }
    }
  }

  moves
}

// Works across a row. Returns, for each stitch that she makes, how many old ones came before it.
fn work_row(moves: [Move], stitches: Int) -> List<Int> {
  var worked = 0, made = List<Int>()
  for move in moves {
    match move {
      :knit_one => worked += 1
      :work_until_left(left) => {
        confirm(worked <= stitches - left, "she has already gone past that stitch")
        worked = stitches - left
      }
      :make_one => {
        // A new stitch is lifted from the strand between two old ones, which can be used once.
        confirm(0 < worked < stitches and not made.has(worked), "there's no strand to lift")
        made.push(worked)
      }
    }
  }

  confirm(worked == stitches, "the row doesn't use exactly the stitches on the needle")
  made
}

fn Knitter.side_of(self, row: Int) -> Str {
  if row % 2 == 1 { @odd_side } else { @even_side }
}

fn Knitter.knit(self, instructions: Str) -> List<Int> {
  lines = instructions.lines()
  cast_on = number(between(lines[0], "Cast on ", " sts"))
  first_line = "Cast on {cast_on} sts and work the cuff, ending with a {@side_of(0)} row."
  confirm(lines[0] == first_line and @side_of(0) != @side_of(1), "the sides don't take turns")

  var counts: List<Int> = [cast_on]
  for line in lines[1..lines.size - 1] {
    work = between(line, ": ", ".")
    first_row = counts.size
    @follow(edit counts, work)
    last_row = counts.size - 1
    confirm_stated(line, "Rows {first_row}-{last_row}: {work}. ({counts[last_row]} sts)")
  }

  rows = counts.size - 1
  last_line = "You have {counts[rows]} sts at the underarm, {rows} rows above the cuff."
  confirm_stated(lines[lines.size - 1], last_line)
  counts
}

fn confirm_stated(stated: Str, knitted: Str) {
  confirm(stated == knitted, "the pattern says {stated}, but she has {knitted}")
}

fn Knitter.follow(self, edit counts: List<Int>, work: Str) {
  (body, after) = work.trim_prefix("[").cut_text("] ")
  extra_times = @extra_times else fail Mistake { message: "what do the brackets mean?" }
  times = if after is some(words) { number(words.trim_suffix(" times")) + extra_times } else { 1 }
  for _ in 0..times {
    for phrase in body.split_text(", ") {
      match phrase.words().list() {
        ["Inc", "row"] => @increase(edit counts)
        ["1", "row", "straight"] => @work_straight(edit counts, 1)
        [rows, "rows", "straight"] if number(rows) > 1 => @work_straight(edit counts, number(rows))
        else => fail Mistake { message: "she doesn't understand {phrase}" }
      }
    }
  }
}

fn Knitter.knit_listed(self, cast_on: Int, rows: Int, listing: Str) -> List<Int> {
  var counts: List<Int> = [cast_on]
  if listing != "no increases" {
    for group in listing.trim_prefix("rows ").trim_prefix("row ").split_text("; ") {
      (listed, _) = group.cut_text(" [")
      for row in read_rows(listed) {
        confirm(row >= counts.size, "she has already worked row {row}")
        @work_straight(edit counts, row - counts.size)
        @increase(edit counts)
      }

      confirm_stated(group, "{listed} [{counts[counts.size - 1]} sts]")
    }
  }

  confirm(counts.size - 1 <= rows, "an increase is listed after the last row")
  @work_straight(edit counts, rows - (counts.size - 1))
  counts
}

fn read_rows(words: Str) -> List<Int> {
  match words.split_text(", ").list() {
    [first, how_often, last] if how_often.starts_with("then ") => {
      gap = number(between(how_often, "then every ", " rows"))
      last_row = number(last.trim_prefix("the last on row "))
      confirm(gap > 0, "she would never get past row {first}")
      var rows: List<Int> = [number(first)]
      while rows[rows.size - 1] < last_row { rows.push(rows[rows.size - 1] + gap) }
      confirm(rows.last() == last_row, "she never lands on row {last_row}")
      rows
    }
    numbers => numbers.map(row => number(row))
  }
}

fn Knitter.increase(self, edit counts: List<Int>) {
  stitches = counts[counts.size - 1]
  made = work_row(@increase_row, stitches)
  confirm(made.size == @stated_increase, "the increase row doesn't add what the key states")
  confirm(made.size == 2 and made[0] == stitches - made[1], "the increases aren't a matching pair")
  confirm(@side_of(counts.size) == "RS" and @increase_side == "RS", "that isn't the right side")
  counts.push(stitches + made.size)
}

fn Knitter.work_straight(self, edit counts: List<Int>, rows: Int) {
  stitches = counts[counts.size - 1]
  confirm(work_row(@straight_row, stitches).is_empty(), "a straight row adds stitches")
  counts.grow_by(rows, stitches)
}

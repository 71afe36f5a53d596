// A bar stands for a line break.
fn page(lines: Str) -> Content {
  Content { title: "Home", body: Body.of(lines.replace("|", "\n")) else panic("it's short") }
}

fn merged(start: Str, own: Str, incoming: Str, answers: [Answer] = []) -> Text {
  combine(pieces(page(start), page(own), page(incoming)), answers).body.replace("\n", "|")
}

fn conflicts(start: Str, own: Str, incoming: Str) -> List<(Text, Text)> {
  found = pieces(page(start), page(own), page(incoming)).filter(it => it.is_conflict())
  found.map(it => (it.own.join("|"), it.incoming.join("|")))
}

table Example                   | start: Str      | one: Str      | other: Str      | both: Str {
  neighbors                     | "A|B|C"         | "a|B|C"       | "A|b|C"         | "a|b|C"
  removed_beside_changed        | "A|B|C"         | "A|C"         | "a|B|c"         | "a|c"
  added_beside_changed          | "A|B"           | "A|X|B"       | "a|b"           | "a|X|b"
  added_beside_removed          | "A|B|C"         | "A|B|X|C"     | "A|C"           | "A|X|C"
  same_change                   | "A|B|C"         | "a|b|C"       | "A|b|C"         | "a|b|C"
  same_removal                  | "A|B|C"         | "a 1|C"       | "A|C"           | "a 1|C"
  same_addition_above_a_rewrite | "A|B"           | "X|Z|B"       | "X|A|B"         | "X|Z|B"
  same_addition_below_a_rewrite | "A|B"           | "Z|X|B"       | "A|X|B"         | "Z|X|B"
  same_addition_and_a_removal   | "A|B"           | "X|B"         | "A|X|B"         | "X|B"
  same_change_and_a_removal     | "A|B|C"         | "X|C"         | "A|X|C"         | "X|C"
  same_line_in_two_places       | "A|B"           | "X|A|B"       | "A|B|X"         | "X|A|B|X"
  same_line_around_a_rewrite    | "A|B"           | "Z|X|B"       | "X|A|B"         | "X|Z|X|B"
  same_two_lines_and_a_removal  | "A|B"           | "X|Y|B"       | "A|X|Y|B"       | "X|Y|B"
  same_line_under_a_new_heading | "# A|£5"        | "# A|£6"      | "# A|£5|# B|£6" | "# A|£6|# B|£6"
  new_line_above_an_edit        | "Tea 1|B"       | "X|Tea 2|B"   | "Tea 2|b"       | "X|Tea 2|b"
  paragraphs                    | "A 1||B 1||C 1" | "X||A 2||C 1" | "A 2||B 1||C 2" | "X||A 2||C 2"
  same_paragraph                | "A||B"          | "a||X||B"     | "A||X||b"       | "a||X||b"
  one_of_two_alike              | "A 1|X|X|B 1"   | "A 2|X|B 1"   | "A 1|X|B 2"     | "A 2|X|B 2"
  moved                         | "A|B|C|D"       | "B|C|D|A"     | "A|B|c|D"       | "B|c|D|A"
  last_line_break               | "A"             | "A|"          | "A|X"           | "A|X|"
  emptied                       | "A|B"           | ""            | "A|B|X"         | "X"
}

test "changes to different lines combine, and the same change counts once" {
  for it in Example.all {
    expect (it.name, merged(it.start, it.one, it.other)) == (it.name, it.both)
    expect (it.name, merged(it.start, it.other, it.one)) == (it.name, it.both)
  }
}

expect conflicts("A|B|C", "a|X|C", "A|Y|c") == [("X", "Y")]
expect conflicts("A|B|C", "A|C", "A|Y|C") == [("", "Y")]
expect conflicts("A", "A|X", "A|Y|Z") == [("X", "Y|Z")]
expect conflicts("A|", "A|X", "A|Y|") == [("X", "Y")]
expect conflicts("Tea 1", "X", "Tea 2|X") == [("", "Tea 2")]
expect conflicts("# A|£5|# B|£5", "# A|£6", "# A|£5|# B|£6").size == 1
expect conflicts("", "X", "Y") == [("X", "Y")]
expect conflicts("A|B", "W|X", "Y|Z") == [("W", "Y"), ("X", "Z")]

table Lookalike     | start: Str              | one: Str                 | other: Str                | both: Str {
  swapped_words     | "# A|Open|# B|Shut"     | "# A|Shut|# B|Open"      | "# A|Open|# B|X|Shut"     | "# A|Shut|# B|X|Open"
  without_headings  | "A|Open|B|Shut"         | "A|Shut|B|Open"          | "A|Open|B|X|Shut"         | "A|Shut|B|X|Open"
  reworded_headings | "# A|£5|# B|£6"         | "# Hot A|£6|# Hot B|£7"  | "# A|£5|# B|X|£6"         | "# Hot A|£6|# Hot B|X|£7"
  renamed_heading   | "# A|£5|# B|£6"         | "# A|£6|# C|£7"          | "# A|£5|# B|X|£6"         | "# A|£6|# C|X|£7"
  new_item_above    | "A|£5|B|£6"             | "C|£5|A|£6|B|£7"         | "A|£5|B|X|£6"             | "C|£5|A|£6|B|X|£7"
  new_item_below    | "# A|£5"                | "# A|£6|# B|£5"          | "# A|X|£5"                | "# A|X|£6|# B|£5"
  removed_item      | "# A|Open|# B|Shut"     | "# A|Shut"               | "# A|Open|# C|X|# B|Shut" | "# A|Shut|# C|X"
  new_subheading    | "# A|B|C"               | "# A|D|E|## F|B|C"       | "# A|B|X|C"               | "# A|D|E|## F|B|X|C"
  removed_heading   | "# A|B|# C|D"           | "# A|B|D"                | "# A|B|# C|d"             | "# A|B|d"
  both_cut_heading  | "A|# B|C|Tea 1"         | "A|Tea 1"                | "A|Tea 2"                 | "A|Tea 2"
  rolling_dates     | "May 1|Free|May 8|Free" | "May 8|Free|May 15|Free" | "May 1|Free|May 8|Full"   | "May 8|Full|May 15|Free"
  swapped_sections  | "# A|B|C|# D|E"         | "# D|E|# A|B|C"          | "# A|B|c|# D|E"           | "# D|E|# A|B|c"
}

test "a line isn't taken for another that happens to have its words" {
  for it in Lookalike.all {
    expect (it.name, merged(it.start, it.one, it.other)) == (it.name, it.both)
    expect (it.name, merged(it.start, it.other, it.one)) == (it.name, it.both)
  }
}

test "each conflict takes one answer" {
  expect merged("A|B", "W|X", "Y|Z", [:keep, :take_incoming]) == "W|Z"
  expect merged("A|B", "W|X", "Y|Z", [:typed(""), :typed("P\nQ")]) == "P|Q"
  expect merged("A|B", "W|X", "Y|Z", List.filled(each(0, 1, 3), Answer.keep)) fails :conflict
}

test "the title and the menu label each combine by themselves" {
  start = Content { title: "Home", menu_label: "Acme" }
  (own, incoming) = (Content { ..start, title: "Hello" }, Content { ..start, menu_label: "" })
  expect combine(pieces(start, own, incoming), []) == Content { title: "Hello" }

  both = pieces(start, Content { title: "A", menu_label: "B" }, Content { title: "C" })
  expect combine(both, [:typed("D"), :keep]) == Content { title: "D", menu_label: "B" }
  expect combine(both, [:typed(" "), :keep]) fails :bad_title
  expect combine(both, [:keep, :typed(Body.of("x".repeat(31)) else never)]) fails :bad_menu_label
}

test "the result may have 20,000 characters, and no more" {
  long = "🌱".repeat(19_996)
  expect merged(long, "a|{long}", "{long}|b").char_count() == 20_000
  expect merged(long, "a|{long}", "{long}|bc") fails :too_long
}

type Version = Int where 0 <= it <= 2
type Fate = kept | removed | changed(Version)

// What the two sides do to one line.
type Fates = List<(Fate, Fate)> where it.size <= 8

fn line_after(i: Int, fate: Fate) -> List<Text> {
  match fate {
    :kept => ["item{i} part{i} old"]
    :removed => []
    :changed(version) => ["item{i} part{i} new{version}"]
  }
}

// Each line keeps some of its words, so there's no doubt which is which.
test "a line gets either side's change, and two different changes to it are a conflict" (
  fates: Fates,
  adds: List<Bool?>,
) {
  var start = List<Text>(), own = List<Text>(), incoming = List<Text>(), expected = List<Text>()
  var conflict_count = 0
  for i, (mine, theirs) in fates {
    start += line_after(i, :kept)
    own += line_after(i, mine)
    incoming += line_after(i, theirs)
    expected += line_after(i, if mine is :kept { theirs } else { mine })
    if mine is not :kept and theirs is not :kept and mine != theirs { conflict_count += 1 }

    // A line that's added beside a removed one would read as a change to it.
    if adds.get(i) is some(some(is_own))
        and not fates.any(it => it.0 is :removed or it.1 is :removed) {
      if is_own { own.push("extra{i}") } else { incoming.push("extra{i}") }
      expected.push("extra{i}")
    }
  }

  sides = [start, own, incoming].map(lines => lines.join("|"))
  expect conflicts(sides[0], sides[1], sides[2]).size == conflict_count
  expect merged(sides[0], sides[1], sides[2], List.filled(conflict_count, Answer.keep))
    == expected.join("|")
}

type Letter = Int where 0 <= it <= 5
type Letters = List<Letter> where it.size <= 10

fn text_of(letters: [Letter]) -> Text {
  letters.map(i => ["", " ", "a", "b", "c", "d"][i]).join("|")
}

test "however lines repeat or move, each side is there in full, and a lone edit is taken as it is" (
  first: Letters,
  second: Letters,
  third: Letters,
) {
  (start, own, incoming) = (text_of(first), text_of(second), text_of(third))
  all = pieces(page(start), page(own), page(incoming)).filter(it => it.part is :text)
  expect all.flat_map(it => it.own) == split(page(own).body)
  expect all.flat_map(it => it.incoming) == split(page(incoming).body)
  expect merged(start, own, start) == own and merged(start, start, own) == own
  expect merged(start, own, own) == own
}

test "a line that's in no conflict is there as often as the two edits say" (
  first: Letters,
  second: Letters,
  third: Letters,
) {
  (start, own, incoming) = (text_of(first), text_of(second), text_of(third))
  if not conflicts(start, own, incoming).is_empty() { return }
  result = merged(start, own, incoming)
  for letter in ["a", "b", "c", "d"] {
    [was, mine, theirs, now] = [start, own, incoming, result].map(
      it => it.split('|').list().count(line => line == letter)
    ) else never
    expect now <= mine + theirs
    if was == 0 { expect now >= max(mine, theirs) }
  }
}

// On a price list the same few prices come up under every item, and each side changes some. A side
// may also put a note below any of an item's lines.
type Price = Int where 0 <= it <= 2
type Sizes = Int where 1 <= it <= 3
data Edit { prices: [Price?; 3], note_below: Price? }
data Item { prices: [Price; 3], own: Edit, incoming: Edit }
type Items = List<Item> where it.size <= 6

table Style   | label: Str    | price: Str     | is_spaced: Bool {
  headings    | "## NAME"     | "SIZE PRICE"   | false
  paragraphs  | "## NAME"     | "PRICE SIZE"   | true
  subheadings | "# NAME|## €" | "SIZE: $PRICE" | false
  bold        | "**NAME**"    | "- SIZE PRICE" | true
  plain       | "NAME"        | "SIZE PRICE"   | false
  numbered    | "Room NUMBER" | "SIZE PRICE"   | false
}

const names: List<Text> = ["Tea", "Coffee", "Cocoa", "Juice", "Milk", "Soda", "Chai"]

// Item `i` once these edits are made. Where both change a price or add a note, the first wins.
fn Style.item(self, i: Int, prices: [Price], edits: [(Text, Edit)]) -> Text {
  var lines: List<Text> = [@label.replace("NAME", names[i]).replace("NUMBER", "{i}")]
  for size, was in prices {
    noted = edits.first_where(it => it.1.note_below == size)
    if noted is some((note, _)) { lines.push("{note} {names[i].lower_ascii()}") }
    price = edits.filter_map(it => it.1.prices[size]).first_where(it => it != was) else was
    lines.push(@price.replace("SIZE", ["Small", "Large", "Jug"][size]).replace("PRICE", "{price}"))
  }

  lines.join("|")
}

fn Style.join(self, items: [Text]) -> Text {
  items.join(if @is_spaced { "||" } else { "|" })
}

fn Item.edits(self, has_own: Bool, has_incoming: Bool) -> List<(Text, Edit)> {
  var edits = List<(Text, Edit)>()
  if has_own { edits.push(("Try our", @own)) }
  if has_incoming { edits.push(("No nuts in", @incoming)) }
  edits
}

fn Item.conflict_count(self, sizes: Sizes) -> Int {
  List
    .filled_by(sizes, size => {
      (was, mine, theirs) = (@prices[size], @own.prices[size], @incoming.prices[size])
      over_price = Set.of([was, mine else was, theirs else was]).size == 3
      over_note = @own.note_below == size and @incoming.note_below == size
      [over_price, over_note].count(it => it)
    })
    .sum()
}

test "on a price list, each change stays with its item, whatever the others cost" (
  items: Items,
  sizes: Sizes,
  style: Style,
) {
  [start, own, incoming, both] = [(false, false), (true, false), (false, true), (true, true)].map(
    ((has_own, has_incoming)) => style.join(List.filled_by(items.size, i => {
      style.item(i, items[i].prices[..sizes], items[i].edits(has_own, has_incoming))
    }))
  ) else never

  count = items.sum(item => item.conflict_count(sizes))
  expect conflicts(start, own, incoming).size == count
  expect merged(start, own, incoming, List.filled(count, Answer.keep)) == both
}

// What one side does to a line: it may change the price, and put the same note as others below it.
data Touch { price: Price, is_sold_out: Bool }
type Touches = List<(Touch, Touch)> where it.size <= 7

fn price_lines(touches: [Touch], form: Str, line_break: Str) -> Text {
  List
    .filled_by(touches.size, i => {
      line = form.replace("NAME", names[i]).replace("PRICE", "{10 * i + touches[i].price}")
      if touches[i].is_sold_out { "{line}{line_break}Sold out" } else { line }
    })
    .join(line_break)
}

test "a line that both sides add is in each place where either put it, once" (touches: Touches) {
  (form, line_break) = (each("NAME costs PRICE", "- Price PRICE"), each("|", "||"))
  [start, own, incoming, both] = [
    touches.map(_ => Touch { price: 0, is_sold_out: false }),
    touches.map(it => it.0),
    touches.map(it => it.1),
    touches.map(((mine, theirs)) => Touch {
      price: if mine.price == 0 { theirs.price } else { mine.price },
      is_sold_out: mine.is_sold_out or theirs.is_sold_out,
    }),
  ].map(all => price_lines(all, form, line_break)) else never

  count = touches.count(((mine, theirs)) => Set.of([0, Int(mine.price), theirs.price]).size == 3)
  expect merged(start, own, incoming, List.filled(count, Answer.keep)) == both
}

// A new item in the place of a removed one would read as a new name for it, so a side only does one
// of these.
type Spot = Int where 0 <= it <= 5
type Rearranging = nothing | remove(Spot) | add(Spot, Price) | move(Spot, Spot)

fn Rearranging.applied_to(self, take items: List<Text>, style: Style, sizes: Sizes) -> Text {
  if items.is_empty() { return "" }
  match self {
    :nothing => {}
    :remove(at) => _ = items.remove(at % items.size)
    :add(at, price) =>
      items.insert(at % (items.size + 1), style.item(6, List.filled(sizes, price), []))
    :move(from, to) => {
      moved = items.remove(from % items.size)
      items.insert(to % (items.size + 1), moved)
    }
  }

  style.join(items)
}

// Each line of words, with the item that visitors would read it under.
fn by_item(lines: Str) -> Set<(Text, Text)> {
  var found = Set<(Text, Text)>(), item = ""
  for line in lines.split('|') {
    if line.starts_with("#") and line != "## €" { item = Text(line) }
    if not line.is_blank() { found.add((item, Text(line))) }
  }

  found
}

test "however items come, go or move, a line is only ever under a heading that someone gave it" (
  items: Items,
  sizes: Sizes,
  ours: Rearranging,
  theirs: Rearranging,
) {
  style = each(Style.headings, :paragraphs, :subheadings)
  [start, own, incoming] = [(false, false), (true, false), (false, true)].map(
    ((is_own, is_theirs)) => {
      all = List.filled_by(items.size, i => {
        style.item(i, items[i].prices[..sizes], items[i].edits(is_own, is_theirs))
      })

      (if is_own { ours } else if is_theirs { theirs } else { Rearranging.nothing }).applied_to(
        all, style, sizes,
      )
    }
  ) else never

  count = conflicts(start, own, incoming).size
  answer = each(Answer.keep, :take_incoming)
  result = by_item(merged(start, own, incoming, List.filled(count, answer)))
  (was, written) = (by_item(start), by_item("{own}|{incoming}"))
  expect result.keys().filter(it => not written.has(it)) == []
  if count == 0 {
    expect written.keys().filter(it => not was.has(it) and not result.has(it)) == []
  }
}

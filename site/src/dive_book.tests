import json
import random
import test_tabs { BrowserTab, css, open_tab, wait }
import ./helpers { dive_tucked_until, open_page, plain_dive, text_of }
import ./rules/flight { Flight }
import ./rules/judging { entry_of }
import ./rules/ledge { Launch, Takeoff }
import ./rules/naming { name_of }
import ./rules/steering { forecast }

with test_tabs

test "an empty book says how to fill it" {
  tab = open_tab("/")
  tab.click("Dive book")
  expect text_of(tab, ".dive-book p").starts_with("Nothing yet.")
  tab.click("Close")
  expect tab.count(css(".dive-book")) == 0
}

test "the book lists the hardest dive first, and outlasts a reload" {
  set_time_limit(120s)
  tab = open_page(:contest)
  plain_dive(tab, "Forward", 4)
  plain_dive(tab, "Inward", 4)
  tab.reload()
  expect text_of(tab, ".masthead .badge") == "2"
  tab.click("Dive book")
  expect text_of(tab, ".dive-book td")
    == "Inward Dive | 401 | the Plain Swan | 1.7 | 30 | "
      + "Forward Dive | 101 | the Plain Swan | 1.3 | 22"
}

test "two tabs that dive at once both write in the book" {
  set_time_limit(120s)
  (one, other) = (open_page(:contest), open_page(:contest))
  one.click("Jump")
  plain_dive(other, "Back", 0)
  expect text_of(one, ".masthead .badge") == "2" and text_of(other, ".masthead .badge") == "2"
}

test "a damaged book, or a full store, doesn't stop a contest" {
  set_time_limit(120s)
  tab = open_page(:contest, book: `{"feats": [{"name": 7}]}`, is_storage_full: true)
  plain_dive(tab, "Forward", 0)
  expect text_of(tab, ".total output") == "30.00" and tab.is_visible("Next dive")
}

// This is how the first release wrote a book, and people's browsers still hold them.
const old_book =
  `{"feats":[{"name":{"takeoff":"forward","half_somersaults":1,"half_twists":0},"best_award":58},`
    + `{"name":{"takeoff":"inward","half_somersaults":9,"half_twists":7},"best_award":11}],`
    + `"records":[{"ledge":"arch","total":70000}]}`

test "a worse try leaves a saved book just as it was" {
  set_time_limit(120s)
  tab = open_page(:contest, book: old_book)
  plain_dive(tab, "Forward", 4)  // This is the book's first dive, with 44 half points.
  expect tab.stored(:local, "dive-book") == old_book
  plain_dive(tab, "Back", 0)
  tab.reload()
  expect text_of(tab, ".masthead .badge") == "3" and text_of(tab, ".best .score") == "700.00"
}

test "a damaged book is set aside, and not written over" {
  set_time_limit(120s)
  damaged = old_book.replace("58", "61")
  tab = open_page(:contest, book: damaged)
  plain_dive(tab, "Forward", 0)
  expect text_of(tab, ".masthead .badge") == "1"
  expect tab.stored(:local, "dive-book.unread") == damaged
}

test "a dive that a full store refused is saved with the next one" {
  set_time_limit(120s)
  tab = open_page(:contest, book: old_book)
  tab.set_storage_full(true)
  plain_dive(tab, "Back", 0)
  expect tab.stored(:local, "dive-book") == old_book
  expect tab.is_visible("Your changes couldn't be saved on this device.")
  tab.set_storage_full(false)
  plain_dive(tab, "Inward", 4)
  tab.reload()
  expect text_of(tab, ".masthead .badge") == "4"
}

fn saved_book(tab: BrowserTab) -> Book {
  json.decode<Book>(tab.stored(:local, "dive-book") else return Book())
}

// The first tab's Forward Jump is refused, and then the second tab saves a Back Jump.
fn tabs_after_a_refusal() -> (BrowserTab, BrowserTab) {
  (one, other) = (open_page(:contest), open_page(:contest))
  one.set_storage_full(true)
  plain_dive(one, "Forward", 0)
  one.set_storage_full(false)
  plain_dive(other, "Back", 0)
  (one, other)
}

test "a tab whose dive was refused goes on saving after another tab has saved" {
  set_time_limit(120s)
  (one, other) = tabs_after_a_refusal()
  one.click("Dismiss")
  plain_dive(one, "Inward", 4)
  expect saved_book(one).feats.map(feat => feat.name.title())
    == ["Forward Jump", "Back Jump", "Inward Dive"]
  for takeoff in ["Reverse", "Forward", "Back"] { plain_dive(one, takeoff, 4) }
  expect text_of(one, ".total output") == "199.60"
  for tab in [one, other] {
    tab.reload()
    expect text_of(tab, ".masthead .badge") == "6" and text_of(tab, ".best .score") == "199.60"
  }
}

test "a refused dive is saved with all that another tab has saved since, and the notice goes" {
  set_time_limit(120s)
  (one, other) = tabs_after_a_refusal()
  dive_tucked_until(other, "Forward", 9, 1310)
  expect one.is_visible("Your changes couldn't be saved on this device.")
  for takeoff in ["Inward", "Reverse", "Forward", "Back"] { plain_dive(one, takeoff, 4) }
  expect not one.is_visible("Your changes couldn't be saved on this device.")
  one.reload()
  expect text_of(one, ".masthead .badge") == "7" and text_of(one, ".best .score") == "199.60"
  expect saved_book(one).feats
    .any(feat => feat.name.title() == "Forward 3½ Somersaults" and feat.best_award == 60)
}

test "a refused dive is saved even if the book was removed or damaged meanwhile" {
  set_time_limit(120s)
  text: Text? = each(none, "[]")
  tab = open_page(:contest, book: old_book)
  tab.set_storage_full(true)
  plain_dive(tab, "Back", 0)
  tab.set_storage_full(false)
  tab.store(:local, "dive-book", text)
  plain_dive(tab, "Back", 0)
  expect saved_book(tab).feats.size == 3 and saved_book(tab).record_at(:arch) == 70_000
  expect tab.stored(:local, "dive-book.unread") == text
}

// A book as a plain table, of each dive's best marks and each ledge's record, by their titles.
fn bests_in(book: Book) -> Map<Text, Int> {
  var bests = Map.of(book.feats, feat => (feat.name.title(), Int(feat.best_award)))
  for record in book.records { bests[record.ledge.title] = record.total }
  bests
}

fn raise(edit bests: Map<Text, Int>, title: Str, score: Int) {
  bests[title] = max(score, bests.get(title) else 0)
}

// Dives with no steering, and adds the dive to `earned`, with the total if it ends a contest.
fn dive_and_tally(tab: BrowserTab, launch: Launch, edit earned: Map<Text, Int>) {
  plain_dive(tab, launch.takeoff.title, launch.spin)
  entry = forecast(Flight(launch))
  raise(edit earned, name_of(entry).title(), entry_of(entry).award())
  if tab.count(css(".sheet .points")) < 5 { return }
  total = text_of(tab, ".total output").replace(".", "").to_int() else panic("a bad total")
  raise(edit earned, launch.ledge.title, total)
  wait(2s)
  tab.click("New contest")
}

// There are few dives to choose from, so the tabs often do the same one for different marks.
test "a dive that there's room for saves all that its tab has earned, and loses nothing else" {
  set_time_limit(120s)
  var rng = random.new(each(1..=4))
  tabs = [open_page(:contest), open_page(:contest)]
  var earned = List.filled(2, Map<Text, Int>()), expected = Map<Text, Int>()
  for _ in 0..24 {
    (who, has_room) = (rng.below(2), rng.chance(0.5))
    launch = Launch { ledge: :harbor, takeoff: Takeoff.all[rng.below(2)], spin: rng.below(8) }
    tabs[who].set_storage_full(not has_room)
    dive_and_tally(tabs[who], launch, edit earned[who])
    if has_room {
      for title, score in earned[who] { raise(edit expected, title, score) }
    }

    expect bests_in(saved_book(tabs[who])) == expected
    tabs[who].set_storage_full(false)
  }
}

const warning =
  "Your saved dive book can’t be read. Your next dive will set it aside and begin a new one."

test "a damaged book isn't passed off as an empty one" {
  tab = open_page(:contest, book: old_book.replace("58", "61"))
  tab.click("Dive book")
  expect text_of(tab, ".dive-book p") == warning
}

test "practice leaves a damaged book where it is, and the warning says what won't" {
  set_time_limit(120s)
  tab = open_page(:contest, book: "[]")
  tab.click("Ledges")
  tab.click("Practice")
  plain_dive(tab, "Back", 0)
  expect tab.stored(:local, "dive-book") == "[]" and tab.stored(:local, "dive-book.unread") is none
  expect text_of(tab, ".alert").contains("Your next dive in a contest will set it aside")
}

test "the page either shows a saved book or warns that it can't, until a new one is begun" {
  set_time_limit(120s)
  (text, is_readable) = each(
    (old_book, true),
    (old_book.first_bytes(100), false),
    (old_book.replace("arch", "bridge"), false),
    (old_book.replace("70000", "-1"), false),
    (Text("[]"), false),
  )
  tab = open_page(:contest, book: text)
  expect text_of(tab, ".masthead .badge") == (if is_readable { "2" } else { "0" })
  expect tab.is_visible(warning) != is_readable
  plain_dive(tab, "Back", 0)
  expect not tab.is_visible(warning)
}

// A book with one dive in it and no records.
fn book_of(takeoff: Str, half_somersaults: Int, half_twists: Int, award: Int) -> Text {
  `{"feats":[` + feat_of(takeoff, half_somersaults, half_twists, award) + `],"records":[]}`
}

fn feat_of(takeoff: Str, half_somersaults: Int, half_twists: Int, award: Int) -> Text {
  counts = "\"half_somersaults\":{half_somersaults},\"half_twists\":{half_twists}"
  "\{\"name\":\{\"takeoff\":\"{takeoff}\",{counts}},\"best_award\":{award}}"
}

test "a Reverse Jump that was saved stays as it is, beside the Forward Jump that it's now called" {
  set_time_limit(120s)
  tab = open_page(:contest, book: book_of("reverse", 0, 0, 57))
  expect not tab.is_visible(warning)
  old_line = "Reverse Jump | 300 | the Plain Heron | 1.4 | 28½"
  tab.click("Dive book")
  expect text_of(tab, ".dive-book td") == old_line
  tab.click("Close")
  plain_dive(tab, "Reverse", 0)
  tab.reload()
  tab.click("Dive book")
  expect text_of(tab, ".dive-book td")
    == "{old_line} | Forward Jump | 100 | the Plain Heron | 1.0 | 30"
}

test "a book with a count that no fall can reach is warned about, and set aside" {
  set_time_limit(120s)
  (somersaults, twists) = each((9_000_000_000_000_000_000, 0), (0, 45), (45, 0))
  damaged = book_of("forward", somersaults, twists, 57)
  tab = open_page(:contest, book: damaged)
  tab.click("Dive book")
  expect text_of(tab, ".dive-book p") == warning
  tab.click("Close")
  expect tab.is_visible(warning)
  plain_dive(tab, "Forward", 0)
  expect text_of(tab, ".masthead .badge") == "1" and not tab.is_visible(warning)
  expect tab.stored(:local, "dive-book.unread") == damaged
}

// These are the ends of what each number may be, and what's just beyond them. The dive is saved
// twice, which play never does.
test "whatever numbers a saved book has, every screen shows it or warns that it can't" {
  set_time_limit(120s)
  most = Int.max_value()
  for (somersaults, twists, award, total, is_readable) in [
    (0, 0, 0, 0, true),
    (44, 44, 60, most, true),
    (-1, 0, 0, 0, false),
    (0, -1, 0, 0, false),
    (0, 0, -1, 0, false),
    (0, 0, 0, Int.min_value(), false),
    (most, 0, 0, 0, false),
    (0, most, 0, 0, false),
    (0, 0, most, 0, false),
  ] {
    feat = feat_of("inward", somersaults, twists, award)
    record = "\{\"ledge\":\"harbor\",\"total\":{total}}"
    tab = open_page(:contest, book: "\{\"feats\":[{feat},{feat}],\"records\":[{record},{record}]}")
    tab.click("Ledges")
    expect tab.is_visible(warning) != is_readable
    expect tab.count(css(".best")) == (if is_readable { 1 } else { 0 })
    tab.click("Dive book")
    expect tab.count(css(".dive-book td")) == (if is_readable { 10 } else { 0 })
    tab.close()
  }
}

test "a book with 44 of each count opens" {
  set_time_limit(120s)
  tab = open_page(:contest, book: book_of("forward", 44, 44, 57))
  tab.click("Dive book")
  expect text_of(tab, ".dive-book td").starts_with("Forward 22 Somersaults, 22 Twists | 51(44)(44)")
  expect not tab.is_visible(warning)
}

// As text, "10" would come before "9½", and "½" after them both.
test "the book writes any marks with the half, and sorts them by value" {
  set_time_limit(120s)
  awards = [19, 60, 1, 57, 0, 20, 2, 5]
  feats = List.filled_by(awards.size, i => feat_of("forward", i, 0, awards[i]))
  tab = open_page(:contest, book: "\{\"feats\":[{feats.join(",")}]}")
  tab.click("Dive book")
  marks = ".dive-book td:last-child"
  tab.click("Best of 30")
  expect text_of(tab, marks) == "0 | ½ | 1 | 2½ | 9½ | 10 | 28½ | 30"
  tab.click("Best of 30")
  expect text_of(tab, marks) == "30 | 28½ | 10 | 9½ | 2½ | 1 | ½ | 0"
}

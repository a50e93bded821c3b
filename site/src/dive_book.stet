// Keeps the dive book in the browser, and shows it.
import fields
import icons { Icon }
import json
import storage
import extra/data_table
import widgets/dialog
import ./mode
import ./rules/book { Book, Feat }
import ./rules/contest { Contest }
import ./rules/judging { Award }
import ./rules/naming { in_halves }

const storage_key = "dive-book"

live saved = storage.slot(storage_key, Book())
pub live book = @saved.value

pub fn note_latest(contest: Contest) {
  if not @saved.has_failed {
    @saved.change(it => it.note_latest(contest))
    return
  }

  // After a refused save the slot keeps this tab's dives, but stops following other tabs, and won't
  // `change` what they've saved. So their book is read here, and the two are saved as one.
  var whole = copy @book
  if read_saved() is some(theirs) { whole.take_in(theirs) }
  whole.note_latest(contest)
  @saved.set(whole)
}

// This is none if there's no book, or one that can't be read. Saving sets such a book aside.
fn read_saved() -> Book? { json.try_decode<Book>(try Storage.get(:local, storage_key)) }

pub view BookButton(disabled: Bool) {
  var is_open = false

  <button class="ghost small" aria-label="Dive book" disabled={disabled} on.click={@is_open = true}>
    <Icon name={icons.book_open}/>
    <span class="wide-only">"Dive book"</span>
    <span class="badge">"{@book.feats.size}"</span>
  </button>
  if @is_open {
    <dialog.Dialog class="dive-book" aria-label="Your dive book" on.close={@is_open = false}>
      <header>
        <h2>"Your dive book"</h2>
        <button class="ghost icon" aria-label="Close" on.click={@is_open = false}>
          <Icon name={icons.x}/>
        </button>
      </header>
      <Feats/>
    </dialog.Dialog>
  }
}

pub view UnreadWarning() {
  if @saved.is_unreadable {
    <p class="alert warning" role="alert">
      "Your saved dive book can’t be read. Your next dive "
      if mode.is_practice { "in a contest " }
      "will set it aside and begin a new one."
    </p>
  }
}

type Tenths = Decimal(1)

data Line { number: Text, title: Text, nickname: Text, difficulty: Tenths, marks: Award }
Line is fields.Fields

fn line_for(feat: Feat) -> Line {
  claim never panics

  Line {
    number: feat.name.number(),
    title: feat.name.title(),
    nickname: feat.name.nickname(),
    difficulty: Tenths.units(feat.name.difficulty()),
    marks: feat.best_award,
  }
}

view Feats() {
  live lines = @book.feats.map(feat => line_for(feat))
  live columns = [
    data_table.column("title", "Dive", width: 290),
    data_table.column("number", "No.", width: 90),
    data_table.column("nickname", "Known as", width: 200),
    data_table.column("difficulty", "Difficulty", width: 110, numeric: true),
    data_table.column("marks", "Best of 30", width: 110, numeric: true),
  ]
  live table = data_table.table(
    @lines,
    line => line.number,
    @columns,
    default_sort: "-difficulty",
    is_paged: false,
  )

  if @saved.is_unreadable {
    <UnreadWarning/>
  } else if @lines.is_empty() {
    <p>"Nothing yet. Each new dive that you do in a contest is written down here."</p>
  } else {
    <data_table.Table table={@table} label="Dives" style.max-height="60dvh">
      view cell(line, field) {
        if field == "marks" { {in_halves(line.marks)} } else { {@table.cell_text(line, field)} }
      }
    </data_table.Table>
  }
}

// A dialog for the days on which the stakes were read.
import icons { Icon }
import time { Date }
import widgets/dialog
import ../book

pub view VisitsButton() {
  var is_open = false

  <button class="small" on.click={@is_open = true}><Icon name={icons.calendar}/>"Visits"</button>
  if @is_open {
    <dialog.Dialog aria-label="Visits" on.close={@is_open = false}>
      <div class="stack">
        <h2>"Visits"</h2>
        <p class="note">
          "The season runs from the first visit to the last, and a stake counts only if it was read on both."
        </p>
        for visit, date in book.survey.visits key "{date}" { <Visit visit={visit} date={date}/> }
        <NewVisit/>
        <button class="primary" on.click={@is_open = false}>"Close"</button>
      </div>
    </dialog.Dialog>
  }
}

// A date passes through other dates as it's typed, so it's only moved when the form is sent.
view Visit(visit: Size, date: Date) {
  var typed: Date? = date

  // The second half of a double click would land on the next visit's button.
  fn remove(click: PointerEvent) {
    if click.click_count <= 1 { book.change(:remove_visit(visit)) }
  }

  <form class="cluster" on.submit={book.change(:move_visit(visit, @typed else return))}>
    <input type="date" required aria-label="Date of visit {visit + 1}" value={edit @typed}/>
    <button
      aria-label="Move visit {visit + 1}"
      class.primary={@typed != date}
      disabled={@typed == date}
    >
      "Move"
    </button>
    <button type="button" aria-label="Remove visit {visit + 1}" on.click={remove(event)}>
      "Remove"
    </button>
  </form>
}

view NewVisit() {
  var typed: Date? = none

  <form
    class="cluster"
    on.submit={if book.change(:add_visit(@typed else return)) { @typed = none }}
  >
    <input type="date" aria-label="Date of a new visit" value={edit @typed}/>
    <button disabled={@typed is none}>"Add visit"</button>
  </form>
}

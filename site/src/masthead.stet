// The page's title, and the buttons that act on the whole survey.
import icons { Icon }
import locale
import uploads
import widgets/menus
import ./book
import ./survey_files
import ./rules/sample

pub view Masthead() {
  <header class="masthead">
    <h1>"Stake readings to ice loss"</h1>
    <div class="cluster tools">
      <button
        class="ghost icon small"
        aria-label="Undo"
        data-tip="Undo"
        disabled={not book.can_undo}
        on.click={book.step_back()}
      >
        <Icon name={icons.undo_2}/>
      </button>
      <button
        class="ghost icon small"
        aria-label="Redo"
        data-tip="Redo"
        disabled={not book.can_redo}
        on.click={book.step_forward()}
      >
        <Icon name={icons.redo_2}/>
      </button>
      <uploads.DropZone on.files={open_first(value)}>
        <uploads.FileButton
          class="ghost small"
          accept=".json"
          multiple={false}
          on.files={open_first(value)}
        >
          "Open"
        </uploads.FileButton>
      </uploads.DropZone>
      <SurveyMenu/>
    </div>
    <p>
      "What did the summer cost the glacier, and which stake does that lean on?"
      if book.survey.glacier == sample.survey().glacier { " This one is made up." }
    </p>
    if book.is_unreadable {
      <p class="alert warning" role="alert">
        "The survey saved in this browser couldn't be read, so this is the example."
      </p>
    }
  </header>
}

fn open_first(chosen: [File]) { survey_files.open_survey(chosen.first() else return) }

view SurveyMenu() {
  <menus.Menu class="small">
    view label() { "Survey" <Icon name={icons.chevron_down}/> }
    <menus.MenuItem on.click={survey_files.download_working()}>
      "Download the working as CSV"
    </menus.MenuItem>
    <menus.MenuItem on.click={survey_files.download_survey()}>
      "Save the survey to a file"
    </menus.MenuItem>
    <menus.MenuItem on.click={book.replace_with(sample.blank(locale.local_date(Clock.now())))}>
      "Start a blank survey"
    </menus.MenuItem>
    <menus.MenuItem on.click={book.replace_with(sample.survey())}>
      "Go back to the example"
    </menus.MenuItem>
  </menus.Menu>
}

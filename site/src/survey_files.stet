// Takes the survey and its working out of the browser, and brings a survey back.
import browser
import json
import widgets/toasts
import ./book
import ./rules/changes { Refusal }
import ./rules/report
import ./rules/survey { Survey }

// A real survey is a few kilobytes, so anything this large was picked by mistake.
const largest_file = 1_000_000

pub fn download_working() {
  Files.download(File([report.as_csv(book.worked)], "ice-loss-working.csv"))
}

pub fn download_survey() {
  Files.download(File([json.encode(book.survey)], "stake-survey.json"))
}

pub action open_survey(file: File) {
  restart if running

  text = if Files.size(file) <= largest_file { await Files.read_text(file) } else { none }
  if text is some(contents) and json.try_decode<Survey>(contents) is some(opened) {
    if opened.fits_page() {
      book.replace_with(opened)
    } else {
      toasts.show(Refusal.too_large.message, kind: :error)
    }
  } else {
    toasts.show("That isn't a survey that this page saved.", kind: :error)
  }
}

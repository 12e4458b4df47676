// Starting a new airline, which the top bar and the season's closing dialog both offer.
import widgets/dialog
import ../selection
import ../session

pub action ask_to_start() {
  skip if running

  if await dialog.confirm(
    "Start a new airline?",
    detail: "This one will be gone for good.",
    accept: "Start again",
    is_destructive: true,
  ) {
    session.start_again()
    selection.let_go()
    selection.open(:city)
  }
}

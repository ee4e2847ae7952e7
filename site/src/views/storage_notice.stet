// Warns that the entries couldn't be saved, or that the saved ones couldn't be read.
import ../entries

pub view StorageNotice() {
  if entries.is_unsaved {
    <p class="alert danger storage-notice" role="alert">
      "Your entries couldn't be saved in this browser, so your latest changes will be lost when "
      "this page closes or reloads."
    </p>
  }
  if entries.is_unreadable {
    <p class="alert danger storage-notice" role="alert">
      "The entries saved in this browser couldn't be read"
      if entries.ledger.size() == 0 { ", so none of them is counted." } else { "." }
    </p>
  }
}

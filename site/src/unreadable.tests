// Which saved entries can't be read, and what the page does while they can't.
import test_tabs { BrowserTab, css, open_tab, wait }
import ./driving { download, enter, open_file, open_home, open_sheet }
import ./entries { saved_sale, unsaved }
import ./reading { entry_addresses, table_rows, tally }

with test_tabs

const warning = "The entries saved in this browser couldn't be read, so none of them is counted."
const cant_add = "Nothing can be added while the entries saved in this browser can't be read. \"Remove all\", under \"Your entries\", lets you start again."
const weaver_file = "address,entry,year,month,price\n8 Weaver Row,sale,2021,3,268000\n"

fn saved_text(tab: BrowserTab) -> Text? { tab.stored(:unsent, "entries") }

// Returns the whole of the saved text too.
fn with_two_entries() -> (BrowserTab, Text) {
  tab = open_sheet("20 Spindle Way")
  enter(tab, "Sale", "Jun 2025", price: "$440,000")
  open_home(tab, "5 Ridge Road")
  enter(tab, "Renovation", "Jan 2021")
  tab.click("Close")
  (tab, saved_text(tab) else panic("nothing was saved"))
}

fn cut_short(text: Str) -> Text { text[..text.size - 10] }

fn enter_weaver_sale(tab: BrowserTab, price: Str = "$268,000") {
  open_home(tab, "8 Weaver Row")
  enter(tab, "Sale", "Mar 2021", price: price)
}

test "saved entries that break the rules aren't counted, and the page says so" {
  set_time_limit(120s)
  tab = open_tab("/")
  tab.store(:unsent, "entries", saved_sale())
  expect tally(tab).starts_with("5,070 9,123 ")
  for broken in [
    Text("not JSON"),
    saved_sale(home_id: 5070),
    saved_sale(month: 96),
    saved_sale(price: 9999),
    saved_sale(price: none),
    saved_sale(kind: "renovation"),
    saved_sale(kind: "correction"),
    saved_sale(kind: "set_aside", price: none),
    saved_sale(home_id: 511, kind: "set_aside", month: 95),
  ] {
    tab.store(:unsent, "entries", broken)
    tab.reload()
    open_home(tab, "8 Weaver Row")
    expect tally(tab).starts_with("5,070 9,122 ") and tab.has_text(css(".home"), "couldn't be read")
  }
}

test "an entry and a file are refused, and the entries count again once they can be read" {
  (tab, whole) = with_two_entries()
  tab.store(:unsent, "entries", cut_short(whole))
  tab.reload()
  enter_weaver_sale(tab)
  expect saved_text(tab) == cut_short(whole)
  expect tab.texts(css(".entry-form [role=alert]")) == [cant_add]
    and tab.value("Price") == "$268,000"
  tab.click("Close")
  expect open_file(tab, weaver_file) == [cant_add]
  expect tally(tab).starts_with("5,070 9,122 ")
  tab.reload()
  expect tab.is_visible(warning) and tab.count(css(".storage-notice")) == 1
  expect saved_text(tab) == cut_short(whole)

  tab.store(:unsent, "entries", whole)
  tab.reload()
  expect entry_addresses(tab) == ["5 Ridge Road", "20 Spindle Way"] and not tab.is_visible(warning)
  expect tally(tab).starts_with("5,070 9,123 ")
}

test "Remove all says that they'll be discarded, and only a yes discards them" {
  (tab, whole) = with_two_entries()
  tab.store(:unsent, "entries", cut_short(whole))
  tab.reload()
  before = tab.screen()
  tab.click("Remove all")
  expect tab.has_text(css("dialog"), "The unreadable entries will be discarded.")
  if each(true, false) { tab.click("Cancel") } else { tab.press("escape") }
  expect tab.screen() == before and saved_text(tab) == cut_short(whole)

  tab.click("Remove all")
  tab.click("Remove them all")
  expect not tab.is_visible(warning) and tab.is_disabled("Remove all")
  enter_weaver_sale(tab)
  tab.reload()
  expect table_rows(tab, ".entry-rows")
    == ["8 Weaver Row Millside | Sale in Mar 2021 | $268,000 | "]
}

test "a bad price or a bad file gets the same refusal, which goes once they can be read" {
  (tab, whole) = with_two_entries()
  tab.store(:unsent, "entries", cut_short(whole))
  for file in [concat(["not a header"]), concat([""]), [u8(0xff), 0xfe, 0xfd]] {
    expect open_file(tab, file) == [cant_add]
  }

  enter_weaver_sale(tab, price: "12")
  expect tab.texts(css(".entry-form [role=alert]")) == [cant_add]
  tab.store(:unsent, "entries", whole)
  expect not tab.has_text(css("body"), cant_add) and tally(tab).starts_with("5,070 9,123 ")
}

test "an entry is taken if they've become readable, even before this tab has heard of it" {
  (tab, whole) = with_two_entries()
  tab.store(:unsent, "entries", cut_short(whole))
  tab.store(:unsent, "entries", whole, is_heard: false)
  enter_weaver_sale(tab)
  tab.reload()
  expect entry_addresses(tab) == ["8 Weaver Row", "5 Ridge Road", "20 Spindle Way"]
}

test "if they go bad after a failed save, the tab's own entries still count and can be downloaded" {
  tab = open_sheet("20 Spindle Way")
  enter(tab, "Sale", "Jun 2025", price: "$440,000")
  tab.set_storage_full(true)
  enter_weaver_sale(tab)
  tab.set_storage_full(false)
  damaged = cut_short(saved_text(tab) else panic("nothing was saved"))
  tab.store(:unsent, "entries", damaged)
  enter(tab, "Renovation", "Jan 2022")
  expect tab.texts(css(".home [role=alert]"))
    == [unsaved, "The entries saved in this browser couldn't be read.", cant_add]
  expect tally(tab).starts_with("5,070 9,124 ")
  tab.click("Close")
  expect download(tab) == ["20 Spindle Way,sale,2025,6,440000", "8 Weaver Row,sale,2021,3,268000"]
  expect saved_text(tab) == damaged
}

test "Remove all asks again if they go bad, or come back, while it's asking" {
  (tab, whole) = with_two_entries()
  (first, second) = each((whole, cut_short(whole)), (cut_short(whole), whole))
  tab.store(:unsent, "entries", first)
  tab.click("Remove all")
  tab.store(:unsent, "entries", second, is_heard: each(true, false))
  tab.click("Remove them all")
  expect saved_text(tab) == second
  expect tab.has_text(css("dialog"), "will be discarded") == (second != whole)
  wait(1s)
  tab.click("Remove them all")
  expect entry_addresses(tab) == [] and not tab.is_visible(warning)
}

test "a yes leaves no copy of them, and lets each tab start again, even after a failed save" {
  (tab, whole) = with_two_entries()
  other = open_tab("/")
  tab.set_storage_full(true)
  if each(true, false) {
    enter_weaver_sale(tab)
    tab.click("Close")
  }

  tab.set_storage_full(false)
  for it in [tab, other] { it.store(:unsent, "entries", cut_short(whole)) }
  tab.click("Remove all")
  tab.click("Remove them all")
  expect tab.stored_keys(:unsent) == ["entries"]
  enter_weaver_sale(other)
  for it in [tab, other] {
    expect entry_addresses(it) == ["8 Weaver Row"] and it.count(css(".storage-notice")) == 0
  }
}

// How the page stands when the text goes bad. A frozen tab doesn't hear of another's write.
type Timing = before_loading | heard | unheard | with_an_unsaved_entry

type Control = entry | file | removal | remove_all_declined

test "no control replaces saved text that can't be read, whenever and however it went bad" {
  set_time_limit(120s)
  (tab, whole) = with_two_entries()
  timing = each(Timing.all)
  if timing is :with_an_unsaved_entry {
    tab.set_storage_full(true)
    tab.click("Remove the renovation of 5 Ridge Road in Jan 2021")
    tab.set_storage_full(false)
  }

  control = each(Control.all)
  for damaged in [cut_short(whole), "", whole.replace("renovation", "demolition")] {
    tab.store(:unsent, "entries", damaged, is_heard: timing is not :unheard)
    if timing is :before_loading { tab.reload() }
    match control {
      :entry => {
        enter_weaver_sale(tab)
        tab.click("Close")
      }
      :file => _ = open_file(tab, weaver_file)
      :removal => if not entry_addresses(tab).is_empty() {
        tab.click("Remove the sale of 20 Spindle Way in Jun 2025")
      }
      :remove_all_declined => {
        tab.click("Remove all")
        expect tab.has_text(css("dialog"), "The unreadable entries will be discarded.")
        tab.click("Cancel")
      }
    }

    expect saved_text(tab) == damaged and not entry_addresses(tab).has("8 Weaver Row")
    expect tab.has_text(css(".entries"), "couldn't be read")
    tab.store(:unsent, "entries", whole)
  }
}

// Why an entry or a line of a file is refused, in words.
import ../entries { Problem }
import ../rules/calendar { first_year, last_year, month_name }
import ../rules/entry_file { Fault, header }
import ../rules/ledger { Refusal, highest_price, lowest_price, most_entries }
import ../rules/typed_price { BadPrice }
import ./wording { dollars }

// A refusal for unreadable entries is only shown for as long as they can't be read.
pub fn explain_problem(problem: Problem) -> Text? {
  match problem {
    :unreadable if not entries.is_unreadable => none
    :unreadable => `Nothing can be added while the entries saved in this browser can't be read. "Remove all", under "Your entries", lets you start again.`
    :not_text =>
      "Nothing was taken, since that file couldn't be read as text. Save it as CSV in UTF-8."
    :bad_price(it) => explain_price(it)
    :refused(it) => explain_refusal(it)
  }
}

fn explain_refusal(refusal: Refusal) -> Text {
  match refusal {
    :second(spot) if spot.kind is :set_aside =>
      "This home's sale in {month_name(spot.month)} is already set aside."
    :second(spot) => "This home already has a {spot.kind.noun} in {month_name(spot.month)}."
    :nothing_to_correct(month) =>
      "The town's records have no sale of this home in {month_name(month)} to correct."
    :nothing_to_set_aside(month) => "The town's records have no sale of this home in {month_name(month)} to set aside. If you entered one, remove it instead."
    :same_price => "That's the price on record, so there's nothing to correct."
    :too_many => "There can be no more than {most_entries.with_commas()} entries."
  }
}

fn explain_price(problem: BadPrice) -> Text {
  match problem {
    :missing => "It needs a price."
    :not_dollars => "A price has to be in whole dollars, such as $431,000."
    :out_of_range => "A price has to be from {dollars(lowest_price)} to {dollars(highest_price)}."
  }
}

pub fn explain_fault(fault: Fault) -> Text {
  match fault {
    :not_csv(kind) => "The file can't be read from here on, since {kind.message()}."
    :no_header => "The file has to begin with the header {header.join(",")}."
    :extra_fields => "It has more than five fields. A field that has a comma needs quotes round it."
    :unknown_address => "That isn't the whole address of any home."
    :unknown_kind => "The entry has to be sale, renovation, correction or set aside."
    :unknown_month =>
      "The year has to be from {first_year} to {last_year}, and the month from 1 to 12."
    :unwanted_price(kind) => "A {kind.noun} can't have a price."
    :bad_price(problem) => explain_price(problem)
    :refused(refusal) => explain_refusal(refusal)
  }
}

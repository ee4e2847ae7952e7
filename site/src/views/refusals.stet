// Why an entry is refused, in words.
import ../rules/calendar { month_name }
import ../rules/ledger { Refusal, highest_price, lowest_price, most_entries }
import ../rules/typed_price { BadPrice }
import ./wording { dollars }

pub fn explain_refusal(refusal: Refusal) -> Text {
  match refusal {
    :second(spot) => "This home already has a {spot.kind.name} in {month_name(spot.month)}."
    :nothing_to_correct(month) =>
      "The town's records have no sale of this home in {month_name(month)} to correct."
    :same_price => "That's the price on record, so there's nothing to correct."
    :too_many => "There can be no more than {most_entries.with_commas()} entries."
  }
}

pub fn explain_price(problem: BadPrice) -> Text {
  match problem {
    :missing => "It needs a price."
    :not_dollars => "A price has to be in whole dollars, such as $431,000."
    :out_of_range => "A price has to be from {dollars(lowest_price)} to {dollars(highest_price)}."
  }
}

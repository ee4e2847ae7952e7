// A period's verdict, in words.
import ../rules/calendar { quarter_name }
import ../rules/comparison { Verdict, compare }
import ../rules/market { Market }
import ../rules/period { Period }
import ../rules/renovation { Renovation, renovation_behind }
import ./sale_words { SaleWords, words_for_period }
import ./wording { movement }

table explain(verdict: Verdict, words: SaleWords) -> Text {
  :no_sales      | _ => "Nothing {words.sold} in one of those two quarters. Try another period, or more homes."
  :no_index      | _ => "No chain of pairs connects both ends of this period to the starting quarter."
  :too_few_pairs | _ => "There are too few pairs here to check the median by. Try more homes."
  :agree         | _ => "The two roughly agree, so here the median is a fair guide to what homes are worth."
  :unclear       | _ => "Different homes pulled the median away from the index. The pairs are too few to say which way values went."
  :only_mix      | _ => "The median moved because different homes were selling. On the whole, values hardly changed."
  :hidden        | _ => "Values moved, but a change in which homes were selling hid that from the median."
  :opposite      | _ => "Different homes were selling, and that sent the median the wrong way."
  :overstated    | _ => "Values did move, but a change in which homes were selling exaggerated it."
  :understated   | _ => "Values moved further than the median shows, since different homes were selling."
}

fn explain_renovation(renovation: Renovation) -> Text {
  match renovation {
    :part_of_gap(growth) =>
      "Renovated homes are part of the gap. Without them, the median {movement(growth)}."
    :every_sale_in(quarter) => "Every home sold in {quarter_name(quarter)} had been renovated."
  }
}

pub fn verdict_words(market: Market, period: Period) -> Text {
  sentence = explain(compare(market, period).verdict(), words_for_period(market, period))
  renovation = renovation_behind(market, period) else return sentence
  "{sentence} {explain_renovation(renovation)}"
}

// The headline always leaves room for this.
pub const longest_verdict: Text =
  "{explain(:unclear, :plain)} {explain_renovation(:part_of_gap(2.0))}"

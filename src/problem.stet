// Why the package refused its input. Places, links and predictors are numbered from 0.
pub type Problem =
  | unknown_place(Int)
  | bad_weight(Int)
  | self_link(Int)
  | repeated_link(Int, Int)
  | no_links
  | wrong_value_count
  | bad_value(Int)
  | no_variation
  | runaway_influence
  | bad_predictor(Int)
  | too_few_places(Int)
  | redundant_predictor(Int)
  | redundant_neighbors
  | no_noise
  | overflow
  | no_such_place(Int)

pub Problem is Shown {
  fn text(self) -> Text {
    match self {
      :unknown_place(link) => "link {link} names a place that doesn't exist"
      :bad_weight(link) => "the weight of link {link} is negative or isn't finite"
      :self_link(link) => "link {link} makes a place its own neighbor"
      :repeated_link(from, to) => "place {from} is linked to place {to} more than once"
      :no_links => "no place has a neighbor"
      :wrong_value_count => "there has to be exactly one value for each place"
      :bad_value(place) => "the value of place {place} isn't finite"
      :no_variation => "no two places have different values"
      :runaway_influence => "the best fit has an influence so strong that its echoes never fade"
      :bad_predictor(index) => "predictor {index} needs exactly one finite number for each place"
      :too_few_places(needed) => "this model needs at least {needed} places"
      :redundant_predictor(index) => "predictor {index} or its lag adds nothing to those before it"
      :redundant_neighbors => "the predictors already give the neighbors' values exactly"
      :no_noise => "the model fits the values exactly, so no fit is the most likely"
      :overflow => "a total or a result is too large for a float, so use other units"
      :no_such_place(number) => "there's no place {number}, but it's on the watch list"
    }
  }
}

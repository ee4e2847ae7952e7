import ../rules/selection { Group }

// A group's place on the color ramp in style.css, which darkens from 0 to 5 as homes get pricier.
pub fn tone_of(group: Group) -> Int {
  match group {
    :neighborhood(it) => Int(it)
    :size(it) => Int(it) * 5 / 2
    :home_type(it) => Int(it) * 5 / 2
  }
}

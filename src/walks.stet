// A matched walk, with all that's known about it before any wait is tried.
import ./hindsight { Review }
import ./matching { Matching, Route }

// A copy of a walk is cheap, since it shares what's large.
pub type Walk {
  // This is the file's name, without its folders.
  pub readonly name: Text,
  pub readonly matching: Frozen<Matching>,
  pub readonly final_route: Frozen<Route>,
  pub readonly review: Frozen<Review>,
}

pub fn Walk.new(name: Str, take matching: Matching) -> Walk {
  final_route = matching.final_route()
  review = Review(matching, final_route)
  Walk {
    name,
    matching: Frozen.of(matching),
    final_route: Frozen.of(final_route),
    review: Frozen.of(review),
  }
}

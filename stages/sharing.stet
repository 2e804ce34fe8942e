// Keeps the caller's distance function, so that clusterings can share whatever it carries.

// A constant can't hold a Frozen. So a function with no settings, which costs nothing to copy, is
// left out of one, and its clustering can be a constant.
pub type KeptDistance<Item: Owned> = bare(Holder<Item>) | shared(Frozen<Holder<Item>>)

type Holder<Item: Owned> { distance: fn(Item, Item) -> F64 }

pub fn keep<Item: Owned>(take distance: fn(Item, Item) -> F64) -> KeptDistance<Item> {
  claim identical(result.function(), old distance)

  // Stet shows a stored function with this mark in place of each argument that's stored with it.
  has_settings = "{distance}".contains("…")
  if has_settings { :shared(Frozen.of(Holder { distance })) } else { :bare(Holder { distance }) }
}

pub fn KeptDistance.between(self, first: Item, second: Item) -> F64 {
  match self {
    :bare(holder) => holder.distance(first, second)
    :shared(holder) => holder.distance(first, second)
  }
}

pub spec fn KeptDistance.function(self) -> fn(Item, Item) -> F64 {
  match self {
    :bare(holder) => holder.distance
    :shared(holder) => holder.distance
  }
}

// The five-by-five hole, and the two sides that weave it.

pub type Side = across | down

pub fn Side.other(self) -> Side {
  if self is :across { :down } else { :across }
}

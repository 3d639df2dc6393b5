// The two schools that are being compared.
import json { Json }

pub type Side = first | second
pub Side is Json

pub table Side.other(self) -> Side {
  :first  => :second
  :second => :first
}

// One value for each school.
pub data Both<T> { first: T, second: T }
pub Both<T: Json> is Json

pub fn Both.at(self, side: Side) -> edit T {
  match side {
    :first => @first
    :second => @second
  }
}

pub fn both<T: Owned>(value_for: fn(Side) -> T) -> Both<T> {
  Both { first: value_for(:first), second: value_for(:second) }
}

// What a clerk can be asked to confirm, by a parameter in the query.
import error
import server/http
import server/row_ids { Id }
import ./access { Batches }

// Why a request was refused until it's confirmed.
pub type Needed = numbers(position: Int) | digits | repeat(of: Id<Batches>)

// Each parameter has a record of its own, so that an odd value for one changes nothing else.
pub data Numbers is http.Query { numbers_confirmed: Text? = none }
pub data Digits is http.Query { digits_confirmed: Text? = none }
pub data Repeat is http.Query { repeat_confirmed: Text? = none }

pub trait Parameter { value(self) -> Str? }

pub Numbers is Parameter {
  fn value(self) -> Str? { @numbers_confirmed }
}

pub Digits is Parameter {
  fn value(self) -> Str? { @digits_confirmed }
}

pub Repeat is Parameter {
  fn value(self) -> Str? { @repeat_confirmed }
}

// Only the exact value `true` confirms. One that can't be read is the same as none.
pub fn is_given<P: Parameter + http.Input>(query: http.Later<P>) -> Bool {
  sent = query.read() catch error.Error { status: 400, .. } { return false }
  sent.value() == "true"
}

// What a clerk's new password may be, beyond the rules that server/account applies to a change.
import error
import format
import unicode
import server/account
import server/http

// A password as it was sent. Unlike an `account.Password` it can be compared, but only in this
// module, and it still can't be logged or put in a reply.
pub type Typed { text: Text }

pub Typed is format.Password {
  fn typed(take text: Text) -> Typed { Typed { text } }
  fn told_to(self, _test: format.ForATest) -> Str { @text }
}

pub fn Typed.for_account(self) -> account.Password { account.Password.new(@text) }

pub type Refusal = is_name | is_current

// Returns why this can't take the place of `current`, as the password of the clerk with this name.
pub fn Typed.refusal(self, current: Typed, name: Str) -> Refusal? {
  claim if result is none { unicode.nfc(@text) != unicode.nfc(current.text) }

  if @is_name(name) {
    :is_name
  } else if @as_hashed() == current.as_hashed() {
    :is_current
  } else {
    none
  }
}

// Says whether the password that a sign-in came with is this name.
pub fn is_name_in(request: http.Request, name: Str) -> Bool {
  // A password that can't be read as text has a NUL, which no name has.
  text = account.text_in(request, "password") catch error.Error { status: 400, .. } { return false }
  Typed { text }.is_name(name)
}

// The library hashes this form, so a password matches however its accents are encoded.
fn Typed.as_hashed(self) -> Text { unicode.nfc(@text) }

// This is as loose as the library is when a clerk is added. Going through both cases makes one
// letter of all its forms, such as i, I and the Turkish İ and ı.
fn Typed.is_name(self, name: Str) -> Bool {
  unicode.upper(unicode.lower_simple(unicode.trim(@as_hashed()))) == name.upper_ascii()
}

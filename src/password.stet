// What a clerk's new password may be, beyond the rules that server/account applies to a change.
import format
import unicode
import server/account

// A password as it was sent. Unlike an `account.Password` it can be compared, but only in this
// module, and it still can't be logged or put in a reply.
pub type Typed { text: Text }

pub Typed is format.Password {
  fn typed(take text: Text) -> Typed { Typed { text } }
  fn told_to(self, _test: format.ForATest) -> Str { @text }
}

pub fn Typed.for_account(self) -> account.Password { account.Password.new(@text) }

// This is as loose as the library is when a clerk is added. Going through both cases makes one
// letter of all its forms, such as i, I and the Turkish İ and ı.
pub fn Typed.is_name(self, name: Str) -> Bool {
  unicode.upper(unicode.lower_simple(unicode.trim(unicode.nfc(@text)))) == name.upper_ascii()
}

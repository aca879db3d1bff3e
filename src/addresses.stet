// A friend is found by their email address, which two people seldom spell alike.
import smtp
import unicode
import server/account
import server/members { Member, Members }

// Whether an account could have this address. `email.Email` would refuse some that can.
pub fn is_valid(address: Str) -> Bool { account.is_email(address) }

// The spelling that's saved and compared. It's in lower case, and has the ASCII form of a domain
// such as müller.de, since only some browsers convert that.
pub fn canonical(address: Str) -> Text {
  lower = unicode.lower(address)
  parsed = smtp.Address.parse_international(lower) else return lower
  parsed.with_ascii_domain().as_str()
}

// There's at most one, unless an earlier release let each spelling have its own.
pub fn accounts_at(accounts: Members, address: Str) -> List<Member> {
  wanted = canonical(address)
  accounts.list().items.filter(it => canonical(it.name) == wanted)
}

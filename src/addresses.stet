// Accounts and friends are found by email address, which people and browsers spell differently.
import smtp
import unicode
import server/account
import server/members { Member, Members }

// Whether an account could have this address. `email.Email` would refuse some that can.
pub fn is_valid(address: Str) -> Bool { account.is_email(address) }

// The spelling that's saved and compared. Case is ignored just as it is for accounts, where a
// letter such as the Kelvin sign doesn't pass for an ASCII one.
pub fn canonical(address: Str) -> Text {
  if address.is_ascii() { return address.lower_ascii() }
  var folded = ""
  for letter in with_ascii_domain(address).chars {
    lower = unicode.fold_char(letter)
    folded.push_char(if lower.utf8_size() == 1 { letter.lower_ascii() } else { lower })
  }

  folded
}

// Only some browsers turn müller.de into xn--mller-kva.de.
fn with_ascii_domain(address: Str) -> Text {
  (local_part, domain) = address.cut_last('@')

  // smtp wouldn't convert it after a local part that isn't ASCII.
  stand_in = smtp.Address.parse_international("a@{domain else ""}") else return address
  "{local_part}{stand_in.with_ascii_domain().as_str()[1..]}"
}

// The spelling to give the accounts library, which takes a domain's two forms for two addresses. A
// new account gets the ASCII form, so that the library refuses a second.
pub fn for_account(accounts: Members, typed: Str) -> Text {
  address = typed.trim()

  // The search comes first, so that the time taken doesn't show who has an account.
  found = accounts_at(accounts, address)
  if accounts.by_name(address) is not none { return address }
  found.first()?.name else with_ascii_domain(address)
}

// There's at most one, unless an earlier release let each spelling have its own.
pub fn accounts_at(accounts: Members, address: Str) -> List<Member> {
  wanted = canonical(address)
  accounts.list().items.filter(it => canonical(it.name) == wanted)
}

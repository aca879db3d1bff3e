// Where scenes get their users. Someone named "ann" has the address ann@example.com.
import calls
import test_tabs { BrowserTab, open_blank_tab }
import server/scenarios { Reply, TestClient, anonymous, as_user, checkpoint }
import ../account
import ../people
import ../profiles { Details }
import ../reset
import ../roles { Role }
import ../roster
import ./mail { mailed_code }

// `Server.FILE.NAME(…)` makes the call that the page would. A client's `send` sends it and returns
// the result, or fails as it would on the page. `post_call` returns the whole reply.
pub fn joined(name: Str) -> TestClient {
  since = checkpoint()
  _ = post_join(name, none)
  as_user(name).with_login(post_join(name, mailed_code(since, name)))
}

pub fn post_join(name: Str, code: Text?) -> Reply {
  anonymous().post_call(Server.account.join(name, "{name}@example.com", "a-password", code))
}

// The settings in `play` add an admin, who is `signed_in("admin")`.
pub fn signed_in(name: Str) -> TestClient {
  signing_in = Server.account.sign_in("{name}@example.com", "a-password")
  as_user(name).with_login(anonymous().post_call(signing_in))
}

// Returns someone whom the admin has invited, and their account's id.
pub fn invited(name: Str, role: Role = :volunteer) -> (TestClient, Text) {
  (admin, since) = (signed_in("admin"), checkpoint())
  admin.send(Server.people.invite(name, "{name}@example.com", role))
  anonymous().send(Server.reset.set_password(mailed_code(since, name), "a-password"))
  (signed_in(name), id_of(admin, name))
}

pub fn id_of(staff: TestClient, name: Str) -> Text {
  everyone = staff.send(Server.roster.list())
  copy (everyone.first_where(it => it.email == "{name}@example.com") else panic("not listed")).id
}

// Returns someone who has joined and entered their age.
pub fn enrolled(name: Str, age: Int) -> TestClient {
  volunteer = joined(name)
  volunteer.send(Server.profiles.enroll(Details { name, age }))
  volunteer
}

// ## At any address

// Returns the code in the mail that a call sends.
pub fn code_from(call: calls.ExportCall<()>) -> Text {
  since = checkpoint()
  anonymous().send(call)
  mailed_code(since)
}

pub fn join_at(address: Str, name: Str = "New") -> Reply {
  code = code_from(Server.account.join(name, address, "a-password", none))
  anonymous().post_call(Server.account.join(name, address, "a-password", code))
}

// It fails if nobody can join with that address.
pub fn enrolled_at(address: Str) -> TestClient {
  volunteer = as_user(address).with_login(join_at(address))
  volunteer.send(Server.profiles.enroll(Details { name: "New", age: 30 }))
  volunteer
}

// ## Through the page

pub fn join_by_form(tab: BrowserTab, name: Str) {
  tab.click("Create an account")
  tab.type("Email", "{name}@example.com")
  tab.type("Name", name)
  tab.type("Password", "a-password")
  since = checkpoint()
  tab.click("Join")
  tab.type("Code", mailed_code(since, name))
  tab.click("Join")
}

pub fn sign_in_by_form(tab: BrowserTab, name: Str, password: Str) {
  tab.type("Email", "{name}@example.com")
  tab.type("Password", password)
  tab.click("Sign in")
}

pub fn tab_in_london(name: Str) -> BrowserTab {
  tab = open_blank_tab()
  tab.set_time_zone("Europe/London")
  tab.visit("/")
  sign_in_by_form(tab, name, "a-password")
  tab
}

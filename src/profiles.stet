// A volunteer's own name and age.
import calls { Edit }
import server/backend { Tx, User }
import server/private_rows { Private }
import ./access
import ./account
import ./addresses
import ./state { Age, Profile, State, UserName }

pub data Details { name: UserName, age: Age }

// Gives none until the user has entered their age.
export query mine(user: User, db: State) -> Details? {
  profile = try access.own_profile(db, user)
  details_of(db, user, profile)
}

export mutation enroll(user: User, edit db: State, edit tx: Tx, details: Details) {
  claim if succeeds { is_saved(db, user.id, details) }

  member = tx.members.get(user.id) else panic("whoever is signed in has an account")
  access.check_may_volunteer(member)
  if access.own_profile(db, user) is not none {
    fail calls.invalid("You've already entered your details.")
  }

  save(edit db, user, details, addresses.canonical(member.name))
}

export mutation update(user: User, edit db: State, change: Edit<Details>) -> Details {
  claim if succeeds { is_saved(db, user.id, result) }

  profile = access.volunteer(db, user)
  details = change.over(details_of(db, user, profile))
  save(edit db, user, details, profile.email)
  details
}

fn details_of(db: State, user: User, profile: Profile) -> Details {
  name = db.names.get(user.id) else panic("every account has a name")
  Details { name, age: profile.age }
}

fn save(edit db: State, user: User, details: Details, email: Str) {
  if db.is_in_foursome(user.id) {
    fail calls.invalid("Your details can't change while you're in a foursome.")
  }

  if not state.is_readable(details.name) {
    fail calls.invalid("Enter the name that people know you by.", field: "name")
  }

  db.names.put(user.id, details.name)
  db.profiles.put(user.id, Private(user.id, Profile { age: details.age, email }))
}

// The ranking's claims start from the saved ages, so these tie those to what was entered.
spec fn is_saved(db: State, id: Text, details: Details) -> Bool {
  db.age_of(id) == details.age and db.names.row(id) == details.name
}

// Everyone who has an account, and how far each has got, for coordinators.
import fields
import server/backend { Staff }
import server/members { Member }
import ../share/stages { Stage }
import ./access
import ./account
import ./roles { Role }
import ./state { database, State }

pub data Entry {
  id: Text,
  name: Text,
  email: Text,
  age: Int?,
  friend: Text?,
  stage: Stage,
  role: Role,
  is_invited: Bool,
  may_change: Bool,
}

pub Entry is fields.Fields

export query list(staff: Staff) -> List<Entry> {
  db = database.state()
  database.members().list().items.map(member => Entry {
    id: member.id,
    name: account.name_of(db, member.id),
    email: member.name,
    age: access.any_profile(db, staff, member.id).map(profile => Int(profile.age)),
    friend: db.pair_of(member.id).map(((_, it)) => account.name_of(db, it.friend_of(member.id))),
    stage: stage_of(db, member),
    role: roles.with_rank(member.role),
    is_invited: member.invited,
    may_change: access.may_change_account(staff, member),
  })
}

fn stage_of(db: State, member: Member) -> Stage {
  if member.disabled { return :disabled }
  if member.invited { return :invited }
  if roles.is_coordinator(member.role) { return :coordinating }
  if not db.profiles.has(member.id) { return :no_age }
  (_, pair) = db.pair_of(member.id) else {
    return if db.requests.get(member.id)?.is_declined == false { :asked_friend } else { :no_friend }
  }

  if db.last_foursome_of(member.id) is some((_, foursome)) and foursome.stands() {
    if foursome.status is :confirmed { return :confirmed }
    seat = foursome.seat_of(member.id) else panic("it's their foursome")
    return if foursome.answers.at(seat) is :awaited { :asked } else { :answered }
  }

  if pair.is_paused { :paused } else { :waiting }
}

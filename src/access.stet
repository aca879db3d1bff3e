// Who may see and do what. Queries and mutations get their rows from these functions, and don't
// test the user themselves.
import calls
import server/backend { Staff, Tx, User }
import server/members { Member }
import server/private_rows
import ../share/conversations { Order }
import ../share/seats { Four, Seat }
import ./foursome { Foursome }
import ./roles { Role }
import ./state { FriendRequest, Pair, Profile, State }
import ./timetable { Booking, Timetable }

// Returns none if the user hasn't entered their age.
pub fn own_profile(db: State, user: User) -> Profile? {
  claim if result is not none { db.profiles.row(user.id)?.owner == user.id }

  profile_of(db, user.id)
}

// The same, in a change that a start makes for them, which has no User.
pub fn acting_profile(db: State, tx: Tx) -> Profile? {
  claim if result is not none { db.profiles.row(tx.user_id)?.owner == tx.user_id }

  profile_of(db, tx.user_id)
}

// This reads anyone's, so main.stet lists the functions that may lead to it.
fn profile_of(db: State, id: Str) -> Profile? {
  stored = try db.profiles.get(id)
  copy try stored.read(private_rows.read_as(id))
}

// The user's profile, for what only a volunteer may do.
pub fn volunteer(db: State, user: User) -> Profile {
  own_profile(db, user) else fail calls.forbidden("Enter your age first.")
}

// This takes the saved account, since `user.role` is from when the request began.
pub fn check_may_volunteer(member: Member) {
  if roles.is_coordinator(member.role) {
    fail calls.forbidden("Coordinators see everyone's answers, so they can't volunteer.")
  }
}

// ## Friends

pub fn own_request(db: State, user: User) -> FriendRequest? { db.requests.get(user.id) }

// The requests that name this user as a friend, each after its sender's id.
pub fn requests_to(db: State, user: User) -> List<(Text, FriendRequest)> {
  profile = own_profile(db, user) else return []
  db.requests.all_with_key(it => it.open_to, profile.email).to_list()
}

// A request that names someone else is refused as if there were none.
pub fn request_from(db: State, user: User, asker_id: Str) -> FriendRequest {
  email = volunteer(db, user).email
  if db.requests.get(asker_id) is some(request)
      and request.to == email
      and not request.is_declined {
    return request
  }

  fail calls.not_found("They're no longer asking you to confirm.")
}

// Returns the user's pair, after its id.
pub fn present_pair(db: State, user: User) -> (Text, Pair)? { db.pair_of(user.id) }

pub fn own_pair(db: State, user: User, pair_id: Str) -> Pair {
  claim if succeeds { result.first == user.id or result.second == user.id }

  if db.pairs.get(pair_id) is some(pair) and (pair.first == user.id or pair.second == user.id) {
    return pair
  }

  fail calls.not_found("That pair has ended.")
}

// ## Foursomes

// Returns the last foursome that the user's present pair was in, with its number and their seat.
pub fn latest_foursome(db: State, user: User) -> (Int, Foursome, Seat)? {
  (pair_id, _) = try present_pair(db, user)
  (number, foursome) = try db.last_foursome_of(user.id)
  if pair_id != foursome.upper_pair and pair_id != foursome.lower_pair { return none }
  seat = try foursome.seat_of(user.id)
  (number, foursome, seat)
}

// Returns the order of the user's confirmed foursome, and their own two bookings in that order.
pub fn own_bookings(db: State, user: User) -> (Order, Booking, Booking)? {
  (number, foursome, seat) = try latest_foursome(db, user)
  if foursome.status is not :confirmed { return none }
  times = db.timetable_of(number)
  order = times.order
  (order, times.booking_for(seat, order.first), times.booking_for(seat, order.second))
}

// A foursome that the user isn't in is refused as if there were none.
pub fn own_foursome(db: State, user: User, number: Int) -> (Foursome, Seat) {
  claim if succeeds { result.0.volunteers.at(result.1) == user.id }

  foursome = db.foursomes.get(number) else fail calls.not_found()
  seat = foursome.seat_of(user.id) else fail calls.not_found()
  (foursome, seat)
}

// ## For coordinators
// Only the server library can make a `Staff`, and only for a coordinator or an admin.

pub fn any_profile(db: State, _: Staff, id: Str) -> Profile? {
  claim result?.age == db.age_of(id)

  profile_of(db, id)
}

// The oldest come first, here and in `all_foursomes`.
pub fn all_pairs(db: State, _: Staff) -> List<(Text, Pair)> { db.pairs.all().to_list() }

pub fn all_foursomes(db: State, _: Staff) -> List<(Int, Foursome)> { db.foursomes.all().to_list() }

pub fn any_pair(db: State, _: Staff, pair_id: Str) -> Pair {
  db.pairs.get(pair_id) else fail calls.not_found("That pair has ended.")
}

pub fn any_foursome(db: State, _: Staff, number: Int) -> Foursome {
  db.foursomes.get(number) else fail calls.not_found("There's no such foursome.")
}

// A foursome that isn't confirmed is refused.
pub fn any_timetable(db: State, staff: Staff, number: Int) -> Timetable {
  any_foursome(db, staff, number).check_is_confirmed()
  db.timetable_of(number)
}

pub fn known_to(db: State, _: Staff, id: Str) -> List<Text> { db.known_to(id) }

pub fn check_all_strangers(db: State, _: Staff, ids: Four<Text>) {
  if db.are_acquainted(ids.a, ids.c) or db.are_acquainted(ids.b, ids.d) {
    fail calls.invalid("Two who would meet as strangers already know each other.")
  }
}

// The library refuses anything else, so this only tells the page what to offer.
pub fn may_change_account(staff: Staff, member: Member) -> Bool {
  member.role < staff.role
    or (member.role == staff.role and staff.role >= Role.admin.rank() and member.id != staff.id)
}

import server/scenarios { served_routes }
import ./main { play }
import ./helpers/users { enrolled }

// privacy.stet has a proof for each of these.
const with_proofs = """
  account/my_name friends/ask friends/confirm friends/decline friends/mine friends/stop_asking
  leaving/end_pair leaving/leave pausing/set_own profiles/enroll profiles/mine profiles/update
  strangers/answer strangers/mine appointments/mine
  """

// These read no profile, pair or foursome.
const others = """
  account/change_password account/is_admin account/is_coordinator account/join account/sign_in
  reset/send_link reset/set_password live session sign_out /* /assets/* /healthz
  """

// These take `Staff`. A refusal alone wouldn't show that, since a volunteer's route may refuse too.
const for_staff = """
  board/proposals board/ready_count pausing/set_any people/invite people/set_disabled
  people/set_role people/withdraw pool/overview proposals/call_off proposals/call_off_confirmed
  proposals/confirm proposals/propose proposals/remind records/called_off records/confirmed
  roster/list schedule/list bookings/book bookings/cancel bookings/mark_done bookings/swap
  /foursomes.csv
  """

test "each route that's open to a volunteer has a proof, or has nothing to leak" with scenarios {
  play(() => {
    var open = List<Text>(), refused = List<Text>()
    for n, (method, path) in served_routes() {
      name = path.strip_prefix("/_calls/") else path
      status = enrolled("v{n}", 30).call(method, path, `{}`).status()
      if status == 403 { refused.push(name) } else { open.push(name) }
    }

    expect open.sorted() == "{with_proofs} {others}".words().map(it => Text(it)).sorted()
    expect refused.sorted() == for_staff.words().map(it => Text(it)).sorted()
  })
}

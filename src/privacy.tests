import server/scenarios { served_routes }
import ./main { play }
import ./profiles { enrolled }

// privacy.stet has a proof for each of these.
const with_proofs = """
  account/my_name friends/ask friends/confirm friends/decline friends/mine friends/stop_asking
  leaving/end_pair leaving/leave pausing/set_own profiles/enroll profiles/mine profiles/update
  strangers/answer strangers/mine
  """

// These read no profile, pair or foursome.
const others = """
  account/change_password account/is_admin account/is_coordinator account/join account/sign_in
  reset/send_link reset/set_password live session sign_out /* /assets/* /healthz
  """

test "each route that's open to a volunteer has a proof, or has nothing to leak" with scenarios {
  play(() => {
    var open = List<Text>()
    for n, (method, path) in served_routes() {
      if enrolled("v{n}", 30).call(method, path, `{}`).status() != 403 {
        open.push(path.strip_prefix("/_calls/") else path)
      }
    }

    expect open.sorted() == "{with_proofs} {others}".words().map(it => Text(it)).sorted()
  })
}

// Addresses that are spelled in two ways, and two that look like one.
import calls
import random
import tasks
import unicode
import server/members
import server/rules
import server/saved_state
import server/scenarios { TestClient, anonymous, as_user, move_clock, start }
import ./account
import ./addresses
import ./friends
import ./main { play, stopped_store }
import ./people
import ./records
import ./reset
import ./roster
import ./state { FriendRequest, database }
import ./helpers/casts { one_confirmed }
import ./helpers/users { code_from, enrolled, enrolled_at, id_of, join_at, signed_in }

// Gives an account a spelling that an earlier release would have saved, and leaves its other rows.
fn respell_account(name: Str, address: Str) {
  id = id_of(signed_in("admin"), name)
  with saved_state.Store = stopped_store() {
    database.change(rules.no_caller(), (_, tx) => {
      members.set_name(edit tx, id, address, members.allowed_by_app(), database)
      members.confirm_address(edit tx, id, address, members.allowed_by_app(), database)
    })
  }

  start([])
}

// Their name is their address.
fn joined_earlier(address: Str) {
  expect join_at("earlier@example.com", name: address).status() == 200
  respell_account("earlier", address)
}

fn sign_in_at(address: Str, password: Str = "a-password") -> TestClient {
  reply = anonymous().post_call(Server.account.sign_in(address, password))
  expect (address, reply.status()) == (address, 200)
  as_user(address).with_login(reply)
}

fn name_at(address: Str) -> Text { sign_in_at(address).send(Server.account.my_name()) }

fn askers_of(address: Str) -> List<Text> {
  sign_in_at(address).send(Server.friends.mine()).askers.map(it => it.email)
}

fn account_count() -> Int { signed_in("admin").send(Server.roster.list()).size }

test "an earlier account works by either spelling, and gets no second one" with scenarios {
  play(() => {
    (own, other) =
      each(("max@müller.de", "max@xn--mller-kva.de"), ("eva@xn--mller-kva.de", "eva@müller.de"))

    joined_earlier(own)
    expect name_at(own) == own and name_at(other) == own
    (again, as_usual) = (join_at(other), join_at("admin@example.com"))
    expect again.status() == as_usual.status() and again.body == as_usual.body
    expect signed_in("admin").send(Server.people.invite("New", other, :volunteer)) fails e
      and e.code == "taken"
    expect account_count() == 2

    code = code_from(Server.reset.send_link(other))
    anonymous().send(Server.reset.set_password(code, "another-password"))
    _ = sign_in_at(own, password: "another-password")
  })
}

test "the admin signs in by either spelling, and a start with the other adds nobody"
    with scenarios {
  play(() => {
    var spellings = ["admin@müller.de", "admin@xn--mller-kva.de"]
    if each(false, true) { spellings.reverse() }
    for address in spellings {
      start(["ADMIN_EMAIL={address}"])
      expect spellings.all(it => sign_in_at(it).send(Server.account.is_admin()))
      expect account_count() == 2
    }
  })
}

test "if both spellings had an account, each keeps its own" with scenarios {
  play(() => {
    spellings = ["max@müller.de", "max@xn--mller-kva.de"]
    for address in spellings { joined_earlier(address) }
    for address in spellings {
      expect name_at(address) == address and name_at(unicode.upper(address)) == address
      expect join_at(address).status() == 400
    }
  })
}

test "joining by both spellings at once makes one account, with a code that was sent to either"
    with scenarios {
  play(() => {
    spellings = ["max@müller.de", " max@müller.de ", "max@xn--mller-kva.de"]
    code = code_from(Server.account.join("Max", spellings[0], "a-password", none))
    simulate(only: [], () => {
      replies = tasks.map_index(3, i => {
        anonymous().post_call(Server.account.join("Max", spellings[i], "a-password", code))
      })

      expect replies.any(it => it.status() == 200) and replies.all(it => it.status() < 500)
      expect account_count() == 2
    })
  })
}

test "someone in a confirmed foursome is respelled too, and keeps their age" with scenarios {
  play(() => {
    (_, lee) = one_confirmed()
    respell_account("Ann", "zoë@müller.de")
    row = lee.send(Server.records.confirmed()).first_where(it => it.name == "Ann")
    expect row?.email == "zoë@xn--mller-kva.de" and row?.age == 30
  })
}

test "a look-alike account neither gets someone's friend request nor passes for them"
    with scenarios {
  play(() => {
    (impostor, ann) = ("\u{212a}im@example.com", enrolled("ann", 30))
    if each(true, false) {
      enrolled("kim", 30).send(Server.friends.ask("ann@example.com"))
      respell_account("kim", impostor)
    } else {
      enrolled_at(impostor).send(Server.friends.ask("ann@example.com"))
    }

    expect askers_of("ann@example.com") == [impostor]
    ann.send(Server.friends.ask("kim@example.com"))
    expect ann.send(Server.friends.mine()).pair is none
    _ = enrolled("kim", 30)
    expect askers_of(impostor) == [] and askers_of("kim@example.com") == ["ann@example.com"]
  })
}

test "an earlier friend request reaches an accented address by either spelling" with scenarios {
  play(() => {
    (own, _) = (each("zoë@müller.de", "zoë@xn--mller-kva.de"), enrolled("bo", 30))
    _ = enrolled_at(own)
    bo_id = id_of(signed_in("admin"), "bo")
    var opened = stopped_store()
    operator = opened.operator()
    with saved_state.Store = take opened {
      database.change(rules.no_caller(), (db, tx) => {
        tx.act_for(operator, bo_id)
        db.requests.put(bo_id, FriendRequest { from: "bo@example.com", to: "zoë@müller.de" })
      })
    }

    start([])
    expect askers_of(own) == ["bo@example.com"]
  })
}

// Each line is one mailbox.
const mailboxes = """
  max@müller.de MAX@MÜLLER.DE max@xn--mller-kva.de Max@XN--MLLER-KVA.de max@mu\u{308}ller.de
  max@muller.de
  zoë@müller.de ZOË@xn--mller-kva.de
  дима@пример.рф Дима@xn--e1afmkfd.xn--p1ai дима@пример.xn--p1ai
  kim@straße.de KIM@xn--strae-oqa.de
  kim@strasse.de
  \u{212a}im@strasse.de
  İpek@example.com
  i\u{307}pek@example.com
  """

test "in any order and by any spelling, a mailbox gets one account and only its own requests"
    with scenarios {
  set_time_limit(5m)
  spellings = mailboxes.lines().map(line => line.words().map(it => Text(it)))
  for seed in 0..6 {
    play(() => {
      (admin, ann) = (signed_in("admin"), enrolled("ann", 30))
      var rng = random.new(u64(seed)), invited = Set<Int>(), volunteers = Map<Int, TestClient>()
      for _ in 0..40 {
        box = rng.below(spellings.size)
        address = spellings[box][rng.below(spellings[box].size)]
        has_account = invited.has(box) or volunteers.has(box)
        match rng.below(8) {
          0 => {
            inviting = admin.post_call(Server.people.invite("New", address, :volunteer))
            expect (inviting.status() == 200) == not volunteers.has(box)
            if not has_account { invited.add(box) }
          }
          1..=4 if has_account => expect join_at(address).status() == 400
          1..=4 => volunteers[box] = enrolled_at(address)
          else => {
            if volunteers.has(box) { _ = sign_in_at(address) }
            ann.send(Server.friends.ask(address))
            for other, it in volunteers {
              expect it.send(Server.friends.mine()).askers.is_empty() == (other != box)
            }
          }
        }

        expect admin.send(Server.roster.list()).size == 2 + invited.size + volunteers.size
        move_clock(15m)  // An address is only sent five codes an hour.
      }
    })
  }
}

test "a friend request treats two letters as one just when accounts do" {
  for code in 0..0x20000 {
    letter = Char.of(code) else continue
    for other in [unicode.lower("{letter}"), unicode.fold_simple("{letter}")] {
      if other == "{letter}" { continue }
      (own, named): (Text, Text) = ("{letter}@example.com", "{other}@example.com")
      var tx = saved_state.fake_tx("admin", Moment.epoch(), 0)
      _ = members.add_account(edit tx, own, members.no_password(), database)
      expect (own, addresses.canonical(own) == addresses.canonical(named))
        == (own, tx.members.any_by_name(named) is not none)
    }
  }
}

import calls { ExportCall }
import tasks
import test_tabs { css }
import server/scenarios { TestClient, anonymous, checkpoint }
import ./helpers/cast {
  add_shop, id_of, invited, inviting, mail_invitation, new_owner, shop_named, signed_in,
  small_group,
}
import ./helpers/inbox { mailed_code }
import ./main { play }
import ./people
import ./reset

with scenarios

test "the coordinator invites a store's owner, and later disables them" with test_tabs {
  play(() => {
    (office, since) = (signed_in("admin"), checkpoint())
    _ = invited(office, "Bo", add_shop(office, "Birch"))
    tab = office.open_tab("/stores/{add_shop(office, "Alder")}")
    tab.click("Invite an owner")
    tab.type("Their name", "Ann")
    tab.type("Their email", "ann@example.com")
    tab.click("Send invitation")
    expect tab.texts(css(".owners strong")) == ["Ann"] and tab.is_visible("Invited")
    anonymous().send(Server.reset.set_password(mailed_code("ann", since), "a-password"))

    ann = signed_in("ann")
    expect ann.open_tab("/", browser: "ann").is_visible("Ann · Alder")
    tab.click("People")
    expect tab.texts(css("tbody a")) == ["Alder, Lee", "Birch, Lee"]
    tab.click("Disable ann@example.com")
    expect ann.send(Server.account.me()) fails e and e.kind is :signed_out
  })
}

test "an address can't be invited to a second store, or as a coordinator too" {
  play(() => {
    office = signed_in("admin")
    (alder, birch) = (add_shop(office, "Alder"), add_shop(office, "Birch"))
    _ = invited(office, "ann", alder)
    for _ in 0..2 {
      office.send(Server.people.invite_owner(alder, "Bo", "bo@example.com"))
    }

    for email in ["ann@example.com", "BO@example.com", "admin@example.com"] {
      expect office.send(Server.people.invite_owner(birch, "Someone", email)) fails e
        and e.kind is not :failed
      expect office.send(Server.people.invite_coordinator("Someone", email)) fails e
        and e.kind is not :failed
    }

    office.send(Server.people.withdraw(id_of(office, "bo")))
    office.send(Server.people.invite_owner(birch, "Bo", "bo@example.com"))
    expect office.send(Server.people.list()).map(it => copy it.works_for).sorted()
      == ["Alder, Lee", "Birch, Lee", "Coordinator"]
  })
}

test "a second invitation can only correct the name, and one that's accepted isn't resent"
    with test_tabs {
  play(() => {
    office = small_group().office
    (birch, cedar) = (shop_named(office, "Birch"), shop_named(office, "Cedar"))
    _ = mail_invitation(office, "Ed", cedar)
    for elsewhere in [some(birch), none] {
      expect office.send(inviting("Ed", "ed@example.com", elsewhere)) fails e
        and e.message
          == "They've already been invited to something else. Withdraw that invitation first."
    }

    office.send(inviting("Edward", "ed@example.com", cedar))
    tab = office.open_tab("/people")
    [row] = tab.texts(css("tbody tr")).filter(it => it.contains("ed@")) else panic("listed once")
    expect row.starts_with("Edward") and row.contains("Cedar, Lee") and row.contains("Invited")

    scenarios.wait(1m)
    since = checkpoint()
    expect office.send(Server.people.resend(id_of(office, "ann"))) fails e
      and e.message == "They've already accepted."
    scenarios.wait(1m)
    expect since.outgoing_calls("MAIL").is_empty()
  })
}

test "an owner can't invite or disable anyone" {
  play(() => {
    (ann, first_id) = (new_owner("ann"), id_of(signed_in("admin"), "admin"))
    expect ann.send(Server.people.invite_coordinator("Cy", "cy@example.com")) fails e
      and e.kind is :forbidden
    expect ann.send(Server.people.set_disabled(first_id, true)) fails e and e.kind is :forbidden
  })
}

test "a coordinator can disable another, even the first, but not themselves" {
  play(() => {
    first = signed_in("admin")
    ann = invited(first, "ann", none)
    _ = ann.send(Server.people.set_disabled(id_of(ann, "admin"), true))
    expect first.send(Server.people.list()) fails e and e.kind is :signed_out
    expect ann.send(Server.people.set_disabled(id_of(ann, "ann"), true)) fails e
      and e.kind is :forbidden
  })
}

test "an invitation that has expired can be sent again" with test_tabs {
  play(() => {
    (office, at_first) = (signed_in("admin"), checkpoint())
    office.send(Server.people.invite_owner(add_shop(office, "Alder"), "Ann", "ann@example.com"))
    expired = mailed_code("ann", at_first)
    scenarios.move_clock(24h * 8)
    expect anonymous().send(Server.reset.set_password(expired, "a-password")) fails _

    since = checkpoint()
    signed_in("admin").open_tab("/people").click("Resend to ann@example.com")
    anonymous().send(Server.reset.set_password(mailed_code("ann", since), "a-password"))
    expect signed_in("ann").send(Server.account.me()).shop_name == "Alder"
  })
}

test "an owner who has accepted can't be withdrawn, and then invited to a rival" {
  play(() => {
    (office, _) = (signed_in("admin"), new_owner("ann"))
    id = id_of(office, "ann")
    if each(true, false) { _ = office.send(Server.people.set_disabled(id, true)) }
    expect office.send(Server.people.withdraw(id)) fails e and e.code == "in_use"
    expect office.send(Server.people.list()).map(it => copy it.name) == ["Coordinator", "ann"]
  })
}

test "someone whose invitation was withdrawn gets a new account with the next one" {
  play(() => {
    office = signed_in("admin")
    office.send(Server.people.invite_owner(add_shop(office, "Alder"), "Ann", "ann@example.com"))
    withdrawn = id_of(office, "ann")
    office.send(Server.people.withdraw(withdrawn))
    is_owner = each(true, false)
    ann = invited(office, "Ann", if is_owner { some(add_shop(office, "Birch")) } else { none })
    expect id_of(office, "ann") != withdrawn
    expect ann.send(Server.account.me()).shop_name == if is_owner { some("Birch") } else { none }
  })
}

test "a Resend that arrives after the invitation was withdrawn doesn't bring it back"
    with test_tabs {
  play(() => {
    office = signed_in("admin")
    office.send(Server.people.invite_owner(add_shop(office, "Alder"), "Di", "di@example.com"))
    tab = office.open_tab("/people")
    tab.set_network(:late_request(5s))
    tab.click("Resend to di@example.com")
    office.send(Server.people.withdraw(id_of(office, "di")))
    scenarios.wait(6s)
    expect office.send(Server.people.list()).map(it => copy it.name) == ["Coordinator"]
    expect tab.is_visible("That invitation has been withdrawn.")
  })
}

// What someone else does to Di's invitation while a button's request is on its way.
type Meanwhile = withdraws | invites_elsewhere | corrects_name | accepts

test "an account's buttons never add an account or change whose it is, however late they arrive"
    with test_tabs {
  set_time_limit(2m)
  (button, meanwhile) = (each("Resend to", "Withdraw"), each(Meanwhile.all))
  is_owner = each(true, false)
  play(() => {
    (office, since) = (signed_in("admin"), checkpoint())
    (alder, birch) = (add_shop(office, "Alder"), add_shop(office, "Birch"))
    shop_id = if is_owner { some(alder) } else { none }
    office.send(inviting("Di", "di@example.com", shop_id))
    (id, code) = (id_of(office, "di"), mailed_code("di", since))
    tab = office.open_tab("/people")
    tab.set_network(:late_request(5s))
    tab.click("{button} di@example.com")

    match meanwhile {
      :withdraws => office.send(Server.people.withdraw(id))
      :invites_elsewhere => {
        office.send(Server.people.withdraw(id))
        office.send(inviting("Di", "di@example.com", birch))
      }
      :corrects_name => office.send(inviting("Diana", "di@example.com", shop_id))
      :accepts => anonymous().send(Server.reset.set_password(code, "a-password"))
    }

    before = office.send(Server.people.list())
    scenarios.wait(20s)
    is_withdrawn = button == "Withdraw" and meanwhile is :corrects_name
    expect office.send(Server.people.list())
      == before.filter(it => not (is_withdrawn and it.id == id))
  })
}

// ## A disabled coordinator's invitations

fn accepts(code: Str) -> Bool {
  anonymous().send(Server.reset.set_password(code, "a-password")) catch e {
    expect e.code == "bad-link"
    return false
  }

  true
}

test "a disabled coordinator can't come back by inviting a second address" {
  play(() => {
    olga = signed_in("admin")
    code = mail_invitation(invited(olga, "Max", none), "max2", none)
    _ = olga.send(Server.people.set_disabled(id_of(olga, "max"), true))
    expect not accepts(code)
  })
}

fn emails(office: TestClient) -> List<Text> {
  office.send(Server.people.list()).map(it => it.email.replace("@example.com", "")).sorted()
}

test "disabling a coordinator withdraws the invitations that they sent, and says which"
    with test_tabs {
  set_time_limit(2m)
  play(() => {
    olga = signed_in("admin")
    (max, cedar) = (invited(olga, "Max", none), add_shop(olga, "Cedar"))
    var dead =
      [mail_invitation(max, "max2", none), mail_invitation(max, "max3", cedar)].map(it => it)
    _ = invited(max, "Di", cedar)
    eds = mail_invitation(olga, "ed", cedar)
    (tab, since) = (olga.open_tab("/people"), checkpoint())
    tab.click("Resend to max2@example.com")
    dead.push(mailed_code("max2", since))

    // The addresses are told even if the first reply is lost, and long after.
    tab.set_network(each(:ok, :lost_reply(1)))
    tab.click("Disable max@example.com")
    scenarios.wait(1m)
    expect tab.is_visible(
      "The invitations to max2@example.com and max3@example.com were withdrawn."
    )
    expect tab.has_text(css("tbody"), "ed@") and not tab.has_text(css("tbody"), "max2@")
    expect not dead.any(code => accepts(code))

    scenarios.kill()
    scenarios.start([])
    expect olga.send(Server.people.set_disabled(id_of(olga, "max"), false)).is_empty()
    expect emails(olga) == ["admin", "di", "ed", "max"] and not dead.any(code => accepts(code))
    expect signed_in("di").send(Server.account.me()).shop_name == "Cedar" and accepts(eds)

    fresh = mail_invitation(olga, "max3", cedar)
    expect not dead.any(code => accepts(code)) and accepts(fresh)
  })
}

test "an invitation that's sent just as its sender is disabled lets nobody in" {
  set_time_limit(2m)
  play(() => {
    olga = signed_in("admin")
    (max, since) = (invited(olga, "Max", none), checkpoint())
    disabling = Server.people.set_disabled(id_of(olga, "max"), true)
    simulate(only: [], () => {
      _ = tasks.map_index(2, i => {
        if i == 0 {
          max.post_call(inviting("Max", "max2@example.com", none))
        } else {
          olga.post_call(disabling)
        }
      })

      scenarios.wait(20s)
      expect emails(olga) == ["admin", "max"]
      if not since.outgoing_calls("MAIL max2@example.com").is_empty() {
        expect not accepts(mailed_code("max2", since))
      }
    })
  })
}

test "someone who accepts just as their inviter is disabled is either in or withdrawn" {
  set_time_limit(2m)
  play(() => {
    olga = signed_in("admin")
    code = mail_invitation(invited(olga, "Max", none), "di", none)
    disabling = Server.people.set_disabled(id_of(olga, "max"), true)
    simulate(only: [], () => {
      are_in = tasks.map_index(2, i => {
        if i == 0 { accepts(code) } else { olga.send(disabling).is_empty() }
      })

      expect are_in[0] == are_in[1] and emails(olga).has("di") == are_in[0]
    })
  })
}

test "an invitation that a disabled coordinator only resent still works" {
  play(() => {
    olga = signed_in("admin")
    max = invited(olga, "Max", none)
    _ = mail_invitation(olga, "ed", add_shop(olga, "Cedar"))
    since = checkpoint()
    max.send(Server.people.resend(id_of(max, "ed")))
    latest = mailed_code("ed", since)
    expect olga.send(Server.people.set_disabled(id_of(olga, "max"), true)).is_empty()
    expect accepts(latest)
  })
}

type Hiding = disabled | expired | unmailed

test "an invitation is withdrawn even if it was disabled, has expired or is yet to be mailed"
    with test_tabs {
  hiding = each(Hiding.all)
  play(() => {
    max = invited(signed_in("admin"), "Max", none)
    if hiding is :unmailed { scenarios.set_peer("smtp", :down) }
    max.send(inviting("Max", "max2@example.com", none))
    if hiding is :disabled {
      _ = max.send(Server.people.set_disabled(id_of(max, "max2"), true))
    }

    scenarios.wait(5s)
    if hiding is :expired { scenarios.move_clock(24h * 8) }

    olga = signed_in("admin")
    tab = olga.open_tab("/people")
    tab.click("Disable max@example.com")
    expect tab.is_visible("The invitation to max2@example.com was withdrawn.")
    expect emails(olga) == ["admin", "max"]
  })
}

// Sender 0 is never disabled. Guest 0 is invited as a coordinator, and the others as owners.
const senders = ["admin", "max", "nia"]
type Sender = Int where 0 <= it <= 2
type Guest = Int where 0 <= it <= 2

type Turn =
  | invite(Sender, Guest)
  | resend(Sender, Guest)
  | withdraw(Guest)
  | accept(Guest)
  | disable_or_enable(Sender)
  | restart

// A guest who is waiting has the invitation's first sender, and its latest code.
type Stage = unknown | waiting(Int, Text) | accepted

// `clients` has none for a sender who's disabled, and `codes` has all that were ever mailed.
data Office { shop_id: Text, clients: List<TestClient?>, guests: List<Stage>, codes: List<Text> }

test "a link lets someone in just while its invitation stands, as in a plain model" (
  opening: [Sender; 3],
  turns: [Turn; 12],
) {
  set_time_limit(5m)
  play(() => {
    olga = signed_in("admin")
    var office = Office {
      shop_id: add_shop(olga, "Cedar"),
      clients: [copy olga, invited(olga, "Max", none), invited(olga, "Nia", none)],
      guests: [:unknown, :unknown, :unknown],
      codes: [],
    }

    for guest in 0..3 { office.take_turn(olga, :invite(opening[guest], guest)) }

    for turn in turns {
      office.take_turn(olga, turn)
      listed = olga.send(Server.people.list())
      for guest, stage in office.guests {
        expect listed.first_where(it => it.name == "guest{guest}")?.status == match stage {
          :unknown => none
          :waiting(_, _) => some(Status.invited)
          :accepted => some(Status.active)
        }
      }
    }

    for code in office.codes {
      expect accepts(code) == office.guests.any(it => it is :waiting(_, latest) and latest == code)
    }
  })
}

fn Office.take_turn(edit self, olga: TestClient, turn: Turn) {
  match turn {
    :invite(sender, guest) => {
      client = @clients[sender] else return
      first_sender = match @guests[guest] {
        :unknown => sender
        :waiting(first, _) => first
        :accepted => return
      }

      code = mail_invitation(client, "guest{guest}", if guest == 0 { none } else { some(@shop_id) })
      @guests[guest] = :waiting(first_sender, code)
      @codes.push(code)
    }
    :resend(sender, guest) => {
      (client, since) = (@clients[sender] else return, checkpoint())
      :waiting(first_sender, _) = @guests[guest] else return
      client.send(Server.people.resend(id_of(olga, "guest{guest}")))
      code = mailed_code("guest{guest}", since)
      @guests[guest] = :waiting(first_sender, code)
      @codes.push(code)
    }
    :withdraw(guest) => if @guests[guest] is :waiting(_, _) {
      olga.send(Server.people.withdraw(id_of(olga, "guest{guest}")))
      @guests[guest] = :unknown
    }
    :accept(guest) => if @guests[guest] is :waiting(_, code) {
      expect accepts(code)
      @guests[guest] = :accepted
    }
    :disable_or_enable(0) => {}
    :disable_or_enable(sender) => {
      is_disabled = @clients[sender] is not none
      told = olga.send(Server.people.set_disabled(id_of(olga, senders[sender]), is_disabled))
      @clients[sender] = if is_disabled { none } else { some(signed_in(senders[sender])) }
      theirs = [0, 1, 2].filter(guest => @guests[guest] is :waiting(first, _) and first == sender)
      expect told == theirs.map(guest => "guest{guest}@example.com")
      for guest in theirs { @guests[guest] = :unknown }
    }
    :restart => {
      scenarios.kill()
      scenarios.start([])
    }
  }
}

import server/access_test { Customer }
import server/request_search
import server/scenarios { TestClient, anonymous, checkpoint }
import server/two_worlds
import ../share/topics { Topic }
import ./advice
import ./board { Filter }
import ./bookmarks
import ./exclusions
import ./helpers/cast {
  Group, add_shop, after_opening, friendly_group, id_of, invited, large_group, new_owner,
  shop_named, signed_in, small_group,
}
import ./helpers/inbox { ask, mailed_stop_code }
import ./helpers/steps {
  erase_pair, gets_in, making_rivals, record_pair, reply, set_choices, start_thread,
}
import ./main { play }
import ./people
import ./posts
import ./rivalries
import ./shops { Details }
import ./summaries { Choices }
import ./threads

with scenarios

// This fails if one store can see or change what's another's, or use what's only for coordinators.
// It finds each export by itself, so whatever is meant to be shared has to be listed here.
test "each route keeps stores apart" {
  set_time_limit(5m)
  access_test.run(play_with_rivals, set_up_store, [
    :shared("/_calls/reset/*"),
    :shared_reply("/_calls/board/list"),
    :shared_reply("/_calls/advice/count"),       // Each one's parallel thread asks the other.
    :shared_reply("/_calls/account/my_rivals"),  // Each of the two is the other's rival.
    :shared("/_calls/threads/page"),
    :shared_input("/_calls/threads/join", "id"),
    :shared_input("/_calls/advice/decline", "thread_id"),
  ])
}

// Both of the test's stores are rivals of each other, and of a third that has started thread 1.
fn play_with_rivals(scene: fn()) {
  play(() => {
    office = signed_in("admin")
    ids = access_test.names.map(name => add_shop(office, "Shop of {name}"))
    office.send(Server.rivalries.record(ids[0], ids[1], ""))
    third = office.send(Server.shops.add(Details { name: "Third", town: "Lee" }, ids))
    _ = start_thread(invited(office, "third", third))
    scene()
  })
}

// This is called for each of the two rivals.
fn set_up_store(name: Str) -> Customer {
  office = signed_in("admin")
  shop_id = shop_named(office, "Shop of {name}")
  (owner, signed_out) = (invited(office, name, shop_id), signed_in(name))
  leaver = invited(office, "left-{name}", shop_id)
  rival_ids = [shop_id, shop_named(office, "Third")]
  _ = office.send(Server.shops.add(Details { name: "Next to {name}", town: "Lee" }, rival_ids))
  expect not gets_in(owner, 1)
  thread_id = owner.send(Server.threads.start_parallel(1, "A secret of {name}"))
  reply(leaver, thread_id, "A reply to {name}")
  reply(owner, thread_id, "Thanks from {name}")
  owner.send(Server.posts.set_helpful(thread_id, 2, true))
  _ = owner.send(
    Server.posts.correct(thread_id, 1, calls.Edit.of("A secret of {name}", "Only for {name}"))
  )
  _ = start_thread(owner, "Started by somebody")
  set_choices(owner, :mondays)
  since = checkpoint()
  expect ask(owner, name) != ""
  owner.send(Server.summaries.stop(mailed_stop_code(name, since)))
  title = office.send(Server.threads.page(1)).subject.title
  _ = office.send(Server.threads.reword(1, calls.Edit.of(title, "{title}?")))
  leaver_id = id_of(office, "left-{name}")
  office.send(Server.people.invite_owner(shop_id, "Unwanted", "unwanted-{name}@example.com"))
  office.send(Server.people.withdraw(id_of(office, "unwanted-{name}")))
  office.send(Server.people.invite_owner(shop_id, "Slow", "slow-{name}@example.com"))
  office.send(Server.people.resend(id_of(office, "slow-{name}")))
  expect signed_out.post("/_calls/sign_out", "").status() == 204
  Customer {
    people: [owner],
    staff: [copy office],
    staff_only: [
      "/_calls/exclusions/*", "/_calls/people/*", "/_calls/rivalries/*", "/_calls/shops/*",
      "/_calls/threads/reword",
    ],
    refused: [(signed_out, "/_calls/account/me")],
    leavers: [(leaver, office.new_call(Server.people.set_disabled(leaver_id, true)))],
  }
}

// The test above lets a `:shared` route send anything. Those below play a scene twice, changing
// only a secret, and fail if any route then sends an outsider something different.
test "only a coordinator can tell what an owner's email address is" {
  set_time_limit(5m)
  two_worlds.run(play, worlds => {
    (office, bo) = (signed_in("admin"), new_owner("bo"))
    alder = add_shop(office, "Alder")
    _ = worlds.secretly_either(
      owner: office,
      outsiders: [bo, anonymous()],
      () => office.post_call(Server.people.invite_owner(alder, "Ann", "ann@example.com")),
      () => office.post_call(Server.people.invite_owner(alder, "Ann", "amy@example.com")),
    )
  })
}

test "an owner can't tell whether two other stores are rivals" {
  set_time_limit(5m)
  two_worlds.run(play, worlds => {
    Group { office, ann, bo, .. } = small_group()
    (id, recording) = (start_thread(ann), making_rivals(office, "Alder", "Cedar"))
    _ = worlds.secretly(owner: office, outsiders: [bo], () => office.post_call(recording))
    look_around(bo, id)
  })
}

test "a coordinator can't tell whether two stores shared a thread by recording or erasing a rivalry" {
  set_time_limit(5m)
  two_worlds.run(play, worlds => {
    Group { office, ann, bo, .. } = friendly_group()
    id = start_thread(ann)
    _ = worlds.secretly(owner: bo, outsiders: [office], () => bo.post_call(Server.threads.join(id)))
    record_pair(office, "Alder", "Birch")
    _ = office.send(Server.exclusions.report(:all_time))
    erase_pair(office, "Alder", "Birch")
    _ = office.send(Server.exclusions.report(:all_time))
    look_around(office, id)
  })
}

test "nobody outside a thread can tell that something was said in it" {
  set_time_limit(5m)
  two_worlds.run(play, worlds => {
    Group { office, ann, bo, cy } = small_group()
    id = start_thread(ann)
    expect gets_in(cy, id) and not gets_in(bo, id)
    cy.send(Server.threads.leave(id))

    // Cy would be welcome back, so only Bo and the coordinator go on to try every call.
    _ = worlds.secretly(owner: ann, outsiders: [bo, office], () => {
      ann.post_call(Server.posts.reply(id, "Margins"))
    })

    _ = start_thread(bo)
    for outsider in [bo, cy, office] { look_around(outsider, id) }
  })
}

// Each of these happens inside Ann's thread, which Eve has joined.
type Doing = reply | correction | helpful_mark | guest_leaving | starter_leaving

// Bo is Ann's rival, Cy has left the thread, and Di has never asked to join. Cy and Di would be let
// in, so they try every call but Join.
test "nobody outside a thread can tell of a reply, an edit, a helpful mark or a store's leaving" {
  set_time_limit(10m)
  (doing, are_welcome) = (each(Doing.all), each(false, true))
  two_worlds.run(
    play,
    worlds => {
      (Group { office, ann, bo, cy }, di, eve) = (small_group(), new_owner("di"), new_owner("eve"))
      id = start_thread(ann)
      expect gets_in(cy, id) and gets_in(eve, id) and not gets_in(bo, id)
      cy.send(Server.threads.leave(id))

      outsiders = if are_welcome { [cy, di] } else { [bo, office] }
      _ = worlds.secretly(owner: ann, outsiders: outsiders, () => match doing {
        :reply => eve.post_call(Server.posts.reply(id, "Margins"))
        :correction =>
          ann.post_call(Server.posts.correct(id, 1, calls.Edit.of("What do you pay?", "Margins")))
        :helpful_mark => eve.post_call(Server.posts.set_helpful(id, 1, true))
        :guest_leaving => eve.post_call(Server.threads.leave(id))
        :starter_leaving => ann.post_call(Server.threads.leave(id))
      })

      // A later thread would show it if a reply had moved this one up the board.
      _ = start_thread(bo)
      for outsider in outsiders { look_around(outsider, id) }
    },
    except: if are_welcome { ["POST /_calls/threads/join"] } else { [] },
  )
}

// Cy is in both threads, and Bo, who is Ann's rival, is only in the second. Bo can type links too.
test "a link to a post doesn't tell an outsider what it says, or whether it's there" {
  set_time_limit(5m)
  is_edit = each(false, true)
  two_worlds.run(play, worlds => {
    Group { office, ann, bo, cy } = small_group()
    (quoted, other) = (start_thread(ann), start_thread(cy))
    expect gets_in(cy, quoted) and gets_in(bo, other)
    for writer in [cy, bo] { reply(writer, other, "/threads/1#post-1\n/threads/1#post-2") }

    editing = Server.posts.correct(quoted, 1, calls.Edit.of("What do you pay?", "Margins"))
    _ = worlds.secretly(owner: ann, outsiders: [bo, office], () => {
      if is_edit {
        ann.post_call(editing)
      } else {
        ann.post_call(Server.posts.reply(quoted, "Margins"))
      }
    })

    for outsider in [bo, office] { look_around(outsider, other) }
  })
}

test "nobody else can tell how far someone has read, even inside the thread or at their store" {
  set_time_limit(5m)
  two_worlds.run(play, worlds => {
    Group { office, ann, bo, cy } = small_group()
    (id, cal) = (start_thread(ann), invited(office, "Cal", shop_named(office, "Cedar")))
    expect gets_in(cy, id)
    outsiders = [ann, cal, bo, office]
    _ = worlds.secretly(owner: cy, outsiders: outsiders, () => {
      cy.post_call(Server.bookmarks.mark_read(id, 1))
    })

    for outsider in outsiders { look_around(outsider, id) }
  })
}

// Bo and Di are both Ann's rivals, and both are shut out of her thread, so even her Join gets the
// same answer. Cy would be let in, and would then see who is there.
test "nobody outside a parallel thread can tell who started it" {
  set_time_limit(5m)
  is_welcome = each(false, true)
  two_worlds.run(
    play,
    worlds => {
      (Group { office, ann, bo, cy }, di) = (small_group(), new_owner("di"))
      record_pair(office, "Alder", "di's")
      id = start_thread(ann)
      expect gets_in(cy, id) and not gets_in(bo, id) and not gets_in(di, id)
      starting = Server.threads.start_parallel(id, "Margins")
      outsiders: List<TestClient> = if is_welcome { [cy] } else { [ann, office] }
      _ = worlds.secretly_either(
        owner: bo,
        outsiders: outsiders,
        () => bo.post_call(starting),
        () => di.post_call(starting),
      )

      for outsider in outsiders { look_around(outsider, id + 1) }
    },
    except: if is_welcome { ["POST /_calls/threads/join"] } else { [] },
  )
}

// Cy and Di have no rivals, so it makes no difference to who else gets in.
test "nobody outside a thread can tell who started it, or who has joined" {
  set_time_limit(5m)
  two_worlds.run(
    play,
    worlds => {
      (Group { office, ann, cy, .. }, di) = (small_group(), new_owner("di"))
      starting = Server.threads.start("Pay", :staffing, "Hello")
      _ = worlds.secretly_either(
        owner: cy,
        outsiders: [ann, office],
        () => cy.post_call(starting),
        () => {
          reply = di.post_call(starting)
          expect gets_in(cy, 1)
          reply
        },
      )

      for outsider in [ann, office] { look_around(outsider, 1) }
    },
    except: ["POST /_calls/threads/join"],
  )
}

test "a store isn't told that its rival is inside until it asks to join" {
  set_time_limit(5m)
  two_worlds.run(
    play,
    worlds => {
      Group { ann, bo, cy, .. } = small_group()
      id = start_thread(cy)
      _ = worlds.secretly(owner: ann, outsiders: [bo], () => ann.post_call(Server.threads.join(id)))
      look_around(bo, id)
    },
    except: ["POST /_calls/threads/join"],
  )
}

test "those inside aren't told who was turned away" {
  set_time_limit(5m)
  two_worlds.run(play, worlds => {
    Group { ann, bo, .. } = small_group()
    id = start_thread(ann)
    _ = worlds.secretly(owner: bo, outsiders: [ann], () => bo.post_call(Server.threads.join(id)))
    look_around(ann, id)
  })
}

// Dale is made Cedar's rival, so its joining means that Cy would now be refused.
test "a request doesn't show who has joined the parallel thread, or what they've done there" {
  set_time_limit(5m)
  two_worlds.run(
    play,
    worlds => {
      Group { office, ann, bo, cy } = after_opening(large_group())
      di = signed_in("di")
      record_pair(office, "Cedar", "Dale")
      _ = worlds.secretly(owner: di, outsiders: [ann, cy], () => {
        expect gets_in(di, 2)
        bo.send(Server.threads.leave(2))
        di.post_call(Server.posts.reply(2, "Margins"))
      })

      for outsider in [ann, cy] { look_around(outsider, 2) }
    },
    except: ["POST /_calls/threads/join"],
  )
}

test "nobody else can tell that a request was declined, or that an offer of help was refused" {
  set_time_limit(5m)
  is_offer = each(false, true)
  two_worlds.run(play, worlds => {
    Group { office, ann, bo, cy } = after_opening(large_group())
    cal = signed_in("cal")
    _ = worlds.secretly(
      owner: if is_offer { ann } else { cal },
      outsiders: [office, bo, cy],
      () => {
        if is_offer {
          ann.post_call(Server.threads.join(2))
        } else {
          cal.post_call(Server.advice.decline(2))
        }
      },
    )

    for outsider in [office, bo, cy] { look_around(outsider, 2) }
  })
}

test "nobody else can tell what an owner has chosen for their summary" {
  set_time_limit(5m)
  two_worlds.run(play, worlds => {
    Group { office, ann, cy, .. } = large_group()
    cal = signed_in("cal")
    saved = cy.send(Server.summaries.choices()) else never
    change = calls.Edit.of(saved, Choices { frequency: :off, topics: [:displays] })
    _ = worlds.secretly(owner: cy, outsiders: [office, ann, cal], () => {
      cy.post_call(Server.summaries.choose(change))
    })

    for outsider in [ann, cal] { set_choices(outsider, :mondays) }
  })
}

// The test makes up calls of its own too, but may not hit on this thread's number.
fn look_around(outsider: TestClient, id: Int) {
  _ = outsider.send(Server.threads.page(id))
  _ = outsider.send(Server.posts.conversation(id))
  _ = outsider.send(Server.board.list(Filter { only_requests: true }, 1))
  for search in ["", "margins"] { _ = outsider.send(Server.board.list(Filter { search }, 1)) }

  first = Choices { frequency: :daily, topics: Topic.all }
  _ = outsider.post_call(Server.summaries.choose(calls.Edit.of(first, first)))

  // A refusal could say whether there's a second post, or whether the first has this text.
  for number in [1, 2] {
    _ = outsider.post_call(Server.posts.correct(id, number, calls.Edit.of("Margins", "Margins")))
    _ = outsider.post_call(Server.posts.set_helpful(id, number, false))
  }
}

test "no request breaks a rule or panics" (seed: request_search.Seed) {
  set_time_limit(30m)
  request_search.run(play_with_rivals, seed, set_up_store)
}

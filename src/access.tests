import server/access_test { Customer }
import server/scenarios { anonymous }
import server/two_worlds
import ./account { signed_in }
import ./main { play }
import ./people { id_of, invited, new_owner }
import ./rivalries { shop_named }
import ./shops { Details, add_shop }
import ./threads { gets_in, start_thread }
import ./posts

with scenarios

// This fails if one store can see or change what's another's, or use what's only for coordinators.
// It finds each export by itself, so whatever is meant to be shared has to be listed here.
test "each route keeps stores apart" {
  set_time_limit(5m)
  access_test.run(play_with_rivals, set_up_store, [
    :shared("/_calls/reset/*"),
    :shared_reply("/_calls/board/list"),
    :shared_reply("/_calls/account/my_rivals"),  // Each of the two is the other's rival.
    :shared("/_calls/threads/page"),
    :shared_input("/_calls/threads/join", "id"),
  ])
}

// Both of the test's stores are rivals of each other, and of a third that has started thread 1.
fn play_with_rivals(scene: fn()) {
  play(() => {
    office = signed_in("admin")
    ids = access_test.names.map(name => add_shop(office, "Shop of {name}"))
    office.send(Server.rivalries.record(ids[0], ids[1], ""))
    third = office.send(Server.shops.add(Details { name: "Third", town: "Lee" }, ids))
    _ = start_thread(invited(office, "third", third))
    scene()
  })
}

// This is called for each of the two rivals.
fn set_up_store(name: Str) -> Customer {
  office = signed_in("admin")
  shop_id = shop_named(office, "Shop of {name}")
  (owner, signed_out) = (invited(office, name, shop_id), signed_in(name))
  expect signed_out.post("/_calls/sign_out", "").status() == 204
  leaver = invited(office, "left-{name}", shop_id)
  rival_ids = [shop_id, shop_named(office, "Third")]
  _ = office.send(Server.shops.add(Details { name: "Next to {name}", town: "Lee" }, rival_ids))
  expect not gets_in(owner, 1)
  thread_id = owner.send(Server.threads.start_parallel(1, "A secret of {name}"))
  leaver.send(Server.posts.reply(thread_id, "A reply to {name}"))
  owner.send(Server.posts.set_helpful(thread_id, 2, true))
  _ = owner.send(
    Server.posts.correct(thread_id, 1, calls.Edit.of("A secret of {name}", "Only for {name}"))
  )
  Customer {
    people: [owner],
    staff: [copy office],
    staff_only: [
      "/_calls/exclusions/*", "/_calls/people/*", "/_calls/rivalries/*", "/_calls/shops/*",
      "/_calls/threads/reword",
    ],
    refused: [(signed_out, "/_calls/account/me")],
    leavers: [
      (leaver, office.new_call(Server.people.set_disabled(id_of(office, "left-{name}"), true))),
    ],
  }
}

// The test above lets a `:shared` route send anything. Those below play a scene twice, changing
// only a secret, and fail if any route then sends an outsider something different.
test "only a coordinator can tell what an owner's email address is" {
  set_time_limit(5m)
  two_worlds.run(play, worlds => {
    (office, bo) = (signed_in("admin"), new_owner("bo"))
    alder = add_shop(office, "Alder")
    _ = worlds.secretly_either(
      owner: office,
      outsiders: [bo, anonymous()],
      () => office.post_call(Server.people.invite_owner(alder, "Ann", "ann@example.com")),
      () => office.post_call(Server.people.invite_owner(alder, "Ann", "amy@example.com")),
    )
  })
}

import server/scenarios { Checkpoint, checkpoint, kill, wait }
import ./helpers/cast { Group, after_opening, large_group, shop_named, signed_in, tuesday_noon }
import ./helpers/inbox { Day, round_on, stop_link, summaries_to, wait_until }
import ./helpers/steps {
  erase_pair, gets_in, join_and_read, record_pair, reply, set_choices, start_thread,
}
import ./main { play }
import ./people
import ./threads

with scenarios

test "each owner is mailed their own news at 7:00, once" {
  play(() => {
    Group { office, cy, .. } = after_opening(tuesday_noon())
    reply(cy, 1, times: 2)

    // Eve never accepts.
    office.send(Server.people.invite_owner(shop_named(office, "Cedar"), "Eve", "eve@example.com"))
    wait(1m)
    expect round_on(:wed) == [
      "ann: Replies | Weekend pay (thread 1, 2 unread) /1 | Advice wanted | Weekend pay /2",
      "cal: Replies | Weekend pay (thread 1, 3 unread) /1 | Advice wanted | Weekend pay /2",
      "cy: Advice wanted | Weekend pay /2",
      "di: New subjects | Weekend pay /1",
    ]
    expect round_on(:thu) == []
    reply(cy, 1)
    expect round_on(:fri) == [
      "ann: Replies | Weekend pay (thread 1, 3 unread) /1",
      "cal: Replies | Weekend pay (thread 1, 4 unread) /1",
    ]
  })
}

test "Mondays waits for Monday, and the lines past 20 count as covered" {
  play(() => {
    (ann, di) = (tuesday_noon().ann, signed_in("di"))
    set_choices(di, :mondays, followed: [:displays])
    for n in 1..=22 {
      _ = ann.send(Server.threads.start("No. {n}", :displays, "Hello"))
    }

    (_, since) = (start_thread(ann), checkpoint())
    wait_until(:sun, 12, 0)
    expect summaries_to("di", since) == []
    newest = List.filled_by(20, i => "No. {22 - i} /{22 - i}").join(" | ")
    expect round_on(:mon) == ["di: New subjects | {newest} | And 2 more."]
    expect round_on(:mon) == []
  })
}

test "a store that's taken out hears nothing of the thread until it's put back" {
  play(() => {
    Group { office, ann, .. } = tuesday_noon()
    di = signed_in("di")
    join_and_read(di, start_thread(ann))
    reply(ann, 1)
    record_pair(office, "Alder", "Dale")
    expect not round_on(:wed).any(it => it.starts_with("di:"))
    erase_pair(office, "Alder", "Dale")
    expect round_on(:thu) == ["di: Replies | Weekend pay (thread 1, 1 unread) /1"]
  })
}

test "an outsider's summary is the same whoever started a thread, and however busy it is" {
  play(() => {
    Group { ann, cy, .. } = tuesday_noon()
    di = signed_in("di")
    if each(true, false) {
      expect start_thread(ann) == 1 and gets_in(cy, 1) and gets_in(di, 1)
      for guest in [cy, di] { reply(guest, 1, times: 25) }
    } else {
      _ = start_thread(di)
    }

    since = checkpoint()
    _ = round_on(:wed)
    [sent] = since.outgoing_calls("MAIL bo@example.com") else panic("Bo gets one")
    expect sent.header("subject") == "Your news from No Rivals in the Thread"
    expect sent.body.lines() == [
      "New subjects",
      "- Weekend pay https://app.example/threads/1",
      "",
      "To stop these summaries: https://app.example{stop_link("bo", since)}",
    ]
  })
}

test "a server that was down sends one summary when it's back, and makes up a missed Monday" {
  play(() => {
    // Without the wait for Tuesday, the round that's late is the server's first.
    Group { ann, .. } = if each(true, false) { tuesday_noon() } else { large_group() }
    di = signed_in("di")
    set_choices(di, :mondays)
    (_, since) = (start_thread(ann), checkpoint())
    kill()
    wait_until(:sun, 12, 0)
    is_monday_missed = each(true, false)
    wait_until(if is_monday_missed { :wed } else { :mon }, 6, 0)
    scenarios.start([])
    wait(1m)
    one: List<Text> = ["New subjects | Weekend pay /1"]
    expect summaries_to("cy", since) == one
    expect summaries_to("di", since).size == if is_monday_missed { 1 } else { 0 }
    wait(2h)
    expect summaries_to("cy", since) == one and summaries_to("di", since) == one
  })
}

test "the hour, the minute and the zone can be set, and Monday goes by that zone" {
  play(() => {
    (ann, di) = (tuesday_noon().ann, signed_in("di"))
    scenarios.start(["SUMMARY_HOUR=6", "SUMMARY_MINUTE=30", "SUMMARY_ZONE=Asia/Tokyo"])
    set_choices(di, :mondays)
    (_, since) = (start_thread(ann), checkpoint())
    for (name, weekday) in [("cy", Day.tue), ("di", Day.sun)] {
      wait_until(weekday, 21, 29)
      expect summaries_to(name, since) == []
      wait(2m)
      expect summaries_to(name, since) == ["New subjects | Weekend pay /1"]
    }
  })
}

test "a time or a zone that doesn't exist stops the server from starting" {
  play(() => {
    kill()
    (setting, since) =
      (each("SUMMARY_HOUR=24", "SUMMARY_MINUTE=60", "SUMMARY_ZONE=Mars/Gale"), checkpoint())
    scenarios.start([setting])
    expect since.exit_codes() == [2] and since.was_logged(setting.cut('=').0)
  })
}

import calls
import tasks
import server/scenarios {
  Checkpoint, anonymous, checkpoint, close, kill, listen_at, set_peer, wait, write, write_bytes,
}
import ./helpers/cast { Group, id_of, new_owner, signed_in, tuesday_noon }
import ./helpers/inbox { all_summaries, ask, mailed_stop_code, round_on, summaries_to, wait_until }
import ./helpers/steps { gets_in, join_and_read, record_pair, reply, set_choices, start_thread }
import ./main { play }
import ./people
import ./summaries
import ./threads

with scenarios

test "after the relay has been down, summaries go as things then stand" {
  play(() => {
    Group { office, ann, cy, .. } = tuesday_noon()
    join_and_read(ann, start_thread(cy))
    reply(cy, 1)
    since = checkpoint()
    wait_until(:wed, 6, 0)
    set_peer("smtp", :down)
    wait_until(:wed, 8, 0)
    ann.send(Server.threads.leave(1))
    _ = office.send(Server.people.set_disabled(id_of(office, "bo"), true))
    wait_until(:wed, 9, 0)
    set_peer("smtp", :ok)
    wait(2m)
    mailed = all_summaries(since)
    expect mailed
      == ["cal: Replies | Weekend pay (thread 1, 2 unread) /1", "di: New subjects | Weekend pay /1"]

    wait_until(:wed, 12, 0)
    if each(true, false) { kill() }
    scenarios.start([])
    wait(1h)
    expect all_summaries(since) == mailed
  })
}

test "a relay that's down for days delays one summary each, by the choices as they then stand" {
  play(() => {
    Group { ann, bo, cy, .. } = tuesday_noon()
    (cal, di) = (signed_in("cal"), signed_in("di"))
    set_choices(di, :mondays)
    (_, since) = (start_thread(ann), checkpoint())
    set_peer("smtp", :down)
    is_monday_missed = each(true, false)
    wait(24h * if is_monday_missed { 8 } else { 4 })
    set_choices(cy, :mondays)
    for owner in [bo, cal] { set_choices(owner, :off) }
    expect cal.send(Server.summaries.send_now()) is :on_its_way
    wait(24h)
    _ = start_thread(ann, "Hours")
    scenarios.start([])
    set_peer("smtp", :ok)
    wait(2m)
    _ = start_thread(ann, "Too late")
    wait(1h)
    names: List<Text> = if is_monday_missed { ["cal", "cy", "di"] } else { ["cal"] }
    expect all_summaries(since) == names.map(it => "{it}: New subjects | Hours /2 | Weekend pay /1")
  })
}

type Meanwhile = no_change | disabled | chose_never | taken_out | reworded | answered

test "what changes while a slow relay is being given a summary still counts" {
  play(() => {
    (office, ann, di) = (signed_in("admin"), new_owner("ann"), new_owner("di"))
    expect gets_in(di, start_thread(ann, "Pay at Alder"))
    (meanwhile, since) = (each(Meanwhile.all), checkpoint())

    // The usual fake is only slow once it has the whole mail, so this one is played by hand.
    listen_at("relay", 2525)
    scenarios.start(["SMTP=127.0.0.1:2525"])
    wait_until(:tue, 7, 0)
    for answer in ["220 Hello", "250 Hello", "250 From"] { _ = write("relay", "{answer}\r\n", 2s) }
    match meanwhile {
      :no_change => {}
      :disabled => _ = office.send(Server.people.set_disabled(id_of(office, "di"), true))
      :chose_never => set_choices(di, :off)
      :taken_out => record_pair(office, "ann's", "di's")
      :reworded => _ = office.send(Server.threads.reword(1, calls.Edit.of("Pay at Alder", "Pay")))
      :answered => reply(ann, 1)
    }

    expect write("relay", "250 To\r\n", 2s).any(it => it.contains("DATA"))
    is_complete = write_bytes("relay", "354 Go on\r\n", 2s).bytes().ends_with("\r\n.\r\n")
    expect is_complete == (meanwhile is :no_change)

    // It hangs up without confirming, so the summary is tried again.
    close("relay")
    scenarios.start(["SMTP={scenarios.mail_relay_address("smtp")}"])
    wait(5m)
    expect summaries_to("di", since).join(" and ") == match meanwhile {
      :no_change => "Replies | Pay at Alder (thread 1, 1 unread) /1"
      :reworded => "Replies | Pay (thread 1, 1 unread) /1"
      :answered => "Replies | Pay at Alder (thread 1, 2 unread) /1"
      else => ""
    }
  })
}

test "a mail that the relay refuses isn't tried all day, and its news comes with the next" {
  play(() => {
    _ = start_thread(tuesday_noon().ann)
    set_peer("smtp", :status(550))
    wait_until(:wed, 8, 0)
    set_peer("smtp", :ok)
    expect round_on(:thu)
      == ["bo", "cal", "cy", "di"].map(it => "{it}: New subjects | Weekend pay /1")
  })
}

test "presses that come together with each other and with 7:00 send one summary" {
  set_time_limit(5m)
  play(() => {
    (ann, di) = (new_owner("ann"), new_owner("di"))
    (_, since) = (start_thread(ann), checkpoint())
    wait_until(:tue, 7, 0)
    simulate(only: [], () => {
      _ = tasks.map_index(3, _ => di.send(Server.summaries.send_now()))
      wait(5s)
    })

    wait(5m)
    expect all_summaries(since) == ["di: New subjects | Weekend pay /1"]
  })
}

test "a crash or a fault while sending loses no news, and the link in any mail that went works" {
  set_time_limit(10m)
  play(() => {
    (ann, di) = (new_owner("ann"), new_owner("di"))
    (_, since) = (start_thread(ann), checkpoint())
    wait_until(:tue, 6, 59)
    wait(58s)
    simulate(() => wait(6s))
    wait(10m)
    mailed = all_summaries(since)
    expect mailed.size >= 1 and mailed.all(it => it == "di: New subjects | Weekend pay /1")
    expect ask(di, "di") == ""
    anonymous().send(Server.summaries.stop(mailed_stop_code("di", since)))
  })
}

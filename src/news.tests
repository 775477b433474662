// These ask for each summary by "Send mine now".
import calls
import server/scenarios { TestClient, checkpoint, move_clock, wait }
import ./helpers/cast { Group, after_opening, large_group, signed_in }
import ./helpers/inbox { ask }
import ./helpers/steps {
  erase_pair, gets_in, join_and_read, record_pair, reply, set_choices, start_thread, unread_in,
}
import ./main { play }
import ./posts
import ./threads

with scenarios

test "a summary has its three parts in order, each newest first, and marks nothing as read" {
  play(() => {
    Group { ann, bo, cy, .. } = after_opening(large_group())
    di = signed_in("di")
    expect start_thread(ann, "Hours") == 3 and not gets_in(bo, 3)
    expect bo.send(Server.threads.start_parallel(3, "Hello")) == 4 and gets_in(cy, 4)
    expect start_thread(cy, "Keys") == 5 and gets_in(ann, 5) and not gets_in(bo, 5)
    expect bo.send(Server.threads.start_parallel(5, "Hello")) == 6
    _ = (start_thread(di, "Paint"), start_thread(di, "Mowers"))
    reply(ann, 1, times: 2)
    reply(cy, 4)

    expect ask(cy, "cy")
      == "Replies | Weekend pay (thread 1, 2 unread) /1 | Hours (thread 2, 1 unread) /4"
        + " | Advice wanted | Keys /6 | Weekend pay /2 | New subjects | Mowers /8 | Paint /7"
    expect ask(cy, "cy") == "" and unread_in(cy, 1) == 2
  })
}

test "nothing is news once it's 14 days old, though an old post still counts as unread" {
  play(() => {
    Group { ann, cy, .. } = after_opening(large_group())
    (cal, di) = (signed_in("cal"), signed_in("di"))
    for owner in [cy, cal] { set_choices(owner, :off) }
    _ = start_thread(di, "Paint")
    reply(ann, 1)
    move_clock(24h * 14 - 1m)
    expect ask(cy, "cy")
      == "Replies | Weekend pay (thread 1, 1 unread) /1 | Advice wanted | Weekend pay /2"
        + " | New subjects | Paint /3"
    move_clock(1m)
    expect ask(cal, "cal") == ""
    reply(ann, 1)
    expect ask(cal, "cal") == "Replies | Weekend pay (thread 1, 3 unread) /1"
  })
}

test "a read post, an edit, a declined request and a subject that the store has tried aren't news" {
  play(() => {
    Group { office, ann, bo, cy } = after_opening(large_group())
    di = signed_in("di")
    _ = ann.send(Server.posts.correct(1, 1, calls.Edit.of("What do you pay?", "And you?")))
    cy.send(Server.advice.decline(2))
    expect ask(cy, "cy") == ""

    // Dale has been only in the parallel thread.
    expect gets_in(di, 2)
    di.send(Server.threads.leave(2))
    expect ask(di, "di") == ""

    expect not gets_in(bo, start_thread(ann, "Hours"))
    erase_pair(office, "Alder", "Birch")
    expect ask(bo, "bo") == ""
  })
}

test "what an earlier summary left out can still be news" {
  play(() => {
    Group { office, ann, cy, .. } = large_group()
    di = signed_in("di")
    join_and_read(di, start_thread(ann))
    reply(ann, 1)
    record_pair(office, "Alder", "Dale")
    set_choices(di, :daily, followed: [:displays])
    _ = (start_thread(cy, "Hours"), cy.send(Server.threads.start("Paint", :displays, "Hello")))
    expect ask(di, "di") == "New subjects | Paint /3"

    erase_pair(office, "Alder", "Dale")
    expect ask(di, "di") == "Replies | Weekend pay (thread 1, 1 unread) /1"
    set_choices(di, :daily)
    expect ask(di, "di") == "New subjects | Hours /2"
  })
}

test "no title can add lines to a summary, or keep it from being sent" {
  play(() => {
    (ann, di) = (large_group().ann, signed_in("di"))
    _ = start_thread(ann, "Pay\r\n.\r\nReplies\u{0}\u{1b}\u{85}\u{2028}é 🔨")
    expect ask(di, "di") == "New subjects | Pay . Replies é 🔨 /1"
  })
}

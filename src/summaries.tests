import test_tabs { open_tab }
import server/scenarios { TestClient, anonymous, checkpoint, kill, wait }
import ./helpers/cast { Group, large_group, new_owner, signed_in, tuesday_noon }
import ./helpers/inbox { ask, mailed_stop_code, round_on, stop_link, summaries_to }
import ./helpers/steps { set_choices, start_thread }
import ./main { play }
import ./reset
import ./summaries

with scenarios

test "each owner begins with Daily and all topics, and changes only their own" with test_tabs {
  play(() => {
    (cy, cal) = (large_group().cy, signed_in("cal"))
    tab = cy.open_tab("/account")
    expect tab.is_checked("Daily") and Topic.all.all(topic => tab.is_checked(topic.label))
    for label in ["Mondays", "Staffing", "Suppliers", "Marketing", "Save choices"] {
      tab.click(label)
    }

    expect tab.is_visible("Your choices have been saved.")

    kill()
    scenarios.start([])
    tab.reload()
    expect tab.is_checked("Mondays") and not tab.is_checked("Daily")
    expect Topic.all.filter(topic => tab.is_checked(topic.label))
      == [:displays, :slow_stock, :back_office]
    expect cal.send(Server.summaries.choices()) == Choices { frequency: :daily, topics: Topic.all }
  })
}

test "an owner can follow no topic, and one that's sent twice is saved once" {
  play(() => {
    ann = new_owner("ann")
    set_choices(ann, :off, followed: [])
    expect ann.send(Server.summaries.choices()) == Choices { frequency: :off, topics: [] }
    set_choices(ann, :off, followed: [:displays, :staffing, :displays])
    expect ann.send(Server.summaries.choices())?.topics == [:staffing, :displays]
  })
}

test "a coordinator has no summary to choose" with test_tabs {
  play(() => {
    office = large_group().office
    expect not office.open_tab("/account").screen().contains("summary")
    expect office.send(Server.summaries.send_now()) fails refusal and refusal.kind is :forbidden
    some_choices = Choices { frequency: :daily, topics: Topic.all }
    expect office.send(Server.summaries.choose(Edit.of(some_choices, some_choices))) fails e
      and e.kind is :forbidden
  })
}

test "Send mine now works even under Never, and then says that there's no news" with test_tabs {
  play(() => {
    (ann, di) = (large_group().ann, signed_in("di"))
    set_choices(di, :off)
    (_, tab, since) = (start_thread(ann), di.open_tab("/account"), checkpoint())
    tab.click("Send mine now")
    expect tab.is_visible("Your summary is on its way.")
    wait(1s)
    tab.click("Send mine now")
    expect tab.is_visible("There's no news.")
    expect summaries_to("di", since) == ["New subjects | Weekend pay /1"]
  })
}

test "where mail isn't set up, Account says so, and the rest works" with test_tabs {
  play(() => {
    Group { office, ann, .. } = large_group()
    di = signed_in("di")
    notice = "This site isn't set up for mail, so no summaries are sent."
    tab = di.open_tab("/account")
    expect not tab.is_visible(notice)
    scenarios.start([each("SMTP=", "MAIL_FROM=", "SITE_URL=")])
    (_, since) = (start_thread(ann), checkpoint())
    tab.reload()
    expect tab.is_visible(notice) and not tab.is_visible("Send mine now")
    tab.close()
    expect di.send(Server.summaries.send_now()) fails e and e.kind is :forbidden
    set_choices(di, :mondays)
    wait(24h)
    expect since.outgoing_calls("MAIL").is_empty()
    expect office.open_tab("/account", browser: "office").is_visible(notice)
  })
}

// ## The link that stops them

fn frequencies_of(owners: [TestClient]) -> List<Frequency> {
  owners.filter_map(it => it.send(Server.summaries.choices())?.frequency)
}

test "a summary's last link sets its owner to Never, once they confirm" with test_tabs {
  play(() => {
    Group { ann, bo, cy, .. } = tuesday_noon()
    (cal, di) = (signed_in("cal"), signed_in("di"))
    (_, since) = (start_thread(ann), checkpoint())
    _ = round_on(:wed)
    link = stop_link("di", since)

    tab = open_tab(link[..link.size - 1] + if link.ends_with("0") { "1" } else { "0" })
    tab.click("Stop my summaries")
    expect tab.screen().contains("This link isn't valid.")
    tab.visit(link)
    expect frequencies_of([di, ann, bo, cy, cal]) == [:daily, :daily, :daily, :daily, :daily]
    tab.click("Stop my summaries")
    expect tab.is_visible("Your summaries have been stopped.")
    expect frequencies_of([di, ann, bo, cy, cal]) == [:off, :daily, :daily, :daily, :daily]
    tab.visit("/account")
    expect tab.is_visible("Sign in")
    tab.close()

    _ = start_thread(ann, "Hours")
    expect round_on(:thu) == ["bo", "cal", "cy"].map(name => "{name}: New subjects | Hours /2")
    expect ask(di, "di") == "New subjects | Hours /2" and ask(di, "di") == ""
  })
}

test "an old link still works, for the mail's owner whoever is signed in, and does nothing else" {
  play(() => {
    Group { office, ann, .. } = large_group()
    di = signed_in("di")
    set_choices(di, :mondays, followed: [:staffing])
    since = checkpoint()
    for _ in 0..2 { expect start_thread(ann) > 0 and ask(di, "di") != "" }
    code = mailed_stop_code("di", since)
    for wrong in [Text(""), Text(code[1..]), code + "0", code.upper_ascii()] {
      expect anonymous().send(Server.summaries.stop(wrong)) fails _
    }

    expect anonymous().send(Server.reset.set_password(code, "another-password")) fails _
    expect frequencies_of([di]) == [:mondays]
    (if each(true, false) { copy ann } else { office }).send(Server.summaries.stop(code))
    expect di.send(Server.summaries.choices()) == Choices { frequency: :off, topics: [:staffing] }
    expect frequencies_of([ann]) == [:daily]
  })
}

test "the link works in a browser whose session has run out" with test_tabs {
  play(() => {
    (ann, di) = (new_owner("ann"), new_owner("di"))
    (_, since) = (start_thread(ann), checkpoint())
    wait(24h * 31)
    tab = di.open_tab(stop_link("di", since))
    tab.click("Stop my summaries")
    expect tab.is_visible("Your summaries have been stopped.")
  })
}

import test_tabs
import server/scenarios { TestClient, kill }
import ./advice { Forum, five_owners }
import ./main { play }
import ./people { new_owner }
import ./summaries

with scenarios

pub fn set_choices(owner: TestClient, frequency: Frequency, followed: [Topic] = Topic.all) {
  saved = owner.send(Server.summaries.choices()) else panic("not an owner")
  _ = owner.send(Server.summaries.choose(Edit.of(saved, Choices { frequency, topics: followed })))
}

test "each owner begins with Daily and all topics, and changes only their own" with test_tabs {
  play(() => {
    Forum { cy, cal, .. } = five_owners()
    tab = cy.open_tab("/account")
    expect tab.is_checked("Daily") and Topic.all.all(topic => tab.is_checked(topic.label))
    for label in ["Mondays", "Staffing", "Suppliers", "Marketing", "Save choices"] {
      tab.click(label)
    }

    expect tab.is_visible("Your choices have been saved.")

    kill()
    scenarios.start([])
    tab.reload()
    expect tab.is_checked("Mondays") and not tab.is_checked("Daily")
    expect Topic.all.filter(topic => tab.is_checked(topic.label))
      == [:displays, :slow_stock, :back_office]
    expect cal.send(Server.summaries.choices()) == Choices { frequency: :daily, topics: Topic.all }
  })
}

test "an owner can follow no topic, and one that's sent twice is saved once" {
  play(() => {
    ann = new_owner("ann")
    set_choices(ann, :off, followed: [])
    expect ann.send(Server.summaries.choices()) == Choices { frequency: :off, topics: [] }
    set_choices(ann, :off, followed: [:displays, :staffing, :displays])
    expect ann.send(Server.summaries.choices())?.topics == [:staffing, :displays]
  })
}

test "a coordinator has no summary to choose" with test_tabs {
  play(() => {
    office = five_owners().office
    expect not office.open_tab("/account").screen().contains("summary")
    some_choices = Choices { frequency: :daily, topics: Topic.all }
    expect office.send(Server.summaries.choose(Edit.of(some_choices, some_choices))) fails e
      and e.kind is :forbidden
  })
}

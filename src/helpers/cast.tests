// The people and the stores that scenes begin with. `office` is always a coordinator.
import calls { ExportCall }
import server/scenarios { TestClient, anonymous, as_user, checkpoint }
import ../account
import ../people
import ../reset
import ../shops { Details }
import ../threads
import ./inbox { mailed_code, wait_until }
import ./steps { gets_in, join_and_read, record_pair, start_thread }

// Ann owns Alder, Bo owns Birch and Cy owns Cedar, all in Lee.
pub data Group { office: TestClient, ann: TestClient, bo: TestClient, cy: TestClient }

// Alder and Birch are rivals.
pub fn small_group() -> Group {
  group = friendly_group()
  record_pair(group.office, "Alder", "Birch")
  group
}

// The same, with no rivalries.
pub fn friendly_group() -> Group {
  office = signed_in("admin")
  Group {
    ann: invited(office, "Ann", add_shop(office, "Alder")),
    bo: invited(office, "Bo", add_shop(office, "Birch")),
    cy: invited(office, "Cy", add_shop(office, "Cedar")),
    office,
  }
}

// `small_group`, with Cal as Cedar's second owner, and Di, who owns Dale. A scene in which those
// two act gets them from `signed_in`.
pub fn large_group() -> Group {
  group = small_group()
  _ = invited(group.office, "Cal", shop_named(group.office, "Cedar"))
  _ = invited(group.office, "Di", add_shop(group.office, "Dale"))
  group
}

// Ann starts "Weekend pay", Cy joins and reads it, and Bo is refused and starts thread 2.
pub fn after_opening(take group: Group) -> Group {
  join_and_read(group.cy, start_thread(group.ann))
  expect not gets_in(group.bo, 1)
  expect group.bo.send(Server.threads.start_parallel(1, "Same question here.")) == 2
  group
}

// `large_group`, once Tuesday's summaries have gone.
pub fn tuesday_noon() -> Group {
  group = large_group()
  wait_until(:tue, 12, 0)
  group
}

// ## One at a time

// The settings in `play` add a coordinator, who is `signed_in("admin")`.
pub fn signed_in(name: Str) -> TestClient {
  signing_in = Server.account.sign_in("{name}@example.com", "a-password")
  as_user(name).with_login(anonymous().post_call(signing_in))
}

// Returns the owner of a new store, which is named after them.
pub fn new_owner(name: Str) -> TestClient {
  office = signed_in("admin")
  invited(office, name, add_shop(office, "{name}'s"))
}

// Returns someone who has accepted an invitation, as a store's owner or else as a coordinator.
pub fn invited(office: TestClient, name: Str, shop_id: Text?) -> TestClient {
  anonymous().send(Server.reset.set_password(mail_invitation(office, name, shop_id), "a-password"))
  signed_in(name.lower_ascii())
}

// Returns the code in the link that they're mailed.
pub fn mail_invitation(office: TestClient, name: Str, shop_id: Text?) -> Text {
  since = checkpoint()
  office.send(inviting(name, "{name.lower_ascii()}@example.com", shop_id))
  mailed_code(name, since)
}

pub fn inviting(name: Str, email: Str, shop_id: Text?) -> ExportCall<()> {
  match shop_id {
    some(id) => Server.people.invite_owner(id, name, email)
    none => Server.people.invite_coordinator(name, email)
  }
}

pub fn id_of(office: TestClient, name: Str) -> Text {
  everyone = office.send(Server.people.list())
  copy (everyone.first_where(it => it.email == "{name}@example.com") else panic("not listed")).id
}

// Adds a store in the town of Lee, and returns its id.
pub fn add_shop(office: TestClient, name: Str) -> Text {
  office.send(Server.shops.add(Details { name, town: "Lee" }, []))
}

pub fn shop_named(office: TestClient, name: Str) -> Text {
  copy (office.send(Server.shops.list()).first_where(it => it.name == name) else panic("{name}")).id
}

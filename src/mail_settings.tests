import server/scenarios { anonymous, checkpoint, wait }
import ./helpers/cast { Group, id_of, inviting, mail_invitation, shop_named, small_group }
import ./main { play }
import ./people
import ./reset
import ./summaries

with scenarios

test "with a setting missing, every call that would send mail is refused, and the log says why" {
  play(() => {
    Group { office, ann, .. } = small_group()
    (alder, _) = (shop_named(office, "Alder"), mail_invitation(office, "Ed", none))
    (setting, since) = (each("SMTP", "MAIL_FROM", "SITE_URL"), checkpoint())
    scenarios.start(["{setting}="])

    refusal = "This site can't send email yet."
    for shop_id in [some(alder), none] {
      expect office.send(inviting("Di", "di@example.com", shop_id)) fails e and e.message == refusal
    }

    expect office.send(Server.people.resend(id_of(office, "ed"))) fails e and e.message == refusal
    expect anonymous().send(Server.reset.send_link("ann@example.com")) fails e
      and e.message == refusal
    expect ann.send(Server.summaries.send_now()) fails e and e.message == refusal
    wait(1m)
    expect since.outgoing_calls("MAIL").is_empty() and office.send(Server.people.list()).size == 5
    expect since.was_logged("mail can't be sent") and since.was_logged(setting)
  })
}

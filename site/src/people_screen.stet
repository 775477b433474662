// The coordinator's list of accounts, and the parts of it that a store's screen uses too.
import icons { Icon }
import locale
import extra/data_table { DataTable }
import widgets/toasts
import ../../src/account { UserName }
import ../../src/people { Person, Status }
import ./layout { Field, Shell }
import ./parts { FormButtons, FormDialog }

view PeopleScreen() at "/people" in Shell {
  live everyone = await Server.people.list()
  live columns = [
    data_table.column("name", "Name"),
    data_table.column("email", "Email"),
    data_table.column("works_for", "Store"),
    data_table.column("status", "Status", filter: true),
    data_table.actions_column("Actions", width: 190),
  ]
  live table = data_table.table(@everyone, person => person.id, @columns, default_sort: "name")
  var is_inviting = false

  <title>"People"</title>
  <header>
    <hgroup><h1>"People"</h1><p>"To invite an owner, open their store."</p></hgroup>
    <button on.click={@is_inviting = true}>
      <Icon name={icons.user_plus}/>"Invite a coordinator"
    </button>
  </header>
  <DataTable table={@table} label="People">
    view cell(person, field) {
      match field {
        "status" => <StatusBadge status={person.status}/>
        "actions" => <AccountButtons person={person}/>
        "works_for" if person.shop_id is some(id) => <a href="/stores/{id}">{person.works_for}</a>
        else => "{@table.cell_text(person, field)}"
      }
    }
  </DataTable>
  if @is_inviting {
    <InviteDialog shop_id={none} on.close={@is_inviting = false}/>
  }
}

pub view StatusBadge(status: Status) {
  match status {
    :active => <span class="badge success">"Active"</span>
    :invited => <span class="badge warning">"Invited"</span>
    :disabled => <span class="badge">"Disabled"</span>
  }
}

pub view AccountButtons(person: Person) {
  if person.is_me { return }
  if person.status is :invited {
    <button
      class="small ghost"
      aria-label="Resend to {person.email}"
      on.click={
        await Server.people.resend(person.id)
        say_sent(person.email)
      }
    >
      "Resend"
    </button>
  }

  verb = match person.status {
    :active => "Disable"
    :invited => "Withdraw"
    :disabled => "Enable"
  }

  <button
    class="small"
    aria-label="{verb} {person.email}"
    on.click={
      if person.status is :invited {
        await Server.people.withdraw(person.id)
      } else {
        say_withdrawn(await Server.people.set_disabled(person.id, person.status is :active))
      }
    }
  >
    {verb}
  </button>
}

// With no store, this invites a coordinator.
fn invite(shop_id: Text?, name: UserName, email: Text) {
  match shop_id {
    some(id) => await Server.people.invite_owner(id, name, email)
    none => await Server.people.invite_coordinator(name, email)
  }

  say_sent(email)
}

fn say_sent(email: Str) {
  toasts.show("An invitation is on its way to {email}.", kind: :success)
}

// This stays until it's dismissed, since the addresses are no longer listed anywhere.
fn say_withdrawn(emails: List<Text>) {
  if emails.is_empty() { return }
  (noun, verb) = if emails.size == 1 { ("invitation", "was") } else { ("invitations", "were") }
  toasts.show("The {noun} to {locale.list(emails)} {verb} withdrawn.", duration: 0s)
}

pub view InviteDialog(shop_id: Text?, on.close) {
  title = if shop_id is none { "Invite a coordinator" } else { "Invite an owner" }

  <FormDialog title={title} on.close={on.close()}>
    <form
      on.submit={
        await invite(shop_id, form)
        await on.close()
      }
    >
      <p class="muted">
        if shop_id is none {
          "A coordinator can change rivalries and disable anyone, including you. They can't read threads."
        } else {
          "They'll be able to read every thread that this store is in. Their account can't move to another store."
        }
      </p>
      <Field label="Their name" name="name" required autocomplete="off" autofocus/>
      <Field label="Their email" name="email" type="email" required autocomplete="off"/>
      <FormButtons accept="Send invitation" on.cancel={on.close()}/>
    </form>
  </FormDialog>
}

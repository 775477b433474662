// One store, as the coordinator sees it.
import editing { Draft }
import icons { Icon }
import ../../src/people { Person }
import ../../src/rivalries { ListedRivalry }
import ../../src/shops { Details, ListedShop }
import ./layout { Field, Shell }
import ./parts { BackLink, FormButtons, FormDialog }
import ./people_screen { AccountButtons, InviteDialog, StatusBadge }
import ./rivalries_screen { RivalryButtons, RivalryDialog }

view ShopScreen(id: Text) at "/stores/{id}" in Shell {
  live details = await Server.shops.details(id)
  live everyone = await Server.people.list()
  live all_rivalries = await Server.rivalries.list()
  live all_shops = await Server.shops.list()
  var is_editing = false

  <title>{@details.name}</title>
  <BackLink href="/stores">"All stores"</BackLink>
  <header>
    <hgroup><h1>{@details.name}</h1><p>{@details.town}</p></hgroup>
    <button on.click={@is_editing = true}>"Edit details"</button>
  </header>
  <div class="columns">
    <Rivals
      shop_id={id}
      own={@all_rivalries.filter(it => it.first.id == id or it.second.id == id)}
      all_shops={@all_shops}
    />
    <Owners shop_id={id} owners={@everyone.filter(person => person.shop_id == id)}/>
  </div>
  if @is_editing {
    <DetailsDialog id={id} details={@details} on.close={@is_editing = false}/>
  }
}

view Rivals(shop_id: Text, own: List<ListedRivalry>, all_shops: List<ListedShop>) {
  var is_adding = false

  <section class="rivals">
    <header>
      <h2>"Rivals"</h2>
      <button on.click={@is_adding = true}><Icon name={icons.plus}/>"Add a rival"</button>
    </header>
    if own.is_empty() { <p class="empty">"No rivals are recorded."</p> }
    <ul class="list">
      for rivalry in own key (rivalry.first.id, rivalry.second.id) {
        rival = if rivalry.first.id == shop_id { rivalry.second } else { rivalry.first }
        <li>
          <div><a href="/stores/{rival.id}">{rival.label}</a><small>{rivalry.note}</small></div>
          <RivalryButtons rivalry={rivalry}/>
        </li>
      }
    </ul>
    if @is_adding {
      <RivalryDialog choices={all_shops} shop_id={shop_id} on.close={@is_adding = false}/>
    }
  </section>
}

view Owners(shop_id: Text, owners: List<Person>) {
  var is_inviting = false

  <section class="owners">
    <header>
      <h2>"Owners"</h2>
      <button on.click={@is_inviting = true}>
        <Icon name={icons.user_plus}/>"Invite an owner"
      </button>
    </header>
    if owners.is_empty() {
      <p class="empty">"Nobody can sign in for this store yet."</p>
    }
    <ul class="list">
      for person in owners {
        <li>
          <div><strong>{person.name}</strong><small>{person.email}</small></div>
          <StatusBadge status={person.status}/>
          <AccountButtons person={person}/>
        </li>
      }
    </ul>
    if @is_inviting {
      <InviteDialog shop_id={shop_id} on.close={@is_inviting = false}/>
    }
  </section>
}

view DetailsDialog(id: Text, details: Details, on.close) {
  var draft = Draft.of(details)

  <FormDialog title="Edit details" on.close={on.close()}>
    <form
      edits={edit @draft}
      key={id}
      on.submit={
        await Server.shops.update(id, form)
        await on.close()
      }
    >
      <Field label="Store name" value={edit @draft.name} required autofocus/>
      <Field label="Town" value={edit @draft.town} required/>
      <FormButtons accept="Save" on.cancel={on.close()}/>
    </form>
  </FormDialog>
}

// One store, as the coordinator sees it.
import editing { Draft }
import ../../src/shops { Details }
import ./layout { Field, Shell }
import ./parts { BackLink, FormButtons, FormDialog }

view ShopScreen(id: Text) at "/stores/{id}" in Shell {
  live details = await Server.shops.details(id)
  var is_editing = false

  <title>{@details.name}</title>
  <BackLink href="/stores">"All stores"</BackLink>
  <header>
    <hgroup><h1>{@details.name}</h1><p>{@details.town}</p></hgroup>
    <button on.click={@is_editing = true}>"Edit details"</button>
  </header>
  if @is_editing {
    <DetailsDialog id={id} details={@details} on.close={@is_editing = false}/>
  }
}

view DetailsDialog(id: Text, details: Details, on.close) {
  var draft = Draft.of(details)

  <FormDialog title="Edit details" on.close={on.close()}>
    <form
      edits={edit @draft}
      key={id}
      on.submit={
        await Server.shops.update(id, form)
        await on.close()
      }
    >
      <Field label="Store name" value={edit @draft.name} required autofocus/>
      <Field label="Town" value={edit @draft.town} required/>
      <FormButtons accept="Save" on.cancel={on.close()}/>
    </form>
  </FormDialog>
}

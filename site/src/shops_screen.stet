// The coordinator's list of stores.
import calls
import icons { Icon }
import router
import text_search
import unicode
import extra/data_table { DataTable }
import widgets/combobox { MultiSelect, Option }
import ../../src/shops { ListedShop }
import ./layout { Field, Shell }
import ./parts { FormButtons, FormDialog }

view ShopsScreen() at "/stores" in Shell {
  live listed = await Server.shops.list()
  live columns = [
    data_table.column("name", "Store"),
    data_table.column("town", "Town"),
    data_table.column("rival_count", "Rivals", cell_class: "rival-count"),
  ]
  live table = data_table.table(@listed, shop => shop.id, @columns)
  var is_adding = false

  <title>"Stores"</title>
  <header>
    <hgroup><h1>"Stores"</h1><p>"Everyone in the purchasing group."</p></hgroup>
    <button class="primary" on.click={@is_adding = true}>
      <Icon name={icons.plus}/>"Add a store"
    </button>
  </header>
  <DataTable table={@table} label="Stores" empty="No stores yet. Add the first one.">
    view cell(shop, field) {
      match field {
        "name" => <a class="row-link" href="/stores/{shop.id}">{shop.name}</a>
        else => "{@table.cell_text(shop, field)}"
      }
    }
  </DataTable>
  if @is_adding {
    <NewShopDialog others={@listed} on.close={@is_adding = false}/>
  }
}

view NewShopDialog(others: List<ListedShop>, on.close) {
  var rivals = List<Option>()
  var typed = ""
  live options = others
    .map(shop => Option { value: shop.id, label: "{shop.name}, {shop.town}" })
    .filter(option => text_search.contains(option.label, @typed))

  <FormDialog title="Add a store" on.close={on.close()}>
    // allow(unchecked-edit): this only adds a store, and the saved ones are just offered as rivals.
    <form
      on.submit={
        // The form sends only the rivals that were picked, so any other text would be lost.
        if not unicode.trim(@typed).is_empty() {
          fail calls.invalid(
            "Pick this rival from the list, or clear the text.",
            field: "rival_ids",
          )
        }

        id = await Server.shops.add(form)
        router.push("/stores/{id}")
      }
    >
      <Field label="Store name" name="name" required autocomplete="off" autofocus/>
      <Field label="Town" name="town" required autocomplete="off"/>
      <fieldset class="picker" name="rival_ids">
        <label for="rivals">"Rivals"</label>
        <MultiSelect
          id="rivals"
          name="rival_ids"
          chosen={@rivals}
          options={@options}
          on.search={@typed = value}
          on.change={@rivals = value}
        />
        <small class="muted">"Name them now, before its owners can join a thread."</small>
      </fieldset>
      <FormButtons accept="Add store" on.cancel={on.close()}/>
    </form>
  </FormDialog>
}

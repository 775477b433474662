// The coordinator's list of rivalries, and the parts of it that a store's screen uses too.
import calls
import icons { Icon }
import locale
import extra/data_table { DataTable }
import widgets/dialog
import widgets/toasts
import ../../src/rivalries { ListedRivalry }
import ../../src/shops { ListedShop }
import ./layout { Field, Shell }
import ./parts { FormButtons, FormDialog }

view RivalriesScreen() at "/rivalries" in Shell {
  live listed = await Server.rivalries.list()
  live all_shops = await Server.shops.list()
  live columns = [
    data_table.column("first.label", "Store"),
    data_table.column("second.label", "Rival"),
    data_table.column("note", "Note", cell_class: "wrap"),
    data_table.column("since", "Recorded"),
    data_table.actions_column("Actions", width: 150),
  ]
  live table = data_table.table(@listed, it => "{it.first.id} {it.second.id}", @columns)
  var is_adding = false

  <title>"Rivalries"</title>
  <header>
    <hgroup>
      <h1>"Rivalries"</h1>
      <p>
        "These pairs are never admitted to the same thread, unless it was started after their rivalry ended."
      </p>
    </hgroup>
    <button class="primary" on.click={@is_adding = true}>
      <Icon name={icons.plus}/>"Record a rivalry"
    </button>
  </header>
  <DataTable table={@table} label="Rivalries" empty="None yet, so any store can join any thread.">
    view cell(rivalry, field) {
      match field {
        "first.label" => <a href="/stores/{rivalry.first.id}">{rivalry.first.label}</a>
        "second.label" => <a href="/stores/{rivalry.second.id}">{rivalry.second.label}</a>
        "since" => "{locale.moment_date(rivalry.since)}"
        "actions" => <RivalryButtons rivalry={rivalry}/>
        else => "{@table.cell_text(rivalry, field)}"
      }
    }
  </DataTable>
  if @is_adding {
    <RivalryDialog choices={@all_shops} on.close={@is_adding = false}/>
  }
}

pub view RivalryButtons(rivalry: ListedRivalry) {
  live decision = calls.deciding_on(rivalry)
  live both = "{rivalry.first.label} and {rivalry.second.label}"

  fn end() {
    detail = "{@both} will be able to share new threads. Those that exist now will stay divided."
    if await dialog.confirm("Have they stopped competing?", detail: detail, accept: "End rivalry") {
      await Server.rivalries.end(@decision.seen)
    }
  }

  fn erase() {
    kept = if rivalry.has_earlier {
      " Threads from their earlier rivalry will stay divided."
    } else {
      ""
    }

    detail = "Do this only if it was a mistake. {@both} will be able to join each other's threads, and read all that's been said there. They'll be put back in any threads that this took them out of, unless another rivalry divides those.{kept}"
    if await dialog.confirm(
      "Erase this rivalry?",
      detail: detail,
      accept: "Erase",
      is_destructive: true,
    ) {
      await Server.rivalries.erase(@decision.seen)
    }
  }

  if rivalry.has_ended {
    <span class="badge">"Ended"</span>
  } else {
    <button class="small" aria-label="End the rivalry of {@both}" on.click={await end()}>
      "End"
    </button>
  }
  <button class="small ghost" aria-label="Erase the rivalry of {@both}" on.click={await erase()}>
    "Erase"
  </button>
}

pub view RivalryDialog(choices: List<ListedShop>, shop_id: Text = "", on.close) {
  <FormDialog title="Record a rivalry" on.close={on.close()}>
    // allow(unchecked-edit): this only adds a rivalry, and the server refuses one that exists.
    <form
      on.submit={
        await Server.rivalries.record(form)
        toasts.show("They'll be kept apart from now on.", kind: :success)
        await on.close()
      }
    >
      <ShopSelect label="This store" name="shop_id" value={shop_id} choices={choices}/>
      <ShopSelect label="Competes with" name="rival_id" choices={choices}/>
      <Field label="Note, for coordinators only" name="note" autocomplete="off"/>
      <p class="alert warning">"If they already share a thread, both will be taken out of it."</p>
      <FormButtons accept="Record rivalry" on.cancel={on.close()}/>
    </form>
  </FormDialog>
}

view ShopSelect(label: Str, choices: List<ListedShop>, ...select) {
  <div>
    <label>
      {label}
      <select required ...>
        <option value="">"Choose a store"</option>
        for shop in choices {
          <option value={shop.id}>"{shop.name}, {shop.town}"</option>
        }
      </select>
    </label>
  </div>
}

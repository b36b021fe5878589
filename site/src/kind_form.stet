// The dialogs in which a storekeeper describes a kind of food.
import calls { Edit }
import editing { Draft }
import messages
import router
import widgets/dialog
import ../../src/food { Category, Unit }
import ../../src/kinds { KindStock, Settings }
import ./layout { Field, FormDialog, FormFooter }
import ./outages { holding }
import ./words

table Say                   | text: Literal? {
  new_kind                  | `A new kind of food`
  add_kind                  | `Add this kind`
  kind_name                 | `Name`
  category                  | `What it is`
  unit                      | `Sold by`
  usual_price               | `Usual price (yen)`
  sale_price                | `Sale price (yen)`
  minimum                   | `Minimum reserve`
  minimum_hint              | `No sale takes the stock below this.`
  sale_days                 | `Days on sale`
  sale_days_hint            | `A lot goes on sale this long before its date.`
  collect_days              | `Days to collect`
  collect_days_hint         | `An order lapses if it isn't collected in this time. Leave it blank for no last days.`
  settings                  | `Prices and reserve`
  save                      | `Save`
  keep_prices               | `Orders that have been placed keep their price. Raising the reserve may send released orders back to waiting.`
  remove_kind               | `Remove this kind`
  ask_to_remove(food: Text) | `Remove {food}, and stop keeping a reserve of it?`
  remove                    | `Remove`
}

Say is translated

pub view NewKindDialog(on.close) {
  var draft = Draft<Settings>.blank().preset((edit new) => new.collect_days.set(14))

  <FormDialog title={say(:new_kind)} on.close={on.close()}>
    <form
      edits={edit @draft}
      key="new"
      on.submit={
        id = await Server.kinds.add(form)
        form.reset()
        router.push("/storeroom/{id}")
      }
    >
      <KindFields draft={edit @draft}/>
      <FormFooter submit={say(:add_kind)} on.cancel={on.close()}/>
    </form>
  </FormDialog>
}

pub view SettingsDialog(stock: KindStock, on.close) {
  live held = holding(stock.settings)
  var draft = Draft.of(@held.shown)

  fn save(change: Edit<Settings>) {
    await @held.send(() => await Server.kinds.change(stock.id, change))
  }

  <FormDialog title={say(:settings)} on.close={on.close()}>
    <form
      edits={edit @draft}
      key={stock.id}
      on.submit={
        await save(form)
        await on.close()
      }
    >
      <KindFields draft={edit @draft}/>
      <p class="muted">{say(:keep_prices)}</p>
      <FormFooter submit={say(:save)} on.cancel={on.close()}/>
    </form>
  </FormDialog>
}

pub view RemoveKindButton(stock: KindStock) {
  live decision = calls.deciding_on(stock.settings)
  live question = say(:ask_to_remove(stock.settings.product.name))

  <button
    class="ghost"
    on.click={
      if await dialog.confirm(@question, accept: say(:remove), is_destructive: true) {
        await Server.kinds.remove(stock.id, @decision.seen)
        router.replace("/storeroom")
      }
    }
  >
    {say(:remove_kind)}
  </button>
}

view KindFields(edit draft: Draft<Settings>) {
  <Field label={say(:kind_name)} value={edit @draft.product.name} required/>
  <div class="pairs">
    <label>
      {say(:category)}
      <select value={edit @draft.product.category} required>
        for category in Category.all {
          <option value={category.name}>{words.category_name(category)}</option>
        }
      </select>
    </label>
    <label>
      {say(:unit)}
      <select value={edit @draft.product.unit} required>
        for unit in Unit.all {
          <option value={unit.name}>{words.amount(1, unit)}</option>
        }
      </select>
    </label>
    <Field
      label={say(:usual_price)}
      type="number"
      value={edit @draft.product.usual_price}
      required
    />
    <Field label={say(:sale_price)} type="number" value={edit @draft.product.sale_price} required/>
    <Field
      label={say(:minimum)}
      hint={say(:minimum_hint)}
      type="number"
      value={edit @draft.minimum}
      required
    />
    <Field
      label={say(:sale_days)}
      hint={say(:sale_days_hint)}
      type="number"
      value={edit @draft.sale_days}
      required
    />
  </div>
  <Field
    label={say(:collect_days)}
    hint={say(:collect_days_hint)}
    type="number"
    value={edit @draft.collect_days}
  />
}

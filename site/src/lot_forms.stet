// The dialogs that enter a lot, correct one, and write food off.
import calls { Edit }
import editing { Draft }
import locale
import messages
import ../../src/food { Lot, Quantity }
import ../../src/kinds { KindStock }
import ../../src/lots { LotDetails, Loss }
import ./layout { Field, FormDialog, FormFooter }
import ./outages { held_decision, holding }

table Say                    | text: Literal? {
  enter_lot(food: Text)      | `A new lot of {food}`
  add_lot                    | `Add this lot`
  quantity                   | `Quantity`
  best_before                | `Best-before date`
  label                      | `Label (optional)`
  label_hint                 | `The maker, or where it's kept. Households see this too.`
  correct_lot                | `Correct this lot`
  save                       | `Save`
  write_off_from(date: Text) | `Write off food dated {date}`
  write_off_hint             | `This is recorded even if it leaves less than the reserve. Released orders may then go back to waiting.`
  reason                     | `What happened`
  thrown_away                | `It was thrown away`
  used                       | `It was used in a drill or an emergency`
  never_there                | `It was entered by mistake`
  write_off                  | `Write it off`
}

Say is translated

pub view NewLotDialog(stock: KindStock, on.close) {
  var draft = Draft<LotDetails>.blank()

  <FormDialog title={say(:enter_lot(stock.settings.product.name))} on.close={on.close()}>
    <form
      edits={edit @draft}
      key={stock.id}
      on.submit={
        await Server.lots.add(stock.id, form)
        form.reset()
        await on.close()
      }
    >
      <LotFields draft={edit @draft}/>
      <FormFooter submit={say(:add_lot)} on.cancel={on.close()}/>
    </form>
  </FormDialog>
}

pub view CorrectLotDialog(kind_id: Str, lot: Lot, on.close) {
  live held =
    holding(LotDetails { label: lot.label, best_before: lot.best_before, quantity: lot.quantity })
  var draft = Draft.of(@held.shown)

  fn correct(details: Edit<LotDetails>) {
    await @held.send(() => await Server.lots.correct(kind_id, lot.id, details))
  }

  <FormDialog title={say(:correct_lot)} on.close={on.close()}>
    <form
      edits={edit @draft}
      key={lot.id}
      on.submit={
        await correct(form)
        await on.close()
      }
    >
      <LotFields draft={edit @draft}/>
      <FormFooter submit={say(:save)} on.cancel={on.close()}/>
    </form>
  </FormDialog>
}

view LotFields(edit draft: Draft<LotDetails>) {
  <div class="pairs">
    <Field label={say(:quantity)} type="number" value={edit @draft.quantity} required/>
    <Field label={say(:best_before)} type="date" value={edit @draft.best_before} required/>
  </div>
  <Field label={say(:label)} hint={say(:label_hint)} value={edit @draft.label}/>
}

pub view WriteOffDialog(kind_id: Str, lot: Lot, on.close) {
  live decision = held_decision(lot)

  fn write_off(quantity: Quantity, loss: Loss) {
    await @decision.send(seen => await Server.lots.write_off(kind_id, seen, quantity, loss))
  }

  <FormDialog title={say(:write_off_from(locale.date(lot.best_before)))} on.close={on.close()}>
    <form
      on.submit={
        // allow(unchecked-edit): the quantity is only suggested, and the call has the lot as it was seen
        await write_off(form)
        await on.close()
      }
    >
      <p class="muted">{say(:write_off_hint)}</p>
      <Field
        label={say(:quantity)}
        name="quantity"
        type="number"
        value="{@decision.shown.quantity}"
        required
      />
      <label>
        {say(:reason)}
        <select name="loss">
          <option value="thrown_away">{say(:thrown_away)}</option>
          <option value="used">{say(:used)}</option>
          <option value="never_there">{say(:never_there)}</option>
        </select>
      </label>
      <FormFooter submit={say(:write_off)} on.cancel={on.close()}/>
    </form>
  </FormDialog>
}

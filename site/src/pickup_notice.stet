// Says where and when orders are collected, and lets a storekeeper change that.
import calls { Edit }
import editing { Draft }
import icons { Icon }
import messages
import ../../src/food { Note }
import ../../src/pickup
import ./layout { FormDialog, FormFooter }
import ./outages { holding }

table Say        | text: Literal? {
  pickup         | `Pickup`
  not_set        | `Tell households where and when to collect their orders.`
  alter          | `Change`
  change_notice  | `Change the pickup notice`
  where_and_when | `Where and when`
  example        | `Saturdays from 10 to 12, at the storehouse in the park`
  save           | `Save`
}

Say is translated

pub view PickupNotice(notice: Note, may_change: Bool = false) {
  var is_changing = false

  if may_change or not notice.is_blank() {
    <div class="pickup">
      <Icon name={icons.map_pin}/>
      <p>
        <b>{say(:pickup)}</b>" " if notice.is_blank() { {say(:not_set)} } else { {notice} }
      </p>
      if may_change {
        <button class="ghost small" aria-label={say(:change_notice)} on.click={@is_changing = true}>
          {say(:alter)}
        </button>
      }
    </div>
  }
  if @is_changing {
    <NoticeDialog notice={notice} on.close={@is_changing = false}/>
  }
}

view NoticeDialog(notice: Note, on.close) {
  live held = holding(notice)
  var draft = Draft.of(@held.shown)

  fn save(change: Edit<Note>) {
    await @held.send(() => await Server.pickup.set_notice(change))
  }

  <FormDialog title={say(:change_notice)} on.close={on.close()}>
    <form
      edits={edit @draft}
      key="pickup"
      on.submit={
        await save(form)
        await on.close()
      }
    >
      <label>
        {say(:where_and_when)} <textarea value={edit @draft} placeholder={say(:example)}></textarea>
      </label>
      <FormFooter submit={say(:save)} on.cancel={on.close()}/>
    </form>
  </FormDialog>
}

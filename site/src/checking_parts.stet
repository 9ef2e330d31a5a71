// What a coordinator uses to accept a sheet or send it back.
import calls
import icons { Icon }
import messages { translate }
import ../../src/checking
import ../../src/sheets { Sheet }
import ./parts { FormButtons, FormDialog }
import ./sheet_parts { SheetWeights, byline, sheet_title }

table Say                | text: Literal? {
  accept(sheet: Text)    | `Accept {sheet}`
  send_back(sheet: Text) | `Send back {sheet}`
}

Say is translated

pub view CheckingQueue(queue: [Sheet]) {
  <div class="cards queue">
    for sheet in queue {
      <article class="card">
        <hgroup><h3>{sheet_title(sheet.id)}</h3><p>{byline(sheet)}</p></hgroup>
        <SheetWeights sheet={sheet}/>
        <CheckButtons sheet={sheet}/>
      </article>
    }
  </div>
}

pub view CheckButtons(sheet: Sheet) {
  live decision = calls.deciding_on(sheet)
  live title = sheet_title(sheet.id)
  var is_asking = false

  <div class="row decide">
    if sheet.stage is not :accepted {
      <button
        aria-label={say(:accept(@title))}
        on.click={await Server.checking.accept(@decision.seen)}
      >
        <Icon name={icons.check}/>{translate("Accept")}
      </button>
    }
    if sheet.stage is not :sent_back {
      <button class="ghost" aria-label={say(:send_back(@title))} on.click={@is_asking = true}>
        {translate("Send back")}
      </button>
    }
  </div>
  if @is_asking {
    <FormDialog title={say(:send_back(@title))} on.close={@is_asking = false}>
      <form
        on.submit={
          await Server.checking.send_back(@decision.seen, form)
          @is_asking = false
        }
      >
        <div>
          <label>
            {translate("What should they look at?")}
            <textarea name="reason" required autofocus></textarea>
          </label>
        </div>
        <FormButtons submit={translate("Send it back")} on.cancel={@is_asking = false}/>
      </form>
    </FormDialog>
  }
}

// Small views that several screens use.
import messages { translate }
import widgets/dialog

// An input and its label. If what's typed is refused, Stet puts the reason after the label, inside
// the div.
pub view Field(label: Str, ...input) {<div><label>{label} <input .../></label></div>}

// A screen's title and heading. Its children are the screen's buttons.
pub view Heading(title: Str, detail: Str, children: view()) {
  <title>{title}</title>
  <header>
    <hgroup><h1>{title}</h1><p>{detail}</p></hgroup>
    children()
  </header>
}

// A small form in a dialog.
pub view FormDialog(title: Str, on.close, children: view()) {
  <dialog.Dialog aria-label={title} on.close={on.close()}>
    <div class="stack"><h2>{title}</h2>children()</div>
  </dialog.Dialog>
}

pub view FormButtons(submit: Str, on.cancel) {
  <footer>
    <button type="button" on.click={on.cancel()}>{translate("Cancel")}</button>
    <button class="primary">{submit}</button>
  </footer>
}

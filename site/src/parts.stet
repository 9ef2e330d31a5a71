// Small views that several screens use.

// An input and its label. If what's typed is refused, Stet puts the reason after the label, inside
// the div.
pub view Field(label: Str, ...input) {<div><label>{label} <input .../></label></div>}

// A screen's title and heading. Its children are the screen's buttons.
pub view Heading(title: Str, detail: Str, children: view()) {
  <title>{title}</title>
  <header>
    <hgroup><h1>{title}</h1><p>{detail}</p></hgroup>
    children()
  </header>
}

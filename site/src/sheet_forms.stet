// The screens where a volunteer fills in a sheet or changes one.
import editing { Draft }
import messages { translate }
import router
import widgets/toasts
import ../../src/account
import ../../src/materials { Family }
import ../../src/sheet_entry { FormLine, SheetForm }
import ./layout { Shell }
import ./materials_screen { NoMaterials }
import ./parts { Field, Heading }
import ./sheet_parts { sheet_title }
import ./units { kg, today }
import ./weight_input { WeightInput }

view NewSheetScreen() at "/sheets/new" in Shell {
  live me = await Server.account.me()
  live families = await Server.materials.list()
  var opened_on = today()
  live blank = SheetForm {
    collected_on: @opened_on,
    place: "",
    lines: @families.flat_map(family => family.grades.map(grade => FormLine {
      grade_id: grade.id,
      weight: none,
    })),
    note: "",
  }

  // Unlike a preset, this goes on following the price list after they have begun to type.
  // allow(unchecked-edit): the form only adds a sheet, so it has nothing to overwrite.
  var draft = Draft.of(@blank)

  <Heading
    title={translate("Hand in a sheet")}
    detail={translate("Enter what you weighed in, and leave the other grades blank.")}
  />
  if @blank.lines.is_empty() {
    <NoMaterials may_edit={@me.role is :coordinator and @families.is_empty()}/>
  } else {
    <form
      edits={edit @draft}
      key={1}
      on.submit={
        id = await Server.sheet_entry.hand_in(form)
        form.reset()
        toasts.show(translate("Thank you! Your sheet has been handed in."), kind: :success)
        router.push("/sheets/{id}")
      }
    >
      <SheetFields sheet={edit @draft} saved={@blank} families={@families}>
        <button class="primary">{translate("Hand in")}</button>
      </SheetFields>
    </form>
  }
}

view EditSheetScreen(id: Int) at "/sheets/{id}/edit" in Shell {
  live saved = await Server.sheet_entry.saved_form(id)
  live families = await Server.materials.list()
  var draft = Draft.of(@saved)

  <Heading
    title={sheet_title(id)}
    detail={translate("If you change it, a coordinator has to accept it again.")}
  />
  <form
    edits={edit @draft}
    key={id}
    on.submit={
      await Server.sheet_entry.update(id, form)
      router.push("/sheets/{id}")
    }
  >
    <SheetFields sheet={edit @draft} saved={@saved} families={@families}>
      <button type="button" on.click={router.push("/sheets/{id}")}>{translate("Cancel")}</button>
      <button class="primary">{translate("Hand in again")}</button>
    </SheetFields>
  </form>
}

// The children are the form's buttons.
view SheetFields(
  edit sheet: Draft<SheetForm>,
  saved: SheetForm,
  families: [Family],
  children: view(),
) {
  live grams = @sheet.lines.sum(line => line.weight.value()?.grams else 0)

  <div class="columns">
    <Field label={translate("Collected on")} type="date" value={edit @sheet.collected_on} required/>
    <Field
      label={translate("Collection point")}
      value={edit @sheet.place}
      placeholder={translate("Such as RT 03")}
    />
  </div>
  <div class="cards">
    for family in families {
      <FamilyFields sheet={edit @sheet} saved={saved} family={family}/>
    }
  </div>
  <div>
    <label>
      {translate("Note for the coordinator")}<textarea value={edit @sheet.note}></textarea>
    </label>
  </div>
  <footer class="save-bar">
    <p>{translate("Total")}<output>{kg(@grams)}</output></p>
    children()
  </footer>
}

// A grade that's no longer collected only shows if the sheet already has a weight for it.
view FamilyFields(edit sheet: Draft<SheetForm>, saved: SheetForm, family: Family) {
  <div class="card family" role="group" aria-label={family.name}>
    <h2>{family.name}</h2>
    for grade in family.grades {
      i = @sheet.lines.find_where(line => line.grade_id.value() == grade.id) else continue
      saved_weight = saved.lines.first_where(line => line.grade_id == grade.id)?.weight
      has_weight = saved_weight is not none or not @sheet.lines[i].weight.text().is_empty()
      if has_weight or not grade.details.is_retired {
        <div>
          <label>
            {grade.details.name}
            <span class="input">
              <WeightInput
                aria-label={grade.details.name}
                typed={@sheet.lines[i].weight.text()}
                saved={saved_weight}
                value={edit @sheet.lines[i].weight}
              />
            </span>
          </label>
        </div>
      }
    }
  </div>
}

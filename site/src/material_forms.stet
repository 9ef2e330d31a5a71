// The forms that add and edit a family or a grade.
import editing { Draft }
import messages { translate }
import ../../src/materials { Family, Grade }
import ./parts { Field, FormButtons }

pub view NewFamilyForm(on.close) {
  <form
    on.submit={
      await Server.materials.add_family(form)
      on.close()
    }
  >
    <Field label={translate("Name")} name="name" required autofocus/>
    <p class="muted">
      {translate("Put grades in one family only if a buyer might take one for another.")}
    </p>
    <FormButtons submit={translate("Add")} on.cancel={on.close()}/>
  </form>
}

pub view FamilyEditor(family: Family, on.close) {
  var draft = Draft.of(family.name)

  <form
    edits={edit @draft}
    key={family.id}
    on.submit={
      await Server.materials.rename_family(family.id, form)
      on.close()
    }
  >
    <Field label={translate("Name")} value={edit @draft} required autofocus/>
    <FormButtons submit={translate("Save")} on.cancel={on.close()}/>
  </form>
}

pub view NewGradeForm(family_id: Int, on.close) {
  <form
    on.submit={
      await Server.materials.add_grade(family_id, form)
      on.close()
    }
  >
    <Field label={translate("Name")} name="name" required autofocus/>
    <Field label={translate("Usual price (Rp per kg)")} name="price" inputmode="numeric" required/>
    <FormButtons submit={translate("Add")} on.cancel={on.close()}/>
  </form>
}

pub view GradeEditor(grade: Grade, on.close) {
  var draft = Draft.of(grade.details)

  <form
    edits={edit @draft}
    key={grade.id}
    on.submit={
      await Server.materials.update_grade(grade.id, form)
      on.close()
    }
  >
    <Field label={translate("Name")} value={edit @draft.name} required/>
    <Field
      label={translate("Usual price (Rp per kg)")}
      value={edit @draft.price}
      inputmode="numeric"
      required
      autofocus
    />
    <label>
      <input type="checkbox" checked={edit @draft.is_retired}/>{translate("No longer collected")}
    </label>
    <FormButtons submit={translate("Save")} on.cancel={on.close()}/>
  </form>
}

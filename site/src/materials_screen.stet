// The price list, which only a coordinator gets buttons for.
import icons { Icon }
import messages { translate }
import ../../src/account
import ../../src/materials { Family, Grade }
import ./layout { Shell, is_indonesian }
import ./material_forms { FamilyEditor, GradeEditor, NewFamilyForm, NewGradeForm }
import ./parts { FormDialog, Heading }
import ./units { rupiah }

table Say                 | text: Literal? {
  change(name: Text)      | `Edit {name}`
  add_grade(family: Text) | `Add a grade to {family}`
}

Say is translated

view MaterialsScreen() at "/materials" in Shell {
  live me = await Server.account.me()
  live families = await Server.materials.list()
  live may_edit = @me.role is :coordinator
  var is_adding = false

  <Heading
    title={translate("Price list")}
    detail={translate(
      "The usual prices per kg. Material is only ever downgraded within its family."
    )}
  >
    if @may_edit {
      <button on.click={@is_adding = true}>
        <Icon name={icons.plus}/>{translate("Add a family")}
      </button>
    }
  </Heading>
  if @families.is_empty() { <NoMaterials may_edit={@may_edit}/> }
  <div class="cards">
    for family in @families { <FamilyCard family={family} may_edit={@may_edit}/> }
  </div>
  if @is_adding {
    <FormDialog title={translate("Add a family")} on.close={@is_adding = false}>
      <NewFamilyForm on.close={@is_adding = false}/>
    </FormDialog>
  }
}

pub view NoMaterials(may_edit: Bool) {
  <div class="empty">
    <Icon name={icons.tags}/>
    <p>{translate("There are no materials yet.")}</p>
    if may_edit {
      <button
        class="primary"
        on.click={
          await Server.materials.add_usual(if is_indonesian() { :indonesian } else { :english })
        }
      >
        {translate("Start with the usual price list")}
      </button>
    } else {
      <p>{translate("Ask a coordinator to set up the price list.")}</p>
    }
  </div>
}

view FamilyCard(family: Family, may_edit: Bool) {
  var is_editing = false
  var is_adding = false

  <div class="card stack">
    <div class="row">
      <h2>{family.name}</h2>
      if may_edit {
        <EditButton name={family.name} on.click={@is_editing = true}/>
        <button
          class="ghost small end"
          aria-label={say(:add_grade(family.name))}
          on.click={@is_adding = true}
        >
          <Icon name={icons.plus}/>{translate("Add a grade")}
        </button>
      }
    </div>
    if family.grades.is_empty() {
      <p class="muted">{translate("This family has no grades yet.")}</p>
    }
    <ul class="list">
      for grade in family.grades { <GradeRow grade={grade} may_edit={may_edit}/> }
    </ul>
    if @is_editing {
      <FormDialog title={say(:change(family.name))} on.close={@is_editing = false}>
        <FamilyEditor family={family} on.close={@is_editing = false}/>
      </FormDialog>
    }
    if @is_adding {
      <FormDialog title={say(:add_grade(family.name))} on.close={@is_adding = false}>
        <NewGradeForm family_id={family.id} on.close={@is_adding = false}/>
      </FormDialog>
    }
  </div>
}

view GradeRow(grade: Grade, may_edit: Bool) {
  live details = grade.details
  var is_editing = false

  <li class.muted={@details.is_retired}>
    <div>{@details.name}</div>
    if @details.is_retired {
      <span class="badge">{translate("No longer collected")}</span>
    }
    <span class="number">{rupiah(@details.price)}</span>
    if may_edit {
      <EditButton name={@details.name} on.click={@is_editing = true}/>
    }
    if @is_editing {
      <FormDialog title={say(:change(@details.name))} on.close={@is_editing = false}>
        <GradeEditor grade={grade} on.close={@is_editing = false}/>
      </FormDialog>
    }
  </li>
}

view EditButton(name: Str, ...button) {
  <button class="ghost icon small" aria-label={say(:change(name))} ...>
    <Icon name={icons.pencil}/>
  </button>
}

// The weight that's waiting for a buyer, in all the weighed loads.
import messages { translate }
import ../../src/materials { Family }
import ../../src/results { UnsoldFamily }
import ./loads_screen { load_title }
import ./units { kg }

pub view UnsoldList(unsold: [UnsoldFamily], families: [Family]) {
  if unsold.is_empty() { return }
  <div id="unsold" class="card stack">
    <hgroup>
      <h2>{translate("Unsold now")}</h2>
      <p>
        {translate(
          "This is in no sale yet. It isn't lost, and counts toward no money or percentage."
        )}
      </p>
    </hgroup>
    <dl>
      for it in unsold {
        family = families.first_where(family => family.id == it.family_id) else continue
        <div>
          <dt>{family.name}</dt>
          <dd class="number">{kg(it.loads.sum(part => part.grams))}</dd>
          <dd class="links">
            for part in it.loads {
              <a href="/loads/{part.load_id}">"{load_title(part.load_id)} ({kg(part.grams)})"</a>
            }
          </dd>
        </div>
      }
    </dl>
  </div>
}

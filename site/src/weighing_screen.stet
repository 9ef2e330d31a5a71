// The two addresses where a coordinator copies in a buyer's receipt. One only ever adds a sale, and
// the other only changes saved ones.
import messages { translate }
import router
import ../../share/sales { first_sale_number }
import ../../src/loads
import ../../src/materials
import ../../src/weighing { Form }
import ./layout { Shell }
import ./loads_screen { load_title }
import ./parts { Heading }
import ./sales_form { SalesForm }

// Enters a load's first sale, or adds a later one.
view NewSaleScreen(id: Int) at "/loads/{id}/sell" in Shell {
  live load = await Server.loads.one(id)
  live offer = await Server.weighing.blank_form(id)
  live families = await Server.materials.list()

  // A form for the first sale looks the same even once someone else's has got ahead of it. It only
  // follows the load's buyer and date until then.
  var job = @offer.job
  var start = @offer.form.sales[0]

  task follow_details {
    restart on @offer.form.sales[0]

    if @offer.job is :first_sale { @start = @offer.form.sales[0] }
  }

  if @job is :first_sale {
    <Heading title={translate("The buyer's weights")} detail="{load_title(id)} · {@start.buyer}"/>
  } else {
    <Heading title={translate("Add a sale")} detail={load_title(id)}/>
  }
  <SalesForm
    key={id}
    job={@job}
    load={@load}
    saved={Form { ..@offer.form, sales: [@start] }}
    families={@families}
    on.save={await Server.weighing.add_sale(id, @start, value)}
  />
}

// Corrects one sale of a weighed load, or closes a reopened one. The job follows the load, so it
// changes if someone else reopens or closes that.
view SavedSalesScreen(id: Int, sale: Int = first_sale_number) at "/loads/{id}/weigh" in Shell {
  live load = await Server.loads.one(id)
  live offer = await Server.weighing.saved_form(id, sale)
  live families = await Server.materials.list()

  // A load with no sale has no form here, so its first is entered at the other address. If that
  // stayed here, a reload would put what was typed into any sale that someone had saved meanwhile.
  task go_to_first_sale {
    run while @offer is none

    router.replace("/loads/{id}/sell")
  }

  if @offer is some(offer) {
    <Heading
      title={translate("The buyer's weights")}
      detail="{load_title(id)} · {offer.form.sales.map(it => copy it.buyer).join(", ")}"
    />
    <SalesForm
      key={sale}
      job={offer.job}
      load={@load}
      saved={offer.form}
      families={@families}
      on.save={await Server.weighing.save(id, sale, value)}
    />
  }
}

import server/scenarios
import ./helpers {
  accept, cardboard, close, correct, fill_form, hand_in, history, invite_dewi, load, mixed_paper,
  sell, sheet, with_load,
}
import ./main { play }
import ./bundling

with scenarios

test "a weighed load keeps its sheets until it's reopened, and its history keeps the old figures" {
  play(() => {
    (sri, ani) = with_load([(cardboard, 10)])
    accept(sri, hand_in(ani, [(cardboard, 5)]))
    sell(sri, 1, [(cardboard, 14)])
    adding = Server.bundling.add_sheets(1, Seen.of([sheet(sri, 2)]))
    expect sri.send(adding) fails e and e.message.contains("Reopen it")
    expect sri.send(Server.bundling.take_out(Seen.of(sheet(sri, 1)))) fails e
      and e.message.contains("Reopen it")

    sri.send(Server.weighing.reopen(Seen.of(load(sri, 1))))
    expect sri.send(Server.loads.list())[0].totals is none
    expect sri.send(Server.bundling.unbundle(Seen.of(load(sri, 1)))) fails e
      and e.message.contains("stays on record")
    sri.send(adding)
    close(sri, 1)
    correct(sri, 1, [])
    [:sold(first), :reopened, :closed_again(_, [second])] =
      history(sri, 1).map(it => it.change) else panic("that isn't its history")
    expect [first, second].map(it => (it.lines[0].weighed_in, it.lines[0].weighed_out))
      == [(10_000, 14_000), (15_000, 14_000)]
  })
}

test "a collected grade can't be left blank or left out, and what was weighed in can't be forged" {
  play(() => {
    (sri, _) = with_load([(cardboard, 10)])
    var form = fill_form(sri, 1, :first_sale, [])
    form.typed.lines = []
    missing = "Enter the buyer's weight for Cardboard, even if it's 0."
    expect sell(sri, 1, [(mixed_paper, 9)]) fails e and e.message == missing
    expect sri.send(form.saving()) fails e and e.message == missing

    forged = BuyerLine {
      grade_id: cardboard,
      weighed_in: 0,
      weight: Kilograms { grams: 0 },
      price: 1,
    }

    form.typed.lines = [forged]
    _ = sri.send(form.saving())
    expect sri.send(Server.loads.list())[0].totals?.lost == 10_000
  })
}

test "weights aren't saved from a form that missed a new sheet or someone else's correction" {
  play(() => {
    (sri, ani) = with_load([(cardboard, 10)])
    accept(sri, hand_in(ani, [(cardboard, 5)]))
    is_new_sheet = each(true, false)
    if not is_new_sheet { sell(sri, 1, [(cardboard, 7)]) }
    behind =
      fill_form(sri, 1, if is_new_sheet { :first_sale } else { :correction }, [(cardboard, 9)])
    if is_new_sheet {
      sri.send(Server.bundling.add_sheets(1, Seen.of([sheet(sri, 2)])))
    } else {
      correct(sri, 1, [(cardboard, 8)])
    }

    expect sri.send(behind.saving()) fails e and e.code == "changed_elsewhere"
  })
}

test "each decision, sale and correction names the coordinator who made it" {
  play(() => {
    (sri, ani) = with_load([(cardboard, 10)])
    dewi = invite_dewi()
    accept(sri, hand_in(ani, [(cardboard, 5)]))
    sell(sri, 1, [(cardboard, 9)])
    correct(dewi, 1, [(cardboard, 8)])
    expect history(ani, 1).map(it => it.made_by) == ["Koordinator", "Dewi"]
    accept(dewi, 2)
    expect sheet(ani, 1).checked_by == "Koordinator" and sheet(ani, 2).checked_by == "Dewi"
  })
}

test "a sale keeps its prices when the price list changes" {
  play(() => {
    (sri, _) = with_load([(cardboard, 10)])
    sell(sri, 1, [(cardboard, 9)])
    usual = materials.GradeDetails { name: "Cardboard", price: 1_600, is_retired: false }
    _ = sri.send(Server.materials.update_grade(cardboard, Edit.of(usual, materials.GradeDetails {
      ..usual,
      price: 5,
    })))

    correct(sri, 1, [(cardboard, 8)])
    expect sri.send(Server.loads.list())[0].totals?.paid == 8_000 * 1_600
  })
}

test "the buyer's weights are saved once, even if the server crashes or its disk fails" {
  play(() => {
    (sri, _) = with_load([(cardboard, 10)])
    first_sale = fill_form(sri, 1, :first_sale, [(cardboard, 9)]).saving()
    same_call = sri.with_header("idempotency-key", "k1")
    _ = simulate(() => same_call.post_call(first_sale))
    _ = same_call.send(first_sale)
    expect history(sri, 1).size == 1 and load(sri, 1).stage is :weighed
  })
}

test "a volunteer can't enter weights or reopen a load" {
  play(() => {
    (sri, ani) = with_load([(cardboard, 10)])
    sell(sri, 1, [(cardboard, 9)])
    correction = fill_form(sri, 1, :correction, [(cardboard, 1)])
    expect ani.send(correction.saving()) fails e and e.kind is :forbidden
    expect ani.send(Server.weighing.reopen(Seen.of(load(ani, 1)))) fails e and e.kind is :forbidden
  })
}

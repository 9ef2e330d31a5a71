// A load as it was saved before it could have several sales, and what becomes of one.
part of state

data ReceiptV1 {
  lines: List<Line>,
  entered_by: Text,
  entered_at: Moment,
  closes_again: Bool = false,
}

// `after_receipt` is the position of what was then the newest receipt.
data RecordedChangeV1 { change: Change, made_by: Text, made_at: Moment, after_receipt: Size }

// Each correction added a receipt, and so did closing the load again.
data LoadV1 {
  buyer: Name,
  sent_on: time.Date,
  note: Note,
  is_open: Bool = true,
  receipts: List<ReceiptV1> = [],
  changes: List<RecordedChangeV1> = [],
} where is_open or not receipts.is_empty()

pub LoadV1 is store.Row

// Its newest receipt becomes one sale, of all its families.
fn LoadV1.upgraded(self) -> Load {
  var sales = List<Sale>()
  if @receipts.last() is some(receipt) {
    sales.push(Sale { number: 1, buyer: @buyer, sold_on: @sent_on, lines: receipt.lines })
  }

  Load {
    buyer: @buyer,
    sent_on: @sent_on,
    note: @note,
    is_open: @is_open,
    sales,
    history: @history(),
  }
}

fn LoadV1.history(self) -> List<Entry> {
  // Undoing its changes gives the buyer and the date that its first receipt had.
  var sale = Sale { number: 1, buyer: @buyer, sold_on: @sent_on, lines: [] }
  for recorded in reverse @changes {
    if recorded.change is :buyer(was, _) { sale.buyer = was }
    if recorded.change is :date(was, _) { sale.sold_on = was }
  }

  var history = List<Entry>()
  for i, receipt in @receipts {
    earlier = copy sale
    sale.lines = receipt.lines
    saving: Change = if i == 0 {
      :sold(sale)
    } else if receipt.closes_again {
      :closed_again([earlier], [sale])
    } else {
      :corrected(earlier, sale)
    }

    history.push(Entry { change: saving, made_by: receipt.entered_by, made_at: receipt.entered_at })
    for recorded in @changes {
      if recorded.after_receipt != i { continue }
      if recorded.change is :buyer(_, now) { sale.buyer = now }
      if recorded.change is :date(_, now) { sale.sold_on = now }
      history.push(Entry {
        change: recorded.change,
        made_by: recorded.made_by,
        made_at: recorded.made_at,
      })
    }
  }

  history
}

# Notes

## Open questions about the spec
None.

## Rules that must always hold
Who may see and do what:
- Someone who has joined sees nothing of the group's until a coordinator lets them in.
- Only its volunteer can write, change or withdraw a sheet. Not even a coordinator can.
- Only a coordinator can accept a sheet or send it back, bundle loads, enter, correct and cancel sales, keep the price list and manage people.
- A sheet is seen only by its volunteer and the coordinators. Every member sees the price list, and every load with its totals, report and history, even where that gives away a sheet's weights. Whose sheet it is stays private, and so do its place, date and note.

Sheets and loads:
- A sheet that's changed has to be accepted again, and only an accepted sheet is bundled.
- A sheet belongs to only one load, and nobody can change or withdraw it while it's there. Once it's taken out, even after a reopening, its volunteer can again.
- Once a load has its first sale, no sheet joins it or leaves it unless a coordinator reopens it. None of a reopened load's sales count until they're all saved together.
- A valid sheet, bundle or sale is never refused if it fits in a request, and is saved with just what was typed.
- A grade never moves to another family, and is never deleted.

Sales:
- A sale covers whole families, and no family of a load is in two sales.
- Each sale is compared with just the weights on its load's sheets, in their real families.
- Every gram of a weighed load is either unsold or in exactly one sale. Unsold weight isn't lost, has no price, and is left out of all money and percentages.
- The first sale's buyer and date are the load's own, and it can't be cancelled.
- A sale is refused if it has nothing weighed in or out, or is dated before any of the load's sheets. It's also refused while it or its load is dated after today, and a weighed load's date can't be changed to one after today.
- A save changes only the sales that its form was opened for, so a form for a new sale never changes a saved one.
- A sale's figures change only when its own grades, weights or prices are corrected, or its reopened load is closed, and they then go by that day's price list. Nothing else changes them, whether that's a new price list, a new buyer or date, or a change to another sale. Weights from before usual prices were kept have their ties left unsettled until then.
- From a load's first sale on, its history has every sale, correction, cancellation, change of buyer or date, reopening and closing, with who, when, which sale, and the old and new values. Nothing ever leaves it, so the buyer's weights are never erased. Changing the note adds no entry, and nor does a save that changes nothing.
- A load's totals are the sum of its sales, and the buyers' rows add up to the overview's totals.
- The list of loads and the overview agree on which names are one buyer.

A load's "By place" table:
- Each of the load's sheets is counted in exactly one row.
- The rows add up to the load's count of sheets, its weight, its unsold weight and its "Worth by our weights", whoever is looking.
- A place is worth its sheets' own weights, at the prices of the sales that cover them. Downgrading, lost weight and extra weight are the whole group's, and don't change it.

The comparison, within each sale:
- Every gram collected ends up as sold in grade, downgraded or lost.
- The better of two grades is the one with the higher price in that sale. At the same price, it's the one with the higher usual price, which stands just above the other. If those tie too, neither is better.
- Downgrading never crosses between families, only goes from a better grade to a worse one, and never earns money. At the same price it costs Rp0, and shows like any other.
- Nothing is upgraded. A shortage in a worse grade is lost even beside a surplus in a better one, and a surplus that downgrading doesn't explain is shown and priced by itself, as extra weight.
- The best surplus is explained first, and from the nearest shortage above it. Where neither of two grades is better, the one that was added to the price list first goes first, which changes none of the totals.
- Nothing is called lost while a worse grade of its family has a surplus left to explain it.
- A sale is refused if a collected grade that the buyer took none of is priced below a grade of its family that has a surplus and a lower usual price. The refusal names both, with the best-paid surplus if there are several, and gives the first's usual price. A correction that leaves the sale's grades, weights and prices as they were is never refused over its prices.
- What the collection was worth, less downgrading, less lost weight, plus extra weight, is what the buyer's weights come to.

## Other rules that a user would notice
Names and language:
- Two names are the same if they differ only in case, spacing or invisible characters. That goes for buyers, places, grades and families. No two grades have the same name, and nor do two families.
- The "Buyer" filter and a form's suggestions spell a buyer as on their lowest-numbered load, and the overview as on their earliest sale in the period. A row of the list of loads has its own spelling. A place is spelled as on its lowest-numbered sheet.
- Two people may share a name, and anyone can change theirs. Sheets and histories show the current one.
- "ID" and "EN" change only the language. The screen keeps its sale, what's typed, its mailed link, its period and its search.

Weights, money and dates:
- Weights are kept to the gram, and prices in whole rupiah per kilogram. A grade can weigh up to 5,000 kg on a sheet and 50,000 kg at the buyer's, and cost up to Rp1,000,000 a kilogram.
- In a field, a weight has a decimal comma, whatever the page's language. A point is taken too, unless it could mark thousands, as in 1.250. Where the English page marks thousands with a comma, it refuses 1,250 for the same reason, so a new weight to the gram is written there as 1,2550. In a browser that's set to en-ID it marks them with a point, and takes 1,250 as 1.25 kg.
- Money is worked out exactly, and rounded to the rupiah only to be shown. If the rounded amounts don't add up, the difference gets a line of its own. Between sales or buyers, only "Sold for" has one. It follows the sales on a load's page, its printed report and its copied summary, and follows the overview's buyers however they're sorted.
- Today begins at midnight in Papua, and nothing is dated before 2008. A sheet can't be dated after today. An open load, even a reopened one, can be dated up to 30 days ahead, and no load is dated before any of its sheets.
- A weighed load that's already dated ahead counts like any other, and its buyer and note can be changed.

Sheets and loads:
- A sheet has at least one weight. A grade that's no longer collected is left off new sheets.
- A coordinator may accept their own sheet. A sheet shows who accepted it.
- A search of the sheets can be up to 1,000 bytes, along with its filter and order.
- Unbundling a load deletes it, and leaves its sheets accepted. A load that has ever had a sale can't be unbundled.
- Reopening or unbundling a load sends all of its sheets, and a request can be up to 2 MB, which is about 1,500 full ones.
- No sheet's or load's number is used twice, so any member can tell how many sheets have been handed in. A load's sales are numbered from 1, and a cancelled one's number isn't used again.

The forms for sales:
- A sale needs a figure for each collected grade of its families, even if it's 0, so that a forgotten line isn't counted as lost. What's typed for an unticked family isn't saved.
- A new sale starts with every unsold family ticked. A ticked family that has nothing weighed in or out isn't kept in the sale, so another can take it. A later sale may be dated before the first.
- The form for a load's first sale follows the load's buyer and date. If someone else's sale is saved first, it keeps its own buyer, date, families and figures, and is then saved or refused like any added sale.
- If a load is reopened while one of its sales is being corrected, that form is refused unless it's for the load's only sale. Saving it then closes the load.
- While a load is reopened, a sale can be cancelled, but none can be added. A family can move between its sales in the save that closes it, and a newly collected one is unsold until it's ticked.
- A correction is one entry in the history, and so is a closing. Each lists what it changed, and says so if a newer price list changed the figures by ranking tied grades. Changing both the buyer and the date under "Edit the details" is two entries.

The reports:
- A weighed load is "Partly sold", and on the coordinators' to-do list, while any of it is unsold. The overview shows that weight whatever the period, and the list of loads counts it in what was weighed in. An open load, even a reopened one, has no unsold weight or money anywhere.
- The overview counts each sale under its own buyer and date, and the last 90 days include one that's dated ahead. A buyer's count of loads has each load once.
- The chart has one bar for a load, from its sales in the period, under the date of the first of those to be entered.
- "What cost us most" has the period's six costliest downgrades and losses. Each one's weight includes any that a sale priced at 0. A loss that cost nothing at all is left out, but not a downgrade.
- "By place" is on a load's page and its printed report, unless it has no sheets. The heaviest place comes first, and a tie goes to the one with the lowest-numbered sheet. Sheets whose place has nothing visible in it come after them, as "No place given".
- A volunteer's places are spelled, added up and ordered from their own sheets alone. "Other volunteers' sheets" is the last row, and the page says why.

# Notes

## Open questions about the spec
None.

## Rules that must always hold
Who may see and do what:
- Someone who has joined sees nothing of the group's until a coordinator lets them in.
- A volunteer hands in, changes and withdraws their own sheets. They see those, the price list, and every load's totals and report.
- A coordinator can also see every sheet, accept it or send it back, bundle loads, enter, correct and cancel sales, keep the price list and manage people. Nobody else can.
- A sheet is seen only by its volunteer and the coordinators.
- Every member sees open loads and histories, even where that gives away a sheet's weights. Whose sheet it is stays private, and so do its place, date and note.

Sheets and loads:
- Only its volunteer can write, change or withdraw a sheet. Not even a coordinator can.
- A sheet that's changed has to be accepted again.
- Only an accepted sheet is bundled.
- A sheet belongs to only one load.
- Nobody can change or withdraw a sheet while it's bundled. One that's taken out of a load is its volunteer's to change or withdraw again, even after a reopening, so that slips can be mended.
- Once a load has its first sale, no sheet joins it or leaves it unless a coordinator reopens it.
- The buyer's weights are refused while a load is dated after today, and a weighed load's date can't be changed to one after today.
- Each sale is compared with just the weights on its load's sheets, in their real families.
- A valid sheet, bundle or sale is never refused if it fits in a request, and is saved with just what was typed.
- The buyer's weights are never erased. A correction is kept beside what it corrects, with who entered each.
- Once a load has had the buyer's weights, nobody changes its buyer or date, reopens it or closes it again without its history saying so for good, with who and when, and the old and new values. Changing the note adds no entry, and nor does a save that changes nothing.
- A sale's figures change only when its grades, weights or prices are corrected, or its reopened load is closed, and they then go by that day's price list. Changing the list never changes them. Weights from before usual prices were kept have their ties left unsettled until one of those happens.
- A grade never moves to another family, and is never deleted.

Sales:
- A sale covers whole families, and no family of a load is in two sales.
- Every gram of a weighed load is either unsold or in exactly one sale. Unsold weight isn't lost, has no price, and is left out of all money and percentages.
- The first sale's buyer and date are the load's own, and it can't be cancelled.
- A sale is refused if it has nothing weighed in or out, covers another sale's family, or is dated after today or before any of the load's sheets.
- A save changes only the sales that its form was opened for. So a form for a new sale never changes a saved one.
- Entering, correcting or cancelling one sale never changes another's figures.
- No sale ever leaves the history, which has each sale, correction and cancellation, with who, when, which sale, and the old and new values.
- None of a reopened load's sales count until they're all saved together.
- The list of loads and the overview agree on which names are one buyer.
- A load's totals are the sum of its sales, and the buyers' rows add up to the overview's totals.

A load's "By place" table:
- Each of the load's sheets is counted in exactly one row.
- The rows add up to the load's count of sheets, its weight, its unsold weight and its "Worth by our weights", whoever is looking.
- A place is worth its sheets' own weights, at the prices of the sales that cover them. Downgrading, lost weight and extra weight are the whole group's, and don't change it.

The comparison, within each sale:
- Every gram collected ends up as sold in grade, downgraded or lost.
- The better of two grades is the one with the higher price in that sale. At the same price, it's the one with the higher usual price, which stands just above the other. If those tie too, neither is better.
- Downgrading never crosses between families, only goes from a better grade to a worse one, and never earns money. At the same price it costs Rp0, and shows like any other.
- Nothing is upgraded. A shortage in a worse grade is lost even beside a surplus in a better one, and a surplus that downgrading doesn't explain is shown and priced by itself, as extra weight.
- The best surplus is explained first, and from the nearest shortage above it. Where neither of two grades is better, the one that was added to the price list first goes first, which changes none of the load's totals.
- Nothing is called lost while a worse grade of its family has a surplus left to explain it.
- The buyer's weights are refused if a collected grade that the buyer took none of is priced below a grade of its family that has a surplus and a lower usual price. The refusal names both, with the best-paid surplus if there are several, and gives the first's usual price. A correction that leaves the sale's grades, weights and prices as they were is never refused over its prices.
- What the collection was worth, less downgrading, less lost weight, plus extra weight, is what the buyer's weights come to.

## Other rules that a user would notice
- "ID" and "EN" change only the language. The screen keeps its sale, what's typed, its mailed link, its period and its search.
- Weights are kept to the gram, and prices in whole rupiah per kilogram.
- A sheet has at least one weight, and can't be dated after today, which begins at midnight in Papua. Nothing is dated before 2008.
- A grade can weigh up to 5,000 kg on a sheet and 50,000 kg at the buyer's, and cost up to Rp1,000,000 a kilogram.
- A coordinator may accept their own sheet. A sheet shows who accepted it.
- Two people may share a name, and anyone can change theirs. Sheets and histories show the current one.
- No load is expected to have a thousand sheets. Reopening or unbundling one sends all of its sheets, and a request can be up to 2 MB, which is about 1,500 full ones.
- A sale needs a figure for each collected grade of its families, even if it's 0, so that a forgotten line isn't counted as lost. What's typed for an unticked family isn't saved.
- A new sale starts with every unsold family ticked. A ticked family that has nothing weighed in or out isn't kept in the sale, so another can take it.
- The form for a load's first sale follows the load's buyer and date. If someone else's sale is saved first, it keeps its own buyer, date, families and figures, and is then saved or refused like any added sale.
- If a load is reopened while one of its sales is being corrected, that form is refused unless it's for the load's only sale. Saving it then closes the load.
- A load's sales are numbered from 1, and a cancelled one's number isn't used again. A later sale may be dated before the first.
- A load from before there were sales is one sale of all its families.
- Saving a sale's form unchanged changes nothing. If a correction or a closing ranks tied grades by a newer price list, and that changes the figures, the history says so.
- A correction is one entry in a load's history, and so is a save that closes it again. Each lists what it changed. Changing both the buyer and the date under "Edit the details" is two.
- Closing a reopened load saves each of its sales again, by that day's price list. A family can move between them in that save, and a newly collected one is unsold until it's ticked.
- A sale can be cancelled while its load is reopened, since taking sheets out may leave it with nothing. None can be added then.
- In a field, a weight has a decimal comma, whatever the page's language. A point is taken too, unless it could mark thousands, as in 1.250. The English page refuses 1,250 for the same reason, so a new weight to the gram is written there as 1,2550.
- An open load, even a reopened one, can be dated up to 30 days ahead. No load is dated before any of its sheets.
- A load that's already weighed and dated ahead goes on counting. Its buyer and note can be changed, but no sale of it can be added or corrected until its date is mended or has come.
- A search of the sheets can be up to 1,000 bytes, along with its filter and order.
- Unbundling a load deletes it, and leaves its sheets accepted. No sheet's or load's number is used twice.
- No two grades have the same name, and nor do two families. Names that differ only in case, spacing or invisible characters are the same. A grade that's no longer collected is left off new sheets.
- A reopened load counts toward no totals until the buyer's weights are saved again. A load that has ever had them can't be unbundled.
- The overview counts each sale under its own buyer and date, and the last 90 days include one that's dated ahead. A buyer's count of loads has each load once.
- Buyers whose names differ only in case, spacing or invisible characters count as one. The "Buyer" filter and a form's suggestions have them once, spelled as on their lowest-numbered load. A row of the list of loads keeps its own spelling.
- The chart has one bar for a load, from its sales in the period, under the date of the first of those to be entered.
- A weighed load is "Partly sold", and on the coordinators' to-do list, while any of it is unsold. The overview shows that weight whatever the period. An open load has none.
- The list of loads gives all that a load weighed in, sold or not.
- "By place" is on a load's page and its printed report, unless it has no sheets. An open load, even a reopened one, has no unsold weight or money there.
- Places that differ only in case, spacing or invisible characters are one place, spelled as on its lowest-numbered sheet. One with nothing visible in it is "No place given".
- The heaviest place comes first, and a tie goes to the one with the lowest-numbered sheet. "No place given" comes after them, whatever it weighs.
- A volunteer sees only their own places, which are spelled, added up and ordered from their own sheets alone. Everyone else's share the last row, "Other volunteers' sheets", and the page says why.
- "What cost us most" has the period's six costliest downgrades and losses. Each one's weight includes any that a load priced at 0. A loss that cost nothing at all is left out, but not a downgrade.
- Money is worked out exactly, and rounded to the rupiah only to be shown. If the rounded amounts don't add up, the difference gets a line of its own. Between sales or buyers, only "Sold for" has one. It follows the sales on a load's page, its printed report and its copied summary, and follows the overview's buyers however they're sorted.

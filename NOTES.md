# Notes

## Open questions about the spec
None.

## Rules that must always hold
Who may see and do what:
- Someone who has joined sees nothing of the group's until a coordinator lets them in.
- A volunteer hands in, changes and withdraws their own sheets. They see those, the price list, and every load's totals and report.
- A coordinator can also see every sheet, accept it or send it back, bundle loads, enter the buyer's weights, keep the price list and manage people. Nobody else can.
- A sheet is seen only by its volunteer and the coordinators.
- Every member sees open loads and histories, even where that gives away a sheet's weights. Whose sheet it is stays private, and so do its place, date and note.

Sheets and loads:
- Only its volunteer can write, change or withdraw a sheet. Not even a coordinator can.
- A sheet that's changed has to be accepted again.
- Only an accepted sheet is bundled.
- A sheet belongs to only one load.
- Nobody can change or withdraw a sheet while it's bundled. One that's taken out of a load is its volunteer's to change or withdraw again, even after a reopening, so that slips can be mended.
- Once a load has the buyer's weights, no sheet joins it or leaves it unless a coordinator reopens it.
- The buyer's weights are refused while a load is dated after today, and a weighed load's date can't be changed to one after today.
- A weighed load is compared with just the weights on its sheets, in their real families.
- A valid sheet, bundle or set of the buyer's weights is never refused if it fits in a request, and is saved with just what was typed.
- The buyer's weights are never erased. A correction is kept beside what it corrects, with who entered each.
- Once a load has had the buyer's weights, nobody changes its buyer or date, reopens it or closes it again without its history saying so for good, with who and when, and the old and new values. Changing the note adds no entry, and nor does a save that changes nothing.
- Changing the price list never changes a weighed load's figures. They go by the list as it was when the weights were saved. Weights from before usual prices were kept have their ties left unsettled, until they're saved again.
- A grade never moves to another family, and is never deleted.

The comparison:
- Every gram collected ends up as sold in grade, downgraded or lost.
- The better of two grades is the one with the higher price in that load. At the same price, it's the one with the higher usual price, which stands just above the other. If those tie too, neither is better.
- Downgrading never crosses between families, only goes from a better grade to a worse one, and never earns money. At the same price it costs Rp0, and shows like any other.
- Nothing is upgraded. A shortage in a worse grade is lost even beside a surplus in a better one, and a surplus that downgrading doesn't explain is shown and priced by itself, as extra weight.
- The best surplus is explained first, and from the nearest shortage above it. Where neither of two grades is better, the one that was added to the price list first goes first, which changes none of the load's totals.
- Nothing is called lost while a worse grade of its family has a surplus left to explain it.
- The buyer's weights are refused if a collected grade that the buyer took none of is priced below a grade of its family that has a surplus and a lower usual price. The refusal names both, with the best-paid surplus if there are several, and gives the first's usual price.
- What the collection was worth, less downgrading, less lost weight, plus extra weight, is what the buyer's weights come to.

## Other rules that a user would notice
- Weights are kept to the gram, and prices in whole rupiah per kilogram.
- A sheet has at least one weight, and can't be dated after today, which begins at midnight in Papua. Nothing is dated before 2008.
- A grade can weigh up to 5,000 kg on a sheet and 50,000 kg at the buyer's, and cost up to Rp1,000,000 a kilogram.
- A coordinator may accept their own sheet. A sheet shows who accepted it.
- Two people may share a name, and anyone can change theirs. Sheets and histories show the current one.
- No load is expected to have a thousand sheets. Reopening or unbundling one sends all of its sheets, and a request can be up to 2 MB, which is about 1,500 full ones.
- The buyer's weights need a figure for each grade that was collected, even if it's 0, so that a forgotten line isn't counted as lost.
- Saving the same weights and prices again is a correction only if the price list now gives them other figures. The history then says so.
- A save that closes a reopened load is one entry in its history, which lists any weights and prices that it changed. A save that changes both the buyer and the date is two.
- In a field, a weight has a decimal comma, whatever the page's language. A point is taken too, unless it could mark thousands, as in 1.250. The English page refuses 1,250 for the same reason, so a new weight to the gram is written there as 1,2550.
- An open load, even a reopened one, can be dated up to 30 days ahead. No load is dated before any of its sheets.
- A load that's already weighed and dated ahead goes on counting. Its buyer and note can be changed, but its weights can't be corrected until its date is mended or has come.
- A search of the sheets can be up to 1,000 bytes, along with its filter and order.
- Unbundling a load deletes it, and leaves its sheets accepted. No sheet's or load's number is used twice.
- No two grades have the same name, and nor do two families. Names that differ only in case, spacing or invisible characters are the same. A grade that's no longer collected is left off new sheets.
- A reopened load counts toward no totals until the buyer's weights are saved again. A load that has ever had them can't be unbundled.
- The overview counts a weighed load in the period that it was sent in, and the last 90 days include one that's dated ahead. Buyers whose names differ only in case, spacing or invisible characters count as one there.
- "What cost us most" has the period's six costliest downgrades and losses. Each one's weight includes any that a load priced at 0. A loss that cost nothing at all is left out, but not a downgrade.
- Money is worked out exactly, and rounded to the rupiah only to be shown. If the rounded amounts don't add up, the difference gets a line of its own.

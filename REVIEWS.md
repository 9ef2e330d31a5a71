# Reviews

## January 8, 2027, at 7e100b6
Three bugs, none in the comparison or in who can see what. Prices are the usual ones unless they're given.

### Bugs, worst first
1. **Changing the language while correcting a later sale opens the first sale instead.**
   - Input: a load has 50 kg of clear bottles and 104 of cardboard. Sale 1 is the plastic and sale 2 is the paper, both entered under Joko. To put sale 2 under Tini, press its "Correct", then "ID". Type Tini as the buyer, and save.
   - Right: sale 1 is Joko's and sale 2 is Tini's, since it was sale 2 that was opened.
   - Seen: "ID" goes from /loads/1/weigh?sale=2 to /loads/1/weigh?lang=id, which is sale 1's form. There's no notice, and the form doesn't give the sale's number, though its date and families change. The save makes sale 1 and the load Tini's, and leaves sale 2 as Joko's. Anything typed before pressing "ID" is gone from the form too.
2. **The list of loads splits one buyer by spelling, so its filter hides some of their loads.**
   - Input: sell load 1 to "Pak Joko" and load 2 to "pak joko". Under Loads, open the "Buyer" filter and tick Pak Joko.
   - Right: one choice, with both loads. NOTES.md says that names which differ only in case, spacing or invisible characters count as one "in the list of loads", and the overview gives him 2 loads.
   - Seen: "pak joko (1)" and "Pak Joko (1)", and ticking the second shows load 1 alone. With "Pak Joko", the same with two spaces, and the same with a space at the end, as a phone's keyboard adds, there are three choices that all read "Pak Joko (1)".
3. **Sales and buyers can be a rupiah off their total, with no line for rounding.**
   - Input: a load has 1,255 grams each of mixed paper and glass bottles. Joko takes the paper and Tini the glass, at just those weights.
   - Right: a line of −Rp1. NOTES.md says "If the rounded amounts don't add up, the difference gets a line of its own", and that the sales and the buyers' rows add up to their totals.
   - Seen: Rp879 and Rp628 under a total of Rp1,506, and no such line, on the load's page and in the overview's table of buyers.

### For the owner to decide
Each of these was seen, and follows the rules as they're written.
- **A volunteer's figure for a shared place is too low.** Ani brings 10 kg of clear bottles from RT 03, and Budi 30. She sees RT 03 at Rp40,000, though it's worth Rp160,000. A line above the table says to ask a coordinator. This is the open question in NOTES.md.
- **A place can be credited nothing for weight that was lost.** RT 03 brings 50 kg of clear bottles, the buyer has none and no surplus, and the coordinator types Rp0 as their price. RT 03 is worth Rp0. With the price left alone it would be Rp200,000, so the place bears a loss that's meant to be the whole group's.
- **Correcting only a buyer's name can turn a downgrade into a loss.** 10 kg of colored bottles and 20 of mixed plastic are sold as 30 mixed, both at Rp2,500. Mixed plastic's usual price is later raised to Rp3,000. Changing Joko to Pak Joko on the sale's form then turns 10 kg downgraded for Rp0 into 10 kg lost for Rp25,000.
- **Two coordinators can't each enter a load's first sale.** Sri is typing Joko's plastic when Dewi saves Tini's paper. Sri's buyer becomes Tini, and her save is stopped with "This changed while you were editing". If she presses "Keep mine" and saves, the plastic is sold to Tini and the paper is unsold again. Nothing offers to add hers as a second sale. The history keeps Dewi's figures.
- **A correction can close a load that someone has just reopened.** Sri is correcting a price in a load's only sale when Dewi reopens the load. Sri's save closes it again, with no warning. The history has both.
- **Falling prices can turn the grades upside down.** We collect 20 kg of clear bottles and 10 of colored. The buyer has 30 clear at Rp2,400, and the coordinator keeps colored's Rp2,500, as the form says to. The report has "Colored bottles bought as Clear bottles" as a downgrade.
- **A receipt is believed, as README.md says.** We collect 50 kg clear and 20 mixed, and the buyer has 40 at Rp1,000 and 30 at Rp1,500. 10 kg is called lost, though both scales say 70.
- **A load that was weighed by mistake stays for good.** Reopened and emptied, it's still listed as "Not weighed yet", with 0 kg.
- **The blank Braille character, U+2800, counts as visible.** People paste it for an empty text. As a place it gets a row with no name, and after "RT 03" it makes a second RT 03.

### What else was tried, and held
- **The page, in scenes:** 20 random loads with tied prices and weights of up to 5 tonnes, where the page, the server and a separate calculation agreed. Also odd ways to write weights, prices, places and page numbers, inviting an existing member, and a lost reply. A sheet was changed while it was being bundled or sent back, and a sale was cancelled or its load reopened while it was being corrected. A report with 220 grades has every row in print, and 260 sheets can be picked at once.
- **The built server,** with 5,000 sheets in 250 loads: the overview, the lists and a load's places each took under 30 ms. Strangers and another site's forms were refused. A repeated hand-in made one sheet, even across a restart. One of eight simultaneous sales of a family was saved, and nothing changed after a kill and a restart.

Not tried: real mail, a real printer, and data that an earlier release saved.

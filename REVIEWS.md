# Reviews

## January 8, 2027, at 7e100b6
Three bugs, none in the comparison or in who can see what. Prices are the usual ones unless they're given.

### Bugs, worst first
1. **Changing the language while correcting a later sale opens the first sale instead.**
   - Input: a load has 50 kg of clear bottles and 104 of cardboard. Sale 1 is the plastic and sale 2 is the paper, both entered under Joko. To put sale 2 under Tini, press its "Correct", then "ID". Type Tini as the buyer, and save.
   - Right: sale 1 is Joko's and sale 2 is Tini's, since it was sale 2 that was opened.
   - Seen: "ID" goes from /loads/1/weigh?sale=2 to /loads/1/weigh?lang=id, which is sale 1's form. There's no notice, and the form doesn't give the sale's number, though its date and families change. The save makes sale 1 and the load Tini's, and leaves sale 2 as Joko's. Anything typed before pressing "ID" is gone from the form too.
2. **The list of loads splits one buyer by spelling, so its filter hides some of their loads.**
   - Input: sell load 1 to "Pak Joko" and load 2 to "pak joko". Under Loads, open the "Buyer" filter and tick Pak Joko.
   - Right: one choice, with both loads. NOTES.md says that names which differ only in case, spacing or invisible characters count as one "in the list of loads", and the overview gives him 2 loads.
   - Seen: "pak joko (1)" and "Pak Joko (1)", and ticking the second shows load 1 alone. With "Pak Joko", the same with two spaces, and the same with a space at the end, as a phone's keyboard adds, there are three choices that all read "Pak Joko (1)".
3. **Sales and buyers can be a rupiah off their total, with no line for rounding.**
   - Input: a load has 1,255 grams each of mixed paper and glass bottles. Joko takes the paper and Tini the glass, at just those weights.
   - Right: a line of −Rp1. NOTES.md says "If the rounded amounts don't add up, the difference gets a line of its own", and that the sales and the buyers' rows add up to their totals.
   - Seen: Rp879 and Rp628 under a total of Rp1,506, and no such line, on the load's page and in the overview's table of buyers.

### For the owner to decide
Each of these was seen, and follows the rules as they're written.
- **A volunteer's figure for a shared place is too low.** Ani brings 10 kg of clear bottles from RT 03, and Budi 30. She sees RT 03 at Rp40,000, though it's worth Rp160,000. A line above the table says to ask a coordinator. This is the open question in NOTES.md.
- **A place can be credited nothing for weight that was lost.** RT 03 brings 50 kg of clear bottles, the buyer has none and no surplus, and the coordinator types Rp0 as their price. RT 03 is worth Rp0. With the price left alone it would be Rp200,000, so the place bears a loss that's meant to be the whole group's.
- **Correcting only a buyer's name can turn a downgrade into a loss.** 10 kg of colored bottles and 20 of mixed plastic are sold as 30 mixed, both at Rp2,500. Mixed plastic's usual price is later raised to Rp3,000. Changing Joko to Pak Joko on the sale's form then turns 10 kg downgraded for Rp0 into 10 kg lost for Rp25,000.
- **Two coordinators can't each enter a load's first sale.** Sri is typing Joko's plastic when Dewi saves Tini's paper. Sri's buyer becomes Tini, and her save is stopped with "This changed while you were editing". If she presses "Keep mine" and saves, the plastic is sold to Tini and the paper is unsold again. Nothing offers to add hers as a second sale. The history keeps Dewi's figures.
- **A correction can close a load that someone has just reopened.** Sri is correcting a price in a load's only sale when Dewi reopens the load. Sri's save closes it again, with no warning. The history has both.
- **Falling prices can turn the grades upside down.** We collect 20 kg of clear bottles and 10 of colored. The buyer has 30 clear at Rp2,400, and the coordinator keeps colored's Rp2,500, as the form says to. The report has "Colored bottles bought as Clear bottles" as a downgrade.
- **A receipt is believed, as README.md says.** We collect 50 kg clear and 20 mixed, and the buyer has 40 at Rp1,000 and 30 at Rp1,500. 10 kg is called lost, though both scales say 70.
- **A load that was weighed by mistake stays for good.** Reopened and emptied, it's still listed as "Not weighed yet", with 0 kg.
- **The blank Braille character, U+2800, counts as visible.** People paste it for an empty text. As a place it gets a row with no name, and after "RT 03" it makes a second RT 03.

### What else was tried, and held
- **The page, in scenes:** 20 random loads with tied prices and weights of up to 5 tonnes, where the page, the server and a separate calculation agreed. Also odd ways to write weights, prices, places and page numbers, inviting an existing member, and a lost reply. A sheet was changed while it was being bundled or sent back, and a sale was cancelled or its load reopened while it was being corrected. A report with 220 grades has every row in print, and 260 sheets can be picked at once.
- **The built server,** with 5,000 sheets in 250 loads: the overview, the lists and a load's places each took under 30 ms. Strangers and another site's forms were refused. A repeated hand-in made one sheet, even across a restart. One of eight simultaneous sales of a family was saved, and nothing changed after a kill and a restart.

Not tried: real mail, a real printer, and data that an earlier release saved.

## January 8, 2027, at dd013f6
A second look at the same code, where the first didn't go: accounts, mail, old data, print and searching. One new bug, and none in the figures. The three above haven't been mended.

### Bug
1. **Changing the language on "Choose a password" makes a good link seem used or expired.**
   - Input: invite Ani. She opens the link in her mail, the page is in English, and she presses "ID". She types a password, and presses "Simpan kata sandi".
   - Right: her password is set. The link is unused and seconds old, and its mail says that it's good for a week.
   - Seen: "ID" goes from /reset#CODE to /reset?lang=id, which shows the same form. Her save is refused with "Tautan ini sudah dipakai atau kedaluwarsa" (this link has been used or has expired). "Get a new link" then mailed nothing, as it was within ten minutes. The first link still works if she opens it again, but nothing tells her so.
   - The same happens with "EN" on the Indonesian page, and with a link for a forgotten password. It's like bug 1 above, so try both after mending either. The overview also goes from "All time" back to "Last 90 days".

### For the owner to decide
Each of these was seen.
- **A disabled coordinator's invitation still works.** Dewi invites another address as a coordinator, and Sri then disables Dewi. The link still makes a coordinator, who can disable Sri. People lists the invitation, but not who sent it.
- **A load can't be searched for by its number.** With loads 1 to 3, "Load 3" finds nothing, and "3" found loads 1 and 2, which have a 3 in their amounts, but not load 3. "Sheet 3" finds nothing either, though "3" does.
- **Searching the sheets for a place also finds other places.** With 40 sheets, ten at each of RT 1 to RT 4, "RT 3" gives 20. Ten of those only have a 3 in the sheet's number.
- **A reload brings back all of a sale's form but its buyer.** On Pak Joko's load, type Wati, a date and the weights, and reload. The date and the weights are back, and a notice quotes "Wati", but the field says Pak Joko. Save then makes it his sale.
- **Closing a reopened load keeps a family that has lost all its sheets.** Sell 10 kg of clear bottles and 100 of cardboard, reopen the load, and take out the cardboard's sheet. Paper is still ticked, with the buyer's 100 kg, so Save gives Rp160,000 of extra weight. The only sign on the form is "None collected".
- **One English page takes 1,250 as a kilo and a quarter,** though NOTES.md says that it's refused. That's in a browser that's set to English (Indonesia), en-ID. The page there also shows weights with a decimal comma, so it may be just the note that should change.
- **The oldest loads' histories can name the wrong first buyer.** In the first version (a92a806), sell a load to Joko, and then change its buyer to Tini. After an upgrade, its history says that the weights were entered for Tini. That version didn't record the change, but nor does the history say that it may have gaps.

### What else was tried, and held
- **Old data:** five loads that were saved by builds of a92a806 and 0ebc0ec, and then opened by this one. They had corrections, changed buyers, tied prices, a price of Rp0, a reopening and a date ahead. Every load kept its totals and its history's entries, and saving three of them again did what NOTES.md says.
- **The built server, in Chromium:** an invitation through an SMTP relay on the same machine, plain HTTP under a local name, and a new, a volunteer's and an upper-case ADMIN_EMAIL. A load of 950 full sheets was bundled, sold and reopened from the page. Reports printed to A4 PDFs had all their columns, with tonnes weighed to the gram. The server refused to start on a data file that was cut short or missing, or on a folder that was in use.
- **The page, in scenes:** two people on one phone, an invited person creating an account, a coordinator being demoted or disabled with a screen open, and Indonesian refusals. Half-typed forms went through Back, a reload, a new sign-in, a minute's outage and a reordered price list. No weight moved to another grade or sale, and no sheet was saved twice. Also sorting the loads, other browser languages, and Unicode spaces in weights and names.

Not tried: a mail relay with TLS or a login, `stet release` and its backups, and any browser but Chromium.

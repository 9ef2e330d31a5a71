# Weighed In, Weighed Out

A web app for one neighborhood waste bank, in Indonesian and English. Volunteers hand in sheets of what they weighed, by grade. A coordinator accepts the sheets, bundles them into a load and enters each buyer's weights as a sale. The whole group then sees what was sold in grade, what was downgraded and what was lost, what each cost, and what's still unsold, for one load or across loads and buyers.

    ADMIN_EMAIL=you@example.com ADMIN_PASSWORD=… stet run    # then open http://127.0.0.1:8080
    stet prove && stet test                                  # the tests need Node 22.15 or later, and Chromium

Sign in with that address, which is the first coordinator's, and choose "Start with the usual price list". Others create an account and wait to be let in, or are invited. Until mail is set up, `stet run` prints it, and a released server lets nobody join. Any coordinator can demote or disable any other.

A load can be sold to several buyers, a family at a time, and a collected family that's in no sale is unsold. **The limit is that a sale covers whole families, and no family of a load is in two sales.** So if two buyers are to share the plastic, its sheets have to go in two loads.

A load's "By place" table gives what each collection place brought, and what that was worth by our own weights. **The limit is that only a coordinator sees every place.** A sheet's place is private, so a volunteer sees their own sheets by place, and everyone else's in one row.

A sale's own prices decide which grade is better, and the usual prices settle a tie. A grade that the buyer took none of can't be priced below a usually cheaper one of its family that has a surplus. **The limit is that if the buyer took some of a grade, and paid less for it than for a usually cheaper one, we believe the receipt.** Its shortage is then lost, and the other's surplus is extra.

[NOTES.md](NOTES.md) has the rules, and what was decided where the spec is silent.

## What's proved, and what's only tested
Every proof has these limits:
- It doesn't rule out a request failing with an internal error, or being refused because it's over 2 MB.
- It's about exact amounts of money. The page rounds each to the rupiah, so those that it shows may not quite add up. Its "Rounding" lines are only tested.
- It doesn't cover the screens. That a form opens on the right sheet or sale, starts with the saved figures and sends what was typed is only tested.
- If it's about saved data, it trusts Stet's store and its sign-in, and doesn't cover what an earlier release saved.

### The comparison
Each sale is compared by itself. Proved for any weights and prices:
- Every gram collected is sold in grade, downgraded or lost, in each grade and in a sale's total.
- Downgrading stays in its family, only goes to a grade with a lower price, or with the same price and a lower usual one, and costs the difference in price. So it never earns money.
- Nothing is called lost while such a grade of its family has a surplus left.
- The best surplus is explained first, by the nearest shortage in a better grade. If two grades tie on both prices, the one that comes first in the sale goes first.
- A load's totals are the sums of its sales, and a sale's are the sums of its grades and downgrades.
- Lost weight, less extra weight, is just what the two scales differ by. Nothing is downgraded unless the buyer found a surplus.
- The collection's worth, less downgrading and lost weight, plus extra weight, is exactly what the buyer's weights come to.
- The list that a family's drawing and the copied summary are made from has each of its grams once, with the right fate and price, and none of another family's.

Only tested: that a sale's lines are in the order that their grades were added, that the order of tied lines doesn't affect its totals, and that the families' lists come to those totals in money.

### The overview
It's proved to count each sale of a weighed load once if it's dated in the period, and no others. Its totals are the sums of those sales' totals. Each buyer's row is the sum of that buyer's sales and counts each load once, and the rows add up to the whole. Each load with such a sale has one set of figures for the chart, which is the sum of those sales.

Only tested: fetching the loads, which dates are in a period, which names are one buyer's, that the list of loads agrees on that, the order of the rows, the chart's dates, adding up what's unsold by family, and merging and ranking "What cost us most".

### By place
Proved of what the server sends, to any member and for any load:
- Each of the load's sheets belongs in exactly one row, and each row has just its own sheets' count, weight, unsold weight and worth at the sales' prices.
- The rows add up to the last line. That has the load's count of sheets, its weight, its unsold weight and its "Worth by our weights". An open load has no unsold weight or worth.
- Each place that a volunteer is given is spelled as on one of their own sheets, and its row counts nobody else's.

Only tested: which names are one place or no place, which sheet spells a place, the order of the rows, that no row is empty, the line for rounding, and which columns are shown.

### Sheets and loads
Proved of every change that the server saves:
- Only its volunteer writes or withdraws a sheet, and a changed sheet has to be accepted again.
- Only an accepted sheet is bundled. It names one load, which exists, and nobody can change or withdraw it while it's there.
- No sheet joins or leaves a weighed load until that's reopened.
- Each sale of a weighed load covers whole families, and is compared with just their weights on its sheets. No later change to a sheet or a grade can make that false.
- No family of a load is in two sales. So each collected grade of a weighed load is, with all of its weight, either unsold or in exactly one sale.
- Entering, correcting or cancelling one sale changes no other. Closing a reopened load saves all of its sales again.
- When a sale gets new weights or prices, or its load is closed again, no grade is lost beside extra weight in a usually cheaper one of its family, unless the buyer took some of it at a lower price.
- A sale's figures change only when its grades, weights or prices are corrected, or its reopened load is closed. So neither a change to the price list nor a new buyer or date changes them. A correction that changes nothing adds no entry to the history.
- From a load's first sale on, each sale, correction, cancellation, change of buyer or date, reopening and closing is saved in its history, with who, when, and the old and new values. Nothing is ever removed from it, or recorded that didn't happen. The first sale is never cancelled.
- A load or a sale that's dated after today gets no new weights, and one that counts isn't moved to such a date.
- Only a coordinator decides on a sheet, or changes a load or the price list. A grade stays in its family.

A server that refused everything would keep those rules, so these are proved too:
- A member's valid sheet is taken, whether it's new or an up-to-date change to their own unbundled one. It's saved with just the date, place, note and weights that were sent.
- A coordinator's bundle of accepted sheets is taken if its date fits and they haven't changed since they were seen. The load gets just those sheets.
- A coordinator's new sale, correction or sale of a reopened load needs an up-to-date form, with a figure for each collected grade of its families. It's then refused just when:
  - it has nothing weighed in or out, or its load has no sheets
  - it covers a family that's in another sale, or is being added to a reopened load
  - it or its load is dated after today, or it's dated before one of the sheets
  - a grade that the buyer took none of is priced below a usually cheaper one of its family that has a surplus, unless it's a correction that leaves the sale's grades, weights and prices as they were.
- Adding a sale, even as a load's first, changes no saved one. A correction or a closing changes only the sales on the form that was sent.
- A sale is saved with just the buyer, date, weights and prices that were sent. It gets that day's usual prices, unless it's a correction that leaves its grades, weights and prices as they were. Where its own prices tie, a newer list can turn a downgrade into a loss, or the reverse.

Only tested:
- that a form for a new sale is always sent as one, and isn't put out of date by someone else's, and that no form is sent with sales that it wasn't opened for
- that a form for adding a sale is offered, and that the other steps work, such as accepting, editing a load, cancelling, reopening and unbundling
- refusing a form or a decision that's out of date, or a load that's dated too far ahead or before its sheets, and what any refusal says
- the totals that a form shows before it's saved, numbering the sales, and recording who decided on a sheet
- reading a typed weight, working out today's date, and keeping names on the price list apart
- what's sent to each screen, including the history, and the unsold weight on a load's page, the list of loads and the to-do list.

src/model.tests runs generated steps on the server and on a plain model, and compares the two.

Checked at run time, but not proved: only a coordinator sets someone else's name, a load's buyer and date are its first sale's, and its sales have different numbers.

Before a new release starts, it checks that the saved loads agree with their sheets. A load that was weighed before the rules about usual prices, history and dates keeps its figures, its history and its date. One from before there were sales becomes one sale as it's read, which is only tested. An earlier release can't open the data after that, so take a backup first.

### Who sees a sheet
It's proved that a volunteer who tries to open, change or withdraw someone else's sheet is refused just as if it didn't exist. The compiler checks that apart from the store's rules and its index, only two functions can look inside a sheet. One is proved to open it only for its volunteer or a coordinator, and the other to return just a load's weight of each grade.

That no list, search or count gives a sheet away is only tested, for one that's handed in, sent back, accepted, or in an open or a weighed load. Some things aren't hidden. Every member sees a load's weights and how many sheets it has, so if just one of those is someone else's, they can work out its weights. The sheets' numbers show how many have been handed in.

### The rest
It's proved that a member's search of the sheets is refused just when it's over 1,000 bytes, with its filter and order. The rest is only tested. That includes keeping newcomers out, who can make someone a coordinator, and everything that the page shows. No native speaker has checked the Indonesian.

## Reading the code
Start with share/comparison.stet and share/sales.stet. Then src/state.stet has the data and lists its rules, and src/access.stet says who may see what. The other files in src/ export what the screens in site/src/ call. After changing any words on the page, run `stet build`, which lists what site/catalogs/id.json lacks.

The page uses Stet's look, data_table, dialog, menus, tabs, toasts, tooltips, combobox and icons. The two forms of weights don't use data_table's editable grid, because they're filled in on phones, where ordinary fields bring up a number pad with one tap. The table of places draws all of its rows itself, since data_table would draw only those in view. So does the table of buyers, to keep its line for rounding last. The list of loads has a menu in place of data_table's filter, which would take a load's buyers for one. Stet has no part for charts, so those are drawn here.

## Putting it online
Stet's pages are experimental, and `stet doc KNOWN.pages` lists their known bugs.

For a hosting service, run `stet release --verify --target x86_64-linux-gnu` and then `stet deploy docker`, which adds a Dockerfile and out/backup. Ship everything in out/, and give it these settings. `stet doc DEPLOY BACKUPS` has the rest.
- HOST=0.0.0.0 serves other machines, and PORT is 8080 by default. HOSTS lists the names that people call it by, separated by commas, such as notes.example.com or a router's nas.lan or nas.fritz.box. The server refuses any other, apart from an address or a local name such as localhost.
- STET_BEHIND_PROXY=https says that a proxy in front of it handles TLS. With no proxy, as on a local network, set it to `none`. Passwords and cookies then travel unencrypted.
- DATA is the folder that it saves in, which has to be on a disk that lasts. After the first start, set DATA_THERE=1, so that it won't start empty if that disk is missing. Back it up with `out/backup --from FOLDER --to NEW_FOLDER`, and never with cp.
- ADMIN_EMAIL and ADMIN_PASSWORD add the first coordinator. Use an address that's yours, since its mail can reset the password. If no coordinator can sign in, a new address adds another.
- SMTP is the mail relay's HOST:PORT, and SMTP_LOGIN is user:password@HOST if it needs a login. MAIL_FROM is the sender's address, and SITE_URL is where a mail's links lead.

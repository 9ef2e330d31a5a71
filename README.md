# Weighed In, Weighed Out

This is a web app for one neighborhood waste bank, in Indonesian and English. A buyer's receipt seldom matches what the group weighed, and the app tells them why. It separates material that was *downgraded*, which the buyer took as a cheaper grade, from material that was *lost*, and says what each cost.

Volunteers hand in *sheets* of what they weighed, by grade. Grades that a buyer might take for one another, such as clear bottles and mixed plastic, make up a *family*. A coordinator accepts the sheets, bundles them into a *load* and enters each buyer's weights as a *sale*. The whole group then sees the results, for one load or across loads and buyers.

## Try it
Start the server from this folder. It saves everything in data/.

    ADMIN_EMAIL=sri@example.com ADMIN_PASSWORD=weigh-it-twice stet run

1. Open http://127.0.0.1:8080, and sign in with that address and password. You are the first coordinator. If the page is in Indonesian, press "EN".
2. Press "Start with the usual price list". It has clear bottles at Rp4,000 a kilogram, and mixed plastic at Rp1,500.
3. Press "Hand in a sheet". Type 50 for "Clear bottles" and 20 for "Mixed plastic", and press "Hand in". Then press "Accept".
4. Go to "Loads", and press "Bundle a load". Type Joko as the buyer, tick sheet 1, and press "Bundle".
5. Press "Enter the buyer's weights". Type 42 for the clear bottles and 26 for the mixed plastic, leave the prices as they are, and press "Save".

Joko found 8 kg too little of the bottles, and 6 kg too much of the mixed plastic. So the load's report says that 6 kg was downgraded, and only 2 kg was lost:

| | Weight | Money |
|-|-|-|
| Worth by our weights | 70 kg | Rp230,000 |
| Downgrading | 6 kg | −Rp15,000 |
| Lost weight | 2 kg | −Rp8,000 |
| Sold for | | Rp207,000 |

Other people create an account and wait to be let in, or a coordinator invites them under "People". Any coordinator can demote or disable any other. Until mail is set up, `stet run` prints it, and a released server lets nobody join.

## Three limits
**A sale covers whole families, and no family of a load is in two sales.** A load can be sold to several buyers, and a collected family that's in no sale is *unsold*. But if two buyers are to share the plastic, its sheets have to go in two loads.

**Only a coordinator sees every place.** A load's "By place" table gives what each collection place brought, and what that was worth by our own weights. A sheet's place is private, so a volunteer sees their own sheets by place, and everyone else's in one row.

**If the buyer took some of a grade, and paid less for it than for a usually cheaper one, we believe the receipt.** Its shortage is then lost, and the other's surplus is extra weight. That's because a sale's own prices decide which grade is better, and the usual ones only settle a tie. A grade that the buyer took none of can't be priced below a usually cheaper one of its family that has a surplus.

[NOTES.md](NOTES.md) has all the rules, and what was decided where [SPEC.md](SPEC.md) is silent.

## What's proved, and what's only tested
These are proved, for any input:
- **The comparison.** Every gram in a sale is sold in grade, downgraded or lost. Downgrading stays in its family, only goes to a worse grade, and costs the difference in price. Nothing is called lost while a worse grade has a surplus left. The amounts add up to just what the buyer's weights come to.
- **Sheets.** Only its volunteer writes or withdraws a sheet, and another volunteer who asks for it is refused as if it didn't exist. Only an accepted sheet is bundled. It's then in one load, and nobody can change or withdraw it while it's there.
- **Sales.** Only a coordinator changes a load or the price list. Each collected grade of a weighed load is, with all of its weight, either unsold or in exactly one sale. A sale's figures change only when its grades, weights or prices are corrected, or its reopened load is closed. Every change to a sale goes in its load's history, with who and when, and stays there.
- **Valid work is taken.** A valid sheet, bundle or sale from an up-to-date form is saved, with just what was sent.
- **The totals.** The overview counts each sale of a weighed load once if it's in the period, and its buyers' rows add up. Each of a load's sheets is in exactly one row of "By place", those rows add up to the load's own figures, and a volunteer is only sent places from their own sheets.

The rest is only tested. That includes everything on the screens, such as the rounding of money and which sale a form sends, and gathering what they show, such as a load's history and its unsold weight. It also includes keeping newcomers out, that no list or search gives a sheet away, which names are the same, which dates are in a period, refusing a form that's out of date, and that accepting, cancelling, reopening and unbundling work. No native speaker has checked the Indonesian.

Three rules aren't proved, but are checked on every change: only a coordinator sets someone else's name, a load has its first sale's buyer and date, and its sales have different numbers.

The proofs trust Stet's store and its sign-in, and don't cover what an earlier release saved. Nor do they rule out an internal error, or the refusal of a request that's over 2 MB.

## Working on it
Run `stet prove` for the proofs and `stet test` for the tests, which need Node 22.15 or later, and Chromium. src/example.tests follows the example above, and src/model.tests compares the server with a plain model.

Start reading with share/comparison.stet and share/sales.stet. Then src/state.stet has the data and lists its rules, and src/access.stet says who may see what. The other files in src/ export what the screens in site/src/ call. The exact wording of what's proved is in the `claim` lines and in those rules, whose terms are defined beside them or in src/proofs/. [AGENTS.md](AGENTS.md) says what to keep in mind when you change something.

The page uses Stet's look, data_table, dialog, menus, tabs, toasts, tooltips, combobox and icons. The two forms of weights don't use data_table's editable grid, because they're filled in on phones, where ordinary fields bring up a number pad with one tap. The tables of places and of buyers draw their own rows, so that all of them are shown and the line for rounding follows them. The list of loads has a menu in place of data_table's filter, which would take a load's buyers for one. Stet has no part for charts, so those are drawn here.

## Putting it online
Stet's pages are still experimental. For a hosting service, run `stet release --verify --target x86_64-linux-gnu` and then `stet deploy docker`, which adds a Dockerfile and out/backup. Ship everything in out/, and give it these settings:
- HOST=0.0.0.0 serves other machines, and PORT is 8080 by default. HOSTS lists the names that people call it by, separated by commas, such as bank.example.com. The server refuses any other, apart from an address or a local name such as localhost.
- STET_BEHIND_PROXY=https says that a proxy in front of it handles TLS. With no proxy, as on a local network, set it to `none`. Passwords and cookies then travel unencrypted.
- DATA is the folder that it saves in, which has to be on a disk that lasts. After the first start, set DATA_THERE=1, so that it won't start empty if that disk is missing.
- ADMIN_EMAIL and ADMIN_PASSWORD add the first coordinator. Choose a password of your own, and use an address that's yours, since its mail can reset the password. If no coordinator can sign in, a new address adds another.
- SMTP is the mail relay's HOST:PORT, and SMTP_LOGIN is user:password@HOST if it needs a login. MAIL_FROM is the sender's address, and SITE_URL is where a mail's links lead.

Back the data up with `out/backup --from FOLDER --to NEW_FOLDER`, and never with cp. Do that before each new release too, since an earlier release may not be able to open the data afterward. A new release checks that the saved loads agree with their sheets before it starts. Old loads keep their figures, histories and dates, and one from before there were sales becomes one sale of all its families.

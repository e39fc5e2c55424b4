# Reviews

## 2027-01-08, of 0c896c6

I read the code and its claims, and tried the page in page tests and as built, in Chromium:

- 130 random drafts, changes of cases, shipments, cancellations, orders, top-ups and write-offs. Stock's figures, the reviews' figures and the refusals all agreed with a separate model, and no transfer broke a rule.
- Odd numbers in Change cases, odd names and faulty rows in the sheets, and ticks through searches and Undo.
- Replacing everything and getting it back, backups that were cut short, two tabs, full storage, and windows from 320 to 1,280 px wide.
- A chain of 582 stores and 300 products, with 14,659 transfers. No step took over 4 s.

"After the example" below means the sample, after **Try that move** and **Apply the draft**.

### Bugs

**1. After a save has failed, Undo erases what another tab has saved, with no warning.**

- **Input:** in tab A, click Try that move, and open tab B. Apply the draft in A while storage is full (`set_storage_full` in a test), so that A warns that it couldn't save. With room again, count Baked beans at Wick as 5 in B, which saves. Click Undo in A.
- **Right answer:** the count stays 5. README.md says that Undo lasts only until another tab makes a change.
- **What it did:** the count went back to 87. Neither tab said anything, and B's Undo was disabled, so the count was gone.
- It needs no forced fault. On the chain of 582 stores, write off all the stranded rows in A, which is too large to save, as README.md says. Count an item as 99 in B, and click Undo in A. The count was 12 again, even after a reload.
- If A edits in place of Undo, as by shipping a transfer, that's accepted, though README.md says that an edit is refused while another tab's change isn't showing. A never shows B's change, and doesn't save its edits even once there's room. It does go on warning that they aren't saved.

**2. Change cases says that a transfer is no longer open when it still is.**

- **Input:** after the example, count Bodyboard at Cromer as 4. Search Transfers for "not needed", as Stock suggests, tick No. 1, and open Change cases. In another tab, change No. 1 from 3 cases to 2.
- **Right answer:** the form stays, and points out the change. README.md says so, and keeps "no longer open" for a transfer that was closed.
- **What it did:** the dialog said "No. 1 is no longer open", and dropped the form. No. 1 was still open with 2 cases, so a planner could tell a store that it's off. Counting Cromer as 0 in the other tab does the same, though that doesn't change the transfer at all.

**3. Searching for a transfer's number as it's shown finds nothing.**

- **Input:** after the example, search Transfers for "No. 7".
- **Right answer:** the Paddleboard transfer, whose row says "No. 7". README.md says that the search finds the numbers under the product.
- **What it did:** it showed no rows. "7" alone finds it, among 25 rows.

**4. On a phone that's held sideways, the Data link is out of sight.**

- **Input:** open Data at 844 by 390 px.
- **Right answer:** all nine links show, as README.md says they do on a phone. The ticket only asked for 390 px wide, which works.
- **What it did:** the links were down the side, and ended at History.

### For the owner to decide

- **Typing in Change cases adds to the old number.** After the example, count Paddleboard at Torquay as 50, open Change cases on No. 7, and press 1 and Enter. It now sends 21 cases, worth £4,956.00, and is marked "19 cases not needed". The ticket says "to type over". Should the 2 be selected?
- **A low count can cancel a transfer that would still fit.** After the example, count Bodyboard at Torquay as 11. No. 3 (12 units) has to go, but No. 5 (8 units) goes too, since it's newer. Both are named. Should one that fits be kept?
- **A misspelled `extra_cases` column is ignored without a word.** A products sheet with the heading "Extra cases", and 9 for Paddleboard, is imported, and leaves it at 2. Should an import name the columns that it skipped?
- **A new search drops the earlier ticks.** In Stores, search for Wick and tick it, then search for Tenby and tick it. The button says "Move 1 store". Transfers loses its ticks in the same way. Should ticks outlast a search?

## 2027-01-08, of 9163df9

The code is the same as in the review above, so its bugs and questions stand, and I looked elsewhere. I read the code, and tried the release build in Chromium:

- 40 random moves, among refits, closures, exceptions, changes on the grid and applied drafts. The move dialog's figures, and the status, sources and lengths in 2,400 rows of the stores' pages, all agreed with a separate model.
- The store, product and collection forms, with odd numbers, Back, a German browser, and a second tab that edits the same record. Also filters, Find and bad addresses.
- Sheets with stray quotes, blank rows, a repeated column, other line endings, and names that look like formulas.
- Killing the browser within a second of a draft, a shipment, an Undo and a write-off. None was lost.
- A chain that was imported from empty, with 600 stores, 300 products, 31 groups, 121 collections and 180,000 counts, through 42 edits, 40 Undos, a restore and 11,909 transfers. No step took over 6 s.
- Data, the review and the dialogs on a phone.

### Bugs

**1. On a phone, a sheet or a backup is refused with no sign of it on the screen.**

- **Input:** open Data on the sample at 390 by 800 px, scroll down to Stock counts, and import this sheet, whose last store is misspelled:

      store,product,units
      Wick,Baked beans,6
      Wik,Haggis,2

- **Right answer:** the planner sees that nothing was imported, and why, as on a wide screen. Otherwise they go on to draft transfers from the old counts, believing that the new ones are in.
- **What it did:** the counts stayed as they were, and nothing in sight changed. "Nothing was imported" was put above the top of the screen, even when I scrolled only just far enough to reach the button. If a good sheet went in a moment before, the only message in sight is "The counts were imported."
- Restoring a backup that was cut short does the same, at that size and at 844 by 390 px.

**2. A store can be put in a group that was never picked for it.**

- **Input:** in tab A, add the group Lakes to the sample's draft. In tab B, open Edit on Wick, and pick Lakes under In groups. In A, discard the draft, and add the group Cities, with the collection Garden. In B, click Add to draft.
- **Right answer:** Wick joins neither, or the form stops to point out the change. README.md says, among its proved rules, that a store that's saved from its form "is linked to just what was picked there and still exists".
- **What it did:** Lakes turned into Cities in the open form, with no warning, and it saved at the first click. The draft said "Add Wick to Cities", and Wick gained a product, with £64.80 of opening stock.
- The move dialog does the same. With To set to Lakes in B, click Undo in A and add Cities. B then drafted "Move Wick from Small coastal to Cities".

**3. The review and History say that a store is opened when it's added as closed.**

- **Input:** add the store Rye, at 50.95 and 0.73, with "Closed, and carrying nothing" ticked, as you would to count and clear a shut store's stock. Review the draft, and apply it.
- **Right answer:** a line that doesn't say that Rye opens, since it doesn't.
- **What it did:** the only line was "Open Rye", in the review and then for good in History. Rye's own page said "Closed".

### For the owner to decide

- **A wrong cost can pass the review unseen.** Export the products, change Baked beans from 0.48 to 48, and import them. The review and History say only "Edit the details of Baked beans", and all three figures are £0.00, though its stock is now valued at 100 times as much. Should they give the old and new values?
- **Counts go by the applied names, while a store's page shows the draft's.** In one draft, rename Wick to Wick Harbour and add a new store called Wick. Import a count of 5 Baked beans for Wick. It's saved at once against Wick Harbour, with no warning. Should a name that means two stores be refused?
- **The stores sheet doesn't say which are closed.** Close Wick, apply that, and export the stores. Its row looks like any other, and importing the sheet after Start empty gives an open Wick. Should the sheet have a column for that?
- **Move ignores the group that Stores is narrowed to.** Choose Scottish stores, tick Aberdeen, and click Move 1 store. From says City express, so a planner who only sets To takes it out of that one. Should From start as the group that's being shown?
- **The grid's group names scroll out of sight.** With 121 collections, the lower rows are bare boxes under no heading, and the sideways scroll bar is below the last row. Should the names stay in view?
